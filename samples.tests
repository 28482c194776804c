// Rigs that the tests share.

import random { Rng }
import ./rig { Camera, Device, Laser, Range, Request, Rig, ms, us }

fn nd_yag(shutter_delay: Int) -> Laser {
  Laser {
    lamp: Device { delay: 2 * us, pulse: 10 * us, recovery: 50 * ms },
    shutter: Device { delay: shutter_delay, pulse: 5 * us, recovery: 50 * ms },
    pump: Range { min: 170 * us, max: 190 * us },
    max_drift: 1 * us,
  }
}

// Two 20 Hz lasers, and a camera whose second exposure lasts while it reads out the first.
pub fn lab_rig() -> Rig {
  Rig {
    first_laser: nd_yag(140),
    second_laser: nd_yag(160),
    camera: Camera {
      delay: 3 * us,
      first_exposure: Range { min: 20 * us, max: 100 * us },
      second_exposure: Range { min: 20 * ms, max: 20 * ms },
      interframe: 400,
      readout: 20 * ms,
    },
    margin: 200,
  }
}

// The README's rig, whose lasers are alike.
pub fn readme_rig() -> Rig { Rig { ..lab_rig(), second_laser: nd_yag(140) } }

pub fn at_20_hz(spacing: Int, tolerance: Int = 0) -> Request {
  Request { spacing, period: 50 * ms, tolerance }
}

fn small_device(edit rng: Rng) -> Device {
  Device { delay: rng.below(80), pulse: rng.below(40), recovery: rng.below(450) }
}

fn small_range(edit rng: Rng) -> Range {
  shortest = rng.below(100)
  Range { min: shortest, max: shortest + rng.below(200) }
}

fn small_laser(edit rng: Rng) -> Laser {
  Laser {
    lamp: small_device(edit rng),
    shutter: small_device(edit rng),
    pump: small_range(edit rng),
    max_drift: 100,
  }
}

// Its times are a few ticks, so that edges coincide, rounding matters and limits often conflict.
pub fn small_rig(edit rng: Rng) -> Rig {
  Rig {
    first_laser: small_laser(edit rng),
    second_laser: small_laser(edit rng),
    camera: Camera {
      delay: rng.below(50),
      first_exposure: small_range(edit rng),
      second_exposure: small_range(edit rng),
      interframe: rng.below(40),
      readout: rng.below(200),
    },
    margin: rng.below(15),
  }
}

pub fn small_request(edit rng: Rng) -> Request {
  Request { spacing: rng.below(250), period: 250 + rng.below(450) }
}
