// What the researcher tells the driver: the devices on the bench, and the flashes they want.

pub module

// A Duration only counts microseconds, which is too coarse here. The upper limit is about three
// days, and is only there so that sums can't overflow.
pub type Nanos = Int where 0 <= it <= max_nanos
pub const max_nanos = 1 << 48

pub const us = 1_000
pub const ms = 1_000_000

// One of a cycle's two flashes, and so also the laser that makes it and the exposure that holds it.
pub type Flash = first | second

// Both ends are allowed.
pub data Range { min: Nanos, max: Nanos }

// A device that acts on the rising edge of its trigger.
pub data Device {
  delay: Nanos,  // From the trigger until the lamp lights, or until the shutter lets out the flash.
  pulse: Nanos,  // How long the trigger has to stay high.
  recovery: Nanos,  // The least time from one trigger to the next.
}

pub data Laser {
  lamp: Device,
  shutter: Device,
  pump: Range,  // From the lamp lighting until the shutter's trigger.

  // How far the shutter's delay can drift, either way. A reading beyond this is taken for stray
  // light, since following it would move a good flash out of its exposure.
  max_drift: Nanos,
}

// The camera exposes for as long as its line is high, but `delay` later.
pub data Camera {
  delay: Nanos,
  first_exposure: Range,
  second_exposure: Range,
  interframe: Nanos,  // The least time from the end of the first exposure until the second.
  // The least time from the end of the second exposure until the next cycle's first.
  readout: Nanos,
}

pub data Rig {
  first_laser: Laser,
  second_laser: Laser,
  camera: Camera,

  // How far each flash has to be from both ends of its exposure. It should cover the flash's own
  // length, its jitter, and the drift between two corrections.
  margin: Nanos,
}

// Two flashes `spacing` apart, once in each `period`.
pub data Request {
  spacing: Nanos,
  period: Nanos,

  // How far the spacing may be off, either way, before a poll corrects it. It only counts while
  // each flash keeps the rig's margin. With 0, polls correct any drift that moves an edge.
  tolerance: Nanos = 0,
}

// The time from each shutter's trigger to its flash, which drifts as a laser warms up.
pub data Delays { first: Nanos, second: Nanos }

pub fn Rig.laser(self, flash: Flash) -> Laser {
  if flash == :first { @first_laser } else { @second_laser }
}

pub fn Rig.nominal_delays(self) -> Delays {
  Delays { first: @first_laser.shutter.delay, second: @second_laser.shutter.delay }
}

pub fn Camera.exposure(self, flash: Flash) -> Range {
  if flash == :first { @first_exposure } else { @second_exposure }
}

pub fn Delays.get(self, flash: Flash) -> Nanos {
  if flash == :first { @first } else { @second }
}
