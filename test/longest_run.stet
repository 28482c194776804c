// Records the longest run that's allowed, with no poll until it's over, and checks the whole log.

import sequencer { Driver, Pair }
import sequencer/bench { Bench }
import sequencer/card { Card }
import sequencer/rig { Camera, Device, Laser, Range, Request, Rig, us }

const count = 1_000_000

fn main() -> u8 {
  device = Device { delay: 100, pulse: 1 * us, recovery: 100 * us }
  laser = Laser { lamp: device, shutter: device, pump: Range { min: 0, max: 9 * us }, max_drift: 0 }
  exposure = Range { min: 5 * us, max: 30 * us }
  camera = Camera {
    delay: 0,
    first_exposure: exposure,
    second_exposure: exposure,
    interframe: 300,
    readout: 0,
  }

  rig = Rig { first_laser: laser, second_laser: laser, camera, margin: 100 }
  var driver = Driver.new(rig), bench = Bench.new(rig), played = 0
  _ = with Card = edit bench {
    driver.record(Request { spacing: 1 * us, period: 100 * us }, count)
  }

  while not bench.is_idle() and played <= count { played += bench.run_cycles(1_000).size }

  start = Clock.monotonic()
  answer = with Card = edit bench { driver.poll() }
  took = Clock.monotonic() - start

  pairs = driver.take_pairs()
  var wrong = 0
  for at, pair in pairs {
    number = at + 1
    if pair != (Pair {
      run: 1,
      number,
      result: if number < count { :unmeasured } else { :good(1_000) },
    }) {
      wrong += 1
    }
  }

  Console.print(
    "{played} cycles played. One poll logged {pairs.size} in {took}, with {wrong} wrong."
  )
  is_right = played == count and answer == :stopped and pairs.size == count and wrong == 0
  if is_right and bench.faults.is_empty() { 0 } else { 1 }
}
