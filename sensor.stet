// Decides whether to believe the light sensor.

import ./card { Reading }
import ./rig { Delays, Flash, Laser, Nanos, Rig, max_nanos }

// `out_of_range` has the delay that was read, in nanoseconds.
pub type SensorFault = no_light(Flash) | out_of_range(Flash, Size)

SensorFault is Shown {
  fn text(self) -> Text {
    match self {
      :no_light(flash) => "the sensor saw no {flash.name} flash"
      :out_of_range(flash, nanos) =>
        "the {flash.name} laser can't have drifted to {nanos.with_commas()} ns"
    }
  }
}

spec fn is_within_drift(nanos: Int, laser: Laser) -> Bool {
  laser.shutter.delay - laser.max_drift <= nanos <= laser.shutter.delay + laser.max_drift
    and nanos <= max_nanos
}

// Each laser gave light, at a delay that it could have drifted to.
pub spec fn is_believable(reading: Reading, rig: Rig) -> Bool {
  reading.first is some(first)
    and reading.second is some(second)
    and is_within_drift(first, rig.first_laser)
    and is_within_drift(second, rig.second_laser)
}

// The fault names a laser whose half of the reading is bad, and says what was read.
pub spec fn describes(fault: SensorFault, reading: Reading, rig: Rig) -> Bool {
  match fault {
    :no_light(:first) => reading.first is none
    :no_light(:second) => reading.second is none
    :out_of_range(:first, nanos) =>
      reading.first == nanos and not is_within_drift(nanos, rig.first_laser)
    :out_of_range(:second, nanos) =>
      reading.second == nanos and not is_within_drift(nanos, rig.second_laser)
  }
}

// A reading is believed whole or not at all, since what spoiled one half may have spoiled both.
pub fn delays_from(reading: Reading, rig: Rig) -> Delays fails SensorFault {
  claim succeeds == is_believable(reading, rig)
  claim if succeeds {
    reading.first == result.first and reading.second == result.second
  }

  claim if fails SensorFault(fault) { describes(fault, reading, rig) }

  Delays {
    first: believed(reading.first, rig, :first),
    second: believed(reading.second, rig, :second),
  }
}

fn believed(measured: Size?, rig: Rig, flash: Flash) -> Nanos {
  nanos = measured else fail SensorFault.no_light(flash)
  laser = rig.laser(flash)
  if (nanos - laser.shutter.delay).abs() <= laser.max_drift and Nanos.of(nanos) is some(delay) {
    return delay
  }

  fail SensorFault.out_of_range(flash, nanos)
}
