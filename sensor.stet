// Decides whether to believe the light sensor.

import ./card { Reading }
import ./rig { Delays, Flash, Nanos, Rig }

// `out_of_range` has the delay that was read, in nanoseconds.
pub type SensorFault = no_light(Flash) | out_of_range(Flash, Size)

SensorFault is Shown {
  fn text(self) -> Text {
    match self {
      :no_light(flash) => "the sensor saw no {flash.name} flash"
      :out_of_range(flash, nanos) =>
        "the {flash.name} laser can't have drifted to {nanos.with_commas()} ns"
    }
  }
}

// A reading is believed whole or not at all, since what spoiled one half may have spoiled both.
pub fn delays_from(reading: Reading, rig: Rig) -> Delays fails SensorFault {
  claim if succeeds {
    reading.first == result.first and reading.second == result.second
  }

  Delays {
    first: believed(reading.first, rig, :first),
    second: believed(reading.second, rig, :second),
  }
}

fn believed(measured: Size?, rig: Rig, flash: Flash) -> Nanos {
  nanos = measured else fail SensorFault.no_light(flash)
  laser = rig.laser(flash)
  if (nanos - laser.shutter.delay).abs() <= laser.max_drift and Nanos.of(nanos) is some(delay) {
    return delay
  }

  fail SensorFault.out_of_range(flash, nanos)
}
