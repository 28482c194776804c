import ./samples { lab_rig }

// The lasers are unlike, so that judging one by the other's limits shows.
fn unlike_lasers() -> Rig {
  var rig = lab_rig()
  rig.first_laser.shutter.delay = 140
  rig.first_laser.max_drift = 30
  rig.second_laser.shutter.delay = 900
  rig.second_laser.max_drift = 200
  rig
}

fn judged(first: Size?, second: Size?) -> Delays {
  delays_from(Reading { first, second }, unlike_lasers())
}

test "each laser may drift by its own limit, either way" {
  (first, second) = (each(110, 140, 170), each(700, 900, 1_100))
  expect judged(first, second) == Delays { first, second }
}

test "a reading that's too early or too late for its own laser isn't believed" {
  for first in [0, 109, 171, 900] {
    expect judged(first, 900) fails SensorFault.out_of_range(:first, first)
  }

  for second in [0, 140, 699, 1_101] {
    expect judged(140, second) fails SensorFault.out_of_range(:second, second)
  }
}

test "a laser that gave no light is named" {
  expect judged(none, 900) fails SensorFault.no_light(:first)
  expect judged(140, none) fails SensorFault.no_light(:second)
}

test "a delay that's too long to plan for isn't believed, however far a laser may drift" {
  var rig = unlike_lasers()
  rig.first_laser.max_drift = max_nanos
  expect delays_from(
    Reading { first: max_nanos + 1, second: 900 },
    rig,
  ) fails SensorFault.out_of_range(:first, max_nanos + 1)
}
