import ./planner
import ./rig { us }
import ./samples { at_20_hz, readme_rig }

// The frames change 300 ns after the first flash is due, and 300 ns before the second is.
fn judged(first: Size?, second: Size?, rig: Rig = readme_rig()) -> PairResult {
  judge(rig, planner.plan_with_full_margin(rig, rig.nominal_delays(), at_20_hz(1 * us)), Reading {
    first,
    second,
  })
}

fn drifting_rig() -> Rig {
  var rig = readme_rig()
  rig.first_laser.shutter.delay = 500
  rig.second_laser.shutter.delay = 500
  rig
}

test "a pair is good if each flash is 1 ns inside its exposure, whatever the margin" {
  expect judged(140, 140) == :good(1_000)
  expect judged(439, 140) == :good(701)
  expect judged(440, 140) == :out_of_frame(700)
  expect judged(500, 201, drifting_rig()) == :good(701)
  expect judged(500, 200, drifting_rig()) == :out_of_frame(700)
}

test "a pair's spacing is negative if the second laser flashed first" {
  expect judged(1_140, 3) == :out_of_frame(-137)
}

test "a bad reading gives a pair its fault" {
  expect judged(1_640, 140) == :sensor_fault(:out_of_range(:first, 1_640))
  expect judged(140, none) == :sensor_fault(:no_light(:second))
}
