// A run of a set number of image pairs, and what the sensor saw of each.

import ./card { Reading, tick_nanos }
import ./planner { Plan }
import ./rig { Flash, Rig }
import ./sensor { SensorFault }

pub type PairCount = card.CycleCount

// The card's numbers for a run's first cycle, and for its last if nothing ends it early.
pub data Run { first_cycle: Size, count: PairCount }

pub fn Run.last_cycle(self) -> Int { @first_cycle + @count - 1 }

// A spacing is the nanoseconds from the first flash to the second, and may be negative.
pub type PairResult =
  | good(Int)  // Each flash was inside its own exposure, at least 1 ns from both ends.
  | out_of_frame(Int)
  | sensor_fault(SensorFault)
  | unmeasured  // No poll read the sensor before the next cycle ended.

// This is the result of a cycle that played this plan, and of which the sensor gave this reading.
pub spec fn is_result_of(judged: PairResult, rig: Rig, plan: Plan, reading: Reading) -> Bool {
  if not sensor.is_believable(reading, rig) {
    return judged is :sensor_fault(fault) and sensor.describes(fault, reading, rig)
  }

  first = plan.first.shutter.rise * tick_nanos + (reading.first else 0)
  second = plan.second.shutter.rise * tick_nanos + (reading.second else 0)
  if planner.opens(rig, plan.first) + 1 <= first <= planner.closes(rig, plan.first) - 1
      and planner.opens(rig, plan.second) + 1 <= second <= planner.closes(rig, plan.second) - 1 {
    judged is :good(spacing) and spacing == second - first
  } else {
    judged is :out_of_frame(spacing) and spacing == second - first
  }
}

fn judge(rig: Rig, plan: Plan, reading: Reading) -> PairResult {
  claim never panics
  claim is_result_of(result, rig, plan, reading)

  delays = sensor.delays_from(reading, rig) catch fault { return :sensor_fault(fault) }
  measured = Plan { ..plan, delays }
  if is_in_frame(rig, measured, :first) and is_in_frame(rig, measured, :second) {
    :good(measured.spacing())
  } else {
    :out_of_frame(measured.spacing())
  }
}

fn is_in_frame(rig: Rig, plan: Plan, flash: Flash) -> Bool {
  line = plan.shot(flash).camera
  line.rise * tick_nanos < plan.flash_time(flash) - rig.camera.delay < line.fall * tick_nanos
}
