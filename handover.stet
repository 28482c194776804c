// Keeps the devices' recovery times across a bank swap. A plan only keeps them between its own
// cycles, and the next plan may trigger a device earlier in its cycle.

import ./card { tick_nanos }
import ./plans { Plan }
import ./rig { Rig }

// The last tick at which each device was used, counted from the end of a cycle.
data LastUse {
  first_lamp: Int = 0,
  first_shutter: Int = 0,
  second_lamp: Int = 0,
  second_shutter: Int = 0,
  camera: Int = 0,
}

// With no plan to go by, any device may have been used at the very end.
fn last_use(previous: Plan?) -> LastUse {
  plan = previous else return LastUse {}
  LastUse {
    first_lamp: plan.first.lamp.rise - plan.period_ticks,
    first_shutter: plan.first.shutter.rise - plan.period_ticks,
    second_lamp: plan.second.lamp.rise - plan.period_ticks,
    second_shutter: plan.second.shutter.rise - plan.period_ticks,
    camera: plan.second.camera.fall - plan.period_ticks,
  }
}

// Whether every device has recovered, if `next` starts this many ticks after `previous` did.
pub spec fn all_recover(rig: Rig, previous: Plan, next: Plan, ticks: Int) -> Bool {
  (ticks + next.first.lamp.rise - previous.first.lamp.rise) * tick_nanos
      >= rig.first_laser.lamp.recovery
    and (ticks + next.first.shutter.rise - previous.first.shutter.rise) * tick_nanos
      >= rig.first_laser.shutter.recovery
    and (ticks + next.second.lamp.rise - previous.second.lamp.rise) * tick_nanos
      >= rig.second_laser.lamp.recovery
    and (ticks + next.second.shutter.rise - previous.second.shutter.rise) * tick_nanos
      >= rig.second_laser.shutter.recovery
    and (ticks + next.first.camera.rise - previous.second.camera.fall) * tick_nanos
      >= rig.camera.readout
}

// The fewest ticks that the card has to wait between a cycle of `previous` and one of `next`.
pub fn lead_in(rig: Rig, previous: Plan?, next: Plan) -> Int {
  claim never panics
  claim result >= 0

  // No recovery is longer than a period, which is less than 2^32 ticks.
  claim if next.suits_devices(rig)
      and next.is_whole()
      and (if previous is some(plan) { plan.is_whole() }) {
    result <= next.period_ticks
  }

  claim if previous is some(plan) {
    all_recover(rig, plan, next, plan.period_ticks + result)
      and (result == 0 or not all_recover(rig, plan, next, plan.period_ticks + result - 1))
  }

  claim if previous is none {
    every plan: Plan {
      if plan.is_whole() { all_recover(rig, plan, next, plan.period_ticks + result) }
    }
  }

  used = last_use(previous)
  waits = [
    wait(used.first_lamp, rig.first_laser.lamp.recovery, next.first.lamp.rise),
    wait(used.first_shutter, rig.first_laser.shutter.recovery, next.first.shutter.rise),
    wait(used.second_lamp, rig.second_laser.lamp.recovery, next.second.lamp.rise),
    wait(used.second_shutter, rig.second_laser.shutter.recovery, next.second.shutter.rise),
    wait(used.camera, rig.camera.readout, next.first.camera.rise),
  ]

  var longest = 0
  for each_wait in waits { longest = max(longest, each_wait) }
  longest
}

fn wait(used_at: Int, recovery_nanos: Int, needed_at: Int) -> Int {
  used_at + recovery_nanos.ceil_div(tick_nanos) - needed_at
}
