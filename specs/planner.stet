// What makes a refusal right, in the terms that claims use. None of it is built.

part of planner

// A request that can't keep the full margin may only be refused if its preview would be, or if a
// tick less wouldn't help.
pub spec fn may_refuse_request(rig: Rig, delays: Delays, request: Request) -> Bool {
  is_impossible(rig, rig.nominal_delays(), request)
    or is_impossible_a_tick_short(rig, delays, request)
}

// What a limit comes to in nanoseconds, going by the rig and the request. It's written apart from
// `Problem.nanos`, which it checks.
spec fn limit_nanos(limit: Limit, rig: Rig, delays: Delays, request: Request) -> Int {
  match limit {
    :spacing => request.spacing
      + tick_nanos / 2
      - (request.spacing + tick_nanos / 2 + delays.first - delays.second).floor_mod(tick_nanos)
    :period => request.period + (-request.period).floor_mod(tick_nanos)
    :margin => max(rig.margin, 1)
    :lamp_delay(:first) => rig.first_laser.lamp.delay
    :lamp_delay(:second) => rig.second_laser.lamp.delay
    :lamp_pulse(:first) => max(rig.first_laser.lamp.pulse, 1)
    :lamp_pulse(:second) => max(rig.second_laser.lamp.pulse, 1)
    :lamp_recovery(:first) => rig.first_laser.lamp.recovery
    :lamp_recovery(:second) => rig.second_laser.lamp.recovery
    :shutter_delay(:first) => delays.first
    :shutter_delay(:second) => delays.second
    :shutter_pulse(:first) => max(rig.first_laser.shutter.pulse, 1)
    :shutter_pulse(:second) => max(rig.second_laser.shutter.pulse, 1)
    :shutter_recovery(:first) => rig.first_laser.shutter.recovery
    :shutter_recovery(:second) => rig.second_laser.shutter.recovery
    :shortest_pump(:first) => rig.first_laser.pump.min
    :shortest_pump(:second) => rig.second_laser.pump.min
    :longest_pump(:first) => rig.first_laser.pump.max
    :longest_pump(:second) => rig.second_laser.pump.max
    :shortest_exposure(:first) => rig.camera.first_exposure.min
    :shortest_exposure(:second) => rig.camera.second_exposure.min
    :longest_exposure(:first) => rig.camera.first_exposure.max
    :longest_exposure(:second) => rig.camera.second_exposure.max
    :camera_delay => rig.camera.delay
    :interframe => max(rig.camera.interframe, 1)
    :readout => rig.camera.readout
    :last_tick => tick_nanos
    :longest_period => max_period_ticks * tick_nanos
    :rounding => 0
  }
}

// The most that a refusal can blame on rounding, which is 81 ns.
const max_rounding = event_count * (tick_nanos - 1)

// What a refusal says that it comes to. That only differs for a spacing that rounds to below zero.
spec fn quoted_nanos(limit: Limit, rig: Rig, delays: Delays, request: Request) -> Int {
  nanos = limit_nanos(limit, rig, delays, request)
  if limit == :spacing { max(nanos, 0) } else { nanos }
}

// The conflict quotes each limit as it was given, and more is needed than is allowed.
spec fn quotes(conflict: Conflict, rig: Rig, delays: Delays, request: Request) -> Bool {
  conflict.needs.sum(amount => amount.nanos) > conflict.allows.sum(amount => amount.nanos)
    and conflict.needs.count(amount => amount.limit == :rounding) <= 1
    and (every amount in conflict.needs {
      if amount.limit == :rounding {
        0 < amount.nanos <= max_rounding
      } else {
        amount.nanos == quoted_nanos(amount.limit, rig, delays, request)
      }
    })
    and every amount in conflict.allows {
      amount.limit != :rounding and amount.nanos == quoted_nanos(amount.limit, rig, delays, request)
    }
}

// The harm: a refusal that speaks of a negative time.
spec fn has_no_negative(conflict: Conflict) -> Bool {
  (every amount in conflict.needs { amount.nanos >= 0 })
    and every amount in conflict.allows { amount.nanos >= 0 }
}

// The limits in `needs` fit in those in `allows`, with these numbers in place of the quoted ones.
spec fn fits(conflict: Conflict, rig: Rig, delays: Delays, request: Request) -> Bool {
  conflict.needs.sum(amount => limit_nanos(amount.limit, rig, delays, request))
    <= conflict.allows.sum(amount => limit_nanos(amount.limit, rig, delays, request))
}

// The limits that it names really do conflict: on any rig at all, no plan works unless they fit.
spec fn is_binding(conflict: Conflict) -> Bool {
  every rig: Rig, delays: Delays, request: Request, candidate: Plan {
    if candidate.fulfills(rig, delays, request) { fits(conflict, rig, delays, request) }
  }
}

// The request is impossible, and this is why.
pub spec fn explains(conflict: Conflict, rig: Rig, delays: Delays, request: Request) -> Bool {
  is_impossible(rig, delays, request)
    and quotes(conflict, rig, delays, request)
    and has_no_negative(conflict)
    and is_binding(conflict)
}

// A tolerance changes no plan and no refusal.
pub proof fn tolerance_is_ignored(rig: Rig, delays: Delays, request: Request) {
  spec strict = Request { ..request, tolerance: 0 }

  claim if plan_with_full_margin(rig, delays, strict) returns planned {
    plan_with_full_margin(rig, delays, request) returns planned
  }

  claim if plan_with_full_margin(rig, delays, strict) fails Conflict(refusal) {
    plan_with_full_margin(rig, delays, request) fails Conflict(same) and same == refusal
  }

  claim if plan_at_most_a_tick_short(rig, delays, strict) returns planned {
    plan_at_most_a_tick_short(rig, delays, request) returns planned
  }

  claim if plan_at_most_a_tick_short(rig, delays, strict) fails Conflict(refusal) {
    plan_at_most_a_tick_short(rig, delays, request) fails Conflict(same) and same == refusal
  }

  claim if plan_short_only_if_previewed(rig, delays, strict) returns planned {
    plan_short_only_if_previewed(rig, delays, request) returns planned
  }

  claim if plan_short_only_if_previewed(rig, delays, strict) fails Conflict(refusal) {
    plan_short_only_if_previewed(rig, delays, request) fails Conflict(same) and same == refusal
  }
}
