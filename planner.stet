// Works backward from the two wanted flashes to the tick of every trigger edge. This file has the
// ways to ask for a plan, which differ only in the margin that they allow.

import ./card { tick_nanos }
import ./conflict { Amount, Conflict, Limit }
import ./plans { Plan, Pulse, Shot, is_impossible, is_impossible_a_tick_short, max_period_ticks }
import ./rig { Delays, Flash, Request, Rig, max_nanos }
import ./solver { Bound }

part planner/rules, planner/problem, planner/refusals, specs/planner, proofs/planner

// Plans one cycle, for lasers whose shutters have these delays. A preview uses this.
pub fn plan_with_full_margin(rig: Rig, delays: Delays, request: Request) -> Plan fails Conflict {
  claim never panics
  claim terminates
  claim if succeeds { result.fulfills(rig, delays, request) }
  claim if fails { is_impossible(rig, delays, request) } by {
    prove every candidate: Plan { not candidate.fulfills(rig, delays, request) } by {
      rules_ask_no_more(candidate, rig, delays, request)
    }
  }

  claim if fails Conflict(conflict) { quotes(conflict, rig, delays, request) }
  claim if fails Conflict(conflict) { has_no_negative(conflict) }
  claim if fails Conflict(conflict) { is_binding(conflict) }

  problem = Problem.new(rig, delays, request)
  times = problem.solve()

  // The cycle begins at its first edge.
  start = min(
    min(times[Event.lamp(:first).index()], times[Event.lamp(:second).index()]),
    times[Event.open(:first).index()],
  )
  Plan {
    first: problem.shot(:first, times, start),
    second: problem.shot(:second, times, start),
    period_ticks: problem.period / tick_nanos,
    delays,
  }
}

// Gives up a tick of the margin if it has to. A correction uses this, since the alternative is to
// leave the old table playing. A refusal is the one for the full margin, so that it quotes the rig
// as it was given.
pub fn plan_at_most_a_tick_short(rig: Rig, delays: Delays, request: Request) -> Plan
    fails Conflict {
  claim never panics
  claim terminates
  claim if succeeds { result.fulfills_within_a_tick(rig, delays, request) }
  claim if fails { is_impossible_a_tick_short(rig, delays, request) }
  claim if fails Conflict(conflict) { explains(conflict, rig, delays, request) }

  plan_with_full_margin(rig, delays, request) catch conflict {
    plan_a_tick_short(rig, delays, request) catch _ { fail conflict }
  }
}

// Only gives up a tick of the margin if a preview would accept the request. Every request uses
// this, so that a nanosecond of jitter can't get one refused that the rig's own delays allow.
pub fn plan_short_only_if_previewed(rig: Rig, delays: Delays, request: Request) -> Plan
    fails Conflict {
  claim never panics
  claim terminates
  claim if succeeds { result.fulfills_within_a_tick(rig, delays, request) }
  claim if succeeds {
    plan_at_most_a_tick_short(rig, delays, request) returns same and same == result
  }

  claim if plan_with_full_margin(rig, delays, request) returns full { succeeds and result == full }
  claim if succeeds and is_impossible(rig, rig.nominal_delays(), request) {
    result.fulfills(rig, delays, request)
  }

  claim if fails { may_refuse_request(rig, delays, request) }
  claim if fails Conflict(conflict) { explains(conflict, rig, delays, request) }

  plan_with_full_margin(rig, delays, request) catch conflict {
    // With the rig's own delays, it's the preview that has just failed, so don't plan it twice.
    if delays == rig.nominal_delays() { fail conflict }
    _ = plan_with_full_margin(rig, rig.nominal_delays(), request) catch _ { fail conflict }
    plan_a_tick_short(rig, delays, request) catch _ { fail conflict }
  }
}

fn plan_a_tick_short(rig: Rig, delays: Delays, request: Request) -> Plan fails Conflict {
  plan_with_full_margin(Rig { ..rig, margin: max(rig.margin - tick_nanos, 0) }, delays, request)
}
