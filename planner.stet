// Works backward from the two wanted flashes to the tick of every trigger edge.

import ./card { tick_nanos }
import ./conflict { Amount, Conflict, Limit }
import ./plans { Plan, Pulse, Shot, is_impossible, is_impossible_a_tick_short, max_period_ticks }
import ./rig { Delays, Flash, Request, Rig, max_nanos }
import ./solver { Bound }

part proofs/planner

// The solver's unknowns. A lamp's or a shutter's falling edge just follows its rising edge.
type Event = start | lamp(Flash) | shutter(Flash) | open(Flash) | close(Flash)

const event_count = 9

fn Event.index(self) -> Size {
  match self {
    :start => 0
    :lamp(flash) => 1 + Int(flash)
    :shutter(flash) => 3 + Int(flash)
    :open(flash) => 5 + Int(flash)
    :close(flash) => 7 + Int(flash)
  }
}

// Says that from + needs <= to + allows. A rule that allows the period is about the next cycle's
// `to`. Both the solver's numbers and a refusal's words come from these.
data Rule { from: Event, needs: List<Limit>, to: Event, allows: List<Limit> }

fn rule(from: Event, take needs: List<Limit>, to: Event, take allows: List<Limit>) -> Rule {
  Rule { from, needs, to, allows }
}

fn shot_rules(f: Flash) -> List<Rule> {
  [
    // The shutter is triggered while the laser is pumped.
    rule(:lamp(f), [:lamp_delay(f), :shortest_pump(f)], :shutter(f), []),
    rule(:shutter(f), [], :lamp(f), [:lamp_delay(f), :longest_pump(f)]),

    // The flash is inside its exposure.
    rule(:open(f), [:camera_delay, :margin], :shutter(f), [:shutter_delay(f)]),
    rule(:shutter(f), [:shutter_delay(f), :margin], :close(f), [:camera_delay]),
    rule(:open(f), [:shortest_exposure(f)], :close(f), []),
    rule(:close(f), [], :open(f), [:longest_exposure(f)]),

    // The laser has recovered by the next cycle.
    rule(:lamp(f), [:lamp_recovery(f)], :lamp(f), [:period]),
    rule(:shutter(f), [:shutter_recovery(f)], :shutter(f), [:period]),

    // Its pulses are inside the cycle, so a swap can't cut one short or join two together.
    rule(:start, [], :lamp(f), []),
    rule(:lamp(f), [:lamp_pulse(f), :last_tick], :start, [:period]),
    rule(:shutter(f), [:shutter_pulse(f), :last_tick], :start, [:period]),
  ]
}

fn cycle_rules() -> List<Rule> {
  [
    // The flashes are exactly the spacing apart.
    rule(:shutter(:first), [:shutter_delay(:first), :spacing], :shutter(:second), [
      :shutter_delay(:second),
    ]),
    rule(:shutter(:second), [:shutter_delay(:second)], :shutter(:first), [
      :shutter_delay(:first),
      :spacing,
    ]),

    // The camera recovers after each exposure.
    rule(:close(:first), [:interframe], :open(:second), []),
    rule(:close(:second), [:readout], :open(:first), [:period]),

    // Both exposures, and so both flashes, are inside the cycle.
    rule(:start, [], :open(:first), []),
    rule(:close(:second), [:last_tick], :start, [:period]),
    rule(:close(:second), [:camera_delay], :start, [:period]),

    // The cycle fits in a bank.
    rule(:start, [:period], :start, [:longest_period]),
  ]
}

const rules: List<Rule> = cycle_rules() + shot_rules(:first) + shot_rules(:second)
const rule_count = 30

// A request with its spacing and period moved to ones that whole ticks can make.
data Problem { rig: Rig, delays: Delays, spacing: Rounded, period: Rounded }
type Rounded = Int where -tick_nanos <= it <= max_nanos + tick_nanos

fn nearest_tick(nanos: Int) -> Int { (nanos + tick_nanos / 2).floor_div(tick_nanos) }

fn Problem.new(rig: Rig, delays: Delays, request: Request) -> Problem {
  // It's the shutters' triggers that are whole ticks apart, and not the flashes.
  skew = delays.second - delays.first
  spacing = nearest_tick(request.spacing - skew) * tick_nanos + skew

  // Rounding the period down would refuse a laser that's asked to run at exactly its top rate.
  Problem { rig, delays, spacing, period: request.period.round_up(tick_nanos) }
}

// A spacing of under half a tick can round to below zero, which would make no sense in a refusal.
fn Problem.without_negative_spacing(self) -> Problem {
  Problem { ..self, spacing: max(@spacing, 0) }
}

// A pulse or an interframe time of zero would make no edge, and a margin of zero would let a flash
// be on the very end of its exposure. So those are at least 1 ns.
fn Problem.nanos(self, limit: Limit) -> Int {
  match limit {
    :spacing => @spacing
    :period => @period
    :margin => max(@rig.margin, 1)
    :lamp_delay(f) => @rig.laser(f).lamp.delay
    :lamp_pulse(f) => max(@rig.laser(f).lamp.pulse, 1)
    :lamp_recovery(f) => @rig.laser(f).lamp.recovery
    :shutter_delay(f) => @delays.get(f)
    :shutter_pulse(f) => max(@rig.laser(f).shutter.pulse, 1)
    :shutter_recovery(f) => @rig.laser(f).shutter.recovery
    :shortest_pump(f) => @rig.laser(f).pump.min
    :longest_pump(f) => @rig.laser(f).pump.max
    :shortest_exposure(f) => @rig.camera.exposure(f).min
    :longest_exposure(f) => @rig.camera.exposure(f).max
    :camera_delay => @rig.camera.delay
    :interframe => max(@rig.camera.interframe, 1)
    :readout => @rig.camera.readout
    :last_tick => tick_nanos
    :longest_period => max_period_ticks * tick_nanos
    :rounding => 0  // No rule names it. A conflict works out its own.
  }
}

spec fn Problem.excess(self, rule: Rule) -> Int {
  rule.needs.sum(limit => @nanos(limit)) - rule.allows.sum(limit => @nanos(limit))
}

spec fn Problem.keeps(self, rule: Rule, times: [Int; event_count]) -> Bool {
  (times[rule.to.index()] - times[rule.from.index()]) * tick_nanos >= @excess(rule)
}

spec fn Problem.keeps_all(self, times: [Int; event_count]) -> Bool {
  every rule in rules { @keeps(rule, times) }
}

// Edges are on whole ticks, so rounding the gap up keeps the rule and rules out nothing more.
spec fn Problem.is_bound(self, bound: Bound, rule: Rule) -> Bool {
  bound.from == rule.from.index()
    and bound.to == rule.to.index()
    and @excess(rule) <= bound.gap * tick_nanos < @excess(rule) + tick_nanos
}

fn Problem.bound(self, rule: Rule) -> Bound {
  proved require rule.needs.size <= 2 and rule.allows.size <= 2
  claim @is_bound(result, rule)

  nanos = rule.needs.sum(limit => @nanos(limit)) - rule.allows.sum(limit => @nanos(limit))
  Bound { from: rule.from.index(), to: rule.to.index(), gap: nanos.ceil_div(tick_nanos) }
}

// Returns each event's tick, counted from the first shutter's trigger.
fn Problem.solve(self) -> [Int; event_count] fails Conflict {
  proved require @is_rounded()
  claim never panics
  claim if succeeds { @keeps_all(result) }
  claim if fails {
    every times: [Int; event_count] { not @keeps_all(times) }
  }

  claim if fails Conflict(conflict) {
    @without_negative_spacing().is_quoted_in(conflict) and is_binding(conflict)
  }

  var bounds = [Bound { from: 0, to: 0, gap: 0 }; rule_count]
  for at, rule in rules { bounds[at] = @bound(rule) }

  solver.solve<event_count>(bounds, anchor: Event.shutter(:first).index()) catch contradiction {
    prove every times: [Int; event_count] { not @keeps_all(times) } by {
      solver.nothing_meets(bounds, contradiction.bounds, times)
    }

    fail @conflict(bounds, contradiction.bounds)
  }
}

// Explains a loop of rules. Whatever their own numbers don't account for is down to rounding.
fn Problem.conflict(self, bounds: [Bound], broken: [Size]) -> Conflict {
  proved require @has_bounds(bounds) and solver.is_contradiction(bounds, broken)
  proved require broken.size <= event_count and @is_rounded()
  claim never panics
  claim @without_negative_spacing().is_quoted_in(result) and is_binding(result)

  quoted = @without_negative_spacing()
  var conflict = quoted.add_up(broken)
  proof quoted.shortfall_is_overrun(conflict)
  proof quoted.amounts_are_small(conflict.needs)
  proof quoted.amounts_are_small(conflict.allows)
  proof @gaps_round_up(bounds, broken)
  prove quoted.overrun(conflict) == quoted.total_excess(broken)
  prove every at in broken { at < bounds.size }
  prove broken.sum(at => bounds[at].gap) == solver.total_gap(bounds, broken)
  rounding = broken.sum(at => bounds[at].gap) * tick_nanos - conflict.shortfall()
  prove rounding <= max_rounding
  if rounding > 0 {
    conflict.needs.push(Amount { limit: :rounding, nanos: rounding })
  }

  prove conflict.needs.sum(amount => amount.nanos) - conflict.allows.sum(amount => amount.nanos)
    >= solver.total_gap(bounds, broken) * tick_nanos
  proof @loop_is_binding(bounds, broken, conflict)
  conflict
}

// Adds up a loop of rules. The events cancel out, and so does a limit that's on both sides.
fn Problem.add_up(self, broken: [Size]) -> Conflict {
  proved require broken.size <= event_count and every at in broken { at < rule_count }
  claim never panics
  claim result.needs.size <= 2 * broken.size and result.allows.size <= 2 * broken.size
  claim @quotes_all(result.needs) and @quotes_all(result.allows)
  claim every other: Problem { other.overrun(result) == other.total_excess(broken) } by {
    other.excess_adds_up(broken)
  }

  proof rules_are_simple(broken)
  var needs = List<Amount>(), allows = broken.flat_map(at => rules[at].allows)
  all_needs = broken.flat_map(at => rules[at].needs)
  spec all_allows = allows
  for done, limit in all_needs {
    invariant needs.size <= done and allows.size <= all_allows.size
    invariant @quotes_all(needs) and not allows.has(:rounding)
    invariant every other: Problem {
      other.worth(needs) - other.total(allows)
        == other.total(all_needs[..done]) - other.total(all_allows)
    }

    if allows.find(limit) is some(at) { _ = allows.remove(at) } else { needs.push(@amount(limit)) }
  }

  Conflict { needs, allows: allows.map(limit => @amount(limit)) }
}

fn Problem.amount(self, limit: Limit) -> Amount {
  claim result.limit == limit and result.nanos == @nanos(limit)

  Amount { limit, nanos: @nanos(limit) }
}

fn Problem.shot(self, flash: Flash, times: [Int; event_count], start: Int) -> Shot {
  proved require @keeps_all(times)
  proved require times[Event.start.index()] <= start
  proved require start <= times[Event.lamp(flash).index()]
    and start <= times[Event.open(:first).index()]
  claim never panics

  lamp = times[Event.lamp(flash).index()] - start
  shutter = times[Event.shutter(flash).index()] - start
  Shot {
    lamp: Pulse { rise: lamp, fall: lamp + @nanos(:lamp_pulse(flash)).ceil_div(tick_nanos) },
    shutter: Pulse {
      rise: shutter,
      fall: shutter + @nanos(:shutter_pulse(flash)).ceil_div(tick_nanos),
    },
    camera: Pulse {
      rise: times[Event.open(flash).index()] - start,
      fall: times[Event.close(flash).index()] - start,
    },
  }
}

// A request that can't keep the full margin may only be refused if its preview would be, or if a
// tick less wouldn't help.
pub spec fn may_refuse_request(rig: Rig, delays: Delays, request: Request) -> Bool {
  is_impossible(rig, rig.nominal_delays(), request)
    or is_impossible_a_tick_short(rig, delays, request)
}

// What a limit comes to in nanoseconds, going by the rig and the request. It's written apart from
// `Problem.nanos`, which it checks.
spec fn limit_nanos(limit: Limit, rig: Rig, delays: Delays, request: Request) -> Int {
  match limit {
    :spacing => request.spacing
      + tick_nanos / 2
      - (request.spacing + tick_nanos / 2 + delays.first - delays.second).floor_mod(tick_nanos)
    :period => request.period + (-request.period).floor_mod(tick_nanos)
    :margin => max(rig.margin, 1)
    :lamp_delay(:first) => rig.first_laser.lamp.delay
    :lamp_delay(:second) => rig.second_laser.lamp.delay
    :lamp_pulse(:first) => max(rig.first_laser.lamp.pulse, 1)
    :lamp_pulse(:second) => max(rig.second_laser.lamp.pulse, 1)
    :lamp_recovery(:first) => rig.first_laser.lamp.recovery
    :lamp_recovery(:second) => rig.second_laser.lamp.recovery
    :shutter_delay(:first) => delays.first
    :shutter_delay(:second) => delays.second
    :shutter_pulse(:first) => max(rig.first_laser.shutter.pulse, 1)
    :shutter_pulse(:second) => max(rig.second_laser.shutter.pulse, 1)
    :shutter_recovery(:first) => rig.first_laser.shutter.recovery
    :shutter_recovery(:second) => rig.second_laser.shutter.recovery
    :shortest_pump(:first) => rig.first_laser.pump.min
    :shortest_pump(:second) => rig.second_laser.pump.min
    :longest_pump(:first) => rig.first_laser.pump.max
    :longest_pump(:second) => rig.second_laser.pump.max
    :shortest_exposure(:first) => rig.camera.first_exposure.min
    :shortest_exposure(:second) => rig.camera.second_exposure.min
    :longest_exposure(:first) => rig.camera.first_exposure.max
    :longest_exposure(:second) => rig.camera.second_exposure.max
    :camera_delay => rig.camera.delay
    :interframe => max(rig.camera.interframe, 1)
    :readout => rig.camera.readout
    :last_tick => tick_nanos
    :longest_period => max_period_ticks * tick_nanos
    :rounding => 0
  }
}

// The most that a refusal can blame on rounding, which is 81 ns.
const max_rounding = event_count * (tick_nanos - 1)

// What a refusal says that it comes to. That only differs for a spacing that rounds to below zero.
spec fn quoted_nanos(limit: Limit, rig: Rig, delays: Delays, request: Request) -> Int {
  nanos = limit_nanos(limit, rig, delays, request)
  if limit == :spacing { max(nanos, 0) } else { nanos }
}

// The conflict quotes each limit as it was given, and more is needed than is allowed.
spec fn quotes(conflict: Conflict, rig: Rig, delays: Delays, request: Request) -> Bool {
  conflict.needs.sum(amount => amount.nanos) > conflict.allows.sum(amount => amount.nanos)
    and conflict.needs.count(amount => amount.limit == :rounding) <= 1
    and (every amount in conflict.needs {
      if amount.limit == :rounding {
        0 < amount.nanos <= max_rounding
      } else {
        amount.nanos == quoted_nanos(amount.limit, rig, delays, request)
      }
    })
    and every amount in conflict.allows {
      amount.limit != :rounding and amount.nanos == quoted_nanos(amount.limit, rig, delays, request)
    }
}

// The harm: a refusal that speaks of a negative time.
spec fn has_no_negative(conflict: Conflict) -> Bool {
  (every amount in conflict.needs { amount.nanos >= 0 })
    and every amount in conflict.allows { amount.nanos >= 0 }
}

// The limits in `needs` fit in those in `allows`, with these numbers in place of the quoted ones.
spec fn fits(conflict: Conflict, rig: Rig, delays: Delays, request: Request) -> Bool {
  conflict.needs.sum(amount => limit_nanos(amount.limit, rig, delays, request))
    <= conflict.allows.sum(amount => limit_nanos(amount.limit, rig, delays, request))
}

// The limits that it names really do conflict: on any rig at all, no plan works unless they fit.
spec fn is_binding(conflict: Conflict) -> Bool {
  every rig: Rig, delays: Delays, request: Request, candidate: Plan {
    if candidate.fulfills(rig, delays, request) { fits(conflict, rig, delays, request) }
  }
}

// The request is impossible, and this is why.
pub spec fn explains(conflict: Conflict, rig: Rig, delays: Delays, request: Request) -> Bool {
  is_impossible(rig, delays, request)
    and quotes(conflict, rig, delays, request)
    and has_no_negative(conflict)
    and is_binding(conflict)
}

// Plans one cycle, for lasers whose shutters have these delays. A preview uses this.
pub fn plan_with_full_margin(rig: Rig, delays: Delays, request: Request) -> Plan fails Conflict {
  claim never panics
  claim terminates
  claim if succeeds { result.fulfills(rig, delays, request) }
  claim if fails { is_impossible(rig, delays, request) } by {
    prove every candidate: Plan { not candidate.fulfills(rig, delays, request) } by {
      rules_ask_no_more(candidate, rig, delays, request)
    }
  }

  claim if fails Conflict(conflict) { quotes(conflict, rig, delays, request) }
  claim if fails Conflict(conflict) { has_no_negative(conflict) }
  claim if fails Conflict(conflict) { is_binding(conflict) }

  problem = Problem.new(rig, delays, request)
  times = problem.solve()

  // The cycle begins at its first edge.
  start = min(
    min(times[Event.lamp(:first).index()], times[Event.lamp(:second).index()]),
    times[Event.open(:first).index()],
  )
  Plan {
    first: problem.shot(:first, times, start),
    second: problem.shot(:second, times, start),
    period_ticks: problem.period / tick_nanos,
    delays,
  }
}

// Gives up a tick of the margin if it has to. A correction uses this, since the alternative is to
// leave the old table playing. A refusal is the one for the full margin, so that it quotes the rig
// as it was given.
pub fn plan_at_most_a_tick_short(rig: Rig, delays: Delays, request: Request) -> Plan
    fails Conflict {
  claim never panics
  claim terminates
  claim if succeeds { result.fulfills_within_a_tick(rig, delays, request) }
  claim if fails { is_impossible_a_tick_short(rig, delays, request) }
  claim if fails Conflict(conflict) { explains(conflict, rig, delays, request) }

  plan_with_full_margin(rig, delays, request) catch conflict {
    plan_a_tick_short(rig, delays, request) catch _ { fail conflict }
  }
}

// Only gives up a tick of the margin if a preview would accept the request. Every request uses
// this, so that a nanosecond of jitter can't get one refused that the rig's own delays allow.
pub fn plan_short_only_if_previewed(rig: Rig, delays: Delays, request: Request) -> Plan
    fails Conflict {
  claim never panics
  claim terminates
  claim if succeeds { result.fulfills_within_a_tick(rig, delays, request) }
  claim if succeeds {
    plan_at_most_a_tick_short(rig, delays, request) returns same and same == result
  }

  claim if plan_with_full_margin(rig, delays, request) returns full { succeeds and result == full }
  claim if succeeds and is_impossible(rig, rig.nominal_delays(), request) {
    result.fulfills(rig, delays, request)
  }

  claim if fails { may_refuse_request(rig, delays, request) }
  claim if fails Conflict(conflict) { explains(conflict, rig, delays, request) }

  plan_with_full_margin(rig, delays, request) catch conflict {
    // With the rig's own delays, it's the preview that has just failed, so don't plan it twice.
    if delays == rig.nominal_delays() { fail conflict }
    _ = plan_with_full_margin(rig, rig.nominal_delays(), request) catch _ { fail conflict }
    plan_a_tick_short(rig, delays, request) catch _ { fail conflict }
  }
}

fn plan_a_tick_short(rig: Rig, delays: Delays, request: Request) -> Plan fails Conflict {
  plan_with_full_margin(Rig { ..rig, margin: max(rig.margin - tick_nanos, 0) }, delays, request)
}

// A tolerance changes no plan and no refusal.
pub proof fn tolerance_is_ignored(rig: Rig, delays: Delays, request: Request) {
  spec strict = Request { ..request, tolerance: 0 }

  claim if plan_with_full_margin(rig, delays, strict) returns planned {
    plan_with_full_margin(rig, delays, request) returns planned
  }

  claim if plan_with_full_margin(rig, delays, strict) fails Conflict(refusal) {
    plan_with_full_margin(rig, delays, request) fails Conflict(same) and same == refusal
  }

  claim if plan_at_most_a_tick_short(rig, delays, strict) returns planned {
    plan_at_most_a_tick_short(rig, delays, request) returns planned
  }

  claim if plan_at_most_a_tick_short(rig, delays, strict) fails Conflict(refusal) {
    plan_at_most_a_tick_short(rig, delays, request) fails Conflict(same) and same == refusal
  }

  claim if plan_short_only_if_previewed(rig, delays, strict) returns planned {
    plan_short_only_if_previewed(rig, delays, request) returns planned
  }

  claim if plan_short_only_if_previewed(rig, delays, strict) fails Conflict(refusal) {
    plan_short_only_if_previewed(rig, delays, request) fails Conflict(same) and same == refusal
  }
}
