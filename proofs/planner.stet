// Why a request that the planner refuses is impossible, and why the limits that it names conflict.

part of planner

// A plan's edges, in the order of `Event.index`.
spec fn event_times(plan: Plan) -> [Int; event_count] {
  [
    0,
    plan.first.lamp.rise,
    plan.second.lamp.rise,
    plan.first.shutter.rise,
    plan.second.shutter.rise,
    plan.first.camera.rise,
    plan.second.camera.rise,
    plan.first.camera.fall,
    plan.second.camera.fall,
  ]
}

// No rule is stricter than the request and the devices make it.
proof fn rules_ask_no_more(plan: Plan, rig: Rig, delays: Delays, request: Request) {
  claim if plan.fulfills(rig, delays, request) {
    Problem.new(rig, delays, request).keeps_all(event_times(plan))
  }
}

proof fn problem_has_limit_nanos(rig: Rig, delays: Delays, request: Request) {
  claim every limit: Limit {
    Problem.new(rig, delays, request).nanos(limit) == limit_nanos(limit, rig, delays, request)
  }
}

// The shutters' triggers are whole ticks apart, and rounding took less than a tick off the spacing.
spec fn Problem.is_rounded(self) -> Bool {
  (@spacing + @delays.first - @delays.second) % tick_nanos == 0 and @spacing > -tick_nanos
}

spec fn Problem.has_bounds(self, bounds: [Bound]) -> Bool {
  bounds.size == rule_count and every at, rule in rules { @is_bound(bounds[at], rule) }
}

// These four add up limits by this problem's numbers, whichever problem was refused.
spec fn Problem.total(self, limits: [Limit]) -> Int { limits.sum(limit => @nanos(limit)) }

spec fn Problem.worth(self, amounts: [Amount]) -> Int {
  amounts.sum(amount => @nanos(amount.limit))
}

spec fn Problem.overrun(self, conflict: Conflict) -> Int {
  @worth(conflict.needs) - @worth(conflict.allows)
}

spec fn Problem.total_excess(self, broken: [Size]) -> Int {
  broken.sum(at => if at < rule_count { @excess(rules[at]) } else { 0 })
}

spec fn Problem.quotes_all(self, amounts: [Amount]) -> Bool {
  every amount in amounts {
    amount.limit != :rounding and amount.nanos == @nanos(amount.limit)
  }
}

// This is `quotes`, by the problem's own numbers.
spec fn Problem.is_quoted_in(self, conflict: Conflict) -> Bool {
  conflict.needs.sum(amount => amount.nanos) > conflict.allows.sum(amount => amount.nanos)
    and conflict.needs.count(amount => amount.limit == :rounding) <= 1
    and @quotes_all(conflict.allows)
    and every amount in conflict.needs {
      if amount.limit == :rounding {
        0 < amount.nanos <= max_rounding
      } else {
        amount.nanos == @nanos(amount.limit)
      }
    }
}

proof fn Problem.excess_adds_up(self, broken: [Size]) {
  require every at in broken { at < rule_count }
  claim @total(broken.flat_map(at => rules[at].needs))
      - @total(broken.flat_map(at => rules[at].allows))
    == @total_excess(broken)

  if broken.size > 0 { @excess_adds_up(broken[..broken.size - 1]) }
}

proof fn Problem.shortfall_is_overrun(self, conflict: Conflict) {
  require @quotes_all(conflict.needs), @quotes_all(conflict.allows)
  claim conflict.needs.sum(amount => amount.nanos) - conflict.allows.sum(amount => amount.nanos)
    == @overrun(conflict)
}

// Rounding adds less than a tick for each rule.
proof fn Problem.gaps_round_up(self, bounds: [Bound], broken: [Size]) {
  spec rounding =
    solver.total_gap(bounds, broken) * tick_nanos - @without_negative_spacing().total_excess(broken)

  require @is_rounded(), @has_bounds(bounds), every at in broken { at < rule_count }

  claim rounding.abs() <= broken.size * (tick_nanos - 1)

  if broken.last() is some(at) {
    @gaps_round_up(bounds, broken[..broken.size - 1])
    @gap_rounds_up(bounds[at], at)
  }
}

// The only rules that name the spacing have no rounding of their own.
proof fn Problem.gap_rounds_up(self, bound: Bound, at: Size) {
  require @is_rounded(), at < rule_count, @is_bound(bound, rules[at])
  claim -tick_nanos
    < bound.gap * tick_nanos - @without_negative_spacing().excess(rules[at])
    < tick_nanos
}

// Every problem's rules join the same events, so a chain of this one's is a chain of the other's.
proof fn Problem.chain_fits(
  self,
  bounds: [Bound],
  chain: [Size],
  other: Problem,
  times: [Int; event_count],
) {
  require @has_bounds(bounds), chain.size > 0, solver.is_chain(bounds, chain)
  claim if other.keeps_all(times) {
    other.total_excess(chain)
      <= (times[bounds[chain[chain.size - 1]].to] - times[bounds[chain[0]].from]) * tick_nanos
  }

  if chain.size > 1 { @chain_fits(bounds, chain[..chain.size - 1], other, times) }
}

// A plan for any rig keeps that rig's rules, and around a loop its times cancel out.
proof fn Problem.loop_is_binding(self, bounds: [Bound], broken: [Size], conflict: Conflict) {
  require @has_bounds(bounds), solver.is_contradiction(bounds, broken)
  require every other: Problem { other.overrun(conflict) == other.total_excess(broken) }
  claim is_binding(conflict)

  prove every rig: Rig, delays: Delays, request: Request, candidate: Plan {
    if candidate.fulfills(rig, delays, request) { fits(conflict, rig, delays, request) }
  } by {
    other = Problem.new(rig, delays, request)
    rules_ask_no_more(candidate, rig, delays, request)
    @chain_fits(bounds, broken, other, event_times(candidate))
    problem_has_limit_nanos(rig, delays, request)
    prove other.overrun(conflict) <= 0
  }
}

// A rule has at most two limits on each side, and none of them is rounding.
proof fn rules_are_simple(broken: [Size]) {
  spec needs = broken.flat_map(at => rules[at].needs)
  spec allows = broken.flat_map(at => rules[at].allows)

  require every at in broken { at < rule_count }

  claim needs.size <= 2 * broken.size and allows.size <= 2 * broken.size
  claim not needs.has(:rounding) and not allows.has(:rounding)

  if broken.size > 0 { rules_are_simple(broken[..broken.size - 1]) }
}

// So adding them up can't overflow.
proof fn Problem.amounts_are_small(self, amounts: [Amount]) {
  require @quotes_all(amounts), amounts.size <= 2 * event_count
  claim every amount in amounts { amount.nanos.abs() <= 2 * max_nanos }
  claim every count in 0..=amounts.size {
    amounts[..count].sum(amount => amount.nanos).abs() <= count * 2 * max_nanos
  }

  claim amounts.sum(amount => amount.nanos).abs() <= 4 * event_count * max_nanos
}
