// Adds up rules that can't all be kept, to give the conflict that a refusal names.

part of planner

// Explains a loop of rules. Whatever their own numbers don't account for is down to rounding.
fn Problem.conflict(self, bounds: [Bound], broken: [Size]) -> Conflict {
  proved require @has_bounds(bounds) and solver.is_contradiction(bounds, broken)
  proved require broken.size <= event_count and @is_rounded()
  claim never panics
  claim @without_negative_spacing().is_quoted_in(result) and is_binding(result)

  quoted = @without_negative_spacing()
  var conflict = quoted.add_up(broken)
  proof quoted.shortfall_is_overrun(conflict)
  proof quoted.amounts_are_small(conflict.needs)
  proof quoted.amounts_are_small(conflict.allows)
  proof @gaps_round_up(bounds, broken)
  prove quoted.overrun(conflict) == quoted.total_excess(broken)
  prove every at in broken { at < bounds.size }
  prove broken.sum(at => bounds[at].gap) == solver.total_gap(bounds, broken)
  rounding = broken.sum(at => bounds[at].gap) * tick_nanos - conflict.shortfall()
  prove rounding <= max_rounding
  if rounding > 0 {
    conflict.needs.push(Amount { limit: :rounding, nanos: rounding })
  }

  prove conflict.needs.sum(amount => amount.nanos) - conflict.allows.sum(amount => amount.nanos)
    >= solver.total_gap(bounds, broken) * tick_nanos
  proof @loop_is_binding(bounds, broken, conflict)
  conflict
}

// Adds up a loop of rules. The events cancel out, and so does a limit that's on both sides.
fn Problem.add_up(self, broken: [Size]) -> Conflict {
  proved require broken.size <= event_count and every at in broken { at < rule_count }
  claim never panics
  claim result.needs.size <= 2 * broken.size and result.allows.size <= 2 * broken.size
  claim @quotes_all(result.needs) and @quotes_all(result.allows)
  claim every other: Problem { other.overrun(result) == other.total_excess(broken) } by {
    other.excess_adds_up(broken)
  }

  proof rules_are_simple(broken)
  var needs = List<Amount>(), allows = broken.flat_map(at => rules[at].allows)
  all_needs = broken.flat_map(at => rules[at].needs)
  spec all_allows = allows
  for done, limit in all_needs {
    invariant needs.size <= done and allows.size <= all_allows.size
    invariant @quotes_all(needs) and not allows.has(:rounding)
    invariant every other: Problem {
      other.worth(needs) - other.total(allows)
        == other.total(all_needs[..done]) - other.total(all_allows)
    }

    if allows.find(limit) is some(at) { _ = allows.remove(at) } else { needs.push(@amount(limit)) }
  }

  Conflict { needs, allows: allows.map(limit => @amount(limit)) }
}

fn Problem.amount(self, limit: Limit) -> Amount {
  claim result.limit == limit and result.nanos == @nanos(limit)

  Amount { limit, nanos: @nanos(limit) }
}

// A spacing of under half a tick can round to below zero, which would make no sense in a refusal.
fn Problem.without_negative_spacing(self) -> Problem {
  Problem { ..self, spacing: max(@spacing, 0) }
}
