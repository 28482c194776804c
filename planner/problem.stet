// Puts one request's numbers into the rules, has the solver meet them, and makes its times pulses.

part of planner

// A request with its spacing and period moved to ones that whole ticks can make.
data Problem { rig: Rig, delays: Delays, spacing: Rounded, period: Rounded }
type Rounded = Int where -tick_nanos <= it <= max_nanos + tick_nanos

fn nearest_tick(nanos: Int) -> Int { (nanos + tick_nanos / 2).floor_div(tick_nanos) }

fn Problem.new(rig: Rig, delays: Delays, request: Request) -> Problem {
  // It's the shutters' triggers that are whole ticks apart, and not the flashes.
  skew = delays.second - delays.first
  spacing = nearest_tick(request.spacing - skew) * tick_nanos + skew

  // Rounding the period down would refuse a laser that's asked to run at exactly its top rate.
  Problem { rig, delays, spacing, period: request.period.round_up(tick_nanos) }
}

// A pulse or an interframe time of zero would make no edge, and a margin of zero would let a flash
// be on the very end of its exposure. So those are at least 1 ns.
fn Problem.nanos(self, limit: Limit) -> Int {
  match limit {
    :spacing => @spacing
    :period => @period
    :margin => max(@rig.margin, 1)
    :lamp_delay(f) => @rig.laser(f).lamp.delay
    :lamp_pulse(f) => max(@rig.laser(f).lamp.pulse, 1)
    :lamp_recovery(f) => @rig.laser(f).lamp.recovery
    :shutter_delay(f) => @delays.get(f)
    :shutter_pulse(f) => max(@rig.laser(f).shutter.pulse, 1)
    :shutter_recovery(f) => @rig.laser(f).shutter.recovery
    :shortest_pump(f) => @rig.laser(f).pump.min
    :longest_pump(f) => @rig.laser(f).pump.max
    :shortest_exposure(f) => @rig.camera.exposure(f).min
    :longest_exposure(f) => @rig.camera.exposure(f).max
    :camera_delay => @rig.camera.delay
    :interframe => max(@rig.camera.interframe, 1)
    :readout => @rig.camera.readout
    :last_tick => tick_nanos
    :longest_period => max_period_ticks * tick_nanos
    :rounding => 0  // No rule names it. A conflict works out its own.
  }
}

spec fn Problem.excess(self, rule: Rule) -> Int {
  rule.needs.sum(limit => @nanos(limit)) - rule.allows.sum(limit => @nanos(limit))
}

spec fn Problem.keeps(self, rule: Rule, times: [Int; event_count]) -> Bool {
  (times[rule.to.index()] - times[rule.from.index()]) * tick_nanos >= @excess(rule)
}

spec fn Problem.keeps_all(self, times: [Int; event_count]) -> Bool {
  every rule in rules { @keeps(rule, times) }
}

// Edges are on whole ticks, so rounding the gap up keeps the rule and rules out nothing more.
spec fn Problem.is_bound(self, bound: Bound, rule: Rule) -> Bool {
  bound.from == rule.from.index()
    and bound.to == rule.to.index()
    and @excess(rule) <= bound.gap * tick_nanos < @excess(rule) + tick_nanos
}

fn Problem.bound(self, rule: Rule) -> Bound {
  proved require rule.needs.size <= 2 and rule.allows.size <= 2
  claim @is_bound(result, rule)

  nanos = rule.needs.sum(limit => @nanos(limit)) - rule.allows.sum(limit => @nanos(limit))
  Bound { from: rule.from.index(), to: rule.to.index(), gap: nanos.ceil_div(tick_nanos) }
}

// Returns each event's tick, counted from the first shutter's trigger.
fn Problem.solve(self) -> [Int; event_count] fails Conflict {
  proved require @is_rounded()
  claim never panics
  claim if succeeds { @keeps_all(result) }
  claim if fails {
    every times: [Int; event_count] { not @keeps_all(times) }
  }

  claim if fails Conflict(conflict) {
    @without_negative_spacing().is_quoted_in(conflict) and is_binding(conflict)
  }

  var bounds = [Bound { from: 0, to: 0, gap: 0 }; rule_count]
  for at, rule in rules { bounds[at] = @bound(rule) }

  solver.solve<event_count>(bounds, anchor: Event.shutter(:first).index()) catch contradiction {
    prove every times: [Int; event_count] { not @keeps_all(times) } by {
      solver.nothing_meets(bounds, contradiction.bounds, times)
    }

    fail @conflict(bounds, contradiction.bounds)
  }
}

fn Problem.shot(self, flash: Flash, times: [Int; event_count], start: Int) -> Shot {
  proved require @keeps_all(times)
  proved require times[Event.start.index()] <= start
  proved require start <= times[Event.lamp(flash).index()]
    and start <= times[Event.open(:first).index()]
  claim never panics

  lamp = times[Event.lamp(flash).index()] - start
  shutter = times[Event.shutter(flash).index()] - start
  Shot {
    lamp: Pulse { rise: lamp, fall: lamp + @nanos(:lamp_pulse(flash)).ceil_div(tick_nanos) },
    shutter: Pulse {
      rise: shutter,
      fall: shutter + @nanos(:shutter_pulse(flash)).ceil_div(tick_nanos),
    },
    camera: Pulse {
      rise: times[Event.open(flash).index()] - start,
      fall: times[Event.close(flash).index()] - start,
    },
  }
}
