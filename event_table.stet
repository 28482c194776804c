// Merges a plan's edges into the rows that the card plays.

import ./card { Line, Outputs, Row, RowCount, bank_rows, max_wait }
import ./plans { Plan, Pulse, Shot }

// The rows past `size` are filler.
pub data EventTable { slots: [Row; bank_rows], size: RowCount }

pub fn EventTable.empty() -> EventTable {
  EventTable { slots: [Row { outputs: 0, wait: 1 }; bank_rows], size: 0 }
}

pub fn EventTable.rows(self) -> [Row] { @slots[..@size] }

spec fn length(rows: [Row]) -> Int { rows.sum(row => row.wait) }

// What the card's lines are at a tick of the cycle, when it plays these rows.
spec fn played(rows: [Row], tick: Int) -> Int {
  row = rows.last() else return 0
  earlier = rows[..rows.size - 1]
  if tick >= length(earlier) { row.outputs } else { played(earlier, tick) }
}

spec fn is_during(pulse: Pulse, tick: Int) -> Bool { pulse.rise <= tick < pulse.fall }

// What the plan wants them to be.
spec fn wanted(plan: Plan, tick: Int) -> Int {
  (if is_during(plan.first.lamp, tick) { 1 } else { 0 })
    + (if is_during(plan.first.shutter, tick) { 2 } else { 0 })
    + (if is_during(plan.second.lamp, tick) { 4 } else { 0 })
    + (if is_during(plan.second.shutter, tick) { 8 } else { 0 })
    + (if is_during(plan.first.camera, tick) or is_during(plan.second.camera, tick) {
      16
    } else {
      0
    })
}

// Those are the bits that the card gives each line.
pub proof fn pulses_are_on_their_lines(plan: Plan, tick: Int, outputs: Outputs) {
  require outputs == wanted(plan, tick)
  claim Line.first_lamp.is_high(outputs) == is_during(plan.first.lamp, tick)
    and Line.first_shutter.is_high(outputs) == is_during(plan.first.shutter, tick)
    and Line.second_lamp.is_high(outputs) == is_during(plan.second.lamp, tick)
    and Line.second_shutter.is_high(outputs) == is_during(plan.second.shutter, tick)
    and Line.camera.is_high(outputs)
      == (is_during(plan.first.camera, tick) or is_during(plan.second.camera, tick))
}

// How many edges there have been, up to and including this tick.
spec fn pulse_edges(pulse: Pulse, tick: Int) -> Int {
  Int(pulse.rise <= tick) + Int(pulse.fall <= tick)
}

spec fn shot_edges(shot: Shot, tick: Int) -> Int {
  pulse_edges(shot.lamp, tick) + pulse_edges(shot.shutter, tick) + pulse_edges(shot.camera, tick)
}

spec fn edges(plan: Plan, tick: Int) -> Int {
  shot_edges(plan.first, tick) + shot_edges(plan.second, tick)
}

// Edges on the same tick share a row, and a wait that's too long for one row takes several.
pub fn EventTable.of(plan: Plan) -> EventTable {
  claim never allocates
  claim never panics  // So the table fits in a bank.
  claim terminates
  claim length(result.rows()) == plan.period_ticks
  claim every tick in 0..plan.period_ticks { played(result.rows(), tick) == wanted(plan, tick) }

  var merged = EventTable.empty(), now = 0
  while now < plan.period_ticks {
    invariant now == length(merged.rows()) and 0 <= now <= plan.period_ticks

    // The rows so far play the plan up to now.
    invariant every tick in 0..now { played(merged.rows(), tick) == wanted(plan, tick) }

    // Each of them ended at an edge, or waited as long as a row can.
    invariant now == plan.period_ticks or merged.size <= edges(plan, now) + now / max_wait
    decreases plan.period_ticks - now

    row = row_at(plan, now)
    merged.slots[merged.size] = row
    merged.size += 1
    now += row.wait
  }

  merged
}

// The longest row that can start at this tick. With only six pulses, there's no need to sort edges.
fn row_at(plan: Plan, now: Int) -> Row {
  require 0 <= now < plan.period_ticks
  claim now + result.wait <= plan.period_ticks
  claim every tick in now..now + result.wait { result.outputs == wanted(plan, tick) }
  claim edges(plan, now + result.wait) >= edges(plan, now)
  claim now + result.wait == plan.period_ticks
    or result.wait == max_wait
    or edges(plan, now + result.wait) > edges(plan, now)

  var end = min(now + max_wait, plan.period_ticks)
  outputs: Outputs = level(plan.first.lamp, now, edit end)
    + 2 * level(plan.first.shutter, now, edit end)
    + 4 * level(plan.second.lamp, now, edit end)
    + 8 * level(plan.second.shutter, now, edit end)
    + 16 * max(level(plan.first.camera, now, edit end), level(plan.second.camera, now, edit end))

  Row { outputs, wait: end - now }
}

// Returns 1 if the pulse is high now, and brings `end` forward to its next edge.
fn level(pulse: Pulse, now: Int, edit end: Int) -> Int {
  if now >= pulse.fall { return 0 }
  end = min(end, if now < pulse.rise { pulse.rise } else { pulse.fall })
  Int(now >= pulse.rise)
}
