import ./card { Line }
import ./plans { Shot, max_period_ticks }
import ./rig { Delays }

type Start = Int where 0 <= it <= 8
type Width = Int where 1 <= it <= 4

fn plan_of(edges: [Int], period_ticks: Int) -> Plan {
  pulses = List.filled_by(6, i => Pulse { rise: edges[2 * i], fall: edges[2 * i + 1] })
  Plan {
    first: Shot { lamp: pulses[0], shutter: pulses[1], camera: pulses[2] },
    second: Shot { lamp: pulses[3], shutter: pulses[4], camera: pulses[5] },
    period_ticks,
    delays: Delays { first: 0, second: 0 },
  }
}

fn pairs(merged: EventTable) -> List<(Int, Int)> {
  merged.rows().map(row => (Int(row.outputs), Int(row.wait)))
}

test "edges on the same tick share a row" {
  merged = EventTable.of(plan_of([0, 2, 5, 6, 2, 6, 0, 2, 8, 9, 7, 9], 20))
  expect pairs(merged)
    == [(0b00101, 2), (0b10000, 3), (0b10010, 1), (0, 1), (0b10000, 1), (0b11000, 1), (0, 11)]
}

test "a wait is split only if it's too long for one row" {
  edges = [0, 1, 0, 1, 0, 1, 0, 1, 0, 1, 0, 1]
  expect pairs(EventTable.of(plan_of(edges, 1 + max_wait))) == [(31, 1), (0, max_wait)]
  expect pairs(EventTable.of(plan_of(edges, 2 + max_wait))) == [(31, 1), (0, max_wait), (0, 1)]
}

test "the longest period fits in a bank, even if each edge wastes a row" {
  step = each(1, max_wait + 1)
  merged = EventTable.of(plan_of(List.filled_by(12, i => (i + 1) * step), max_period_ticks))
  expect merged.size == bank_rows
}

// The plain version, which sets one line's level at each tick.
fn waveform(plan: Plan, line: Line) -> List<Bool> {
  pulses: List<Pulse> = match line {
    :first_lamp => [plan.first.lamp]
    :first_shutter => [plan.first.shutter]
    :second_lamp => [plan.second.lamp]
    :second_shutter => [plan.second.shutter]
    :camera => [plan.first.camera, plan.second.camera]
  }

  var levels = List.filled(plan.period_ticks, false)
  for pulse in pulses {
    for tick in pulse.rise..pulse.fall { levels[tick] = true }
  }

  levels
}

test "each line plays its own pulses, and no row repeats the last" (pulses: [(Start, Width); 6]) {
  var edges = List<Int>()
  for (start, width) in pulses { edges.extend([start, start + width]) }
  plan = plan_of(edges, 13)
  merged = EventTable.of(plan)
  rows = merged.rows()
  for line in Line.all {
    levels = rows.flat_map(row => List.filled(row.wait, line.is_high(row.outputs)))
    expect levels == waveform(plan, line)
  }

  // Camera pulses that touch are one pulse, with a spare row. The planner never makes them.
  (first, second) = (plan.first.camera, plan.second.camera)
  if first.fall < second.rise {
    for i in 1..rows.size { expect rows[i].outputs != rows[i - 1].outputs }
  }
}
