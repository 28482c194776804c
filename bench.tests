// The driver's tests trust the bench to notice harm, so these do that harm by hand.

import ./rig { Camera, Laser, Range }

fn toy_rig() -> Rig {
  device = Device { delay: 5, pulse: 20, recovery: 150 }
  laser = Laser { lamp: device, shutter: device, pump: Range { min: 15, max: 25 }, max_drift: 0 }
  exposure = Range { min: 20, max: 30 }
  Rig {
    first_laser: laser,
    second_laser: laser,
    camera: Camera {
      delay: 0,
      first_exposure: exposure,
      second_exposure: exposure,
      interframe: 20,
      readout: 100,
    },
    margin: 0,
  }
}

// Pairs of outputs and waits, for a cycle of 20 ticks that suits the toy rig.
fn good_rows() -> List<(Int, Int)> {
  [(0b00001, 2), (0b10010, 2), (0b00100, 2), (0b11000, 2), (0, 12)]
}

fn load(edit bench: Bench, rows: [(Int, Int)], lead_in: u32 = 0, length: Length = :endless) {
  with Card = edit bench {
    before = Card.disarm()
    spare = before.active.other()
    for at, (outputs, wait) in rows { Card.write_row(spare, at, Row { outputs, wait }.word()) }
    _ = Card.arm(rows.size, lead_in, length, before.turn + 1)
  }
}

fn faults_of(rows: [(Int, Int)]) -> List<Fault> {
  var bench = Bench.new(toy_rig())
  load(edit bench, rows)
  _ = bench.run_cycles(2)
  bench.faults
}

test "a good table puts one flash in each frame, cycle after cycle" {
  var bench = Bench.new(toy_rig())
  load(edit bench, good_rows(), lead_in: 3)
  cycles = bench.run_cycles(2)
  expect cycles.map(cycle => (cycle.start, cycle.end)) == [(30, 230), (230, 430)]
  expect cycles[0].flashes
    == [Light { laser: :first, time: 55 }, Light { laser: :second, time: 95 }]
  expect cycles[1].frames() == [[Flash.first], [Flash.second]] and cycles[1].spacing() == 40
  expect bench.faults.is_empty()
}

test "a late flash lands in the wrong frame" {
  var bench = Bench.new(toy_rig())
  load(edit bench, good_rows())
  bench.delays.first = 41
  expect bench.run_cycles(1)[0].frames() == [[], [Flash.first, :second]]
}

test "the sensor reports the last cycle that ended" {
  var bench = Bench.new(toy_rig())
  load(edit bench, good_rows())
  bench.delays.second = 7
  expect (with Card = edit bench { Card.read_sensor().reading }) is none
  _ = bench.run_cycles(1)
  load(edit bench, [(1, 2), (2, 2), (0, 16)])
  expect (with Card = edit bench { Card.read_sensor().reading }) == Reading { first: 5, second: 7 }
  _ = bench.run_cycles(2)
  expect (with Card = edit bench { Card.read_sensor().reading })
    == Reading { first: 5, second: none }
}

test "a cleared sensor has no reading, true or false, until another cycle ends" {
  var bench = Bench.new(toy_rig())
  bench.false_reading = each(none, Reading { first: none, second: 9 })
  load(edit bench, good_rows())
  _ = bench.run_cycles(1)
  before = with Card = edit bench { Card.read_sensor().reading }
  with Card = edit bench { Card.clear_sensor() }
  expect before is not none and (with Card = edit bench { Card.read_sensor().reading }) is none
  _ = bench.run_cycles(1)
  expect (with Card = edit bench { Card.read_sensor().reading }) == before
}

test "a swap waits for the cycle to end, and an empty bank stops the card" {
  var bench = Bench.new(toy_rig())
  load(edit bench, good_rows())
  bench.run_ticks(5)
  load(edit bench, [(0, 7)], lead_in: 1)
  expect bench.run_cycles(1).map(cycle => cycle.end) == [200]
  load(edit bench, [])
  expect bench.run_cycles(9).map(cycle => (cycle.start, cycle.end)) == [(210, 280)]
  expect bench.is_idle()
}

test "a stop cancels a swap, and neither a disarm nor another stop undoes it" {
  var bench = Bench.new(toy_rig())
  load(edit bench, good_rows(), lead_in: 3)
  load(edit bench, [(0, 7)])
  bench.run_ticks(each(0, 5))
  with Card = edit bench {
    expect Card.stop().is_armed
    expect not (if each(false, true) { Card.disarm() } else { Card.stop() }).is_armed
  }

  expect bench.run_cycles(9).map(cycle => cycle.end) == [230] and bench.is_idle()
}

test "a reading comes with its cycle's number, which no swap, stop or clearing resets" {
  var bench = Bench.new(toy_rig())
  expect (with Card = edit bench { Card.read_sensor() }) == Sample { ended: 0, reading: none }
  load(edit bench, good_rows())
  _ = bench.run_cycles(2)
  load(edit bench, [])
  _ = bench.run_cycles(9)
  with Card = edit bench { Card.clear_sensor() }
  expect (with Card = edit bench { Card.read_sensor() }) == Sample { ended: 3, reading: none }
  load(edit bench, good_rows())
  _ = bench.run_cycles(1)
  expect (with Card = edit bench { Card.read_sensor() })
    == Sample { ended: 4, reading: Reading { first: 5, second: 5 } }
}

test "arming gives the number of the first cycle after the swap" with Card = Bench.new(toy_rig()) {
  expect Card.arm(1, 5, :endless, 0) == 1

  // The first table is still in its pause, and will play once.
  expect Card.arm(1, 0, :cycles(2), 0) == 2
  expect Card.run_cycles(9).size == 3
  expect Card.arm(1, 0, :endless, 0) == 4
}

test "arming does nothing once another turn has begun" with Card = Bench.new(toy_rig()) {
  expect Card.disarm().turn == 0
  expect (if each(false, true) { Card.disarm() } else { Card.stop() }).turn == 1
  _ = Card.arm(1, 0, :endless, 1)
  expect Card.status().is_idle and Card.status().turn == 2
  _ = Card.arm(1, 0, :endless, 2)
  expect not Card.status().is_idle
}

test "the card goes idle when a table has played its length" {
  var bench = Bench.new(toy_rig())
  load(edit bench, good_rows())
  _ = bench.run_cycles(1)
  load(edit bench, [(0, 7)], length: each(Length.cycles(3), :until(5)))
  expect bench.run_cycles(9).map(cycle => cycle.end) == [400, 470, 540, 610] and bench.is_idle()
}

test "a table that's armed during the last cycle follows it, unless it's too late" {
  for (length, ends) in [(Length.until(2), [200, 270]), (:cycles(1), [200, 270])] {
    var bench = Bench.new(toy_rig())
    load(edit bench, good_rows(), length: :cycles(1))
    load(edit bench, [(0, 7)], length: length)
    expect bench.run_cycles(9).map(cycle => cycle.end) == ends
  }

  var bench = Bench.new(toy_rig())
  load(edit bench, good_rows(), length: :cycles(1))
  bench.run_ticks(each(5, 500))
  load(edit bench, [(0, 7)], length: :until(1))
  expect not (with Card = edit bench { Card.status() }).is_armed
  expect bench.run_cycles(9).map(cycle => cycle.end) == [200] and bench.is_idle()
}

test "each abuse of a device is noticed" {
  expect faults_of([(1, 2), (0, 12)]) == [Fault.too_soon(:first_lamp)]
  expect faults_of([(4, 1), (0, 19)]).has(:short_pulse(:second_lamp))
  expect faults_of([(2, 2), (0, 18)]).has(:badly_pumped(:first))
  expect faults_of([(4, 4), (8, 2), (0, 14)]).has(:badly_pumped(:second))
  expect faults_of([(16, 4), (0, 16)]).has(:bad_exposure(:first))
  expect faults_of([(16, 2), (0, 2), (16, 1), (0, 15)]).has(:bad_exposure(:second))
  expect faults_of([(16, 2), (0, 1), (16, 2), (0, 15)]).has(:too_soon(:camera))
  expect faults_of([(16, 2), (0, 2), (16, 2), (0, 9)]) == [Fault.too_soon(:camera)]
}

test "a write to a bank that's playing, or about to, is noticed" {
  var bench = Bench.new(toy_rig())
  load(edit bench, good_rows())
  load(edit bench, good_rows())
  with Card = edit bench {
    active = Card.status().active
    Card.write_row(active, 0, 0)
    Card.write_row(active.other(), 0, 0)
  }

  expect bench.faults == [Fault.wrote_active_bank, :wrote_armed_bank]
}
