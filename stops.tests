// Stopping and restarting, and the calls that could race with a stop.

import random
import ./bench { Bench, Cycle }
import ./calls { anyone, disturb, period_at, random_call }
import ./card { Bank, Card, Length, RowCount, RowIndex, Sample, Status }
import ./lab { Lab, Who }
import ./rig { us }
import ./samples { at_20_hz, lab_rig, readme_rig, small_rig }
import ./sequencer { Driver }

test "a stop finishes the cycle, and a restart lets the devices recover" {
  var lab = Lab.running(lab_rig(), 5 * us)
  lab.stop()
  expect lab.spacings(9) == [5_000] and lab.bench.is_idle()
  _ = lab.request(at_20_hz(1 * us))
  expect lab.spacings(2) == [1_000, 1_000]
}

test "a stop leaves the card idle as the cycle ends, with no pause" {
  var lab = Lab.running(lab_rig(), 5 * us)
  lab.stop()
  expect lab.bench.run_cycles(1)[0].end == lab.bench.now() and lab.bench.is_idle()
}

test "a stop during the pause before a table still lets that table play once" {
  var lab = Lab.new(lab_rig())
  _ = lab.request(at_20_hz(5 * us))
  lab.stop()
  expect lab.poll() == :still_firing and not lab.bench.is_idle()
  expect lab.spacings(9) == [5_000] and lab.bench.is_idle()
}

test "after a stop, a poll only says stopped once the last cycle has played" {
  var lab = Lab.running(readme_rig(), 5 * us)
  lab.stop()
  expect lab.poll() == :still_firing
  expect lab.spacings(9) == [5_000]
  expect lab.poll() == :stopped
}

test "a poll never restarts a stopped card" {
  var lab = Lab.running(lab_rig(), 5 * us)
  lab.bench.delays.second += 70
  _ = lab.spacings(1)
  lab.stop()
  expect lab.poll() == :still_firing
  _ = lab.spacings(5)
  expect lab.poll() == :stopped and lab.bench.is_idle()
}

test "a restart pauses only as long as the devices need" {
  for (spacing, pause) in [(5 * us, 0), (8 * us, 0), (3 * us, 2 * us)] {
    var lab = Lab.running(lab_rig(), 5 * us)

    // Neither a table that's never played nor a second stop changes what has to be recovered from.
    if each(false, true) { _ = lab.request(at_20_hz(900 * us)) }
    lab.stop()
    last = lab.bench.run_cycles(9)[0]
    if each(false, true) { lab.stop() }

    _ = lab.request(at_20_hz(spacing))
    expect lab.bench.run_cycles(1)[0].start - last.end == pause and lab.bench.faults == []
  }
}

// The stopped cycle ends 5,000,000 ticks after the first stop, so around then a slow call races it.
test "a second stop doesn't undo the first, whichever driver makes it" {
  who = each(Who.a, :b)
  for ticks in 4_999_000..=5_000_000 by 50 {
    var lab = Lab.new(readme_rig())
    _ = lab.record(at_20_hz(5 * us), 100)
    expect lab.spacings(1) == [5_000]
    lab.stop()
    lab.bench.run_ticks(ticks)
    lab.bench.bus_ticks = 100
    lab.stop(who)
    expect lab.spacings(9) == [5_000] and lab.bench.is_idle()
    if who == :a { expect lab.poll() == :stopped and lab.take_pairs().size == 2 }
  }
}

test "a loop of stops and polls ends with the cycle that was running" {
  for ticks in 0..=800 by 50 {
    var lab = Lab.new(readme_rig()), played = 0
    _ = lab.request(at_20_hz(5 * us))
    _ = lab.spacings(1)
    lab.bench.bus_ticks = 100
    lab.bench.run_ticks(ticks)
    loop {
      lab.stop()
      answer = lab.poll()
      played += lab.spacings(0).size
      if answer == :stopped or played > 1 { break }
    }

    expect played == 1
  }
}

test "a run that's asked for just after a stop gives the stopped run no more pairs" {
  var lab = Lab.new(readme_rig())
  _ = lab.record(at_20_hz(5 * us), 100)
  expect lab.spacings(1) == [5_000]
  lab.stop()
  lab.bench.run_ticks(4_999_500)
  lab.bench.bus_ticks = 100
  _ = lab.record(at_20_hz(6 * us), 2)
  expect lab.spacings(9) == [5_000, 6_000, 6_000]
  expect lab.poll() == :stopped
  expect lab.take_pairs().map(pair => (pair.run, pair.number)) == [(1, 1), (1, 2), (2, 1), (2, 2)]
}

// A bench whose stop button is pressed between two of a driver's calls to the card, as it could be
// from another thread.
unique type Interrupted {
  bench: Bench,
  calls_left: Int,

  // Whether the driver is then held up until the button's poll has said `stopped`.
  is_held_up: Bool,

  button: Driver = Driver.new(readme_rig()),
}

fn Interrupted.count_call(edit self) {
  @calls_left -= 1
  if @calls_left != -1 { return }
  with Card = edit @bench { @button.stop() }
  if not @is_held_up { return }
  while (with Card = edit @bench { @button.poll() }) != :stopped { @bench.run_ticks(1_000_000) }
}

Interrupted is Card {
  fn status(edit self) -> Status {
    @count_call()
    with Card = edit @bench { Card.status() }
  }

  fn disarm(edit self) -> Status {
    @count_call()
    with Card = edit @bench { Card.disarm() }
  }

  fn write_row(edit self, bank: Bank, index: RowIndex, word: u32) {
    @count_call()
    with Card = edit @bench { Card.write_row(bank, index, word) }
  }

  fn arm(edit self, rows: RowCount, lead_in: u32, length: Length, turn: Int) -> Size {
    @count_call()
    with Card = edit @bench { Card.arm(rows, lead_in, length, turn) }
  }

  fn stop(edit self) -> Status {
    @count_call()
    with Card = edit @bench { Card.stop() }
  }

  fn read_sensor(edit self) -> Sample {
    @count_call()
    with Card = edit @bench { Card.read_sensor() }
  }

  fn clear_sensor(edit self) {
    @count_call()
    with Card = edit @bench { Card.clear_sensor() }
  }
}

// The calls that can load a table.
type Loading = poll | request | record

test "a stop in the middle of another driver's correction or request isn't undone" {
  call = each(Loading.all)
  is_held_up = each(false, true)
  for calls_left in 0..99 {
    var driver = Driver.new(readme_rig()), bench = Bench.new(readme_rig())
    _ = with Card = edit bench { driver.request(at_20_hz(5 * us)) }
    bench.delays.second = 150
    _ = bench.run_cycles(1)
    var wired = Interrupted { bench, calls_left, is_held_up }
    with Card = edit wired {
      match call {
        :poll => _ = driver.poll()
        :request => _ = driver.request(at_20_hz(6 * us))
        :record => _ = driver.record(at_20_hz(6 * us), 9)
      }
    }

    if wired.calls_left >= 0 {
      expect calls_left > 12  // There's been a stop before each call of a whole load.
      return
    }

    var spacings = List<Int>(), is_stopped = true
    for _ in 0..4 {
      spacings.append(wired.bench.run_cycles(1).filter_map(cycle => cycle.spacing()))
      if (with Card = edit wired.bench { driver.poll() }) != :stopped { is_stopped = false }
    }

    // A request that has yet to ask for the card's status comes after the stop, and so it plays. If
    // the card is idle by then, it's planned for the rig's delays until its first correction.
    expect wired.bench.faults == []
    if call is :poll or calls_left >= 2 {
      expect is_stopped and spacings == [5_010]
    } else if is_held_up {
      expect spacings == [5_010, 6_010, 6_010, 6_000, 6_000]
    } else {
      expect spacings == [5_010, 6_000, 6_000, 6_000]
    }
  }
}

test "nothing that's called after a stop makes the stopped sequence play longer" (seed: u32) {
  var rng = random.new(seed)
  for _ in 0..10 {
    rig = small_rig(edit rng)
    var lab = Lab.new(rig), cycles = List<Cycle>()

    // For each stop, its step and how many cycles had ended or begun when it returned.
    var stops = List<(Int, Int)>()
    for step in 0..60 {
      disturb(edit lab, rig, edit rng)
      call = random_call(edit rng, step)
      _ = call.make(edit lab, anyone(edit rng))
      cycles.append(lab.bench.run_cycles(0))
      if call is :stop {
        stops.push((step, cycles.size + if lab.bench.is_idle() { 0 } else { 1 }))
      }
    }

    cycles.append(lab.bench.run_cycles(3))
    for (step, begun) in stops {
      expect cycles.size >= begun
      expect cycles[begun..].all(cycle => cycle.end - cycle.start > period_at(step))
    }
  }
}

test "no device is harmed, and after any poll says stopped only a request fires one" (seed: u32) {
  var rng = random.new(seed)
  for _ in 0..10 {
    rig = small_rig(edit rng)
    var lab = Lab.new(rig), was_told_stopped = false
    for step in 0..60 {
      disturb(edit lab, rig, edit rng)
      answer = random_call(edit rng, step).make(edit lab, anyone(edit rng))
      played = lab.bench.run_cycles(0)
      if answer is :accepted(_) { was_told_stopped = false }
      if was_told_stopped { expect played.is_empty() }
      if answer is :polled(:stopped) { was_told_stopped = true }
      if was_told_stopped { expect lab.bench.is_idle() }
      expect lab.bench.faults == []
    }
  }
}
