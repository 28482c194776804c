// Runs of a set number of pairs, and their log.

import random { Rng }
import ./bench { Bench, Cycle }
import ./card { Card, Reading, tick_nanos }
import ./cycles { time_to_spare }
import ./lab { Lab, entries, good_entries }
import ./rig { Delays, Request, Rig, ms, us }
import ./samples { at_20_hz, readme_rig, small_rig }
import ./sequencer { Conflict, Driver, Pair, PairResult, Poll }

test "a run plays its count, and each pair is taken from the log once" {
  var lab = Lab.new(readme_rig())
  _ = lab.record(at_20_hz(5 * us), 3)
  expect lab.watch(3) == [:steady, :still_firing, :stopped] and lab.bench.is_idle()
  expect lab.take_pairs() == good_entries(1, 3, 5_000)
  expect lab.take_pairs() == []
}

test "a run ends at its count with no polls" {
  var lab = Lab.new(readme_rig())
  _ = lab.record(at_20_hz(5 * us), 1_000)
  expect lab.spacings(2_000).size == 1_000 and lab.bench.is_idle()
  expect lab.poll() == :stopped
  expect lab.take_pairs()
    == entries(1, List.filled(999, PairResult.unmeasured) + [PairResult.good(5_000)])
}

test "a correction adds no pair to a run" {
  var lab = Lab.new(readme_rig())
  lab.bench.delays.first = 600
  _ = lab.record(at_20_hz(1 * us), 3)
  expect lab.watch(3) is [:corrected(_), :still_firing, :stopped] and lab.bench.is_idle()
  expect lab.take_pairs() == entries(1, [:out_of_frame(540), :out_of_frame(540), :good(1_000)])
}

test "a pair goes by the table that it played, whatever has been loaded since" {
  var lab = Lab.new(readme_rig())
  _ = lab.record(at_20_hz(1 * us), 5)
  expect lab.watch(1) == [:steady]
  lab.bench.false_reading = Reading { first: 900, second: 140 }
  expect lab.watch(1) is [:corrected(_)]
  lab.bench.false_reading = none
  expect lab.watch(3) is [:corrected(_), :still_firing, :stopped]
  expect lab.take_pairs()
    == entries(1, [:good(1_000), :out_of_frame(240), :good(1_000), :good(1_760), :good(1_000)])
}

test "a pair is out of frame from the very end of its exposure" {
  for (first_delay, judged) in [(439, PairResult.good(701)), (440, :out_of_frame(700))] {
    var lab = Lab.new(readme_rig())
    lab.bench.delays.first = first_delay
    _ = lab.record(at_20_hz(1 * us), 1)
    expect lab.watch(1) == [:stopped]
    expect lab.take_pairs() == entries(1, [judged])
  }
}

test "a pair's result comes from the first poll to read it, and never from a request" {
  var lab = Lab.new(readme_rig())
  _ = lab.record(at_20_hz(5 * us), 9)
  _ = lab.bench.run_cycles(1)
  lab.bench.false_reading = Reading { first: none, second: 140 }
  _ = lab.request(at_20_hz(6 * us))
  lab.bench.false_reading = Reading { first: 150, second: 140 }
  expect lab.poll() == :swap_pending
  lab.bench.false_reading = none
  expect lab.poll() == :swap_pending
  expect lab.take_pairs() == entries(1, [:good(4_990)])

  // The cycle that was running is still a pair, though a plain request is in force by its end.
  expect lab.watch(3) == [:steady, :steady, :steady]
  expect lab.take_pairs() == [Pair { run: 1, number: 2, result: :good(5_000) }]
}

test "nothing is loaded once a run's last pair has begun" with Card = Bench.new(readme_rig()) {
  var driver = Driver.new(readme_rig())
  Card.delays.first = 600
  _ = driver.record(at_20_hz(1 * us), 2)
  written = Card.write_row.calls.size
  for answer in [Poll.still_firing, :stopped] {
    _ = Card.run_cycles(1)
    expect driver.poll() == answer
  }

  expect Card.disarm.calls.size == 1 and Card.arm.calls.size == 1
  expect Card.write_row.calls.size == written
  expect driver.take_pairs() == entries(1, [:out_of_frame(540), :out_of_frame(540)])
}

test "a run of one pair is pending until its swap, and then answers as after a stop" {
  var lab = Lab.running(readme_rig(), 5 * us)
  _ = lab.record(at_20_hz(6 * us), 1)
  expect lab.poll() == :swap_pending
  expect lab.watch(2) == [:still_firing, :stopped]
  _ = lab.record(at_20_hz(6 * us), 1)
  expect lab.poll() == :still_firing
}

test "a last pair's bad reading is reported before a poll says stopped" {
  var lab = Lab.new(readme_rig())
  lab.bench.delays.first = 1_640
  _ = lab.record(at_20_hz(1 * us), 1)
  expect lab.watch(1) == [:sensor_fault(:out_of_range(:first, 1_640))]
  expect lab.poll() == :stopped
  expect lab.take_pairs() == entries(1, [:sensor_fault(:out_of_range(:first, 1_640))])
}

test "a correction that's too late never plays, and the next pause doesn't count on it" {
  var lab = Lab.new(readme_rig())
  lab.bench.delays.first = 600
  _ = lab.record(at_20_hz(1 * us), 3)
  _ = lab.bench.run_cycles(1)

  // The load ends during the last pair. Its table would trigger the second laser 460 ns later.
  lab.bench.bus_ticks = 400_000
  expect lab.poll() is :corrected(_)
  lab.bench.bus_ticks = 0
  expect lab.poll() == :still_firing
  if each(false, true) { lab.stop() }
  _ = lab.request(at_20_hz(1 * us))
  expect lab.poll() == :swap_pending
  cycles = lab.bench.run_cycles(2)
  expect cycles.map(cycle => cycle.spacing() else 0) == [540, 540, 1_000]
  expect time_to_spare(readme_rig(), cycles[1], cycles[2]) == 0 and lab.bench.faults == []
  _ = lab.poll()
  expect lab.take_pairs() == entries(1, [:out_of_frame(540), :out_of_frame(540), :unmeasured])
}

test "a run replaces a request or another run, and a refusal leaves it alone" {
  var lab = Lab.new(readme_rig())
  _ = lab.request(at_20_hz(5 * us))
  expect lab.watch(2) == [:steady, :steady]
  _ = lab.record(at_20_hz(6 * us), 10)
  expect lab.poll() == :swap_pending
  expect lab.watch(3) == [:steady, :steady, :steady]
  expect lab.record(at_20_hz(500), 2) fails Conflict { .. }
  _ = lab.record(at_20_hz(7 * us), 2)
  expect lab.watch(3) == [:steady, :still_firing, :stopped] and lab.bench.is_idle()
  expect lab.take_pairs() == good_entries(1, 3, 6_000) + good_entries(2, 2, 7_000)
}

test "runs that come and go between two polls are all logged, and one that never played isn't" {
  var lab = Lab.new(readme_rig())
  _ = lab.record(at_20_hz(5 * us), 2)
  _ = lab.bench.run_cycles(9)
  _ = lab.record(at_20_hz(6 * us), 9)
  _ = lab.record(at_20_hz(7 * us), 9)
  _ = lab.record(at_20_hz(8 * us), 1)
  expect lab.spacings(9) == [6_000, 8_000]
  _ = lab.request(at_20_hz(9 * us))
  _ = lab.record(at_20_hz(5 * us), 9)
  lab.stop()
  expect lab.poll() == :still_firing
  expect lab.watch(1) == [:stopped]
  expect lab.take_pairs()
    == entries(1, [:unmeasured, :unmeasured])
      + entries(2, [:unmeasured])
      + good_entries(4, 1, 8_000)
}

test "a stop ends a run early, and its count doesn't outlive it" {
  var lab = Lab.new(readme_rig())
  _ = lab.record(at_20_hz(5 * us), 10)
  expect lab.watch(2) == [:steady, :steady]
  lab.stop()
  expect lab.watch(1) == [:stopped]
  expect lab.take_pairs() == good_entries(1, 3, 5_000)
  _ = lab.request(at_20_hz(5 * us))
  expect lab.watch(20) == List.filled(20, Poll.steady) and not lab.bench.is_idle()
  expect lab.take_pairs() == []
}

test "however slow the bus is, a run plays its count and each spacing is its own cycle's" {
  var lab = Lab.new(readme_rig())
  lab.bench.bus_ticks = each(1, 4, 20, 70) * ms / tick_nanos
  _ = lab.record(at_20_hz(5 * us), 6)
  loop {
    lab.bench.delays.second = if lab.bench.delays.second == 140 { 200 } else { 140 }
    if lab.poll() == :stopped { break }
  }

  cycles = lab.bench.run_cycles(9)
  logged = lab.take_pairs()
  expect cycles.size == 6 and logged.size == 6 and lab.bench.faults == []
  for at, pair in logged {
    expect pair.run == 1 and pair.number == at + 1
    expect pair.result is :unmeasured
      or (pair.result is :good(spacing) and spacing == cycles[at].spacing())
  }

  expect logged[5].result is :good(_)
}

// The rest of this file drives runs at random on a slow bus, and works out what the log should hold
// from what the bench saw. Every request has a period of its own, so a cycle's length says which
// one it played.

data Recorded { period: Int, count: Int }

// What one driver was asked and told.
type Session {
  runs: List<Recorded> = [],
  taken: List<Pair> = [],

  // For each cycle that a poll read, by the card's number, what the first such poll answered.
  answers: Map<Int, Poll> = Map(),
}

fn period_of(cycle: Cycle) -> Int { cycle.end - cycle.start }

fn result_of(cycle: Cycle, answer: Poll?) -> PairResult {
  if answer is none { return :unmeasured }
  if answer is some(:sensor_fault(fault)) { return :sensor_fault(fault) }
  spacing = cycle.spacing() else panic("a laser didn't fire")
  is_good = cycle.flashes.all(light => {
    exposure = cycle.exposures[Int(light.laser)]
    exposure.opened < light.time < exposure.closed
  })

  if is_good { :good(spacing) } else { :out_of_frame(spacing) }
}

fn Session.expected(self, cycles: [Cycle]) -> List<Pair> {
  var pairs = List<Pair>()
  for at, cycle in cycles {
    index = @runs.find_where(run => run.period == period_of(cycle)) else continue
    pairs.push(Pair {
      run: index + 1,
      number: cycles[..at + 1].count(other => period_of(other) == period_of(cycle)),
      result: result_of(cycle, @answers.get(at + 1)),
    })
  }

  pairs
}

// After a poll, the log has every pair that ended before it, and nothing that's wrong.
fn Session.check_poll(edit self, edit lab: Lab, edit cycles: List<Cycle>) -> Poll {
  cycles.append(lab.bench.run_cycles(0))
  due = @expected(cycles).size
  (answer, sample) = lab.poll_with_sample()
  if sample is some(seen) { _ = @answers.get_or_insert(seen.ended, answer) }

  cycles.append(lab.bench.run_cycles(0))
  @taken.append(lab.take_pairs())
  expect @taken.size >= due
  expect @taken == @expected(cycles).first_items(@taken.size)
  answer
}

// Mostly within the margin or the frame, but sometimes too far to be believed.
fn drifted(rig: Rig, edit rng: Rng) -> Delays {
  Delays {
    first: rig.first_laser.shutter.delay + rng.below(1 << rng.below(8)),
    second: rig.second_laser.shutter.delay + rng.below(1 << rng.below(8)),
  }
}

test "whatever races with a run, it keeps to its count and its log is what happened" (seed: u32) {
  var rng = random.new(seed)
  for _ in 0..10 {
    rig = small_rig(edit rng)
    var lab = Lab.new(rig), session = Session {}, cycles = List<Cycle>()
    var all_runs = List<Recorded>(), in_force: Recorded? = none, is_endless = false
    for step in 0..rng.below(60) {
      lab.bench.delays = drifted(rig, edit rng)
      lab.pass_random_time(edit rng, wait: 100, speeds: 8)
      tolerance = if rng.below(2) == 0 { 0 } else { rng.below(100) }
      request = Request { spacing: rng.below(250), period: 450 + 10 * step, tolerance }
      match rng.below(20) {
        0 => {
          lab.stop()
          in_force = none
          is_endless = false
        }
        1 => {
          lab.replace_driver(rig)
          session = Session {}
        }
        2 => {
          _ = lab.request(request) catch _ { continue }
          in_force = none
          is_endless = true
        }
        3..=7 => {
          count = 1 + rng.below(12)
          _ = lab.record(request, count) catch _ { continue }
          run = Recorded { period: request.period, count }
          session.runs.push(run)
          all_runs.push(run)
          in_force = run
          is_endless = false
        }
        else => _ = session.check_poll(edit lab, edit cycles)
      }
    }

    // Nothing ends the last run early, and corrections go on to its end.
    if is_endless { lab.stop() }

    while session.check_poll(edit lab, edit cycles) != :stopped {
      lab.bench.delays = drifted(rig, edit rng)
      lab.bench.run_ticks(1 + rng.below(100))
    }

    expect lab.bench.is_idle() and lab.bench.faults == []
    expect session.taken == session.expected(cycles)
    for run in all_runs {
      played = cycles.count(cycle => period_of(cycle) == run.period)
      expect if in_force == run { played == run.count } else { played <= run.count }
    }
  }
}
