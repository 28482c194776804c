// Drives runs at random on a slow bus, and works out what the log should hold from what the bench
// saw. Every request has a period of its own, so a cycle's length says which one it played.

import random { Rng }
import ./bench { Bench, Cycle }
import ./card { Card }
import ./lab { Lab }
import ./rig { Delays, Request, Rig }
import ./samples { small_rig }
import ./sequencer { Driver, Pair, PairResult, Poll }

data Recorded { period: Int, count: Int }

// What one driver was asked and told.
type Session {
  runs: List<Recorded> = [],
  taken: List<Pair> = [],

  // For each cycle that a poll read, by the card's number, what the first such poll answered.
  answers: Map<Int, Poll> = Map(),
}

fn period_of(cycle: Cycle) -> Int { cycle.end - cycle.start }

fn result_of(cycle: Cycle, answer: Poll?) -> PairResult {
  if answer is none { return :unmeasured }
  if answer is some(:sensor_fault(fault)) { return :sensor_fault(fault) }
  spacing = cycle.spacing() else panic("a laser didn't fire")
  is_good = cycle.flashes.all(light => {
    exposure = cycle.exposures[Int(light.laser)]
    exposure.opened < light.time < exposure.closed
  })

  if is_good { :good(spacing) } else { :out_of_frame(spacing) }
}

fn Session.expected(self, cycles: [Cycle]) -> List<Pair> {
  var pairs = List<Pair>()
  for at, cycle in cycles {
    index = @runs.find_where(run => run.period == period_of(cycle)) else continue
    pairs.push(Pair {
      run: index + 1,
      number: cycles[..at + 1].count(other => period_of(other) == period_of(cycle)),
      result: result_of(cycle, @answers.get(at + 1)),
    })
  }

  pairs
}

// After a poll, the log has every pair that ended before it, and nothing that's wrong.
fn Session.check_poll(edit self, edit lab: Lab, edit cycles: List<Cycle>) -> Poll {
  cycles.append(lab.bench.run_cycles(0))
  due = @expected(cycles).size
  (answer, sample) = lab.poll_with_sample()
  if sample is some(seen) { _ = @answers.get_or_insert(seen.ended, answer) }

  cycles.append(lab.bench.run_cycles(0))
  @taken.append(lab.take_pairs())
  expect @taken.size >= due
  expect @taken == @expected(cycles).first_items(@taken.size)
  answer
}

// Mostly within the margin or the frame, but sometimes too far to be believed.
fn drifted(rig: Rig, edit rng: Rng) -> Delays {
  Delays {
    first: rig.first_laser.shutter.delay + rng.below(1 << rng.below(8)),
    second: rig.second_laser.shutter.delay + rng.below(1 << rng.below(8)),
  }
}

test "whatever races with a run, it keeps to its count and its log is what happened" (seed: u32) {
  var rng = random.new(seed)
  for _ in 0..10 {
    rig = small_rig(edit rng)
    var lab = Lab.new(rig), session = Session {}, cycles = List<Cycle>()
    var all_runs = List<Recorded>(), in_force: Recorded? = none, is_endless = false
    for step in 0..rng.below(60) {
      lab.bench.delays = drifted(rig, edit rng)
      lab.pass_random_time(edit rng, wait: 100, speeds: 8)
      tolerance = if rng.below(2) == 0 { 0 } else { rng.below(100) }
      request = Request { spacing: rng.below(250), period: 450 + 10 * step, tolerance }
      match rng.below(20) {
        0 => {
          lab.stop()
          in_force = none
          is_endless = false
        }
        1 => {
          lab.replace_driver(rig)
          session = Session {}
        }
        2 => {
          _ = lab.request(request) catch _ { continue }
          in_force = none
          is_endless = true
        }
        3..=7 => {
          count = 1 + rng.below(12)
          _ = lab.record(request, count) catch _ { continue }
          run = Recorded { period: request.period, count }
          session.runs.push(run)
          all_runs.push(run)
          in_force = run
          is_endless = false
        }
        else => _ = session.check_poll(edit lab, edit cycles)
      }
    }

    // Nothing ends the last run early, and corrections go on to its end.
    if is_endless { lab.stop() }

    while session.check_poll(edit lab, edit cycles) != :stopped {
      lab.bench.delays = drifted(rig, edit rng)
      lab.bench.run_ticks(1 + rng.below(100))
    }

    expect lab.bench.is_idle() and lab.bench.faults == []
    expect session.taken == session.expected(cycles)
    for run in all_runs {
      played = cycles.count(cycle => period_of(cycle) == run.period)
      expect if in_force == run { played == run.count } else { played <= run.count }
    }
  }
}
