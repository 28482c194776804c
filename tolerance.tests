// The drift that a request's tolerance lets a poll leave alone.

import random
import ./bench { Bench, Cycle }
import ./card { Card }
import ./cycles { least_margin, loaded }
import ./lab { Lab, entries }
import ./planner
import ./rig { Delays, Flash, Range, Request, Rig, max_nanos, ms, us }
import ./samples { at_20_hz, readme_rig, small_request, small_rig }
import ./sequencer { Conflict, Driver, PairResult, Poll, preview }

test "a spacing that's off by at most the tolerance loads nothing"
    with Card = Bench.new(readme_rig()) {
  var driver = Driver.new(readme_rig())
  _ = driver.request(at_20_hz(5 * us, tolerance: 30))
  written = Card.write_row.calls.size
  for delay in [170, 110] {
    Card.delays.second = delay
    _ = Card.run_cycles(1)
    expect driver.poll() == :steady
  }

  expect Card.disarm.calls.size == 1 and Card.arm.calls.size == 1
  expect Card.write_row.calls.size == written

  Card.delays.second = 171
  _ = Card.run_cycles(1)
  expect driver.poll() is :corrected(_) and Card.arm.calls.size == 2
  expect Card.run_cycles(2).filter_map(cycle => cycle.spacing()) == [5_031, 5_001]
}

test "a spacing that creeps beyond the tolerance is corrected, each time" {
  var lab = Lab.new(readme_rig())
  _ = lab.request(at_20_hz(5 * us, tolerance: 30))
  for delay in 150..=220 by 10 {
    answer = lab.drift_to(140, delay)
    expect if delay is 180 | 220 { answer is :corrected(_) } else { answer == :steady }
  }
}

test "a run with a tolerance doesn't chase jitter, and its log has the true spacings" {
  var lab = Lab.new(readme_rig()), cycles = List<Cycle>(), results = List<PairResult>()
  _ = lab.record(at_20_hz(5 * us, tolerance: 20), 1_000)
  for number in 1..=1_000 {
    is_odd = number % 2 == 1
    lab.bench.delays.second = if is_odd { 130 } else { 150 }
    results.push(:good(if is_odd { 4_990 } else { 5_010 }))
    cycles.append(lab.bench.run_cycles(1))
    expect lab.poll() is not :corrected(_)
  }

  for at in 1..1_000 { expect cycles[at].start == cycles[at - 1].end }
  expect lab.take_pairs() == entries(1, results)

  var chasing = Lab.new(readme_rig())
  _ = chasing.record(at_20_hz(5 * us), 1_000)
  expect chasing.drift_to(140, 130) is :corrected(_)
}

test "a tolerance is of the spacing and not of each laser" {
  for (first, second, is_covered) in [(180, 200, true), (120, 160, false)] {
    var lab = Lab.new(readme_rig())
    _ = lab.request(at_20_hz(5 * us, tolerance: 30))
    answer = lab.drift_to(first, second)
    expect if is_covered { answer == :steady } else { answer is :corrected(_) }
  }
}

test "a tolerance hides no fault" {
  var lab = Lab.new(readme_rig())
  _ = lab.request(at_20_hz(5 * us, tolerance: 30))
  expect lab.drift_to(1_640, 1_640) == :sensor_fault(:out_of_range(:first, 1_640))
}

test "a tolerance is measured from the spacing that was asked for, before rounding" {
  var lab = Lab.new(readme_rig())
  expect lab.request(at_20_hz(5_004, tolerance: 10)).spacing() == 5_000
  expect lab.drift_to(140, 154) == :steady
  expect lab.drift_to(140, 133) is :corrected(plan) and plan.spacing() == 5_003

  // No table would do better.
  var strict = Lab.new(readme_rig())
  _ = strict.request(at_20_hz(5_004, tolerance: 2))
  expect strict.drift_to(140, 140) == :steady
}

test "an accepted request brings its own tolerance, and a refused one doesn't" {
  var lab = Lab.new(readme_rig())
  _ = lab.request(at_20_hz(5 * us, tolerance: 100))
  expect lab.drift_to(140, 200) == :steady
  expect lab.request(at_20_hz(500)) fails Conflict { .. }
  expect lab.poll() == :steady
  expect lab.request(at_20_hz(5 * us)).delays == Delays { first: 140, second: 200 }
  expect lab.poll() == :swap_pending
  expect lab.drift_to(140, 210) is :corrected(_)
}

test "a tolerance changes no plan and no refusal" {
  rig = readme_rig()
  expect preview(rig, at_20_hz(5 * us, tolerance: 1_000)) == preview(rig, at_20_hz(5 * us))
  expect preview(rig, at_20_hz(790)) fails Conflict { needs, allows }
    and preview(rig, at_20_hz(790, tolerance: 1_000)) fails Conflict {
      needs: same_needs,
      allows: same_allows,
    }
    and same_needs == needs
    and same_allows == allows
}

test "with no tolerance, drift that leaves the spacing exact is still corrected" {
  var lab = Lab.new(readme_rig())
  _ = lab.request(at_20_hz(5 * us))
  expect lab.drift_to(180, 180) is :corrected(_)
}

test "a tolerance only counts while each flash keeps the margin" {
  // At this spacing, each flash is planned 300 ns from the change of frames.
  for (first, second, is_covered) in [
    (240, 240, true),
    (241, 241, false),
    (600, 600, false),
    (40, 40, true),
    (39, 39, false),
    (140, 39, false),
  ] {
    var lab = Lab.new(readme_rig())
    _ = lab.request(at_20_hz(1 * us, tolerance: each(101, max_nanos)))
    answer = lab.drift_to(first, second)
    expect if is_covered { answer == :steady } else { answer is :corrected(_) }
    _ = lab.bench.run_cycles(1)
    expect least_margin(lab.bench.run_cycles(1)[0]) >= 200
  }
}

test "with a margin of 0, a tolerance never leaves a flash on the very end of its exposure" {
  var lab = Lab.new(Rig { ..readme_rig(), margin: 0 })
  _ = lab.request(at_20_hz(1 * us, tolerance: 30))
  expect lab.drift_to(439, 439) == :steady
  expect lab.drift_to(440, 440) is :corrected(_)
}

test "with a tolerance, lasers that creep alike never cost a frame" {
  var lab = Lab.new(readme_rig())
  _ = lab.request(at_20_hz(1 * us, tolerance: 30))
  for delay in 140..1_140 by 5 {
    lab.bench.delays = Delays { first: delay, second: delay }
    expect lab.spacings(1) == [1_000]
    expect lab.poll() is :steady | :corrected(_)
  }
}

test "drift that can't be corrected is only reported beyond the tolerance" {
  // The second shutter's pulse ends with the cycle, so it can't be triggered any later.
  var rig = readme_rig()
  rig.first_laser.pump = Range { min: 180 * us, max: 180 * us }
  rig.second_laser.shutter.pulse = 50 * ms - 187_010
  var lab = Lab.new(rig)
  _ = lab.request(at_20_hz(5 * us, tolerance: 30))
  expect lab.drift_to(140, 110) == :steady
  expect lab.drift_to(140, 109) is :cannot_correct(_)
}

fn is_good_enough(cycle: Cycle, rig: Rig, request: Request) -> Bool {
  spacing = cycle.spacing() else panic("a laser didn't fire")
  request.tolerance > 0
    and request.spacing - request.tolerance <= spacing <= request.spacing + request.tolerance
    and cycle.frames() == [[Flash.first], [Flash.second]]
    and least_margin(cycle) >= max(rig.margin, 1)
}

// The cycle after a poll plays the table that the poll judged. So if the lasers hold still, the
// bench shows whether that table was good enough.
test "a poll is steady if the bench sees a good enough cycle, or else plans afresh" (seed: u32) {
  var rng = random.new(seed)
  for _ in 0..30 {
    rig = small_rig(edit rng)
    request = Request { ..small_request(edit rng), tolerance: rng.below(1 << rng.below(8)) }
    var lab = Lab.new(rig)
    _ = lab.request(request) catch _ { continue }
    for _ in 0..20 {
      nominal = rig.nominal_delays()
      most = 1 << rng.below(6)
      answer = lab.drift_to(
        max(nominal.first + rng.between(-most, most), 0),
        max(nominal.second + rng.between(-most, most), 0),
      )

      judged = lab.bench.run_cycles(1)[0]
      if is_good_enough(judged, rig, request) {
        expect answer == :steady
        continue
      }

      fresh = planner.plan_at_most_a_tick_short(rig, lab.bench.delays, request) catch refusal {
        expect answer == :cannot_correct(refusal)
        continue
      }

      is_same = loaded(request, fresh).words == judged.words
      expect answer == if is_same { Poll.steady } else { :corrected(fresh) }
    }
  }
}
