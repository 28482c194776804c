// When a correction or a request may give up a tick of the margin, and when it's refused instead.

import random
import ./cycles { least_margin, loaded }
import ./lab { Lab }
import ./planner
import ./rig { Delays, Rig }
import ./samples { at_20_hz, lab_rig, readme_rig, small_request, small_rig }
import ./sequencer { Conflict, preview }

test "a correction gives up a tick of margin if it must, and takes it back when it can" {
  var lab = Lab.running(readme_rig(), 800)
  lab.bench.delays = Delays { first: 441, second: 441 }
  _ = lab.bench.run_cycles(1)
  expect lab.poll() is :corrected(_)
  _ = lab.bench.run_cycles(1)
  short = lab.bench.run_cycles(1)[0]
  expect short.spacing() == 800 and least_margin(short) >= 190
  expect lab.poll() == :steady

  // A request gets the same table, since a preview accepts it.
  expect loaded(at_20_hz(800), lab.request(at_20_hz(800))).was_played_in(short)

  lab.bench.delays = Delays { first: 450, second: 450 }
  _ = lab.spacings(1)
  _ = lab.poll()
  _ = lab.spacings(1)
  expect least_margin(lab.bench.run_cycles(1)[0]) == 200 and lab.bench.faults == []
}

test "a few nanoseconds of drift at the tightest spacing don't block a correction" {
  var lab = Lab.running(lab_rig(), 800)
  lab.bench.delays.second -= 3
  expect lab.spacings(1) == [797]
  expect lab.poll() is :corrected(_)
  expect lab.spacings(2) == [797, 797]
  expect least_margin(lab.bench.run_cycles(1)[0]) >= 190 and lab.poll() == :steady
}

test "a correction never puts a flash on the very end of its exposure" {
  var rig = Rig { ..readme_rig(), margin: 0 }
  rig.first_laser.shutter.delay = 145
  rig.second_laser.shutter.delay = 145
  var lab = Lab.running(rig, 410)
  lab.bench.delays = Delays { first: 150, second: 150 }
  before = lab.bench.run_cycles(1)[0]
  expect lab.poll() is :cannot_correct(_)
  expect lab.bench.run_cycles(2).map(cycle => cycle.words) == [before.words, before.words]
}

test "after any believable drift, the flashes keep the margin or all but a tick of it" (seed: u32) {
  var rng = random.new(seed)
  for _ in 0..50 {
    rig = small_rig(edit rng)
    request = small_request(edit rng)
    var lab = Lab.new(rig)
    _ = lab.request(request) catch _ { continue }
    lab.bench.delays = Delays { first: rng.below(100), second: rng.below(100) }
    before = lab.bench.run_cycles(1)[0]
    answer = lab.poll()
    after = lab.bench.run_cycles(2)[1]
    expect lab.bench.faults == []

    has_full_plan =
      not (planner.plan_with_full_margin(rig, lab.bench.delays, request) fails Conflict { .. })
    if answer is :cannot_correct(_) {
      expect not has_full_plan and after.words == before.words
    } else {
      expect least_margin(after) >= max(rig.margin - (if has_full_plan { 0 } else { 10 }), 1)
    }
  }
}

test "jitter doesn't get a request refused that a preview accepts" {
  for (first, second, spacing) in [(141, 140, 799), (441, 441, 800)] {
    var lab = Lab.new(readme_rig())
    lab.bench.delays = Delays { first, second }
    _ = lab.record(at_20_hz(800), 1)
    expect lab.watch(1) == [:stopped]
    plan = lab.record(at_20_hz(800), 1)
    expect plan.delays == Delays { first, second } and plan.spacing() == spacing
    cycle = lab.bench.run_cycles(1)[0]
    expect cycle.spacing() == spacing and least_margin(cycle) >= 190 and lab.bench.faults == []
  }
}

test "a short plan plays until drift moves an edge, and a tolerance doesn't keep it longer" {
  var lab = Lab.new(readme_rig())
  lab.bench.delays = Delays { first: 441, second: 441 }
  _ = lab.record(at_20_hz(800), 1)
  expect lab.watch(1) == [:stopped]
  _ = lab.request(at_20_hz(800, tolerance: 40))
  var cycles = lab.bench.run_cycles(1)
  expect lab.poll() == :steady

  lab.bench.delays = Delays { first: 450, second: 450 }
  cycles.append(lab.bench.run_cycles(1))
  expect lab.poll() is :corrected(_)
  cycles.append(lab.bench.run_cycles(2))
  expect cycles.map(cycle => cycle.exposures[0].closed - cycle.flashes[0].time)
    == [199, 190, 190, 200]
  expect cycles.all(cycle => cycle.spacing() == 800) and lab.bench.faults == []
}

test "a request that a preview refuses needs the full margin" {
  var lab = Lab.new(readme_rig())
  lab.bench.delays = Delays { first: 141, second: 140 }
  _ = lab.record(at_20_hz(800), 1)
  expect lab.watch(1) == [:stopped]
  expect lab.request(at_20_hz(790)) fails Conflict(refusal)
    and "{refusal}"
      == "the margin (200 ns) + the camera's interframe time (400 ns) + the margin (200 ns) + rounding to whole ticks (9 ns) is 20 ns more than the flash spacing (789 ns)"
}

test "a request is refused if even a tick less margin won't do" {
  var rig = Rig { ..readme_rig(), margin: 0 }
  rig.first_laser.shutter.delay = 145
  rig.second_laser.shutter.delay = 145
  var lab = Lab.new(rig)
  lab.bench.delays = Delays { first: 150, second: 150 }
  _ = lab.record(at_20_hz(410), 1)
  expect lab.watch(1) == [:stopped]
  expect lab.request(at_20_hz(410)) fails Conflict(refusal)
    and "{refusal}"
      == "the margin (1 ns) + the camera's interframe time (400 ns) + the margin (1 ns) + rounding to whole ticks (18 ns) is 10 ns more than the flash spacing (410 ns)"
}

test "drift only gets a previewed request refused if it would defeat a correction too" (seed: u32) {
  var rng = random.new(seed)
  for _ in 0..200 {
    rig = small_rig(edit rng)
    request = small_request(edit rng)
    is_previewed = not (preview(rig, request) fails Conflict { .. })

    // The lasers drift while the card plays this request, or else another.
    var lab = Lab.new(rig)
    _ = lab.request(if is_previewed { request } else { small_request(edit rng) }) catch _ {
      continue
    }

    lab.bench.delays = Delays { first: rng.below(100), second: rng.below(100) }
    _ = lab.bench.run_cycles(1)
    can_play_short = is_previewed and lab.poll() is not :cannot_correct(_)

    has_full_plan =
      not (planner.plan_with_full_margin(rig, lab.bench.delays, request) fails Conflict { .. })
    plan = lab.request(request) catch refusal {
      expect not can_play_short
      expect planner.plan_with_full_margin(rig, lab.bench.delays, request) fails Conflict(same)
        and same == refusal
      continue
    }

    expect has_full_plan or can_play_short
    if has_full_plan {
      expect plan == planner.plan_with_full_margin(rig, lab.bench.delays, request)
    }

    cycle = lab.bench.run_cycles(2)[1]
    expect loaded(request, plan).was_played_in(cycle) and lab.bench.faults == []
    expect least_margin(cycle) >= max(rig.margin - (if has_full_plan { 0 } else { 10 }), 1)
  }
}
