import random
import ./card { Reading, tick_nanos }
import ./cycles { Loaded, least_margin, loaded, time_to_spare }
import ./lab { Lab }
import ./rig { Flash, Range, us }
import ./samples { at_20_hz, lab_rig, readme_rig, small_request, small_rig }

test "a preview is the plan that a request gets" {
  var lab = Lab.new(lab_rig())
  expect preview(lab_rig(), at_20_hz(5 * us)) == lab.request(at_20_hz(5 * us))
}

test "a preview is the plan that a new driver's run gets, whatever the true delays" {
  var lab = Lab.new(readme_rig())
  lab.bench.delays.first = each(140, 439, 440, 600, 1_640)
  request = at_20_hz(each(1 * us, 5 * us))
  expect lab.record(request, each(1, 2, 3, 5, 9, 10, 100, 1_000)) == preview(readme_rig(), request)
}

test "a new request starts when the running cycle ends" {
  var lab = Lab.running(lab_rig(), 5 * us)
  _ = lab.request(at_20_hz(8 * us))
  expect lab.spacings(3) == [5_000, 8_000, 8_000]
}

test "a request replaces one that's still waiting" {
  var lab = Lab.running(lab_rig(), 5 * us)
  _ = lab.request(at_20_hz(8 * us))
  _ = lab.request(at_20_hz(9 * us))
  expect lab.spacings(2) == [5_000, 9_000]
}

test "a refusal leaves the running sequence and a waiting request alone" {
  var lab = Lab.running(lab_rig(), 5 * us)
  expect lab.request(at_20_hz(100)) fails Conflict { .. }
  expect lab.spacings(2) == [5_000, 5_000]
  _ = lab.request(at_20_hz(8 * us))
  expect lab.request(at_20_hz(100)) fails Conflict { .. }
  expect lab.spacings(2) == [5_000, 8_000]
}

test "a swap pauses only for a device that would be triggered too soon" {
  // These lasers are at their top rate, so the second can be made later but not earlier.
  for (spacing, pause) in [(8 * us, 0), (3 * us, 2 * us)] {
    var lab = Lab.running(lab_rig(), 5 * us)
    _ = lab.request(at_20_hz(spacing))
    cycles = lab.bench.run_cycles(3)
    expect cycles[1].start - cycles[0].end == pause and cycles[2].start == cycles[1].end
    expect lab.bench.faults == []
  }
}

test "the longest period and the longest recovery fit the card" {
  longest = planner.max_period_ticks * tick_nanos
  var rig = lab_rig()
  rig.first_laser.lamp.recovery = longest
  var lab = Lab.new(rig)
  _ = lab.request(Request { spacing: 5 * us, period: longest })
  expect lab.bench.run_cycles(2).map(cycle => cycle.end) == [2 * longest, 3 * longest]
  expect lab.bench.faults == []
}

test "drift that the sensor has seen is corrected at the next swap" {
  var lab = Lab.running(lab_rig(), 5 * us)
  expect lab.poll() == :steady
  lab.bench.delays = Delays { first: 110, second: 230 }
  expect lab.spacings(1) == [5_100]
  expect lab.poll() is :corrected(plan) and plan.delays == lab.bench.delays
  expect lab.poll() == :swap_pending

  // The cycle that had begun is finished from the old table.
  expect lab.spacings(3) == [5_100, 5_000, 5_000]
  expect lab.poll() == :steady
}

test "when both lasers drift alike, the exposures follow them" {
  var lab = Lab.running(lab_rig(), 900)
  before = preview(lab_rig(), at_20_hz(900))
  lab.bench.delays = Delays { first: 290, second: 310 }
  expect lab.spacings(1) == [900]
  :corrected(after) = lab.poll() else panic("the drift wasn't corrected")
  for flash in Flash.all {
    expect after.shot(flash).shutter == before.shot(flash).shutter
    expect after.shot(flash).camera.rise == before.shot(flash).camera.rise + 15
  }

  // As much again is more than the margin, and would cost a frame if they hadn't.
  _ = lab.spacings(1)
  lab.bench.delays = Delays { first: 440, second: 460 }
  expect lab.spacings(2) == [900, 900]
}

test "a request's swap corrects drift too, with no poll" {
  var lab = Lab.running(lab_rig(), 5 * us)
  lab.bench.delays.second += 70
  expect lab.spacings(1) == [5_070]
  _ = lab.request(at_20_hz(8 * us))
  expect lab.spacings(2) == [5_070, 8_000]
}

test "drift that was read during a refusal is still corrected" {
  var lab = Lab.running(lab_rig(), 5 * us)
  lab.bench.delays.second += 70
  expect lab.spacings(1) == [5_070]
  expect lab.request(at_20_hz(100)) fails Conflict { .. }
  expect lab.poll() is :corrected(_)
  expect lab.spacings(2) == [5_070, 5_000]
}

test "drift that moves no edge causes no swap" {
  var lab = Lab.new(lab_rig())
  lab.bench.delays = Delays { first: 143, second: 163 }
  _ = lab.request(at_20_hz(5 * us))
  for _ in 0..3 {
    _ = lab.spacings(1)
    _ = lab.poll()
  }

  lab.bench.delays = Delays { first: 144, second: 164 }
  _ = lab.spacings(1)
  expect lab.poll() == :steady
}

test "slow drift that's far larger than the margin never costs a frame" {
  var lab = Lab.running(lab_rig(), 900)
  for _ in 0..300 {
    lab.bench.delays.first += 3
    lab.bench.delays.second += 1
    expect (lab.spacings(1)[0] - 900).abs() <= 5 + 2 * 2  // Half a tick, and two cycles' drift.
    expect lab.poll() is :steady | :corrected(_)
  }
}

test "drift that's read while a table waits is corrected at the swap after that table's" {
  var lab = Lab.running(lab_rig(), 5 * us)
  _ = lab.request(at_20_hz(8 * us))

  // This is what the driver sees if a cycle ends while it's loading.
  lab.bench.delays.second = 230
  lab.bench.false_reading = Reading { first: 140, second: 230 }
  expect lab.poll() == :swap_pending and lab.driver().delays == lab.bench.delays
  expect lab.spacings(1) == [5_070]
  expect lab.poll() is :corrected(_)
  expect lab.spacings(2) == [8_070, 8_000]
}

test "a correction gives up a tick of margin if it must, and takes it back when it can" {
  var lab = Lab.running(readme_rig(), 800)
  lab.bench.delays = Delays { first: 441, second: 441 }
  _ = lab.bench.run_cycles(1)
  expect lab.poll() is :corrected(_)
  _ = lab.bench.run_cycles(1)
  short = lab.bench.run_cycles(1)[0]
  expect short.spacing() == 800 and least_margin(short) >= 190
  expect lab.poll() == :steady

  // A request gets the same table, since a preview accepts it.
  expect loaded(at_20_hz(800), lab.request(at_20_hz(800))).was_played_in(short)

  lab.bench.delays = Delays { first: 450, second: 450 }
  _ = lab.spacings(1)
  _ = lab.poll()
  _ = lab.spacings(1)
  expect least_margin(lab.bench.run_cycles(1)[0]) == 200 and lab.bench.faults == []
}

test "a correction never puts a flash on the very end of its exposure" {
  var rig = Rig { ..readme_rig(), margin: 0 }
  rig.first_laser.shutter.delay = 145
  rig.second_laser.shutter.delay = 145
  var lab = Lab.running(rig, 410)
  lab.bench.delays = Delays { first: 150, second: 150 }
  before = lab.bench.run_cycles(1)[0]
  expect lab.poll() is :cannot_correct(_)
  expect lab.bench.run_cycles(2).map(cycle => cycle.words) == [before.words, before.words]
}

test "a correction that's impossible is refused, and the sequence runs on" {
  // The first pump time is fixed, and the second exposure ends with the cycle. So the first flash
  // can't be any later.
  var rig = lab_rig()
  rig.first_laser.pump = Range { min: 180 * us, max: 180 * us }
  rig.camera.second_exposure = Range { min: 49_817_260, max: 49_817_260 }
  rig.camera.readout = 0
  var lab = Lab.running(rig, 800)
  lab.bench.delays = Delays { first: 170, second: 190 }
  expect lab.spacings(1) == [800]
  :cannot_correct(refusal) = lab.poll() else panic("it wasn't refused")
  expect refusal.names(:interframe) and refusal.needs.has(Amount { limit: :margin, nanos: 200 })
  expect lab.spacings(2) == [800, 800]
}

test "a few nanoseconds of drift at the tightest spacing don't block a correction" {
  var lab = Lab.running(lab_rig(), 800)
  lab.bench.delays.second -= 3
  expect lab.spacings(1) == [797]
  expect lab.poll() is :corrected(_)
  expect lab.spacings(2) == [797, 797]
  expect least_margin(lab.bench.run_cycles(1)[0]) >= 190 and lab.poll() == :steady
}

test "a bus that's slower than a cycle still gets its corrections through" {
  var lab = Lab.running(lab_rig(), 5 * us)
  lab.bench.bus_ticks = 4_000_000
  for _ in 0..20 {
    lab.bench.delays.second += 10
    _ = lab.poll()
    expect lab.spacings(0).all(spacing => (spacing - 5_000).abs() <= 40)
  }
}

test "whenever the card swaps, it pauses no longer than some device needs" (seed: u32) {
  var rng = random.new(seed)
  for _ in 0..10 {
    rig = small_rig(edit rng)
    var lab = Lab.new(rig)
    for _ in 0..25 {
      lab.pass_random_time(edit rng)
      if rng.below(3) == 0 { _ = lab.poll() }
      _ = lab.request(small_request(edit rng)) catch _ { continue }
    }

    cycles = lab.bench.run_cycles(2)
    for at in 1..cycles.size {
      spare = time_to_spare(rig, cycles[at - 1], cycles[at])
      expect spare >= 0 and (cycles[at].start == cycles[at - 1].end or spare < tick_nanos)
    }
  }
}

// The bus is slow enough that cycles end, and banks swap, between any two of the driver's calls.
test "whenever the card swaps, each cycle is whole and no device is harmed" (seed: u32) {
  var rng = random.new(seed)
  for _ in 0..10 {
    rig = small_rig(edit rng)
    var lab = Lab.new(rig), accepted = List<Loaded>(), playing = 0, is_stopped = true
    for _ in 0..25 {
      lab.pass_random_time(edit rng)
      match rng.below(12) {
        0 => {
          lab.stop()
          is_stopped = true
        }
        1 => lab.replace_driver(rig)
        else => {
          request = small_request(edit rng)
          plan = lab.request(request) catch _ { continue }
          accepted.push(loaded(request, plan))
          is_stopped = false
        }
      }
    }

    // Some tables are replaced before they're played, but the rest come in order.
    cycles = lab.bench.run_cycles(2)
    for cycle in cycles {
      expect cycle.frames() == [[Flash.first], [Flash.second]]
      playing += accepted[playing..].find_where(each_table => each_table.was_played_in(cycle))
        else panic("a cycle played no table that was asked for")
    }

    expect lab.bench.faults == [] and lab.bench.is_idle() == is_stopped
    if not is_stopped {
      expect accepted[accepted.size - 1].was_played_in(cycles[cycles.size - 1])
    }
  }
}

test "corrections race with swaps safely, and settle on the wanted spacing" (seed: u32) {
  var rng = random.new(seed)
  for _ in 0..10 {
    // Each delay wanders within 20 ns, which the margin covers even if it's a tick short.
    rig = Rig { ..small_rig(edit rng), margin: 21 + tick_nanos }
    nominal = rig.nominal_delays()
    var lab = Lab.new(rig)
    for _ in 0..40 {
      lab.pass_random_time(edit rng)
      match rng.below(10) {
        0 => lab.stop()
        1..=3 => _ = lab.request(small_request(edit rng)) catch _ { continue }
        4..=6 => lab.bench.delays = Delays {
          first: nominal.first + rng.below(21),
          second: nominal.second + rng.below(21),
        }
        else => expect lab.poll() is not :sensor_fault(_)
      }
    }

    _ = lab.spacings(3)
    request = lab.driver().wanted else continue
    is_refused = lab.poll() is :cannot_correct(_)
    expect is_refused == (planner.correction(rig, lab.bench.delays, request) fails Conflict { .. })
    if is_refused { continue }

    _ = lab.spacings(1)
    expect (lab.spacings(1)[0] - request.spacing).abs() <= 5

    // Every edge is where it would be if the lasers had always had these delays.
    settled = loaded(request, planner.correction(rig, lab.bench.delays, request))
    expect settled.was_played_in(lab.bench.run_cycles(1)[0])
  }
}

test "after any believable drift, the flashes keep the margin or all but a tick of it" (seed: u32) {
  var rng = random.new(seed)
  for _ in 0..50 {
    rig = small_rig(edit rng)
    request = small_request(edit rng)
    var lab = Lab.new(rig)
    _ = lab.request(request) catch _ { continue }
    lab.bench.delays = Delays { first: rng.below(100), second: rng.below(100) }
    before = lab.bench.run_cycles(1)[0]
    answer = lab.poll()
    after = lab.bench.run_cycles(2)[1]
    expect lab.bench.faults == []

    has_full_plan = not (planner.plan(rig, lab.bench.delays, request) fails Conflict { .. })
    if answer is :cannot_correct(_) {
      expect not has_full_plan and after.words == before.words
    } else {
      expect least_margin(after) >= max(rig.margin - (if has_full_plan { 0 } else { 10 }), 1)
    }
  }
}

test "jitter doesn't get a request refused that a preview accepts" {
  for (first, second, spacing) in [(141, 140, 799), (441, 441, 800)] {
    var lab = Lab.new(readme_rig())
    lab.bench.delays = Delays { first, second }
    _ = lab.record(at_20_hz(800), 1)
    expect lab.watch(1) == [:stopped]
    plan = lab.record(at_20_hz(800), 1)
    expect plan.delays == Delays { first, second } and plan.spacing() == spacing
    cycle = lab.bench.run_cycles(1)[0]
    expect cycle.spacing() == spacing and least_margin(cycle) >= 190 and lab.bench.faults == []
  }
}

test "a request that a preview refuses still needs the full margin" {
  var lab = Lab.new(readme_rig())
  lab.bench.delays = Delays { first: 141, second: 140 }
  _ = lab.record(at_20_hz(800), 1)
  expect lab.watch(1) == [:stopped]
  expect lab.request(at_20_hz(790)) fails Conflict(refusal)
    and "{refusal}"
      == "the margin (200 ns) + the camera's interframe time (400 ns) + the margin (200 ns) + rounding to whole ticks (9 ns) is 20 ns more than the flash spacing (789 ns)"
}

test "a request is refused if even a tick less margin won't do" {
  var rig = Rig { ..readme_rig(), margin: 0 }
  rig.first_laser.shutter.delay = 145
  rig.second_laser.shutter.delay = 145
  var lab = Lab.new(rig)
  lab.bench.delays = Delays { first: 150, second: 150 }
  _ = lab.record(at_20_hz(410), 1)
  expect lab.watch(1) == [:stopped]
  expect lab.request(at_20_hz(410)) fails Conflict(refusal)
    and "{refusal}"
      == "the margin (1 ns) + the camera's interframe time (400 ns) + the margin (1 ns) + rounding to whole ticks (18 ns) is 10 ns more than the flash spacing (410 ns)"
}

test "drift only gets a previewed request refused if it would defeat a correction too" (seed: u32) {
  var rng = random.new(seed)
  for _ in 0..200 {
    rig = small_rig(edit rng)
    request = small_request(edit rng)
    is_previewed = not (preview(rig, request) fails Conflict { .. })

    // The lasers drift while the card plays this request, or else another.
    var lab = Lab.new(rig)
    _ = lab.request(if is_previewed { request } else { small_request(edit rng) }) catch _ {
      continue
    }

    lab.bench.delays = Delays { first: rng.below(100), second: rng.below(100) }
    _ = lab.bench.run_cycles(1)
    can_play_short = is_previewed and lab.poll() is not :cannot_correct(_)

    has_full_plan = not (planner.plan(rig, lab.bench.delays, request) fails Conflict { .. })
    plan = lab.request(request) catch refusal {
      expect not can_play_short
      expect planner.plan(rig, lab.bench.delays, request) fails Conflict(same) and same == refusal
      continue
    }

    expect has_full_plan or can_play_short
    if has_full_plan { expect plan == planner.plan(rig, lab.bench.delays, request) }
    cycle = lab.bench.run_cycles(2)[1]
    expect loaded(request, plan).was_played_in(cycle) and lab.bench.faults == []
    expect least_margin(cycle) >= max(rig.margin - (if has_full_plan { 0 } else { 10 }), 1)
  }
}
