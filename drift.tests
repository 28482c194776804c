// How polls and requests correct a laser's drift.

import random
import ./card { Reading, tick_nanos }
import ./cycles { loaded }
import ./lab { Lab }
import ./planner
import ./rig { Delays, Flash, Range, Rig, us }
import ./samples { at_20_hz, lab_rig, small_request, small_rig }
import ./sequencer { Amount, Conflict, preview }

test "drift that the sensor has seen is corrected at the next swap" {
  var lab = Lab.running(lab_rig(), 5 * us)
  expect lab.poll() == :steady
  lab.bench.delays = Delays { first: 110, second: 230 }
  expect lab.spacings(1) == [5_100]
  expect lab.poll() is :corrected(plan) and plan.delays == lab.bench.delays
  expect lab.poll() == :swap_pending

  // The cycle that had begun is finished from the old table.
  expect lab.spacings(3) == [5_100, 5_000, 5_000]
  expect lab.poll() == :steady
}

test "when both lasers drift alike, the exposures follow them" {
  var lab = Lab.running(lab_rig(), 900)
  before = preview(lab_rig(), at_20_hz(900))
  lab.bench.delays = Delays { first: 290, second: 310 }
  expect lab.spacings(1) == [900]
  :corrected(after) = lab.poll() else panic("the drift wasn't corrected")
  for flash in Flash.all {
    expect after.shot(flash).shutter == before.shot(flash).shutter
    expect after.shot(flash).camera.rise == before.shot(flash).camera.rise + 15
  }

  // As much again is more than the margin, and would cost a frame if they hadn't.
  _ = lab.spacings(1)
  lab.bench.delays = Delays { first: 440, second: 460 }
  expect lab.spacings(2) == [900, 900]
}

test "a request's swap corrects drift too, with no poll" {
  var lab = Lab.running(lab_rig(), 5 * us)
  lab.bench.delays.second += 70
  expect lab.spacings(1) == [5_070]
  _ = lab.request(at_20_hz(8 * us))
  expect lab.spacings(2) == [5_070, 8_000]
}

test "drift that was read during a refusal is still corrected" {
  var lab = Lab.running(lab_rig(), 5 * us)
  lab.bench.delays.second += 70
  expect lab.spacings(1) == [5_070]
  expect lab.request(at_20_hz(100)) fails Conflict { .. }
  expect lab.poll() is :corrected(_)
  expect lab.spacings(2) == [5_070, 5_000]
}

test "drift that moves no edge causes no swap" {
  var lab = Lab.new(lab_rig())
  lab.bench.delays = Delays { first: 143, second: 163 }
  _ = lab.request(at_20_hz(5 * us))
  for _ in 0..3 {
    _ = lab.spacings(1)
    _ = lab.poll()
  }

  lab.bench.delays = Delays { first: 144, second: 164 }
  _ = lab.spacings(1)
  expect lab.poll() == :steady
}

test "slow drift that's far larger than the margin never costs a frame" {
  var lab = Lab.running(lab_rig(), 900)
  for _ in 0..300 {
    lab.bench.delays.first += 3
    lab.bench.delays.second += 1
    expect (lab.spacings(1)[0] - 900).abs() <= 5 + 2 * 2  // Half a tick, and two cycles' drift.
    expect lab.poll() is :steady | :corrected(_)
  }
}

test "drift that's read while a table waits is corrected at the swap after that table's" {
  var lab = Lab.running(lab_rig(), 5 * us)
  _ = lab.request(at_20_hz(8 * us))

  // This is what the driver sees if a cycle ends while it's loading.
  lab.bench.delays.second = 230
  lab.bench.false_reading = Reading { first: 140, second: 230 }
  expect lab.poll() == :swap_pending and lab.driver().delays == lab.bench.delays
  expect lab.spacings(1) == [5_070]
  expect lab.poll() is :corrected(_)
  expect lab.spacings(2) == [8_070, 8_000]
}

test "a correction that's impossible is refused, and the sequence runs on" {
  // The first pump time is fixed, and the second exposure ends with the cycle. So the first flash
  // can't be any later.
  var rig = lab_rig()
  rig.first_laser.pump = Range { min: 180 * us, max: 180 * us }
  rig.camera.second_exposure = Range { min: 49_817_260, max: 49_817_260 }
  rig.camera.readout = 0
  var lab = Lab.running(rig, 800)
  lab.bench.delays = Delays { first: 170, second: 190 }
  expect lab.spacings(1) == [800]
  :cannot_correct(refusal) = lab.poll() else panic("it wasn't refused")
  expect refusal.names(:interframe) and refusal.needs.has(Amount { limit: :margin, nanos: 200 })
  expect lab.spacings(2) == [800, 800]
}

test "a bus that's slower than a cycle still gets its corrections through" {
  var lab = Lab.running(lab_rig(), 5 * us)
  lab.bench.bus_ticks = 4_000_000
  for _ in 0..20 {
    lab.bench.delays.second += 10
    _ = lab.poll()
    expect lab.spacings(0).all(spacing => (spacing - 5_000).abs() <= 40)
  }
}

test "corrections race with swaps safely, and settle on the wanted spacing" (seed: u32) {
  var rng = random.new(seed)
  for _ in 0..10 {
    // Each delay wanders within 20 ns, which the margin covers even if it's a tick short.
    rig = Rig { ..small_rig(edit rng), margin: 21 + tick_nanos }
    nominal = rig.nominal_delays()
    var lab = Lab.new(rig)
    for _ in 0..40 {
      lab.pass_random_time(edit rng)
      match rng.below(10) {
        0 => lab.stop()
        1..=3 => _ = lab.request(small_request(edit rng)) catch _ { continue }
        4..=6 => lab.bench.delays = Delays {
          first: nominal.first + rng.below(21),
          second: nominal.second + rng.below(21),
        }
        else => expect lab.poll() is not :sensor_fault(_)
      }
    }

    _ = lab.spacings(3)
    request = lab.driver().wanted else continue
    is_refused = lab.poll() is :cannot_correct(_)
    expect is_refused
      == (planner.plan_at_most_a_tick_short(rig, lab.bench.delays, request) fails Conflict { .. })
    if is_refused { continue }

    _ = lab.spacings(1)
    expect (lab.spacings(1)[0] - request.spacing).abs() <= 5

    // Every edge is where it would be if the lasers had always had these delays.
    settled = loaded(request, planner.plan_at_most_a_tick_short(rig, lab.bench.delays, request))
    expect settled.was_played_in(lab.bench.run_cycles(1)[0])
  }
}
