// Times the driver's own work, on a card whose calls cost nothing, and shows what some tolerances
// make of jitter. Then it runs a million cycles at 10 kHz on the bench, with both lasers drifting,
// and exits with 1 if any frame was wrong.

import random
import sequencer { Driver }
import extra/timing
import sequencer/bench { Bench }
import sequencer/card { Bank, Card, Length, Reading, RowCount, RowIndex, Sample, Status }
import sequencer/rig { Camera, Delays, Device, Flash, Laser, Range, Request, Rig, us }

const period = 100 * us
const cycle_count = 1_000_000

fn high_speed_rig() -> Rig {
  laser = Laser {
    lamp: Device { delay: 500, pulse: 5 * us, recovery: period },
    shutter: Device { delay: 700, pulse: 1 * us, recovery: period },
    pump: Range { min: 30 * us, max: 40 * us },
    max_drift: 500,
  }

  exposure = Range { min: 5 * us, max: 30 * us }
  camera = Camera {
    delay: 1_250,
    first_exposure: exposure,
    second_exposure: exposure,
    interframe: 300,
    readout: 40 * us,
  }

  Rig { first_laser: laser, second_laser: laser, camera, margin: 100 }
}

// Swaps as soon as it's armed.
type InstantCard { second_delay: Size = 700, ended: Size = 0, turn: Size = 0, checksum: u32 = 0 }

fn InstantCard.running(self) -> Status {
  Status { active: :a, is_armed: false, is_idle: false, ended: @ended, turn: @turn }
}

fn InstantCard.begin_turn(edit self) -> Status {
  before = @running()
  @turn += 1
  before
}

InstantCard is Card {
  fn status(self) -> Status { @running() }
  fn disarm(edit self) -> Status { @begin_turn() }
  fn stop(edit self) -> Status { @begin_turn() }
  fn write_row(edit self, _bank: Bank, _index: RowIndex, word: u32) { @checksum +%= word }

  fn arm(edit self, _rows: RowCount, lead_in: u32, _length: Length, _turn: Int) -> Size {
    @checksum +%= lead_in
    @ended + 1
  }

  fn read_sensor(self) -> Sample {
    Sample { ended: @ended, reading: Reading { first: 700, second: @second_delay } }
  }

  fn clear_sensor(self) {}  // It's never idle, so this isn't called.
}

fn time_calls() -> Text {
  var driver = Driver.new(high_speed_rig()), instant = InstantCard {}

  // Each driver has a card of its own, or they'd take it from each other.
  var tight = Driver.new(high_speed_rig()), tight_card = InstantCard {}
  _ = with Card = edit tight_card { tight.request(Request { spacing: 500, period }) }
  var tolerant = Driver.new(high_speed_rig()), tolerant_card = InstantCard {}
  _ = with Card = edit tolerant_card {
    tolerant.request(Request { spacing: 2 * us, period, tolerance: 400 })
  }

  steps = timing.inputs(List.filled_by(16, i => i * 20))
  report = timing.run((edit timer) => {
    timer.time("request", steps, step => {
      _ = with Card = edit instant { driver.request(Request { spacing: 2 * us + step, period }) }
      instant.checksum
    })

    timer.time("refusal", steps, step => {
      _ = with Card = edit instant {
        driver.request(Request { spacing: step, period })
      } catch conflict {
        return conflict.shortfall()
      }

      0
    })

    timer.time("steady poll", steps, _ => with Card = edit instant { driver.poll() is :steady })
    timer.time("correcting poll", steps, step => {
      instant.second_delay = 700 + step
      _ = with Card = edit instant { driver.poll() }
      instant.checksum
    })

    timer.time("tolerant poll", steps, step => {
      tolerant_card.second_delay = 701 + step
      with Card = edit tolerant_card { tolerant.poll() is :steady }
    })

    // At the tightest spacing, these delays leave no plan with the full margin.
    timer.time("short poll", steps, step => {
      tight_card.second_delay = 699 + step
      _ = with Card = edit tight_card { tight.poll() }
      tight_card.checksum
    })

    // Each of these polls logs a pair, which is then taken. A new run starts when one is over.
    var recorder = Driver.new(high_speed_rig()), recorder_card = InstantCard {}
    timer.time("recording poll", steps, _ => {
      recorder_card.ended += 1
      with Card = edit recorder_card {
        if recorder.wanted is none {
          _ = recorder.record(Request { spacing: 2 * us, period }, 1_000_000)
        }

        _ = recorder.poll()
      }

      recorder.take_pairs().size
    })
  })

  report.text()
}

// A shutter's delay, with 5 ns rms of jitter.
fn jittered(edit rng: random.Rng) -> Int {
  700 + ((5.0 * rng.normal()).round().to_int() else panic("the jitter wasn't finite"))
}

// Records the longest run, with lasers that jitter and don't drift.
fn try_tolerance(tolerance: Int) -> Text {
  var driver = Driver.new(high_speed_rig()), bench = Bench.new(high_speed_rig())
  var rng = random.new(1)
  var loads = 0, pauses = 0, squared_error = 0, last_end: Int? = none
  request = Request { spacing: 2 * us, period, tolerance }
  _ = with Card = edit bench { driver.record(request, cycle_count) }
  for _ in 0..cycle_count {
    bench.delays = Delays { first: jittered(edit rng), second: jittered(edit rng) }
    cycle = bench.run_cycles(1)[0]
    spacing = cycle.spacing() else panic("a laser didn't fire")
    squared_error += (spacing - request.spacing).pow(2)
    if last_end is some(end) and cycle.start > end { pauses += 1 }
    last_end = cycle.end
    if (with Card = edit bench { driver.poll() }) is :corrected(_) { loads += 1 }
  }

  rms = (F64(squared_error) / F64(cycle_count)).sqrt().to_fixed(1)
  "Tolerance {tolerance} ns: {share(loads)} loads, {share(pauses)} pauses, {rms} ns rms error."
}

fn share(cycles: Int) -> Text { "{(100.0 * F64(cycles) / F64(cycle_count)).to_fixed(2)}%" }

fn main() -> u8 {
  Console.print(time_calls())
  for tolerance in 0..=40 by 10 { Console.print(try_tolerance(tolerance)) }

  var driver = Driver.new(high_speed_rig())
  var bench = Bench.new(high_speed_rig())
  var rng = random.new(1)
  var swaps = 0, bad_cycles = 0, worst_error = 0
  bench.bus_ticks = 100
  start = Clock.monotonic()
  _ = with Card = edit bench { driver.request(Request { spacing: 600, period }) }
  for _ in 0..cycle_count {
    for cycle in bench.run_cycles(1) {
      if cycle.frames() != [[Flash.first], [Flash.second]] { bad_cycles += 1 }
      if cycle.spacing() is some(spacing) { worst_error = max(worst_error, (spacing - 600).abs()) }
    }

    if (with Card = edit bench { driver.poll() }) is :corrected(_) { swaps += 1 }
    bench.delays.first = (bench.delays.first + rng.below(3) - 1).clamp(200, 1_200)
    bench.delays.second = (bench.delays.second + rng.below(3) - 1).clamp(200, 1_200)
  }

  Console.print("{cycle_count} cycles and {swaps} corrections took {Clock.monotonic() - start}.")
  Console.print(
    "{bad_cycles} were bad, with {bench.faults.size} faults. The spacing was within {worst_error} ns."
  )
  if bad_cycles == 0 and bench.faults.is_empty() { 0 } else { 1 }
}
