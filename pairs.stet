// A run of a set number of image pairs, and what the sensor saw of each.

import ./card { Reading, Sample, tick_nanos }
import ./loader { Swap }
import ./planner { Plan }
import ./rig { Flash, Rig }
import ./sensor { SensorFault }

pub type PairCount = card.CycleCount

// `number` is the driver's number for the run, and `first_cycle` is the card's for its first pair.
pub data Run { number: Size, first_cycle: Size, count: PairCount }

// The card's number for its last pair, if nothing ends it early.
pub fn Run.last_cycle(self) -> Int { @first_cycle + @count - 1 }

// A spacing is the nanoseconds from the first flash to the second, and may be negative.
pub type PairResult =
  | good(Int)  // Each flash was inside its own exposure, at least 1 ns from both ends.
  | out_of_frame(Int)
  | sensor_fault(SensorFault)
  | unmeasured  // No poll read the sensor before the next cycle ended.

// A driver numbers its runs from 1, and each run's pairs from 1.
pub data Pair { run: Int, number: Int, result: PairResult }

// This is the result of a cycle that played this plan, and of which the sensor gave this reading.
pub spec fn is_result_of(judged: PairResult, rig: Rig, plan: Plan, reading: Reading) -> Bool {
  if not sensor.is_believable(reading, rig) {
    return judged is :sensor_fault(fault) and sensor.describes(fault, reading, rig)
  }

  first = plan.first.shutter.rise * tick_nanos + (reading.first else 0)
  second = plan.second.shutter.rise * tick_nanos + (reading.second else 0)
  if planner.opens(rig, plan.first) + 1 <= first <= planner.closes(rig, plan.first) - 1
      and planner.opens(rig, plan.second) + 1 <= second <= planner.closes(rig, plan.second) - 1 {
    judged is :good(spacing) and spacing == second - first
  } else {
    judged is :out_of_frame(spacing) and spacing == second - first
  }
}

fn judge(rig: Rig, plan: Plan, reading: Reading) -> PairResult {
  claim never panics
  claim is_result_of(result, rig, plan, reading)

  delays = sensor.delays_from(reading, rig) catch fault { return :sensor_fault(fault) }
  measured = Plan { ..plan, delays }
  if is_in_frame(rig, measured, :first) and is_in_frame(rig, measured, :second) {
    :good(measured.spacing())
  } else {
    :out_of_frame(measured.spacing())
  }
}

fn is_in_frame(rig: Rig, plan: Plan, flash: Flash) -> Bool {
  line = plan.shot(flash).camera
  line.rise * tick_nanos < plan.flash_time(flash) - rig.camera.delay < line.fall * tick_nanos
}

// The cycles of a run that play one table, and haven't been logged. Both ends are included.
pub data Span { run: Run, plan: Plan, from: Size, to: Int }

// A swap that may yet be canceled. It has no span if it's to a plain request or a stop.
pub data Armed { first_cycle: Size, span: Span? }

// Works out each cycle's run and table from its number, however many swaps come between two polls.
pub type PairLog {
  pub readonly entries: List<Pair> = [],
  pub readonly past: List<Span> = [],  // Those that the card has swapped away from, oldest first.
  pub readonly playing: Span? = none,
  pub readonly armed: Armed? = none,
}

pub fn PairLog.new() -> PairLog { PairLog {} }

// Notes a table that was loaded. It has no run if it's for a plain request.
pub fn PairLog.note_load(edit self, swap: Swap, run: Run?, plan: Plan) {
  @note_swap(swap, run.map(r => Span { run: r, plan, from: swap.first_cycle, to: r.last_cycle() }))
}

pub fn PairLog.note_stop(edit self, swap: Swap) { @note_swap(swap, none) }

fn PairLog.note_swap(edit self, swap: Swap, span: Span?) {
  if not swap.cancels_previous { @finish_swap() }
  @armed = if swap.is_too_late { none } else { Armed { first_cycle: swap.first_cycle, span } }
}

// The armed swap has happened, so the table before it plays no more.
fn PairLog.finish_swap(edit self) {
  armed = @armed.take() else return
  if replace(edit @playing, armed.span) is some(span) {
    @past.push(Span { ..span, to: min(span.to, armed.first_cycle - 1) })
  }
}

// Logs each pair that has ended since the last sample.
pub fn PairLog.note_sample(edit self, rig: Rig, sample: Sample) {
  if @armed is some(armed) and sample.ended + 1 >= armed.first_cycle { @finish_swap() }

  if not @past.is_empty() {
    for span in @past { add_entries(edit @entries, rig, span, sample) }
    @past.clear()
  }

  if edit @playing is some(span) {
    add_entries(edit @entries, rig, span, sample)
    span.from = max(span.from, sample.ended + 1)
  }
}

// Only the last cycle that ended has a reading.
fn add_entries(edit entries: List<Pair>, rig: Rig, span: Span, sample: Sample) {
  for cycle in span.from..min(span.to, sample.ended) + 1 {
    judged: PairResult = if cycle == sample.ended and sample.reading is some(reading) {
      judge(rig, span.plan, reading)
    } else {
      :unmeasured
    }

    number = cycle - span.run.first_cycle + 1
    entries.push(Pair { run: span.run.number, number, result: judged })
  }
}

pub fn PairLog.take_entries(edit self) -> List<Pair> { replace(edit @entries, []) }
