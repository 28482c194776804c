// A run of a set number of image pairs, and what the sensor saw of each.

import ./card { Reading, Sample, Status, tick_nanos }
import ./loader { Swap }
import ./plans { Plan }
import ./rig { Rig }
import ./sensor { SensorFault }

pub type PairCount = card.CycleCount

// `number` is the driver's number for the run, and `first_cycle` is the card's for its first pair.
pub data Run { number: Size, first_cycle: Size, count: PairCount }

// The card's number for its last pair, if nothing ends it early.
pub fn Run.last_cycle(self) -> Int { @first_cycle + @count - 1 }

// A spacing is the nanoseconds from the first flash to the second, and may be negative.
pub type PairResult =
  | good(Int)  // Each flash was inside its own exposure, at least 1 ns from both ends.
  | out_of_frame(Int)
  | sensor_fault(SensorFault)
  | unmeasured  // No poll read the sensor before the next cycle ended.

// A driver numbers its runs from 1, and each run's pairs from 1.
pub data Pair { run: Int, number: Int, result: PairResult }

// This is the result of a cycle that played this plan, and of which the sensor gave this reading.
pub spec fn is_result_of(judged: PairResult, rig: Rig, plan: Plan, reading: Reading) -> Bool {
  opaque
  if not sensor.is_believable(reading, rig) {
    return judged is :sensor_fault(fault) and sensor.describes(fault, reading, rig)
  }

  first = plan.first.shutter.rise * tick_nanos + (reading.first else 0)
  second = plan.second.shutter.rise * tick_nanos + (reading.second else 0)
  if plans.opens(rig, plan.first) + 1 <= first <= plans.closes(rig, plan.first) - 1
      and plans.opens(rig, plan.second) + 1 <= second <= plans.closes(rig, plan.second) - 1 {
    judged is :good(spacing) and spacing == second - first
  } else {
    judged is :out_of_frame(spacing) and spacing == second - first
  }
}

fn judge(rig: Rig, plan: Plan, reading: Reading) -> PairResult {
  claim never panics
  claim is_result_of(result, rig, plan, reading)

  delays = sensor.delays_from(reading, rig) catch fault { return :sensor_fault(fault) }
  measured = Plan { ..plan, delays }
  if plans.is_framed(rig, measured, margin: 1) {
    :good(measured.spacing())
  } else {
    :out_of_frame(measured.spacing())
  }
}

// The cycles of a run that play one table, and haven't been logged. Both ends are included.
pub data Span { run: Run, plan: Plan, from: Size, to: LastCycle }

// It may be one before a span's first, or beyond all that the card can count.
type LastCycle = Int where -1 <= it <= 1 << 57

pub fn Span.until(self, cycle: LastCycle) -> Span { Span { ..self, to: min(@to, cycle) } }

// A swap that may yet be canceled. It has no span if it's to a plain request.
pub data Armed { first_cycle: Size, span: Span? }

// Works out each cycle's run and table from its number, however many swaps come between two polls.
pub type PairLog {
  pub readonly entries: List<Pair> = [],
  pub readonly run_count: Size = 0,    // How many runs have been accepted.
  pub readonly past: List<Span> = [],  // Those that the card has swapped away from, oldest first.
  pub readonly playing: Span? = none,
  pub readonly armed: Armed? = none,
}

pub fn PairLog.new() -> PairLog { PairLog {} }

pub spec fn PairLog.has_only_entries(self) -> Bool {
  @past.is_empty() and @playing is none and @armed is none
}

// Gives a new run the next number.
pub fn PairLog.begin_run(edit self, first_cycle: Size, count: PairCount) -> Run {
  @run_count += 1
  Run { number: @run_count, first_cycle, count }
}

// Notes a table that was loaded. It has no run if it's for a plain request.
pub fn PairLog.note_load(edit self, swap: Swap, run: Run?, plan: Plan) {
  span = run.map(r => Span { run: r, plan, from: swap.first_cycle, to: r.last_cycle() })
  if not swap.cancels_previous { @finish_swap() }
  @armed = if swap.is_past_last_cycle {
    none
  } else {
    Armed { first_cycle: swap.first_cycle, span }
  }
}

// Notes a stop, given the card's status from just before it.
pub fn PairLog.note_stop(edit self, before: Status) {
  if before.is_armed { @armed = none } else { @finish_swap() }
  @playing = @playing.map(span => span.until(before.ended + 1))
}

// Moves the entries and the run numbers to a new log. That gives up on the pairs that haven't been
// logged, since after a takeover there's no telling which cycles they were.
pub fn PairLog.take_logged(edit self) -> PairLog {
  PairLog { entries: @take_entries(), run_count: @run_count }
}

// The armed swap has happened, so the table before it plays no more.
fn PairLog.finish_swap(edit self) {
  armed = @armed.take() else return
  if replace(edit @playing, armed.span) is some(span) {
    @past.push(span.until(armed.first_cycle - 1))
  }
}

// Logs each pair that has ended since the last sample. It's inline so that a plain request's
// polls, which have nothing to log, don't pay for a call.
pub inline fn PairLog.note_sample(edit self, rig: Rig, sample: Sample) {
  if @armed is some(armed) and sample.ended + 1 >= armed.first_cycle { @finish_swap() }

  if not @past.is_empty() {
    log_spans(edit @entries, rig, @past, sample)
    @past.clear()
  }

  if edit @playing is some(span) {
    log_span(edit @entries, rig, span.until(sample.ended), sample)
    span.from = max(span.from, sample.ended + 1)
  }
}

pub fn PairLog.take_entries(edit self) -> List<Pair> { replace(edit @entries, []) }

pub spec fn Span.size(self) -> Int { max(@to - @from + 1, 0) }

pub spec fn total_size(spans: [Span]) -> Int {
  claim result >= 0

  last = spans.last() else return 0
  total_size(spans[..spans.size - 1]) + last.size()
}

// A cycle, and the span that it's in.
pub spec data Place { span: Span, cycle: Int }

// The cycle at this position, when the spans are laid end to end.
pub spec fn place_at(spans: [Span], at: Int) -> Place? {
  last = spans.last() else return none
  earlier = spans[..spans.size - 1]
  if at < total_size(earlier) { return place_at(earlier, at) }
  Place { span: last, cycle: last.from + at - total_size(earlier) }
}

// Only the last cycle that ended has a reading.
spec fn is_entry_of(entry: Pair, span: Span, cycle: Int, rig: Rig, sample: Sample) -> Bool {
  entry.run == span.run.number
    and entry.number == cycle - span.run.first_cycle + 1
    and if cycle == sample.ended and sample.reading is some(reading) {
      is_result_of(entry.result, rig, span.plan, reading)
    } else {
      entry.result is :unmeasured
    }
}

// The entries are the earlier ones, and then one for each cycle of these spans.
spec fn adds_spans(
  entries: [Pair],
  earlier: [Pair],
  spans: [Span],
  rig: Rig,
  sample: Sample,
) -> Bool {
  entries.size == earlier.size + total_size(spans)
    and (every at in 0..earlier.size { entries[at] == earlier[at] })
    and every at in earlier.size..entries.size {
      place_at(spans, at - earlier.size) is some(place)
        and is_entry_of(entries[at], place.span, place.cycle, rig, sample)
    }
}

fn log_spans(edit entries: List<Pair>, rig: Rig, spans: [Span], sample: Sample) {
  claim adds_spans(entries, old entries, spans, rig, sample)

  for span in spans { log_span(edit entries, rig, span, sample) }
}

fn log_span(edit entries: List<Pair>, rig: Rig, span: Span, sample: Sample) {
  spec earlier = old entries

  claim entries.size == earlier.size + span.size()
  claim every at in 0..earlier.size { entries[at] == earlier[at] }
  claim every at in earlier.size..entries.size {
    is_entry_of(entries[at], span, span.from + at - earlier.size, rig, sample)
  }

  for cycle in span.from..span.to + 1 {
    judged: PairResult = if cycle == sample.ended and sample.reading is some(reading) {
      judge(rig, span.plan, reading)
    } else {
      :unmeasured
    }

    number = cycle - span.run.first_cycle + 1
    entries.push(Pair { run: span.run.number, number, result: judged })
  }
}
