// Proves the rules that span several calls, whatever calls the driver gets and whenever the card
// swaps. It runs the real driver on a model of the card, which is all that it assumes.
//
// It follows one driver. Between that one's calls, others may stop the card or load anything at
// all. It could be any of them, so what it's proved never to do, none of them does.

import ./card { Bank, Card, Length, Reading, RowCount, RowIndex, Sample, Status }
import ./handover { all_recover }
import ./pairs { Span }
import ./rig { Request, Rig }
import ./sequencer { Driver, PairCount, Plan }

part proofs/runs

// The card's swaps, as card.stet describes them. It goes by plans and not by words, since
// `Loader.load` proves that what's armed is the plan's whole table. A plan is none if this driver
// didn't load it, so it could be anything.
pub type ModelCard {
  active: Bank,
  is_armed: Bool,
  is_playing: Bool,  // The active bank has rows, which it's playing or pausing before.
  ended: Ended,
  turn: Size,
  last_cycle: Int?,  // It goes idle after the cycle with this number.

  // What it was last armed with.
  rows: RowCount,
  lead_in: u32,
  spare_last_cycle: Int?,
  spare_plan: Plan? = none,
  spare_run: Recording? = none,

  last_played: Plan? = none,

  // The last cycle that had begun when the active table was first stopped, if it has been.
  stopped_in: Int? = none,

  tally: Tally = Tally {},
  reading: Reading?,
  last_sample: Sample? = none,

  // How many cycles can end just before each call that could tell. A swap at any other time, such
  // as an idle card's, looks the same as one of those.
  cycle_ends: List<Size>,
}

// The model's time stops here, which is over ten years on even if every cycle is one tick.
const max_ended = 1 << 55
type Ended = Int where 0 <= it <= max_ended

fn ModelCard.run(edit self) {
  count = @cycle_ends.pop() else return
  until = @ended + count
  if count == 0 or until > max_ended { return }

  if @is_armed {
    if @is_playing { @ended += 1 }
    @swap_banks()
  }

  if not @is_playing { return }
  if @last_cycle is some(cycle) and @ended < cycle <= until {
    @ended = cycle
    @is_playing = false
  } else {
    @ended = until
  }
}

fn ModelCard.swap_banks(edit self) {
  @active = @active.other()
  @is_armed = false
  @is_playing = @rows > 0
  @last_cycle = @spare_last_cycle
  @stopped_in = none
  @tally_swap()
  if @is_playing { @last_played = @spare_plan }
}

// Whether it would trigger a laser, if it were left alone.
fn ModelCard.will_fire(self) -> Bool { @is_playing or (@is_armed and @rows > 0) }

fn ModelCard.current_status(self) -> Status {
  Status {
    active: @active,
    is_armed: @is_armed,
    is_idle: not @will_fire(),
    ended: @ended,
    turn: @turn,
  }
}

ModelCard is Card {
  fn status(edit self) -> Status {
    @run()
    @current_status()
  }

  fn disarm(edit self) -> Status {
    @run()
    status = @current_status()
    @is_armed = false
    @turn += 1
    status
  }

  fn write_row(self, _bank: Bank, _index: RowIndex, _word: u32) {}

  fn arm(edit self, rows: RowCount, lead_in: u32, length: Length, turn: Int) -> Size {
    @run()
    first_cycle = @ended + if @is_playing { 2 } else { 1 }
    if turn != @turn or (length is :until(cycle) and cycle < first_cycle) { return first_cycle }

    @is_armed = true
    @rows = rows
    @lead_in = lead_in
    @spare_last_cycle = match length {
      :endless => none
      :cycles(count) => first_cycle + count - 1
      :until(cycle) => cycle
    }

    @spare_plan = none
    @spare_run = none
    first_cycle
  }

  fn stop(edit self) -> Status {
    @run()
    status = @current_status()
    @is_armed = false
    @turn += 1
    if @is_playing { @last_cycle = @ended + 1 }
    status
  }

  fn read_sensor(edit self) -> Sample {
    @run()
    sample = Sample { ended: @ended, reading: @reading }
    @last_sample = sample
    sample
  }

  fn clear_sensor(edit self) { @reading = none }
}

// The calls by which another driver can take the card.
pub type Takeover = stop | load(RowCount, u32, Length)

fn take_over(edit model: ModelCard, takeover: Takeover) {
  with Card = edit model {
    match takeover {
      :stop => _ = Card.stop()
      :load(rows, lead_in, length) => _ = Card.arm(rows, lead_in, length, Card.disarm().turn + 1)
    }
  }
}

// Another driver has taken the card, and this one has yet to find out.
fn is_taken_over(driver: Driver, model: ModelCard) -> Bool {
  driver.loader.turn is some(turn) and turn != model.turn
}

// A turn never comes round again.
spec fn turn_is_in_step(driver: Driver, model: ModelCard) -> Bool {
  if driver.loader.turn is some(turn) { turn <= model.turn }
}

// A request with a count is a `record`.
pub type Step =
  | request(Request, PairCount?)
  | poll
  | take_pairs
  | stop
  | new_driver(Rig)
  | takeover(Takeover)
  | others_poll
  | sense(Reading?)
  | wait

// What the researcher has seen of the driver, whatever its own record says.
type History {
  // A poll has said `stopped`, and no request has been accepted since. Any driver's count.
  was_told_stopped: Bool = false,

  // A stop has returned, and no request has been accepted since.
  has_stopped: Bool = false,

  // How many cycles had ended when this driver's poll last said `stopped`.
  stopped_after: Size? = none,

  // This driver has had a request accepted since it was made or taken over.
  has_started: Bool = false,

  // Before that, a request found the card idle, and no cycle has ended since. So any reading is
  // left over from lasers that may be gone.
  has_only_leftovers: Bool = false,

  // A poll has reported a fault in a reading that was left over, or from before it said `stopped`.
  was_told_of_leftover: Bool = false,
}

// The driver's record agrees with the card.
spec fn is_in_step(driver: Driver, model: ModelCard) -> Bool {
  if is_taken_over(driver, model) {
    return model.spare_plan is none and model.last_played is none
  }

  driver.loader.last_played(model.current_status()) == model.last_played
    and if model.is_armed {
      driver.loader.armed == model.spare_plan
        and if model.spare_plan is not none {
          model.rows > 0
        } else {
          model.rows == 0 or model.last_played is none
        }
    }
}

// The harm: a device that's triggered before it has recovered. The pause that's armed rules that
// out, and if the card last played one of this driver's plans, no shorter one would.
spec fn pauses_just_enough(rig: Rig, model: ModelCard) -> Bool {
  if not model.is_armed { return true }
  next = model.spare_plan else return true
  if model.last_played is some(previous) {
    ticks = previous.period_ticks + model.lead_in
    all_recover(rig, previous, next, ticks)
      and (model.lead_in == 0 or not all_recover(rig, previous, next, ticks - 1))
  } else {
    every previous: Plan {
      if previous.is_whole() {
        all_recover(rig, previous, next, previous.period_ticks + model.lead_in)
      }
    }
  }
}

// The harm: a laser that fires while someone has a hand in the beam.
spec fn stays_stopped(model: ModelCard, history: History) -> Bool {
  if history.was_told_stopped { not model.will_fire() }
}

// The harm: a stop that's put off. The stopped table has no cycle after the one that had begun, and
// only a request can have another table follow it.
spec fn stops_in_time(model: ModelCard, history: History) -> Bool {
  (if history.has_stopped { model.stopped_in is not none and not model.is_armed })
    and if model.stopped_in is some(cycle) {
      if model.is_playing {
        model.ended + 1 == cycle and model.last_cycle == cycle
      } else {
        model.ended == cycle
      }
    }
}

// Why no correction breaks those two rules. A request that's in force hasn't been stopped, and the
// card only goes idle under it at the end of its run.
spec fn request_is_in_step(driver: Driver, model: ModelCard, history: History) -> Bool {
  if driver.wanted is none or is_taken_over(driver, model) { return true }
  last_cycle = if model.is_armed { model.spare_last_cycle } else { model.last_cycle }
  not history.has_stopped
    and (if model.is_armed { model.rows > 0 })
    and if driver.stage.run() is some(run) {
      last_cycle == run.last_cycle() and (model.will_fire() or model.ended >= run.last_cycle())
    } else {
      last_cycle is none and model.will_fire()
    }
}

// The harm: a plan or a warning for a laser that has been replaced or mended. Plans are for
// `driver.delays`.
spec fn ignores_leftovers(driver: Driver, model: ModelCard, history: History) -> Bool {
  not history.was_told_of_leftover
    and driver.stopped_after == history.stopped_after
    and (driver.stage is not :unstarted and not is_taken_over(driver, model)) == history.has_started
    and if history.has_only_leftovers {
      not is_taken_over(driver, model)
        and driver.delays == driver.rig.nominal_delays()
        and if history.has_started { model.reading is none } else { not model.will_fire() }
    }
}

spec fn is_safe(driver: Driver, model: ModelCard, history: History) -> Bool {
  // This proof doesn't tally runs. proofs/runs.stet does.
  model.tally.run is none
    and model.spare_run is none
    and turn_is_in_step(driver, model)
    and is_in_step(driver, model)
    and request_is_in_step(driver, model, history)
    and pauses_just_enough(driver.rig, model)
    and stays_stopped(model, history)
    and stops_in_time(model, history)
    and ignores_leftovers(driver, model, history)
}

fn note_stop(edit model: ModelCard, edit history: History) {
  history.has_stopped = true
  model.stopped_in = model.stopped_in else (model.ended + if model.is_playing { 1 } else { 0 })
}

// Another driver only loads a stopped card for a request, as this one is proved to.
fn note_request(edit history: History) {
  history.was_told_stopped = false
  history.has_stopped = false
}

// What the card has played is now unknown to the driver.
fn note_fresh_start(edit model: ModelCard, edit history: History) {
  model.spare_plan = none
  model.last_played = none
  history.has_started = false
  history.has_only_leftovers = false
}

fn take_step(edit driver: Driver, edit model: ModelCard, edit history: History, step: Step) {
  proved require is_safe(driver, model, history) and driver.log.run_count < 1 << 56
  proved require model.turn < 1 << 56
  claim driver.log.run_count <= (old driver).log.run_count + 1
    and model.turn <= (old model).turn + 1
  claim turn_is_in_step(driver, model)
  claim is_in_step(driver, model)
  claim request_is_in_step(driver, model, history)
  claim pauses_just_enough(driver.rig, model)
  claim stays_stopped(model, history)
  claim stops_in_time(model, history)
  claim ignores_leftovers(driver, model, history)
  claim model.tally.run is none and model.spare_run is none
  claim never panics

  match step {
    :request(request, count) => {
      if not history.has_started and not model.will_fire() { history.has_only_leftovers = true }
      plan = with Card = edit model {
        if count is some(n) { driver.record(request, n) } else { driver.request(request) }
      } catch _ {
        return
      }

      model.spare_plan = plan
      note_request(edit history)
      history.has_started = true
    }
    :poll => {
      answer = with Card = edit model { driver.poll() }
      if answer is :corrected(plan) { model.spare_plan = plan }
      if answer is :stopped {
        history.was_told_stopped = true
        history.stopped_after = model.ended
      }

      is_old = history.stopped_after is some(ended) and model.ended <= ended
      if answer is :sensor_fault(_)
          and (is_old or history.has_only_leftovers or not history.has_started) {
        history.was_told_of_leftover = true
      }
    }
    :take_pairs => _ = driver.take_pairs()
    :stop => {
      with Card = edit model { driver.stop() }
      note_stop(edit model, edit history)
    }
    :new_driver(rig) => {
      driver = Driver.new(rig)
      history.stopped_after = none
      note_fresh_start(edit model, edit history)
    }
    :takeover(takeover) => {
      take_over(edit model, takeover)
      if takeover is :stop {
        note_stop(edit model, edit history)
      } else {
        note_request(edit history)
      }

      note_fresh_start(edit model, edit history)
    }
    :others_poll => if (with Card = edit model { Card.status() }).is_idle {
      history.was_told_stopped = true
    }
    :sense(reading) => {
      model.reading = reading
      if history.has_started { history.has_only_leftovers = false }
    }
    :wait => model.run()
  }
}

// The card may be in any state when the first driver takes it over.
pub fn every_run_is_safe(rig: Rig, found: ModelCard, steps: [Step]) -> ProofOnly<Bool> {
  require found.turn <= max_ended
  claim result
  claim never panics

  var driver = Driver.new(rig), history = History {}
  var model = ModelCard {
    ..found,
    spare_plan: none,
    spare_run: none,
    last_played: none,
    stopped_in: none,
    tally: Tally {},
  }

  for step in steps {
    // It holds after every step, and not just the last.
    invariant is_safe(driver, model, history)

    take_step(edit driver, edit model, edit history, step)
  }

  proof_only(is_safe(driver, model, history))
}
