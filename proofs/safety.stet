// Proves the rules about pauses, stops and old readings, on the model of the card.

part of proved

// The history of stops and readings.
type SafetyHistory {
  // Some driver's poll has said `stopped`, and no driver has had a request accepted since.
  was_told_stopped: Bool = false,

  // A stop has returned, and no request has been accepted since.
  has_stopped: Bool = false,

  // How many cycles had ended when this driver's poll last said `stopped`.
  stopped_after: Size? = none,

  // This driver has had a request accepted since it was made or taken over.
  has_started: Bool = false,

  // Before that, a request found the card idle, and no cycle has ended since. So any reading is
  // left over from lasers that may be gone.
  has_only_leftovers: Bool = false,

  // A poll has reported a fault in a reading that was left over, or from before it said `stopped`.
  was_told_of_leftover: Bool = false,
}

// The driver's record agrees with the card.
spec fn is_in_step(driver: Driver, model: ModelCard) -> Bool {
  if is_taken_over(driver, model) {
    return model.spare_plan is none and model.last_played is none
  }

  driver.loader.last_played(model.current_status()) == model.last_played
    and if model.is_armed {
      driver.loader.armed == model.spare_plan
        and if model.spare_plan is not none {
          model.rows > 0
        } else {
          model.rows == 0 or model.last_played is none
        }
    }
}

// The harm: a device that's triggered before it has recovered. The pause that's armed rules that
// out, and if the card last played one of this driver's plans, no shorter one would.
spec fn pauses_just_enough(rig: Rig, model: ModelCard) -> Bool {
  if not model.is_armed { return true }
  next = model.spare_plan else return true
  if model.last_played is some(previous) {
    ticks = previous.period_ticks + model.lead_in
    all_recover(rig, previous, next, ticks)
      and (model.lead_in == 0 or not all_recover(rig, previous, next, ticks - 1))
  } else {
    every previous: Plan {
      if previous.is_whole() {
        all_recover(rig, previous, next, previous.period_ticks + model.lead_in)
      }
    }
  }
}

// The harm: a laser that fires while someone has a hand in the beam.
spec fn stays_stopped(model: ModelCard, history: SafetyHistory) -> Bool {
  if history.was_told_stopped { not model.will_fire() }
}

// The harm: a stop that's put off. The stopped table has no cycle after the one that had begun, and
// only a request can have another table follow it.
spec fn stops_in_time(model: ModelCard, history: SafetyHistory) -> Bool {
  (if history.has_stopped { model.stopped_in is not none and not model.is_armed })
    and if model.stopped_in is some(cycle) {
      if model.is_playing {
        model.ended + 1 == cycle and model.last_cycle == cycle
      } else {
        model.ended == cycle
      }
    }
}

// Why no correction breaks those two rules. A request that's in force hasn't been stopped, and the
// card only goes idle under it at the end of its run.
spec fn request_is_in_step(driver: Driver, model: ModelCard, history: SafetyHistory) -> Bool {
  if driver.wanted is none or is_taken_over(driver, model) { return true }
  last_cycle = if model.is_armed { model.spare_last_cycle } else { model.last_cycle }
  not history.has_stopped
    and (if model.is_armed { model.rows > 0 })
    and if driver.stage.run() is some(run) {
      last_cycle == run.last_cycle() and (model.will_fire() or model.ended >= run.last_cycle())
    } else {
      last_cycle is none and model.will_fire()
    }
}

// The harm: a plan or a warning for a laser that has been replaced or mended. Plans are for
// `driver.delays`.
spec fn ignores_leftovers(driver: Driver, model: ModelCard, history: SafetyHistory) -> Bool {
  not history.was_told_of_leftover
    and driver.stopped_after == history.stopped_after
    and (driver.stage is not :unstarted and not is_taken_over(driver, model)) == history.has_started
    and if history.has_only_leftovers {
      not is_taken_over(driver, model)
        and driver.delays == driver.rig.nominal_delays()
        and if history.has_started { model.reading is none } else { not model.will_fire() }
    }
}

spec fn is_safe(driver: Driver, model: ModelCard, history: SafetyHistory) -> Bool {
  // This proof doesn't tally runs. proofs/runs.stet does.
  model.tally.run is none
    and model.spare_run is none
    and turn_is_in_step(driver, model)
    and is_in_step(driver, model)
    and request_is_in_step(driver, model, history)
    and pauses_just_enough(driver.rig, model)
    and stays_stopped(model, history)
    and stops_in_time(model, history)
    and ignores_leftovers(driver, model, history)
}

fn note_stop(edit model: ModelCard, edit history: SafetyHistory) {
  history.has_stopped = true
  model.stopped_in = model.stopped_in else (model.ended + if model.is_playing { 1 } else { 0 })
}

// Another driver only loads a stopped card for a request, as this one is proved to.
fn note_request(edit history: SafetyHistory) {
  history.was_told_stopped = false
  history.has_stopped = false
}

// What the card has played is now unknown to the driver.
fn note_fresh_start(edit model: ModelCard, edit history: SafetyHistory) {
  model.spare_plan = none
  model.last_played = none
  history.has_started = false
  history.has_only_leftovers = false
}

fn take_step(edit driver: Driver, edit model: ModelCard, edit history: SafetyHistory, step: Step) {
  proved require is_safe(driver, model, history) and driver.log.run_count < 1 << 56
  proved require model.turn < 1 << 56
  claim driver.log.run_count <= (old driver).log.run_count + 1
    and model.turn <= (old model).turn + 1
  claim turn_is_in_step(driver, model)
  claim is_in_step(driver, model)
  claim request_is_in_step(driver, model, history)
  claim pauses_just_enough(driver.rig, model)
  claim stays_stopped(model, history)
  claim stops_in_time(model, history)
  claim ignores_leftovers(driver, model, history)
  claim model.tally.run is none and model.spare_run is none
  claim never panics

  match step {
    :request(request, count) => {
      if not history.has_started and not model.will_fire() { history.has_only_leftovers = true }
      plan = with Card = edit model {
        if count is some(n) { driver.record(request, n) } else { driver.request(request) }
      } catch _ {
        return
      }

      model.spare_plan = plan
      note_request(edit history)
      history.has_started = true
    }
    :poll => {
      answer = with Card = edit model { driver.poll() }
      if answer is :corrected(plan) { model.spare_plan = plan }
      if answer is :stopped {
        history.was_told_stopped = true
        history.stopped_after = model.ended
      }

      is_old = history.stopped_after is some(ended) and model.ended <= ended
      if answer is :sensor_fault(_)
          and (is_old or history.has_only_leftovers or not history.has_started) {
        history.was_told_of_leftover = true
      }
    }
    :take_pairs => _ = driver.take_pairs()
    :stop => {
      with Card = edit model { driver.stop() }
      note_stop(edit model, edit history)
    }
    :new_driver(rig) => {
      driver = Driver.new(rig)
      history.stopped_after = none
      note_fresh_start(edit model, edit history)
    }
    :takeover(takeover) => {
      take_over(edit model, takeover)
      if takeover is :stop {
        note_stop(edit model, edit history)
      } else {
        note_request(edit history)
      }

      note_fresh_start(edit model, edit history)
    }
    :others_poll => if (with Card = edit model { Card.status() }).is_idle {
      history.was_told_stopped = true
    }
    :sense(reading) => {
      model.reading = reading
      if history.has_started { history.has_only_leftovers = false }
    }
    :wait => model.pass_time()
  }
}

// The card may be in any state when the first driver takes it over.
pub fn any_steps_are_safe(rig: Rig, found: ModelCard, steps: [Step]) -> ProofOnly<Bool> {
  require found.turn <= max_ended
  claim result
  claim never panics

  var driver = Driver.new(rig), history = SafetyHistory {}
  var model = ModelCard {
    ..found,
    spare_plan: none,
    spare_run: none,
    last_played: none,
    stopped_in: none,
    tally: Tally {},
  }

  for step in steps {
    // It holds after every step, and not just the last.
    invariant is_safe(driver, model, history)

    take_step(edit driver, edit model, edit history, step)
  }

  proof_only(is_safe(driver, model, history))
}
