// Proves the rules about runs and their log, on the model of the card.

part of proved

// The history of runs and their entries.
type RunHistory {
  runs: Size = 0,  // How many have been accepted, by this driver or one that it replaced.

  // The last of them, unless a stop or a plain request has been accepted since.
  unended_run: AcceptedRun? = none,

  taken: Size = 0,  // How many entries have been taken from this driver.

  // A poll has returned with no entry for a pair that ended before it began.
  was_late: Bool = false,

  // What the first poll read, of those that read the sensor after the watched pair ended and before
  // another cycle did.
  first_sample: Sample? = none,
}

// The harms: a pair that the camera has no room for, and a measurement that's short of pairs.
spec fn keeps_count(model: ModelCard, history: RunHistory) -> Bool {
  not model.tally.has_overrun_by(model.ended)
    and if history.unended_run is some(run) and not model.will_fire() {
      model.tally.run == run and model.ended - model.tally.began_after == run.count
    }
}

// The harms: a pair that's missing, doubled or out of order, and one with another cycle's reading
// or table. The log's nth entry is of the nth pair that played, so no other cycle has one.
spec fn logs_truly(driver: Driver, model: ModelCard, history: RunHistory) -> Bool {
  history.taken + driver.log.entries.size <= model.pairs()
    and not history.was_late
    and if driver.log.entries.get(model.tally.watched - history.taken) is some(entry) {
      model.watched_pair() is some(pair)
        and entry.run == pair.run
        and entry.number == pair.number
        and if history.first_sample is some(sample) and sample.reading is some(reading) {
          pair.plan is some(plan) and pairs.is_result_of(entry.result, driver.rig, plan, reading)
        } else {
          entry.result is :unmeasured
        }
    }
}

// The terms that end in `in_step` say why those rules go on holding.

// The card's number for the first cycle of the run that's playing, or else is armed.
spec fn first_cycle_of(run: AcceptedRun, model: ModelCard) -> Int {
  if model.tally.run == run { model.tally.began_after + 1 } else { model.ended + 2 }
}

spec fn last_cycle_of(run: AcceptedRun, model: ModelCard) -> Int {
  first_cycle_of(run, model) + run.count - 1
}

// The driver's record of a run is right.
spec fn is_record_of(record: pairs.Run, run: AcceptedRun, model: ModelCard) -> Bool {
  record.number == run.id - model.tally.earlier_runs
    and model.tally.is_ours(run)
    and record.count == run.count
    and record.first_cycle == first_cycle_of(run, model)
}

// Each table on the card ends where its run should, or sooner if that has been ended.
spec fn tables_are_in_step(driver: Driver, model: ModelCard, history: RunHistory) -> Bool {
  tally = model.tally
  not tally.has_overrun
    and driver.log.run_count == history.runs - tally.earlier_runs
    and tally.earlier_runs <= tally.lost_runs <= history.runs
    and turn_is_in_step(driver, model)
    and (model.is_playing or not model.is_armed)
    and (if tally.run is some(run) {
      run.id <= history.runs
        and model.last_cycle is some(last)
        and tally.began_after <= model.ended <= last <= last_cycle_of(run, model)
        and model.is_playing == (model.ended < last)
        and (history.unended_run != run or last == last_cycle_of(run, model))
    })
    and (if model.is_armed and model.spare_run is some(run) {
      run.id <= history.runs
        and model.rows > 0
        and model.spare_last_cycle == last_cycle_of(run, model)
        and last_cycle_of(run, model) >= model.ended + 2
    })
    and if history.unended_run is some(run) {
      (if model.is_armed { model.spare_run } else { tally.run }) == run
    }
}

// The driver knows where that is.
spec fn runs_are_in_step(driver: Driver, model: ModelCard, history: RunHistory) -> Bool {
  tables_are_in_step(driver, model, history)
    and not is_taken_over(driver, model)
    and if driver.stage.run() is some(record) {
      history.unended_run is some(run) and is_record_of(record, run, model)
    } else {
      driver.wanted is none or history.unended_run is none
    }
}

// The span is for this table.
spec fn is_span_of(span: Span, run: AcceptedRun?, plan: Plan?, model: ModelCard) -> Bool {
  run is some(known) and is_record_of(span.run, known, model) and span.plan == plan
}

// The log has the spans of the tables on the card.
spec fn spans_are_in_step(driver: Driver, model: ModelCard) -> Bool {
  log = driver.log
  active = if log.armed is some(armed) and not model.is_armed { armed.span } else { log.playing }
  (if model.is_playing and model.tally.is_ours(model.tally.run) {
    driver.stage.is_watching()
      and active is some(span)
      and is_span_of(span, model.tally.run, model.last_played, model)
      and span.from <= model.ended + 1
      and model.last_cycle == span.to
  } else {
    if active is some(span) { span.to <= model.ended }
  })
    and if log.armed is some(armed) {
      (if armed.span is some(span) { span.from == armed.first_cycle })
        and if not model.is_armed {
          armed.first_cycle <= model.ended + 1
        } else {
          armed.first_cycle == model.ended + 2
            and if model.tally.is_ours(model.spare_run) {
              driver.stage.is_watching()
                and armed.span is some(span)
                and is_span_of(span, model.spare_run, model.spare_plan, model)
                and model.spare_last_cycle == span.to
            } else {
              armed.span is none
            }
        }
    } else {
      if model.is_armed {
        not model.tally.is_ours(model.spare_run) and not model.tally.is_ours(model.tally.run)
      }
    }
}

spec fn size_until(span: Span?, cycle: Int) -> Int {
  known = span else return 0
  max(min(known.to, cycle) - known.from + 1, 0)
}

spec fn is_watched(span: Span, cycle: Int, model: ModelCard) -> Bool {
  model.watched_pair() is some(pair)
    and pair.run == span.run.number
    and pair.number == cycle - span.run.first_cycle + 1
    and pair.cycle == cycle
    and pair.plan == span.plan
}

// The pairs that have ended are those that were logged, and then those of each span in turn. These
// say how many there are up to the end of each part.
spec fn logged(driver: Driver, history: RunHistory) -> Int {
  history.taken + driver.log.entries.size
}

spec fn through_past(driver: Driver, history: RunHistory) -> Int {
  logged(driver, history) + pairs.total_size(driver.log.past)
}

spec fn through_playing(driver: Driver, model: ModelCard, history: RunHistory) -> Int {
  until = if driver.log.armed is some(armed) and not model.is_armed {
    armed.first_cycle - 1
  } else {
    model.ended
  }

  through_past(driver, history) + size_until(driver.log.playing, until)
}

spec fn armed_span(driver: Driver) -> Span? {
  if driver.log.armed is some(armed) { armed.span } else { none }
}

spec fn totals_are_in_step(driver: Driver, model: ModelCard, history: RunHistory) -> Bool {
  model.tally.swapped_after <= model.ended
    and model.pairs()
      == through_playing(driver, model, history) + size_until(armed_span(driver), model.ended)
    and (driver.stage.is_watching() or model.pairs() == logged(driver, history))
}

// The watched pair gets its entry from the first poll after it ends, and no poll reads it in time
// if that one didn't.
spec fn sample_is_in_step(driver: Driver, model: ModelCard, history: RunHistory) -> Bool {
  (model.tally.watched_pair is not none) == (model.tally.watched < model.tally.pairs)
    and (if model.tally.watched_pair is some(pair) { pair.cycle <= model.ended })
    and if model.tally.watched < logged(driver, history) {
      history.first_sample is not none
        or (model.watched_pair() is some(pair) and pair.cycle < model.ended)
    } else {
      history.first_sample is none
    }
}

// Until then, its place is in one of the spans.
spec fn past_is_in_step(driver: Driver, model: ModelCard, history: RunHistory) -> Bool {
  if logged(driver, history) <= model.tally.watched < through_past(driver, history) {
    pairs.place_at(driver.log.past, model.tally.watched - logged(driver, history)) is some(place)
      and is_watched(place.span, place.cycle, model)
  }
}

spec fn playing_is_in_step(driver: Driver, model: ModelCard, history: RunHistory) -> Bool {
  before = through_past(driver, history)
  if before <= model.tally.watched < through_playing(driver, model, history) {
    driver.log.playing is some(span)
      and is_watched(span, span.from + model.tally.watched - before, model)
  }
}

spec fn armed_is_in_step(driver: Driver, model: ModelCard, history: RunHistory) -> Bool {
  before = through_playing(driver, model, history)
  if before <= model.tally.watched < model.pairs() {
    armed_span(driver) is some(span)
      and is_watched(span, span.from + model.tally.watched - before, model)
  }
}

// After a takeover, the card has nothing of this driver's that's left to log.
spec fn takeover_is_in_step(driver: Driver, model: ModelCard, history: RunHistory) -> Bool {
  tables_are_in_step(driver, model, history)
    and model.tally.lost_runs == history.runs
    and model.tally.swapped_after <= model.ended
    and model.tally.pairs == logged(driver, history)
}

spec fn all_is_in_step(driver: Driver, model: ModelCard, history: RunHistory) -> Bool {
  if not logs_truly(driver, model, history) or not sample_is_in_step(driver, model, history) {
    return false
  }

  if is_taken_over(driver, model) { return takeover_is_in_step(driver, model, history) }
  runs_are_in_step(driver, model, history)
    and spans_are_in_step(driver, model)
    and totals_are_in_step(driver, model, history)
    and past_is_in_step(driver, model, history)
    and playing_is_in_step(driver, model, history)
    and armed_is_in_step(driver, model, history)
}

// Says what the driver has just loaded. An idle card swaps to it at once.
fn ModelCard.label(edit self, plan: Plan?, run: AcceptedRun?) {
  @spare_plan = plan
  @spare_run = run
  if @is_armed and not @is_playing { @swap_banks() }
}

// This and `note_poll` come just after the call. `earlier` and `was` are from just before it.
fn note_answer(
  driver: Driver,
  edit model: ModelCard,
  edit history: RunHistory,
  count: PairCount?,
  answer: Plan?,
  earlier: ProofOnly<Driver>,
  was: ProofOnly<ModelCard>,
) {
  proved require all_is_in_step(earlier, was, history)
  proved require is_effect_of_request(earlier, was, driver, model, count, answer)
  claim all_is_in_step(driver, model, history)

  plan = answer else return
  if count is not none { history.runs += 1 }
  history.unended_run = count.map(n => AcceptedRun { id: history.runs, count: n })
  model.label(plan, history.unended_run)
}

// `due` is how many pairs had ended when the poll began.
fn note_poll(
  driver: Driver,
  edit model: ModelCard,
  edit history: RunHistory,
  due: Int,
  answer: Poll,
  earlier: ProofOnly<Driver>,
  was: ProofOnly<ModelCard>,
) {
  proved require all_is_in_step(earlier, was, history) and due == was.pairs()
  proved require is_effect_of_poll(earlier, was, driver, model, answer)
  claim all_is_in_step(driver, model, history)

  if answer is :corrected(plan) { model.label(plan, history.unended_run) }
  if history.taken + driver.log.entries.size < due { history.was_late = true }
  if history.first_sample is none
      and model.last_sample is some(sample)
      and model.watched_pair() is some(pair)
      and pair.cycle == sample.ended {
    history.first_sample = sample
  }
}

// A stop makes only one call to the card, so it's quick to prove in one go.
fn call_stop(edit driver: Driver, edit model: ModelCard, edit history: RunHistory) {
  proved require all_is_in_step(driver, model, history)
  claim all_is_in_step(driver, model, history)

  with Card = edit model { driver.stop() }
  history.unended_run = none
  model.label(none, none)
}

// The pairs that the driver hasn't logged are lost, and its later ones follow on from the rest.
fn lose_card(driver: Driver, edit model: ModelCard, edit history: RunHistory, takeover: Takeover) {
  proved require all_is_in_step(driver, model, history)
  claim all_is_in_step(driver, model, history)

  take_over(edit model, takeover)
  history.unended_run = none
  model.label(none, none)

  kept = history.taken + driver.log.entries.size
  is_kept = model.tally.watched < kept
  model.tally = Tally {
    ..model.tally,
    lost_runs: history.runs,
    pairs: kept,
    watched_pair: if is_kept { model.watched_pair() } else { none },
  }
}

// The card may be in any state when the first driver takes it over.
pub fn any_steps_keep_runs_right(
  rig: Rig,
  found: ModelCard,
  steps: [Step],
  watched: Size,
) -> ProofOnly<Bool> {
  claim result

  var driver = Driver.new(rig)
  var model = ModelCard { ..found, tally: Tally { watched } }
  var history = RunHistory {}
  model.label(none, none)
  for step in steps {
    // It holds after every step, and not just the last.
    invariant keeps_count(model, history)
    invariant all_is_in_step(driver, model, history)

    spec earlier = driver
    spec was = model
    match step {
      :request(request, count) => {
        answer = call_request(edit driver, edit model, request, count)
        note_answer(
          driver,
          edit model,
          edit history,
          count,
          answer,
          proof_only(earlier),
          proof_only(was),
        )
      }
      :poll => {
        due = model.pairs()
        answer = call_poll(edit driver, edit model)
        note_poll(
          driver,
          edit model,
          edit history,
          due,
          answer,
          proof_only(earlier),
          proof_only(was),
        )
      }
      :take_pairs => history.taken += driver.take_pairs().size
      :stop => call_stop(edit driver, edit model, edit history)
      :new_driver(other) => {
        driver = Driver.new(other)
        model.tally = Tally {
          ..model.tally,
          earlier_runs: history.runs,
          lost_runs: history.runs,
          pairs: 0,
          watched_pair: none,
        }

        history.taken = 0
        history.first_sample = none
      }
      :sense(reading) => model.reading = reading
      :takeover(takeover) => lose_card(driver, edit model, edit history, takeover)
      :others_poll | :wait => model.pass_time()
    }
  }

  proof_only(keeps_count(model, history) and logs_truly(driver, model, history))
}
