// Proves the rules about runs and their log, on the model of the card.

part of proved

// The history of runs and their entries.
type RunHistory {
  runs: Size = 0,  // How many have been accepted, by this driver or one that it replaced.

  // The last of them, unless a stop or a plain request has been accepted since.
  unended_run: AcceptedRun? = none,

  taken: Size = 0,  // How many entries have been taken from this driver.

  // A poll has returned with no entry for a pair that ended before it began.
  was_late: Bool = false,

  // What the first poll read, of those that read the sensor after the watched pair ended and before
  // another cycle did.
  first_sample: Sample? = none,
}

// The harms: a pair that the camera has no room for, and a measurement that's short of pairs.
spec fn keeps_count(model: ModelCard, history: RunHistory) -> Bool {
  not model.has_overrun()
    and if history.unended_run is some(run) and not model.will_fire() {
      model.tally.run == run and model.ended - model.tally.began_after == run.count
    }
}

// The harms: a pair that's missing, doubled or out of order, and one with another cycle's reading
// or table. The log's nth entry is of the nth pair that played, so no other cycle has one.
spec fn logs_truly(driver: Driver, model: ModelCard, history: RunHistory) -> Bool {
  history.taken + driver.log.entries.size <= model.pairs()
    and not history.was_late
    and if driver.log.entries.get(model.tally.watched - history.taken) is some(entry) {
      model.watched_pair() is some(pair)
        and entry.run == pair.run
        and entry.number == pair.number
        and if history.first_sample is some(sample) and sample.reading is some(reading) {
          pair.plan is some(plan) and pairs.is_result_of(entry.result, driver.rig, plan, reading)
        } else {
          entry.result is :unmeasured
        }
    }
}

// The terms that end in `in_step` say why those rules go on holding.

// The card's number for the first cycle of the run that's playing, or else is armed.
spec fn first_cycle_of(run: AcceptedRun, model: ModelCard) -> Int {
  if model.tally.run == run { model.tally.began_after + 1 } else { model.ended + 2 }
}

spec fn last_cycle_of(run: AcceptedRun, model: ModelCard) -> Int {
  first_cycle_of(run, model) + run.count - 1
}

// The driver's record of a run is right.
spec fn is_record_of(record: pairs.Run, run: AcceptedRun, model: ModelCard) -> Bool {
  record.number == run.id - model.tally.earlier_runs
    and model.is_ours(run)
    and record.count == run.count
    and record.first_cycle == first_cycle_of(run, model)
}

// Each table on the card ends where its run should, or sooner if that has been ended.
spec fn tables_are_in_step(driver: Driver, model: ModelCard, history: RunHistory) -> Bool {
  tally = model.tally
  not tally.has_overrun
    and driver.log.run_count == history.runs - tally.earlier_runs
    and tally.earlier_runs <= tally.lost_runs <= history.runs
    and turn_is_in_step(driver, model)
    and (model.is_playing or not model.is_armed)
    and (if tally.run is some(run) {
      run.id <= history.runs
        and model.last_cycle is some(last)
        and tally.began_after <= model.ended <= last <= last_cycle_of(run, model)
        and model.is_playing == (model.ended < last)
        and (history.unended_run != run or last == last_cycle_of(run, model))
    })
    and (if model.is_armed and model.spare_run is some(run) {
      run.id <= history.runs
        and model.rows > 0
        and model.spare_last_cycle == last_cycle_of(run, model)
        and last_cycle_of(run, model) >= model.ended + 2
    })
    and if history.unended_run is some(run) {
      (if model.is_armed { model.spare_run } else { tally.run }) == run
    }
}

// The driver knows where that is.
spec fn runs_are_in_step(driver: Driver, model: ModelCard, history: RunHistory) -> Bool {
  tables_are_in_step(driver, model, history)
    and not is_taken_over(driver, model)
    and if driver.stage.run() is some(record) {
      history.unended_run is some(run) and is_record_of(record, run, model)
    } else {
      driver.wanted is none or history.unended_run is none
    }
}

// The span is for this table.
spec fn is_span_of(span: Span, run: AcceptedRun?, plan: Plan?, model: ModelCard) -> Bool {
  run is some(known) and is_record_of(span.run, known, model) and span.plan == plan
}

// The log has the spans of the tables on the card.
spec fn spans_are_in_step(driver: Driver, model: ModelCard) -> Bool {
  log = driver.log
  active = if log.armed is some(armed) and not model.is_armed { armed.span } else { log.playing }
  (if model.is_playing and model.is_ours(model.tally.run) {
    driver.stage.is_watching()
      and active is some(span)
      and is_span_of(span, model.tally.run, model.last_played, model)
      and span.from <= model.ended + 1
      and model.last_cycle == span.to
  } else {
    if active is some(span) { span.to <= model.ended }
  })
    and if log.armed is some(armed) {
      (if armed.span is some(span) { span.from == armed.first_cycle })
        and if not model.is_armed {
          armed.first_cycle <= model.ended + 1
        } else {
          armed.first_cycle == model.ended + 2
            and if model.is_ours(model.spare_run) {
              driver.stage.is_watching()
                and armed.span is some(span)
                and is_span_of(span, model.spare_run, model.spare_plan, model)
                and model.spare_last_cycle == span.to
            } else {
              armed.span is none
            }
        }
    } else {
      if model.is_armed {
        not model.is_ours(model.spare_run) and not model.is_ours(model.tally.run)
      }
    }
}

spec fn size_until(span: Span?, cycle: Int) -> Int {
  known = span else return 0
  max(min(known.to, cycle) - known.from + 1, 0)
}

spec fn is_watched(span: Span, cycle: Int, model: ModelCard) -> Bool {
  model.watched_pair() is some(pair)
    and pair.run == span.run.number
    and pair.number == cycle - span.run.first_cycle + 1
    and pair.cycle == cycle
    and pair.plan == span.plan
}

// The pairs that have ended are those that were logged, and then those of each span in turn. These
// say how many there are up to the end of each part.
spec fn logged(driver: Driver, history: RunHistory) -> Int {
  history.taken + driver.log.entries.size
}

spec fn through_past(driver: Driver, history: RunHistory) -> Int {
  logged(driver, history) + pairs.total_size(driver.log.past)
}

spec fn through_playing(driver: Driver, model: ModelCard, history: RunHistory) -> Int {
  until = if driver.log.armed is some(armed) and not model.is_armed {
    armed.first_cycle - 1
  } else {
    model.ended
  }

  through_past(driver, history) + size_until(driver.log.playing, until)
}

spec fn armed_span(driver: Driver) -> Span? {
  if driver.log.armed is some(armed) { armed.span } else { none }
}

spec fn totals_are_in_step(driver: Driver, model: ModelCard, history: RunHistory) -> Bool {
  model.tally.swapped_after <= model.ended
    and model.pairs()
      == through_playing(driver, model, history) + size_until(armed_span(driver), model.ended)
    and (driver.stage.is_watching() or model.pairs() == logged(driver, history))
}

// The watched pair gets its entry from the first poll after it ends, and no poll reads it in time
// if that one didn't.
spec fn sample_is_in_step(driver: Driver, model: ModelCard, history: RunHistory) -> Bool {
  (model.tally.watched_pair is not none) == (model.tally.watched < model.tally.pairs)
    and (if model.tally.watched_pair is some(pair) { pair.cycle <= model.ended })
    and if model.tally.watched < logged(driver, history) {
      history.first_sample is not none
        or (model.watched_pair() is some(pair) and pair.cycle < model.ended)
    } else {
      history.first_sample is none
    }
}

// Until then, its place is in one of the spans.
spec fn past_is_in_step(driver: Driver, model: ModelCard, history: RunHistory) -> Bool {
  if logged(driver, history) <= model.tally.watched < through_past(driver, history) {
    pairs.place_at(driver.log.past, model.tally.watched - logged(driver, history)) is some(place)
      and is_watched(place.span, place.cycle, model)
  }
}

spec fn playing_is_in_step(driver: Driver, model: ModelCard, history: RunHistory) -> Bool {
  before = through_past(driver, history)
  if before <= model.tally.watched < through_playing(driver, model, history) {
    driver.log.playing is some(span)
      and is_watched(span, span.from + model.tally.watched - before, model)
  }
}

spec fn armed_is_in_step(driver: Driver, model: ModelCard, history: RunHistory) -> Bool {
  before = through_playing(driver, model, history)
  if before <= model.tally.watched < model.pairs() {
    armed_span(driver) is some(span)
      and is_watched(span, span.from + model.tally.watched - before, model)
  }
}

// After a takeover, the card has nothing of this driver's that's left to log.
spec fn takeover_is_in_step(driver: Driver, model: ModelCard, history: RunHistory) -> Bool {
  tables_are_in_step(driver, model, history)
    and model.tally.lost_runs == history.runs
    and model.tally.swapped_after <= model.ended
    and model.tally.pairs == logged(driver, history)
}

spec fn all_is_in_step(driver: Driver, model: ModelCard, history: RunHistory) -> Bool {
  if not logs_truly(driver, model, history) or not sample_is_in_step(driver, model, history) {
    return false
  }

  if is_taken_over(driver, model) { return takeover_is_in_step(driver, model, history) }
  runs_are_in_step(driver, model, history)
    and spans_are_in_step(driver, model)
    and totals_are_in_step(driver, model, history)
    and past_is_in_step(driver, model, history)
    and playing_is_in_step(driver, model, history)
    and armed_is_in_step(driver, model, history)
}

// Says what the driver has just loaded. An idle card swaps to it at once.
fn ModelCard.label(edit self, plan: Plan?, run: AcceptedRun?) {
  @spare_plan = plan
  @spare_run = run
  if @is_armed and not @is_playing { @swap_banks() }
}

fn call_request(
  edit driver: Driver,
  edit model: ModelCard,
  edit history: RunHistory,
  request: Request,
  count: PairCount?,
) {
  plan = with Card = edit model {
    if count is some(n) { driver.record(request, n) } else { driver.request(request) }
  } catch _ {
    return
  }

  if count is not none { history.runs += 1 }
  history.unended_run = count.map(n => AcceptedRun { id: history.runs, count: n })
  model.label(plan, history.unended_run)
}

fn call_poll(edit driver: Driver, edit model: ModelCard, edit history: RunHistory) {
  due = model.pairs()
  model.last_sample = none
  answer = with Card = edit model { driver.poll() }
  if answer is :corrected(plan) { model.label(plan, history.unended_run) }

  if history.taken + driver.log.entries.size < due { history.was_late = true }
  if history.first_sample is none
      and model.last_sample is some(sample)
      and model.watched_pair() is some(pair)
      and pair.cycle == sample.ended {
    history.first_sample = sample
  }
}

fn call_stop(edit driver: Driver, edit model: ModelCard, edit history: RunHistory) {
  with Card = edit model { driver.stop() }
  history.unended_run = none
  model.label(none, none)
}

// The first call after a takeover is proved apart from the others, which shortens their searches.
fn find_takeover(edit driver: Driver, edit model: ModelCard, edit history: RunHistory, step: Step) {
  proved require all_is_in_step(driver, model, history) and is_taken_over(driver, model)
  claim all_is_in_step(driver, model, history)

  match step {
    :request(request, count) => call_request(edit driver, edit model, edit history, request, count)
    :poll => call_poll(edit driver, edit model, edit history)
    :stop => call_stop(edit driver, edit model, edit history)
    else => {}
  }
}

fn ask(
  edit driver: Driver,
  edit model: ModelCard,
  edit history: RunHistory,
  request: Request,
  count: PairCount?,
) {
  proved require all_is_in_step(driver, model, history) and not is_taken_over(driver, model)
  claim runs_are_in_step(driver, model, history)
  claim spans_are_in_step(driver, model)
  claim totals_are_in_step(driver, model, history)
  claim sample_is_in_step(driver, model, history)
  claim past_is_in_step(driver, model, history)
  claim playing_is_in_step(driver, model, history)
  claim armed_is_in_step(driver, model, history)
  claim logs_truly(driver, model, history)

  call_request(edit driver, edit model, edit history, request, count)

  // Without this step, only the longer search finds the proof.
  prove if driver.log.playing is some(span)
      and model.tally.watched >= through_past(driver, history)
      and model.tally.watched < through_playing(driver, model, history) {
    model.watched_pair() is some(pair)
      and pair.cycle == span.from + model.tally.watched - through_past(driver, history)
  }
}

fn poll(edit driver: Driver, edit model: ModelCard, edit history: RunHistory) {
  proved require all_is_in_step(driver, model, history) and not is_taken_over(driver, model)
  claim runs_are_in_step(driver, model, history)
  claim spans_are_in_step(driver, model)
  claim totals_are_in_step(driver, model, history)
  claim sample_is_in_step(driver, model, history)
  claim past_is_in_step(driver, model, history)
  claim playing_is_in_step(driver, model, history)
  claim armed_is_in_step(driver, model, history)
  claim logs_truly(driver, model, history)

  call_poll(edit driver, edit model, edit history)

  // The log's rule follows from these, which shorten the search.
  prove totals_are_in_step(driver, model, history)
  prove if driver.log.entries.get(model.tally.watched - history.taken) is some(entry) {
    model.watched_pair() is some(pair) and entry.run == pair.run and entry.number == pair.number
  }

  prove if driver.log.entries.get(model.tally.watched - history.taken) is some(entry)
      and not (history.first_sample is some(sample) and sample.reading is not none) {
    entry.result is :unmeasured
  }
}

fn stop(edit driver: Driver, edit model: ModelCard, edit history: RunHistory) {
  proved require all_is_in_step(driver, model, history) and not is_taken_over(driver, model)
  claim runs_are_in_step(driver, model, history)
  claim spans_are_in_step(driver, model)
  claim totals_are_in_step(driver, model, history)
  claim sample_is_in_step(driver, model, history)
  claim past_is_in_step(driver, model, history)
  claim playing_is_in_step(driver, model, history)
  claim armed_is_in_step(driver, model, history)
  claim logs_truly(driver, model, history)

  call_stop(edit driver, edit model, edit history)
}

// The pairs that the driver hasn't logged are lost, and its later ones follow on from the rest.
fn lose_card(driver: Driver, edit model: ModelCard, edit history: RunHistory, takeover: Takeover) {
  proved require all_is_in_step(driver, model, history)
  claim all_is_in_step(driver, model, history)

  take_over(edit model, takeover)
  history.unended_run = none
  model.label(none, none)

  kept = history.taken + driver.log.entries.size
  is_kept = model.tally.watched < kept
  model.tally = Tally {
    ..model.tally,
    lost_runs: history.runs,
    pairs: kept,
    watched_pair: if is_kept { model.watched_pair() } else { none },
  }
}

// The card may be in any state when the first driver takes it over.
pub fn any_steps_keep_runs_right(
  rig: Rig,
  found: ModelCard,
  steps: [Step],
  watched: Size,
) -> ProofOnly<Bool> {
  claim result

  var driver = Driver.new(rig)
  var model = ModelCard { ..found, tally: Tally { watched } }
  var history = RunHistory {}
  model.label(none, none)
  for step in steps {
    // It holds after every step, and not just the last.
    invariant keeps_count(model, history)
    invariant all_is_in_step(driver, model, history)

    match step {
      :request(_, _) | :poll | :stop if is_taken_over(driver, model) =>
        find_takeover(edit driver, edit model, edit history, step)
      :request(request, count) => ask(edit driver, edit model, edit history, request, count)
      :poll => poll(edit driver, edit model, edit history)
      :take_pairs => history.taken += driver.take_pairs().size
      :stop => stop(edit driver, edit model, edit history)
      :new_driver(other) => {
        driver = Driver.new(other)
        model.tally = Tally {
          ..model.tally,
          earlier_runs: history.runs,
          lost_runs: history.runs,
          pairs: 0,
          watched_pair: none,
        }

        history.taken = 0
        history.first_sample = none
      }
      :sense(reading) => model.reading = reading
      :takeover(takeover) => lose_card(driver, edit model, edit history, takeover)
      :others_poll | :wait => model.pass_time()
    }
  }

  proof_only(keeps_count(model, history) and logs_truly(driver, model, history))
}
