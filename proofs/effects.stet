// What a request or a poll does to the card, the driver's stage and its log, for proofs/runs.stet.
// Only these claims need the driver's code, and only that file needs the pairs. Proving both at
// once takes several times as long.

part of proved

// The card has played on, with no swap but the one that was armed.
spec fn has_played_on(before: ModelCard, after: ModelCard) -> Bool {
  if after.active == before.active {
    return after.tally == before.tally
      and after.last_played == before.last_played
      and after.last_cycle == before.last_cycle
      and has_advanced(after, before.ended, before.is_playing)
  }

  ended = before.ended + 1
  before.is_armed
    and ended <= max_ended
    and before.tally.after_swap(ended, before.last_played, before.spare_run) returns _
    and after.tally == before.tally.after_swap(ended, before.last_played, before.spare_run)
    and after.last_played == (if before.rows > 0 { before.spare_plan } else { before.last_played })
    and after.last_cycle == before.spare_last_cycle
    and has_advanced(after, ended, before.rows > 0)
}

// The active table has played on since this many cycles had ended, but not beyond its last.
spec fn has_advanced(model: ModelCard, ended: Int, was_playing: Bool) -> Bool {
  if not was_playing { return not model.is_playing and model.ended == ended }
  ended <= model.ended
    and if model.last_cycle is some(last) and ended < last {
      model.ended <= last and model.is_playing == (model.ended < last)
    } else {
      model.is_playing
    }
}

// A swap that was armed has either happened or is still waiting.
spec fn has_loaded_nothing(before: ModelCard, after: ModelCard) -> Bool {
  after.is_armed == (before.is_armed and after.active == before.active)
    and (not after.is_armed or after.ended == before.ended)
    and after.rows == before.rows
    and after.spare_last_cycle == before.spare_last_cycle
    and after.spare_plan == before.spare_plan
    and after.spare_run == before.spare_run
}

// The card is armed with a table that ends where this run does, unless that has come too late.
spec fn has_loaded(model: ModelCard, run: Run?) -> Bool {
  if run is some(known) and known.last_cycle() < model.next_swap() { return not model.is_armed }
  model.is_armed and model.rows > 0 and model.spare_last_cycle == run?.last_cycle()
}

// The driver's log, once it has noticed any takeover and logged any sample.
fn log_before_load(driver: Driver, model: ModelCard, sample: Sample?) -> PairLog {
  var log = copy driver.log
  if is_taken_over(driver, model) { log = log.take_logged() }
  if sample is some(seen) { log.note_sample(driver.rig, seen) }
  log
}

spec fn stage_before_load(driver: Driver, model: ModelCard) -> Stage {
  if is_taken_over(driver, model) { :unstarted } else { driver.stage }
}

// The log has been told of a load. `was` and `model` are the card before and after the call.
spec fn has_noted_load(
  before: PairLog,
  after: PairLog,
  was: ModelCard,
  model: ModelCard,
  run: Run?,
  plan: Plan,
) -> Bool {
  is_canceled = was.is_armed and was.active == model.active
  after.entries == before.entries
    and (if before.armed is some(armed) and not is_canceled {
      left = if before.playing is some(span) { [span.until(armed.first_cycle - 1)] } else { [] }
      after.playing == armed.span and after.past == before.past + left
    } else {
      after.playing == before.playing and after.past == before.past
    })
    and if not model.is_armed {
      after.armed is none
    } else {
      after.armed is some(armed)
        and armed.first_cycle == model.next_swap()
        and if run is some(known) {
          armed.span is some(span)
            and span.run == known
            and span.plan == plan
            and span.from == armed.first_cycle
            and span.to == known.last_cycle()
        } else {
          armed.span is none
        }
    }
}

// `earlier` and `was` are the driver and the card before the call. A refusal has no plan.
spec fn is_effect_of_request(
  earlier: Driver,
  was: ModelCard,
  driver: Driver,
  model: ModelCard,
  count: PairCount?,
  answer: Plan?,
) -> Bool {
  log_before_load(earlier, was, none) returns _
    and has_played_on(was, model)
    and driver.rig == earlier.rig
    and (driver.loader.turn is none or driver.loader.turn == model.turn)
    and {
      log = log_before_load(earlier, was, none)
      if answer is some(plan) {
        driver.stage is :in_force(run)
          and has_loaded(model, run)
          and has_noted_load(log, driver.log, was, model, run, plan)
          and if count is some(n) {
            run is some(begun)
              and driver.log.run_count == log.run_count + 1
              and begun.number == driver.log.run_count
              and begun.first_cycle == model.next_swap()
              and begun.count == n
          } else {
            run is none and driver.log.run_count == log.run_count
          }
      } else {
        has_loaded_nothing(was, model)
          and driver.log == log
          and driver.stage == stage_before_load(earlier, was)
      }
    }
}

fn call_request(
  edit driver: Driver,
  edit model: ModelCard,
  request: Request,
  count: PairCount?,
) -> Plan? {
  proved require model.is_playing or not model.is_armed
  claim is_effect_of_request(old driver, old model, driver, model, count, result)

  with Card = edit model {
    if count is some(n) { driver.record(request, n) } else { driver.request(request) }
  } catch _ {
    return none
  }
}

spec fn is_effect_of_poll(
  earlier: Driver,
  was: ModelCard,
  driver: Driver,
  model: ModelCard,
  answer: Poll,
) -> Bool {
  stage = stage_before_load(earlier, was)
  log_before_load(earlier, was, model.last_sample) returns _
    and has_played_on(was, model)
    and driver.rig == earlier.rig
    and (driver.loader.turn is none or driver.loader.turn == model.turn)
    and (model.last_sample is not none) == stage.is_watching()
    and {
      log = log_before_load(earlier, was, model.last_sample)
      if answer is :corrected(plan) {
        // The card had made any swap before the sensor was read.
        model.last_sample is some(sample)
          and (not was.is_armed or (was.active != model.active and was.ended < sample.ended))
          and was.ended <= sample.ended <= model.ended
          and stage.stays_in_force(sample)
          and driver.stage == stage
          and has_loaded(model, stage.run())
          and has_noted_load(log, driver.log, was, model, stage.run(), plan)
          and driver.log.run_count == log.run_count
      } else {
        has_loaded_nothing(was, model)
          and driver.log == log
          and if model.last_sample is some(sample) {
            sample.ended == model.ended
              and if stage.stays_in_force(sample) {
                driver.stage == stage
              } else {
                driver.stage is :ending or (driver.stage is :ended and not model.will_fire())
              }
          } else {
            driver.stage == stage
          }
      }
    }
}

fn call_poll(edit driver: Driver, edit model: ModelCard) -> Poll {
  proved require model.is_playing or not model.is_armed
  claim is_effect_of_poll(old driver, old model, driver, model, result)

  model.last_sample = none
  with Card = edit model { driver.poll() }
}
