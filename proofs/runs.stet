// Proves the rules about runs, on proved.stet's model of the card.

part of proved

// A run, as the researcher knows it. No two have the same id, even if their drivers differ.
data Recording { id: Size, count: PairCount }

// Follows the cycles that really played. It knows nothing of lengths, or of the driver's record.
type Tally {
  run: Recording? = none,  // The one that the active table was loaded for.
  began_after: Ended = 0,  // How many cycles had ended when that run began.
  has_overrun: Bool = false,

  // How many runs were accepted before this driver was made.
  earlier_runs: Size = 0,
}

fn Tally.swap_to(edit self, run: Recording?, ended: Ended) {
  if run != @run { @began_after = ended }
  @run = run
}

fn Tally.count_until(edit self, cycle: Ended) {
  run = @run else return
  if cycle - @began_after > run.count { @has_overrun = true }
}

// What the researcher has asked for, whatever the driver's own record says.
type Diary {
  runs: Size = 0,  // How many have been accepted, by any driver.

  // The last of them, unless a stop or a plain request has been accepted since.
  unended_run: Recording? = none,
}

// The harms: a pair that the camera has no room for, and a measurement that's short of pairs.
spec fn keeps_count(model: ModelCard, diary: Diary) -> Bool {
  not model.tally.has_overrun
    and if diary.unended_run is some(run) and not model.will_fire() {
      model.tally.run == run and model.ended - model.tally.began_after == run.count
    }
}

// The card's number for the first cycle of the run that's playing, or else is armed.
spec fn first_cycle_of(run: Recording, model: ModelCard) -> Int {
  if model.tally.run == run { model.tally.began_after + 1 } else { model.ended + 2 }
}

spec fn last_cycle_of(run: Recording, model: ModelCard) -> Int {
  first_cycle_of(run, model) + run.count - 1
}

// The driver's record of a run is right.
spec fn is_record_of(record: pairs.Run, run: Recording, model: ModelCard) -> Bool {
  record.number == run.id - model.tally.earlier_runs
    and record.number >= 1
    and record.count == run.count
    and record.first_cycle == first_cycle_of(run, model)
}

// Each table on the card ends where its run should, and the driver knows where that is.
spec fn runs_are_in_step(driver: Driver, model: ModelCard, diary: Diary) -> Bool {
  tally = model.tally
  not tally.has_overrun
    and driver.run_count == diary.runs - tally.earlier_runs
    and (model.is_playing or not model.is_armed)
    and (if tally.run is some(run) {
      run.id <= diary.runs
        and tally.began_after <= model.ended <= last_cycle_of(run, model)
        and model.is_playing == (model.ended < last_cycle_of(run, model))
        and model.last_cycle == last_cycle_of(run, model)
    })
    and (if model.is_armed and model.spare_run is some(run) {
      run.id <= diary.runs
        and model.rows > 0
        and model.spare_last_cycle == last_cycle_of(run, model)
        and last_cycle_of(run, model) >= model.ended + 2
    })
    and (if diary.unended_run is some(run) {
      (if model.is_armed { model.spare_run } else { tally.run }) == run
    })
    and if driver.run is some(record) {
      diary.unended_run is some(run) and is_record_of(record, run, model)
    } else {
      driver.wanted is none or diary.unended_run is none
    }
}

// Says what the driver has just loaded. An idle card swaps to it at once.
fn ModelCard.label(edit self, plan: Plan?, run: Recording?) {
  @spare_plan = plan
  @spare_run = run
  if @is_armed and not @is_playing { @swap_banks() }
}

fn ask(
  edit driver: Driver,
  edit model: ModelCard,
  edit diary: Diary,
  request: Request,
  count: PairCount?,
) {
  proved require runs_are_in_step(driver, model, diary)
  claim runs_are_in_step(driver, model, diary)

  plan = with Card = edit model {
    if count is some(n) { driver.record(request, n) } else { driver.request(request) }
  } catch _ {
    return
  }

  if count is not none { diary.runs += 1 }
  diary.unended_run = count.map(n => Recording { id: diary.runs, count: n })
  model.label(plan, diary.unended_run)
}

fn poll(edit driver: Driver, edit model: ModelCard, edit diary: Diary) {
  proved require runs_are_in_step(driver, model, diary)
  claim runs_are_in_step(driver, model, diary)

  answer = with Card = edit model { driver.poll() }
  if answer is :corrected(plan) { model.label(plan, diary.unended_run) }
}

fn stop(edit driver: Driver, edit model: ModelCard, edit diary: Diary) {
  proved require runs_are_in_step(driver, model, diary)
  claim runs_are_in_step(driver, model, diary)

  with Card = edit model { driver.stop() }
  diary.unended_run = none
  model.label(none, none)
}

// The card may be in any state when the first driver takes it over.
pub fn every_recording_is_right(rig: Rig, found: ModelCard, steps: [Step]) -> ProofOnly<Bool> {
  claim result

  var driver = Driver.new(rig), model = ModelCard { ..found, tally: Tally {} }, diary = Diary {}
  model.label(none, none)
  for step in steps {
    // It holds after every step, and not just the last.
    invariant keeps_count(model, diary)
    invariant runs_are_in_step(driver, model, diary)

    match step {
      :request(request, count) => ask(edit driver, edit model, edit diary, request, count)
      :poll => poll(edit driver, edit model, edit diary)
      :take_pairs => _ = driver.take_pairs()
      :stop => stop(edit driver, edit model, edit diary)
      :new_driver(other) => {
        driver = Driver.new(other)
        model.tally.earlier_runs = diary.runs
      }
      :sense(reading) => model.reading = reading
      :wait => model.run()
    }
  }

  proof_only(keeps_count(model, diary))
}
