// Drives a timing card that fires two lasers and a camera, so that two flashes a few microseconds
// apart fall in different exposures. README.md has an example.

pub module

import ./card { Card, Length, Sample, Status }
import ./conflict
import ./loader { Loader }
import ./pairs { PairLog, Run }
import ./planner
import ./plans
import ./rig { Delays, Request, Rig }
import ./sensor
import ./stage { Stage }

pub type Plan = plans.Plan
pub type Shot = plans.Shot
pub type Pulse = plans.Pulse
pub type Tick = plans.Tick
pub type Conflict = conflict.Conflict
pub type Amount = conflict.Amount
pub type Limit = conflict.Limit
pub type SensorFault = sensor.SensorFault
pub type Pair = pairs.Pair
pub type PairCount = pairs.PairCount
pub type PairResult = pairs.PairResult

// Works out the triggers for a request, or why it's impossible, without touching a card.
pub fn preview(rig: Rig, request: Request) -> Plan fails Conflict {
  spec delays = Delays {
    first: rig.first_laser.shutter.delay,
    second: rig.second_laser.shutter.delay,
  }

  claim if succeeds { result.fulfills(rig, delays, request) }
  claim if fails Conflict(refusal) { planner.explains(refusal, rig, delays, request) }

  planner.plan_with_full_margin(rig, rig.nominal_delays(), request)
}

// A card may have several drivers. One takes it over by a stop or an accepted request, and the
// earlier one then acts as a new one does. To change the rig, make a new driver.
pub unique type Driver {
  pub readonly rig: Rig,

  // The shutters' delays, from the last reading that was followed, or else from the rig.
  pub readonly delays: Delays,

  // The last request that was accepted, or none after a stop. It's also none once a poll has found
  // that its run has at most one pair left to end, or any call that the card has been taken over.
  pub readonly wanted: Request? = none,

  internal readonly stage: Stage = :unstarted,

  // How many cycles had ended when a poll last said `stopped`.
  internal readonly stopped_after: Size? = none,

  internal readonly loader: Loader,
  internal readonly log: PairLog,
}
  claim every method { @rig == old @rig }
  claim (@wanted is not none) == (@stage is :in_force(_))

  // A driver that has started has had a turn. Until then, it has no record of any table.
  claim if @stage is :unstarted {
    @loader.armed is none and @loader.played is none and @log.has_only_entries()
  } else {
    @loader.turn is not none
  }

  // Only a poll says `stopped`.
  claim every method except [poll, answer_with_no_request] { @stopped_after == old @stopped_after }

  // The delays go back to the rig's after a takeover. Otherwise they only change when the sensor is
  // read. They become the rig's if the reading is left over, or else the reading if it makes sense.
  claim every method except [notice_takeover] {
    before = if has_found_takeover(old @loader.turn) { @rig.nominal_delays() } else { old @delays }
    if Card.read_sensor never called {
      @delays == before
    } else if has_found_leftover(old @stage, old @loader.turn) {
      @delays == @rig.nominal_delays()
    } else {
      has_followed_sensor(@rig, before, @delays)
    }
  }

  // The last plan that was loaded is the one for the request in force, with the delays of its time.
  claim if @wanted is some(request) {
    (@loader.armed else @loader.played) is some(plan)
      and plan.fulfills_within_a_tick(@rig, plan.delays, request)
      and planner.plan_at_most_a_tick_short(@rig, plan.delays, request) returns plan
  }

// The card has said that its turn isn't the one that this driver left it with.
spec fn has_found_takeover(turn: Int?) -> Bool {
  turn is some(own)
    and ((last Card.status returned status and status.turn != own)
      or (last Card.stop returned status and status.turn != own))
}

spec fn has_found_leftover(stage: Stage, turn: Int?) -> Bool {
  (stage is :unstarted or has_found_takeover(turn))
    and last Card.status returned status
    and status.is_idle
}

spec fn has_followed_sensor(rig: Rig, before: Delays, after: Delays) -> Bool {
  last Card.read_sensor returned answer
    and if answer.reading is some(reading) and sensor.is_believable(reading, rig) {
      reading.first == after.first and reading.second == after.second
    } else {
      after == before
    }
}

pub fn Driver.new(rig: Rig) -> Driver {
  claim result.rig == rig and result.delays == rig.nominal_delays() and result.wanted is none
  claim result.stage is :unstarted

  Driver { rig, delays: rig.nominal_delays(), loader: Loader.new(), log: PairLog.new() }
}

// If another driver has had a turn, the card isn't playing what this one's record says. So this one
// becomes a new driver, but for its log's entries, its run numbers and when it last said `stopped`.
fn Driver.notice_takeover(edit self, status: Status) {
  if not @loader.is_taken_over(status) { return }
  (log, stopped_after) = (@log.take_logged(), @stopped_after)
  self = Driver.new(@rig)
  @log = log
  @stopped_after = stopped_after
}

// Starts these flashes when the running cycle ends, in place of any request that's still waiting
// for that. A refusal leaves both the running sequence and a waiting request alone. If `preview`
// accepts it, but drift leaves no plan with the full margin, its plan may be up to a tick short.
pub fn Driver.request(edit self, request: Request) -> Plan fails Conflict uses card.Card {
  claim Driver.start.calls.size == 1 and Driver.start(request: request, count: none) called
  claim if succeeds {
    last Driver.start returned plan and result == plan
  } else {
    Driver.start failed _
  }

  claim never uses Card except [Driver.start]

  @start(request, count: none)
}

// Does what `request` does, but the card goes idle by itself after this many cycles. Polls log
// each of them as a pair.
pub fn Driver.record(edit self, request: Request, count: PairCount) -> Plan fails Conflict
    uses card.Card {
  claim Driver.start.calls.size == 1 and Driver.start(request: request, count: count) called
  claim if succeeds {
    last Driver.start returned plan and result == plan
  } else {
    Driver.start failed _
  }

  claim never uses Card except [Driver.start]

  @start(request, count)
}

fn Driver.start(edit self, request: Request, count: PairCount?) -> Plan fails Conflict {
  claim if fails {
    Card.disarm never called and Card.write_row never called and Card.arm never called
  }

  claim if fails {
    @log.run_count == (old @log).run_count and @log.entries == (old @log).entries
  }

  claim if fails and has_found_takeover(old @loader.turn) { @stage is :unstarted }
  claim if fails and not has_found_takeover(old @loader.turn) {
    @wanted == old @wanted and @stage == old @stage and @loader == old @loader and @log == old @log
  }

  claim if fails Conflict(refusal) { planner.explains(refusal, @rig, @delays, request) }
  claim if fails { planner.may_refuse_request(@rig, @delays, request) }
  claim if succeeds {
    Loader.load(rig: @rig, plan: result) returned _ and @wanted == request
  }

  claim if succeeds {
    result == planner.plan_short_only_if_previewed(@rig, @delays, request)
  }

  claim Card.read_sensor.calls.size == 1 and Loader.load.calls.size <= 1
  claim never uses Card except [Loader.load, Card.read_sensor, Card.status, Card.clear_sensor]

  // Only a leftover is cleared, and while the card is still idle, so no cycle's reading is lost.
  claim (Card.clear_sensor called)
    == (succeeds and has_found_leftover(old @stage, old @loader.turn))
  claim before Card.clear_sensor() { Loader.load never called }
  claim before Card.status() { Card.read_sensor called }

  // The card is asked last, so that if it's running, it was when the sensor was read.
  sample = Card.read_sensor()
  status = Card.status()
  @notice_takeover(status)

  // This swap has to correct drift too. If the sensor is at fault, `poll` will say so.
  _ = follow(@rig, sample, edit @delays)

  is_leftover = @finds_leftover(status)
  if is_leftover { @delays = @rig.nominal_delays() }

  plan = planner.plan_short_only_if_previewed(@rig, @delays, request)
  if is_leftover { Card.clear_sensor() }
  @stage = :in_force(load(edit @loader, edit @log, @rig, plan, :request(count), status))
  @wanted = request
  plan
}

// The card keeps its last reading for as long as it's idle. The next two functions keep such an old
// reading out in different ways, and neither can do the other's job.

// A driver that hasn't started may be for a laser that has been replaced, so it mustn't plan for an
// idle card's reading or report it. Its request clears the sensor, or its polls would follow that
// reading. This holds whether or not any poll has said `stopped`.
fn Driver.finds_leftover(self, status: Status) -> Bool { @stage is :unstarted and status.is_idle }

// A fault from before `stopped` may have been mended, so it isn't reported. Clearing the sensor
// won't do here. A restart plans for that reading if it's believable, and a driver that takes over
// a running card could clear a new reading by mistake.
fn Driver.is_from_before_stopped(self, sample: Sample) -> Bool {
  @stopped_after is some(ended) and sample.ended <= ended
}

// What a table is loaded for. A request with a count begins a run, and a correction may be of one.
type Purpose = request(PairCount?) | correction(Run?)

// Loads a plan and tells the log. Returns the run that its cycles are pairs of, if there is one.
fn load(
  edit loader: Loader,
  edit log: PairLog,
  rig: Rig,
  plan: Plan,
  purpose: Purpose,
  seen: Status,
) -> Run? {
  length: Length = match purpose {
    :request(none) | :correction(none) => :endless
    :request(some(count)) => :cycles(count)
    // A count wouldn't do here, since pairs go on ending while the table is loaded.
    :correction(some(run)) => :until(run.last_cycle())
  }

  swap = loader.load(rig, plan, length, seen)
  run: Run? = match purpose {
    :request(none) => none
    :request(some(count)) => log.begin_run(swap.first_cycle, count)
    :correction(same) => same
  }

  log.note_load(swap, run, plan)
  run
}

// Only `corrected` changes what the card will play.
pub type Poll =
  | stopped  // The card is idle, and will fire nothing until a request is accepted.
  | still_firing  // No request is in force, or a run is at its last pair. The card isn't idle yet.
  | swap_pending  // The card hasn't yet swapped to the last table that was loaded.
  | steady  // The running table is still the right one, or is within the request's tolerance.
  | corrected(Plan)  // A laser has drifted, and this plan plays the next cycle, if any.
  | cannot_correct(Conflict)  // The request is now impossible, even a tick short of the margin.
  | sensor_fault(SensorFault)  // The reading was ignored. This hides any other answer.

// Reads the light sensor, and loads a corrected table if a laser has drifted, unless the request's
// tolerance covers that. If no table keeps the full margin, the new one may be up to a tick short.
// Call it about once a cycle, or as often as you like.
pub fn Driver.poll(edit self) -> Poll uses card.Card {
  claim if result is :corrected(plan) {
    Loader.load(rig: @rig, plan: plan) returned _
  } else {
    Card.disarm never called and Card.write_row never called and Card.arm never called
  }

  claim Loader.load.calls.size <= 1

  // The harms: a correction, or a log, of a sequence that another driver has stopped or replaced.
  claim before Loader.load(_, _, _, _, seen) { old @loader.turn == seen.turn }
  claim if has_found_takeover(old @loader.turn) {
    @stage is :unstarted
      and @log.entries == (old @log).entries
      and result is :stopped | :still_firing
  }

  // Otherwise a poll only ends a run, and only when at most one of its pairs is left to end.
  claim if has_found_takeover(old @loader.turn) {
    @wanted is none
  } else if (old @stage).run() is some(run)
      and last Card.read_sensor returned sample
      and sample.ended >= run.first_cycle + run.count - 2 {
    @wanted is none
  } else {
    @wanted == old @wanted and @stage.run() == (old @stage).run()
  }

  claim if result is not :sensor_fault(_) {
    last Card.status returned status
      and (result is :stopped) == (@wanted is none and status.is_idle)
      and (result is :still_firing) == (@wanted is none and not status.is_idle)
      and (result is :swap_pending) == (@wanted is not none and status.is_armed)
  }

  // The harm: a bad reading that nobody hears of. Polls read the sensor until one has done so after
  // finding the stopped card idle, and a bad reading comes before any other answer, unless it's
  // from before a poll said `stopped`.
  claim Card.read_sensor.calls.size
    == if (old @stage).is_watching() and not has_found_takeover(old @loader.turn) { 1 } else { 0 }
  claim before Card.status() { Card.read_sensor never called }
  claim last Card.status returned status
    and @stage.is_watching()
      == (Card.read_sensor called and not (@wanted is none and status.is_idle))
  claim last Card.status returned status
    and @stopped_after == if result is :stopped { status.ended } else { old @stopped_after }
  claim every Card.read_sensor() returned answer {
    if old @stopped_after is some(ended) and answer.ended <= ended {
      result is not :sensor_fault(_)
    } else if answer.reading is some(reading) {
      if result is :sensor_fault(fault) {
        sensor.describes(fault, reading, @rig)
      } else {
        sensor.is_believable(reading, @rig)
      }
    } else {
      result is not :sensor_fault(_)
    }
  }

  // The harm: drift that's been seen, and is neither tolerated, corrected nor reported.
  claim if @wanted is some(request) {
    match result {
      :steady => @loader.armed is none
        and @loader.played is some(running)
        and (running.is_good_enough(@rig, @delays, request)
          or (planner.plan_at_most_a_tick_short(@rig, @delays, request) returns fresh
            and running.has_edges_of(fresh)))
      :corrected(plan) => plan == planner.plan_at_most_a_tick_short(@rig, @delays, request)
        and @loader.played is some(running)
        and not running.has_edges_of(plan)
      :cannot_correct(refusal) => planner.explains(refusal, @rig, @delays, request)
      :stopped | :still_firing | :swap_pending | :sensor_fault(_) => true
    }
  }

  // The harm: a load or an alarm for jitter that the researcher can live with.
  claim if @wanted is some(request) and result is :corrected(_) | :cannot_correct(_) {
    @loader.played is some(running) and not running.is_good_enough(@rig, @delays, request)
  }

  // The harms: an error that creeps up unnoticed, and a flash that leaves its frame while polls say
  // that all is well.
  claim if @wanted is some(request) and result is :steady {
    @loader.played is some(running)
      and running.is_spaced_within(@delays, request, max(request.tolerance, card.tick_nanos / 2))
      and running.keeps_margin(@rig, @delays, @rig.margin - card.tick_nanos)
  }

  // The harms: a frame that's lost for want of a tick, and margin that's given up needlessly.
  claim if @wanted is some(request) {
    match result {
      :corrected(plan) => plan.fulfills_within_a_tick(@rig, @delays, request)
      :cannot_correct(_) => plans.is_impossible_a_tick_short(@rig, @delays, request)
      else => true
    }
  }

  claim never uses Card except [Loader.load, Card.read_sensor, Card.status]

  // This comes first, so that if the card is idle, the reading is its last cycle's.
  status = @loader.status()
  @notice_takeover(status)
  if @stage.is_watching() and @watch_sensor(status) is some(fault) { return :sensor_fault(fault) }
  request = @wanted else return @answer_with_no_request(status)

  // If a waiting table were reloaded for each new reading, a slow bus could keep the card from ever
  // swapping.
  if status.is_armed { return :swap_pending }
  @correct_drift(request, status)
}

// Reads the sensor, and brings the log, the stage and the delays up to date with it. Returns the
// fault that the poll should report, if there is one.
fn Driver.watch_sensor(edit self, status: Status) -> SensorFault? {
  sample = Card.read_sensor()
  @log.note_sample(@rig, sample)
  @stage = @stage.after_reading(status, sample)
  if @stage is not :in_force(_) { @wanted = none }
  fault = try follow(@rig, sample, edit @delays)
  if @is_from_before_stopped(sample) { none } else { fault }
}

fn Driver.answer_with_no_request(edit self, status: Status) -> Poll {
  if not status.is_idle { return :still_firing }
  @stopped_after = status.ended
  :stopped
}

// Loads a table for the driver's delays, unless the running one will do.
fn Driver.correct_drift(edit self, request: Request, status: Status) -> Poll {
  proved require @wanted == request and @loader.armed is none

  // By the driver's claim, the panic can't be reached.
  prove @loader.played is not none
  running = @loader.played else panic("a request was accepted, but no plan was loaded")
  if @delays == running.delays { return :steady }
  if is_tolerated(@rig, Plan { ..running, delays: @delays }, request) { return :steady }

  plan = planner.plan_at_most_a_tick_short(@rig, @delays, request) catch refusal {
    return :cannot_correct(refusal)
  }

  if plan.first == running.first and plan.second == running.second { return :steady }
  _ = load(edit @loader, edit @log, @rig, plan, :correction(@stage.run()), status)
  :corrected(plan)
}

// The spacing alone won't do, since lasers that drift alike keep it as they leave their exposures.
fn is_tolerated(rig: Rig, measured: Plan, request: Request) -> Bool {
  request.tolerance > 0
    and (measured.spacing() - request.spacing).abs() <= request.tolerance
    and plans.is_framed(rig, measured, margin: max(rig.margin, 1))
}

// Takes the delays from the sensor, unless it's at fault.
fn follow(rig: Rig, sample: Sample, edit delays: Delays) -> SensorFault? {
  reading = try sample.reading
  delays = sensor.delays_from(reading, rig) catch fault { return fault }
  none
}

// Stops the card when the running cycle ends, with every line low, and no later call can put that
// off. It returns at once, and the lasers may fire until `poll` says `stopped`.
pub fn Driver.stop(edit self) uses card.Card {
  claim never uses Card except [Card.stop]
  claim Card.stop.calls.size == 1 and @wanted is none and @log.entries == (old @log).entries
  claim if has_found_takeover(old @loader.turn) { @stage is :unstarted }

  // A restart will need to know what last played.
  claim if not has_found_takeover(old @loader.turn) {
    @stage.is_watching() == (old @stage).is_watching()
      and last Card.stop returned status
      and @loader.played == (old @loader).last_played(status)
  }

  before = Card.stop()
  @notice_takeover(before)
  @loader.note_stop(before)
  @log.note_stop(before)
  @stage = @stage.after_stop()
  @wanted = none
}

// Gives the log's entries that haven't yet been taken, oldest first. When a poll returns, every
// pair that ended before it began has its entry.
pub fn Driver.take_pairs(edit self) -> List<Pair> uses nothing {
  claim result == (old @log).entries and @log.entries.is_empty()

  @log.take_entries()
}
