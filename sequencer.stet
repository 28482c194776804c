// Drives a timing card that fires two lasers and a camera, so that two flashes a few microseconds
// apart fall in different exposures. README.md has an example.

pub module

import ./card { Card, Length, Sample, Status }
import ./conflict
import ./loader { Loader }
import ./pairs { PairLog, Run }
import ./planner
import ./plans
import ./rig { Delays, Request, Rig }
import ./sensor
import ./stage { Stage }

part specs/sequencer

pub type Plan = plans.Plan
pub type Shot = plans.Shot
pub type Pulse = plans.Pulse
pub type Tick = plans.Tick
pub type Conflict = conflict.Conflict
pub type Amount = conflict.Amount
pub type Limit = conflict.Limit
pub type SensorFault = sensor.SensorFault
pub type Pair = pairs.Pair
pub type PairCount = pairs.PairCount
pub type PairResult = pairs.PairResult

// Works out the triggers for a request, or why it's impossible, without touching a card.
pub fn preview(rig: Rig, request: Request) -> Plan fails Conflict {
  spec delays = Delays {
    first: rig.first_laser.shutter.delay,
    second: rig.second_laser.shutter.delay,
  }

  claim if succeeds { result.fulfills(rig, delays, request) }
  claim if fails Conflict(refusal) { planner.explains(refusal, rig, delays, request) }

  planner.plan_with_full_margin(rig, rig.nominal_delays(), request)
}

// A card may have several drivers. One takes it over by a stop or an accepted request, and the
// earlier one then acts as a new one does. To change the rig, make a new driver.
pub unique type Driver {
  pub readonly rig: Rig,

  // The shutters' delays, from the last reading that was followed, or else from the rig.
  pub readonly delays: Delays,

  // The last request that was accepted, or none after a stop. It's also none once a poll has found
  // that its run has at most one pair left to end, or any call that the card has been taken over.
  pub readonly wanted: Request? = none,

  // Where the driver is in its life. `wanted` goes with `in_force`, but is apart for users to read.
  internal readonly stage: Stage = :unstarted,

  // How many cycles had ended when a poll last said `stopped`.
  internal readonly stopped_after: Size? = none,

  internal readonly loader: Loader,
  internal readonly log: PairLog,
}
  claim every method { @rig == old @rig }
  claim (@wanted is not none) == (@stage is :in_force(_))

  // A driver that has started has had a turn. Until then, it has no record of any table.
  claim if @stage is :unstarted {
    @loader.armed is none and @loader.played is none and @log.has_only_entries()
  } else {
    @loader.turn is not none
  }

  // Only a poll says `stopped`.
  claim every method except [poll, answer_with_no_request] { @stopped_after == old @stopped_after }

  // The delays go back to the rig's after a takeover. Otherwise they only change when the sensor is
  // read. They become the rig's if the reading is left over, or else the reading if it makes sense.
  claim every method except [notice_takeover] {
    before = if has_found_takeover(old @loader.turn) { @rig.nominal_delays() } else { old @delays }
    if Card.read_sensor never called {
      @delays == before
    } else if has_found_leftover(old @stage, old @loader.turn) {
      @delays == @rig.nominal_delays()
    } else {
      has_followed_sensor(@rig, before, @delays)
    }
  }

  // The last plan that was loaded is the one for the request in force, with the delays of its time.
  claim if @wanted is some(request) {
    (@loader.armed else @loader.played) is some(plan)
      and plan.fulfills_within_a_tick(@rig, plan.delays, request)
      and planner.plan_at_most_a_tick_short(@rig, plan.delays, request) returns plan
  }

pub fn Driver.new(rig: Rig) -> Driver {
  claim result.rig == rig and result.delays == rig.nominal_delays() and result.wanted is none
  claim result.stage is :unstarted

  Driver { rig, delays: rig.nominal_delays(), loader: Loader.new(), log: PairLog.new() }
}

// If another driver has had a turn, the card isn't playing what this one's record says. So this one
// becomes a new driver, but for its log's entries, its run numbers and when it last said `stopped`.
fn Driver.notice_takeover(edit self, status: Status) {
  if not @loader.is_taken_over(status) { return }
  (log, stopped_after) = (@log.take_logged(), @stopped_after)
  self = Driver.new(@rig)
  @log = log
  @stopped_after = stopped_after
}

// Starts these flashes when the running cycle ends, in place of any request that's still waiting
// for that. A refusal leaves both the running sequence and a waiting request alone. If `preview`
// accepts it, but drift leaves no plan with the full margin, its plan may be up to a tick short.
pub fn Driver.request(edit self, request: Request) -> Plan fails Conflict uses card.Card {
  claim Driver.start.calls.size == 1 and Driver.start(request: request, count: none) called
  claim if succeeds {
    last Driver.start returned plan and result == plan
  } else {
    Driver.start failed _
  }

  claim never uses Card except [Driver.start]

  @start(request, count: none)
}

// Does what `request` does, but the card goes idle by itself after this many cycles. Polls log
// each of them as a pair.
pub fn Driver.record(edit self, request: Request, count: PairCount) -> Plan fails Conflict
    uses card.Card {
  claim Driver.start.calls.size == 1 and Driver.start(request: request, count: count) called
  claim if succeeds {
    last Driver.start returned plan and result == plan
  } else {
    Driver.start failed _
  }

  claim never uses Card except [Driver.start]

  @start(request, count)
}

fn Driver.start(edit self, request: Request, count: PairCount?) -> Plan fails Conflict {
  claim if fails {
    Card.disarm never called and Card.write_row never called and Card.arm never called
  }

  claim if fails {
    @log.run_count == (old @log).run_count and @log.entries == (old @log).entries
  }

  claim if fails and has_found_takeover(old @loader.turn) { @stage is :unstarted }
  claim if fails and not has_found_takeover(old @loader.turn) {
    @wanted == old @wanted and @stage == old @stage and @loader == old @loader and @log == old @log
  }

  claim if fails Conflict(refusal) { planner.explains(refusal, @rig, @delays, request) }
  claim if fails { planner.may_refuse_request(@rig, @delays, request) }
  claim if succeeds {
    Loader.load(rig: @rig, plan: result) returned _ and @wanted == request
  }

  claim if succeeds {
    result == planner.plan_short_only_if_previewed(@rig, @delays, request)
  }

  claim Card.read_sensor.calls.size == 1 and Loader.load.calls.size <= 1
  claim never uses Card except [Loader.load, Card.read_sensor, Card.status, Card.clear_sensor]

  // Only a leftover is cleared, and while the card is still idle, so no cycle's reading is lost.
  claim (Card.clear_sensor called)
    == (succeeds and has_found_leftover(old @stage, old @loader.turn))
  claim before Card.clear_sensor() { Loader.load never called }
  claim before Card.status() { Card.read_sensor called }

  // The card is asked last, so that if it's running, it was when the sensor was read.
  sample = Card.read_sensor()
  status = Card.status()
  @notice_takeover(status)

  // This swap has to correct drift too. If the sensor is at fault, `poll` will say so.
  _ = follow(@rig, sample, edit @delays)

  is_leftover = @finds_leftover(status)
  if is_leftover { @delays = @rig.nominal_delays() }

  plan = planner.plan_short_only_if_previewed(@rig, @delays, request)
  if is_leftover { Card.clear_sensor() }
  @stage = :in_force(load(edit @loader, edit @log, @rig, plan, :request(count), status))
  @wanted = request
  plan
}

// The card keeps its last reading for as long as it's idle. The next two functions keep such an old
// reading out in different ways, and neither can do the other's job.

// A driver that hasn't started may be for a laser that has been replaced, so it mustn't plan for an
// idle card's reading or report it. Its request clears the sensor, or its polls would follow that
// reading. This holds whether or not any poll has said `stopped`.
fn Driver.finds_leftover(self, status: Status) -> Bool { @stage is :unstarted and status.is_idle }

// A fault from before `stopped` may have been mended, so it isn't reported. Clearing the sensor
// won't do here. A restart plans for that reading if it's believable, and a driver that takes over
// a running card could clear a new reading by mistake.
fn Driver.is_from_before_stopped(self, sample: Sample) -> Bool {
  @stopped_after is some(ended) and sample.ended <= ended
}

// What a table is loaded for. A request with a count begins a run, and a correction may be of one.
type Purpose = request(PairCount?) | correction(Run?)

// Loads a plan and tells the log. Returns the run that its cycles are pairs of, if there is one.
fn load(
  edit loader: Loader,
  edit log: PairLog,
  rig: Rig,
  plan: Plan,
  purpose: Purpose,
  seen: Status,
) -> Run? {
  proved require plan.is_whole() and plan.suits_devices(rig)

  length: Length = match purpose {
    :request(none) | :correction(none) => :endless
    :request(some(count)) => :cycles(count)
    // A count wouldn't do here, since pairs go on ending while the table is loaded.
    :correction(some(run)) => :until(run.last_cycle())
  }

  swap = loader.load(rig, plan, length, seen)
  run: Run? = match purpose {
    :request(none) => none
    :request(some(count)) => log.begin_run(swap.first_cycle, count)
    :correction(same) => same
  }

  log.note_load(swap, run, plan)
  run
}

// Only `corrected` changes what the card will play.
pub type Poll =
  | stopped  // The card is idle, and will fire nothing until a request is accepted.
  | still_firing  // No request is in force, or a run is at its last pair. The card isn't idle yet.
  | swap_pending  // The card hasn't yet swapped to the last table that was loaded.
  | steady  // The running table is still the right one, or is within the request's tolerance.
  | corrected(Plan)  // A laser has drifted, and this plan plays the next cycle, if any.
  | cannot_correct(Conflict)  // The request is now impossible, even a tick short of the margin.
  | sensor_fault(SensorFault)  // The reading was ignored. This hides any other answer.

// Reads the light sensor, and loads a corrected table if a laser has drifted, unless the request's
// tolerance covers that. If no table keeps the full margin, the new one may be up to a tick short.
// Call it about once a cycle, or as often as you like.
pub fn Driver.poll(edit self) -> Poll uses card.Card {
  // What it does to the card. It never corrects a table that another driver stopped or replaced.
  claim only_loads_corrections(result, @rig)
  claim Loader.load.calls.size <= 1
  claim before Loader.load(_, _, _, _, seen) { old @loader.turn == seen.turn }
  claim before Card.status() { Card.read_sensor never called }
  claim never uses Card except [Loader.load, Card.read_sensor, Card.status]

  // What it makes of the card's status and its sensor.
  claim gives_way_to_takeover(old self, self, result)
  claim only_ends_finished_run(old self, self)
  claim answers_by_status(old self, self, result)
  claim watches_until_idle(old self, self)
  claim reports_bad_reading(old self, result)

  // What it does about drift.
  claim if @wanted is some(request) { accounts_for_drift(self, request, result) }
  claim if @wanted is some(request) { leaves_tolerated_drift(self, request, result) }
  claim if @wanted is some(request) { is_steady_only_if_right(self, request, result) }
  claim if @wanted is some(request) { gives_up_least_margin(self, request, result) }

  // This comes first, so that if the card is idle, the reading is its last cycle's.
  status = @loader.status()
  @notice_takeover(status)
  if @stage.is_watching() and @watch_sensor(status) is some(fault) { return :sensor_fault(fault) }
  request = @wanted else return @answer_with_no_request(status)

  // If a waiting table were reloaded for each new reading, a slow bus could keep the card from ever
  // swapping.
  if status.is_armed { return :swap_pending }
  @correct_drift(request, status)
}

// Reads the sensor, and brings the log, the stage and the delays up to date with it. Returns the
// fault that the poll should report, if there is one. This and `correct_drift` are inline, since a
// steady poll takes so little time that the calls would show.
inline fn Driver.watch_sensor(edit self, status: Status) -> SensorFault? {
  proved require @stage.is_watching()

  sample = Card.read_sensor()
  @log.note_sample(@rig, sample)
  if not @stage.stays_in_force(sample) {
    @wanted = none
    @stage = if status.is_idle { :ended } else { :ending }
  }

  fault = try follow(@rig, sample, edit @delays)
  if @is_from_before_stopped(sample) { none } else { fault }
}

fn Driver.answer_with_no_request(edit self, status: Status) -> Poll {
  if not status.is_idle { return :still_firing }
  @stopped_after = status.ended
  :stopped
}

// Loads a table for the driver's delays, unless the running one will do.
inline fn Driver.correct_drift(edit self, request: Request, status: Status) -> Poll {
  proved require @wanted == request and @loader.armed is none

  // By the driver's claim, the panic can't be reached.
  prove @loader.played is not none
  running = @loader.played else panic("a request was accepted, but no plan was loaded")
  if @delays == running.delays { return :steady }
  if is_tolerated(@rig, Plan { ..running, delays: @delays }, request) { return :steady }

  plan = planner.plan_at_most_a_tick_short(@rig, @delays, request) catch refusal {
    return :cannot_correct(refusal)
  }

  if plan.first == running.first and plan.second == running.second { return :steady }
  _ = load(edit @loader, edit @log, @rig, plan, :correction(@stage.run()), status)
  :corrected(plan)
}

// The spacing alone won't do, since lasers that drift alike keep it as they leave their exposures.
fn is_tolerated(rig: Rig, measured: Plan, request: Request) -> Bool {
  request.tolerance > 0
    and (measured.spacing() - request.spacing).abs() <= request.tolerance
    and plans.is_framed(rig, measured, margin: max(rig.margin, 1))
}

// Takes the delays from the sensor, unless it's at fault.
fn follow(rig: Rig, sample: Sample, edit delays: Delays) -> SensorFault? {
  reading = try sample.reading
  delays = sensor.delays_from(reading, rig) catch fault { return fault }
  none
}

// Stops the card when the running cycle ends, with every line low, and no later call can put that
// off. It returns at once, and the lasers may fire until `poll` says `stopped`.
pub fn Driver.stop(edit self) uses card.Card {
  claim never uses Card except [Card.stop]
  claim Card.stop.calls.size == 1 and @wanted is none and @log.entries == (old @log).entries
  claim if has_found_takeover(old @loader.turn) { @stage is :unstarted }

  // A restart will need to know what last played.
  claim if not has_found_takeover(old @loader.turn) {
    @stage.is_watching() == (old @stage).is_watching()
      and last Card.stop returned status
      and @loader.played == (old @loader).last_played(status)
  }

  before = Card.stop()
  @notice_takeover(before)
  @loader.note_stop(before)
  @log.note_stop(before)
  @stage = @stage.after_stop()
  @wanted = none
}

// Gives the log's entries that haven't yet been taken, oldest first. When a poll returns, every
// pair that ended before it began has its entry.
pub fn Driver.take_pairs(edit self) -> List<Pair> uses nothing {
  claim result == (old @log).entries and @log.entries.is_empty()

  @log.take_entries()
}
