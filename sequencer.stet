// Drives a timing card that fires two lasers and a camera, so that two flashes a few microseconds
// apart fall in different exposures. README.md has an example.

pub module

import ./card { Card, Status }
import ./conflict
import ./event_table { EventTable }
import ./handover
import ./planner
import ./rig { Delays, Request, Rig }
import ./sensor

pub type Plan = planner.Plan
pub type Shot = planner.Shot
pub type Pulse = planner.Pulse
pub type Tick = planner.Tick
pub type Conflict = conflict.Conflict
pub type Amount = conflict.Amount
pub type Limit = conflict.Limit
pub type SensorFault = sensor.SensorFault

// Works out the triggers for a request, or why it's impossible, without touching a card.
pub fn preview(rig: Rig, request: Request) -> Plan fails Conflict {
  spec delays = Delays {
    first: rig.first_laser.shutter.delay,
    second: rig.second_laser.shutter.delay,
  }

  claim if succeeds {
    result.fulfills(rig, delays, request)
  } else {
    planner.is_impossible(rig, delays, request)
  }

  planner.plan(rig, rig.nominal_delays(), request)
}

// A card has one driver at a time. To change the rig, make a new driver and drop the old one. The
// old sequence runs on until the new driver's first request.
pub unique type Driver {
  pub readonly rig: Rig,

  // The shutters' delays, from the last reading that made sense, or else from the rig.
  pub readonly delays: Delays,

  // The last request that was accepted, or none after a stop.
  pub readonly wanted: Request? = none,

  // The plan in the spare bank, until we've seen the card swap to it.
  armed: Plan? = none,

  // The last plan that we've seen the card swap to. It's kept after a stop, since the devices may
  // still be recovering from it.
  played: Plan? = none,
}

pub fn Driver.new(rig: Rig) -> Driver { Driver { rig, delays: rig.nominal_delays() } }

// Starts these flashes when the running cycle ends, in place of any request that's still waiting
// for that. A refusal leaves both the running sequence and a waiting request alone.
pub fn Driver.request(edit self, request: Request) -> Plan fails Conflict uses card.Card {
  claim if fails {
    Card.disarm never called and Card.write_row never called and Card.arm never called
  }

  claim if fails {
    @wanted == old @wanted and @armed == old @armed and @played == old @played
  }

  claim if fails { planner.is_impossible(@rig, @delays, request) }
  claim if succeeds { Driver.load(plan: result) returned _ and @wanted == request }
  claim if succeeds { result == planner.plan(@rig, @delays, request) }
  claim never uses Card except [Driver.load, Card.read_sensor]

  // This swap has to correct drift too. If the sensor is at fault, `poll` will say so.
  _ = @measure()
  plan = planner.plan(@rig, @delays, request)
  @load(plan)
  @wanted = request
  plan
}

// Only `corrected` changes what the card will play.
pub type Poll =
  | stopped  // No request is in force.
  | swap_pending  // The card hasn't yet swapped to the last table that was loaded.
  | steady  // The running table is still the right one.
  | corrected(Plan)  // A laser has drifted, and this plan starts when the running cycle ends.
  | cannot_correct(Conflict)  // A laser has drifted so far that the request is now impossible.
  | sensor_fault(SensorFault)

// Reads the light sensor, and loads a corrected table if a laser has drifted. Call it about once
// a cycle, or as often as you like.
pub fn Driver.poll(edit self) -> Poll uses card.Card {
  claim if result is :corrected(plan) {
    Driver.load(plan: plan) returned _
      and @wanted is some(request)
      and plan == planner.plan(@rig, @delays, request)
  } else {
    Card.disarm never called and Card.write_row never called and Card.arm never called
  }

  claim never uses Card except [Driver.load, Card.read_sensor, Card.status]

  request = @wanted else return :stopped

  // A waiting table was planned from the latest reading. And if it were reloaded for each new one,
  // a slow bus could keep the card from ever swapping.
  status = Card.status()
  if status.is_armed { return :swap_pending }

  @note(status)
  running = @played else panic("a request was accepted, but no plan was loaded")
  if @measure() is some(fault) { return :sensor_fault(fault) }
  if @delays == running.delays { return :steady }

  plan = planner.plan(@rig, @delays, request) catch refusal { return :cannot_correct(refusal) }
  if plan.first == running.first and plan.second == running.second { return :steady }
  @load(plan)
  :corrected(plan)
}

// Takes the delays from the sensor, unless it's at fault.
fn Driver.measure(edit self) -> SensorFault? {
  reading = try Card.read_sensor()
  @delays = sensor.delays_from(reading, @rig) catch fault { return fault }
  none
}

// Stops the card when the running cycle ends, with every line low.
pub fn Driver.stop(edit self) uses card.Card {
  claim Card.write_row never called
  claim before Card.arm(rows, _) { rows == 0 }

  _ = @take_spare_bank()
  Card.arm(0, 0)
  @wanted = none
}

fn Driver.load(edit self, plan: Plan) {
  spec rows = EventTable.of(plan).rows()

  // Only a bank that can't be playing is written, and it's only armed once it has the whole table.
  claim before Card.write_row(bank, index, word) {
    last Card.disarm returned status
      and bank != status.active
      and Card.arm never called
      and index == Card.write_row.calls.size
      and index < rows.size
      and word == rows[index].word()
  }

  claim before Card.arm(count, _) { count == rows.size and count == Card.write_row.calls.size }
  claim Card.arm.calls.size == 1 and @armed == plan

  // The devices recover from the last plan that the card swapped to, whether or not we'd seen that.
  claim before Card.arm(_, ticks) {
    last Card.disarm returned status
      and ticks == handover.lead_in(
        old @rig,
        if status.is_armed { old @played } else { (old @armed) else (old @played) },
        plan,
      )
  }

  merged = EventTable.of(plan)
  spare = @take_spare_bank()
  for index, row in merged.rows() { Card.write_row(spare, index, row.word()) }

  // No recovery is longer than a period, which is less than 2^32 ticks.
  Card.arm(merged.size, u32(handover.lead_in(@rig, @played, plan)))
  @armed = plan
}

// Disarms the card, so that it can't swap to a bank that's half written.
fn Driver.take_spare_bank(edit self) -> card.Bank {
  status = Card.disarm()
  @note(status)
  @armed = none
  status.active.other()
}

fn Driver.note(edit self, status: Status) {
  if not status.is_armed and @armed.take() is some(plan) { @played = plan }
}
