// Drives a timing card that fires two lasers and a camera, so that two flashes a few microseconds
// apart fall in different exposures. README.md has an example.

pub module

import ./card { Card }
import ./conflict
import ./loader { Loader }
import ./planner
import ./rig { Delays, Request, Rig }
import ./sensor

pub type Plan = planner.Plan
pub type Shot = planner.Shot
pub type Pulse = planner.Pulse
pub type Tick = planner.Tick
pub type Conflict = conflict.Conflict
pub type Amount = conflict.Amount
pub type Limit = conflict.Limit
pub type SensorFault = sensor.SensorFault

// Works out the triggers for a request, or why it's impossible, without touching a card.
pub fn preview(rig: Rig, request: Request) -> Plan fails Conflict {
  spec delays = Delays {
    first: rig.first_laser.shutter.delay,
    second: rig.second_laser.shutter.delay,
  }

  claim if succeeds {
    result.fulfills(rig, delays, request)
  } else {
    planner.is_impossible(rig, delays, request)
  }

  planner.plan(rig, rig.nominal_delays(), request)
}

// A card has one driver at a time. To change the rig, make a new driver and drop the old one. The
// old sequence runs on until the new driver's first request.
pub unique type Driver {
  pub readonly rig: Rig,

  // The shutters' delays, from the last reading that made sense, or else from the rig.
  pub readonly delays: Delays,

  // The last request that was accepted, or none after a stop.
  pub readonly wanted: Request? = none,

  loader: Loader,
}
  // The last plan that was loaded is the one for the request in force, with the delays of its time.
  claim if @wanted is some(request) {
    (@loader.armed else @loader.played) is some(plan)
      and planner.plan(@rig, plan.delays, request) returns plan
  }

pub fn Driver.new(rig: Rig) -> Driver {
  Driver { rig, delays: rig.nominal_delays(), loader: Loader.new() }
}

// Starts these flashes when the running cycle ends, in place of any request that's still waiting
// for that. A refusal leaves both the running sequence and a waiting request alone.
pub fn Driver.request(edit self, request: Request) -> Plan fails Conflict uses card.Card {
  claim if fails {
    Card.disarm never called and Card.write_row never called and Card.arm never called
  }

  claim if fails { @wanted == old @wanted and @loader == old @loader }

  claim if fails { planner.is_impossible(@rig, @delays, request) }
  claim if succeeds { Loader.load(plan: result) returned _ and @wanted == request }
  claim if succeeds { result == planner.plan(@rig, @delays, request) }
  claim never uses Card except [Loader.load, Card.read_sensor]

  // This swap has to correct drift too. If the sensor is at fault, `poll` will say so.
  _ = @measure()
  plan = planner.plan(@rig, @delays, request)
  @loader.load(@rig, plan)
  @wanted = request
  plan
}

// Only `corrected` changes what the card will play.
pub type Poll =
  | stopped  // No request is in force.
  | swap_pending  // The card hasn't yet swapped to the last table that was loaded.
  | steady  // The running table is still the right one.
  | corrected(Plan)  // A laser has drifted, and this plan starts when the running cycle ends.
  | cannot_correct(Conflict)  // A laser has drifted so far that the request is now impossible.
  | sensor_fault(SensorFault)

// Reads the light sensor, and loads a corrected table if a laser has drifted. Call it about once
// a cycle, or as often as you like.
pub fn Driver.poll(edit self) -> Poll uses card.Card {
  claim if result is :corrected(plan) {
    Loader.load(plan: plan) returned _
      and @wanted is some(request)
      and plan == planner.plan(@rig, @delays, request)
  } else {
    Card.disarm never called and Card.write_row never called and Card.arm never called
  }

  claim never uses Card except [Loader.load, Card.read_sensor, Card.status]

  request = @wanted else return :stopped

  // A waiting table was planned from the latest reading. And if it were reloaded for each new one,
  // a slow bus could keep the card from ever swapping.
  if @loader.is_waiting() { return :swap_pending }

  running = @loader.played else panic("a request was accepted, but no plan was loaded")
  if @measure() is some(fault) { return :sensor_fault(fault) }
  if @delays == running.delays { return :steady }

  plan = planner.plan(@rig, @delays, request) catch refusal { return :cannot_correct(refusal) }
  if plan.first == running.first and plan.second == running.second { return :steady }
  @loader.load(@rig, plan)
  :corrected(plan)
}

// Takes the delays from the sensor, unless it's at fault.
fn Driver.measure(edit self) -> SensorFault? {
  reading = try Card.read_sensor()
  @delays = sensor.delays_from(reading, @rig) catch fault { return fault }
  none
}

// Stops the card when the running cycle ends, with every line low.
pub fn Driver.stop(edit self) uses card.Card {
  claim Card.write_row never called
  claim before Card.arm(rows, _) { rows == 0 }

  @loader.stop()
  @wanted = none
}
