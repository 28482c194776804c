// A plan, which gives the tick of every trigger edge in one cycle. planner.stet makes them.

import ./card { bank_rows, max_wait, tick_nanos }
import ./rig { Delays, Flash, Laser, Nanos, Range, Request, Rig }

part specs/plans

// A cycle has 12 edges, and each may cut a row short. The other rows can all wait their longest.
pub const max_period_ticks = (bank_rows - 12) * max_wait

// A number of ticks since the cycle began.
pub type Tick = Int where 0 <= it <= max_period_ticks

// A line is high from `rise` until just before `fall`.
pub data Pulse { rise: Tick, fall: Tick } where rise < fall

// The triggers for one flash and its exposure.
pub data Shot { lamp: Pulse, shutter: Pulse, camera: Pulse }

// One cycle's triggers, and the laser delays that they allow for.
pub data Plan { first: Shot, second: Shot, period_ticks: Tick, delays: Delays }

pub fn Plan.shot(self, flash: Flash) -> Shot {
  if flash == :first { @first } else { @second }
}

// When the flash is expected, in nanoseconds since the cycle began.
pub fn Plan.flash_time(self, flash: Flash) -> Int {
  @shot(flash).shutter.rise * tick_nanos + @delays.get(flash)
}

// The spacing and the period that were programmed, in nanoseconds.
pub fn Plan.spacing(self) -> Int { @flash_time(:second) - @flash_time(:first) }
pub fn Plan.period(self) -> Int { @period_ticks * tick_nanos }

// Whether each flash is at least this far from both ends of its own exposure.
pub fn is_framed(rig: Rig, plan: Plan, margin: Nanos) -> Bool {
  clearance(rig, plan, :first) >= margin and clearance(rig, plan, :second) >= margin
}

// From the flash to the nearer end of its exposure. It's negative if the flash is outside.
fn clearance(rig: Rig, plan: Plan, flash: Flash) -> Int {
  line = plan.shot(flash).camera
  time = plan.flash_time(flash) - rig.camera.delay
  min(time - line.rise * tick_nanos, line.fall * tick_nanos - time)
}
