// Loads plans into the card's spare bank. It keeps track of which one the card last played, and of
// whether another driver has had a turn at the card.

// A guard that failed here would leave the card disarmed, so each has to be proved.
must only panic explicitly

import ./card { Card, Length, Status }
import ./event_table { EventTable }
import ./handover
import ./plans { Plan }
import ./rig { Rig }

pub type Loader {
  // The plan in the spare bank, until we've seen the card swap to it.
  pub readonly armed: Plan? = none,

  // The last plan that we've seen the card swap to. It's kept after a stop, since the devices may
  // still be recovering from it.
  pub readonly played: Plan? = none,

  // The turn that this driver began with its last load or stop, or none if it has made neither.
  pub readonly turn: Int? = none,
}
  claim if @armed is some(plan) { plan.is_whole() }
  claim if @played is some(plan) { plan.is_whole() }

// A swap that the card was armed for.
pub data Swap {
  first_cycle: Size,       // The number of the first cycle after it.
  cancels_previous: Bool,  // The swap that was armed before it hadn't happened, and now won't.

  // Its length ended before its first cycle, so the card wasn't armed after all. The card also
  // ignores a swap if another driver has had a turn, which only shows in the next status.
  is_past_last_cycle: Bool = false,
}

pub fn Loader.new() -> Loader { Loader {} }

// The plan that the card last swapped to, given what it has just said of itself.
pub spec fn Loader.last_played(self, status: Status) -> Plan? {
  if status.is_armed { @played } else { @armed else @played }
}

// Whether another driver has loaded or stopped the card since this one did.
pub fn Loader.is_taken_over(self, status: Status) -> Bool {
  @turn is some(own) and own != status.turn
}

// Has the card swap to this plan when the running cycle ends, in place of any that's waiting.
// `seen` is the status that the caller went by in choosing the plan. If another driver has stopped
// the card since then, or does during the load, the card ignores the table.
pub fn Loader.load(edit self, rig: Rig, plan: Plan, length: Length, seen: Status) -> Swap {
  spec rows = EventTable.of(plan).rows()

  proved require plan.is_whole() and plan.suits_devices(rig)

  // Only a bank that can't be playing is written, and it's only armed once it has the whole table.
  claim before Card.write_row(bank, index, word) {
    last Card.disarm returned status
      and bank != status.active
      and Card.arm never called
      and index == Card.write_row.calls.size
      and index < rows.size
      and word == rows[index].word()
  }

  claim before Card.arm(count, _, _, _) {
    count == rows.size and count == Card.write_row.calls.size
  }

  claim before Card.arm(_, _, given, in_turn) { given == length and in_turn == seen.turn + 1 }
  claim @turn == seen.turn + 1
  claim Card.arm.calls.size == 1 and last Card.arm returned cycle and result.first_cycle == cycle
  claim last Card.disarm returned status and result.cancels_previous == status.is_armed
  claim result.is_past_last_cycle == (length is :until(last) and last < result.first_cycle)
  claim if result.is_past_last_cycle { @armed is none } else { @armed == plan }

  // The devices recover from the last plan that the card swapped to, whether or not we'd seen that.
  claim before Card.arm(_, ticks, _, _) {
    last Card.disarm returned status
      and ticks == handover.lead_in(rig, (old self).last_played(status), plan)
  }

  merged = EventTable.of(plan)

  // A card that's disarmed can't swap to a bank that's half written.
  before = Card.disarm()
  turn = @begin_turn(before, seen)
  for index, row in merged.rows() { Card.write_row(before.active.other(), index, row.word()) }
  first_cycle = Card.arm(merged.size, u32(handover.lead_in(rig, @played, plan)), length, turn)

  // A table that's past its last cycle never plays, so no later pause may be worked out from it.
  is_past_last_cycle = length is :until(last) and last < first_cycle
  if not is_past_last_cycle { @armed = plan }
  Swap { first_cycle, cancels_previous: before.is_armed, is_past_last_cycle }
}

// Notes a stop, given the card's status from just before it.
pub fn Loader.note_stop(edit self, before: Status) { _ = @begin_turn(before, seen: before) }

// Asks the card for its status, and notes whether it has swapped to what was last loaded.
pub fn Loader.status(edit self) -> Status {
  status = Card.status()
  @note(status)
  status
}

// A disarm and a stop each cancel a waiting swap, and begin a turn. `before` is the card's answer.
// The turn is counted on from `seen`, so it's only the card's if nobody has had one in between.
fn Loader.begin_turn(edit self, before: Status, seen: Status) -> Int {
  @note(before)
  @armed = none
  turn = seen.turn + 1
  @turn = turn
  turn
}

fn Loader.note(edit self, status: Status) {
  if not status.is_armed and @armed.take() is some(plan) { @played = plan }
}
