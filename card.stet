// The timing card, as the driver sees it: its clock, its row format and its operations.
//
// The card has two banks of rows. It plays the active bank's rows in a loop, and one pass is a
// cycle. Each row sets all the output lines at once, and then waits. The card numbers its cycles
// from 1, and nothing resets that.

pub module

// The card's clock runs at 100 MHz.
pub const tick_nanos = 10
pub const bank_rows = 32

const wait_bits = 27
pub const max_wait = 1 << wait_bits

// An output line's position in this list is its bit in a row's outputs.
pub type Line = first_lamp | first_shutter | second_lamp | second_shutter | camera

pub type Outputs = Int where 0 <= it < 32
pub type Wait = Int where 1 <= it <= max_wait
pub type RowIndex = Int where 0 <= it < bank_rows
pub type RowCount = Int where 0 <= it <= bank_rows

// Holds the lines at these levels for this many ticks.
pub data Row { outputs: Outputs, wait: Wait }

pub fn Line.is_high(self, outputs: Outputs) -> Bool { ((outputs >> Int(self)) & 1) == 1 }

// The top 5 bits are the outputs, and the other 27 are the wait less one. So every word is a
// valid row, and none can stall the card with a wait of zero.
pub fn Row.word(self) -> u32 {
  claim Row.from_word(result) == self

  u32(@outputs * max_wait + @wait - 1)
}

pub fn Row.from_word(word: u32) -> Row {
  Row { outputs: Int(word) / max_wait, wait: Int(word) % max_wait + 1 }
}

pub type Bank = a | b

pub fn Bank.other(self) -> Bank {
  claim result != self

  if self == :a { :b } else { :a }
}

// An idle card has every line low, and fires nothing until it's armed with some rows. A card isn't
// idle while a table is waiting for its swap, or for its `lead_in` to pass.
pub data Status {
  active: Bank,
  is_armed: Bool,
  is_idle: Bool,
  ended: Size,  // How many cycles have ended.

  // How many times `disarm` and `stop` have been called, by any driver. Nothing resets it, so a
  // driver can tell whether another has had a turn since its own.
  turn: Size,
}

// The card times the light sensor from each shutter's trigger, in nanoseconds. So a reading means
// the same whichever table it came from. A laser that gave no light has none.
pub data Reading { first: Size?, second: Size? }

// `ended` is how many cycles have ended, so it's also the number of the one that was read. There's
// no reading until a cycle has ended.
pub data Sample { ended: Size, reading: Reading? }

pub type CycleCount = Int where 1 <= it <= 1_000_000

// How long a table plays before the card goes idle, unless it swaps to another.
pub type Length =
  | endless
  | cycles(CycleCount)
  | until(Int)  // Up to and including the cycle with this number.

// The card keeps running during and between these calls.
pub port Card {
  status() -> Status

  // Cancels the armed swap, if there is one, and returns the status from just before. That's one
  // step, so the active bank that it reports stays active until the next `arm`.
  disarm() -> Status

  // Nothing in the card stops a write to the active bank.
  write_row(bank: Bank, index: RowIndex, word: u32)

  // Arms a swap to the spare bank, which happens when the running cycle ends, or at once if the
  // card is idle. The card then waits `lead_in` ticks, and loops over the bank's first `rows`
  // rows. It finishes at least one cycle before it swaps again. With no rows, it goes idle.
  //
  // Returns the number of the first cycle after the swap. If `length` ends before that cycle, or
  // `turn` is no longer the card's, the call has come too late, and does nothing.
  arm(rows: RowCount, lead_in: u32, length: Length, turn: Int) -> Size

  // Does what `disarm` does, and in the same step makes the cycle that's running, or waiting out
  // its `lead_in`, the active table's last. No call undoes that, though `arm` can have another
  // follow.
  stop() -> Status

  // What the sensor saw in the last cycle that ended, and which cycle that was. That's one step.
  read_sensor() -> Sample

  // Forgets the reading, so that there's none until another cycle has ended.
  clear_sensor()
}
