// The model of the card, and the steps that can happen to it, which both proofs use. It's written
// apart from the bench and the driver.

part of proved

// The card's swaps, as card.stet describes them. It goes by plans and not by words, since
// `Loader.load` proves that what's armed is the plan's whole table. A plan is none if this driver
// didn't load it, so it could be anything.
pub type ModelCard {
  active: Bank,
  is_armed: Bool,
  is_playing: Bool,  // The active bank has rows, which it's playing or pausing before.
  ended: Ended,
  turn: Size,
  last_cycle: Int?,  // It goes idle after the cycle with this number.

  // What it was last armed with.
  rows: RowCount,
  lead_in: u32,
  spare_last_cycle: Int?,
  spare_plan: Plan? = none,
  spare_run: AcceptedRun? = none,

  last_played: Plan? = none,

  // The last cycle that had begun when the active table was first stopped, if it has been.
  stopped_in: Int? = none,

  tally: Tally = Tally {},
  reading: Reading?,
  last_sample: Sample? = none,

  // How many cycles can end just before each call that could tell. A swap at any other time, such
  // as an idle card's, looks the same as one of those.
  cycle_ends: List<Size>,
}

// The model's time stops here, which is over ten years on even if every cycle is one tick.
const max_ended = 1 << 55
type Ended = Int where 0 <= it <= max_ended

fn ModelCard.pass_time(edit self) {
  count = @cycle_ends.pop() else return
  until = @ended + count
  if count == 0 or until > max_ended { return }

  if @is_armed {
    if @is_playing { @ended += 1 }
    @swap_banks()
  }

  if not @is_playing { return }
  if @last_cycle is some(cycle) and @ended < cycle <= until {
    @ended = cycle
    @is_playing = false
  } else {
    @ended = until
  }
}

fn ModelCard.swap_banks(edit self) {
  @active = @active.other()
  @is_armed = false
  @is_playing = @rows > 0
  @last_cycle = @spare_last_cycle
  @stopped_in = none
  @tally = @tally.after_swap(@ended, @last_played, @spare_run)
  if @is_playing { @last_played = @spare_plan }
}

// Whether it would trigger a laser, if it were left alone.
fn ModelCard.will_fire(self) -> Bool { @is_playing or (@is_armed and @rows > 0) }

// The number of the first cycle after a swap that's armed now.
fn ModelCard.next_swap(self) -> Size {
  @ended + if @is_playing { 2 } else { 1 }
}

fn ModelCard.current_status(self) -> Status {
  Status {
    active: @active,
    is_armed: @is_armed,
    is_idle: not @will_fire(),
    ended: @ended,
    turn: @turn,
  }
}

ModelCard is Card {
  fn status(edit self) -> Status {
    @pass_time()
    @current_status()
  }

  fn disarm(edit self) -> Status {
    @pass_time()
    status = @current_status()
    @is_armed = false
    @turn += 1
    status
  }

  fn write_row(self, _bank: Bank, _index: RowIndex, _word: u32) {}

  fn arm(edit self, rows: RowCount, lead_in: u32, length: Length, turn: Int) -> Size {
    @pass_time()
    first_cycle = @next_swap()
    if turn != @turn or (length is :until(cycle) and cycle < first_cycle) { return first_cycle }

    @is_armed = true
    @rows = rows
    @lead_in = lead_in
    @spare_last_cycle = match length {
      :endless => none
      :cycles(count) => first_cycle + count - 1
      :until(cycle) => cycle
    }

    @spare_plan = none
    @spare_run = none
    first_cycle
  }

  fn stop(edit self) -> Status {
    @pass_time()
    status = @current_status()
    @is_armed = false
    @turn += 1
    if @is_playing { @last_cycle = @ended + 1 }
    status
  }

  fn read_sensor(edit self) -> Sample {
    @pass_time()
    sample = Sample { ended: @ended, reading: @reading }
    @last_sample = sample
    sample
  }

  fn clear_sensor(edit self) { @reading = none }
}

// The calls by which another driver can take the card.
pub type Takeover = stop | load(RowCount, u32, Length)

fn take_over(edit model: ModelCard, takeover: Takeover) {
  with Card = edit model {
    match takeover {
      :stop => _ = Card.stop()
      :load(rows, lead_in, length) => _ = Card.arm(rows, lead_in, length, Card.disarm().turn + 1)
    }
  }
}

// Another driver has taken the card, and this one has yet to find out.
fn is_taken_over(driver: Driver, model: ModelCard) -> Bool {
  driver.loader.turn is some(turn) and turn != model.turn
}

// A turn never comes round again.
spec fn turn_is_in_step(driver: Driver, model: ModelCard) -> Bool {
  if driver.loader.turn is some(turn) { turn <= model.turn }
}

// A request with a count is a `record`.
pub type Step =
  | request(Request, PairCount?)
  | poll
  | take_pairs
  | stop
  | new_driver(Rig)
  | takeover(Takeover)
  | others_poll
  | sense(Reading?)
  | wait
