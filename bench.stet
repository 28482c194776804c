// A simulated card, with two lasers and a camera wired to it. Provide it as the Card port to run a
// driver with no hardware. It records what the camera would see, and any abuse of a device.
//
// It shares no code with the planner, and only knows the words that were written to it.

pub module

import ./card {
  Bank, Card, Length, Line, Outputs, Reading, Row, RowCount, RowIndex, Sample, Status, bank_rows,
  tick_nanos,
}
import ./rig { Delays, Device, Flash, Rig }

// All times here are in nanoseconds since the bench was made.
pub data Exposure { opened: Int, closed: Int }
pub data Light { laser: Flash, time: Int }

// What happened in one pass over a bank.
pub data Cycle {
  start: Int,
  end: Int,
  words: List<u32> = [],  // The rows that it played.
  flashes: List<Light> = [],
  exposures: List<Exposure> = [],
}

pub type Fault =
  | wrote_active_bank
  | wrote_armed_bank
  | too_soon(Line)
  | short_pulse(Line)
  | badly_pumped(Flash)
  | bad_exposure(Flash)

type Memory {
  words: [u32; bank_rows] = [0; bank_rows],
  rows: RowCount = 0,
  lead_in: u32 = 0,
  last_cycle: Int? = none,
}

pub type Bench {
  // The lasers' true delays. Change them to make the lasers drift.
  pub delays: Delays,

  // If this is set, the sensor reports it in place of what it saw.
  pub false_reading: Reading? = none,

  // How many ticks the card runs during each of the driver's calls.
  pub bus_ticks: Size = 0,

  pub readonly faults: List<Fault> = [],

  rig: Rig,
  banks: [Memory; 2] = [Memory {}; 2],
  active: Bank = :a,
  is_armed: Bool = false,
  turn: Size = 0,

  tick: Int = 0,
  step_at: Int? = none,  // The tick when the current wait ends, or none if the card is idle.
  ended: Size = 0,       // How many cycles have ended.
  next_row: Size = 0,
  outputs: Outputs = 0,
  rose_at: [Int?; 5] = [none; 5],
  camera_fell_at: Int? = none,

  seen: Reading = Reading { first: none, second: none },  // So far in this cycle.
  reading: Reading? = none,
  cleared: Reading? = none,  // A false reading that was cleared, until the next cycle ends.

  current: Cycle = Cycle { start: 0, end: 0 },
  finished: List<Cycle> = [],
}

pub fn Bench.new(rig: Rig) -> Bench { Bench { rig, delays: rig.nominal_delays() } }

pub fn Bench.now(self) -> Int { @tick * tick_nanos }
pub fn Bench.is_idle(self) -> Bool { @step_at is none }

pub fn Bench.run_ticks(edit self, ticks: Size) {
  until = @tick + ticks
  while @step_at is some(due) and due <= until { @step(due) }
  @tick = until
}

// Runs until this many more cycles have ended, or the card is idle. Returns the cycles that have
// ended since the last call, including any that did during the driver's calls.
pub fn Bench.run_cycles(edit self, count: Size) -> List<Cycle> {
  wanted = @finished.size + count
  while @finished.size < wanted and @step_at is some(due) { @step(due) }
  replace(edit @finished, [])
}

pub Bench is Card {
  fn status(edit self) -> Status {
    @run_ticks(@bus_ticks)
    @current_status()
  }

  fn disarm(edit self) -> Status {
    @run_ticks(@bus_ticks)
    @begin_turn()
  }

  fn write_row(edit self, bank: Bank, index: RowIndex, word: u32) {
    @run_ticks(@bus_ticks)
    if bank == @active {
      @faults.push(:wrote_active_bank)
    } else if @is_armed {
      @faults.push(:wrote_armed_bank)
    }

    @banks[Int(bank)].words[index] = word
  }

  fn arm(edit self, rows: RowCount, lead_in: u32, length: Length, turn: Int) -> Size {
    @run_ticks(@bus_ticks)
    first_cycle = @ended + if @is_idle() { 1 } else { 2 }
    last_cycle: Int? = match length {
      :endless => none
      :cycles(count) => first_cycle + count - 1
      :until(cycle) => cycle
    }

    if turn != @turn or (last_cycle is some(cycle) and cycle < first_cycle) { return first_cycle }

    edit spare = @banks[Int(@active.other())]
    spare.rows = rows
    spare.lead_in = lead_in
    spare.last_cycle = last_cycle
    @is_armed = true
    if @is_idle() { @swap_banks() }
    first_cycle
  }

  fn stop(edit self) -> Status {
    @run_ticks(@bus_ticks)
    @banks[Int(@active)].last_cycle = @ended + 1
    @begin_turn()
  }

  fn read_sensor(edit self) -> Sample {
    @run_ticks(@bus_ticks)
    reading = if @false_reading == @cleared { @reading } else { @false_reading else @reading }
    Sample { ended: @ended, reading }
  }

  fn clear_sensor(edit self) {
    @run_ticks(@bus_ticks)
    @reading = none
    @cleared = @false_reading
  }
}

fn Bench.current_status(self) -> Status {
  Status { active: @active, is_armed: @is_armed, is_idle: @is_idle(), ended: @ended, turn: @turn }
}

// Cancels the armed swap, and returns the status from just before.
fn Bench.begin_turn(edit self) -> Status {
  before = @current_status()
  @is_armed = false
  @turn += 1
  before
}

fn Bench.swap_banks(edit self) {
  @active = @active.other()
  @is_armed = false
  memory = @banks[Int(@active)]
  @step_at = if memory.rows == 0 { none } else { @tick + memory.lead_in }
}

// Moves on to the end of the current wait, and there ends the cycle or plays the next row.
fn Bench.step(edit self, due: Int) {
  @tick = due
  if @next_row == @banks[Int(@active)].rows {
    @end_cycle()
    return
  }

  if @next_row == 0 { @current = Cycle { start: @now(), end: @now() } }
  word = @banks[Int(@active)].words[@next_row]
  @current.words.push(word)
  row = Row.from_word(word)
  @set_outputs(row.outputs)
  @next_row += 1
  @step_at = due + row.wait
}

fn Bench.end_cycle(edit self) {
  @current.end = @now()
  @finished.push(@current)
  @reading = replace(edit @seen, Reading { first: none, second: none })
  @cleared = none
  @next_row = 0
  @ended += 1
  if @is_armed {
    @swap_banks()
  } else if @banks[Int(@active)].last_cycle == @ended {
    @step_at = none
  }
}

// A lamp comes before its shutter in Line.all, so the two may rise on one tick.
fn Bench.set_outputs(edit self, outputs: Outputs) {
  before = replace(edit @outputs, outputs)
  for line in Line.all {
    is_high = line.is_high(outputs)
    if is_high == line.is_high(before) { continue }
    match line {
      :first_lamp => @device_edge(line, is_high, @rig.first_laser.lamp)
      :second_lamp => @device_edge(line, is_high, @rig.second_laser.lamp)
      :first_shutter => @shutter_edge(line, is_high, :first, lamp: :first_lamp)
      :second_shutter => @shutter_edge(line, is_high, :second, lamp: :second_lamp)
      :camera => @camera_edge(is_high)
    }

    if is_high { @rose_at[Int(line)] = @now() }
  }
}

fn Bench.since_rise(self, line: Line) -> Int? { @now() - try @rose_at[Int(line)] }

fn Bench.device_edge(edit self, line: Line, is_high: Bool, device: Device) {
  elapsed = @since_rise(line) else return
  if is_high and elapsed < device.recovery { @faults.push(:too_soon(line)) }
  if not is_high and elapsed < device.pulse { @faults.push(:short_pulse(line)) }
}

fn Bench.shutter_edge(edit self, line: Line, is_high: Bool, flash: Flash, lamp: Line) {
  laser = @rig.laser(flash)
  @device_edge(line, is_high, laser.shutter)
  if not is_high { return }

  if @since_rise(lamp) is some(elapsed)
      and laser.pump.min <= elapsed - laser.lamp.delay <= laser.pump.max {
    delay = @delays.get(flash)
    @current.flashes.push(Light { laser: flash, time: @now() + delay })
    if flash == :first { @seen.first = delay } else { @seen.second = delay }
  } else {
    @faults.push(:badly_pumped(flash))
  }
}

fn Bench.camera_edge(edit self, is_high: Bool) {
  camera = @rig.camera
  frame: Flash = if @current.exposures.is_empty() { :first } else { :second }
  if is_high {
    recovery = if frame == :first { camera.readout } else { camera.interframe }
    if @camera_fell_at is some(fell) and @now() - fell < recovery {
      @faults.push(:too_soon(:camera))
    }

    return
  }

  length = @since_rise(:camera) else panic("the camera's line fell before it rose")
  allowed = camera.exposure(frame)
  if length < allowed.min or length > allowed.max { @faults.push(:bad_exposure(frame)) }
  closed = @now() + camera.delay
  @current.exposures.push(Exposure { opened: closed - length, closed })
  @camera_fell_at = @now()
}

// For each exposure in order, the lasers whose flashes it caught.
pub fn Cycle.frames(self) -> List<List<Flash>> {
  @exposures.map(exposure => {
    @flashes
      .filter(light => exposure.opened <= light.time < exposure.closed)
      .map(light => light.laser)
  })
}

// The time from the first laser's flash to the second's, if both fired.
pub fn Cycle.spacing(self) -> Int? {
  first = try @flashes.first_where(light => light.laser == :first)
  second = try @flashes.first_where(light => light.laser == :second)
  second.time - first.time
}
