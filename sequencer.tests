import random
import ./bench { Bench, Cycle }
import ./rig { Flash }
import ./samples { at_20_hz, lab_rig, ms, small_request, small_rig, us }

// A driver and the bench that it's wired to.
unique type Lab { driver: Driver, bench: Bench }

fn Lab.new(rig: Rig) -> Lab { Lab { driver: Driver.new(rig), bench: Bench.new(rig) } }

fn Lab.request(edit self, request: Request) -> Plan {
  with Card = edit @bench { @driver.request(request) }
}

fn Lab.stop(edit self) {
  with Card = edit @bench { @driver.stop() }
}

// Runs some cycles and returns their spacings. Each has to have one flash in each frame.
fn Lab.spacings(edit self, count: Size) -> List<Int> {
  cycles = @bench.run_cycles(count)
  expect @bench.faults == []
  for cycle in cycles { expect cycle.frames() == [[Flash.first], [Flash.second]] }
  cycles.filter_map(cycle => cycle.spacing())
}

// A lab that's a little way into a cycle at 20 Hz.
fn running_lab(spacing: Int) -> Lab {
  var lab = Lab.new(lab_rig())
  _ = lab.request(at_20_hz(spacing))
  expect lab.spacings(2) == [spacing, spacing]
  lab.bench.run_ticks(100)
  lab
}

test "a preview is the plan that a request gets" {
  var lab = Lab.new(lab_rig())
  expect preview(lab_rig(), at_20_hz(5 * us)) == lab.request(at_20_hz(5 * us))
}

test "a new request starts when the running cycle ends" {
  var lab = running_lab(5 * us)
  _ = lab.request(at_20_hz(8 * us))
  expect lab.spacings(3) == [5_000, 8_000, 8_000]
}

test "a request replaces one that's still waiting" {
  var lab = running_lab(5 * us)
  _ = lab.request(at_20_hz(8 * us))
  _ = lab.request(at_20_hz(9 * us))
  expect lab.spacings(2) == [5_000, 9_000]
}

test "a refusal leaves the running sequence and a waiting request alone" {
  var lab = running_lab(5 * us)
  expect lab.request(at_20_hz(100)) fails Conflict { .. }
  expect lab.spacings(2) == [5_000, 5_000]
  _ = lab.request(at_20_hz(8 * us))
  expect lab.request(at_20_hz(100)) fails Conflict { .. }
  expect lab.spacings(2) == [5_000, 8_000]
}

test "a swap pauses only for a device that would be triggered too soon" {
  // These lasers are at their top rate, so the second can be made later but not earlier.
  for (spacing, pause) in [(8 * us, 0), (3 * us, 2 * us)] {
    var lab = running_lab(5 * us)
    _ = lab.request(at_20_hz(spacing))
    cycles = lab.bench.run_cycles(3)
    expect cycles[1].start - cycles[0].end == pause and cycles[2].start == cycles[1].end
    expect lab.bench.faults == []
  }
}

test "a stop finishes the cycle, and a restart lets the devices recover" {
  var lab = running_lab(5 * us)
  lab.stop()
  expect lab.spacings(9) == [5_000] and lab.bench.is_idle()
  _ = lab.request(at_20_hz(1 * us))
  expect lab.spacings(2) == [1_000, 1_000]
}

test "a new driver takes over a running card safely" {
  var lab = running_lab(900 * us)
  lab.driver = Driver.new(lab_rig())
  _ = lab.request(at_20_hz(1 * us))
  expect lab.spacings(2) == [900_000, 1_000]
}

test "the longest period and the longest recovery fit the card" {
  longest = planner.max_period_ticks * card.tick_nanos
  var rig = lab_rig()
  rig.first_laser.lamp.recovery = longest
  var lab = Lab.new(rig)
  _ = lab.request(Request { spacing: 5 * us, period: longest })
  expect lab.bench.run_cycles(2).map(cycle => cycle.end) == [2 * longest, 3 * longest]
  expect lab.bench.faults == []
}

// What the card was told to play.
data Loaded { request: Request, words: List<u32> }

fn loaded(request: Request, plan: Plan) -> Loaded {
  Loaded { request, words: EventTable.of(plan).rows().map(row => row.word()) }
}

fn Loaded.was_played_in(self, cycle: Cycle) -> Bool {
  spacing = cycle.spacing() else return false
  cycle.words == @words
    and (spacing - @request.spacing).abs() <= 5
    and (cycle.end - cycle.start - @request.period).abs() <= 5
}

// The bus is slow enough that cycles end, and banks swap, between any two of the driver's calls.
test "whenever the card swaps, each cycle is whole and no device is harmed" (seed: u32) {
  var rng = random.new(seed)
  for _ in 0..10 {
    rig = small_rig(edit rng)
    var lab = Lab.new(rig), accepted = List<Loaded>(), playing = 0, is_stopped = true
    for _ in 0..25 {
      lab.bench.bus_ticks = rng.below(1 << rng.below(7))
      lab.bench.run_ticks(rng.below(60))
      match rng.below(12) {
        0 => {
          lab.stop()
          is_stopped = true
        }
        1 => lab.driver = Driver.new(rig)
        else => {
          request = small_request(edit rng)
          plan = lab.request(request) catch _ { continue }
          accepted.push(loaded(request, plan))
          is_stopped = false
        }
      }
    }

    // Some tables are replaced before they're played, but the rest come in order.
    cycles = lab.bench.run_cycles(2)
    for cycle in cycles {
      expect cycle.frames() == [[Flash.first], [Flash.second]]
      playing += accepted[playing..].find_where(each_table => each_table.was_played_in(cycle))
        else panic("a cycle played no table that was asked for")
    }

    expect lab.bench.faults == [] and lab.bench.is_idle() == is_stopped
    if not is_stopped {
      expect accepted[accepted.size - 1].was_played_in(cycles[cycles.size - 1])
    }
  }
}
