// Requests, refusals and the swaps between tables. AGENTS.md says where the other tests are.

import random
import ./card { tick_nanos }
import ./cycles { Loaded, loaded, time_to_spare }
import ./lab { Lab }
import ./rig { Flash, ms, us }
import ./samples { at_20_hz, lab_rig, readme_rig, small_request, small_rig }

test "a preview is the plan that a request gets" {
  var lab = Lab.new(lab_rig())
  expect preview(lab_rig(), at_20_hz(5 * us)) == lab.request(at_20_hz(5 * us))
}

test "a preview is the plan that a new driver's run gets, whatever the true delays" {
  var lab = Lab.new(readme_rig())
  lab.bench.delays.first = each(140, 439, 440, 600, 1_640)
  request = at_20_hz(each(1 * us, 5 * us))
  expect lab.record(request, each(1, 2, 3, 5, 9, 10, 100, 1_000)) == preview(readme_rig(), request)
}

test "a new request starts when the running cycle ends" {
  var lab = Lab.running(lab_rig(), 5 * us)
  _ = lab.request(at_20_hz(8 * us))
  expect lab.spacings(3) == [5_000, 8_000, 8_000]
}

test "a request replaces one that's still waiting" {
  var lab = Lab.running(lab_rig(), 5 * us)
  _ = lab.request(at_20_hz(8 * us))
  _ = lab.request(at_20_hz(9 * us))
  expect lab.spacings(2) == [5_000, 9_000]
}

test "a refusal leaves the running sequence and a waiting request alone" {
  var lab = Lab.running(lab_rig(), 5 * us)
  expect lab.request(at_20_hz(100)) fails Conflict { .. }
  expect lab.spacings(2) == [5_000, 5_000]
  _ = lab.request(at_20_hz(8 * us))
  expect lab.request(at_20_hz(100)) fails Conflict { .. }
  expect lab.spacings(2) == [5_000, 8_000]
}

test "a swap pauses only for a device that would be triggered too soon" {
  // These lasers are at their top rate, so the second can be made later but not earlier.
  for (spacing, pause) in [(8 * us, 0), (3 * us, 2 * us)] {
    var lab = Lab.running(lab_rig(), 5 * us)
    _ = lab.request(at_20_hz(spacing))
    cycles = lab.bench.run_cycles(3)
    expect cycles[1].start - cycles[0].end == pause and cycles[2].start == cycles[1].end
    expect lab.bench.faults == []
  }
}

test "the longest period and the longest recovery fit the card" {
  longest = plans.max_period_ticks * tick_nanos
  var rig = lab_rig()
  rig.first_laser.lamp.recovery = longest
  var lab = Lab.new(rig)
  _ = lab.request(Request { spacing: 5 * us, period: longest })
  expect lab.bench.run_cycles(2).map(cycle => cycle.end) == [2 * longest, 3 * longest]
  expect lab.bench.faults == []
}

// Each call to the card takes 1 ms, and a cycle ends in the middle of each request.
test "a request in every cycle can keep all from playing, unless it waits for the last one's swap" {
  var lab = Lab.new(readme_rig())
  _ = lab.request(at_20_hz(1 * us))
  _ = lab.spacings(1)
  lab.bench.bus_ticks = ms / tick_nanos
  start = lab.bench.now() + 40 * ms
  polls_first = each(false, true)
  for cycle in 0..20 {
    lab.bench.run_ticks((start + cycle * 50 * ms - lab.bench.now()) / tick_nanos)
    if not polls_first or lab.poll() != :swap_pending { _ = lab.request(at_20_hz(1_100)) }
  }

  expect lab.spacings(0).has(1_100) == polls_first
}

// Returns the time since `start`, and moves that on to now.
fn lap(lab: Lab, edit start: Int) -> Int { lab.bench.now() - replace(edit start, lab.bench.now()) }

// Each call to the card takes 1 us here, so the bench's clock counts them.
test "each of a driver's calls makes a set number of calls to the card" {
  var lab = Lab.new(readme_rig())
  lab.bench.bus_ticks = 100
  _ = lab.request(at_20_hz(5 * us))
  expect lab.bench.now() == 16 * us
  expect lab.spacings(1) == [5_000]

  var start = lab.bench.now()
  expect lab.poll() == :steady and lap(lab, edit start) == 2 * us
  expect lab.request(at_20_hz(500)) fails Conflict { .. }
  expect lap(lab, edit start) == 2 * us
  _ = lab.request(at_20_hz(6 * us))
  expect lap(lab, edit start) == 16 * us
  lab.stop()
  expect lap(lab, edit start) == 1 * us
  expect lab.spacings(1) == [5_000]

  start = lab.bench.now()
  expect lab.poll() == :stopped and lap(lab, edit start) == 2 * us
  expect lab.poll() == :stopped and lap(lab, edit start) == 1 * us
}

test "whenever the card swaps, it pauses no longer than some device needs" (seed: u32) {
  var rng = random.new(seed)
  for _ in 0..10 {
    rig = small_rig(edit rng)
    var lab = Lab.new(rig)
    for _ in 0..25 {
      lab.pass_random_time(edit rng)
      if rng.below(3) == 0 { _ = lab.poll() }
      _ = lab.request(small_request(edit rng)) catch _ { continue }
    }

    cycles = lab.bench.run_cycles(2)
    for at in 1..cycles.size {
      spare = time_to_spare(rig, cycles[at - 1], cycles[at])
      expect spare >= 0 and (cycles[at].start == cycles[at - 1].end or spare < tick_nanos)
    }
  }
}

// The bus is slow enough that cycles end, and banks swap, between any two of the driver's calls.
test "whenever the card swaps, each cycle is whole and no device is harmed" (seed: u32) {
  var rng = random.new(seed)
  for _ in 0..10 {
    rig = small_rig(edit rng)
    var lab = Lab.new(rig), accepted = List<Loaded>(), playing = 0, is_stopped = true
    for _ in 0..25 {
      lab.pass_random_time(edit rng)
      match rng.below(12) {
        0 => {
          lab.stop()
          is_stopped = true
        }
        1 => lab.replace_driver(rig)
        else => {
          request = small_request(edit rng)
          plan = lab.request(request) catch _ { continue }
          accepted.push(loaded(request, plan))
          is_stopped = false
        }
      }
    }

    // Some tables are replaced before they're played, but the rest come in order.
    cycles = lab.bench.run_cycles(2)
    for cycle in cycles {
      expect cycle.frames() == [[Flash.first], [Flash.second]]
      playing += accepted[playing..].find_where(each_table => each_table.was_played_in(cycle))
        else panic("a cycle played no table that was asked for")
    }

    expect lab.bench.faults == [] and lab.bench.is_idle() == is_stopped
    if not is_stopped {
      expect accepted[accepted.size - 1].was_played_in(cycles[cycles.size - 1])
    }
  }
}
