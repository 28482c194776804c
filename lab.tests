// A bench with drivers wired to it. The tests of the whole driver make their calls through this.

import random { Rng }
import ./bench { Bench }
import ./card { Card, Sample }
import ./rig { Delays, Flash, Request, Rig }
import ./samples { at_20_hz }
import ./sequencer { Driver, Pair, PairCount, PairResult, Plan, Poll }

// One of a lab's drivers. A call goes to A unless it names another.
pub type Who = a | b | c

pub unique type Lab { pub bench: Bench, drivers: List<Driver> }

// A fresh card, and new drivers.
pub fn Lab.new(rig: Rig) -> Lab {
  Lab { bench: Bench.new(rig), drivers: Who.all.map(_ => Driver.new(rig)) }
}

// A lab that's a little way into the third cycle of A's request, at 20 Hz.
pub fn Lab.running(rig: Rig, spacing: Int) -> Lab {
  var lab = Lab.new(rig)
  _ = lab.request(at_20_hz(spacing))
  expect lab.spacings(2) == [spacing, spacing]
  lab.bench.run_ticks(100)
  lab
}

pub fn Lab.driver(self, who: Who = :a) -> read Driver { @drivers[Int(who)] }

pub fn Lab.replace_driver(edit self, rig: Rig, who: Who = :a) {
  @drivers[Int(who)] = Driver.new(rig)
}

pub fn Lab.request(edit self, request: Request, who: Who = :a) -> Plan {
  with Card = edit @bench { @drivers[Int(who)].request(request) }
}

pub fn Lab.record(edit self, request: Request, count: PairCount, who: Who = :a) -> Plan {
  with Card = edit @bench { @drivers[Int(who)].record(request, count) }
}

pub fn Lab.poll(edit self, who: Who = :a) -> Poll {
  with Card = edit @bench { @drivers[Int(who)].poll() }
}

// Polls, and also returns what the poll read from the sensor, if it read it.
pub fn Lab.poll_with_sample(edit self, who: Who = :a) -> (Poll, Sample?) {
  reads = Card.read_sensor.calls.size
  answer = @poll(who)
  if Card.read_sensor.calls.size > reads and last Card.read_sensor returned sample {
    return (answer, sample)
  }

  (answer, none)
}

pub fn Lab.stop(edit self, who: Who = :a) {
  with Card = edit @bench { @drivers[Int(who)].stop() }
}

pub fn Lab.take_pairs(edit self, who: Who = :a) -> List<Pair> { @drivers[Int(who)].take_pairs() }

// Plays some cycles and returns their spacings. Each has to have one flash in each frame.
pub fn Lab.spacings(edit self, count: Size) -> List<Int> {
  cycles = @bench.run_cycles(count)
  expect @bench.faults == []
  for cycle in cycles { expect cycle.frames() == [[Flash.first], [Flash.second]] }
  cycles.filter_map(cycle => cycle.spacing())
}

// Plays this many cycles, and returns what a poll says after each.
pub fn Lab.watch(edit self, count: Size) -> List<Poll> {
  var answers = List<Poll>()
  for _ in 0..count {
    expect @bench.run_cycles(1).size == 1 and @bench.faults == []
    answers.push(@poll())
  }

  answers
}

// Plays a cycle with these true delays, and then polls.
pub fn Lab.drift_to(edit self, first: Int, second: Int) -> Poll {
  @bench.delays = Delays { first, second }
  @watch(1)[0]
}

// Plays a few cycles of this request, stops it, and waits for the card to go idle, with no poll.
pub fn Lab.play_and_stop(edit self, request: Request) {
  _ = @request(request)
  _ = @bench.run_cycles(2)
  @stop()
  _ = @bench.run_cycles(9)
  expect @bench.is_idle()
}

// Gives the bus a random speed, and lets fewer than `wait` ticks pass. On a small rig, cycles then
// end and banks swap between any two of a driver's calls to the card. Most buses are quick, and
// each further one of the `speeds` doubles the longest that a call can take.
pub fn Lab.pass_random_time(edit self, edit rng: Rng, wait: Int = 60, speeds: Int = 7) {
  @bench.bus_ticks = rng.below(1 << rng.below(speeds))
  @bench.run_ticks(rng.below(wait))
}

// The log of a run whose pairs had these results.
pub fn entries(run: Size, results: [PairResult]) -> List<Pair> {
  List.filled_by(results.size, at => Pair { run, number: at + 1, result: results[at] })
}

pub fn good_entries(run: Size, count: Size, spacing: Int) -> List<Pair> {
  entries(run, List.filled(count, PairResult.good(spacing)))
}
