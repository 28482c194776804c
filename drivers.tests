// Several drivers share a card on a slow bus, and call it at random. Every request has a longer
// period than the one before, so a cycle's length says which one it played.

import random { Rng }
import ./bench { Bench, Cycle }
import ./card { Bank, Card, Length, RowCount, RowIndex, Sample, Status }
import ./lab { Lab, Who }
import ./rig { Delays, Request, Rig, us }
import ./samples { at_20_hz, readme_rig, small_rig }
import ./sequencer { Driver, Pair, PairCount, Poll }

// A request with a count is a `record`.
type Call = request(Request, PairCount?) | poll | stop
type Answer = accepted(sequencer.Plan) | refused(sequencer.Conflict) | polled(Poll) | none_given

fn period_at(step: Int) -> Int { 450 + 10 * step }

fn random_call(edit rng: Rng, step: Int) -> Call {
  request = Request { spacing: rng.below(250), period: period_at(step) }
  match rng.below(10) {
    0 => :request(request, none)
    1 => :request(request, 1 + rng.below(6))
    2 | 3 => :stop
    else => :poll
  }
}

fn Call.make(self, edit lab: Lab, who: Who) -> Answer {
  match self {
    :request(request, some(count)) => Answer.accepted(lab.record(request, count, who))
    :request(request, none) => :accepted(lab.request(request, who))
    :poll => :polled(lab.poll(who))
    :stop => {
      lab.stop(who)
      :none_given
    }
  } catch conflict {
    :refused(conflict)
  }
}

// The lasers drift, the bus changes its speed, and some time passes.
fn disturb(edit lab: Lab, rig: Rig, edit rng: Rng) {
  lab.bench.delays = Delays {
    first: rig.first_laser.shutter.delay + rng.below(40),
    second: rig.second_laser.shutter.delay + rng.below(40),
  }

  lab.pass_random_time(edit rng, wait: 80)
}

fn anyone(edit rng: Rng) -> Who { Who.all[rng.below(Who.all.size)] }

test "nothing that's called after a stop makes the stopped sequence play longer" (seed: u32) {
  var rng = random.new(seed)
  for _ in 0..10 {
    rig = small_rig(edit rng)
    var lab = Lab.new(rig), cycles = List<Cycle>()

    // For each stop, its step and how many cycles had ended or begun when it returned.
    var stops = List<(Int, Int)>()
    for step in 0..60 {
      disturb(edit lab, rig, edit rng)
      call = random_call(edit rng, step)
      _ = call.make(edit lab, anyone(edit rng))
      cycles.append(lab.bench.run_cycles(0))
      if call is :stop {
        stops.push((step, cycles.size + if lab.bench.is_idle() { 0 } else { 1 }))
      }
    }

    cycles.append(lab.bench.run_cycles(3))
    for (step, begun) in stops {
      expect cycles.size >= begun
      expect cycles[begun..].all(cycle => cycle.end - cycle.start > period_at(step))
    }
  }
}

test "no device is harmed, and after any poll says stopped only a request fires one" (seed: u32) {
  var rng = random.new(seed)
  for _ in 0..10 {
    rig = small_rig(edit rng)
    var lab = Lab.new(rig), was_told_stopped = false
    for step in 0..60 {
      disturb(edit lab, rig, edit rng)
      answer = random_call(edit rng, step).make(edit lab, anyone(edit rng))
      played = lab.bench.run_cycles(0)
      if answer is :accepted(_) { was_told_stopped = false }
      if was_told_stopped { expect played.is_empty() }
      if answer is :polled(:stopped) { was_told_stopped = true }
      if was_told_stopped { expect lab.bench.is_idle() }
      expect lab.bench.faults == []
    }
  }
}

// The same calls go to a second card, whose drivers are replaced as soon as they're taken over.
test "a driver that's been taken over acts as a new one, but its run numbers go on" (seed: u32) {
  var rng = random.new(seed)
  for _ in 0..10 {
    rig = small_rig(edit rng)
    var lab = Lab.new(rig), twin = Lab.new(rig)
    var holder: Who? = none, runs = [0; 3], earlier_runs = [0; 3]
    for step in 0..60 {
      var twin_rng = copy rng
      disturb(edit lab, rig, edit rng)
      disturb(edit twin, rig, edit twin_rng)
      call = random_call(edit rng, step)
      who: Who = if rng.below(2) == 0 { holder else :a } else { anyone(edit rng) }
      answer = call.make(edit lab, who)
      expect answer == call.make(edit twin, who)
      expect lab.bench.run_cycles(0) == twin.bench.run_cycles(0)
      expect lab.take_pairs(who)
        == twin.take_pairs(who).map(pair => Pair { ..pair, run: pair.run + earlier_runs[Int(who)] })

      if answer is :accepted(_) and call is :request(_, some(_)) { runs[Int(who)] += 1 }
      if answer is :accepted(_) or call is :stop {
        if holder is some(earlier) and earlier != who {
          twin.replace_driver(rig, earlier)
          earlier_runs[Int(earlier)] = runs[Int(earlier)]
        }

        holder = who
      }
    }
  }
}

test "a poll reports a bad reading unless it's from before its driver said stopped" (seed: u32) {
  var rng = random.new(seed)
  for _ in 0..10 {
    rig = small_rig(edit rng)
    var lab = Lab.new(rig), ended = 0

    // How many cycles had ended when each driver's poll last said stopped.
    var ended_when_stopped = [0; 3]

    // Every cycle's reading is bad.
    lab.bench.delays.first = rig.first_laser.shutter.delay + rig.first_laser.max_drift + 1
    for step in 0..100 {
      wait = 1 << rng.below(8)
      lab.pass_random_time(edit rng, wait, speeds: 5)
      who = Who.all[rng.below(1 + rng.below(Who.all.size))]
      call = random_call(edit rng, step)
      if call is not :poll {
        _ = call.make(edit lab, who)
        continue
      }

      (said, sample) = lab.poll_with_sample(who)
      ended += lab.bench.run_cycles(0).size
      expect (said is :sensor_fault(_))
        == (sample is some(seen)
          and seen.reading is not none
          and seen.ended > ended_when_stopped[Int(who)])
      if said is :stopped { ended_when_stopped[Int(who)] = ended }
    }
  }
}

// A bench whose stop button is pressed between two of a driver's calls to the card, as it could be
// from another thread.
unique type Interrupted {
  bench: Bench,
  calls_left: Int,

  // Whether the driver is then held up until the button's poll has said `stopped`.
  is_held_up: Bool,

  button: Driver = Driver.new(readme_rig()),
}

fn Interrupted.count_call(edit self) {
  @calls_left -= 1
  if @calls_left != -1 { return }
  with Card = edit @bench { @button.stop() }
  if not @is_held_up { return }
  while (with Card = edit @bench { @button.poll() }) != :stopped { @bench.run_ticks(1_000_000) }
}

Interrupted is Card {
  fn status(edit self) -> Status {
    @count_call()
    with Card = edit @bench { Card.status() }
  }

  fn disarm(edit self) -> Status {
    @count_call()
    with Card = edit @bench { Card.disarm() }
  }

  fn write_row(edit self, bank: Bank, index: RowIndex, word: u32) {
    @count_call()
    with Card = edit @bench { Card.write_row(bank, index, word) }
  }

  fn arm(edit self, rows: RowCount, lead_in: u32, length: Length, turn: Int) -> Size {
    @count_call()
    with Card = edit @bench { Card.arm(rows, lead_in, length, turn) }
  }

  fn stop(edit self) -> Status {
    @count_call()
    with Card = edit @bench { Card.stop() }
  }

  fn read_sensor(edit self) -> Sample {
    @count_call()
    with Card = edit @bench { Card.read_sensor() }
  }

  fn clear_sensor(edit self) {
    @count_call()
    with Card = edit @bench { Card.clear_sensor() }
  }
}

// The calls that can load a table.
type Loading = poll | request | record

test "a stop in the middle of another driver's correction or request isn't undone" {
  call = each(Loading.all)
  is_held_up = each(false, true)
  for calls_left in 0..99 {
    var driver = Driver.new(readme_rig()), bench = Bench.new(readme_rig())
    _ = with Card = edit bench { driver.request(at_20_hz(5 * us)) }
    bench.delays.second = 150
    _ = bench.run_cycles(1)
    var wired = Interrupted { bench, calls_left, is_held_up }
    with Card = edit wired {
      match call {
        :poll => _ = driver.poll()
        :request => _ = driver.request(at_20_hz(6 * us))
        :record => _ = driver.record(at_20_hz(6 * us), 9)
      }
    }

    if wired.calls_left >= 0 {
      expect calls_left > 12  // There's been a stop before each call of a whole load.
      return
    }

    var spacings = List<Int>(), is_stopped = true
    for _ in 0..4 {
      spacings.append(wired.bench.run_cycles(1).filter_map(cycle => cycle.spacing()))
      if (with Card = edit wired.bench { driver.poll() }) != :stopped { is_stopped = false }
    }

    // A request that has yet to ask for the card's status comes after the stop, and so it plays. If
    // the card is idle by then, it's planned for the rig's delays until its first correction.
    expect wired.bench.faults == []
    if call is :poll or calls_left >= 2 {
      expect is_stopped and spacings == [5_010]
    } else if is_held_up {
      expect spacings == [5_010, 6_010, 6_010, 6_000, 6_000]
    } else {
      expect spacings == [5_010, 6_000, 6_000, 6_000]
    }
  }
}
