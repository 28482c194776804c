// Several drivers share a card on a slow bus, and call it at random. Every request has a longer
// period than the one before, so a cycle's length says which one it played.

import random { Rng }
import ./bench { Cycle }
import ./lab { Lab, Who }
import ./rig { Delays, Request, Rig }
import ./samples { small_rig }
import ./sequencer { Pair, PairCount, Poll }

// A request with a count is a `record`.
type Call = request(Request, PairCount?) | poll | stop
type Answer = accepted(sequencer.Plan) | refused(sequencer.Conflict) | polled(Poll) | none_given

fn period_at(step: Int) -> Int { 450 + 10 * step }

fn random_call(edit rng: Rng, step: Int) -> Call {
  request = Request { spacing: rng.below(250), period: period_at(step) }
  match rng.below(10) {
    0 => :request(request, none)
    1 => :request(request, 1 + rng.below(6))
    2 | 3 => :stop
    else => :poll
  }
}

fn Call.make(self, edit lab: Lab, who: Who) -> Answer {
  match self {
    :request(request, some(count)) => Answer.accepted(lab.record(request, count, who))
    :request(request, none) => :accepted(lab.request(request, who))
    :poll => :polled(lab.poll(who))
    :stop => {
      lab.stop(who)
      :none_given
    }
  } catch conflict {
    :refused(conflict)
  }
}

// The lasers drift, the bus changes its speed, and some time passes.
fn disturb(edit lab: Lab, rig: Rig, edit rng: Rng) {
  lab.bench.delays = Delays {
    first: rig.first_laser.shutter.delay + rng.below(40),
    second: rig.second_laser.shutter.delay + rng.below(40),
  }

  lab.pass_random_time(edit rng, wait: 80)
}

fn anyone(edit rng: Rng) -> Who { Who.all[rng.below(Who.all.size)] }

test "nothing that's called after a stop makes the stopped sequence play longer" (seed: u32) {
  var rng = random.new(seed)
  for _ in 0..10 {
    rig = small_rig(edit rng)
    var lab = Lab.new(rig), cycles = List<Cycle>()

    // For each stop, its step and how many cycles had ended or begun when it returned.
    var stops = List<(Int, Int)>()
    for step in 0..60 {
      disturb(edit lab, rig, edit rng)
      call = random_call(edit rng, step)
      _ = call.make(edit lab, anyone(edit rng))
      cycles.append(lab.bench.run_cycles(0))
      if call is :stop {
        stops.push((step, cycles.size + if lab.bench.is_idle() { 0 } else { 1 }))
      }
    }

    cycles.append(lab.bench.run_cycles(3))
    for (step, begun) in stops {
      expect cycles.size >= begun
      expect cycles[begun..].all(cycle => cycle.end - cycle.start > period_at(step))
    }
  }
}

test "no device is harmed, and after any poll says stopped only a request fires one" (seed: u32) {
  var rng = random.new(seed)
  for _ in 0..10 {
    rig = small_rig(edit rng)
    var lab = Lab.new(rig), was_told_stopped = false
    for step in 0..60 {
      disturb(edit lab, rig, edit rng)
      answer = random_call(edit rng, step).make(edit lab, anyone(edit rng))
      played = lab.bench.run_cycles(0)
      if answer is :accepted(_) { was_told_stopped = false }
      if was_told_stopped { expect played.is_empty() }
      if answer is :polled(:stopped) { was_told_stopped = true }
      if was_told_stopped { expect lab.bench.is_idle() }
      expect lab.bench.faults == []
    }
  }
}

// The same calls go to a second card, whose drivers are replaced as soon as they're taken over.
test "a driver that's been taken over acts as a new one, but its run numbers go on" (seed: u32) {
  var rng = random.new(seed)
  for _ in 0..10 {
    rig = small_rig(edit rng)
    var lab = Lab.new(rig), twin = Lab.new(rig)
    var holder: Who? = none, runs = [0; 3], earlier_runs = [0; 3]
    for step in 0..60 {
      var twin_rng = copy rng
      disturb(edit lab, rig, edit rng)
      disturb(edit twin, rig, edit twin_rng)
      call = random_call(edit rng, step)
      who: Who = if rng.below(2) == 0 { holder else :a } else { anyone(edit rng) }
      answer = call.make(edit lab, who)
      expect answer == call.make(edit twin, who)
      expect lab.bench.run_cycles(0) == twin.bench.run_cycles(0)
      expect lab.take_pairs(who)
        == twin.take_pairs(who).map(pair => Pair { ..pair, run: pair.run + earlier_runs[Int(who)] })

      if answer is :accepted(_) and call is :request(_, some(_)) { runs[Int(who)] += 1 }
      if answer is :accepted(_) or call is :stop {
        if holder is some(earlier) and earlier != who {
          twin.replace_driver(rig, earlier)
          earlier_runs[Int(earlier)] = runs[Int(earlier)]
        }

        holder = who
      }
    }
  }
}

test "a poll reports a bad reading unless it's from before its driver said stopped" (seed: u32) {
  var rng = random.new(seed)
  for _ in 0..10 {
    rig = small_rig(edit rng)
    var lab = Lab.new(rig), ended = 0

    // How many cycles had ended when each driver's poll last said stopped.
    var ended_when_stopped = [0; 3]

    // Every cycle's reading is bad.
    lab.bench.delays.first = rig.first_laser.shutter.delay + rig.first_laser.max_drift + 1
    for step in 0..100 {
      wait = 1 << rng.below(8)
      lab.pass_random_time(edit rng, wait, speeds: 5)
      who = Who.all[rng.below(1 + rng.below(Who.all.size))]
      call = random_call(edit rng, step)
      if call is not :poll {
        _ = call.make(edit lab, who)
        continue
      }

      (said, sample) = lab.poll_with_sample(who)
      ended += lab.bench.run_cycles(0).size
      expect (said is :sensor_fault(_))
        == (sample is some(seen)
          and seen.reading is not none
          and seen.ended > ended_when_stopped[Int(who)])
      if said is :stopped { ended_when_stopped[Int(who)] = ended }
    }
  }
}
