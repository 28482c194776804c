// Several drivers on one card, and how one takes it over from another.

import random
import ./calls { anyone, disturb, random_call }
import ./card { tick_nanos }
import ./lab { Lab, Who, entries, good_entries }
import ./rig { Delays, ms, us }
import ./samples { at_20_hz, lab_rig, readme_rig, small_rig }
import ./sequencer { Conflict, Pair }

test "a new driver takes over a running card safely" {
  var lab = Lab.running(lab_rig(), 900 * us)
  lab.replace_driver(lab_rig())
  _ = lab.request(at_20_hz(1 * us))
  expect lab.spacings(2) == [900_000, 1_000]
}

test "a new driver plans for a running card's last reading" {
  var lab = Lab.running(lab_rig(), 5 * us)
  lab.bench.delays.second += 70
  expect lab.spacings(1) == [5_070]
  lab.replace_driver(lab_rig())
  expect lab.request(at_20_hz(5 * us)).delays == lab.bench.delays
  expect lab.spacings(2) == [5_070, 5_000]
}

test "a new driver only says stopped of a card that's idle" {
  var lab = Lab.new(readme_rig())
  expect lab.poll() == :stopped
  _ = lab.request(at_20_hz(5 * us))
  _ = lab.spacings(2)
  lab.replace_driver(readme_rig())
  expect lab.poll() == :still_firing
  expect lab.spacings(3) == [5_000, 5_000, 5_000]
  expect lab.poll() == :still_firing
  lab.stop()
  expect lab.spacings(1) == [5_000]
  expect lab.poll() == :stopped
}

test "a run that a new driver finds still ends at its count" {
  var lab = Lab.new(readme_rig())
  _ = lab.record(at_20_hz(5 * us), 1_000)
  expect lab.watch(2) == [:steady, :steady]
  lab.replace_driver(readme_rig())
  expect lab.spacings(2_000).size == 998
  expect lab.poll() == :stopped
  expect lab.take_pairs() == []
}

test "a driver whose card another has stopped doesn't restart it, and then acts as a new one" {
  var lab = Lab.new(readme_rig())
  _ = lab.request(at_20_hz(5 * us))
  expect lab.spacings(1) == [5_000]
  lab.stop(:b)
  lab.bench.delays.second = each(150, 140)
  expect lab.spacings(9).size == 1 and lab.poll(:b) == :stopped

  expect lab.poll() == :stopped and lab.poll() == :stopped
  lab.bench.run_ticks(5_000 * ms / tick_nanos)
  expect lab.spacings(0) == []
  expect lab.request(at_20_hz(5 * us)).delays == Delays { first: 140, second: 140 }
  expect lab.spacings(2).size == 2
}

test "another driver's polls and refusals take nothing over" {
  var lab = Lab.new(readme_rig())
  _ = lab.request(at_20_hz(5 * us))
  expect lab.spacings(1) == [5_000]
  expect lab.poll(:b) == :still_firing
  expect lab.request(at_20_hz(500), :b) fails Conflict { .. }
  expect lab.drift_to(140, 150) is :corrected(_)
}

test "a driver that's taken over corrects and logs nothing, until it takes the card back" {
  var lab = Lab.new(readme_rig())
  _ = lab.record(at_20_hz(5 * us), 100)
  expect lab.watch(1) == [:steady]
  _ = lab.request(at_20_hz(6 * us), :b)
  expect lab.spacings(3) == [5_000, 6_000, 6_000]

  expect lab.drift_to(140, 150) == :still_firing
  expect lab.spacings(2) == [6_010, 6_010]
  expect lab.driver().log.entries == good_entries(1, 1, 5_000)

  expect lab.record(at_20_hz(5 * us), 2).delays == Delays { first: 140, second: 150 }
  for spacing in [6_010, 5_000, 5_000] {
    expect lab.spacings(1) == [spacing]
    _ = lab.poll()
  }

  expect lab.take_pairs() == good_entries(1, 1, 5_000) + good_entries(2, 2, 5_000)
  expect lab.poll(:b) == :stopped
}

test "another driver's stop loses the unlogged pairs even on an idle card, but its poll doesn't" {
  var lab = Lab.new(readme_rig())
  _ = lab.record(at_20_hz(5 * us), 3)
  expect lab.spacings(9).size == 3
  does_stop = each(true, false)
  if does_stop { lab.stop(:b) } else { expect lab.poll(:b) == :stopped }
  expect lab.poll() == :stopped
  expect lab.take_pairs()
    == if does_stop { [] } else { entries(1, [:unmeasured, :unmeasured, :good(5_000)]) }

  _ = lab.record(at_20_hz(5 * us), 1)
  expect lab.watch(1) == [:stopped]
  expect lab.take_pairs() == good_entries(2, 1, 5_000)
}

test "a driver that has only stopped the card can be taken over, and forgets the delays it read" {
  for (does_stop, second) in [(true, 140), (false, 150)] {
    var lab = Lab.new(readme_rig())
    lab.bench.delays.second = 150
    _ = lab.request(at_20_hz(5 * us))
    _ = lab.bench.run_cycles(1)
    if does_stop { lab.stop(:b) }
    expect lab.request(at_20_hz(500), :b) fails Conflict { .. }
    expect lab.request(at_20_hz(5 * us)).delays == Delays { first: 140, second: 150 }

    // This reading is bad, so B goes by the delays that it has.
    lab.bench.delays.first = 1_640
    _ = lab.bench.run_cycles(1)
    expect lab.request(at_20_hz(5 * us), :b).delays == Delays { first: 140, second }
    expect lab.bench.faults == []
  }
}

// The same calls go to a second card, whose drivers are replaced as soon as they're taken over.
test "a driver that's been taken over acts as a new one, but its run numbers go on" (seed: u32) {
  var rng = random.new(seed)
  for _ in 0..10 {
    rig = small_rig(edit rng)
    var lab = Lab.new(rig), twin = Lab.new(rig)
    var holder: Who? = none, runs = [0; 3], earlier_runs = [0; 3]
    for step in 0..60 {
      var twin_rng = copy rng
      disturb(edit lab, rig, edit rng)
      disturb(edit twin, rig, edit twin_rng)
      call = random_call(edit rng, step)
      who: Who = if rng.below(2) == 0 { holder else :a } else { anyone(edit rng) }
      answer = call.make(edit lab, who)
      expect answer == call.make(edit twin, who)
      expect lab.bench.run_cycles(0) == twin.bench.run_cycles(0)
      expect lab.take_pairs(who)
        == twin.take_pairs(who).map(pair => Pair { ..pair, run: pair.run + earlier_runs[Int(who)] })

      if answer is :accepted(_) and call is :request(_, some(_)) { runs[Int(who)] += 1 }
      if answer is :accepted(_) or call is :stop {
        if holder is some(earlier) and earlier != who {
          twin.replace_driver(rig, earlier)
          earlier_runs[Int(earlier)] = runs[Int(earlier)]
        }

        holder = who
      }
    }
  }
}
