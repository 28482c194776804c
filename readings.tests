// Which readings the driver follows and which it reports, when they're bad or old.

import random
import ./bench { Cycle }
import ./calls { random_call }
import ./card { Reading, tick_nanos }
import ./cycles { edges }
import ./lab { Lab, Who, entries }
import ./rig { Delays, Flash, Rig, ms, us }
import ./samples { at_20_hz, lab_rig, readme_rig, small_request, small_rig }
import ./sequencer { Conflict, Poll, SensorFault }

test "a missing or stray reading is reported, and moves nothing" {
  var lab = Lab.running(lab_rig(), 5 * us)
  lab.bench.false_reading = Reading { first: 500, second: none }
  expect lab.poll() == :sensor_fault(:no_light(:second))
  lab.bench.false_reading = Reading { first: 1_141, second: 160 }
  expect lab.poll() == :sensor_fault(:out_of_range(:first, 1_141))
  _ = lab.request(at_20_hz(8 * us))
  expect lab.spacings(2) == [5_000, 8_000]

  lab.bench.false_reading = Reading { first: 1_140, second: 160 }
  expect lab.poll() is :corrected(_)
}

test "a bad reading is reported even if there's a new request in every cycle" {
  var lab = Lab.running(lab_rig(), 900)
  lab.bench.delays.first = 1_640  // That's too far to be believed.
  for spacing in [910, 920, 930] {
    expect lab.bench.run_cycles(1)[0].frames() == [[], [Flash.first, :second]]
    _ = lab.request(at_20_hz(spacing))
    expect lab.poll() == :sensor_fault(:out_of_range(:first, 1_640))
  }

  // The fault didn't cancel the request that was waiting.
  lab.bench.delays.first = 140
  expect lab.spacings(2) == [920, 930]
}

test "a sensor fault's words name the laser that's at fault" {
  for (first, second, words) in [
    (none, some(140), "the sensor saw no first flash"),
    (some(140), none, "the sensor saw no second flash"),
    (some(1_141), some(140), "the first laser can't have drifted to 1,141 ns"),
    (some(1_640), some(140), "the first laser can't have drifted to 1,640 ns"),
    (some(140), some(1_142), "the second laser can't have drifted to 1,142 ns"),
  ] {
    var lab = Lab.running(readme_rig(), 5 * us)
    lab.bench.false_reading = Reading { first, second }
    expect lab.poll() is :sensor_fault(fault) and "{fault}" == words
  }
}

test "a spoiled single shot is reported, once" {
  var lab = Lab.new(readme_rig())
  lab.bench.delays.first = 1_640
  _ = lab.request(at_20_hz(900))
  lab.stop()
  expect lab.poll() == :still_firing
  expect lab.bench.run_cycles(9).map(cycle => cycle.frames()) == [[[], [Flash.first, :second]]]
  expect lab.poll() == :sensor_fault(:out_of_range(:first, 1_640))
  expect lab.poll() == :stopped
  expect lab.poll() == :stopped
}

// What a poll should say of a cycle's reading, if only the first laser has drifted.
fn fault_in(cycle: Cycle, rig: Rig) -> SensorFault? {
  light = cycle.flashes.first_where(each_light => each_light.laser == :first)
    else return :no_light(:first)
  delay = light.time - edges(cycle, :first_shutter)[0]
  if delay <= rig.first_laser.shutter.delay + rig.first_laser.max_drift { return none }
  :out_of_range(:first, delay)
}

test "however a sequence ends, its last cycle is judged before a poll says stopped" (seed: u32) {
  var rng = random.new(seed)
  for _ in 0..30 {
    rig = small_rig(edit rng)
    var lab = Lab.new(rig), last_fault: SensorFault? = none
    _ = lab.request(small_request(edit rng)) catch _ { continue }
    loop {
      lab.bench.delays.first = rig.first_laser.shutter.delay + rng.below(200)
      lab.pass_random_time(edit rng, wait: 30)
      match rng.below(8) {
        0 | 1 => lab.stop()
        2 => _ = lab.request(small_request(edit rng)) catch _ { continue }
        else => match lab.poll() {
          :sensor_fault(fault) => last_fault = fault
          :stopped => break
          else => {}
        }
      }
    }

    expect lab.bench.is_idle()
    cycles = lab.bench.run_cycles(0)
    if fault_in(cycles[cycles.size - 1], rig) is some(fault) { expect last_fault == fault }

    // That's the end of the sequence, and another stop doesn't bring it up again.
    lab.bench.false_reading = Reading { first: none, second: none }
    expect lab.poll() == :stopped
    lab.stop()
    expect lab.poll() == :stopped
  }
}

test "a new driver plans for a laser that was replaced while the card was idle" {
  var lab = Lab.new(readme_rig()), rig = readme_rig()
  lab.play_and_stop(at_20_hz(1 * us))
  rig.first_laser.shutter.delay = 600
  lab.bench.delays.first = 600
  lab.replace_driver(rig)
  expect lab.request(at_20_hz(1 * us)).delays == Delays { first: 600, second: 140 }
  expect lab.poll() == :steady
  for _ in 0..3 {
    expect lab.spacings(1) == [1_000]
    expect lab.poll() == :steady
  }
}

test "a new driver goes back to its rig's delays if the card goes idle before it starts" {
  var lab = Lab.running(lab_rig(), 5 * us)
  lab.bench.delays.second += 70
  expect lab.spacings(1) == [5_070]
  lab.replace_driver(lab_rig())
  expect lab.request(at_20_hz(100)) fails Conflict { .. }
  lab.stop()
  expect lab.spacings(9) == [5_070]
  expect lab.request(at_20_hz(5 * us)).delays == lab_rig().nominal_delays()

  // The next cycle's reading is followed, though it's the same as the one that was ignored.
  expect lab.poll() == :steady
  expect lab.spacings(1) == [5_070]
  expect lab.poll() is :corrected(plan) and plan.delays == lab.bench.delays
}

test "an idle card's reading doesn't get a new driver's tight request refused" {
  var lab = Lab.new(readme_rig())
  lab.bench.delays = Delays { first: 143, second: 143 }
  lab.play_and_stop(at_20_hz(5 * us))
  lab.replace_driver(readme_rig())
  expect lab.request(at_20_hz(800)).delays == Delays { first: 140, second: 140 }
}

test "a new driver doesn't report a bad reading that it found on an idle card" {
  var lab = Lab.new(readme_rig())
  lab.bench.delays = Delays { first: 1_640, second: 140 }
  lab.play_and_stop(at_20_hz(5 * us))
  lab.bench.delays.first = 140
  lab.replace_driver(readme_rig())
  expect lab.poll() == :stopped
  _ = lab.request(at_20_hz(5 * us))
  expect lab.poll() == :steady
  lab.stop()
  expect lab.poll() == :still_firing
}

test "a new driver's polls report no bad reading of a sequence that it found running" {
  var lab = Lab.running(readme_rig(), 5 * us)
  lab.bench.false_reading = Reading { first: none, second: 140 }
  expect lab.poll(:b) == :still_firing
  lab.stop(:b)
  _ = lab.bench.run_cycles(1)
  expect lab.poll(:b) == :stopped
}

test "a new driver that takes over just after a bad reading plans for its rig's delays" {
  var lab = Lab.new(readme_rig())
  lab.bench.delays.first = 700
  _ = lab.request(at_20_hz(1 * us))
  expect lab.watch(3) is [:corrected(_), :steady, :steady]
  lab.bench.false_reading = Reading { first: 700, second: none }
  expect lab.record(at_20_hz(1 * us), 1, :b).delays == Delays { first: 140, second: 140 }
  lab.bench.false_reading = none
  _ = lab.bench.run_cycles(9)
  expect lab.poll(:b) == :stopped and lab.take_pairs(:b) == entries(1, [:out_of_frame(440)])
}

test "a driver that restarts after its own stop plans for the latest reading" {
  var lab = Lab.new(readme_rig())
  lab.bench.delays = Delays { first: 143, second: 143 }
  lab.play_and_stop(at_20_hz(5 * us))
  expect lab.request(at_20_hz(5 * us)).delays == Delays { first: 143, second: 143 }
}

test "a restart after a poll has said stopped plans for the latest believable reading" {
  var lab = Lab.new(readme_rig())
  lab.bench.delays.first = 600
  _ = lab.record(at_20_hz(1 * us), 2)
  expect lab.watch(1) == [:still_firing]
  lab.bench.delays.first = each(600, 1_640)
  _ = lab.watch(1)
  expect lab.poll() == :stopped
  expect lab.record(at_20_hz(1 * us), 3).delays == Delays { first: 600, second: 140 }
}

test "a restart plans for the latest reading, however old it is" {
  var lab = Lab.new(readme_rig())
  lab.bench.delays.first = 700
  _ = lab.record(at_20_hz(1 * us), 1)
  expect lab.watch(1) == [:stopped]
  expect lab.take_pairs() == entries(1, [:out_of_frame(440)])

  lab.bench.delays.first = 140
  lab.bench.run_ticks(3_600_000 * ms / tick_nanos)
  expect lab.record(at_20_hz(1 * us), 3).delays == Delays { first: 700, second: 140 }
  expect lab.watch(3) is [:corrected(_), :still_firing, :stopped]
  expect lab.take_pairs() == entries(2, [:good(1_560), :good(1_560), :good(1_000)])
}

const stray: Poll = :sensor_fault(:out_of_range(:first, 1_640))

test "once a poll has said stopped, a new run doesn't report the last run's fault" {
  for (delay, answers) in [
    (140, [Poll.steady, :still_firing, :stopped]),
    (1_640, [stray, stray, stray]),
  ] {
    var lab = Lab.new(readme_rig())
    lab.bench.delays.first = 1_640
    _ = lab.record(at_20_hz(1 * us), 1)
    _ = lab.bench.run_cycles(1)
    expect lab.poll() == stray and lab.poll() == :stopped
    lab.bench.delays.first = delay
    _ = lab.record(at_20_hz(1 * us), 3)
    expect lab.poll() == :steady
    expect lab.watch(3) == answers
  }
}

test "until a poll has said stopped, a new run still reports the last run's fault" {
  var lab = Lab.new(readme_rig())
  lab.bench.delays.first = 1_640
  _ = lab.record(at_20_hz(1 * us), 1)
  _ = lab.bench.run_cycles(1)
  if each(false, true) { expect lab.poll() == stray }
  lab.bench.delays.first = 140
  _ = lab.record(at_20_hz(1 * us), 3)
  expect lab.poll() == stray
  expect lab.take_pairs() == entries(1, [:sensor_fault(:out_of_range(:first, 1_640))])
}

test "a driver that has said stopped doesn't report an older fault when it takes a running card" {
  var lab = Lab.new(readme_rig())
  lab.bench.delays.first = 1_640
  _ = lab.record(at_20_hz(1 * us), 1)
  _ = lab.bench.run_cycles(1)
  has_polled = each(true, false)
  if has_polled { expect lab.poll(:b) == :stopped }
  lab.bench.delays.first = 140
  _ = lab.request(at_20_hz(1 * us))
  _ = lab.request(at_20_hz(1 * us), :b)
  expect lab.poll(:b) == if has_polled { Poll.swap_pending } else { stray }
  expect lab.bench.faults == []
}

test "only the driver whose request is playing reports a fault, and only until it's taken over" {
  var lab = Lab.new(readme_rig())
  _ = lab.request(at_20_hz(5 * us))
  _ = lab.bench.run_cycles(1)
  lab.bench.delays.first = 1_640
  _ = lab.bench.run_cycles(1)
  expect lab.poll(:b) == :still_firing and lab.poll() == stray
  lab.stop(:b)
  _ = lab.bench.run_cycles(1)
  expect lab.poll(:b) == :stopped and lab.poll() == :stopped
  expect lab.bench.faults == []
}

test "a poll reports a bad reading unless it's from before its driver said stopped" (seed: u32) {
  var rng = random.new(seed)
  for _ in 0..10 {
    rig = small_rig(edit rng)
    var lab = Lab.new(rig), ended = 0

    // How many cycles had ended when each driver's poll last said stopped.
    var ended_when_stopped = [0; 3]

    // Every cycle's reading is bad.
    lab.bench.delays.first = rig.first_laser.shutter.delay + rig.first_laser.max_drift + 1
    for step in 0..100 {
      wait = 1 << rng.below(8)
      lab.pass_random_time(edit rng, wait, speeds: 5)
      who = Who.all[rng.below(1 + rng.below(Who.all.size))]
      call = random_call(edit rng, step)
      if call is not :poll {
        _ = call.make(edit lab, who)
        continue
      }

      (said, sample) = lab.poll_with_sample(who)
      ended += lab.bench.run_cycles(0).size
      expect (said is :sensor_fault(_))
        == (sample is some(seen)
          and seen.reading is not none
          and seen.ended > ended_when_stopped[Int(who)])
      if said is :stopped { ended_when_stopped[Int(who)] = ended }
    }
  }
}
