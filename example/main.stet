import sequencer { Driver }
import sequencer/bench { Bench }
import sequencer/card { Card }
import sequencer/rig { Camera, Device, Laser, Range, Request, Rig, ms, us }

fn main() {
  laser = Laser {
    lamp: Device { delay: 2 * us, pulse: 10 * us, recovery: 50 * ms },
    shutter: Device { delay: 140, pulse: 5 * us, recovery: 50 * ms },
    pump: Range { min: 170 * us, max: 190 * us },
    max_drift: 1 * us,
  }

  camera = Camera {
    delay: 3 * us,
    first_exposure: Range { min: 20 * us, max: 100 * us },
    second_exposure: Range { min: 20 * ms, max: 20 * ms },
    interframe: 400,
    readout: 20 * ms,
  }

  rig = Rig { first_laser: laser, second_laser: laser, camera, margin: 200 }
  var driver = Driver.new(rig), bench = Bench.new(rig)
  bench.delays.first = 600  // The first laser has drifted, and the driver doesn't know yet.

  // Ask for four pairs, with the flashes 1 us apart, at 20 Hz. A refusal would end the program.
  _ = with Card = edit bench {
    driver.record(Request { spacing: 1 * us, period: 50 * ms }, 4)
  }

  loop {
    // A real card plays by itself, so there you'd wait for a little less than a cycle.
    _ = bench.run_cycles(1)

    match (with Card = edit bench { driver.poll() }) {
      :stopped => break
      :corrected(plan) => Console.print("Corrected for a first delay of {plan.delays.first} ns.")
      :cannot_correct(conflict) => Console.print("Can't correct: {conflict}.")
      :sensor_fault(fault) => Console.print("Bad reading: {fault}.")
      :steady | :swap_pending | :still_firing => {}
    }
  }

  for pair in driver.take_pairs() {
    outcome: Text = match pair.result {
      :good(spacing) => "{spacing} ns"
      :out_of_frame(spacing) => "{spacing} ns, but out of frame"
      :sensor_fault(fault) => "{fault}"
      :unmeasured => "not measured"
    }

    Console.print("Run {pair.run}, pair {pair.number}: {outcome}")
  }
}
