// Runs the driver on the simulated bench: it starts, is refused, changes its spacing, and follows
// a laser that's warming up.

import sequencer { Driver, Plan, Pulse }
import sequencer/bench { Bench }
import sequencer/card { Card, tick_nanos }
import sequencer/rig { Camera, Device, Laser, Range, Request, Rig, ms, us }

fn nd_yag(shutter_delay: Int) -> Laser {
  Laser {
    lamp: Device { delay: 2 * us, pulse: 10 * us, recovery: 50 * ms },
    shutter: Device { delay: shutter_delay, pulse: 5 * us, recovery: 50 * ms },
    pump: Range { min: 170 * us, max: 190 * us },
    max_drift: 1 * us,
  }
}

fn piv_rig() -> Rig {
  Rig {
    first_laser: nd_yag(140),
    second_laser: nd_yag(160),
    camera: Camera {
      delay: 3 * us,
      first_exposure: Range { min: 20 * us, max: 100 * us },
      second_exposure: Range { min: 20 * ms, max: 20 * ms },
      interframe: 400,
      readout: 20 * ms,
    },
    margin: 200,
  }
}

fn main() {
  var driver = Driver.new(piv_rig()), bench = Bench.new(piv_rig())

  Console.print("Asking for flashes 5 us apart, at 20 Hz.")
  print_plan(with Card = edit bench {
    driver.request(Request { spacing: 5 * us, period: 50 * ms })
  })

  print_table(bench.run_cycles(1)[0].words)

  for spacing in [500, 2 * us] {
    Console.print("\nAsking for {spacing} ns.")
    ask(edit driver, edit bench, Request { spacing, period: 50 * ms })
    for _ in 0..2 { watch_cycle(edit driver, edit bench) }
  }

  Console.print("\nThe second laser warms up, and its flash comes 60 ns later.")
  bench.delays.second += 60
  for _ in 0..4 { watch_cycle(edit driver, edit bench) }

  with Card = edit bench { driver.stop() }
  _ = bench.run_cycles(1)
  Console.print("\nStopped, with {bench.faults.size} faults on the bench.")
}

fn ask(edit driver: Driver, edit bench: Bench, request: Request) {
  with Card = edit bench {
    _ = driver.request(request) catch conflict { Console.print("  Refused: {conflict}.") }
  }
}

// A cycle has already begun by the time of the poll, so it still runs from the old table.
fn watch_cycle(edit driver: Driver, edit bench: Bench) {
  cycle = bench.run_cycles(1)[0]
  spacing = cycle.spacing() else panic("a laser didn't fire")
  outcome: Text = match (with Card = edit bench { driver.poll() }) {
    :corrected(_) => "a corrected table is loaded"
    :cannot_correct(conflict) => "can't correct: {conflict}"
    :sensor_fault(fault) => "{fault}"
    :swap_pending => "waiting to swap"
    :steady => "steady"
    :still_firing => "still firing"
    :stopped => "stopped"
  }

  Console.print("  {spacing} ns apart, frames {cycle.frames()}: {outcome}")
}

fn print_plan(plan: Plan) {
  for (name, shot) in [("first", plan.first), ("second", plan.second)] {
    print_pulse("{name} lamp", shot.lamp)
    print_pulse("{name} shutter", shot.shutter)
    print_pulse("{name} exposure", shot.camera)
  }
}

fn print_pulse(name: Str, pulse: Pulse) {
  rise = column(pulse.rise * tick_nanos)
  Console.print("  {name.pad_end(16)}{rise} to {column(pulse.fall * tick_nanos)} ns")
}

fn print_table(words: [u32]) {
  Console.print("\nThe card plays these rows.\n  word      outputs      ticks")
  for word in words {
    row = card.Row.from_word(word)
    Console.print("  {Int(word).hex(8)}  {row.outputs.to_radix(2, 5)}   {column(row.wait)}")
  }
}

fn column(number: Int) -> Text { number.with_commas().pad_start(10) }
