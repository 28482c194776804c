# sequencer
A driver for a timing card that fires two lasers and a camera, to photograph a flow twice, microseconds apart. You give it the flash spacing and your devices' delays and recovery times. It works backward to the lamp, shutter and camera triggers, merges their edges into a short looping table, and loads the card's spare bank while the card runs. When the light sensor shows that a laser has drifted, it corrects that at the next bank swap.

A simulated card and devices come with it, so it needs no hardware.

## Using it
Add the package to your project with `stet add PATH lab/sequencer`. All times are in nanoseconds.

```stet
import lab/sequencer { Driver }
import lab/sequencer/bench { Bench }
import lab/sequencer/card { Card }
import lab/sequencer/rig { Camera, Device, Laser, Range, Request, Rig, ms, us }

fn main() {
  laser = Laser {
    lamp: Device { delay: 2 * us, pulse: 10 * us, recovery: 50 * ms },
    shutter: Device { delay: 140, pulse: 5 * us, recovery: 50 * ms },
    pump: Range { min: 170 * us, max: 190 * us },
    max_drift: 1 * us,
  }

  camera = Camera {
    delay: 3 * us,
    first_exposure: Range { min: 20 * us, max: 100 * us },
    second_exposure: Range { min: 20 * ms, max: 20 * ms },
    interframe: 400,
    readout: 20 * ms,
  }

  rig = Rig { first_laser: laser, second_laser: laser, camera, margin: 200 }
  var driver = Driver.new(rig), bench = Bench.new(rig)
  _ = with Card = edit bench { driver.request(Request { spacing: 5 * us, period: 50 * ms }) }

  bench.delays.second += 60  // The second laser warms up.
  for _ in 0..3 {
    for cycle in bench.run_cycles(1) {
      if cycle.spacing() is some(nanos) { Console.print("{nanos} ns") }
    }

    match (with Card = edit bench { driver.poll() }) {
      :cannot_correct(conflict) => Console.print("{conflict}")
      :sensor_fault(fault) => Console.print("{fault}")
      :corrected(_) | :swap_pending | :steady | :stopped => {}
    }
  }
}
```

It prints 5060 ns twice and then 5000 ns, since the second cycle has begun by the time the first one's reading is in. Asking for a spacing of 500 ns fails with a `Conflict`, which has the limits as data and prints as:

> the margin (200 ns) + the camera's interframe time (400 ns) + the margin (200 ns) is 300 ns more than the flash spacing (500 ns)

| Call | What it does |
|-|-|
| `Driver.new(rig)` | Makes a driver. A card has one at a time, and a new one can take over a running card. |
| `request(request)` | Returns the `Plan` that starts when the running cycle ends, or fails with a `Conflict`. |
| `poll()` | Reads the sensor, and loads a corrected table if it's needed. Call it about once a cycle. |
| `stop()` | Stops the card when the running cycle ends, with every line low. |
| `preview(rig, request)` | Plans or refuses a request with no card. |

rig.stet says what each delay and limit means. To drive real hardware, provide the five operations of the `Card` port in card.stet. For a longer tour, which prints the triggers and the table, build the demo with `stet build demo/main.stet -o tmp/demo`, and run tmp/demo.

## What's proved
These are about calls that return, and about the delays that the driver was given or last measured. A laser that drifts by more than the margin before it's corrected can still miss its frame.

- In any accepted plan, the first flash is in the first exposure and the second flash in the second, each at least the margin from both ends. The exposures don't touch, and the spacing is within half a tick of the request.
- Such a plan keeps every pump time, pulse length, exposure length and recovery time as it loops, and its pulses all end inside the cycle.
- At every tick, the table's outputs are the plan's. Its waits are whole ticks and add up to the period.
- The driver only writes the spare bank, after disarming the card, and arms it only once the whole table is there. So every cycle runs from one table, if the card behaves as card.stet says.
- The pause at a swap lets every device recover from the plan that the driver has recorded as the last one played, and is no longer than that needs. Keeping that record from call to call is only tested.
- A refused request doesn't write, arm or disarm the card. Nor does a poll, unless it reports a correction.

## What's only tested
- A request is refused only if it's impossible, and the limits that are named are enough to make it so. The tests use rigs built around a known schedule, and compare the solver with a plain one.
- Drift is corrected at the next swap, and a missing or stray reading moves nothing.
- The whole driver, on the simulated bench, with cycles ending between any two of its calls to the card. That also checks that each trigger is on the right line.
- A table fits in a bank. That's also checked at run time, before anything is written.

## Speed
A request or a correction takes the driver under 2 µs, apart from its calls to the card, and a poll with nothing to correct takes about 12 ns. benchmark/main.stet measures that, and runs a million cycles at 10 kHz with both lasers drifting.
