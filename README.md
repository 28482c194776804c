# sequencer
A driver for a timing card that fires two lasers and a camera, to photograph a flow twice, microseconds apart. You give it the flash spacing and your devices' delays and recovery times. It works backward to the lamp, shutter and camera triggers, merges their edges into a short looping table, and loads the card's spare bank while the card runs. When the light sensor shows that a laser has drifted, it corrects that at the next bank swap.

A simulated card and devices come with it, so it needs no hardware.

## Using it
Add the package to your project with `stet add PATH lab/sequencer`. All times are in nanoseconds.

```stet
import lab/sequencer { Driver }
import lab/sequencer/bench { Bench }
import lab/sequencer/card { Card }
import lab/sequencer/rig { Camera, Device, Laser, Range, Request, Rig, ms, us }

fn main() {
  laser = Laser {
    lamp: Device { delay: 2 * us, pulse: 10 * us, recovery: 50 * ms },
    shutter: Device { delay: 140, pulse: 5 * us, recovery: 50 * ms },
    pump: Range { min: 170 * us, max: 190 * us },
    max_drift: 1 * us,
  }

  camera = Camera {
    delay: 3 * us,
    first_exposure: Range { min: 20 * us, max: 100 * us },
    second_exposure: Range { min: 20 * ms, max: 20 * ms },
    interframe: 400,
    readout: 20 * ms,
  }

  rig = Rig { first_laser: laser, second_laser: laser, camera, margin: 200 }
  var driver = Driver.new(rig), bench = Bench.new(rig)
  _ = with Card = edit bench { driver.request(Request { spacing: 5 * us, period: 50 * ms }) }

  bench.delays.second += 60  // The second laser warms up.
  for _ in 0..3 {
    for cycle in bench.run_cycles(1) {
      if cycle.spacing() is some(nanos) { Console.print("{nanos} ns") }
    }

    match (with Card = edit bench { driver.poll() }) {
      :cannot_correct(conflict) => Console.print("{conflict}")
      :sensor_fault(fault) => Console.print("{fault}")
      :corrected(_) | :swap_pending | :steady | :still_firing | :stopped => {}
    }
  }
}
```

It prints 5060 ns twice and then 5000 ns, since the second cycle has begun by the time the first one's reading is in. Asking for a spacing of 500 ns fails with a `Conflict`, which has the limits as data and prints as:

> the margin (200 ns) + the camera's interframe time (400 ns) + the margin (200 ns) is 300 ns more than the flash spacing (500 ns)

| Call | What it does |
|-|-|
| `Driver.new(rig)` | Makes a driver. A card has one at a time, and a new one can take over a running card. If it starts on an idle card it plans for the rig's delays, and on a running one for the latest reading. So to change a laser, stop, poll until `:stopped`, and make a new driver. |
| `request(request)` | Returns the `Plan` that starts when the running cycle ends, or fails with a `Conflict`. |
| `poll()` | Reads the sensor, and loads a corrected table if it's needed. If no table keeps the full margin, that one may be up to a tick (10 ns) short of it. Call it about once a cycle. |
| `stop()` | Stops the card when the running cycle ends, with every line low. It returns at once, and `poll` says `:still_firing` until the card is idle. The lasers may fire until `poll` says `:stopped`. |
| `preview(rig, request)` | Plans or refuses a request with no card. |

rig.stet says what each delay and limit means. To drive real hardware, provide the six operations of the `Card` port in card.stet. For a longer tour, which prints the triggers and the table, build the demo with `stet build demo/main.stet -o tmp/demo`, and run tmp/demo.

## What's proved
The proofs are about the delays that the driver was given or last measured. A flash can still miss its frame if its laser's true delay is further from that than the plan's margin, as it may be after a sudden drift, a stray reading, a restart after the lasers have cooled, or a correction that was refused. The proofs assume that the card behaves as card.stet says, that its calls return, and that memory doesn't run out.

**Plans** (planner.stet)
- In the plan for a request or a preview, the first flash is in the first exposure and the second flash in the second, each at least the margin from both ends. The exposures don't touch, and the spacing is within half a tick of the request.
- Such a plan keeps every pump time, pulse length, exposure length and recovery time as it loops, and its pulses and exposures all end inside the cycle.
- A correction does all of that whenever any plan could. Otherwise it's at most a tick short of the margin, each flash is still at least 1 ns from its exposure's ends, and every other limit holds.
- Planning always ends in a plan or a refusal, and never in a panic.

**Refusals** (planner.stet, solver.stet)
- A request is only refused if no plan at all could do the above, for the delays last measured, with its spacing and period rounded to ticks. A period over the driver's limit of about 26.8 s counts as impossible. Close to a limit, rounding alone can rule out a request.
- A correction is only refused if no plan would do even a tick short of the margin. The refusal is the one for the full margin.
- The limits that a refusal names do conflict: on any rig, a plan only works if those that it needs fit in those that it allows.
- It quotes each limit as you gave it, except that the spacing and the period are rounded, a shutter's delay is the last one measured, and a margin, a pulse or an interframe time of 0 is 1 ns. What's needed adds up to more than what's allowed, counting up to 81 ns that it may put down to rounding edges to ticks.
- A refused request doesn't write, arm or disarm the card, or clear its sensor. Nor does a poll, unless it reports a correction.

**Tables and swaps** (event_table.stet, loader.stet, proved.stet)
- At every tick, the table's outputs are the plan's, each on its own line. Its waits are whole ticks and add up to the period.
- The driver only writes the spare bank, after disarming the card, and arms it only once the whole table is there. So every cycle runs from one table.
- Every table fits in a bank and every pause in a `u32`, so the driver can't panic partway through a load.
- After any series of requests, polls, stops and new drivers, and whenever the card swaps, the pause at a swap lets every device recover from the plan that really played last. Once one of this driver's own plans has played, no shorter pause would do. That's proved on the model of the card's swaps in proved.stet. It doesn't count the time that a stopped card has sat idle.

**Stopping** (sequencer.stet, proved.stet)
- A stop arms the card with no rows and no pause, and leaves the sensor's reading alone.
- With no request in force, a poll says `:stopped` if the card is idle and `:still_firing` if it isn't, unless it reports a bad reading.
- After a stop ends a request, polls go on reading the sensor and reporting a bad reading, up to and including the first that finds the card idle. That one reads it after asking the card, so it gets the last cycle's. Later polls don't read it.
- Once a poll has said `:stopped`, the card plays nothing until another request is accepted, whatever polls, stops, refusals and new drivers come between. That's proved on the model of the card.

**Drift** (sensor.stet, sequencer.stet, proved.stet)
- A reading is believed exactly when each laser gave light within its own `max_drift`, early or late, and in under about three days. The driver's delays then become that reading.
- The exception is a request that finds the card idle before the driver has had one accepted. That sets the delays to the rig's, and nothing else changes them. On the model of the card, they stay the rig's and no poll reports a fault until a cycle has ended.
- Every request reads the sensor and plans for the driver's delays. It doesn't report a bad reading.
- While a request is in force, every poll reads the sensor and reports a bad reading, even if a swap is waiting.
- If the reading isn't bad and no swap is waiting, a poll only answers `:steady` if the running plan has the very edges that a new correction would. If not, it loads that correction, or gives a refusal as above.

## What's only tested
- The words in a refusal or a sensor fault, and which conflict a refusal picks. It needn't be the shortest.
- That each trigger goes in the middle of its range, and that a cycle begins at its first edge. The solver's times are compared with a plain solver's.
- The whole driver on the simulated bench, which plays the words that were written, with cycles ending between any two of the driver's calls. That's what shows a correction reaching the flashes at the next swap, and the last cycle's bad reading being reported when the card goes idle during a poll.
- The bench itself, and the demo.

Nothing has been run on real hardware.

## Speed
A request, or a poll that finds any drift, takes the driver under 2 µs, apart from its calls to the card. If no plan keeps the full margin, the poll plans twice and takes about twice as long. A poll that finds no drift takes about 12 ns. benchmark/main.stet measures that, and runs a million cycles at 10 kHz with both lasers drifting.
