# sequencer
A driver for a timing card that fires two lasers and a camera, to photograph a flow twice, microseconds apart. You give it the flash spacing and your devices' delays and recovery times. It works backward to the lamp, shutter and camera triggers, merges their edges into a short looping table, and loads the card's spare bank while the card runs. When the light sensor shows that a laser has drifted, it corrects that at the next bank swap, unless it's within a tolerance that you gave. It can also record a set number of image pairs, and log the spacing that each really had.

A simulated card and devices come with it, so it needs no hardware.

## Using it
Add the package to your project with `stet add PATH lab/sequencer`. All times are in nanoseconds.

```stet
import lab/sequencer { Driver }
import lab/sequencer/bench { Bench }
import lab/sequencer/card { Card }
import lab/sequencer/rig { Camera, Device, Laser, Range, Request, Rig, ms, us }

fn main() {
  laser = Laser {
    lamp: Device { delay: 2 * us, pulse: 10 * us, recovery: 50 * ms },
    shutter: Device { delay: 140, pulse: 5 * us, recovery: 50 * ms },
    pump: Range { min: 170 * us, max: 190 * us },
    max_drift: 1 * us,
  }

  camera = Camera {
    delay: 3 * us,
    first_exposure: Range { min: 20 * us, max: 100 * us },
    second_exposure: Range { min: 20 * ms, max: 20 * ms },
    interframe: 400,
    readout: 20 * ms,
  }

  rig = Rig { first_laser: laser, second_laser: laser, camera, margin: 200 }
  var driver = Driver.new(rig), bench = Bench.new(rig)
  _ = with Card = edit bench { driver.request(Request { spacing: 5 * us, period: 50 * ms }) }

  bench.delays.second += 60  // The second laser warms up.
  for _ in 0..3 {
    for cycle in bench.run_cycles(1) {
      if cycle.spacing() is some(nanos) { Console.print("{nanos} ns") }
    }

    match (with Card = edit bench { driver.poll() }) {
      :cannot_correct(conflict) => Console.print("{conflict}")
      :sensor_fault(fault) => Console.print("{fault}")
      :corrected(_) | :swap_pending | :steady | :still_firing | :stopped => {}
    }
  }
}
```

It prints 5060 ns twice and then 5000 ns, since the second cycle has begun by the time the first one's reading is in. Asking for a spacing of 500 ns fails with a `Conflict`, which has the limits as data and prints as:

> the margin (200 ns) + the camera's interframe time (400 ns) + the margin (200 ns) is 300 ns more than the flash spacing (500 ns)

| Call | What it does |
|-|-|
| `Driver.new(rig)` | Makes a driver. A card may have several, and a new one can take over a running card. If it starts on an idle card it plans for the rig's delays, and on a running one for the latest reading. So to change a laser, stop, poll until `:stopped`, and make a new driver. |
| `request(request)` | Returns the `Plan` that starts when the running cycle ends, or fails with a `Conflict`. A request has a `spacing`, a `period` and, if you like, a `tolerance`. If `preview` accepts it, but no plan keeps the full margin for the measured delays, its plan may be up to a tick (10 ns) short of it. |
| `record(request, count)` | Does the same, and the card goes idle by itself after `count` pairs, from 1 to 1,000,000. A stop or another accepted request ends the run early. |
| `take_pairs()` | Gives the log's entries that you haven't yet taken, oldest first. It doesn't touch the card. |
| `poll()` | Reads the sensor, logs the pairs that have ended, and loads a corrected table if it's needed. If no table keeps the full margin, that one may be up to a tick short of it. Once it has said `:stopped`, it never reports a reading from before then. Call it about once a cycle. |
| `stop()` | Stops the card when the running cycle ends, with every line low. It returns at once, and `poll` says `:still_firing` until the card is idle. The lasers may fire until `poll` says `:stopped`. No later call makes the stopped sequence play longer, so it's safe to stop again, or to make a request at once. |
| `preview(rig, request)` | Plans or refuses a request with no card, for the rig's delays and its full margin. |

rig.stet says what each delay and limit means. To drive real hardware, provide the seven operations of the `Card` port in card.stet. For a longer tour, which prints the triggers and the table, build the demo with `stet build demo/main.stet -o tmp/demo`, and run tmp/demo.

## Several drivers on one card
A stop button can have a driver of its own. Once another driver has stopped the card or had a request accepted, the earlier driver acts as a new one does. Its request is over, and its polls load nothing, log nothing more, and say `:still_firing` or `:stopped`. Its next accepted request takes the card back as a new driver's would. Another driver's polls and refusals take nothing over.

The earlier driver keeps its logged entries, and its run numbers go on. But **pairs that it hadn't yet logged are lost**, including the one that was running.

If drivers are on different threads, one may `stop` and then `poll` at any moment, even in the middle of another's call. But a `request` or a `record` mustn't overlap another driver's `request`, `record` or `poll`, since both could be loading the spare bank.

## Choosing a tolerance
Lasers jitter from shot to shot, and by default the driver takes each wobble for drift. To stop that, give `request` or `record` a tolerance.

```stet
Request { spacing: 5 * us, period: 50 * ms, tolerance: 40 }
```

A poll then works out the spacing that the running table gives with the latest believable reading. If that's within the tolerance of the spacing that you asked for, either way and with neither rounded, it says `:steady`. Otherwise it corrects all the way back to the nearest tick. The tolerance lasts until another request is accepted, and changes no plan or refusal. The default of 0 corrects any drift that moves an edge.

**Start with five or six times the spacing's rms jitter, if you can accept an error that large.** That jitter is about 1.4 times one laser's, if the two are alike and independent. To measure it, record a short run with a very large tolerance, and take the standard deviation of the log's spacings. A smaller tolerance lets stray shots set off corrections, which add to the error. A larger one lets real drift go further before it's corrected, though the log still has each measured pair's own spacing.

This is a million simulated pairs with no drift, and 5 ns rms on each laser, which is 7.1 ns on the spacing. benchmark/main.stet prints it.

| Tolerance | Cycles with a load | Cycles with a pause | The spacing's rms error |
|-|-|-|-|
| 0 | 79% | 31% | 10.4 ns |
| 10 ns | 27% | 14% | 9.7 ns |
| 20 ns | 2% | 1% | 8.4 ns |
| 30 ns | 0.03% | 0.01% | 7.5 ns |
| 40 ns | under 0.01% | under 0.01% | 7.1 ns |

**A tolerance only counts while each flash keeps the rig's margin.** Lasers that drift alike keep their spacing as they leave their exposures. So if a reading puts a flash nearer than the margin to an end of its exposure, the poll does what it would with no tolerance. Leave room for the jitter on top of the margin. On the rig above, a spacing of 800 ns leaves none, so with this jitter about a third of cycles still have a load at a tolerance of 40 ns. A spacing of 900 ns leaves 50 ns, which is enough.

## Recording a run
With the same rig, this records three pairs while the first laser is 460 ns late.

```stet
var driver = Driver.new(rig), bench = Bench.new(rig)
bench.delays.first = 600
_ = with Card = edit bench { driver.record(Request { spacing: 1 * us, period: 50 * ms }, 3) }

// A real card plays by itself, so you'd only poll.
while (with Card = edit bench { driver.poll() }) != :stopped { _ = bench.run_cycles(1) }

for pair in driver.take_pairs() {
  outcome: Text = match pair.result {
    :good(spacing) => "{spacing} ns"
    :out_of_frame(spacing) => "{spacing} ns, but out of frame"
    :sensor_fault(fault) => "{fault}"
    :unmeasured => "not measured"
  }

  Console.print("Run {pair.run}, pair {pair.number}: {outcome}")
}
```

```
Run 1, pair 1: 540 ns, but out of frame
Run 1, pair 2: 540 ns, but out of frame
Run 1, pair 3: 1000 ns
```

The card counts the pairs, so a late program can't overshoot. But it only keeps its latest reading, so poll at least once a cycle if every pair is to be measured. The log is complete by `:stopped`, unless another driver took the card over. Once the last pair has begun, polls correct nothing, and answer as they do after a stop.

| Result | When |
|-|-|
| `:good(spacing)` | Each flash was inside its own exposure, at least 1 ns from both ends. The margin isn't needed. |
| `:out_of_frame(spacing)` | The reading was believable, but put a flash outside that. |
| `:sensor_fault(fault)` | The reading was bad, as the poll said. |
| `:unmeasured` | No poll read the sensor before the next cycle ended. |

A spacing is from the first flash to the second, unrounded, and may be negative. It goes by the table that the pair really played. If the count comes from outside your program, check it with `PairCount.of(count)`, since one that's out of range is a panic and not a refusal.

## What's proved
The proofs go by *the driver's delays*, which are the lasers' delays as the rig gave them or as the sensor last measured them. The true ones may differ, after jitter, a sudden drift, a stray or ignored reading, or a restart with lasers that have cooled. The real spacing can then be off, and a flash can miss its frame if the difference is more than its margin. The same goes for a table that plays on while its correction is waiting, or after one was refused. The log trusts the sensor too, so a believable stray reading can give its pair a wrong result.

The proofs assume that the card behaves as card.stet says, that its calls return, and that memory doesn't run out. "On the model" means that the real driver is proved against proved.stet's model of such a card. Other drivers may stop that card, or load anything into it, between this driver's calls. What's said of a request goes for `record` too.

**Plans** (planner.stet)
- In a preview's plan, the first flash is in the first exposure and the second flash in the second, each at least the margin from both ends. The exposures don't touch, and the spacing is within half a tick of the request.
- Such a plan keeps every pump time, pulse length, exposure length and recovery time as it loops, and its pulses and exposures all end inside the cycle.
- The plan for a request or a correction does all of that whenever any plan could. Otherwise it's at most a tick short of the margin, each flash is still at least 1 ns from its exposure's ends, and every other limit holds. A request's is only short if `preview` accepts it.
- Planning always ends in a plan or a refusal, and never in a panic.

**Refusals** (planner.stet, solver.stet)
- A preview is only refused if no plan at all could keep the full margin and every other limit, with its spacing and period rounded to ticks. A period over the driver's limit of about 26.8 s counts as impossible. Close to a limit, rounding alone can rule one out.
- A request is only refused if the same is true for the driver's delays, and either `preview` refuses it or no plan would do even a tick short of the margin.
- A correction is only refused if no plan would do even a tick short of the margin. Every refusal is for the full margin.
- A refusal names some limits that have to fit inside others, on any rig, and don't on yours. It may put up to 81 ns of the excess down to rounding edges to ticks.
- It quotes each limit as you gave it, except that the spacing and the period are rounded, the shutters have the driver's delays, and a margin, a pulse or an interframe time of 0 is 1 ns. No amount is negative, so a spacing that rounds to below 0 is quoted as 0.
- A refused request doesn't write, arm, disarm or stop the card, or clear its sensor. Nor does a poll, unless it reports a correction.

**Tables and swaps** (event_table.stet, loader.stet, proved.stet)
- At every tick, the table's outputs are the plan's, each on its own line. Its waits are whole ticks and add up to the period.
- The driver only writes the spare bank, after disarming the card, and arms it only once the whole table is there. So every cycle runs from one table.
- Every table fits in a bank and every pause in a `u32`, so the driver can't panic partway through a load.
- On the model, the pause at a swap lets every device recover from the plan that really played last, after any series of requests, polls, stops, new drivers and takeovers. Once one of this driver's own plans has played since it was made or taken over, no shorter pause would do, leaving aside any time that the card has sat idle.

**Stopping** (sequencer.stet, proved.stet)
- On the model, once any driver's poll has said `:stopped`, the card plays nothing until another request is accepted, whatever polls, stops and refusals come between, from any drivers.
- On the model, a stopped table ends with the cycle that had begun when the first stop returned, whatever any driver calls afterward. Only an accepted request has another table follow it.
- A stop only calls the card's `stop`, so it leaves the sensor's reading alone.
- A call that finds that another driver has stopped or loaded the card leaves this driver with no request, the rig's delays and no record of what has played, before it goes on. Such a poll loads nothing, logs nothing, keeps the log's entries, and says `:still_firing` or `:stopped`.
- A request is in force until it's stopped, replaced or taken over, or a poll finds that its run has at most one pair left to end. With none in force, a poll loads nothing. It says `:stopped` if the card is idle and `:still_firing` if it isn't, unless it reports a bad reading.
- After a stop ends a request, or a run reaches its last pair, polls go on reporting bad readings, up to and including the first poll that finds the card idle. That one gets the last cycle's reading. Later polls don't read the sensor, and nor do those after a takeover.
- Once a driver's poll has said `:stopped`, its later polls report no fault in a reading from before then. That's the only exception to what's said here of reporting bad readings.

**Drift** (sensor.stet, sequencer.stet, proved.stet)
- A reading is believed exactly when each laser gave light within its own `max_drift`, early or late, and in under about three days. The driver's delays then become that reading.
- Until a driver has had a request accepted, since it was made or taken over, a request that finds the card idle ignores the old reading, and goes back to the rig's delays. On the model, the driver keeps those, and no poll reports a fault, until a cycle has ended. The driver's delays change in no other way.
- Every request reads the sensor and plans for the driver's delays. It doesn't report a bad reading.
- While a request is in force, every poll reads the sensor and reports a bad reading, even if a swap is waiting. The card only keeps its latest reading, so a bad one that no poll reads in time is never reported.
- If the reading isn't bad and no swap is waiting, that poll says `:steady` when your tolerance covers the drift. That takes a tolerance above 0, a spacing within it, and the full margin for each flash.
- If your tolerance doesn't cover it, the poll loads a correction or gives a refusal. It only says `:steady` if the correction would move no edge.
- So whenever a poll says `:steady`, the spacing is within your tolerance or half a tick of the request, however slowly it drifted. Each flash is then inside its exposure, and at most a tick short of the margin.
- A tolerance changes no plan, correction or refusal that the planner gives. An accepted request brings its own, and neither a refusal nor a correction changes it.

**Runs** (pairs.stet, proofs/runs.stet)

These hold on the model, after any series of calls, new drivers and takeovers, however many cycles end between two calls to the card. They rely on the card giving each reading with its own cycle's number.
- A run never plays more pairs than its count. If no stop or accepted request has ended it, the card only goes idle once it has played them all.
- Each pair that this driver's runs played is logged once, in order, with the right run and pair numbers. No other cycle is logged. When a poll returns, every pair that ended before it began has its entry. A takeover loses the pairs that weren't yet logged, and no others.
- An entry's result is as in the table above. It goes by the plan that its pair played, and by what the first poll read after that pair ended and before the next cycle did. It's `:unmeasured` only if no poll got such a reading.

## What's only tested
- The words in a refusal or a sensor fault, and which conflict a refusal picks. It needn't be the shortest.
- That each trigger goes in the middle of its range, and that a cycle begins at its first edge. The solver's times are compared with a plain solver's.
- The whole driver on the simulated bench, which plays the words that were written, with cycles ending between any two of the driver's calls. That's what shows a correction reaching the flashes at the next swap, and the last cycle's bad reading being reported when the card goes idle during a poll.
- That a request that ends a run early, or follows a stop, takes effect when the running cycle ends, and that a pair's fault is the same one that the poll gave. recording.tests also races runs on the bench, and compares the whole log with the flashes and exposures that the bench saw.
- That a stop in the middle of another driver's call isn't undone, and that a driver that's been taken over gives exactly a new driver's answers and tables. drivers.tests has several drivers share the bench.
- The bench itself, and the demo. The advice on choosing a tolerance comes from a simulation with Gaussian jitter.

Nothing has been run on real hardware.

## Speed
A request, or a poll that has to plan for drift, takes the driver under 2 µs, apart from its calls to the card. If no plan keeps the full margin, a poll plans twice and a request up to three times, and they take that much longer. A poll that finds no drift, or only what its tolerance covers, takes about 12 ns, or about 30 ns if it logs a pair that's then taken. benchmark/main.stet measures that, and runs a million cycles at 10 kHz with both lasers drifting. One poll logs a million unpolled pairs in about 10 ms, and they take 32 MB until they're taken. test/longest_run.stet runs that.
