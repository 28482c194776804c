# sequencer
This package drives a timing card that fires two lasers and a camera, so that you can photograph a flow twice, microseconds apart. You tell it how far apart the flashes should be, and how your devices behave. It works out when to trigger each one, records as many image pairs as you ask for, and logs the spacing that each pair really had. If a light sensor shows that a laser has drifted, it corrects the timing while the card plays on.

It comes with a simulated card, lasers and camera, called the *bench*, so you can try it with no hardware. It has never been run on real hardware.

## The words that it uses
All times are in nanoseconds.

- A **cycle** is one round of triggers. Each laser flashes once, and the camera makes two exposures, one for each flash. The time between the flashes is the **spacing**, and the length of a cycle is the **period**.
- A **tick** is 10 ns, which is the step of the card's clock. Every trigger falls on a whole tick.
- The **margin** is how far each flash has to be from both ends of its exposure. You choose it, to cover the flash's length, its jitter and a little drift.
- A **rig** describes your lasers and camera, and holds the margin. rig.stet says what each of its numbers means.
- A **plan** gives the time of every trigger in a cycle. The card is given it as a **table** of outputs and waits, which it plays over and over.
- The card has two **banks** of memory, which each hold a table. It plays one while the driver writes the other.
- A **swap** is the card's change from one bank to the other, which happens when a cycle ends. The card then pauses if a device needs more time to recover.
- A **run** is a set number of cycles, and each of them gives one **pair** of images.

## Recording a run
Add the package to your project with `stet add PATH lab/sequencer`, where PATH is this folder. Save this program as src/main.stet, and run it with `stet run src/main.stet`.

```stet
import lab/sequencer { Driver }
import lab/sequencer/bench { Bench }
import lab/sequencer/card { Card }
import lab/sequencer/rig { Camera, Device, Laser, Range, Request, Rig, ms, us }

fn main() {
  laser = Laser {
    lamp: Device { delay: 2 * us, pulse: 10 * us, recovery: 50 * ms },
    shutter: Device { delay: 140, pulse: 5 * us, recovery: 50 * ms },
    pump: Range { min: 170 * us, max: 190 * us },
    max_drift: 1 * us,
  }

  camera = Camera {
    delay: 3 * us,
    first_exposure: Range { min: 20 * us, max: 100 * us },
    second_exposure: Range { min: 20 * ms, max: 20 * ms },
    interframe: 400,
    readout: 20 * ms,
  }

  rig = Rig { first_laser: laser, second_laser: laser, camera, margin: 200 }
  var driver = Driver.new(rig), bench = Bench.new(rig)
  bench.delays.first = 600  // The first laser has drifted, and the driver doesn't know yet.

  // Ask for four pairs, with the flashes 1 us apart, at 20 Hz. A refusal would end the program.
  _ = with Card = edit bench {
    driver.record(Request { spacing: 1 * us, period: 50 * ms }, 4)
  }

  loop {
    // A real card plays by itself, so there you'd wait for a little less than a cycle.
    _ = bench.run_cycles(1)

    match (with Card = edit bench { driver.poll() }) {
      :stopped => break
      :corrected(plan) => Console.print("Corrected for a first delay of {plan.delays.first} ns.")
      :cannot_correct(conflict) => Console.print("Can't correct: {conflict}.")
      :sensor_fault(fault) => Console.print("Bad reading: {fault}.")
      :steady | :swap_pending | :still_firing => {}
    }
  }

  for pair in driver.take_pairs() {
    outcome: Text = match pair.result {
      :good(spacing) => "{spacing} ns"
      :out_of_frame(spacing) => "{spacing} ns, but out of frame"
      :sensor_fault(fault) => "{fault}"
      :unmeasured => "not measured"
    }

    Console.print("Run {pair.run}, pair {pair.number}: {outcome}")
  }
}
```

It prints this.

```
Corrected for a first delay of 600 ns.
Run 1, pair 1: 540 ns, but out of frame
Run 1, pair 2: 540 ns, but out of frame
Run 1, pair 3: 1000 ns
Run 1, pair 4: 1000 ns
```

The first laser is 460 ns late, so its flash misses the first exposure. The first poll sees that and loads a corrected table. The second cycle has begun by then, so the correction takes effect in the third.

The card counts the pairs, so a slow program can't overshoot. But the card only keeps its latest reading, so poll at least once a cycle if every pair is to be measured. The log is complete once a poll says `:stopped`. Each pair in it has one of these results.

| Result | What it means |
|-|-|
| `:good(spacing)` | Each flash was inside its own exposure, at least 1 ns from both ends. It needn't have kept the margin. |
| `:out_of_frame(spacing)` | The reading was believable, but it put a flash outside that. |
| `:sensor_fault(fault)` | The reading was bad. A laser gave no light, or was further from the rig's delay than its `max_drift`. |
| `:unmeasured` | No poll read the sensor before the next cycle ended. |

A logged spacing goes by the table that the pair really played. It isn't rounded, and it's negative if the second laser flashed first.

## The calls
| Call | What it does |
|-|-|
| `Driver.new(rig)` | Makes a driver. To change a laser, stop, poll until `:stopped`, and make a new driver for the new rig. |
| `record(request, count)` | Starts a run when the running cycle ends, and returns its `Plan`. The card goes idle by itself after `count` pairs. A stop or another accepted request ends the run early. |
| `request(request)` | Does the same with no count and no log, so the card plays until it's stopped. What this page says of a request goes for `record` too. |
| `poll()` | Reads the sensor, logs the pairs that have ended, and loads a corrected table if one is needed. |
| `take_pairs()` | Returns the log's entries that you haven't yet taken, oldest first. It doesn't touch the card. |
| `stop()` | Has the card go idle when the running cycle ends, with every line low. It returns at once, and **the lasers may fire until a poll says `:stopped`.** It's safe to stop again, or to make a request straight away. |
| `preview(rig, request)` | Plans or refuses a request with no card, for the rig's delays and its full margin. |

A count is from 1 to 1,000,000, and any other is a panic. If it comes from outside your program, check it with `PairCount.of(count)`.

A poll gives one of these answers.

| Answer | What it means |
|-|-|
| `:steady` | The running table is still right, or is within your tolerance. |
| `:corrected(plan)` | A laser has drifted, and a new table has been loaded. |
| `:swap_pending` | The card hasn't yet swapped to the last table that was loaded. |
| `:cannot_correct(conflict)` | Drift has made the request impossible, and the old table plays on. |
| `:sensor_fault(fault)` | The reading was bad, and was ignored. This takes the place of any other answer. |
| `:still_firing` | The card isn't idle, but this driver has nothing to correct. It has stopped, its run is at the last pair, or the sequence is another driver's. |
| `:stopped` | The card is idle, and will fire nothing until a request is accepted. |

An impossible request fails with a `Conflict`, and the card carries on as it was. The conflict has the limits as data. For a spacing of 500 ns on the rig above, it prints as:

> the margin (200 ns) + the camera's interframe time (400 ns) + the margin (200 ns) is 300 ns more than the flash spacing (500 ns)

If drift leaves no plan with the full margin, a correction may be up to a tick short of it. So may a request that `preview` accepts.

To drive real hardware, provide the seven operations of the `Card` port in card.stet, in place of the bench. For a longer tour, which prints the triggers and the table, run `stet run demo/main.stet` in this folder.

## Choosing a tolerance
Lasers jitter from shot to shot, and by default the driver corrects any change that would move a trigger. To stop it chasing jitter, give the request a tolerance.

```stet
Request { spacing: 5 * us, period: 50 * ms, tolerance: 40 }
```

A poll then says `:steady` while the measured spacing is within the tolerance of the one that you asked for, and each flash keeps the full margin. Otherwise it does what it would with no tolerance, and corrects all the way back. A tolerance lasts until another request is accepted, and changes no plan or refusal.

Start with five or six times the spacing's rms jitter, if you can accept an error that large. To measure the jitter, record a short run with a very large tolerance, and take the standard deviation of the log's spacings. A smaller tolerance lets stray shots set off corrections, which add to the error. A larger one lets real drift go further before it's corrected.

This table is from a new driver's first run, of a million simulated pairs with no drift. Each laser has 5 ns rms of jitter, which makes 7.1 ns on the spacing. benchmark/main.stet prints it.

| Tolerance | Cycles with a load | Cycles with a pause | The spacing's rms error |
|-|-|-|-|
| 0 | 79% | 31% | 10.4 ns |
| 10 ns | 27% | 14% | 9.7 ns |
| 20 ns | 2% | 1% | 8.4 ns |
| 30 ns | 0.03% | 0.01% | 7.5 ns |
| 40 ns | under 0.01% | under 0.01% | 7.1 ns |

## Several drivers on one card
A card may have several drivers, so a stop button can have its own. A driver takes the card over when it stops it, even if it's idle, or has a request accepted. Polls and refusals take nothing over.

The earlier driver then acts as a new one does. Its request is over, and its polls correct nothing and say `:still_firing` or `:stopped`. It keeps its logged entries and its run numbers go on, but **the pairs that it hadn't yet logged are lost.** A new driver plans for the rig's delays if it finds the card idle, and for the latest reading if it finds it running.

If drivers are on different threads, one may `stop` and then `poll` at any moment, even in the middle of another's call. But a request mustn't overlap another driver's request or poll, since both could be writing the same bank. Nothing enforces that.

## Limits
The examples use the rig above, and "jitter" means 5 ns rms on each laser.

- **A cycle can still fire after a stop.** A table that the card has swapped to plays at least once, even if it's still in its pause. So on an idle card, a request and then at once a stop fires one pair. Wait for `:stopped`.
- **A request in every cycle can keep all of them from playing.** Each one cancels the swap that's waiting. On a slow bus, every cycle may end while a table is being written, so the old table plays on and its drift isn't corrected. Poll first, and make no request while the poll says `:swap_pending`.
- **A restart trusts a reading of any age.** If a run ends with the first laser at 700 ns, and it cools to 140 ns for an hour, the next run's first two pairs are 560 ns too far apart. The log has their true spacing. A new driver would use the rig's delays.
- **One believable stray reading can spoil two pairs.** In a run at 1,000 ns, a false reading of 900 ns for the first laser logs a good pair as `:out_of_frame(240)`. The driver corrects for it too, so the pair after next is really 1,760 ns apart. A smaller `max_drift` rejects more such readings.
- **At the tightest spacing, a tolerance makes the spacing worse.** A spacing of 800 ns leaves no room for jitter on top of the margin. With a tolerance of 40 ns, about a third of cycles still have a load, and the rms error is 14.6 ns, against 10.4 ns with no tolerance. A spacing of 900 ns leaves enough room.
- **A tolerance helps less after a driver's first run.** A later run is planned for the one reading before it, jitter and all, and the tolerance then keeps that error. Over 200 runs with a tolerance of 40 ns, the rms error was 10.2 ns, and not 7.1 ns. A new driver for each run avoids that, but starts from the rig's delays.
- **A new driver reports no bad reading of a sequence that it found running.** Even if a laser gives no light, its polls say `:still_firing`, and after its stop, `:stopped`. It only reports faults once it has had a request accepted.
- **A bad reading just before a takeover loses the drift that was being followed.** The new driver has no believable reading, so it plans for the rig's delays. If the first laser is at 700 ns, a run at 1,000 ns starts 440 ns apart, with an empty first frame. The log shows that, but a plain request has no log, and it may be that no poll reports a fault.
- **The `Card` port can't wait or fail.** So a card on a network can't be driven directly, though blocking file calls work. A provider whose write is lost has to panic or carry on, even during a stop.

## What's proved
The compiler proves the rules below for every rig and request. They rest on three things.

- **They go by the delays that the driver knows,** which are the rig's or the last that the sensor measured. The true ones may differ, after jitter, a sudden drift, or a stray or old reading. The real spacing is then off, and a flash misses its exposure if the difference is more than its margin. The same goes for a table that plays on while its correction is waiting, or after one was refused. The log trusts the sensor too.
- **The card behaves as card.stet says.** The rules about pauses, stops and runs are proved by calling the real driver on a model of such a card. They cover any series of calls, however slow the bus is, and other drivers may stop or load the card between those calls.
- **The card's calls return, and memory doesn't run out.**

### Your flashes land in their own exposures
Every plan puts the first flash in the first exposure and the second flash in the second. The spacing is within half a tick of what you asked for. Each flash keeps the full margin if any plan could, and is otherwise at most a tick short of it, and still inside its exposure.

The table plays exactly the plan's triggers. The driver only writes the bank that isn't playing, and only lets the card swap to it once the whole table is there. So every cycle plays one table.

### Your devices are treated as the rig says
Every plan keeps the rig's pump times, pulse lengths, exposure lengths and recovery times. The pause at a swap lets every device recover from the table that really played last, even after a stop or a takeover.

### A refusal is true, and harmless
Planning always ends in a plan or a refusal. A request is only refused if no plan could keep the full margin and every other limit, with its spacing and period rounded to ticks. A period of over about 26.8 s counts as impossible. If `preview` accepts the request, it's only refused if a tick less of margin wouldn't help, and the same goes for a correction.

The limits that a refusal names really do conflict, and no amount in it is negative. It may put up to 81 ns of the excess down to rounding. A refusal doesn't write to the card or stop it.

### A stop holds
A stopped table ends with the cycle that had begun when the first stop returned, whatever any driver calls afterward. Once any driver's poll has said `:stopped`, the card plays nothing until another request is accepted.

### Drift and bad readings aren't missed by a poll
While your request is in force, every poll reads the sensor. If the reading is bad, the poll reports it. Otherwise, unless a swap is waiting, it corrects the drift, says why it can't, or says `:steady`. When it says `:steady`, the spacing is within your tolerance or half a tick of the request, however slowly it drifted, and each flash is at most a tick short of the margin. It loads nothing for drift that your tolerance covers.

After your stop, or at the end of a run, polls go on reporting bad readings until one has found the card idle. A reading that's replaced before any poll reads it is never reported.

Two kinds of old reading are left out. A new driver neither plans for nor reports one that it found on an idle card. And once a driver's poll has said `:stopped`, it reports no fault from before then.

### A run has its count, and its log is true
A run never plays more pairs than its count, and only plays fewer if a stop or another request ends it. Each pair is logged once, in order, with the right run and pair numbers, and no other cycle is logged. When a poll returns, every pair that ended before it began has its entry. The one exception is a takeover, which loses the pairs that weren't yet logged.

A pair's result comes from its own cycle's reading and the table that it played. It's only `:unmeasured` if no poll got that reading in time.

## What's only tested
- The whole driver is tested on the bench, which plays the words that were written to it. That's what shows a correction reaching the flashes at the next swap, and a request taking effect when the running cycle ends.
- It's only tested that the last cycle's bad reading is reported when the card goes idle during a poll, and that a pair's fault is the same one that the poll gave.
- It's only tested that a stop in the middle of another driver's call isn't undone, and that a driver that's been taken over gives exactly a new driver's answers.
- The words of a refusal or a fault are only tested. So is which conflict a refusal picks, and it needn't be the shortest.
- It's only tested that each trigger goes in the middle of the range that its limits leave it.
- The bench itself, the demo and the program on this page are only tested. The figures about jitter come from simulations.

## Speed
A request, or a poll that has to plan for drift, takes the driver under 2 µs, apart from its calls to the card. If no plan keeps the full margin, a poll plans twice and a request up to three times, and they take that much longer. A poll that has nothing to correct takes about 12 ns, or about 30 ns if it logs a pair that's then taken. benchmark/main.stet measures these.

One poll logs a million unpolled pairs in about 10 ms, and they take 32 MB until they're taken. test/longest_run.stet records such a run.
