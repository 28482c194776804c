# Reviews

## 2027-01-08, at fb05f1a
I used the package from a separate program, on the simulated bench. Unless it says otherwise, a case has the README's rig and a period of 50 ms. "Jitter" is 5 ns rms on each laser, with no drift.

**Tried, with nothing wrong.** 600,000 requests on 200,000 random rigs, with limits from nanoseconds to seconds, slow buses, drift and tolerances: no device was harmed, and each `:steady` that I checked had the right frames, spacing and period. The refusals that I read made sense. A million pairs at the longest period and the largest tolerance were all played and logged. The demo ran, and the benchmark gave the README's table of tolerances. I also tried repeated stops and runs, takeovers, and stray and stale readings, which gave what follows.

### Bug: a second `stop` can undo the first, so the lasers go on firing
**Input.** Call `record` for 100 pairs at 5,000 ns, `run_cycles(1)`, and `stop()`. Pair 2 is now running. Call `run_ticks(4_999_850)`, set `bus_ticks = 100` (1 µs a call), and call `stop()` again. Run the bench until it's idle, and poll.

**Right answer.** The card goes idle after pair 2, as it does without the second call. README.md says that a stop "stops the card when the running cycle ends", and NOTES.md that it ends a run with the cycle that's running when the card is armed. Stopping again should never make a laser fire more.

**What it did.** Both lasers fired for a third pair, and the log has three entries.

It can go on without end. Request 5,000 ns, call `run_cycles(1)`, set `bus_ticks = 100`, and call `run_ticks(250)`. Then repeat `stop()` and `poll()` until the poll says `:stopped`, as a program might while a stop button is held. One cycle should play. I gave up after 200, which is 10 s, with the card still firing. That happened at 4 of the 16 starting times that I tried. With a bus time that doesn't divide the period, it was at most one extra cycle. No poll said `:stopped` falsely.

### For the owner to decide
Each of these is as README.md or NOTES.md allows, but could hurt a user.

1. **At the tightest spacing, a tolerance makes the spacing worse.** This adds to the open question in NOTES.md. Request 800 ns with a tolerance of 40, and make the first laser 6 ns late. The poll says `:corrected`, where the ticket says `:steady`. With jitter, 200 runs of 1,000 pairs, each from a new driver, had an rms error of 14.6 ns, against 10.4 ns with no tolerance. In 155 of them the mean spacing was off by 8 ns or more, and in none with no tolerance. README.md only warns of the loads.
2. **The README's 7.1 ns is only for a driver's first run.** A later run is planned for the one reading before it, jitter and all, and the tolerance then keeps that error. One driver recording 200 runs of 1,000 pairs, at 5,000 ns with jitter and a tolerance of 40, had an rms error of 10.2 ns. That's about the same as with no tolerance (10.4 ns), and one run's mean was off by 20 ns. A new driver for each run gave 7.1 ns.
3. **One nanosecond of jitter can lock a driver out of a spacing that it has just played.** Record one pair at 800 ns with the first laser 1 ns late. Each later request for 800 ns is refused, for "the flash spacing (799 ns)", and the idle card gives no new reading to change that. With jitter, 199 of 200 runs in a row were refused. A new driver isn't.
4. **A restart trusts a reading of any age.** End a run with the first laser at 700 ns, let it cool to 140 ns for an hour, and record at 1,000 ns. The first two pairs are 1,560 ns apart. The log has their true spacing.
5. **One believable stray reading spoils two entries.** In a run at 1,000 ns, a false reading of 900 ns for the first laser logs a good pair as `:out_of_frame(240)`, and makes the pair after next 1,760 ns apart.
6. **A request can put off a stop that's waiting.** As in the bug above, but with `run_ticks(4_999_500)` and a `record` in place of the second stop, the stopped run plays one more pair before the new one begins.
7. **A stop may come before a cycle that still fires.** On a new driver, `request` and at once `stop` fires one pair after the opening pause. Polls don't say `:stopped` until it has.
8. **A new driver's polls hide a bad reading** of the sequence that it found running. With no light from the first laser, they say `:still_firing` and, after its stop, `:stopped`.

## 2027-01-08, at cc4e94c
A second review of the same code, where the one above didn't look. **I found no new bug.** The one above is still open, since no code has changed. Cases again have the README's rig and a period of 50 ms.

**Tried, with nothing wrong.**
- **What's only tested of plans and refusals.** I checked previews on 100,000 random rigs against a separate solver in Python, with limits of 0, fixed, reversed and unlimited ranges, and times up to a minute. It agreed on every acceptance and refusal. In the 41,852 plans, each trigger was in the middle of its range and the cycle began at its first edge. In the 58,148 refusals, the words quoted each limit rightly and the sums added up. A spacing of under 5 ns can be quoted as negative, which is its rounded value.
- **Rule 14, against the code from before tolerances** (b67128b). Two million random requests, runs, polls, stops and takeovers, with drift, bad readings and slow buses, gave the same answers, tables, start times and logs. No device was harmed.
- **Using the package.** `stet add`, `stet release`, `PairCount.of` at its limits, and a card of my own that writes its rows to a file all worked. The longest run took about 33 MB.
- **Other ways of calling it:** single shots, runs of two pairs, three runs asked for at once, drift that creeps past `max_drift`, and polling by the clock once a period, which measured all 1,000 pairs.

### For the owner to decide
Each of these is as README.md or NOTES.md allows, but could hurt a user. They're numbered on from the list above.

9. **A request in every cycle can keep all of them from playing, and drift from being corrected.** Request 1,000 ns, call `run_cycles(1)`, set `bus_ticks = 100_000` (1 ms a call), and call `run_ticks(4_000_000)`. Then every 50 ms make the first laser 3 ns later, request 1,100 or 1,110 ns in turn, and poll, as a loop that steers the spacing would. All 200 requests were accepted and none played. The first table played all 200 cycles, and 100 of them had a flash out of its frame. Every poll said `:swap_pending`, as it also does when that loop works. That happened at 26 of the 100 starting times that I tried. It resembles the bug above, but has no stop in it.
10. **A driver that's been taken over can restart the lasers after `:stopped`.** README.md says that a card has one driver at a time, but nothing enforces it, and a separate stop button is an easy way to have two. Request 5,000 ns and play a cycle. Make a second driver and call its `stop`, with the second laser 10 ns late in the last cycle. Its poll says `:stopped`. The first driver's next poll says `:corrected`, and the card fires again with no new request. It was still firing 100 cycles later. With no drift, that poll says `:steady` of an idle card.
11. **A new run reports the last run's fault as its own.** Record a pair with the first laser at 1,640 ns, and poll until `:stopped`, which reports the fault. Mend the laser, wait an hour, and record again. Each poll gives that same fault until the first pair has ended, and the answer doesn't say which cycle it's from. So a program that stops on a fault loses the next run too. Mine got 1 pair of 100, which the log had as `:good`.
12. **One misfire just before a takeover loses the drift that was being followed.** Run at 1,000 ns with the first laser at 700 ns, corrected. Let one reading have no second flash, and have a new driver record at 1,000 ns. It plans for the rig's 140 ns, so its first pair is 440 ns apart, with an empty first frame. If it's next polled a cycle later, no poll reports a fault. The log does say `:out_of_frame(440)`, but a plain request has no log.
13. **A card on a network can't be driven directly, and no card can report a failure.** README.md says to provide the `Card` port for real hardware. Its operations can't wait, so a provider that writes to a socket doesn't compile (`waits`), though one that uses blocking file calls does. Nor can they fail, so a provider whose write is lost has to panic or carry on as if it weren't, even during a `stop`.
