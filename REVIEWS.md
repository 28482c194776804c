# Reviews

## 2027-01-08, at fb05f1a
I used the package from a separate program, on the simulated bench. Unless it says otherwise, a case has the README's rig and a period of 50 ms. "Jitter" is 5 ns rms on each laser, with no drift.

**Tried, with nothing wrong.** 600,000 requests on 200,000 random rigs, with limits from nanoseconds to seconds, slow buses, drift and tolerances: no device was harmed, and each `:steady` that I checked had the right frames, spacing and period. The refusals that I read made sense. A million pairs at the longest period and the largest tolerance were all played and logged. The demo ran, and the benchmark gave the README's table of tolerances. I also tried repeated stops and runs, takeovers, and stray and stale readings, which gave what follows.

### Bug: a second `stop` can undo the first, so the lasers go on firing
**Input.** Call `record` for 100 pairs at 5,000 ns, `run_cycles(1)`, and `stop()`. Pair 2 is now running. Call `run_ticks(4_999_850)`, set `bus_ticks = 100` (1 µs a call), and call `stop()` again. Run the bench until it's idle, and poll.

**Right answer.** The card goes idle after pair 2, as it does without the second call. README.md says that a stop "stops the card when the running cycle ends", and NOTES.md that it ends a run with the cycle that's running when the card is armed. Stopping again should never make a laser fire more.

**What it did.** Both lasers fired for a third pair, and the log has three entries.

It can go on without end. Request 5,000 ns, call `run_cycles(1)`, set `bus_ticks = 100`, and call `run_ticks(250)`. Then repeat `stop()` and `poll()` until the poll says `:stopped`, as a program might while a stop button is held. One cycle should play. I gave up after 200, which is 10 s, with the card still firing. That happened at 4 of the 16 starting times that I tried. With a bus time that doesn't divide the period, it was at most one extra cycle. No poll said `:stopped` falsely.

### For the owner to decide
Each of these is as README.md or NOTES.md allows, but could hurt a user.

1. **At the tightest spacing, a tolerance makes the spacing worse.** This adds to the open question in NOTES.md. Request 800 ns with a tolerance of 40, and make the first laser 6 ns late. The poll says `:corrected`, where the ticket says `:steady`. With jitter, 200 runs of 1,000 pairs, each from a new driver, had an rms error of 14.6 ns, against 10.4 ns with no tolerance. In 155 of them the mean spacing was off by 8 ns or more, and in none with no tolerance. README.md only warns of the loads.
2. **The README's 7.1 ns is only for a driver's first run.** A later run is planned for the one reading before it, jitter and all, and the tolerance then keeps that error. One driver recording 200 runs of 1,000 pairs, at 5,000 ns with jitter and a tolerance of 40, had an rms error of 10.2 ns. That's about the same as with no tolerance (10.4 ns), and one run's mean was off by 20 ns. A new driver for each run gave 7.1 ns.
3. **One nanosecond of jitter can lock a driver out of a spacing that it has just played.** Record one pair at 800 ns with the first laser 1 ns late. Each later request for 800 ns is refused, for "the flash spacing (799 ns)", and the idle card gives no new reading to change that. With jitter, 199 of 200 runs in a row were refused. A new driver isn't.
4. **A restart trusts a reading of any age.** End a run with the first laser at 700 ns, let it cool to 140 ns for an hour, and record at 1,000 ns. The first two pairs are 1,560 ns apart. The log has their true spacing.
5. **One believable stray reading spoils two entries.** In a run at 1,000 ns, a false reading of 900 ns for the first laser logs a good pair as `:out_of_frame(240)`, and makes the pair after next 1,760 ns apart.
6. **A request can put off a stop that's waiting.** As in the bug above, but with `run_ticks(4_999_500)` and a `record` in place of the second stop, the stopped run plays one more pair before the new one begins.
7. **A stop may come before a cycle that still fires.** On a new driver, `request` and at once `stop` fires one pair after the opening pause. Polls don't say `:stopped` until it has.
8. **A new driver's polls hide a bad reading** of the sequence that it found running. With no light from the first laser, they say `:still_firing` and, after its stop, `:stopped`.
