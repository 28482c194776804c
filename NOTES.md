# Notes

## Open questions about the spec
None.

## Rules that must always hold
1. My first flash falls in the first exposure and my second flash in the second, whatever my tolerance. They're as far apart as I asked, to the nearest tick or within my tolerance.
2. A request or a correction keeps my full margin whenever it can, and never gives up more than a tick of it. A tolerance never uses up the margin.
3. No device is triggered before it has recovered, even across a bank swap.
4. Every cycle runs wholly from one table, which plays exactly the planned edges. Each wait is a whole number of ticks.
5. A possible request is accepted. An impossible one is refused, and my running sequence is left alone. The refusal names the limits that conflict, with no negative amount, and its sums add up.
6. Drift that the sensor has seen is corrected at the next bank swap, unless my tolerance covers it. A spacing that's beyond my tolerance is corrected, however slowly it crept there.
7. A stop holds, whatever I call afterward on any driver. The stopped sequence ends with the cycle that's running, or waiting out its pause, when the first `stop` returns. Once a poll has said `:stopped`, no laser is triggered until another request is accepted.
8. An old reading doesn't come back. A new driver never plans for, or reports, one that it found on an idle card. Once a driver's poll has said `:stopped`, its later polls never report one from before then, even if it's taken over in between.
9. A run never plays more pairs than its count, and plays fewer only if I end it early.
10. Each pair that my driver's run played is logged once, in order, unless another driver takes the card over first. No other cycle is logged, and an entry never has another cycle's reading or table.

## Other rules
- What's said here of a request goes for a `record` too.
- The card is the one that card.stet defines: a 10 ns tick, five output lines, and two banks of 32 rows.
- There are two lasers, one for each flash. Each has a lamp and a shutter (its Q-switch). The camera exposes while its line is high. One laser fired twice, or a camera that takes both frames from one trigger, isn't supported.
- A spacing goes to the nearest that whole ticks can make, or the longer of two that are equally near, and a period is rounded up. Plans and refusals give the rounded values. A spacing that rounds to below 0 is quoted as 0, and the difference is put down to rounding.
- Each trigger goes in the middle of the range that its limits leave it, so the frames change halfway between the flashes unless another limit, such as an exposure's longest length, narrows that range. A cycle begins at its first edge.
- Cycles don't overlap. Every pulse and exposure ends inside its cycle, and every line is low for its last tick, though recovery may run on into the next. So a period is refused if a lamp would have to fire during the previous cycle's second exposure.
- The longest period is about 26.8 s, which always fits in a bank. A longer one is refused.
- A margin, a pulse or an interframe time of 0 counts as 1 ns.
- A refusal names one conflict, with every limit that adds to it, even if fewer would be too much already. There may be another conflict behind it.
- A new request, or a stop, replaces a request that the card hasn't yet swapped to. Once it has swapped, that table plays at least one cycle, even if it's still in its pause.
- With no request in force, `poll` says `:still_firing` until the card is idle, during a table's pause too. So does a new driver's, of a sequence that it found running.
- If a new table would trigger a device before it has recovered, the card pauses between the two cycles, once and no longer than needed. A restart pauses as if the card had only just stopped, since the driver has no clock. A stop adds no pause.
- Any stop by another driver takes the card over, even if it's idle or already stopping. The earlier driver finds out at its next request, poll or stop, so its `wanted` and `delays` are out of date until then. What's said here of a new driver then goes for it too.
- A stop that comes while another driver is planning or loading a table wins. That poll still says `:corrected`, or that request is still accepted, but its table never plays.
- A new driver doesn't know what the card last did, so its first table waits out the devices' full recovery times.
- Until a driver has had a request accepted, it ignores the reading on an idle card and plans for its rig's delays, even if a refused request read the sensor while the card still ran. It clears that reading when a request is accepted, and follows those of the cycles that end afterward. A driver that takes over a running card, or restarts after stopping its own request, uses the latest reading, however old.
- The driver follows one believable reading, with no averaging or second opinion, and keeps it across a stop. So if `max_drift` is more than the margin, a stray reading can spoil a cycle. If either laser's half is missing or beyond `max_drift`, the whole reading is ignored. `poll` reports it while a request is in force, even if a swap is waiting, unless rule 8 forbids that. So a restart still reports the last run's fault if no poll has said `:stopped` since.
- After a stop ends a request, polls go on reading the sensor, up to and including the first that finds the card idle. A bad reading gives `:sensor_fault` in place of `:still_firing` or `:stopped`. A driver that has had no request accepted has none to end, so its polls don't read the sensor, even after its stop.
- A reading that comes in while a table is being loaded is corrected at the swap after that table's.
- A tolerance above 0 covers a reading if, with that reading, the running table's unrounded spacing is within the tolerance of the one that was asked for, and each flash is at least the full margin from both ends of its exposure. The poll then says `:steady`, even if no correction would be possible. Otherwise it does what it would with no tolerance.
- A tolerance belongs to its request, and lasts through its corrections. It changes no plan and no refusal, so a request still plans for the latest reading, even one that the last request's tolerance covered.
- When no plan keeps the full margin, a correction is planned for a tick less, and at least 1 ns. So is a request that `preview` accepts. It may use the whole tick where a few nanoseconds would do. Every other limit holds. Previews need the full margin, and so does a request that `preview` refuses.
- If that's impossible too, the poll or the request names a conflict at the full margin, for the driver's delays, and the old table keeps running.
- A run is over, as if it had been stopped, once a poll finds that the card has swapped to it and at most one pair is left to end. The poll goes by the moment when it reads the sensor.
- A correction never adds or drops a pair. If the last pair begins while one is being loaded, that poll still says `:corrected`, but the table never plays, and the next pause is worked out from the table that did.
- An accepted request ends a run with the cycle that's running when the card is armed. So on a slow bus, the pairs that play during the load are still the run's, up to its count, unless it was stopped.
- A run that's replaced before its swap has no pairs, but uses up its number. A refused one doesn't.
- Only polls add to the log. A request reads the sensor too, but that gives no pair its result, and a later poll never changes one.
- The log has no limit, and keeps its entries until they're taken. Those of a driver that's dropped go with it.
- A count outside 1 to 1,000,000 is the caller's mistake, and not a `Conflict`. `PairCount` rules it out.
