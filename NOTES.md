# Notes

## Open questions about the spec
None.

## Rules that must always hold
What's said here of a request goes for a `record` too.

1. My first flash falls in the first exposure and my second flash in the second, whatever my tolerance. They're as far apart as I asked, to the nearest tick or within my tolerance.
2. A request or a correction keeps my full margin whenever it can, and never gives up more than a tick of it. A tolerance never uses up the margin.
3. No device is triggered before it has recovered, even across a bank swap.
4. Every cycle runs wholly from one table, which plays exactly the planned edges. Each wait is a whole number of ticks.
5. A possible request is accepted. An impossible one is refused, and my running sequence is left alone. The refusal names the limits that conflict, with no negative amount, and its sums add up.
6. Drift that the sensor has seen is corrected at the next bank swap, unless my tolerance covers it. A spacing that's beyond my tolerance is corrected, however slowly it crept there.
7. A stop holds, whatever I call afterward on any driver. The stopped sequence ends with the cycle that's running, or waiting out its pause, when the first `stop` returns. Once a poll has said `:stopped`, no laser is triggered until another request is accepted.
8. An old reading doesn't come back. A new driver never plans for, or reports, one that it found on an idle card. Once a driver's poll has said `:stopped`, its later polls never report one from before then, even if it's taken over in between.
9. A run never plays more pairs than its count, and plays fewer only if I end it early.
10. Each pair that my driver's run played is logged once, in order, unless another driver takes the card over first. No other cycle is logged, and an entry never has another cycle's reading or table.

## Other rules
### Plans and refusals
- The card has five output lines, and each bank holds 32 rows.
- There are two lasers, one for each flash. Each has a lamp and a shutter (its Q-switch). The camera exposes while its line is high. One laser fired twice, or a camera that takes both frames from one trigger, isn't supported.
- A spacing goes to the nearest that whole ticks can make, or the longer of two that are equally near, and a period is rounded up. Plans and refusals give the rounded values. A spacing that rounds to below 0 is quoted as 0, and the difference is put down to rounding.
- A cycle begins at its first edge. The frames change halfway between the flashes, unless another limit, such as an exposure's longest length, prevents that.
- Cycles don't overlap. Every pulse and exposure ends inside its cycle, and every line is low for its last tick, though recovery may run on into the next. So a period is refused if a lamp would have to fire during the previous cycle's second exposure.
- A margin, a pulse or an interframe time of 0 counts as 1 ns.
- A plan that's short of the margin may use the whole tick where a few nanoseconds would do. A request that `preview` refuses needs the full margin.
- A refusal names one conflict, with every limit that adds to it, and there may be another behind it. It's always for the full margin and the driver's delays, and quotes the other limits as they were given.

### Swaps, stops and takeovers
- A new request, or a stop, replaces a request that the card hasn't yet swapped to.
- The pause at a swap comes once, and is no longer than needed. A restart pauses as if the card had only just stopped, since the driver has no clock. A stop adds no pause.
- A new driver doesn't know what the card last did, so its first table waits out the devices' full recovery times.
- A driver finds out that it's been taken over at its next request, poll or stop, so its `wanted` and `delays` are out of date until then.
- A stop that comes while another driver is planning or loading a table wins. That poll still says `:corrected`, or that request is still accepted, but its table never plays.

### Readings and drift
- The driver follows one believable reading, with no averaging or second opinion. If either laser's half is missing or beyond `max_drift`, the whole reading is ignored.
- Every request reads the sensor and plans for a believable reading, even one that the last request's tolerance covered. It doesn't report a bad one.
- A new driver's request on an idle card plans for the rig's delays, even if a refused request read the sensor while the card still ran. If it's accepted, it clears the card's reading.
- A restart reports the last run's fault again, unless one of the driver's polls has said `:stopped` since.
- A reading that comes in while a table is being loaded, or is waiting for its swap, is corrected at the swap after that table's.
- A tolerance is compared with the spacing that was asked for and the one that was measured, with neither rounded. If it covers a reading, the poll says `:steady` even if no correction would be possible.

### Runs
- A run is over, as if it had been stopped, once a poll finds that the card has swapped to it and at most one pair is left to end. The poll goes by the moment when it reads the sensor.
- If the last pair begins while a correction is being loaded, that poll still says `:corrected`, but the table never plays.
- An accepted request ends a run with the cycle that's running when the card is armed. So on a slow bus, the pairs that play during the load are still the run's, up to its count, unless it was stopped.
- A run that's replaced before its swap has no pairs, but uses up its number. A refused one doesn't.
- Only polls add to the log, and a pair's result comes from the first poll to read it. A request's reading gives no pair its result.
- The log has no limit, and keeps its entries until they're taken. Those of a driver that's dropped go with it.
