# Notes

## Open questions
None.

## Rules that must always hold
README.md defines the terms.

1. A pending opening is never changed by less than the gate's hysteresis band.
2. A gate never reverses within its minimum hold after its last move, whatever the flood, and even across revisions and restarts.
3. Every ordered opening lies between zero and the gate's full travel.
4. The revised order file is written before its forecast is archived.
5. No file that's dropped is ever lost, and a bad one never keeps a good forecast from being used.
6. An order is never changed if the desk may already be carrying it out, or if the watcher has seen its time pass, whatever the clock does afterwards. No order is forgotten until a later one has replaced it.
7. The order file is rewritten only for a meaningful change, and one that the program finds is never held as too small. A difference in rounding is never meaningful. The file is also rewritten to keep the rise limit, and to put off a locked gate's orders.
8. While the watcher runs, the log tells of every change that the desk gets.
9. A forecast that's been used is never forgotten for a time that no later one covers, until one issued over 48 hours after it is used.
10. A forecast whose level is beyond the 10 m limit never changes an order.
11. No new order raises the outflow by more than the rise limit within an hour, whatever is forecast, revised or restarted.
12. New orders never do worse overall by the river than the pending ones, except to do better by the flood top, to keep the rise limit, to drain the pool less, or to put off a locked gate's orders. Putting off never leaves the outflow over the banks without a warning.
13. The program never chooses a plan that goes over the banks if it has found one within them that keeps the pool at or under the flood top without draining it.
14. With a river, new orders never drain the pool, except as the flood top needs, or by putting off a locked gate's orders. A locked gate's opening never counts as draining.
15. No order that can still change moves a gate while it's locked, whatever is forecast or restarted.

## Other rules

### Gates and orders
- The desk is assumed to carry out every order on time, since it reports nothing back. So a hold counts from the order's time, even if a hung disk delivers that order late, and should include the time that the gate takes to travel.
- After `init`, a gate waits for its hold before it moves either way, since its last move is unknown.
- New orders that aren't written by a minute before the first quarter hour that they could change are dropped, and the forecast is planned again.

### Plans
- The pool has one surface area, and a gate's flow is in proportion to its opening, whatever the level.
- A plan ends at the first time that no forecast covers. Pending orders beyond that are kept.
- Without a river, all gates that are free aim for the same share of their travel. A plan that clearly beats the usual one may leave that share, to pass a flow between two others.
- A plan aims to stay a tenth of the range inside each target, and goes nearer if the holds or the notches leave no other way, or to clearly beat a plan that doesn't.
- A plan doesn't draw the pool below the low target on purpose, even before a flood that can't be held. The exception is a plan that clearly beats one which goes at least as low. It's then sought with no dip first, and then with one of 20, 40, 80 cm and so on.

### Meaningful changes
- While the pending orders keep the pool between its targets, and keep any river's limits, every change is held, however large.
- Doing better overall means a smaller sum, over time, of the squared distance outside the targets, over the flood top or over the banks.
- "Overall" goes by the level at each quarter hour and at the end of each forecast hour that counts. The gain, "throughout" and the logged levels go by every moment, including the level that a forecast starts from.
- Of the plans that the planner tries, it uses the best that's meaningful, even if one that gains too little does better overall.
- A pool that's outside its targets only by rounding gets no warning. Nor does one that starts outside them and is back by the first quarter hour.

### Forecasts
- A forecast is rejected if it's issued over 5 minutes in the future or before the last one that was used, or if its own hours end before a new order could take effect. One with the same issue time is a correction, and is used.
- A file is rejected if it has over 1 MiB, or a number outside the ranges in src/gates.stet and src/reservoirs.stet, such as a negative inflow or a level of -9999.
- A forecast counts once its orders are in force, and a rejected file never does. But if a forecast's archiving fails, it still counts, even if it's rejected at its next try.
- A forecast that's repeated, or is tried again after a failure or a crash, is judged like any other, and can still revise the orders. So `orders revised` and `will try again` may be followed by `orders stand`, with that line's warnings. After a failed sync and a power loss, it may be archived twice.
- What's been forecast is kept in work/timeline alone. If that's removed, no earlier forecast counts.
- `init` keeps even a forecast from a clock that ran ahead. But if that was issued over 5 minutes in the future, it then supersedes no other.

### Files
- drop/ is also read every 30 seconds, since Linux doesn't report what another machine writes to a share.
- Folders, links, pipes and names that begin with a dot or end in ~ stay in drop/.
- A file that isn't whole JSON, or may not be read, is rejected once it has been unchanged for 5 minutes and isn't known to be open for writing. That's only known on a local disk, and for the program's own user's files unless it runs as root.
- A file that the disk fails to read stays in drop/ and holds up no other. After those 5 minutes, an error is logged at each try.
- A file that turns out to be half written once it's in work/taken/ goes back to drop/ to wait. If a newer file has its name there, it's rejected at once.
- A bad file that can't go to rejected/ is tried again at each reading of drop/ that isn't refused for the clock, with an error each time.
- If the disk fails, even just to save the time, or the order file or a record in work/ is damaged, a running watcher logs the error and tries again at each reading of drop/. Later forecasts wait their turn.
- If work/latest-time is damaged, the watcher won't start until it's removed, as `init` does.
- A kept file's name is the time, a number and the last 200 bytes of its own name. Nothing in archive/ or rejected/ is ever replaced or removed.

### With a river
- The gates open in a fixed order that stays near one share of their travel, but leaves it to get nearer to the banks or the rise limit.
- The least gain for the flood top is that for the targets.
- Draining less means a smaller total fall of the level while the pool is drained. The least gain for the targets may come at any time, on either side of them.
- A gate that's opened further during the hold of an order that can no longer change counts toward draining.
- A plan whose draining isn't allowed is never used, however meaningful, even if the pending orders then stand.
- To keep the flood top, a gate is opened even if its hold will take the pool below the low target after the peak, or drain it.
- If new orders that end the draining also make a meaningful change by the flood top, the log gives the flood top as the reason.
- If the pending orders drain the pool and would pass the flood top anyway, a fresh plan that does no worse replaces them, though draining first might have kept the flood top.
- If no fresh plan does as well as the pending orders by the flood top and the banks, they're kept for as short a time as does no worse, and the rest is planned afresh. If that would drain the pool, only the flood top counts, and once the draining has ended the gates may go on passing the inflow until the flood.
- Of the meaningful plans that do as well by the flood top and by draining, the one with the lowest peak is used. So a repeated forecast can, rarely, swap the pending orders for ones with a slightly higher peak that flood less overall.
- A plan goes over the banks as late as it can.
- The flood top's error counts the level that a forecast starts from.
- If the order file was saved without a river, and doesn't say where a gate stood before it last opened, the rise counts from shut.
- The rise limit's warning at the start covers orders that are due within five minutes, though no forecast can revise them.
- The gates go back together to any pending orders beyond the last hour that counts, within the rise limit. No gate opens over the banks for those while another is waiting to close.

### With a lock
- `"locked_until": null` is refused, like any other value that isn't a time.
- A lock may end at any time, however far off.
- An order that's due just as the gate is freed is merged with those that are put off.
- If orders can't be put off at the start, because the clock is behind or the disk fails, that's tried again at each reading of drop/, and forecasts wait. The start, and each try that isn't refused for the clock, warns of the orders that can no longer change.
- Putting off warns of the banks even if the outflow would have been over them anyway. A start that puts nothing off gives no such warning.
- If the pending orders already break the rise limit, putting off leaves the other gates' orders for the next forecast to revise.
- A plan asks nothing of a locked gate, so no change is logged for it until it's free.
