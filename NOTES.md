# Notes

## Open questions
None.

## Rules that must always hold
README.md defines the terms.

1. A pending opening is never changed by less than the gate's hysteresis band.
2. A gate never reverses within its minimum hold after its last move, whatever the flood, and even across revisions and restarts.
3. Every ordered opening lies between zero and the gate's full travel.
4. The revised order file is written before its forecast is archived.
5. No file that's dropped is ever lost, and a bad one never keeps a good forecast from being used.
6. An order is never changed if the desk may already be carrying it out, or if the watcher has seen its time pass, whatever the clock does afterwards. No order is forgotten until a later one has replaced it.
7. The order file is rewritten only for a meaningful change, and one that the program finds is never held as too small. A difference in rounding is never meaningful. The file is also rewritten to keep the rise limit, and to put off a locked gate's orders.
8. While the watcher runs, the log tells of every change that the desk gets.
9. A forecast that's been used is never forgotten for a time that no later one covers, until one issued over 48 hours after it is used.
10. A forecast whose level is beyond the 10 m limit never changes an order.
11. No new order raises the outflow by more than the rise limit within an hour, whatever is forecast, revised or restarted.
12. New orders never do worse overall by the river than the pending ones, except to do better by the flood top, to keep the rise limit, to drain the pool less, or to put off a locked gate's orders. Putting off never leaves the outflow over the banks without a warning.
13. The program never chooses a plan that goes over the banks if it has found one within them that keeps the pool at or under the flood top without draining it.
14. With a river, new orders never drain the pool, except as the flood top needs, or by putting off a locked gate's orders. A locked gate's opening never counts as draining.
15. No order that can still change moves a gate while it's locked, whatever is forecast or restarted.

## Other rules

### Gates and orders
- The desk is assumed to carry out every order on time, since it reports nothing back. So a hold counts from the order's time, even if a hung disk delivers that order late.
- New orders that aren't written by a minute before the cutoff are dropped, and the forecast is planned again.
- A revision forgets the orders that had been replaced, both by the clock and at the forecast's issue. With a river, it keeps those that were in force in the last hour.
- A change is logged once, as soon as the desk has it, even if the disk then fails. A kill at that very moment can still lose those lines. So can a network share that replaces the order file, reports that it failed to, and then can't be read.
- While the clock is behind, the order file is untouched, and each reading of drop/ logs an error.
- The program knows nothing of the time that passed while it was stopped, or of the desk's own clock. So if the clock is set back during a stop, but not to before that stop, an order that the desk has carried out can still be withdrawn.

### Plans
- The pool has one surface area, and a gate's flow is in proportion to its opening, whatever the level.
- A plan ends at the first time that no forecast covers. Pending orders beyond that are kept.
- Without a river, all gates that are free aim for the same share of their travel. The planner also searches for a simple plan that clearly beats that usual one, even if the pool starts outside its targets or can't be kept between them, and uses any that it finds. That may leave the share, to pass a flow between two others.
- A plan aims to stay a tenth of the range inside each target, and goes nearer if the holds or the notches leave no other way, or to clearly beat a plan that doesn't. It may then go right to a target, with no room for forecast error.
- A plan doesn't draw the pool below the low target on purpose, even before a flood that can't be held. The exception is a plan that clearly beats one which goes at least as low. It's then sought with no dip first, and then with one of 20, 40, 80 cm and so on.

### Meaningful changes
- While the pending orders keep the pool between its targets, and keep any river's limits, every change is held, however large.
- The *least gain* for the targets is 1 cm, or the depth that all the gates, fully open, pass in a quarter hour, if that's less.
- "Overall" goes by the level at each quarter hour and at the end of each forecast hour that counts. The gain, "throughout" and the logged levels go by every moment, including the level that a forecast starts from.
- Of the plans that the planner tries, it uses the best that's meaningful, even if one that gains too little does better overall.
- A pool that's outside its targets only by rounding gets no warning. Nor does one that starts outside them and is back by the first quarter hour.

### Forecasts
- A forecast is rejected if it's issued over 5 minutes in the future or before the last one that was used, or if its own hours end before a new order could take effect. One with the same issue time is a correction, and is used.
- A file is rejected if it has over 1 MiB, or a number outside the ranges in src/gates.stet and src/reservoirs.stet, such as a negative inflow or a level of -9999.
- A forecast counts once its orders are in force, and a rejected file never does. But if a forecast's archiving fails, it still counts, even if it's rejected at its next try.
- A forecast that's repeated, or is tried again after a failure or a crash, is judged like any other, and can still revise the orders. So `orders revised` and `will try again` may be followed by `orders stand`, with that line's warnings. After a failed sync and a power loss, it may be archived twice.
- What's been forecast is kept in work/timeline alone, and outlasts restarts and `init`. If that file is removed, no earlier forecast counts.
- `init` keeps even a forecast from a clock that ran ahead. But if that was issued over 5 minutes in the future, it then supersedes no other.

### Files
- drop/ is also read every 30 seconds, since Linux doesn't report what another machine writes to a share.
- Folders, links, pipes and names that begin with a dot or end in ~ stay in drop/.
- A file that isn't whole JSON, or may not be read, is rejected once it has been unchanged for 5 minutes and isn't known to be open for writing. That's only known on a local disk, and for the program's own user's files unless it runs as root.
- A file that the disk fails to read stays in drop/ and holds up no other. After those 5 minutes, an error is logged at each try.
- A file that turns out to be half written once it's in work/taken/ goes back to drop/ to wait. If a newer file has its name there, it's rejected at once.
- A bad file that can't go to rejected/ is tried again at each reading of drop/ that isn't refused for the clock, with an error each time.
- If the disk fails, even just to save the time, or the order file or a record in work/ is damaged, a running watcher logs the error and tries again at each reading of drop/. Later forecasts wait their turn.
- If work/latest-time is damaged, the watcher won't start until it's removed, as `init` does.
- A kept file's name is the time, a number and the last 200 bytes of its own name. Nothing in archive/ or rejected/ is ever replaced or removed.

### With a river
- The outflow may reach a limit exactly.
- A rise counts from the least outflow in the 60 minutes before, and falls aren't limited. Orders at one time count together, and past ones count too. Before `init`, the gates are taken to have stood as given. If the order file was saved without a river, and doesn't say where a gate stood before it last opened, it's taken to have been shut.
- Pending orders that break the rise limit are warned of at the start, even those that are due within five minutes. The next forecast revises those that can still change, whatever that does to the four measures.
- The gates open in a fixed order that stays near one share of their travel, but leaves it to get nearer to the banks or the rise limit.
- The flood top and the banks are each judged as the targets are, but the least gain for the outflow is a tenth of `bank_m3s`.
- Draining less means a smaller total fall of the level while the pool is drained. The least gain for the targets may come at any time, on either side of them.
- An order that can no longer change doesn't count toward draining, and nor does the hold after it. Opening the gate further during that hold does.
- Draining is only allowed if no plan that's found does as well by the flood top without it. It then ends as soon as the planner finds that the flood top and the holds allow, whatever that does to the banks. Any other plan that drains the pool is never used, even if the pending orders then stand.
- The program doesn't itself start to drain the pool ahead of a flood. But pending orders that only make it dip below its low target may be kept, if the river gains by that.
- To keep the flood top, a gate is opened even if its hold will take the pool below the low target after the peak, or drain it.
- Pending orders that drain the pool are revised, even if the outflow then has to go over the banks. The log's reason is `the pending orders drain the pool`, unless the change is also meaningful by the flood top.
- If the pending orders drain the pool and would pass the flood top anyway, a fresh plan that does no worse replaces them, though draining first might have kept the flood top.
- If no fresh plan does as well as the pending orders by the flood top and the banks, they're kept for as short a time as does no worse, and the rest is planned afresh. If that would drain the pool, only the flood top counts, and once the draining has ended the gates may go on passing the inflow until the flood.
- Of the meaningful plans that do as well by the flood top and by draining, the one with the lowest peak is used. So a repeated forecast can, rarely, swap the pending orders for ones with a slightly higher peak that flood less overall.
- A plan goes over the banks as late as it can.
- The flood top's error counts the level that a forecast starts from.
- The gates go back together to any pending orders beyond the last hour that counts, within the rise limit. No gate opens over the banks for those while another is waiting to close.

### With a lock
- `init` and `watch` refuse a `locked_until` that isn't a time, even `null`, and name the gate.
- A lock may end at any time, however far off.
- An order that's due just as the gate is freed is merged with those that are put off.
- Putting off forgets no past order, and leaves the other orders as they are, except to keep a hold or the rise limit, when the log says `refused`. A later order that would reverse within the new order's hold waits for that. The freed gate opens in stages if the rise limit needs that, and gives way to the other gates' orders. Another gate's opening is cut short if it would still break the limit.
- If orders can't be put off at the start, because the clock is behind or the disk fails, that's tried again at each reading of drop/, and forecasts wait. The start, and each try that isn't refused for the clock, warns of the orders that can no longer change.
- Putting off warns if the outflow will be over the banks at any time from the cutoff on, even if it would have been anyway, and gives `highest_outflow_m3s` from then on. That needs no forecast. A start that puts nothing off gives no such warning.
- If the pending orders already break the rise limit, putting off leaves the other gates' orders for the next forecast to revise.
- A plan asks nothing of a locked gate, so no change is logged for it until it's free.

### Plans that the planner may miss
Without a river, it may miss these:
- A plan that isn't simple, such as one that moves a gate with a short hold more often than the others.
- One that gains less than 20 cm at the pool's highest and lowest, however much better it is at other times. So a pool that starts high and hardly rises may stay high, and the greatest flood in the hours that count may hide a poor plan for a lesser one.
- One that goes further outside one target, however much it gains at the other.
- One that only just qualifies, since the search tells apart only about 500 levels and 128 flows. It tells fewer apart in a forecast of over about four days, and in one of a year, about 80 and 20 with the example's holds. With holds of days as well, it may then miss by meters.

With a river, it may fail to keep these floods within the banks, though some plan could. For the same reasons, it may choose a higher peak than it needs, drain the pool further than it needs, or miss a plan that keeps the flood top.
- One that only just fits: with the example's gates, within about 20 cm of the flood top or the low target, or within a notch of the banks.
- One that needs the pool to be filled beforehand, so that there's water with which to raise the outflow ahead of it. This is likeliest with a small pool, a low rise limit, and a sudden flood after a dry spell.
- One that comes just after the gates had to close to keep the low target, while they're in their holds.
- One that needs a gate to close as another opens, or needs a gate with very few notches or a hold of many hours to move at just the right time.
- One of several in the hours that count. The plan is chosen for the greatest, and may not suit the others as well.
