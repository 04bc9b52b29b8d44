# Notes

## Open questions
None.

## Rules that must always hold
1. A pending opening is never changed by less than the gate's hysteresis band.
2. A gate never reverses within its minimum hold after its last move, even across revisions and restarts.
3. Every ordered opening lies between zero and the gate's full travel.
4. The revised order file is written before its forecast is archived, and no forecast is lost.
5. An order that the desk may already be carrying out is never changed, and no order is forgotten until a later one has replaced it.
6. The order file is rewritten only for a meaningful change, as README.md defines it, and never for a difference in rounding. The exceptions are pending orders that break the rise limit, and putting off a locked gate's orders.
7. A meaningful change that the program finds is never held as too small.
8. A forecast that's been used is never forgotten for a time that no later one covers, until one issued over 48 hours after it is used.
9. An order whose time the watcher has seen pass is never changed, whatever the clock does afterwards.
10. A bad file is never lost, and never keeps a good forecast from being used.
11. No new order raises the outflow by more than the rise limit within an hour, whatever is forecast, revised or restarted.
12. New orders never do worse overall by the river than the pending ones, except to do better by the flood top, to keep the rise limit, to drain the pool less, or to put off a locked gate's orders.
13. The program never chooses a plan that goes over the banks if it has found one within them that keeps the pool at or under the flood top without draining it.
14. With a river, new orders never drain the pool, except as the flood top needs, or by putting off a locked gate's orders. A locked gate's opening never counts as draining.
15. No order that can still change moves a gate while it's locked, whatever is forecast or restarted.
16. Without a lock, every answer is as it was before there were locks.
17. A forecast with a level beyond the limit in README.md never changes an order.
18. Putting off never leaves the outflow over the banks without a warning.
19. While the watcher runs, the log tells of every change that the desk gets.

## Other rules
- The desk is assumed to carry out every order on time, since it reports nothing back. A hold counts from the order's time even if a hung disk delivers that order late.
- New orders that aren't written by a minute before the first quarter hour that they could change are dropped, and the forecast is planned again.
- The pool has one surface area, and a gate's flow is in proportion to its opening, whatever the level.
- No flood overrides a gate's hold.
- A hold counts from the order's time, so it should include the time that the gate takes to travel.
- Orders fall on the quarter hours. Without a river, all gates that are free aim for the same share of their travel. A plan that clearly beats the usual one may leave that share, to pass a flow between two others.
- While the pending orders keep the pool between its targets, and keep any river's limits, every change is held, however large.
- Doing better overall means a smaller sum, over time, of the squared distance outside the targets. That sum goes by the level at each quarter hour and at the end of each forecast hour that counts. The gain, "throughout" and the logged levels go by every moment.
- "Throughout" includes the level that a forecast starts from. If that's even a millimeter outside the targets, new orders have to gain the limit in README.md.
- Of the plans that the planner tries, it uses the best that's meaningful, even if one that gains too little does better overall.
- A repeated forecast is judged like any other, so it can still revise the orders.
- A pool that's outside its targets only by rounding gets no warning. Nor does one that starts outside them and is back by the first quarter hour.
- A plan aims to stay a tenth of the range inside each target, and goes nearer if the holds or the notches leave no other way, or to clearly beat a plan that doesn't. It doesn't draw the pool below the low target on purpose, even before a flood that can't be held. The exception is a plan that clearly beats one which goes at least as low. It's then sought with no dip first, and then with one of 20, 40, 80 cm and so on.
- After `init`, a gate waits for its hold before it moves either way, since its last move is unknown.
- A forecast from before `init` is rejected even if no gate has moved since its issue.
- A gate stays at its last opening until a new order. Pending orders beyond the last hour that counts are kept.
- `init` keeps every forecast, even one from a clock that ran ahead. To forget them all, remove work/timeline.
- A plan ends at the first time that no forecast covers.
- A correction replaces only the times that it covers, and a rejected file never counts. But a forecast is used once its orders are in force. If its archiving then fails, it still counts, even if it's unfit by its next try and goes to rejected/.
- What's been forecast is kept in work/timeline alone. If that's missing, no earlier forecast counts.
- A forecast is rejected if it's issued over 5 minutes in the future or before the last one that was used, or if its own hours end before a new order could take effect. One with the same issue time is a correction, and is used. After `init`, a used forecast that was issued over 5 minutes in the future supersedes no other.
- A file is rejected if it has over 1 MiB, or a number outside the ranges in src/gates.stet and src/reservoirs.stet, such as a negative inflow or a level of -9999.
- A file that isn't whole JSON, or may not be read, is rejected once it has been unchanged for 5 minutes and isn't known to be open for writing. That's only known on a local disk, and for the program's own user's files unless it runs as root.
- A file that the disk fails to read stays in drop/ and holds up no other. After those 5 minutes, an error is logged at each try.
- A whole file is taken even if it's still open. Whatever is written to it later overwrites the archived forecast, and is never used.
- A file that turns out to be half written once it's in work/taken/ goes back to drop/ to wait. If a newer file has its name there, it's rejected at once.
- A bad file that can't go to rejected/ is tried again at each reading of drop/ that isn't refused for the clock, with an error each time. A good forecast whose orders or archiving failed holds up later ones.
- Folders, links, pipes and names that begin with a dot or end in ~ stay in drop/.
- drop/ is also read every 30 seconds, since Linux doesn't report what another machine writes to a share.
- If the disk fails, or the order file or a record in work/ is damaged, while the watcher runs, it logs the error and tries again at each reading of drop/. Later forecasts wait their turn.
- Forecasts also wait while the time can't be saved. If work/latest-time is damaged, the watcher won't start until it's removed, as `init` does.
- A kept file's name is the time, a number and the last 200 bytes of its own name. Nothing in archive/ or rejected/ is ever replaced or removed.
- A forecast that's tried again after its orders reached the desk is judged like a repeated one. So `orders revised` and `will try again` may be followed by `orders stand`, with that line's warnings.
- After a crash, a forecast may be used again. After a failed sync and a power loss, it may be archived twice.

## With a river
- The gates open in a fixed order that stays near one share of their travel, but leaves it to get nearer to the banks or the rise limit.
- Doing better overall by the flood top or the banks means a smaller sum, over time, of the squared excess. The least gain for the flood top is that for the targets.
- Draining less means a smaller total fall of the level while the pool is drained. The least gain for the targets may come at any time, on either side of them.
- A plan whose draining isn't allowed is never used, however meaningful, even if the pending orders then stand.
- A gate that's opened further during the hold of an order that can no longer change counts toward draining.
- If new orders that end the draining also make a meaningful change by the flood top, the log gives the flood top as the reason.
- Of the meaningful plans that do as well by the flood top and by draining, the one with the lowest peak is used. So a repeated forecast can, rarely, swap the pending orders for ones with a slightly higher peak that flood less overall.
- The flood top's error counts the level that a forecast starts from. The banks' warning may give a time that's past, but none before the forecast's issue.
- A plan goes over the banks as late as it can, and may then use all the room under the flood top. It keeps none for forecast noise.
- To keep the flood top, a gate is opened even if its hold will take the pool below the low target after the peak, or drain it.
- The order file keeps the last hour's orders. If it was saved without a river, and doesn't say where a gate stood before it last opened, the rise counts from shut.
- The warning at the start covers orders that are due within five minutes, though no forecast can revise them.
- The gates go back together to any pending orders beyond the last hour that counts, within the rise limit. No gate opens over the banks for those while another is waiting to close.
- If the pending orders drain the pool and would pass the flood top anyway, a fresh plan that does no worse replaces them, though draining first might have kept the flood top.
- If no fresh plan does as well as the pending orders by the flood top and the banks, they're kept for as short a time as does no worse, and the rest is planned afresh. If that would drain the pool, only the flood top counts, and once the draining has ended the gates may go on passing the inflow until the flood.

## With a lock
- `"locked_until": null` is refused, like any other value that isn't a time.
- The hold and the rise limit win over putting off.
- An order that's due just as the gate is freed is merged with those that are put off.
- If orders can't be put off at the start, because the clock is behind or the disk fails, that's tried again at each reading of drop/, and forecasts wait. The start, and each try that isn't refused for the clock, warns of the orders that can no longer change.
- Putting orders off forgets no past order.
- Putting off warns of the banks even if the outflow would have been over them anyway. A start that puts nothing off gives no such warning.
- If the pending orders already break the rise limit, putting off leaves the other gates' orders for the next forecast to revise.
- A plan asks nothing of a locked gate, so no change is logged for it until it's free.
- A lock may end at any time, however far off. One that ends in the last quarter hour of the year 9999, or later, gives the desk an order whose year is written as `+010000`.
