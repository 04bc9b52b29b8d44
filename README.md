# spill-orders
Watches a folder for inflow forecasts, and revises a reservoir's pending spill orders to keep the pool between its target levels. It holds changes below a gate's hysteresis band, and never reverses a gate within its minimum hold. It can also protect the river below the dam, and plan around a gate that's locked for a crew. It runs on Linux.

## Running it
Build it with `stet build`. Then describe the reservoir, say where its gates stand, and start the watcher:

    mkdir -p dam/drop
    cp example/reservoir.json dam/
    tmp/main init dam left=0 right=0
    tmp/main watch dam &

Drop a forecast. It gives the pool's level at its issue time, and the mean inflow in each hour from then on.

    cat > dam/drop/storm.json <<END
    {"issued_at": "$(date -u +%FT%TZ)", "level_m": 101.2,
     "hourly_inflow_m3s": [10, 15, 30, 60, 90, 90, 70, 40, 20, 10]}
    END
    sleep 1
    cat dam/desk/orders.json

**A forecast is rejected if its level is more than 10 m** below the low target, or more than 10 m above the high target, as from a failed gauge. With a river, that counts from the flood top in place of the high target. The log gives the level, and the orders are untouched. A smaller error is believed, and can withdraw a flood's orders or open the gates.

**A forecast replaces only the times that it covers.** After its end, the inflow at each moment is that of the last forecast used that covers that moment, if that was issued at most 48 hours before the new one. The plan, the logged levels and the warning run to the end of the last hour that counts. What's been forecast outlasts restarts and `init`, and doesn't depend on archive/.

Standard error logs each change as `applied`, `held` or `refused`, with its reason, and warns if the pool will be outside its targets. A change is logged once, as soon as the desk has it, even if the disk then fails. A kill at that very moment can still lose those lines. So can a network share that replaces the order file, reports that it failed to, and then can't be read. SIGTERM or Ctrl-C stops the watcher.

| In the site's folder | What it is |
|-|-|
| reservoir.json | The pool's area and targets, each gate's travel, band, hold, flow when fully open and any lock, and any river's limits. It's read at the start |
| drop/ | Where forecasts land |
| desk/orders.json | Each gate's orders, in order of time |
| archive/, rejected/ | Forecasts that were used, and files that couldn't be |
| work/ | The program's own files. A bad file waits in work/set-aside/ for as long as rejected/ can't be used |

These folders have to be on one file system.

**The desk** should read orders.json within the minute before each quarter hour, and move each gate to the `opening_mm` of the order that's due. A list begins with orders that are already past. The desk mustn't change or remove the file, which is also the program's record of the gates.

**The order file is only rewritten for a meaningful change.** Without a river, new orders have to do better by the pool overall, by more than rounding. If they keep the pool between its targets throughout, from the forecast's own level to the end of the last hour that counts, that's enough. Otherwise, at some time they also have to leave it at least **1 cm** less far outside its targets than the pending orders would. Where all the gates, fully open, pass less than 1 cm of the pool's depth in a quarter hour, that smaller depth is the limit. Any other change is logged as held, the logged levels and the warning are those of the orders that stand, and the forecast is archived.

**Without a river, no simple plan should clearly beat the program's,** even if the pool starts outside its targets or can't be kept between them. A *simple* plan moves the gates at the same times, to any notches, with the longest of their holds between moves. It *clearly beats* another if it does better overall, goes no further outside either target, and goes at least 20 cm less far outside one. The planner searches for such a plan, and uses any that it finds. That may take the pool right to a target, with no room for forecast error. It may still miss:
- A plan that isn't simple, such as one that moves a gate with a short hold more often than the others.
- One that gains less than 20 cm at the pool's highest and lowest, however much better it is at other times. So a pool that starts high and hardly rises may stay high, and the greatest flood in the hours that count may hide a poor plan for a lesser one.
- One that goes further outside one target, however much it gains at the other.
- One that only just qualifies, since the search tells apart only about 500 levels and 128 flows. It tells fewer apart in a forecast of over about four days, and in one of a year, about 80 and 20 with the example's holds. With holds of days as well, it may then miss by meters.

**Openings are notches:** the multiples of the gate's band, and its full travel. A multiple that's less than a band from the top is left out.

**After a gate is moved by hand,** stop the watcher, remove desk/orders.json, run `init` again, and drop a new forecast, with the pool's present level. One that was issued over five minutes before `init` is rejected, since the program can't tell what the gates have spilled since then. Do the same if the watcher says that the orders don't fit an edited reservoir.json.

**While the clock is over a minute behind** the latest time that the watcher has seen, forecasts wait, the order file is untouched, and each reading of drop/ logs an error with both times. The watcher remembers that time across restarts, and goes on once the clock has caught up. **After a clock that ran far ahead,** put it right, and then do as after a move by hand: a successful `init` starts this memory afresh. The program knows nothing of the time that passed while it was stopped, or of the desk's own clock. So if the clock is set back during a stop, but not to before that stop, an order that the desk has carried out can still be withdrawn.

## Locking a gate
Before a crew works on a gate, add the end of its lock to that gate in reservoir.json, and start the watcher again:

    "locked_until": "2027-03-01T12:50:00Z"

The gate is *free* from the first quarter hour at or after that time. `init` and `watch` fail if the value isn't a time, and name the gate.

**As it starts, the watcher puts off the gate's orders** that are due before it's free, and logs `put off` with the gate and that time. In their place the gate gets one order as it's freed, to the opening that it would have had by then, or none if it already stands there. That's a meaningful change, whatever it does to the pool or the banks, so drop a forecast next to have the other gates make up for it. The other orders stay, except to keep these two rules, and then the log says `refused`:
- A later order that would reverse within the new order's hold waits for that.
- With a river, the freed gate opens in stages if the rise limit needs that, and gives way to the other gates' orders. Another gate's opening is cut short if it would still break the limit, as when it counted on the locked gate's closing.

**If the outflow will then be over the banks,** at any time from the first quarter hour that can change, putting off gives the banks' warning. It says `from` the first such time, and gives `highest_outflow_m3s` from then on. This needs no forecast.

**Read the log before the crew goes in.** An order that's due within five minutes can no longer change, and nor can any while the clock is behind or the disk is failing. An order that's too near to change gets a warning with the gate and its time, and a failure gets an error, `will try again`.

**Forecasts are planned with the gate standing still** until it's free, and the other gates make up for it as well as the planner can. A locked gate's opening never counts as draining the pool. Once the lock is past or removed, the gate is planned as any other. Orders that were put off aren't brought back, and the one that took their place stays pending until a forecast revises it.

## Protecting the river
Add the river to reservoir.json, with all three numbers, and start the watcher again:

    "river": {"rise_m3s": 20, "bank_m3s": 70, "flood_top_m": 103}

The outflow is the gates' flow plus the other outflow. It may reach a limit exactly. `init` and `watch` fail if `bank_m3s` isn't above the other outflow, if `flood_top_m` is below the high target, or if `rise_m3s` is less than some gate passes between two notches.

**The rise.** New orders never raise the outflow to more than `rise_m3s` above its least in the 60 minutes before, whatever the flood. Orders at one time count together, and past ones count too. Before `init`, the gates are taken to have stood as given. Falls aren't limited. An opening that's delayed or cut short is logged as `refused`.

**The banks.** Plans keep the outflow at or under `bank_m3s`, and store the rest of a flood in the pool, up to `flood_top_m`. If that isn't enough, the outflow goes over the banks, with the lowest peak that the planner finds will keep the pool at or under the flood top. If none will, the pool is kept as low as the planner can keep it.

**Leave room for forecast error when you set `flood_top_m`,** since plans leave none. With forecasts about 10% out, the pool has been seen to pass it by 28 cm.

**Draining.** Orders *drain* the pool if a gate is open while the pool is falling and is more than a tenth of the targets' range below its low target. What can no longer change doesn't count, including the hold after such an order. The flood top comes first, then not draining the pool, and then the banks.
- Pending orders that drain the pool are revised, even if the outflow then has to go over the banks. The log's reason is `the pending orders drain the pool`.
- Draining is only allowed if no plan that's found does as well by the flood top without it. It then ends as soon as the planner finds that the flood top and the holds allow, whatever that does to the banks.
- The program doesn't itself start to drain the pool ahead of a flood, or draw it below its low target on purpose. But pending orders that only make it dip may be kept, if the river gains by that.

**A meaningful change** has four measures, in this order:
1. The pool over `flood_top_m`.
2. Draining the pool.
3. The outflow over `bank_m3s`, from the first quarter hour that can change.
4. The pool outside its targets.

New orders have to make a meaningful change by one measure, and do no worse overall by any earlier one. Each is judged as the targets are above, but the least gain for the outflow is a tenth of `bank_m3s`, and draining less has to make the least gain for the targets at some time. The exception is pending orders that break the rise limit, as they may after an edit. The watcher warns of them as it starts, and the next forecast revises those that can still change, whatever that does to the four measures.

**The log** gives `highest_outflow_m3s` with the levels. If the outflow will be over the banks, a warning says `from` when, so that people can be alerted. If the pool will be over the flood top, an error gives its highest level, and the forecast is still archived.

**The planner may fail to keep these floods within the banks,** though some plan could. For the same reasons, it may choose a higher peak than it needs, drain the pool further than it needs, or miss a plan that keeps the flood top.
- One that only just fits: with the example's gates, within about 20 cm of the flood top or the low target, or within a notch of the banks.
- One that needs the pool to be filled beforehand, so that there's water with which to raise the outflow ahead of it. This is likeliest with a small pool, a low rise limit, and a sudden flood after a dry spell.
- One that comes just after the gates had to close to keep the low target, while they're in their holds.
- One that needs a gate to close as another opens, or needs a gate with very few notches or a hold of many hours to move at just the right time.
- One of several in the hours that count. The plan is chosen for the greatest, and may not suit the others as well.

## Known limits
- Nothing warns when forecasts stop, and the gates stay at their last opening.
- A forecast that's sent again undoes its own correction, since the two have the same issue time.
- Waiting forecasts are used in the order of their files' times, and not of their issue. So a long forecast is rejected if a short, later one was copied in first.
- A sender that keeps its file open loses later forecasts in silence, since they overwrite the one in archive/. It has to open the file afresh for each.
- The banks' warning gives only the first time that the outflow is over them. That may be past, as early as the forecast's issue, and hide a second flood.
- A pool that's over the flood top sends the river over its banks, even if it's already falling.
- With a river, a long lock on one gate can bring back another's withdrawn opening, beyond the last hour that counts.
- A lock that ends in the last quarter hour of 9999, or later, gives the desk an order with the year `+010000`.

## What's proved
The *cutoff* is the first time at which an order can still change: the first quarter hour that's at least five minutes away. It's proved to be at least five minutes away. That it's no later than that quarter hour is only tested.

For every schedule that the program plans or accepts from the order file:
- Every opening lies between zero and the gate's full travel.
- A gate's opening at any time either stays as it was, or changes by at least its band.
- A gate never reverses within its hold after its last move. That includes the oldest order in the file: the forgotten orders and any revision of the kept ones keep the rules together.
- The order file's text reads back as the very orders that were saved. So a hold outlasts revisions and restarts.

For a locked gate:
- Whenever a forecast or putting off saves new orders, the gate stands still from the cutoff until `locked_until`. An order before the cutoff can still move it.
- Once putting off has succeeded, the order file is synced, and has no order from the cutoff on that moves the locked gate. The file is only replaced if it had one.
- A try at putting off that replaces the order file logs that once, whatever fails afterwards, and no other try logs it. What the lines say is only tested.
- Putting off changes no order that's due in less than five minutes, or whose time the watcher has seen pass, and forgets none of those.
- No forecast is used while putting off is marked as still to be done. That the watcher marks this rightly from its start is only tested.

For every forecast:
- A revision starts from the orders in the file, and neither adds nor changes one that's due in less than five minutes by the clock. Whatever the clock shows, it never reaches back to the latest time that the watcher has seen.
- A file is only judged, and the order file only replaced, if the clock is at most a minute behind that latest time. The time is saved before a file is judged.
- A forecast is only planned for if the orders in the file say where each gate has stood since five minutes after its issue, or earlier.
- A forecast whose level is beyond the 10 m limit, by a micrometer or more, is never planned for or recorded. So it changes no order, never counts, and supersedes no other.
- The plan is for the forecast's own level and hours, and then for what's recorded of earlier ones, for as long as that follows on.
- A forecast is recorded once its orders are synced, and before it's archived. The record keeps all of its hours, and of earlier forecasts just the times that it doesn't cover, unless they were issued over 48 hours before it. The record reads back as it was saved.
- Apart from putting off, the order file is only replaced after a revision, and with that revision's orders. It only leaves out orders that had been replaced, both by the clock and at the forecast's issue time. With a river, it also keeps those that were in force in the last hour.
- The new file is only moved into place if, once it's written, the clock still shows at least a minute until any order that changed. If it no longer does once the file has been moved, an error is logged.
- A try that replaces the order file logs its revision once, whatever fails afterwards. New orders that weren't saved aren't logged. What the lines say is only tested.
- The forecast is archived only after any revised orders have been saved and synced. If the orders stand, they're synced first too.
- A file is only taken from drop/ if it was seen to be whole JSON, or wasn't known to be open for writing. It has also just been read, or was unreadable for a reason that gets it rejected.
- Once the use of a forecast fails, that reading of drop/ takes and uses no other. A failure to move a bad file to rejected/ is only logged, and fails nothing.
- The watcher removes no file but its draft of the orders, and replaces none but the order file, work/latest-issue, work/latest-time and work/timeline. `init` removes only work/latest-time and work/latest-issue, and only once it has written the order file.

**Where the proofs stop.** They're about orders, and not about what a gate really does. They start from the values that the program has read, so reading reservoir.json, its locks and the forecasts is only tested. So is that a good forecast gets used, and isn't rejected or left waiting. The proofs take it that the clock agrees with the desk's, and that nobody else edits the order file or changes a gate in reservoir.json. They say which file calls are made and in what order, and not what a crash leaves. That a rename which reports a failure counts as made, if the order file then holds the new orders, is only tested. Nothing limits how long the last rename itself takes: if a hung disk holds that up for over a minute, an order can be late. The log then has an error, and the gates should be checked against the order file.

## What's checked on every forecast
The planner tries several plans, and proposes one. That's only used if the program's model of the pool and the river says that it's a meaningful change. Otherwise the pending orders stand. It's proved that this check decides, and without a river, that a plan which passes it is never passed over for one that doesn't. How good the plans are is only tested.

With a river, it's proved that by the program's own checks:
- A forecast's revision is only used if it keeps the rise limit, given the orders in the file. For putting off, that's only tested.
- Unless the pending orders break that limit, a revision does better by the first of the four measures by which it differs by more than rounding. So it's only worse overall for the river if it's better for the flood top or drains the pool less. And it only drains a pool that the pending orders wouldn't if it's better for the flood top.
- If the plan that's proposed drains the pool, it does better by the flood top than every plan that's tried and doesn't.
- If any plan that's tried is within the banks, keeps the pool at or under the flood top and doesn't drain it, so is the one that's proposed. Apart from that, a meaningful plan that doesn't drain the pool is never passed over for one that would be held.

The order file is checked against each gate's travel, band and hold whenever it's read.

## What's only tested
- The model of the pool, and how well the plans keep it between its targets. On drawn cases, the planner keeps it between them whenever that can be done, with 1 cm to spare, by moving the gates together and a whole hold apart.
- That no simple plan clearly beats the program's. Drawn forecasts of a day, for the example's gates with holds of up to six hours, are compared with every simple plan. On those, the search only replaces a plan with one that clearly beats it.
- How well the plans protect the river. On drawn storms with the example's gates, which start shut, the planner stays within the banks whenever a steady rise of the outflow could, with 20 cm to spare. Otherwise its peak is at most 14 m³/s above the lowest at which such a rise would keep the flood top.
- That the check for draining is right, against exact arithmetic, and that pending orders which drain the pool are revised. On drawn storms, the pool isn't drained if the planner could have kept the flood top without that from shut gates. Where open gates have to drain it for a sudden flood, and would keep the flood top as they stand, it falls no lower than if they shut just in time, with 20 cm to spare.
- That the check of the rise limit is right, and that the limit holds at the desk across revisions and restarts. That pending orders which break it are warned of and revised.
- Which orders take the place of those that are put off, that they keep the rise limit, the crew's warning, the banks' warning and the refusals of a lock. The test that plays the desk also does so as locks come and go.
- How well the other gates make up for a locked one. On drawn storms, a gate that's locked throughout gives the same levels as if its flow were other outflow. With one that's freed on the way, the planner does as well as above, by moving the free gates together or by a steady rise.
- The refusals of a river, the logged outflow, the banks' warning and the flood top's error.
- That the check for a meaningful change follows the rules above, and isn't swayed by rounding. It's compared with a model in exact arithmetic, on drawn cases.
- That the logged levels and the warning follow from all the forecasts that count. Drawn runs of forecasts are compared with that model.
- That the proved parts add up at the desk, that orders fall on the quarter hours, and the names in the order file. A test plays the desk against that file, over drawn forecasts and restarts.
- That the latest time outlasts a restart or a full disk, and that `init` is the way out. A test moves the clock at random under the watcher.
- That `init` records the given openings and the time, from which the first hold counts.
- That slow syncs can't deliver an order late, and that a kill, a power loss or a disk fault loses no forecast and archives none ahead of its orders.
- That a retry doesn't log a change again. A test fails each file call in turn, and compares the log with the usual one.
- That a bad file is never used, lost or in the way of a good forecast, and gets to rejected/ once it can.
- Noticing files, the five minutes' wait for a half-written one, putting back one that's overwritten as it's taken, rejecting unfit ones, which folder each goes to, and the log.
