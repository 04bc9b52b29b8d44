# spill-orders
This Linux program plans how far a small reservoir's spillway gates should open. It watches a folder for inflow forecasts. When one lands, it works out the openings that keep the pool between its low and high target levels, and writes them to an order file for the control desk.

So that the gates don't hunt back and forth on forecast noise, it only rewrites the orders when that's worth doing and is safe for the machinery. It can also protect the river below the dam, and plan around a gate that's locked for a crew.

An operator will most often need [What an operator has to do](#what-an-operator-has-to-do).

## Trying it
All of one reservoir's files are in one folder, its *site*. From the top of this project, these commands build the program, make a site called dam, and give it a forecast of a storm:

    stet build
    mkdir -p dam/drop
    cp example/reservoir.json dam/
    tmp/main init dam left=0 right=0
    tmp/main watch dam &

    cat > dam/drop/storm.json <<END
    {"issued_at": "$(date -u +%FT%TZ)", "level_m": 101.2,
     "hourly_inflow_m3s": [10, 15, 30, 60, 90, 90, 70, 40, 20, 10]}
    END
    sleep 1
    cat dam/desk/orders.json
    kill $!

`init` records where each gate stands, in millimeters, so here both are shut. `watch` starts the *watcher*, which runs until SIGTERM or Ctrl-C, and logs to standard error.

The order file now opens both gates for the storm, and closes them partway as it passes. The log ends with `orders revised`, which gives the pool's lowest and highest levels, and `archived`, since the forecast has moved to dam/archive/. The levels depend on when you run it, but are between the example's targets of 100 and 102 m.

The left gate doesn't open for an hour, nor the right for two, and the log says that earlier openings were `refused`. That's because each gate has a *hold*, a time after a move during which it may not reverse. The program doesn't know which way a gate last moved before `init`, so it waits for a whole hold before it moves that gate either way.

## The site's files
These all have to be on one file system.

| In the site | What it's for |
|-|-|
| reservoir.json | You describe the reservoir here. The watcher reads it as it starts, so restart that after an edit. |
| drop/ | Forecasts land here. |
| desk/orders.json | The control desk reads its orders here. |
| archive/ | Forecasts go here once they're used. |
| rejected/ | Files that can't be used go here. They wait in work/set-aside/ if this folder is unusable. |
| work/ | The program keeps its own records here. |

### reservoir.json
[example/reservoir.json](example/reservoir.json) shows its form. Levels are in meters above any datum, and flows are in cubic meters a second. A field that isn't listed here is refused.

| Field | What it gives |
|-|-|
| `area_m2` | The pool's surface area. |
| `low_m`, `high_m` | The low and high targets. |
| `other_outflow_m3s` | What leaves by other ways than the gates. It's 0 if it's left out. |
| `gates` | A list of at least one gate. |
| `river` | The limits of the river below the dam, if you want them kept. |

| A gate's field | What it gives |
|-|-|
| `name` | A name that no other gate has. |
| `travel_mm` | Its opening when it's fully open. |
| `band_mm` | Its hysteresis *band*, the least by which an opening may change. |
| `hold_minutes` | Its hold. That counts from an order's time, so include the time that the gate takes to travel. |
| `full_flow_m3s` | What it passes when it's fully open. |
| `locked_until` | The end of a crew's lock, if it has one. |

A gate is only ever ordered to a *notch*. Those are its full travel, and the multiples of its band that are at least a band short of that.

| The river's field | What it gives |
|-|-|
| `rise_m3s` | The *rise limit*, the most by which the outflow may rise in an hour. The *outflow* is the gates' flow plus the other outflow. The limit can't be less than any gate passes between two of its notches. |
| `bank_m3s` | The most outflow that the river's *banks* hold. It has to be above the other outflow. |
| `flood_top_m` | The *flood top*, the level up to which the pool may store a flood to spare the river. It can't be below the high target. |

### A forecast
A forecast is a JSON file like storm.json above. `level_m` is the pool's level at the time `issued_at`, and `hourly_inflow_m3s` has the mean inflow in each hour from then on. Other fields are ignored.

A forecast replaces only the times that it covers. After its end, the inflow at each moment is that of the last forecast used that covers that moment, if that was issued at most 48 hours before the new one. Together these are the hours that *count*, and the plan and the logged levels run to the end of them.

A forecast is rejected if its level is more than 10 m below the low target or above the high one, as from a failed gauge. With a river, the flood top takes the place of the high target. A smaller error is believed, and can withdraw a flood's orders or open the gates. [NOTES.md](NOTES.md) gives the other reasons for rejection.

### The order file
It lists each gate's orders in order of time. This one is shortened:

    {"revised_at": "2027-03-01T09:02:10.250731Z",
     "gates": [
       {"name": "left", "orders": [
         {"at": "2027-03-01T09:02:09.120468Z", "action": "stand", "opening_mm": 0},
         {"at": "2027-03-01T10:15:00.000Z", "action": "open", "opening_mm": 500},
         {"at": "2027-03-01T16:45:00.000Z", "action": "close", "opening_mm": 200}]},
       {"name": "right", "orders": [
         {"at": "2027-03-01T09:02:09.120468Z", "action": "stand", "opening_mm": 0}]}]}

`revised_at` is when the file was written. An order moves its gate to `opening_mm` at the time `at`, which is a quarter hour in UTC. Its `action` says which way that is, and `stand` only records where the gate was at `init`. A list begins with orders that are past, and those still to come are *pending*. An order can only change from the *cutoff* on, which is the first quarter hour that's at least five minutes away.

## What an operator has to do
### Carry out the orders
The desk should read orders.json within the minute before each quarter hour, and carry out the orders that are due. It mustn't change or remove the file, which is also the program's record of the gates.

### Keep forecasts coming, and read the log
Each change of an opening is logged as `applied`, as `held` if it isn't worth making, or as `refused` if a hold or the rise limit forbids it. Each forecast that's used then gets `orders revised` or `orders stand`, with the levels and any river's highest outflow under the orders now in force. These lines need you:

| The log says | What to do |
|-|-|
| `the pool will be outside its targets`, or `over its flood top` | Prepare for the levels that it gives. |
| `the outflow will be over the banks` | Alert the people downstream. It says `from` when. |
| `rejected` | Read the reason, and send a good forecast. The orders are untouched. |
| `will try again` | Put right what the reason names, such as a full disk. Forecasts wait until then. |
| `the pending orders break the rise limit` | Drop a forecast, which revises those that can still change. |
| `the desk may have got the new orders late` | Check the gates against the order file. |

### After a gate is moved by hand
1. Stop the watcher, and remove desk/orders.json.
2. Run `init` with each gate's opening, and start the watcher.
3. Drop a new forecast, with the pool's present level. One that was issued over five minutes before `init` is rejected.

Do the same if the watcher says that the orders don't fit an edited reservoir.json.

### Before a crew works on a gate
1. Add the end of the lock to that gate in reservoir.json, as in `"locked_until": "2027-03-01T12:50:00Z"`. The gate is *free* from the first quarter hour at or after that.
2. Restart the watcher. It *puts off* the gate's orders that are due before it's free, and logs `put off` if there are any. In their place the gate gets one order as it's freed, to the opening that it would have had by then, unless it already stands there.
3. **Read the log before the crew goes in.** An order that's due within five minutes will still move the gate, and gets a warning with its time. After the error `will try again`, the orders may not have been put off yet.
4. Drop a forecast, so that the other gates make up for the locked one. Orders are put off whatever that does to the pool or the banks.

Once the lock is past or removed, the gate is planned like any other. The orders that were put off aren't brought back, and the one that took their place stays until a forecast revises it.

### To protect the river
Add all three of its numbers to reservoir.json, and restart the watcher:

    "river": {"rise_m3s": 20, "bank_m3s": 70, "flood_top_m": 103}

New orders then keep the rise limit, whatever the flood. They keep the outflow within the banks, and store the rest in the pool, up to the flood top. If that isn't enough, the outflow goes over the banks, with the lowest peak that the program finds will keep the flood top. If none will, the pool is kept as low as the program can keep it.

**Leave room for forecast error when you set `flood_top_m`,** since plans leave none. With forecasts about 10% out, the pool has been seen to pass it by 28 cm.

### If the clock was wrong
While the clock is over a minute behind the latest time that the watcher has seen, even before a restart, forecasts wait and the log has errors that give both times. The watcher goes on once the clock has caught up. If the clock had run far ahead, put it right, and then do as after a move by hand, since `init` forgets that latest time.

## When the orders change
A forecast only gets new orders for a *meaningful* change. First, they have to do better *overall* than the pending ones. That means a smaller sum, over time, of the squared distance by which the pool is outside its targets. Second, they have to keep the pool between its targets throughout, or else at some time leave it at least 1 cm less far outside them.

With a river, there are four measures, in this order:
1. How far the pool is over the flood top.
2. How far the orders *drain* the pool. They do if a gate is open while the pool is falling and is more than a tenth of the targets' range below its low target.
3. How far the outflow is over the banks, from the cutoff on.
4. How far the pool is outside its targets.

New orders have to make a meaningful change by one measure, and do no worse overall by any earlier one, unless the pending orders break the rise limit. [NOTES.md](NOTES.md) has the fine points of these rules, and of all the others.

## Known limits
- Nothing warns when forecasts stop, and the gates stay at their last opening.
- A forecast that's sent again undoes its own correction, since the two have the same issue time.
- Waiting forecasts are used in the order of their files' times, and not of their issue. So a long forecast is rejected if a short, later one was copied in first.
- A sender that keeps its file open loses later forecasts in silence, since they overwrite the one in archive/. It has to open the file afresh for each.
- The banks' warning gives only the first time that the outflow is over them. That may be past, as early as the forecast's issue, and hide a second flood.
- A pool that's over the flood top sends the river over its banks, even if it's already falling.
- With a river, a long lock on one gate can bring back another's withdrawn opening, beyond the last hour that counts.
- A lock that ends in the last quarter hour of 9999, or later, gives the desk an order with the year `+010000`.
- The program doesn't always find the best plan. NOTES.md lists those that it may miss.

## What's proved
**The gates.** These hold for all orders that the program plans, or accepts from the order file, which it checks at every reading:
- Every opening lies between zero and the gate's full travel.
- A gate's opening at any time either stays as it was, or changes by at least its band.
- A gate never reverses within its hold. That outlasts revisions and restarts, since the order file reads back as the very orders that were saved.
- Whenever the watcher saves new orders, a locked gate stands still from the cutoff until `locked_until`. The same is true once putting off has succeeded, which only replaces the file if it has to.

**The desk.**
- No order is added or changed that's due less than five minutes after the planning began, or whose time the watcher has seen pass.
- No file is judged, and the order file isn't replaced, while the clock is over a minute behind the latest time seen.
- New orders are only moved into place if, once they're written, the clock still shows at least a minute until any that changed. If it no longer does after the move, an error is logged.
- A revision starts from the orders in the file, and only forgets past ones that have been replaced.
- A try that replaces the order file logs that once, whatever fails afterwards. New orders that weren't saved aren't logged.

**The forecasts.**
- A forecast is only archived once its orders have been saved and synced, and its hours have been recorded.
- A forecast is never planned for or recorded if its level is beyond the 10 m limit by a micrometer or more. Nor is it planned for if it was issued over five minutes before a gate's first order in the file.
- A plan is for the forecast's own level and hours, and then for what's recorded of earlier ones, for as long as that follows on. The record keeps just the times of those that the new one doesn't cover, unless they were issued over 48 hours before it, and it reads back as it was saved.
- A file is only taken from drop/ if it was seen to be whole JSON, or wasn't known to be open for writing.
- Once the use of a forecast fails, that reading of drop/ takes and uses no other. A failure to move a bad file to rejected/ fails nothing.
- The watcher removes no file but its draft of the orders, and replaces none but the order file and its three records in work/. `init` removes only work/latest-time and work/latest-issue.

The proofs are about orders, and not about what a gate really does. They start from the values that the program has read. They take it that the clock agrees with the desk's, and that nobody else edits the order file or changes a gate in reservoir.json. They say which file calls are made and in what order, and not what a crash leaves or how long a call takes.

## What's checked on every forecast
The program tries several plans and proposes one, which it then checks against its own model of the pool and the river. It's proved that these checks decide, but that they're right is only tested. By those checks:
- A plan is only used if it's a meaningful change and keeps any rise limit. Without a river, no meaningful plan that's tried is passed over for one that would be held.
- Unless the pending orders break the rise limit, new ones do better by the first of the four measures by which they differ by more than rounding.
- With a river, the proposed plan only drains the pool if it does better by the flood top than every plan that's tried and doesn't.
- If any plan that's tried stays within the banks and the flood top without draining the pool, so does the one that's proposed.

## What's only tested
- The model of the pool, the logged levels, and the checks for a meaningful change and for draining are compared with exact arithmetic on drawn cases. The check of the rise limit is tested on examples.
- Without a river, plans are compared with every *simple* plan, one that moves the gates at the same times, to any notches, with the longest of their holds between moves. On drawn forecasts of a day, none *clearly beats* the program's. To do so, it would have to do better overall, go no further outside either target, and go at least 20 cm less far outside one.
- With a river, plans for drawn storms are compared with a steady rise of the outflow from shut gates. They stay within the banks whenever that could with 20 cm to spare, and otherwise peak at most 14 m³/s higher than it needs to. Other drawn storms test that the pool isn't drained needlessly, and that free gates make up for a locked one.
- A test plays the desk over drawn forecasts, locks and restarts. It checks that the proved parts add up, that orders fall on the quarter hours, and that the rise limit holds, even after putting off.
- Simulations check that a kill, a power loss or a failing disk loses no forecast and archives none ahead of its orders. They also check that slow syncs deliver no order late, that the latest time seen outlasts a restart, and that a retry doesn't log a change again.
- Examples and drawn cases test the rest. That includes reading reservoir.json and the forecasts, `init`, noticing and rejecting files, and what the log's lines and warnings say. It also includes that a good forecast gets used, that the cutoff is no later than it should be, that putting off comes before any forecast, and which orders take the place of those that are put off.

## Working on the code
Run `stet test` as you work. A change has to pass `stet prove --thorough`, and then `stet test --thorough --scripts`, which also runs test/run.sh on the built program.

| For | Start in src/ at | Its main tests |
|-|-|-|
| The commands and the event loop | main, watcher | main, watcher, arrivals, restarts, disk_faults, wrong_clock |
| Using or rejecting a forecast | dispatch, intake, log_lines | dispatch, intake, bad_files, succession |
| The gates' rules | gates, schedules, drafts | gates, schedules, drafts, desk |
| Whether a change is meaningful | revisions, gains | revisions, gains |
| Planning | planner, target_plans, searching | target_plans, simple_plans |
| The river | river_plans, floods, rises | river, river_plans, rises, added_river |
| Locks | putting_off, locks | putting_off, locks, locked_plans |

The tests share their helpers in samples, fake_site, scenes and trials. The models in exact_pool, simple_plans and desk check the program's code, so don't merge them with it. The same goes for `rises.first_breach`, which checks `Ramp`.
