# Reviews
The bugs below have since been fixed. So have the first review's questions 2 and 3, and the owner has settled the other questions as built.

## 2027-01-07, at f09640a
All of this was run on the built program. Inputs use the example reservoir, with shut gates whose holds are over, unless they say otherwise. "The river" is `{"rise_m3s": 20, "bank_m3s": 70, "flood_top_m": 103}`.

### What I tried
- About 26,000 drawn forecasts on 6,500 sites of one to four gates, with and without a river. On half the sites, locks came and went between restarts. A separate model checked the notches, holds, locks, rise limit and past orders, and on that half, putting off, the logged levels and the warnings. None broke a rule. Comparing the plans with simple ones led to the bug below.
- 150 kills while 450 forecasts were being used. Each was archived once.
- Odd file names, a byte order mark, time zones, odd values for a lock, hard and symbolic links, a drop/ that's moved away, a clock that's behind, and the order file and each record cut short.
- Empty, cut, doubled, deeply nested and oversized forecasts, and a sender that stalls for over five minutes.
- Twenty gates, holds of a week, and forecasts of up to 1 MiB. A year took at most 4 s. With the river and a lock, 1 MiB (40 years) took 18 s, and a three-hour forecast after it took 128 s. I don't count that, since no real forecast is so long.

I didn't try a failing disk, a power loss or a network share.

### Bugs
**1. With long holds and no river, a pool that's a little over its high target is left to rise, or is drained by meters.** Set both gates' `hold_minutes` to 360, and drop a forecast with `level_m` 102.1 and 24 hours of one inflow.

| Inflow | What the program did | What one order would do |
|-|-|-|
| 10 | `orders stand`. Both gates stay shut, and the pool rises to **103.83** | Right to 400 mm: the pool stays from 100.41 to 102.12 |
| 20 | Both gates open fully for six hours, and the pool falls to **97.71** | Right to 640 mm: the pool stays from 100.52 to 102.14 |

The right answer is a plan like those in the last column, which are back between the targets within about two hours and stay there, since SPEC.md asks for the openings that keep the pool between them. Those levels are the program's own, with that order pending at the first quarter hour that can change.

From 101.9, both forecasts get good plans. With holds of 240 minutes, level 102.3 and inflow 10, the pool falls to 99.01, where right at 400 mm leaves 100.61. I didn't see it on such steady inflows with the example's own holds, or with the river.

The log does warn that the pool will be outside its targets, and README.md says that with long holds a plan "may be far from the best" if the pool can't be kept between them. I count it all the same: a pool that's 10 cm high on a calm day is ordinary, and no owner would accept either answer.

### For the owner to decide
README.md or NOTES.md allows each of these, but each could hurt. The worst is first.

1. **With a river, a lock on one gate brings back the other's withdrawn opening.** Run `init` with both gates shut, and drop level 101 with 24 hours of inflow 60. Lock left for three days, restart, and drop level 101 with 25 hours of inflow 5. Right's opening to 1200 mm is withdrawn, but right gets four new orders that take it to 1200 as left is freed. That makes an outflow of 70 for a storm that's been called off, while the log gives 5.20 as the highest. Without the river, right gets no such orders. A later forecast that covered those hours removed them. Should a gate with no later orders of its own stay where the new plan leaves it?
2. **Putting off can send the river over its banks with no warning of that.** With the river, left stands at 1000 mm and is to close in an hour, as right opens to 1360. Lock left for twelve hours. The outflow now reaches 96.4 and stays there for nine hours, where it would have been 56.4. The log has only `put off` and `refused`. Should the start give the banks' warning too?
3. **A level that's plainly wrong withdraws a flood's orders.** Drop level 101.5 with twelve hours of inflow 90, and then the same with level 0, as from a failed gauge. Every order is withdrawn, with only the usual warning about the targets. Should a level that's far from the targets be rejected?
4. **Gates stay open when the forecasts run out.** Level 101.5 with three hours of inflow 90 leaves them at 900 and 1360 mm, with no later order and no warning. If the inflow then ends, the pool loses 83 cm an hour. Should there be a warning as the last hour that counts draws near?
5. **Waiting forecasts are used in the order of their files' times, and not of their issue.** With the watcher stopped, copy in a calm three-hour update, and then the 18-hour flood forecast from half an hour before it. The flood is rejected as superseded, and no gate opens. Should those that wait together be used in order of issue?
6. **A lock "until further notice" gives the desk a date that it may not be able to read.** With `9999-12-31T23:59:59Z` and an opening to put off, the order file has `+010000-01-01T00:00:00.000Z`, which isn't RFC 3339. It's still there after the lock is removed and a forecast is used. Should such a lock be refused?
7. **A sender that keeps its file open loses forecasts in silence.** I wrote a calm forecast, and then a flood through the same open file. The flood was never used, and nothing was logged. Should a file that's known to be open for writing get a warning?

## 2027-01-07, second review, at 28c6cc6
This looks where the review above didn't, and its bug is still open. All of it was run on the built program. Inputs use the example reservoir with its own holds, which are over, and with no river or pending orders unless they say otherwise. A forecast is issued on a quarter hour, and dropped within ten minutes. "The river" is as above.

### What I tried
- A failing disk: about 390 runs with a river and a lock, in each of which a file call was made to fail, followed by a restart if need be. Each forecast was archived once, with sound orders and the lock kept. This led to bug 2.
- 1,000 runs of ten noisy forecasts each, in which the pool followed the program's own orders through storms. Plans that missed a limit were compared with simple ones that keep the same holds and rise limit. This led to bug 1.
- About 9,000 forecasts on 800 extreme sites: one to eight gates of 2 to 100,001 notches, holds from none to a day, tiny and huge pools, rivers at their least rise limit, locks, and forecasts that were hours old. None panicked, hung, or broke a notch, hold, lock or rise rule.
- Each of drop/, desk/, work/ and archive/ as a link, on the same file system and on another. An order file that's a link, or has its own group and mode. `nohup`, and SIGTERM during a sync.
- File names that aren't UTF-8, repeated, unknown and null fields, and a correction whose issue time has nanoseconds.

I didn't try a power loss or a real network share.

### Bugs
**1. With no river, open gates are shut just as a flood arrives, and their holds then keep them shut.** This happens when the pool is near its low target, which is where the program's own plans put it ahead of a flood. In both cases below, the program shuts both gates fully at the first quarter hour that can change. It opens left fully an hour later, and right after two.

| | First case | Second case |
|-|-|-|
| The gates stand at | left 800, right 1200 | left 1000, right 1500 |
| `level_m` | 99.9 | 100.18 |
| Hourly inflow | 2 hours of 100, 10 of 120, 12 of 60 | 56, 70, 86, 103, 119, 133, 143, 148, 147, 142, 132, 118, 104, 88, 74, 61, 50, 41, 33, 27, 22, 19, 16, 14 |
| The program's plan gives | 99.90 to **102.97** | 100.08 to **103.20** |
| A better plan | Open both fully. After 12 hours, close to 600 and 880 | Close to 200 and 1360 for two hours, and then open both fully. After 17 hours, close to 300 and 480 |
| That gives | 99.90 to 101.53 | 100.01 to 102.43 |

The right answer is a plan like the better ones, since SPEC.md asks for the openings that keep the pool between its targets. Their levels are the program's own, with those orders pending. In the first case the pool is already rising with the gates as they stand, and need never pass the high target. From 99.95, that forecast gets a plan that peaks at 101.99. Dropping it again at 99.9 leaves the bad plan standing.

In the runs of noisy forecasts, 5 of about 1,100 on the example without a river left orders that were over 20 cm worse than a simple plan's. The log does warn of the targets, and README.md says that such a plan "is a heuristic's", but it only expects a large miss with long holds. No owner would accept shutting the spillway against an inflow of 100 m³/s.

The bug in the review above doesn't need long holds either. With `area_m2` 200000, shut gates, level 102.3 and 24 hours of inflow 3, both gates open fully and the pool falls to **99.46**. Right at 800 mm for two hours leaves it no lower than 101.19.

**2. If a sync fails just after the order file is replaced, the change is never logged, and the log says that the orders stand.** With shut gates, drop level 101.5 with twelve hours of inflow 90, and have the sync of desk/ fail once. I used `strace -f -e trace=fsync -e inject=fsync:error=EIO:when=12 tmp/main watch dam`, though the number may vary.
- The desk's file now opens the gates to 900 and 1360 mm. The log has `will try again`, and then only `held`, `orders stand` and `archived`.
- The same goes for a lock (`when=10`). Left's opening was put off, and its closing was delayed by 45 minutes for the hold. The log had `will try again`, and never `put off` or `refused`.

The right answer is that the log tells of each change that the desk got, as README.md and the ticket say. An operator who reads it would think that no gate is about to open. The orders themselves were right.

### For the owner to decide
README.md or NOTES.md allows each of these, but each could hurt. The worst is first.

1. **A forecast that's sent again undoes its own correction.** With shut gates and level 101.5, drop twelve hours of inflow 5, and then a correction to 90 with the same issue time. Then drop the first again, as a sender that retries might. The flood's orders are withdrawn, with no warning. Should a copy of a forecast that's since been corrected be rejected?
2. **The banks' warning can give a past time, and hide the flood that's to come.** With the river, both gates were fully open, and closed to 0 and 400 mm an hour before the first quarter hour that can change. Drop a forecast that was issued an hour before they closed, with level 101.5 and 2 hours of inflow 90, 16 of 20, 10 of 110 and 8 of 20. The plan goes over the banks again in 16 hours, but the one warning gives only the forecast's issue time. Should it also give the next time that the outflow goes over?
3. **A pool that's over the flood top, and already falling, sends the river over its banks.** With the river, the gates stand at 500 and 1200 mm, which just fills the banks. Level 103.2 with 24 hours of inflow 60 raises the outflow to 90. With `area_m2` 3000000, shut gates and an inflow of only 5, it goes to 82. Both are warned of. Is getting under the flood top sooner worth a flood downstream?
