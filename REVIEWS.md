# Reviews

## 2027-01-07, at f09640a
All of this was run on the built program. Inputs use the example reservoir, with shut gates whose holds are over, unless they say otherwise. "The river" is `{"rise_m3s": 20, "bank_m3s": 70, "flood_top_m": 103}`.

### What I tried
- About 26,000 drawn forecasts on 6,500 sites of one to four gates, with and without a river. On half the sites, locks came and went between restarts. A separate model checked the notches, holds, locks, rise limit and past orders, and on that half, putting off, the logged levels and the warnings. None broke a rule. Comparing the plans with simple ones led to the bug below.
- 150 kills while 450 forecasts were being used. Each was archived once.
- Odd file names, a byte order mark, time zones, odd values for a lock, hard and symbolic links, a drop/ that's moved away, a clock that's behind, and the order file and each record cut short.
- Empty, cut, doubled, deeply nested and oversized forecasts, and a sender that stalls for over five minutes.
- Twenty gates, holds of a week, and forecasts of up to 1 MiB. A year took at most 4 s. With the river and a lock, 1 MiB (40 years) took 18 s, and a three-hour forecast after it took 128 s. I don't count that, since no real forecast is so long.

I didn't try a failing disk, a power loss or a network share.

### Bugs
**1. With long holds and no river, a pool that's a little over its high target is left to rise, or is drained by meters.** Set both gates' `hold_minutes` to 360, and drop a forecast with `level_m` 102.1 and 24 hours of one inflow.

| Inflow | What the program did | What one order would do |
|-|-|-|
| 10 | `orders stand`. Both gates stay shut, and the pool rises to **103.83** | Right to 400 mm: the pool stays from 100.41 to 102.12 |
| 20 | Both gates open fully for six hours, and the pool falls to **97.71** | Right to 640 mm: the pool stays from 100.52 to 102.14 |

The right answer is a plan like those in the last column, which are back between the targets within about two hours and stay there, since SPEC.md asks for the openings that keep the pool between them. Those levels are the program's own, with that order pending at the first quarter hour that can change.

From 101.9, both forecasts get good plans. With holds of 240 minutes, level 102.3 and inflow 10, the pool falls to 99.01, where right at 400 mm leaves 100.61. I didn't see it on such steady inflows with the example's own holds, or with the river.

The log does warn that the pool will be outside its targets, and README.md says that with long holds a plan "may be far from the best" if the pool can't be kept between them. I count it all the same: a pool that's 10 cm high on a calm day is ordinary, and no owner would accept either answer.

### For the owner to decide
README.md or NOTES.md allows each of these, but each could hurt. The worst is first.

1. **With a river, a lock on one gate brings back the other's withdrawn opening.** Run `init` with both gates shut, and drop level 101 with 24 hours of inflow 60. Lock left for three days, restart, and drop level 101 with 25 hours of inflow 5. Right's opening to 1200 mm is withdrawn, but right gets four new orders that take it to 1200 as left is freed. That makes an outflow of 70 for a storm that's been called off, while the log gives 5.20 as the highest. Without the river, right gets no such orders. A later forecast that covered those hours removed them. Should a gate with no later orders of its own stay where the new plan leaves it?
2. **Putting off can send the river over its banks with no warning of that.** With the river, left stands at 1000 mm and is to close in an hour, as right opens to 1360. Lock left for twelve hours. The outflow now reaches 96.4 and stays there for nine hours, where it would have been 56.4. The log has only `put off` and `refused`. Should the start give the banks' warning too?
3. **A level that's plainly wrong withdraws a flood's orders.** Drop level 101.5 with twelve hours of inflow 90, and then the same with level 0, as from a failed gauge. Every order is withdrawn, with only the usual warning about the targets. Should a level that's far from the targets be rejected?
4. **Gates stay open when the forecasts run out.** Level 101.5 with three hours of inflow 90 leaves them at 900 and 1360 mm, with no later order and no warning. If the inflow then ends, the pool loses 83 cm an hour. Should there be a warning as the last hour that counts draws near?
5. **Waiting forecasts are used in the order of their files' times, and not of their issue.** With the watcher stopped, copy in a calm three-hour update, and then the 18-hour flood forecast from half an hour before it. The flood is rejected as superseded, and no gate opens. Should those that wait together be used in order of issue?
6. **A lock "until further notice" gives the desk a date that it may not be able to read.** With `9999-12-31T23:59:59Z` and an opening to put off, the order file has `+010000-01-01T00:00:00.000Z`, which isn't RFC 3339. It's still there after the lock is removed and a forecast is used. Should such a lock be refused?
7. **A sender that keeps its file open loses forecasts in silence.** I wrote a calm forecast, and then a flood through the same open file. The flood was never used, and nothing was logged. Should a file that's known to be open for writing get a warning?
