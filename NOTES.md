# Notes

## Open questions
- **Does the desk carry out every order on time?** The spec has no feedback from the gates, so the program assumes that it does. After a gate is moved by hand, the operators have to say where it stands.
- **Is a simple pool good enough?** The spec gives no hydraulics. The pool has one surface area, and a gate's flow is in proportion to its opening, whatever the level.
- **May a flood override a gate's hold?** The spec says "never", so it doesn't. The program warns that the pool will leave its targets.
- **Does the hold start when a move starts or ends?** It counts from the order's time, so it should include the time that the gate takes to travel.

## Rules that must always hold
1. A pending opening is never changed by less than the gate's hysteresis band.
2. A gate never reverses within its minimum hold after its last move, even across revisions and restarts.
3. Every ordered opening lies between zero and the gate's full travel.
4. The revised order file is written before its forecast is archived, and no forecast is lost.
5. An order that the desk may already be carrying out is never changed.
6. The order file is only rewritten for a change that keeps the pool closer to its targets.
