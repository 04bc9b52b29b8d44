#!/bin/sh
# Runs the built program, $PROGRAM, with real files, events, locks and signals.
set -eu

# wait_for TEST...: waits up to 20 seconds, which is less than the time between sweeps.
wait_for() {
  for _ in $(seq 200); do
    if "$@"; then return; fi
    sleep 0.1
  done
  echo "still not true: $*"
  cat log
  exit 1
}

logged() { grep -qF -- "$1" log; }
is_watching_again() { [ "$(grep -c 'info: watching' log)" = 2 ]; }

# forecast LEVEL INFLOWS
forecast() {
  printf '{"issued_at": "%s", "level_m": %s, "hourly_inflow_m3s": [%s]}' \
    "$(date -u +%FT%TZ)" "$1" "$2"
}

mkdir dam
cat > dam/reservoir.json <<'END'
{"area_m2": 400000, "low_m": 100, "high_m": 102, "gates": [
  {"name": "main", "travel_mm": 1000, "band_mm": 100, "hold_minutes": 60, "full_flow_m3s": 100}
]}
END
"$PROGRAM" init dam main=0
"$PROGRAM" watch dam 2> log &
watcher=$!
trap 'kill $watcher 2> /dev/null || true' EXIT
wait_for logged watching

if "$PROGRAM" watch dam 2> second; then echo "a second copy started"; exit 1; fi
grep -q 'another spill-orders' second

# Noise leaves the very same order file in place.
before=$(stat -c '%i %y' dam/desk/orders.json)
forecast 101 3,4,3 > dam/drop/calm
wait_for logged 'archived forecast="calm"'
logged 'less than the hysteresis band'
test "$before" = "$(stat -c '%i %y' dam/desk/orders.json)"

# A half-written file, a pipe and a link hold up no other file.
forecast 101.5 60,90,90,90,90,90 > flood
head -c 50 flood > dam/drop/flood
mkfifo dam/drop/pipe
ln -s ../../flood dam/drop/link
forecast -9999 1 > dam/drop/.part
mv dam/drop/.part dam/drop/no-reading
wait_for logged 'rejected forecast="no-reading"'
test -f dam/drop/flood

forecast 101.5 60,90,90,90,90,90 > dam/drop/flood
wait_for logged 'archived forecast="flood"'
grep -q '"action": "open"' dam/desk/orders.json
test -p dam/drop/pipe
test -L dam/drop/link

# The watch outlives its folder, and an emptied archive.
rm -r dam/drop dam/archive
wait_for is_watching_again

# Several senders at once lose nothing. They share an issue time, so none is superseded.
forecast 101 30,30,30 > steady
senders=
for n in $(seq 20); do
  cp steady "dam/drop/sender $n" &
  senders="$senders $!"
done
wait $senders
has_archived_all() { [ "$(ls dam/archive 2> /dev/null | wc -l)" = 20 ]; }
wait_for has_archived_all

# A forecast of a whole year.
year=$(seq 8760 | awk '{ printf "%s%d", (NR > 1 ? "," : ""), 50 + 45 * sin(NR / 9) }')
forecast 101 "$year" > dam/drop/year
wait_for logged 'archived forecast="year"'

# A bad file that can't go to rejected/ doesn't hold up a short forecast, which the rest of that
# year follows.
rm -r dam/rejected
touch dam/rejected
echo '{"hello": 1}' > dam/drop/latest
wait_for logged "can't move a file to rejected/"
forecast 101 5 > dam/drop/latest
wait_for logged 'archived forecast="latest"'

rm dam/rejected
touch dam/drop/.nudge
has_rejected_it() { grep -qs hello dam/rejected/*-latest; }
wait_for has_rejected_it

kill -TERM $watcher
status=0
wait $watcher || status=$?
test $status = 143  # This is how the shell reports SIGTERM.

# With a river, that year's pending orders rise too fast, and its floods go over the banks.
sed -i 's/"gates"/"river": {"rise_m3s": 20, "bank_m3s": 70, "flood_top_m": 103}, "gates"/' \
  dam/reservoir.json
"$PROGRAM" watch dam 2> log &
watcher=$!
wait_for logged 'warn: the pending orders break the rise limit'
forecast 101 "$year" > dam/drop/floods
wait_for logged 'archived forecast="floods"'
logged 'warn: the outflow will be over the banks'
logged 'orders revised forecast="floods"'
if logged error; then cat log; exit 1; fi

# A lock puts off a month of those orders, and the year is then planned around it.
kill -TERM $watcher
wait $watcher || true
free=$(date -u -d '30 days' +%FT%H:00:00Z)
sed -i "s/\"name\"/\"locked_until\": \"$free\", \"name\"/" dam/reservoir.json
"$PROGRAM" watch dam 2> log &
watcher=$!
wait_for logged "info: put off gate=\"main\" until=\"$free\""
forecast 101 "$year" > dam/drop/locked
wait_for logged 'archived forecast="locked"'
logged 'error: the pool will be over its flood top'
if grep -qF "\"at\": \"$(date -u -d '15 days' +%F)" dam/desk/orders.json; then exit 1; fi

# With no river, long holds and a pool that starts too high, the whole year is searched for a plan.
kill -TERM $watcher
wait $watcher || true
sed -i -e 's/"river": {[^}]*}, //' -e 's/"locked_until": "[^"]*", //' \
  -e 's/"hold_minutes": 60/"hold_minutes": 360/' dam/reservoir.json
rm dam/desk/orders.json
"$PROGRAM" init dam main=100
"$PROGRAM" watch dam 2> log &
watcher=$!
forecast 102.3 "$(seq 8760 | sed 's/.*/10/' | paste -sd,)" > dam/drop/high
wait_for logged 'archived forecast="high"'
grep -q 'orders revised forecast="high" lowest_m="10[01]\..." highest_m="102.30"' log
