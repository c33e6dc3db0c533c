#!/bin/sh
# Checks that a slow run of the built program, $PROGRAM, writes its slices as it goes.
set -eu
. "$(dirname "$0")/models.sh"

ping_pong 450 > model.json

# On workers, slices reach a file. They're several seconds apart, so the first two lines should be
# there alone, and should outlast the run.
"$PROGRAM" model.json --report --quiet --every 50 --window 0 --delay 300000 > out &
run=$!
for _ in $(seq 600); do
  if test -s out; then break; fi
  sleep 0.1
done
kill -s KILL $run

cmp - out <<'END'
slice     a from 0 to 50: came 50, done 50, holds 0, busy 100.00%, wait mean 0.00 max 0, queue mean 0.00 max 0
slice     b from 0 to 50: came 50, done 50, holds 0, busy 100.00%, wait mean 0.00 max 0, queue mean 0.00 max 0
END

# In order, a slice reaches a pipe, though it would take minutes for slices to fill a buffer.
echo '{"until": 1000000000000000000, "stations": [
  {"name": "mill", "jobs": 1, "service": {"min": 1, "max": 1}, "next": ["mill"]}]}' > endless.json
timeout -s KILL 30 "$PROGRAM" endless.json --in-order --report --every 20000000 --quiet |
  head -n 1 > out
grep -q '^slice     mill from 0 to 20000000: came 20000000, done 20000000, holds 0,' out
