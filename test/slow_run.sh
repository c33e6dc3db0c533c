#!/bin/sh
# Checks that a slow run of the built program, $PROGRAM, writes its slices to a file as it goes.
set -eu

cat > pair.json <<'END'
{"until": 450, "stations": [
  {"name": "a", "jobs": 1, "service": {"min": 1, "max": 1}, "next": ["b"]},
  {"name": "b", "jobs": 1, "service": {"min": 1, "max": 1}, "next": ["a"]}]}
END

# The slices are several seconds apart, so the first two lines should be there alone, and should
# outlast the run.
"$PROGRAM" pair.json --report --quiet --every 50 --window 0 --delay 300000 > out &
run=$!
for _ in $(seq 600); do
  if test -s out; then break; fi
  sleep 0.1
done
kill -s KILL $run

cmp - out <<'END'
slice     a from 0 to 50: came 50, done 50, holds 0, busy 100.00%, wait mean 0.00 max 0, queue mean 0.00 max 0
slice     b from 0 to 50: came 50, done 50, holds 0, busy 100.00%, wait mean 0.00 max 0, queue mean 0.00 max 0
END
