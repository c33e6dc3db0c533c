#!/bin/sh
# Runs a model in which one worker gets far ahead, through the built program, $PROGRAM. It then holds
# 640,000 saved states, and releases a few in each of 125,000 rounds. That should take a few seconds,
# but takes minutes if a round's work grows with the states that are held.
set -eu

cat > model.json <<'END'
{"until": 4000000, "stations": [
  {"name": "quick", "jobs": 1, "service": {"min": 1, "max": 1}, "next": ["quick"]},
  {"name": "slow", "jobs": 1, "service": {"min": 5, "max": 5}, "next": ["slow"]}]}
END

timeout 60 "$PROGRAM" model.json | tail -n 4 > totals
grep -q 'events run 4800000, undone 0, settled 4800000$' totals
test "$(awk '/most held at once/ { print $NF }' totals)" -gt 600000

# With a limit, the worker that's ahead fills up and stays full, and the other holds only a few.
timeout 60 "$PROGRAM" model.json --max-states 1000 | tail -n 4 > totals
grep -q 'events run 4800000, undone 0, settled 4800000$' totals
held=$(awk '/most held at once/ { print $NF }' totals)
test "$held" -gt 1000
test "$held" -lt 2000
