#!/bin/sh
# Runs a tiny model on very bad networks, through the built program, $PROGRAM. No run should take more
# than a couple of seconds.
set -eu
. "$(dirname "$0")/models.sh"

# Runs the model until the time $1. The other arguments are options.
run_until() {
  ping_pong "$1" > model.json
  shift
  timeout 20 "$PROGRAM" model.json --report --quiet "$@" > out
}

# Each station's line, of the kind $1, from $2 to $3.
station_lines() {
  for name in a b; do
    printf '%-9s %s from %d to %d: came %d, done %d, ' "$1" $name "$2" "$3" $(($3 - $2)) $(($3 - $2))
    echo 'holds 0, busy 100.00%, wait mean 0.00 max 0, queue mean 0.00 max 0'
  done
}

report_until() {
  station_lines station 0 "$1"
  echo "model     from 0 to $1: left 0, bottleneck a"
}

run_until 100 --loss 99
report_until 100 | cmp - out

run_until 1000 --loss 95
report_until 1000 | cmp - out

run_until 4000 --speed 1000
report_until 4000 | cmp - out

# The waits for so many polls would take minutes if each of their ticks were simulated.
run_until 100000 --period 1000000
report_until 100000 | cmp - out

run_until 450 --delay 5000 --every 200
{
  station_lines slice 0 200
  station_lines slice 200 400
  station_lines slice 400 450
  report_until 450
} | cmp - out
