#!/bin/sh
# Runs a tiny model on very bad networks, through the built program, $PROGRAM. No run should take more
# than a couple of seconds.
set -eu

# Two stations pass two jobs back and forth until the time $1. The other arguments are options.
run_pair() {
  until=$1
  shift
  cat > pair.json <<END
{"until": $until, "stations": [
  {"name": "a", "jobs": 1, "service": {"min": 1, "max": 1}, "next": ["b"]},
  {"name": "b", "jobs": 1, "service": {"min": 1, "max": 1}, "next": ["a"]}]}
END
  timeout 20 "$PROGRAM" pair.json --report --quiet "$@" > out
}

# Each station's line, of the kind $1, from $2 to $3.
pair_lines() {
  for name in a b; do
    printf '%-9s %s from %d to %d: came %d, done %d, ' "$1" $name "$2" "$3" $(($3 - $2)) $(($3 - $2))
    echo 'holds 0, busy 100.00%, wait mean 0.00 max 0, queue mean 0.00 max 0'
  done
}

pair_report() {
  pair_lines station 0 "$1"
  echo "model     from 0 to $1: left 0, bottleneck a"
}

run_pair 100 --loss 99
pair_report 100 | cmp - out

run_pair 1000 --loss 95
pair_report 1000 | cmp - out

run_pair 4000 --speed 1000
pair_report 4000 | cmp - out

# The waits for so many polls would take minutes if each of their ticks were simulated.
run_pair 100000 --period 1000000
pair_report 100000 | cmp - out

run_pair 450 --delay 5000 --every 200
{
  pair_lines slice 0 200
  pair_lines slice 200 400
  pair_lines slice 400 450
  pair_report 450
} | cmp - out
