#!/bin/sh
# Runs a model of 5,000 stations and 10,000 jobs through the built program, $PROGRAM.
set -eu

awk -v n=5000 'BEGIN {
  printf "{\"until\": 1000, \"stations\": [\n"
  for (i = 0; i < n; i++) {
    printf "%s{\"name\": \"s%d\", \"jobs\": 2, \"service\": {\"min\": 1, \"max\": 9}, ", i ? "," : "", i
    printf "\"next\": [\"s%d\", \"s%d\", \"s%d\"]}\n", (i + 1) % n, (i + n - 1) % n, (i * 37 + 11) % n
  }
  print "]}"
}' > model.json

"$PROGRAM" model.json --in-order > expected
events=$(wc -l < expected)
test "$events" -gt 500000

setup='--workers 16 --speed 40 --loss 25 --repeats 25 --delay 9 --outage 40'
"$PROGRAM" model.json $setup > out
grep '^event ' out | cmp - expected
grep -q '^rollback ' out
grep -q '^dropped ' out

# The settled time never moves backward, and no rollback reaches behind it.
awk '
  $1 == "settled" && $NF != "end" { if ($NF < settled) exit 1; settled = $NF }
  $1 == "rollback" { for (i = 1; i < NF; i++) if ($i == "time" && $(i + 1) + 0 < settled) exit 1 }
' out

# Every saved state is released, and along the way, so that few are held at once.
test "$(awk '$1 == "released" { total += $7 } END { print total }' out)" -eq "$events"
test "$(awk '/most held at once/ { print $NF }' out)" -lt $((events / 10))

# A run ends even if each worker has far more events at one time than its limit on states.
"$PROGRAM" model.json $setup --history --max-states 1 | cmp - expected

# The report is the same as in order, and changes no other line.
report='--report --warmup 30 --every 70'
"$PROGRAM" model.json --in-order --quiet $report > expected
test "$(grep -c '^station ' expected)" -eq 5000
"$PROGRAM" model.json $setup $report > reported
grep -E '^(slice|station|model) ' reported | cmp - expected
grep -vE '^(slice|station|model) ' reported | cmp - out
