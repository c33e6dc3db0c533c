#!/bin/sh
# Sends a million jobs through long outages, in the built program, $PROGRAM. That should take a few
# seconds, and not many more packets than the 2.6 million that it takes with no outage.
set -eu

cat > model.json <<'END'
{"until": 1000000000, "stations": [
  {"name": "a", "jobs": 1000000, "service": {"min": 1, "max": 1}, "next": ["b"]},
  {"name": "b", "jobs": 0, "service": {"min": 1, "max": 1}}]}
END

timeout 30 "$PROGRAM" model.json --outage 100000 --report | tail -n 7 > out
head -n 3 out > report
cmp - report <<'END'
station   a from 0 to 1000001: came 1000000, done 1000000, holds 0, busy 100.00%, wait mean 499999.50 max 999999, queue mean 499999.00 max 999999
station   b from 0 to 1000001: came 1000000, done 1000000, holds 0, busy 100.00%, wait mean 0.00 max 0, queue mean 0.00 max 0
model     from 0 to 1000001: left 1000000, bottleneck a
END
test "$(awk '$2 == "packets" { print $4 + 0 }' out)" -lt 5000000
