#!/bin/sh
# Runs the report of the built program, $PROGRAM, on large models.
set -eu

# The waits add up to more than 64 bits.
echo '{"until": 1000000000000000000, "stations": [
  {"name": "kiln", "jobs": 200000, "service": {"min": 999999999, "max": 999999999}}]}' > kiln.json
"$PROGRAM" kiln.json --in-order --report --quiet > out
cmp - out <<'END'
station   kiln from 0 to 199999999800000: came 200000, done 200000, holds 0, busy 100.00%, wait mean 99999499900000.50 max 199998999800001, queue mean 99999.50 max 199999
model     from 0 to 199999999800000: left 200000, bottleneck kiln
END

# 100,000 stations work in the first slice and are then idle, while one more works in 200,001 of
# 2 x 10^14 slices. That takes about a second, but minutes if each slice looks at every station.
awk 'BEGIN {
  print "{\"until\": 1000000000000000000, \"stations\": ["
  for (i = 0; i < 100000; i++) {
    printf "{\"name\": \"s%d\", \"jobs\": 1, \"service\": {\"min\": 1, \"max\": 1}},\n", i
  }
  print "{\"name\": \"kiln\", \"jobs\": 200000, \"service\": {\"min\": 1000000000, \"max\": 1000000000}}]}"
}' > idle.json
timeout 30 "$PROGRAM" idle.json --in-order --report --every 1 --quiet > out
test "$(grep -c '^slice ' out)" -eq 300001
test "$(tail -n 1 out)" = 'model     from 0 to 200000000000000: left 300000, bottleneck kiln'
