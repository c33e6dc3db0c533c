# Reviews

## 2027-01-08, at a6718d9: no bug found

### What I tried
- 6,000 random models under random workers, faults, `--window` and `--max-states`, with ties, extreme
  seeds and times up to 10^10. A separate checker, written from README.md, tested each history
  against the queueing rules, and worked out every report line. Each run matched `--in-order`, no
  rollback reached behind the settled time, the totals added up, and a limit that wasn't reached
  changed no line. `most held at once` never passed the workers' limits, but for the first gap below.
- About 3,500 more runs, looking for one that doesn't end: mixed service times, long gaps, jobs that
  all leave long before an `until` of 10^18, and rings of up to 200 workers. The slowest took 6 s.
- 100,000 stations as a hub, a funnel and a line, up to 10,000 workers, and up to 10 million jobs.
- Empty, cut-off and odd JSON, repeated fields and names, the program's own output as its model, a
  folder as the model, a full disk for the output, and bad values of `--max-states`.

### Known gaps, for the owner to decide
README.md or NOTES.md names each of these, so I don't count them as bugs. The worst is first.

1. **`--max-states` doesn't cap the states at one time.** With `--max-states 1000`, this model held
   10,000,000 states and took 4.6 GB. The ticket says that a worker that holds N waits. The model
   may ask for 100 times as many jobs, and nothing warns that they won't fit.

       {"until": 5, "stations": [{"name": "a", "jobs": 10000000, "service": {"min": 1, "max": 1}}]}

2. **A high `--speed` makes a run slower, and a roomy `--max-states` doesn't help.** Two stations
   that take 1 each, start with a job each and send to each other, with an `until` of 1000, settle
   2,000 events in 0.03 s. With `--speed 1000` they took 10 s, and as long with `--max-states 1000`
   too. With `--max-states 10` they took 0.04 s.
3. **A long outage is slow, since retries never back off.** A million jobs that pass through two
   stations took 2 s. With `--outage 100000` they took 69 s, and sent a billion packets.
4. **Idle workers cost time in every tick.** 100,000 stations that each send 3 jobs to one more took
   0.7 s on 3 workers, and 57 s on 10,000.

## 2027-01-08, at 8209e85: one minor bug

### Bug: a slow run's slices don't reach a pipe until it ends

    {"until": 450, "stations": [
      {"name": "a", "jobs": 1, "service": {"min": 1, "max": 1}, "next": ["b"]},
      {"name": "b", "jobs": 1, "service": {"min": 1, "max": 1}, "next": ["a"]}]}

    tmp/main pair.json --report --quiet --every 50 --delay 5000 | cat

**The right answer** is for the slices to come as the run goes. README.md says that they're "printed
as the history passes them", and that they "reach a pipe during the run". On a terminal, this run
prints two of them every 4 or 5 s.

**What it did:** the pipe got nothing for 28 s, and then all 21 lines at exit. Stopped by SIGINT or
SIGTERM after 12 s, it gave no line at all, where a terminal had four by then. With `--loss 97` in
place of the delay, the pipe was silent for all of the run's 113 s. A slow run with more events
(`until` 2000, `--speed 1000`) did send slices as it went, but about 20 lines at a time.

### What I tried
- 3,000 random runs, with stations named like the output's own words, checking the lines about
  workers: each release's count against the history, the worker and time of each rollback and drop,
  the rounds' numbers and the packet totals. Each slice was in its place, `--report` changed no other
  line, and a later `until` with an extra, separate station left the earlier history alone.
- The build from before `--max-states`. It printed the same on the half of those runs that had no
  limit, and took about as long on two large models.
- The draws, which were uncorrelated between stations, seeds, successive jobs, and service and route.
  A model whose stations should be busy 100%, 50% and 50% gave 100.00%, 49.98% and 50.13%.
- Eleven shapes of model at two sizes, where the work grew in proportion. Rings of 500 and 2,000
  workers, which ended. Runs of 12 million events with 23 million rollbacks, and of 60 million under
  `--max-states 1000`, which each stayed under 2 MB.
- A model reached by a link, a named pipe or a stalled standard input, given twice, or with a
  byte-order mark. Odd file names, forms of numbers and option values, and a slow reader of the output.

### A known gap, for the owner to decide
**At `--loss 99`, even a tiny model may not finish in any useful time.** NOTES.md says that the
network's extremes needn't be quick, so I don't count it as a bug. The model above took 0.7 s with an
`until` of 20, and 37 s with 50. With 100, which is 200 events, I stopped it after 200 s. Adding
`--window 2` or `--max-states 10` ended it in under a second, but README.md doesn't suggest either
for a lossy network.
