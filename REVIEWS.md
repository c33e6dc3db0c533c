# Reviews

## 2027-01-08, at a6718d9: no bug found

### What I tried
- 6,000 random models under random workers, faults, `--window` and `--max-states`, with ties, extreme
  seeds and times up to 10^10. A separate checker, written from README.md, tested each history
  against the queueing rules, and worked out every report line. Each run matched `--in-order`, no
  rollback reached behind the settled time, the totals added up, and a limit that wasn't reached
  changed no line. `most held at once` never passed the workers' limits, but for the first gap below.
- About 3,500 more runs, looking for one that doesn't end: mixed service times, long gaps, jobs that
  all leave long before an `until` of 10^18, and rings of up to 200 workers. The slowest took 6 s.
- 100,000 stations as a hub, a funnel and a line, up to 10,000 workers, and up to 10 million jobs.
- Empty, cut-off and odd JSON, repeated fields and names, the program's own output as its model, a
  folder as the model, a full disk for the output, and bad values of `--max-states`.

### Known gaps, for the owner to decide
README.md or NOTES.md names each of these, so I don't count them as bugs. The worst is first.

1. **`--max-states` doesn't cap the states at one time.** With `--max-states 1000`, this model held
   10,000,000 states and took 4.6 GB. The ticket says that a worker that holds N waits. The model
   may ask for 100 times as many jobs, and nothing warns that they won't fit.

       {"until": 5, "stations": [{"name": "a", "jobs": 10000000, "service": {"min": 1, "max": 1}}]}

2. **A high `--speed` makes a run slower, and a roomy `--max-states` doesn't help.** Two stations
   that take 1 each, start with a job each and send to each other, with an `until` of 1000, settle
   2,000 events in 0.03 s. With `--speed 1000` they took 10 s, and as long with `--max-states 1000`
   too. With `--max-states 10` they took 0.04 s.
3. **A long outage is slow, since retries never back off.** A million jobs that pass through two
   stations took 2 s. With `--outage 100000` they took 69 s, and sent a billion packets.
4. **Idle workers cost time in every tick.** 100,000 stations that each send 3 jobs to one more took
   0.7 s on 3 workers, and 57 s on 10,000.
