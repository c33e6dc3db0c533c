# The Past Is Settled

Runs a queueing model on several optimistic workers (Time Warp), over a simulated network that
loses, repeats, delays and reorders packets. Each worker runs ahead without waiting. When a message
comes that's dated in its past, it rewinds, and cancels what it wrongly sent. Periodic rounds find
the *settled time*, before which nothing can be undone, and the states saved before it are released.

## Running it

    stet build
    tmp/main examples/workshop.json

Here are some of the lines that it prints. *Time* is the model's, and *ticks* are the network's.

    rollback  tick 9: worker 0 gets job 0 at saw for time 8, undoes 2 events, sends 2 cancellations
    dropped   tick 14: worker 1 gets job 2 at paint for time 14, whose cancellation came first
    settled   tick 20: round 1, up to time 3
    released  tick 23: worker 0 frees 3 saved states from before time 3
    event     time 0: job 1 reaches saw, waits 3, leaves for paint at 6
    total     events run 53, undone 33, settled 20

The `event` lines are the settled history. These two commands print the same one:

    tmp/main examples/workshop.json --in-order
    tmp/main examples/workshop.json --history --workers 5 --loss 60 --outage 40 --seed 7

`--help` lists the options. The exit code is 2 for a bad option or model.

Every line reaches a pipe or a file within about a second, so a slow run can be watched or stopped.

If workers are much faster than the network, as with a high `--speed`, `--loss` or `--delay`, most
of what they run ahead is undone. A worker that undoes over about 8 events for each that's settled
holds itself back. `--window N` can cut the waste further, by keeping workers within N of the
settled time. Choose an N of about two service times.

`--max-states N` gives a limit in saved states instead, from 1 to 10^9. A worker that holds N stops
running ahead, until a release or a rollback leaves it fewer. Either option can hold a worker back,
and neither changes the history or the report. The limit is each worker's own, while `most held at
once` counts them all. Two workers that held a million states in 167 MB took under 2 MB with
`--max-states 1000`, and no longer. With `--max-states 1` they took seven times as long.

An event at the settled time isn't ahead, and a full worker still runs it, or the run could never
end. So a worker with more than N events at one time, such as its jobs at time 0, holds them all.

## The model

    {"until": 20, "seed": 1, "stations": [
      {"name": "saw", "jobs": 3, "service": {"min": 2, "max": 4}, "next": ["saw", "ship"]},
      {"name": "ship", "service": {"min": 1, "max": 1}}]}

A station serves one job at a time, in the order that they came, for a random time from `min` to
`max`. The job then goes to a random one of `next`, or leaves if there's none. Repeat a name to make
it likelier. `jobs` are waiting at time 0, and nothing arrives at `until` or later. `seed`, which
is 1 if it's left out, decides the random choices, so the history depends on this file alone.

Every job is in memory from the start, so the stations may start with 10000000 jobs in all, or
100000000 with `--in-order`. A model with more is refused, whatever its `until` is. At the first limit,
a run takes about 5 GB, or 9 GB if every job goes on to a second station. At the second, it takes
about 2.5 GB, or 4 GB with `--report`.

## The report

`--report` shows where jobs wait. It adds lines like these to any run, and changes no other line.

    slice     saw from 0 to 5: came 3, done 1, holds 2, busy 100.00%, wait mean 4.00 max 8, queue mean 1.80 max 2
    station   saw from 0 to 13: came 3, done 3, holds 0, busy 92.31%, wait mean 4.00 max 8, queue mean 0.92 max 2
    model     from 0 to 13: left 3, bottleneck saw

The measured span starts at 0, or at `--warmup T`. It ends at `until`, or when every job has left the
model. `--every N` also cuts it into slices, which are printed as the history passes them, with a
line for each station that a job came to or left. `--quiet` prints only the report.

| From A to B | |
|-|-|
| came | The station's visits with A ≤ arrival < B |
| done | Those with A < leaving ≤ B |
| holds | Those with arrival < B < leaving |
| busy | The share of the time that it spent serving |
| wait | The mean and longest wait of the visits that came, each in full |
| queue | The mean and greatest number of jobs waiting, over the whole times A to B−1 |
| left | The done visits whose job left the model |
| bottleneck | The busiest station. Ties go to the longer mean queue, and then to the earlier station |

Means are exact, and are shown with two decimals, with halves rounded up. If the span is empty, the
report is just `model     nothing to measure`.

## How it works

| In src/ | |
|-|-|
| model, in_order | The queueing rules, and the plain run on one worker |
| history | What a model's history is, and why it has only one |
| timeline | One worker's events: running, saving state, rewinding and canceling |
| mail | Retries and receipts, so that each message is obeyed once |
| worker, rounds | The rules of a worker and of the coordinator |
| timeline_terms, worker_terms | The terms that the claims about those use |
| cluster | All the nodes together |
| safety, delivery, settled | Why the settled time is safe, each message comes once, and the settled steps are the history |
| network, simulation, merge | The faults, the ticks that drive it all, and one history from the workers' released steps |
| figures | What a station's figures are |
| meter, report, report_terms | One station's running figures, the span and its slices, and the terms that their claims use |
| progress | Flushing the output during long work |

In a round, each worker answers with the earliest time among its waiting events and its messages that
have no receipt yet. The least answer is the settled time. A receipt says which round its sender has
answered in, and a worker that's behind answers before it takes the receipt. So no message slips
between two answers.

An event that was sent by mistake can go round and round the stations, just ahead of its
cancellation. So a worker that undoes far more than it keeps turns *wary*, and runs ahead only as far
as its settled work earns. That lets the cancellations catch up.

A worker that gets no receipts from another sends it only a few of its messages again, as probes.
The first receipt brings back the rest.

## What's proved

**The settled history equals the run in order,** whatever the workers, faults, `--window` and
`--max-states`. A model has only one history: its first jobs come, each station serves its jobs one
at a time in the order that they came, each visit leads to the job's next arrival, and nothing else
happens. A run that ends has printed one `event` line for each visit of that history, in order, and
no other. With `--quiet` it prints none. After every tick, the events given out so far are that
history up to a settled time.

For any number of workers, and any loss, repetition, delay or order of packets:

- The settled time never moves backward, at the coordinator or at any worker.
- It never passes an event that has yet to be run, or an event or a cancellation that hasn't reached
  its worker.
- Nothing before it is ever undone, and only states from before it are released. A run that ends
  has released them all.
- A cancellation removes exactly its own event, even if it comes first. An event whose cause still
  stands is at its station's worker, or on its way there. One whose cause was undone is gone, or its
  cancellation is on its way.
- A worker sends each event that it causes, a cancellation for each one whose cause it undoes, and no
  other message. No two events share an identity, and no worker acts on a message twice.
- Until a message is confirmed, it's in line to be sent again, or is put aside behind probes to the
  same worker that are. Any receipt from that worker puts it back in line. That it's then sent is
  only tested.
- A worker runs its events in order, and its messages to itself cause no rollback. A rollback leaves
  each station just as the remaining events left it.
- Running ahead never takes a worker past its limit on saved states. It can hold more, but only if
  all of them are at the settled time that it has heard of. Nothing limits how many those are.
- On its turn, a worker never holds back an event at that time, and the limit doesn't stop a worker
  that holds fewer states. That it gets its turns is only tested.
- A worker that has undone nothing is never wary, so only `--window` and `--max-states` hold it back.

No run is started on a model with more jobs than its limit. The limits' values, and that a model at
the limit is run, are only tested.

**The report's figures are what the settled history gives,** in order or on any workers. That covers
came, done, holds, the time spent busy, the total and greatest wait and queue, and left. Turning the
totals into means and percentages is only tested.

- The bottleneck is the busiest of the stations in the report. That the report lists every station
  is only tested.
- A slice is only reported once the history before its end is settled, and the whole span once all
  of it is. No later visit would change a slice's figures.
- A station's slices add up to its came and done. In each slice, holds is what the station held
  before, plus came, less done.

### Where the proofs stop

- They don't show that a run ends, or that it never panics. Indexes and arithmetic that the compiler
  can't prove safe are checked at run time.
- They don't cover reading the model or the options, or the wording of any line. So what's proved is
  which visit or figures a line is made from, and not its text. `main` is trusted to start just one
  run.
- They assume that no packet is changed, and that no node crashes.
- They take the report's span to end at `until`, or at the last departure from a station if that's
  sooner.
- They take the random draws as given. Of a draw, it's proved only that the service time is in its
  range, and that the route is one of the station's if it has any.

## What's only tested

- Every run ends. That's tried on generated models and faults, and against a hostile network.
- On a very bad network, a run undoes only a few events for each that it settles. A long outage costs
  only a few packets for each job and each tick.
- No line waits in a pipe's buffer through long work.
- A stretch of time with no events is soon crossed, so `until` can be far past the last job.
- A worker that's far ahead, and holds many saved states, doesn't slow the rounds.
- The limit that the workers are given is the one in `--max-states`, and a run that never reaches it
  prints the same as without it.
- A model is read as it's written, and a faulty one is refused.
- The draws are fair, and differ with the model's seed and with the station.
- Each fault comes as often as asked and touches every kind of packet, and an outage cuts off just
  one worker.
- The options, the wording of every line, and all that's in the lines about workers and totals.
- Each of the report's lines is printed, in its place, and is rounded correctly. The span ends when
  every job has left the model. The figures are also compared with a plain version.
- The report's empty slices and idle stations cost no time.
- No two visits read alike, whatever the stations are named.

The history is also compared with a separate simulator that has real queues and makes its own draws,
which would show a slip in the definition above, and with `--in-order` on a model of 5,000 stations.

The largest run so far had 100,000 stations, 64 workers and 9.8 million settled events, and took
about a minute and 170 MB. The workers are simulated on one core, so `--in-order` is faster: 7 s.

The report's memory was measured by hand. A small model took under 2 MB for half a million events, and
also for 50 million. With 100,000 stations, 64 workers and 5.8 million events, `--report --every 1`
took 25 s and 210 MB.
