# The Past Is Settled

This program is for someone who wants to know where work piles up, in a workshop, a kitchen or any
other place where jobs queue at one station after another. You describe the stations in a small file.
The program works out what happens to every job, how long the jobs wait, and which station is the
bottleneck.

It's also for a team that wants to split a large simulation among several computers, and needs to see
that the answer stays right when their network fails. The program acts out those computers and their
network, and shows each mistake that they make and undo. It does all that on one core, so it's a way to
study the method, and not a way to get the answer sooner.

## From a model to its bottleneck

Build the program with `stet build`, which writes tmp/main. Here is the model in examples/bakery.json.
Three jobs are waiting at a mixer, which takes from 1 to 3 units of time for each. They go on to an
oven, which takes 5, and then they leave.

    {
      "until": 100,
      "stations": [
        {"name": "mixer", "jobs": 3, "service": {"min": 1, "max": 3}, "next": ["oven"]},
        {"name": "oven", "service": {"min": 5, "max": 5}}
      ]
    }

The model's *history* has an *event* for each time that a job reaches a station.

    $ tmp/main examples/bakery.json --history
    event     time 0: job 0 reaches mixer, waits 0, leaves for oven at 2
    event     time 0: job 1 reaches mixer, waits 2, leaves for oven at 4
    event     time 0: job 2 reaches mixer, waits 4, leaves for oven at 7
    event     time 2: job 0 reaches oven, waits 0, leaves the model at 7
    event     time 4: job 1 reaches oven, waits 3, leaves the model at 12
    event     time 7: job 2 reaches oven, waits 5, leaves the model at 17

The *report* sums up each station, and names the bottleneck.

    $ tmp/main examples/bakery.json --report --quiet
    station   mixer from 0 to 17: came 3, done 3, holds 0, busy 41.18%, wait mean 2.00 max 4, queue mean 0.35 max 2
    station   oven from 0 to 17: came 3, done 3, holds 0, busy 88.24%, wait mean 2.67 max 5, queue mean 0.47 max 1
    model     from 0 to 17: left 3, bottleneck oven

The last job left at time 17. The oven was busy for 88% of that time and the mixer for only 41%, so the
oven is the bottleneck.

If you only want these answers, add `--in-order`, which gives the same ones sooner. `--help` lists all
the options. The exit code is 2 for a bad option or model. Every line reaches a pipe or a file within
about a second, so a slow run can be watched or stopped.

## Writing a model

A station serves one job at a time, in the order that they came, for a random time from `min` to
`max`. The job then goes to a random one of `next`, or leaves if there's none. Repeat a name to make
it likelier. `jobs` are waiting at time 0, and nothing arrives at `until` or later. `seed`, which
is 1 if it's left out, decides the random choices, so the history depends on this file alone.

Every job is in memory from the start, so the stations may start with 10000000 jobs in all, or
100000000 with `--in-order`. A model with more is refused, whatever its `until` is.

### What a model can't express

- No jobs come from outside over time. Every job is waiting at some station at time 0.
- A station has just one server, so it can't work on two jobs at once.
- A station's queue has no limit, so a job is never turned away or kept at the station before.

You can stand in for outside arrivals with a station that starts with many jobs and lets them out one
at a time. But that station is always busy while it has jobs, so it's likely to be named the
bottleneck. In that case, compare how busy the other stations are yourself.

## Reading the report

`--report` adds the report to any run, and changes no other line. `--quiet` prints only the report.

The measured span starts at 0, or at `--warmup T`. It ends at `until`, or when every job has left the
model. `--every N` also cuts it into slices, which are printed as the history passes them, with a
`slice` line for each station that a job came to or left. A *visit* is one job's stay at one station.

| From A to B | |
|-|-|
| came | The station's visits with A ≤ arrival < B |
| done | Those with A < leaving ≤ B |
| holds | Those with arrival < B < leaving |
| busy | The share of the time that it spent serving |
| wait | The mean and longest wait of the visits that came, each in full |
| queue | The mean and greatest number of jobs waiting, over the whole times A to B−1 |
| left | The done visits whose job left the model |
| bottleneck | The busiest station. Ties go to the longer mean queue, and then to the earlier station |

Means are exact, and are shown with two decimals, with halves rounded up. If the span is empty, the
report is just `model     nothing to measure`.

## Watching the workers

Without `--in-order`, the stations are shared among *workers*, on a simulated network that loses,
repeats, delays and reorders packets. Each worker runs ahead without waiting for the others, and saves
a state for each event so that it can undo it. When a message comes that's dated in its past, it rolls
back, and cancels what it wrongly sent. In periodic *rounds*, a coordinator finds the *settled time*,
before which nothing can be undone, and the states saved before it are released. This method is known
as Time Warp.

With no options, the program prints all of that around the same history. *Time* is the model's, and
*ticks* are the network's.

    $ tmp/main examples/bakery.json
    rollback  tick 20: worker 1 gets job 1 at oven for time 4, undoes 1 event, sends 0 cancellations
    settled   tick 24: round 1, up to time 4
    released  tick 33: worker 0 frees 3 saved states from before time 4
    released  tick 45: worker 1 frees 1 saved state from before time 4
    event     time 0: job 0 reaches mixer, waits 0, leaves for oven at 2
    event     time 0: job 1 reaches mixer, waits 2, leaves for oven at 4
    event     time 0: job 2 reaches mixer, waits 4, leaves for oven at 7
    event     time 2: job 0 reaches oven, waits 0, leaves the model at 7
    settled   tick 47: round 2, up to the end
    released  tick 54: worker 1 frees 2 saved states from before the end
    event     time 4: job 1 reaches oven, waits 3, leaves the model at 12
    event     time 7: job 2 reaches oven, waits 5, leaves the model at 17
    total     ticks 54, rounds 2, rollbacks 1
    total     events run 7, undone 1, settled 6
    total     states released 6, most held at once 6
    total     packets sent 27, lost 3, repeated 0

Here the oven's worker heard of job 2 before job 1, so it had to undo one event. The larger model in
examples/workshop.json has many more rollbacks, and also `dropped` lines, each for an event whose
cancellation came first. Options such as `--workers 5 --loss 60 --outage 40` change the run, but never
its history or its report.

Two options hold the workers back.

- **`--max-states N` is for saving memory.** A worker that holds N saved states stops running ahead,
  until a release or a rollback leaves it fewer. N can be from 1 to 10^9. The limit is each worker's
  own, while `most held at once` counts them all. A full worker still runs an event at the settled
  time, or the run could never end. So a worker with more than N events at one time, such as its jobs
  at time 0, holds them all.
- **`--window N` is for cutting wasted work.** If workers are much faster than the network, as with a
  high `--speed`, `--loss` or `--delay`, most of what they run ahead is undone. This option keeps them
  within N of the settled time. Choose an N of about two service times.

Even with neither, a worker that undoes over about 8 events for each that's settled turns *wary*, and
holds itself back.

## Times and sizes

These were measured by hand, so take them as a rough guide. A blank means that there's no measurement.

| Model | Run | Time | Memory |
|-|-|-|-|
| 100,000 stations, 9.8 million events | 64 workers | 1 minute | 170 MB |
| The same | `--in-order` | 7 s | |
| 100,000 stations, 5.8 million events | 64 workers, `--report --every 1` | 25 s | 210 MB |
| A few stations, half a million or 50 million events | `--report` | | under 2 MB |
| One in which two workers come to hold a million states | No limit | | 167 MB |
| The same | `--max-states 1000` | no longer | under 2 MB |
| The same | `--max-states 1` | 7 times as long | |
| 10 million jobs at one station | On workers | | 5 GB |
| The same, where every job goes on to a second station | On workers, `--report --quiet` | 25 s | 9 GB |
| 100 million jobs at one station | `--in-order` | | 2.5 GB |
| The same | `--in-order --report --quiet` | 45 s | 4 GB |

## What's proved

A proof covers every model and every run, while a test tries only some. `stet prove` checks the proofs.

**The settled history equals the run in order,** whatever the workers, faults, `--window` and
`--max-states`. A model has only one history: its first jobs come, each station serves its jobs one
at a time in the order that they came, each visit leads to the job's next arrival, and nothing else
happens. A run that ends has printed one `event` line for each visit of that history, in order, and
no other. With `--quiet` it prints none. After every tick, the events given out so far are that
history up to a settled time.

For any number of workers, and any loss, repetition, delay or order of packets:

- The settled time never moves backward, at the coordinator or at any worker.
- It never passes an event that has yet to be run, or an event or a cancellation that hasn't reached
  its worker.
- Nothing before it is ever undone, and only states from before it are released. A run that ends
  has released them all.
- A cancellation removes exactly its own event, even if it comes first. An event whose cause still
  stands is at its station's worker, or on its way there. One whose cause was undone is gone, or its
  cancellation is on its way.
- A worker sends each event that it causes, a cancellation for each one whose cause it undoes, and no
  other message. No two events share an identity, and no worker acts on a message twice.
- Until a message is confirmed, it's in line to be sent again, or is put aside behind probes to the
  same worker that are. Any receipt from that worker puts it back in line. That it's then sent is
  only tested.
- A worker runs its events in order, and its messages to itself cause no rollback. A rollback leaves
  each station just as the remaining events left it.
- Running ahead never takes a worker past its limit on saved states. It can hold more, but only if
  all of them are at the settled time that it has heard of. Nothing limits how many those are.
- On its turn, a worker never holds back an event at that time, and the limit doesn't stop a worker
  that holds fewer states. That it gets its turns is only tested.
- A worker that has undone nothing is never wary, so only `--window` and `--max-states` hold it back.

No run is started on a model with more jobs than its limit. The limits' values, and that a model at
the limit is run, are only tested.

**The report's figures are what the settled history gives,** in order or on any workers. That covers
came, done, holds, the time spent busy, the total and greatest wait and queue, and left. Turning the
totals into means and percentages is only tested.

- The bottleneck is the busiest of the stations in the report. That the report lists every station
  is only tested.
- A slice is only reported once the history before its end is settled, and the whole span once all
  of it is. No later visit would change a slice's figures.
- A station's slices add up to its came and done. In each slice, holds is what the station held
  before, plus came, less done.

### Where the proofs stop

- They don't show that a run ends, or that it never panics. Indexes and arithmetic that the compiler
  can't prove safe are checked at run time.
- They don't cover reading the model or the options, or the wording of any line. So what's proved is
  which visit or figures a line is made from, and not its text. `main` is trusted to start just one
  run.
- They assume that no packet is changed, and that no node crashes.
- They take the report's span to end at `until`, or at the last departure from a station if that's
  sooner.
- They take the random draws as given. Of a draw, it's proved only that the service time is in its
  range, and that the route is one of the station's if it has any.

## What's only tested

`stet test --scripts` tries these on examples and on generated cases, but they aren't proved.

- Every run ends. That's tried on generated models and faults, and against a hostile network.
- On a very bad network, a run undoes only a few events for each that it settles. A long outage costs
  only a few packets for each job and each tick.
- No line waits in a pipe's buffer through long work.
- A stretch of time with no events is soon crossed, so `until` can be far past the last job.
- A worker that's far ahead, and holds many saved states, doesn't slow the rounds.
- The limit that the workers are given is the one in `--max-states`, and a run that never reaches it
  prints the same as without it.
- A model is read as it's written, and a faulty one is refused.
- The draws are fair, and differ with the model's seed and with the station.
- Each fault comes as often as asked and touches every kind of packet, and an outage cuts off just
  one worker.
- The options are read rightly, every line has the right wording, and the lines about workers and totals
  have the right figures.
- Each of the report's lines is printed, in its place, and is rounded correctly. The span ends when
  every job has left the model. The figures are also compared with a plain version.
- The report's empty slices and idle stations cost no time.
- No two visits read alike, whatever the stations are named.

The history is also compared with a separate simulator that has real queues and makes its own draws,
which would show a slip in the definition above, and with `--in-order` on a model of 5,000 stations.

## How it works

| In src/ | |
|-|-|
| main, options | Reading the command line and the model |
| run_output, report_output, lines | Printing a run and its report as they go, and the wording of each line |
| model, in_order | The queueing rules, and the plain run on one worker |
| history | What a model's history is, and why it has only one |
| timeline | One worker's events: running, saving state, rewinding and canceling |
| mail | Retries and receipts, so that each message is obeyed once |
| worker, rounds | The rules of a worker and of the coordinator |
| throttle | All that holds a worker back: its window, its limit on states and its wariness |
| timeline_terms, worker_terms | The terms that the claims about a timeline and a worker use |
| cluster | All the nodes together |
| safety, delivery, settled | Why the settled time is safe, each message comes once, and the settled steps are the history |
| ticks, network | The network's time, and its faults |
| simulation, merge | The loop that drives it all, and one history from the workers' released steps |
| figures | What a station's figures are |
| meter, report, report_terms | One station's running figures, the span and its slices, and the terms that their claims use |
| progress | Flushing the output during long work |

In a round, each worker answers with the earliest time among its waiting events and its messages that
have no receipt yet. The least answer is the settled time. A receipt says which round its sender has
answered in, and a worker that's behind works out its own answer before it takes the receipt. So no
message slips between two answers.

An event that was sent by mistake can go round and round the stations, just ahead of its
cancellation. So a worker that undoes far more than it keeps turns *wary*, and runs ahead only as far
as its settled work earns. That lets the cancellations catch up.

A worker that gets no receipts from another sends it only a few of its messages again, as probes.
The first receipt brings back the rest.

Each module's tests are beside it. The command's are in main, report_output, max_states, refusals and
recorded_runs, and the last compares whole outputs with those in src/recorded/. model_files writes the
tests' models, and samples and plain_report have the plain versions that the tests compare with. The
scripts in test/ run the built program on large and slow cases.
