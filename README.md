# The Past Is Settled

Runs a queueing model on several optimistic workers (Time Warp), over a simulated network that
loses, repeats, delays and reorders packets. Each worker runs ahead without waiting. When a message
comes that's dated in its past, it rewinds, and cancels what it wrongly sent. Periodic rounds find
the *settled time*, before which nothing can be undone, and the states saved before it are released.

## Running it

    stet build
    tmp/main examples/workshop.json

Here are some of the lines that it prints. *Time* is the model's, and *ticks* are the network's.

    rollback  tick 9: worker 0 gets job 0 at saw for time 8, undoes 2 events, sends 2 cancellations
    dropped   tick 14: worker 1 gets job 2 at paint for time 14, whose cancellation came first
    settled   tick 20: round 1, up to time 3
    released  tick 23: worker 0 frees 3 saved states from before time 3
    event     time 0: job 1 reaches saw, waits 3, leaves for paint at 6
    total     events run 53, undone 33, settled 20

The `event` lines are the settled history. These two commands print the same one:

    tmp/main examples/workshop.json --in-order
    tmp/main examples/workshop.json --history --workers 5 --loss 60 --outage 40 --seed 7

`--help` lists the options. If workers are much faster than the network (`--speed`), they undo nearly
all that they run, and a run can take very long. `--window 20` stops that, by keeping them within 20
of the settled time. The exit code is 2 for a bad option or model.

## The model

    {"until": 20, "seed": 1, "stations": [
      {"name": "saw", "jobs": 3, "service": {"min": 2, "max": 4}, "next": ["saw", "ship"]},
      {"name": "ship", "service": {"min": 1, "max": 1}}]}

A station serves one job at a time, in the order that they came, for a random time from `min` to
`max`. The job then goes to a random one of `next`, or leaves if there's none. Repeat a name to make
it likelier. `jobs` are waiting at time 0, and nothing arrives at `until` or later. The history
depends on this file alone.

## How it works

| In src/ | |
|-|-|
| model, in_order | The queueing rules, and the plain run on one worker |
| timeline | One worker's events: running, saving state, rewinding and canceling |
| mail | Retries and receipts, so that each message is obeyed once |
| worker, rounds | The rules of a worker and of the coordinator |
| cluster, safety | All the nodes together, and why the settled time is safe |
| network, simulation | The faults, and the loop that drives it all |

In a round, each worker reports the earliest time among its waiting events and its messages that
have no receipt yet. The least report is the settled time. A receipt says which round its sender has
reported in, and a worker that's behind reports before it takes the receipt. So no message slips
between two reports.

## What's proved

For any number of workers, and any loss, repetition, delay or order of packets:

- The settled time never moves backward, at the coordinator or at any worker.
- It never passes an undelivered event or cancellation, or an event that a worker has yet to run.
- Nothing before it is ever undone, and only states from before it are released.
- A message that comes again changes nothing in a worker's events.

For one worker's timeline:

- A cancellation removes its own event and no other. If it comes first, it waits, and that event
  alone is dropped when it comes.
- The events that it could still undo were run in order, and a rollback leaves each station just as
  the remaining events left it.

These are about steps that don't panic. That a worker's message to itself causes no rollback is
checked on every call, as are indexes and arithmetic.

## What's only tested

- **The settled history equals the run in order.** It's compared with a separate simulator that has
  real queues, on generated models and faults, and with `--in-order` on a model of 5,000 stations.
- A worker hands each new message to its timeline, cancels all that its undone events caused, and
  never gives two events the same identity.
- Every run ends, with every saved state released.
- Reading the model, the rates of the faults, and merging and printing the output.

The largest run so far had 100,000 stations, 64 workers and 9.8 million settled events, and took
about a minute and 170 MB. The workers are simulated on one core, so `--in-order` is faster: 7 s.
