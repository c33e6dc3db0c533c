# Notes

## Open questions about the spec
None.

## Rules that must always hold
1. The settled history, and every figure in the report, is what the same model gives in order on one
   worker. No choice of workers, faults, `--window` or `--max-states` changes a line of either.
2. The settled time never moves backward, and never passes an event or a cancellation that hasn't been
   delivered.
3. Nothing before the settled time is ever undone. A state is only released, and a time is only
   reported on, once it's before the settled time.
4. A cancellation removes exactly its own event, even if it arrives first.
5. As long as some packets get through, every message is delivered and the run ends, with every
   saved state released.
6. No job is lost or counted twice: a station's slices add up to its came and done, and each slice's
   holds is what the station held before, plus came, less done.
7. Running ahead never takes a worker past `--max-states`. It holds more saved states than that only
   if all of them are at the settled time that it has heard of.
8. However bad the network is, a worker can't keep undoing more than a few events for each of its own
   that's settled. One that undoes nothing is held back only when it reaches `--window` or
   `--max-states`.
9. A stretch of the model's time in which nothing happens is soon crossed, however long it is. Slices
   and stations that print nothing cost no time.
10. The report's memory grows only with the number of jobs and stations, and not with the length of
    the history.
11. The packets that a long outage costs in each tick don't grow with the messages that are waiting.
12. Every line reaches a pipe or a file within about a second of being printed. For that, any loop that
    can run long without printing has to call `Progress.step`.

## Other rules that a user would notice
- One coordinator gathers every worker's answer in each round. While it can't reach a worker, work
  goes on but nothing more is settled.
- There's no window by default, so memory grows with `--speed`.
- Ticks are only skipped while a worker is wary and nothing can happen until the next poll. They still
  count in the lines.
- Jobs are numbered from 0 in the order of their stations. Of arrivals at the same time, the lower
  job goes first.
- Besides its own settings, a station's draws depend only on the model's seed, its place in the file
  and how many jobs it has served.
- A job that arrives before `until` is in the history even if it leaves later.
- A service time is 1 to 10^9, and `until` is at most 10^18, so that times can't overflow. A station's
  name is one ASCII word, and an unknown field is refused.
- Each worker owns a run of neighboring stations, in the file's order. Spare workers stay idle, but
  still answer every round, and cost time in every tick.
- A rollback rewinds the whole worker, and not just the one station. Its cancellations go out at once,
  even for an event that it will send again unchanged. Its line counts only those for other workers.
- A worker's waste is the events that it has undone, less 8 for each state that it has released since.
  It's wary while that's more than 200 above the number of states that it holds. It then runs nothing
  past the settled time, except that a release which leaves it wary lets it run 4 events for each state.
- Every count in the output is in plain digits, with no commas.
- "Settled up to time T" leaves T itself open. A worker hears of it in the next round's poll, and
  an event is printed once every worker has heard that it's settled.
- An unconfirmed message is sent again after twice `--delay`, and an unanswered poll after `--period`.
  Once a worker has left retries unanswered for six times `--delay`, each sender retries only 32 of
  its messages to it. The rest are all sent as soon as it confirms any.
- With `--outage N`, each stretch of N ticks after the first has an even chance that one worker is cut
  off. Packets that were already in flight still arrive.
- `--loss 100` is refused, since the run could never end.
- The same model and options always give the same output.
- `--in-order` ignores the options about workers and the network.
- `--quiet` wins over `--history`.
