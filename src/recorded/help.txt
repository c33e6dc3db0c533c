usage: settle [options] MODEL
Runs a queueing model on optimistic workers, over a faulty simulated network. Prints the settled
history, the rollbacks, the rounds and the saved states that are released.
  MODEL           the model, in JSON, or - for standard input
  --workers N     how many workers share the stations (1 to 10000) (3 by default)
  --speed N       the most events that a worker runs in a tick (1 to 1000000) (4 by default)
  --window N      run no event that's further than this past the settled time (at least 0)
  --max-states N  stop a worker running ahead while it holds this many saved states (1 to 1000000000)
  --period N      ticks between the coordinator's polls (1 to 1000000) (10 by default)
  --loss N        percent of packets that are lost (0 to 99) (10 by default)
  --repeats N     percent of packets that come twice (0 to 100) (5 by default)
  --delay N       the most ticks that a packet takes (1 to 1000000) (5 by default)
  --outage N      now and then, cut a worker off for this many ticks (1 to 1000000)
  --seed N        decides the faults and the workers' pace, but not the history (1 by default)
  --history       print only the settled history
  --in-order      print the history from one worker, with no network
  --report        also report on each station's queue, and name the bottleneck
  --warmup T      start the report at this time (0 to 1000000000000000000)
  --every N       also report on each slice of this much time (1 to 1000000000000000000)
  --quiet         print only the report
  -h, --help
