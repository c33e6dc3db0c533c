// The command line, and what it asks of a run. The comments on `Options` are the text of --help.
import cli
import ./in_order
import ./model { Model, Time }
import ./network { Faults, Loss, Percent }
import ./report { Report, SliceLength, Warmup }
import ./simulation { Setup, Speed, WorkerCount }
import ./throttle { Limits, StateLimit }
import ./ticks { TickSetting }

// Runs a queueing model on optimistic workers, over a faulty simulated network. Prints the settled
// history, the rollbacks, the rounds and the saved states that are released.
pub data Options {
  model: cli.FileOrDash,     // the model, in JSON, or - for standard input
  workers: WorkerCount = 3,  // how many workers share the stations
  speed: Speed = 4,          // the most events that a worker runs in a tick
  window: Time?,             // run no event that's further than this past the settled time
  max_states: StateLimit?,   // stop a worker running ahead while it holds this many saved states
  period: TickSetting = 10,  // ticks between the coordinator's polls
  loss: Loss = 10,           // percent of packets that are lost
  repeats: Percent = 5,      // percent of packets that come twice
  delay: TickSetting = 5,    // the most ticks that a packet takes
  outage: TickSetting?,      // now and then, cut a worker off for this many ticks
  seed: Int = 1,             // decides the faults and the workers' pace, but not the history
  history: Bool,             // print only the settled history
  in_order: Bool,            // print the history from one worker, with no network
  report: Bool,              // also report on each station's queue, and name the bottleneck
  warmup: Warmup?,           // start the report at this time
  every: SliceLength?,       // also report on each slice of this much time
  quiet: Bool,               // print only the report
}
  where report or warmup is none, "--warmup needs --report",
    report or every is none, "--every needs --report",
    report or not quiet, "--quiet needs --report"

pub Options is cli.Cli { model as "MODEL", warmup as "--warmup T" }

// A run in order has none.
pub fn Options.setup(self) -> Setup? {
  if @in_order { return none }
  faults = Faults { loss: @loss, repeats: @repeats, delay: @delay, outage: @outage }
  Setup {
    workers: @workers,
    speed: @speed,
    limits: Limits { window: @window, max_states: @max_states },
    period: @period,
    faults,
    seed: @seed,
  }
}

pub fn Options.max_jobs(self) -> Int {
  if @in_order { in_order.max_jobs } else { simulation.max_jobs }
}

// What's printed besides the report.
pub type Detail = nothing | history | everything

pub fn Options.detail(self) -> Detail {
  if @quiet { :nothing } else if @history { :history } else { :everything }
}

pub fn Options.new_report(self, model: Model) -> Report? {
  if not @report { return none }
  Report.new(model, @warmup else 0, @every)
}
