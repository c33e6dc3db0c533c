import cli
import io
import system
import ./history { comes_next, is_history, last_time }
import ./in_order
import ./lines
import ./model { Model, Time, Visit, end_of_time }
import ./network { Faults, Loss, Percent }
import ./progress
import ./report { Report, SliceLength, Warmup }
import ./simulation { Setup, Simulation, Speed, WorkerCount, event_comes_next, events_in }
import ./throttle { Limits, StateLimit }
import ./ticks { TickSetting }

// Runs a queueing model on optimistic workers, over a faulty simulated network. Prints the settled
// history, the rollbacks, the rounds and the saved states that are released.
data Options {
  model: cli.FileOrDash,     // the model, in JSON, or - for standard input
  workers: WorkerCount = 3,  // how many workers share the stations
  speed: Speed = 4,          // the most events that a worker runs in a tick
  window: Time?,             // run no event that's further than this past the settled time
  max_states: StateLimit?,   // stop a worker running ahead while it holds this many saved states
  period: TickSetting = 10,  // ticks between the coordinator's polls
  loss: Loss = 10,           // percent of packets that are lost
  repeats: Percent = 5,      // percent of packets that come twice
  delay: TickSetting = 5,    // the most ticks that a packet takes
  outage: TickSetting?,      // now and then, cut a worker off for this many ticks
  seed: Int = 1,             // decides the faults and the workers' pace, but not the history
  history: Bool,             // print only the settled history
  in_order: Bool,            // print the history from one worker, with no network
  report: Bool,              // also report on each station's queue, and name the bottleneck
  warmup: Warmup?,           // start the report at this time
  every: SliceLength?,       // also report on each slice of this much time
  quiet: Bool,               // print only the report
}
  where report or warmup is none, "--warmup needs --report",
    report or every is none, "--every needs --report",
    report or not quiet, "--quiet needs --report"

Options is cli.Cli { model as "MODEL", warmup as "--warmup T" }

fn Options.setup(self) -> Setup {
  faults = Faults { loss: @loss, repeats: @repeats, delay: @delay, outage: @outage }
  Setup {
    workers: @workers,
    speed: @speed,
    limits: Limits { window: @window, max_states: @max_states },
    period: @period,
    faults,
    seed: @seed,
  }
}

fn Options.max_jobs(self) -> Int {
  if @in_order { in_order.max_jobs } else { simulation.max_jobs }
}

// What's printed besides the report.
type Detail = nothing | history | everything

fn Options.detail(self) -> Detail {
  if @quiet { :nothing } else if @history { :history } else { :everything }
}

fn Options.new_report(self, model: Model) -> Report? {
  if not @report { return none }
  Report.new(model, @warmup else 0, @every)
}

fn read_model(file: cli.FileOrDash) -> Model {
  Model.parse(io.reader_or_stdin(file.path()).read_all())
}

// The `event` lines that have been printed are one for each of these visits, in their order. A
// quiet run has none.
spec fn has_printed(model: Model, visits: [Visit], is_quiet: Bool) -> Bool {
  printed = Console.print.calls.filter(call => lines.is_event(call.args.t))
  if is_quiet {
    printed.is_empty()
  } else {
    printed.size == visits.size
      and every at, visit in visits { lines.shows(printed[at].args.t, model, visit) }
  }
}

spec fn has_printed_no_event() -> Bool {
  Console.print.calls.filter(call => lines.is_event(call.args.t)).is_empty()
}

// Any report has been given these visits, and has looked no further ahead.
spec fn has_been_given(wanted: Report?, model: Model, visits: [Visit]) -> Bool {
  if wanted is some(report) {
    report.until == model.until and report.visits == visits and report.target == last_time(visits)
  }
}

// Returns the history that it printed, for the proof.
fn print_run(model: Model, options: Options) -> ProofOnly<List<Visit>> {
  proved require model.job_count() <= options.max_jobs()
  claim is_history(model, result, end_of_time) and has_printed(model, result, options.quiet)

  var report = options.new_report(model)
  if options.in_order { return print_in_order(model, options.detail(), edit report) }
  simulate_and_print(model, options.setup(), options.detail(), edit report)
}

fn print_in_order(model: Model, detail: Detail, edit report: Report?) -> ProofOnly<List<Visit>> {
  proved require has_been_given(report, model, []), model.job_count() <= in_order.max_jobs
  claim is_history(model, result, end_of_time) and has_printed(model, result, detail == :nothing)

  var run = in_order.Run.new(model)
  while run.next() is some(visit) {
    invariant identical(run.model, model) and has_printed(model, run.visits, detail == :nothing)
    invariant has_been_given(report, model, run.visits)

    report_visit(model, edit report, visit)
    if detail != :nothing { Console.print(lines.event(model, visit)) }
  }

  finish_report(model, edit report)
  progress.flush()  // Freeing a large run's memory takes a while.
  run.visits
}

fn simulate_and_print(
  model: Model,
  setup: Setup,
  detail: Detail,
  edit report: Report?,
) -> ProofOnly<List<Visit>> {
  proved require has_been_given(report, model, []), model.job_count() <= simulation.max_jobs
  claim is_history(model, result, end_of_time) and has_printed(model, result, detail == :nothing)

  var run = Simulation.new(model, setup)
  while not run.is_over() {
    invariant run.runs(model) and has_printed(model, run.told(), detail == :nothing)
    invariant has_been_given(report, model, run.told())

    spec earlier = run.told()
    happenings = run.tick(model)
    for at, happening in happenings {
      invariant has_printed(model, earlier + events_in(happenings[..at]), detail == :nothing)
      invariant has_been_given(report, model, earlier + events_in(happenings[..at]))

      if happening is :event(visit) {
        proof event_comes_next(run, model, earlier, happenings, at, visit)
        report_visit(model, edit report, visit)
      }

      if detail == :everything or (detail == :history and happening is :event(_)) {
        Console.print(lines.happening(model, run.now(), happening))
      }
    }
  }

  finish_report(model, edit report)
  if detail == :everything {
    for line in lines.totals(run.totals()) { Console.print(line) }
  }

  progress.flush()  // Freeing a large run's memory takes a while.
  proof_only(run.told())
}

fn report_visit(model: Model, edit wanted: Report?, visit: Visit) {
  proved require if wanted is some(report) {
    has_been_given(wanted, model, report.visits) and comes_next(model, report.visits, visit)
  }

  claim if old wanted is some(report) { has_been_given(wanted, model, report.visits + [visit]) }
  claim (wanted is none) == (old wanted is none)
  claim has_printed_no_event()

  edit report = wanted else return
  print_slices(model, edit report, visit.arrival.time)
  report.add(visit)
}

fn finish_report(model: Model, edit wanted: Report?) {
  proved require if wanted is some(report) {
    report.until == model.until and is_history(model, report.visits, end_of_time)
  }

  claim has_printed_no_event()

  edit report = wanted else return
  print_slices(model, edit report, end_of_time)
  print_summary(model, report)
}

fn print_slices(model: Model, edit report: Report, up_to: Time) {
  proved require report.target <= up_to and report.knows_up_to(up_to, model)
  claim before lines.slice(_, rows) {
    every row in rows {
      row.figures.to <= up_to and (old report).is_settled_row(row, model)
    }
  }

  claim report.has_reached(up_to) and report.visits == old report.visits
  claim report.until == old report.until
  claim has_printed_no_event()

  while report.next_slice(up_to) is some(slice) {
    for line in lines.slice(model, slice) { Console.print(line) }
  }
}

fn print_summary(model: Model, report: Report) {
  proved require is_history(model, report.visits, end_of_time) and report.until == model.until
  proved require report.has_reached(end_of_time)
  claim before lines.summary(_, summary) { report.is_summed_up_by(summary) }
  claim has_printed_no_event()

  for line in lines.summary(model, report.summary()) { Console.print(line) }
}

fn main() -> u8 {
  options = cli.read<Options>("settle") catch e { return cli.report(e) }
  model = read_model(options.model) catch e {
    return io.report(2, "settle: {system.unquoted_line("{e}")}")
  }

  limit = options.max_jobs()
  if model.job_count() > limit {
    return io.report(
      2,
      "settle: the stations start with more than the limit of {limit} jobs in all",
    )
  }

  _ = print_run(model, options)
  0
}
