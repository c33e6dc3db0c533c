// Runs a model, in order or on workers, and prints what happens as it goes.
import ./history { is_history }
import ./in_order
import ./lines
import ./model { Model, Visit, end_of_time }
import ./options { Detail, Options }
import ./progress
import ./report { Report }
import ./report_output { finish_report, has_been_given, report_visit }
import ./simulation { Setup, Simulation, event_comes_next, events_in }

// The `event` lines that have been printed are one for each of these visits, in their order. A
// quiet run has none.
spec fn has_printed(model: Model, visits: [Visit], is_quiet: Bool) -> Bool {
  printed = Console.print.calls.filter(call => lines.is_event(call.args.t))
  if is_quiet {
    printed.is_empty()
  } else {
    printed.size == visits.size
      and every at, visit in visits { lines.shows(printed[at].args.t, model, visit) }
  }
}

// Returns the history that it printed, for the proof.
pub fn print_run(model: Model, options: Options) -> ProofOnly<List<Visit>> {
  proved require model.job_count() <= options.max_jobs()
  claim is_history(model, result, end_of_time) and has_printed(model, result, options.quiet)

  var report = options.new_report(model)
  run_and_print(model, options.setup(), options.detail(), edit report)
}

type Runner = in_order(in_order.Run) | on_workers(Simulation)

// With no setup, the run is in order.
fn run_and_print(
  model: Model,
  setup: Setup?,
  detail: Detail,
  edit report: Report?,
) -> ProofOnly<List<Visit>> {
  proved require has_been_given(report, model, [])
  proved require model.job_count()
    <= if setup is none { in_order.max_jobs } else { simulation.max_jobs }
  claim is_history(model, result, end_of_time) and has_printed(model, result, detail == :nothing)

  var runner: Runner = match setup {
    none => :in_order(in_order.Run.new(model))
    some(workers) => :on_workers(Simulation.new(model, workers))
  }

  visits = match edit runner {
    :in_order(run) => print_in_order(edit run, model, detail, edit report)
    :on_workers(run) => print_on_workers(edit run, model, detail, edit report)
  }

  finish_report(model, edit report)
  if detail == :everything and runner is :on_workers(run) {
    for line in lines.totals(run.totals()) { Console.print(line) }
  }

  // Freeing a large run's memory takes a while, so this has to come before `runner` is dropped.
  progress.flush()
  visits
}

fn print_in_order(
  edit run: in_order.Run,
  model: Model,
  detail: Detail,
  edit report: Report?,
) -> ProofOnly<List<Visit>> {
  proved require identical(run.model, model), run.visits.is_empty()
  proved require has_been_given(report, model, [])
  claim is_history(model, result, end_of_time) and has_printed(model, result, detail == :nothing)
  claim has_been_given(report, model, result)

  while run.next() is some(visit) {
    invariant identical(run.model, model) and has_printed(model, run.visits, detail == :nothing)
    invariant has_been_given(report, model, run.visits)

    report_visit(model, edit report, visit)
    if detail != :nothing { Console.print(lines.event(model, visit)) }
  }

  run.visits
}

fn print_on_workers(
  edit run: Simulation,
  model: Model,
  detail: Detail,
  edit report: Report?,
) -> ProofOnly<List<Visit>> {
  proved require run.runs(model), run.told().is_empty()
  proved require has_been_given(report, model, [])
  claim is_history(model, result, end_of_time) and has_printed(model, result, detail == :nothing)
  claim has_been_given(report, model, result)

  while not run.is_over() {
    invariant run.runs(model) and has_printed(model, run.told(), detail == :nothing)
    invariant has_been_given(report, model, run.told())

    spec earlier = run.told()
    happenings = run.tick(model)
    for at, happening in happenings {
      invariant has_printed(model, earlier + events_in(happenings[..at]), detail == :nothing)
      invariant has_been_given(report, model, earlier + events_in(happenings[..at]))

      if happening is :event(visit) {
        proof event_comes_next(run, model, earlier, happenings, at, visit)
        report_visit(model, edit report, visit)
      }

      if detail == :everything or (detail == :history and happening is :event(_)) {
        Console.print(lines.happening(model, run.now(), happening))
      }
    }
  }

  proof_only(run.told())
}
