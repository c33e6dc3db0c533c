// Runs a model, in order or on workers, and prints what happens as it goes.
import ./history { is_history }
import ./in_order
import ./lines
import ./model { Model, Visit, end_of_time }
import ./options { Detail, Options }
import ./progress
import ./report { Report }
import ./report_output { finish_report, has_been_given, report_visit }
import ./simulation { Setup, Simulation, event_comes_next, events_in }

// The `event` lines that have been printed are one for each of these visits, in their order. A
// quiet run has none.
spec fn has_printed(model: Model, visits: [Visit], is_quiet: Bool) -> Bool {
  printed = Console.print.calls.filter(call => lines.is_event(call.args.t))
  if is_quiet {
    printed.is_empty()
  } else {
    printed.size == visits.size
      and every at, visit in visits { lines.shows(printed[at].args.t, model, visit) }
  }
}

// Returns the history that it printed, for the proof.
pub fn print_run(model: Model, options: Options) -> ProofOnly<List<Visit>> {
  proved require model.job_count() <= options.max_jobs()
  claim is_history(model, result, end_of_time) and has_printed(model, result, options.quiet)

  var report = options.new_report(model)
  if options.in_order { return print_in_order(model, options.detail(), edit report) }
  print_on_workers(model, options.setup(), options.detail(), edit report)
}

fn print_in_order(model: Model, detail: Detail, edit report: Report?) -> ProofOnly<List<Visit>> {
  proved require has_been_given(report, model, []), model.job_count() <= in_order.max_jobs
  claim is_history(model, result, end_of_time) and has_printed(model, result, detail == :nothing)

  var run = in_order.Run.new(model)
  while run.next() is some(visit) {
    invariant identical(run.model, model) and has_printed(model, run.visits, detail == :nothing)
    invariant has_been_given(report, model, run.visits)

    report_visit(model, edit report, visit)
    if detail != :nothing { Console.print(lines.event(model, visit)) }
  }

  finish_report(model, edit report)
  progress.flush()  // Freeing a large run's memory takes a while.
  run.visits
}

fn print_on_workers(
  model: Model,
  setup: Setup,
  detail: Detail,
  edit report: Report?,
) -> ProofOnly<List<Visit>> {
  proved require has_been_given(report, model, []), model.job_count() <= simulation.max_jobs
  claim is_history(model, result, end_of_time) and has_printed(model, result, detail == :nothing)

  var run = Simulation.new(model, setup)
  while not run.is_over() {
    invariant run.runs(model) and has_printed(model, run.told(), detail == :nothing)
    invariant has_been_given(report, model, run.told())

    spec earlier = run.told()
    happenings = run.tick(model)
    for at, happening in happenings {
      invariant has_printed(model, earlier + events_in(happenings[..at]), detail == :nothing)
      invariant has_been_given(report, model, earlier + events_in(happenings[..at]))

      if happening is :event(visit) {
        proof event_comes_next(run, model, earlier, happenings, at, visit)
        report_visit(model, edit report, visit)
      }

      if detail == :everything or (detail == :history and happening is :event(_)) {
        Console.print(lines.happening(model, run.now(), happening))
      }
    }
  }

  finish_report(model, edit report)
  if detail == :everything {
    for line in lines.totals(run.totals()) { Console.print(line) }
  }

  progress.flush()  // Freeing a large run's memory takes a while.
  proof_only(run.told())
}
