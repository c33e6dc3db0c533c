// Feeds the settled history to the report, if one is wanted, and prints its lines as they're due.
import ./history { comes_next, is_history, last_time }
import ./lines
import ./model { Model, Time, Visit, end_of_time }
import ./report { Report }

spec fn has_printed_no_event() -> Bool {
  Console.print.calls.filter(call => lines.is_event(call.args.t)).is_empty()
}

// Any report has been given these visits, and has looked no further ahead.
pub spec fn has_been_given(wanted: Report?, model: Model, visits: [Visit]) -> Bool {
  if wanted is some(report) {
    report.until == model.until and report.visits == visits and report.target == last_time(visits)
  }
}

// Prints the slices that end by the time of this visit, and then adds it to the report.
pub fn report_visit(model: Model, edit wanted: Report?, visit: Visit) {
  proved require if wanted is some(report) {
    has_been_given(wanted, model, report.visits) and comes_next(model, report.visits, visit)
  }

  claim if old wanted is some(report) { has_been_given(wanted, model, report.visits + [visit]) }
  claim (wanted is none) == (old wanted is none)
  claim has_printed_no_event()

  edit report = wanted else return
  print_slices(model, edit report, visit.arrival.time)
  report.add(visit)
}

// Prints the last slices and the summary.
pub fn finish_report(model: Model, edit wanted: Report?) {
  proved require if wanted is some(report) {
    report.until == model.until and is_history(model, report.visits, end_of_time)
  }

  claim has_printed_no_event()

  edit report = wanted else return
  print_slices(model, edit report, end_of_time)
  print_summary(model, report)
}

fn print_slices(model: Model, edit report: Report, up_to: Time) {
  proved require report.target <= up_to and report.knows_up_to(up_to, model)
  claim before lines.slice(_, rows) {
    every row in rows {
      row.figures.to <= up_to and (old report).is_settled_row(row, model)
    }
  }

  claim report.has_reached(up_to) and report.visits == old report.visits
  claim report.until == old report.until
  claim has_printed_no_event()

  while report.next_slice(up_to) is some(slice) {
    for line in lines.slice(model, slice) { Console.print(line) }
  }
}

fn print_summary(model: Model, report: Report) {
  proved require is_history(model, report.visits, end_of_time) and report.until == model.until
  proved require report.has_reached(end_of_time)
  claim before lines.summary(_, summary) { report.is_summed_up_by(summary) }
  claim has_printed_no_event()

  for line in lines.summary(model, report.summary()) { Console.print(line) }
}
