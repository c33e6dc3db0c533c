import ./plain_report { plain_slices, plain_summary, visits_at }
import ./samples { Sample, plain_history }

fn report_on(model: Model, warmup: Warmup, length: SliceLength?) -> (List<Slice>, Summary?) {
  var report = Report.new(model, warmup, length), slices = List<Slice>()
  for visit in plain_history(model) {
    while report.next_slice(visit.arrival.time) is some(slice) { slices.push(slice) }
    report.add(visit)
  }

  while report.next_slice(end_of_time) is some(slice) { slices.push(slice) }
  (slices, report.summary())
}

type Early = Int where 0 <= it <= 15
type Short = Int where 1 <= it <= 12

test "the summary is what the history gives" (sample: Sample, warmup: Early) {
  model = sample.model()
  (slices, summary) = report_on(model, warmup, none)
  expect slices.is_empty()
  expect summary == plain_summary(model, plain_history(model), warmup)
}

test "the slices are what the history gives" (sample: Sample, warmup: Early, length: Short) {
  model = sample.model()
  history = plain_history(model)
  (slices, summary) = report_on(model, warmup, length)
  expect slices == plain_slices(model, history, warmup, length)
  expect summary == plain_summary(model, history, warmup)
}

test "no job is lost or counted twice" (sample: Sample, warmup: Early, length: Short) {
  history = plain_history(sample.model())
  (slices, some(summary)) = report_on(sample.model(), warmup, length) else return
  for station, whole in summary.stations {
    var came = 0, done = 0
    held = visits_at(history, station).count(visit => visit.arrival.time < warmup < visit.leaves)
    for slice in slices {
      figures = slice.first_where(row => row.station == station)?.figures else continue
      came += figures.came
      done += figures.done
      expect figures.holds == held + came - done
    }

    expect came == whole.came and done == whole.done and whole.holds == held + came - done
  }
}

fn load(busy: Time, total_queue: Int) -> Figures {
  Figures { from: 0, to: 1_000_000, busy, total_queue }
}

// Each of these would print the same busy and queue mean.
test bottleneck {
  [load(1, 9), load(2, 0)]             => 1
  [load(2, 0), load(2, 1), load(1, 9)] => 1
  [load(1, 1), load(2, 1), load(2, 1)] => 1
  [load(0, 0), load(0, 0)]             => 0
}
