import ./plain_report { plain_summary }
import ./samples { Sample, plain_history }

type Warmup = Int where 0 <= it <= 15

test "the summary is what the history gives" (sample: Sample, warmup: Warmup) {
  model = sample.model()
  history = plain_history(model)
  var report = Report.new(model, warmup)
  for visit in history { report.add(visit) }
  expect report.summary() == plain_summary(model, history, warmup)
}

fn load(busy: Time, total_queue: Int) -> Figures {
  Figures { from: 0, to: 1_000_000, busy, total_queue }
}

// Each of these would print the same busy and queue mean.
test bottleneck {
  [load(1, 9), load(2, 0)]             => 1
  [load(2, 0), load(2, 1), load(1, 9)] => 1
  [load(1, 1), load(2, 1), load(2, 1)] => 1
  [load(0, 0), load(0, 0)]             => 0
}
