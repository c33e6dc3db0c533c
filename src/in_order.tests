import ./model_files { workshop }
import ./samples { Sample, plain_history }

fn history_of(model: Model) -> List<Visit> {
  var run = Run.new(model), visits = List<Visit>()
  while run.next() is some(visit) { visits.push(visit) }
  visits
}

test "the history is that of real queues and a clock" (sample: Sample) {
  expect history_of(sample.model()) == plain_history(sample.model())
}

expect history_of(workshop()) == plain_history(workshop())
