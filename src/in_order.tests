import ./samples { Sample, plain_history, workshop }

fn history(model: Model) -> List<Visit> {
  var visits = List<Visit>()
  run(model, visit => visits.push(visit))
  visits
}

test "the history is that of real queues and a clock" (sample: Sample) {
  expect history(sample.model()) == plain_history(sample.model())
}

expect history(workshop()) == plain_history(workshop())
