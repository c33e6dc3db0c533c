fn visit_at(time: Time, job: Size) -> Visit {
  Visit { arrival: Arrival { time, job, station: 0 }, starts: time, leaves: time + 1, next: none }
}

test "visits come out in order, and one at the time itself waits" {
  var merge = Merge.new()
  for (time, job) in [(5, 1), (2, 7), (3, 0), (2, 4)] { merge.add(visit_at(time, job)) }
  expect merge.take_before(2).is_empty()
  expect merge.take_before(5) == [visit_at(2, 4), visit_at(2, 7), visit_at(3, 0)]
  merge.add(visit_at(5, 0))
  expect merge.take_before(6) == [visit_at(5, 0), visit_at(5, 1)]
}
