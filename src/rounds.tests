test "a round settles the least answer, once every worker has answered" {
  var coordinator = Coordinator.new(3)
  expect coordinator.poll().map(poll => poll.to) == [0, 1, 2]
  expect not coordinator.receive_answer(Answer { from: 0, round: 1, earliest: 8 })
  expect not coordinator.receive_answer(Answer { from: 2, round: 1, earliest: 5 })
  expect coordinator.poll() == [Poll { to: 1, round: 1, settled: 0 }]
  expect coordinator.receive_answer(Answer { from: 1, round: 1, earliest: 6 })
  expect coordinator.poll()[0] == Poll { to: 0, round: 2, settled: 5 }
}

test "a repeated or an old answer counts for nothing" {
  var coordinator = Coordinator.new(1)
  answer = Answer { from: 0, round: 1, earliest: 4 }
  _ = coordinator.poll()
  expect coordinator.receive_answer(answer)
  expect not coordinator.receive_answer(answer)
  _ = coordinator.poll()
  expect not coordinator.receive_answer(answer)
  expect not coordinator.is_round_over()
}
