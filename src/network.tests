import ./rounds { Poll }

const perfect = Faults { loss: 0, repeats: 0, delay: 1, outage: none }

// Polls each of two workers at each of 1,000 ticks, with the tick as the round. Returns the polls
// that came out.
fn carried(faults: Faults) -> List<Poll> {
  var network = Network.new(faults, 2, random.new(1)), polls = List<Poll>()
  for round in 0..1000 + faults.delay {
    if round < 1000 {
      for to in 0..2 { network.send(:poll(Poll { to, round, settled: 0 })) }
    }

    network.tick()
    while network.next_landed() is some(:poll(poll)) {
      expect 1 <= network.now - poll.round <= faults.delay
      polls.push(poll)
    }
  }

  traffic = network.traffic
  expect traffic.sent == 2000 and polls.size == 2000 - traffic.lost + traffic.repeated
  polls
}

test "with no faults, every packet comes once and in order" {
  rounds = carried(perfect).map(poll => poll.round)
  expect rounds.size == 2000 and rounds.is_sorted()
}

test "packets are lost and repeated as often as asked" {
  expect 1320 < carried(Faults { ..perfect, loss: 30 }).size < 1480
  expect carried(Faults { ..perfect, repeats: 100 }).size == 4000
}

test "delays reorder packets, and lose none" {
  rounds = carried(Faults { ..perfect, delay: 9 }).map(poll => poll.round)
  expect rounds.size == 2000 and not rounds.is_sorted()
}

test "an outage cuts off one worker for a whole stretch" {
  polls = carried(Faults { ..perfect, outage: 50 })
  var seen = Set<(Int, Int)>()
  for stretch in 0..20 {
    during = polls.filter(poll => poll.round / 50 == stretch)
    seen.add((during.count(poll => poll.to == 0), during.count(poll => poll.to == 1)))
  }

  expect seen.keys().sorted() == [(0, 50), (50, 0), (50, 50)]
}
