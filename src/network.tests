import ./mail { Letter, LetterId }
import ./model { Arrival }
import ./rounds { Poll, Answer }
import ./timeline { Event, Message }
import ./worker { Receipt }

pub const perfect = Faults { loss: 0, repeats: 0, delay: 1, outage: none }

// Polls each of two workers at each of 1,000 ticks, with the tick as the round. Returns the polls
// that came out.
fn carried(faults: Faults) -> List<Poll> {
  var network = Network.new(faults, 2, random.new(1)), polls = List<Poll>()
  for round in 0..1000 + faults.delay {
    if round < 1000 {
      for to in 0..2 { network.send(:poll(Poll { to, round, settled: 0 })) }
    }

    network.advance()
    while network.next_landed() is some(:poll(poll)) {
      expect 1 <= network.now - poll.round <= faults.delay
      polls.push(poll)
    }
  }

  traffic = network.traffic
  expect traffic.sent == 2000 and polls.size == 2000 - traffic.lost + traffic.repeated
  polls
}

test "with no faults, every packet comes once and in order" {
  rounds = carried(perfect).map(poll => poll.round)
  expect rounds.size == 2000 and rounds.is_sorted()
}

test "packets are lost and repeated as often as asked" {
  expect 1320 < carried(Faults { ..perfect, loss: 30 }).size < 1480
  expect carried(Faults { ..perfect, repeats: 100 }).size == 4000
}

test "delays reorder packets, and lose none" {
  rounds = carried(Faults { ..perfect, delay: 9 }).map(poll => poll.round)
  expect rounds.size == 2000 and not rounds.is_sorted()
}

test "an outage cuts off one worker for a whole stretch" {
  polls = carried(Faults { ..perfect, outage: 50 })
  var seen = Set<(Int, Int)>()
  for stretch in 0..20 {
    during = polls.filter(poll => poll.round / 50 == stretch)
    seen.add((during.count(poll => poll.to == 0), during.count(poll => poll.to == 1)))
  }

  expect seen.keys().sorted() == [(0, 50), (50, 0), (50, 50)]
}

test "a jump tosses for an outage once if it ends in a new stretch, however many it crosses" {
  faults = Faults { ..perfect, outage: 10 }
  var jumping = Network.new(faults, 3, random.new(1))
  var walking = Network.new(faults, 3, random.new(1))
  for jump in 1..100 {
    stretch = jumping.now / 10
    jumping.advance(jump)
    if jumping.now / 10 > stretch {
      for _ in 0..10 { walking.advance() }
    }

    expect jumping.cut_off == walking.cut_off
  }
}

// A packet of each kind among three workers, with the workers at its ends.
fn every_packet() -> List<(Packet, List<Size>)> {
  event = Event { arrival: Arrival { time: 1, job: 0, station: 0 }, origin: 0, serial: 1 }
  var packets = List<(Packet, List<Size>)>()
  for from in 0..3 {
    packets.push((:poll(Poll { to: from, round: 1, settled: 0 }), [from]))
    packets.push((:answer(Answer { from, round: 1, earliest: 0 }), [from]))
    for to in 0..3 {
      if to == from { continue }
      id = LetterId { from, to, number: 0 }
      packets.push((:receipt(Receipt { letter: id, round: 1 }), [from, to]))
      for kind in timeline.Kind.all {
        packets.push((:letter(Letter { id, message: Message { kind, event } }), [from, to]))
      }
    }
  }

  packets
}

// Sends every packet, and returns those that land at the next tick.
fn Network.pass_every_packet(edit self) -> List<Packet> {
  for (packet, _) in every_packet() { @send(packet) }
  @advance()
  var landed = List<Packet>()
  while @next_landed() is some(packet) { landed.push(packet) }
  landed
}

test "an outage stops every packet to or from one worker, and no other" {
  var network = Network.new(Faults { ..perfect, outage: 1 }, 3, random.new(1))
  var ticks_without = Map<Size?, Int>()
  for tick in 0..600 {
    cut_off = network.cut_off
    spared = every_packet().filter(((_, ends)) => not ends.any(end => cut_off == end))
    landed = network.pass_every_packet()
    expect landed.size == spared.size and spared.all(((packet, _)) => landed.has(packet))
    expect tick > 0 or cut_off is none
    ticks_without.increment(cut_off)
  }

  expect 250 < ticks_without[none] < 350
  for worker in 0..3 { expect 65 < ticks_without[worker] < 135 }
}

test "every kind of packet is lost, repeated and delayed alike" {
  // Each comes with how many copies of a packet should land, if it's sent at each of 400 ticks.
  (faults, fewest, most) = each(
    (Faults { ..perfect, loss: 25 }, 265, 335),
    (Faults { ..perfect, repeats: 25 }, 465, 535),
    (Faults { ..perfect, delay: 400 }, 170, 230),
  )
  var network = Network.new(faults, 3, random.new(1)), copies = Map<Packet, Int>()
  for _ in 0..400 {
    for packet in network.pass_every_packet() { copies.increment(packet) }
  }

  for (packet, _) in every_packet() { expect fewest <= copies[packet] <= most }
}

test "a packet that's in flight when an outage begins still arrives" {
  var network = Network.new(Faults { ..perfect, delay: 50, outage: 1 }, 3, random.new(1))
  var landed = 0
  for (packet, _) in every_packet() { network.send(packet) }
  for _ in 0..50 {
    network.advance()
    while network.next_landed() is not none { landed += 1 }
  }

  expect landed == every_packet().size
}
