// A simulated network, which loses, repeats, delays and reorders packets but never changes one.
import random
import ./cluster { Packet }
import ./ticks { Tick, TickCount, TickSetting }

pub type Percent = Int where 0 <= it <= 100
pub type Loss = Int where 0 <= it <= 99  // If everything were lost, no run could end.

pub data Faults {
  loss: Loss,
  repeats: Percent,
  delay: TickSetting,    // A packet takes from 1 to this many ticks.
  outage: TickSetting?,  // How long a worker is cut off for, each time that one is.
}

pub data Traffic { sent: Size = 0, lost: Size = 0, repeated: Size = 0 }

data Flight { lands: Tick, packet: Packet }

fn lands_first(a: Flight, b: Flight) -> Bool { a.lands < b.lands }

pub type Network {
  faults: Faults,
  workers: Size,
  dice: random.Rng,
  pub readonly now: Tick = 0,
  cut_off: Size? = none,
  flights: Heap<Flight> = Heap(),
  pub readonly traffic: Traffic = Traffic {},
}

// Every packet in flight is one of these.
pub spec fn Network.carries_only(self, packets: SpecSet<Packet>) -> Bool {
  every flight in @flights.items() { packets.has(flight.packet) }
}

pub fn Network.new(faults: Faults, workers: Size, dice: random.Rng) -> Network {
  Network { faults, workers, dice }
}

// The longest that a packet and its reply can take, if neither is lost.
pub fn Network.round_trip(self) -> TickCount { 2 * @faults.delay }

// Time is cut into stretches as long as an outage, and a coin is tossed for an outage as each new
// one is entered. Outages that came regularly could fall in step with a node's retries, and swallow
// them all. A jump across several stretches tosses only for the one that it ends in, since no
// packet is sent in the others.
pub fn Network.advance(edit self, ticks: TickCount = 1) {
  @now += ticks
  if @faults.outage is some(length) and has_entered_stretch(@now, ticks, length) {
    @cut_off = if @happens(50) { @dice.below(@workers) } else { none }
  }
}

// Whether the last so many `ticks` have brought `now` into a new stretch.
fn has_entered_stretch(now: Tick, ticks: TickCount, length: TickSetting) -> Bool {
  claim if ticks <= now { result == (now / length > (now - ticks) / length) }

  ticks_into_stretch = now % length
  ticks_into_stretch < ticks
}

pub fn Network.is_empty(self) -> Bool { @flights.is_empty() }

fn Network.happens(edit self, chance: Percent) -> Bool { @dice.below(100) < chance }

fn involves(packet: Packet, worker: Size) -> Bool {
  match packet {
    :letter(letter) => worker == letter.id.from or worker == letter.id.to
    :receipt(receipt) => worker == receipt.letter.from or worker == receipt.letter.to
    :poll(poll) => worker == poll.to
    :answer(answer) => worker == answer.from
  }
}

pub fn Network.send(edit self, packet: Packet) {
  @traffic.sent += 1
  if (@cut_off is some(worker) and involves(packet, worker)) or @happens(@faults.loss) {
    @traffic.lost += 1
    return
  }

  @launch(packet)
  if @happens(@faults.repeats) {
    @traffic.repeated += 1
    @launch(packet)
  }
}

fn Network.launch(edit self, packet: Packet) {
  lands = @now + @dice.between(1, @faults.delay)
  @flights.push(Flight { lands, packet }, lands_first)
}

// Takes a packet that has landed by now, if there is one.
pub fn Network.next_landed(edit self) -> Packet? {
  if (try @flights.peek()).lands > @now { return none }
  @flights.pop(lands_first)?.packet
}
