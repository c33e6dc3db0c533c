// Here the test is the network, and a hostile one: it chooses every step that every node takes.
import random
import system { FakeStdout, Stdout }
import ./mail { LetterId }
import ./model { Visit, end_of_time }
import ./model_files { parse, workshop }
import ./samples { Sample, plain_history }

with Stdout = FakeStdout.new()

// A cluster, and what the test has seen of it from outside.
type Trial {
  model: Model,
  cluster: Cluster,
  max_states: StateLimit?,
  now: Tick = 0,
  in_flight: List<Packet> = [],
  ever_sent: List<Packet> = [],
  delivered: Set<LetterId> = Set(),
  undelivered: Map<LetterId, Time> = Map(),
  settled: Time = 0,
  history: List<Visit> = [],
}

fn Trial.send(edit self, packets: [Packet]) {
  for packet in packets {
    @in_flight.push(packet)
    @ever_sent.push(packet)
    if packet is :letter(letter) and not @delivered.has(letter.id) {
      @undelivered[letter.id] = letter.message.event.time()
    }
  }
}

fn Trial.deliver(edit self, packet: Packet) {
  if packet is :letter(letter) {
    @delivered.add(letter.id)
    _ = @undelivered.swap_remove(letter.id)
  }

  delivery = @cluster.deliver(packet)
  if delivery.reply is some(reply) { @send([reply]) }
  if delivery.news is :released(_, _, steps) {
    for step in steps {
      expect step.event.time() < @cluster.coordinator.settled
      @history.push(step.visit)
    }
  }
}

// This network carries one packet at a time, so a round trip takes longer the more are in flight.
fn Trial.timeout(self) -> TickCount { 60 + @in_flight.size }

fn Trial.take_step(edit self, edit dice: random.Rng) {
  worker = dice.below(@cluster.workers.size)
  match dice.below(20) {
    0..=3 => { _ = @cluster.run_next(worker, @model) }
    4..=6 => @send(@cluster.due_letters(worker, @now, timeout: @timeout()))
    7 => @send(@cluster.poll())
    8 => if dice.choice(@ever_sent) is some(packet) { @deliver(packet) }
    else => if not @in_flight.is_empty() {
      packet = @in_flight.swap_remove(dice.below(@in_flight.size))
      if dice.below(5) > 0 { @deliver(packet) }
    }
  }

  @now += 1
}

fn Trial.check_settled_time(edit self) {
  expect @cluster.coordinator.settled >= @settled
  @settled = @cluster.coordinator.settled
  for _, time in @undelivered { expect time >= @settled }
  for worker in @cluster.workers {
    expect worker.timeline.next_time() >= @settled
    expect worker.settled <= @settled
  }
}

fn Trial.check_states_held(self) {
  most = @max_states else return
  for worker in @cluster.workers {
    held = worker.timeline.done
    expect held.size <= most or held.all(step => step.event.time() == worker.settled)
  }
}

fn try_out(model: Model, workers: Size, seed: Int, max_states: StateLimit? = none) {
  var trial = Trial {
    model,
    cluster: Cluster.new(model, workers, Limits { max_states }),
    max_states,
  }

  var dice = random.new(seed)
  while trial.cluster.released_before() < end_of_time {
    trial.take_step(edit dice)
    trial.check_settled_time()
    trial.check_states_held()
    expect trial.now < 1_000_000
  }

  expect trial.history.sorted_by(visit => visit.arrival) == plain_history(model)
  expect trial.cluster.workers.all(worker => worker.timeline.done.is_empty())
}

type Workers = Int where 1 <= it <= 4

test "the rules hold whatever the network does" (sample: Sample, workers: Workers, seed: Int) {
  try_out(sample.model(), workers, seed)
}

type FewStates = Int where 1 <= it <= 5

test "the rules hold under a limit on saved states" (
  sample: Sample,
  workers: Workers,
  seed: Int,
  max_states: FewStates,
) {
  try_out(sample.model(), workers, seed, max_states)
}

// With few jobs, one letter is often all that holds the settled time back.
test "the rules hold in a quiet model" {
  for seed in 0..200 { try_out(workshop(), 2 + seed % 4, seed) }
}

test "the rules hold in a busy model, whose letters crowd the network" {
  model = parse(`
    {"until": 34, "seed": 0, "stations": [
      {"name": "a", "service": {"min": 1, "max": 1}, "next": ["b"]},
      {"name": "b", "jobs": 2, "service": {"min": 1, "max": 1}, "next": ["a"]},
      {"name": "c", "service": {"min": 1, "max": 1}},
      {"name": "d", "jobs": 2, "service": {"min": 1, "max": 1}, "next": ["a"]}]}
    `)
  try_out(model, 4, 0)
}
