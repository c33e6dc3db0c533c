// Drives a cluster over the simulated network, a tick at a time, and says what happens.
import random
import ./cluster { Cluster, News, Packet, released_are_history }
import ./history { comes_next, each_comes_next, is_history }
import ./merge { Merge }
import ./model { Model, Time, Visit, end_of_time }
import ./network { Faults, Network, Traffic }
import ./progress { Progress }
import ./throttle { Limits }
import ./ticks { Tick, TickCount, TickSetting }
import ./timeline { Message }

// Every job is in memory from the start, with a saved state.
pub const max_jobs = 10_000_000

pub type WorkerCount = Int where 1 <= it <= 10_000
pub type Speed = Int where 1 <= it <= 1_000_000

pub data Setup {
  workers: WorkerCount,
  speed: Speed,  // In each tick, a worker runs from none to this many events.
  limits: Limits = Limits {},
  period: TickSetting,  // How often the coordinator polls.
  faults: Faults,
  seed: Int,
}

pub type Happening =
  | event(Visit)  // It's settled. These come in the model's order.
  | rollback(worker: Size, cause: Message, undone: Size, cancellations_sent: Size)
  | canceled_early(worker: Size, Message)
  | round_over(round: Size, settled: Time)
  | released(worker: Size, before: Time, states: Size)

// What the nodes have done. The network counts its own ticks and traffic.
pub data Counts {
  events_run: Size = 0,
  events_undone: Size = 0,
  rollbacks: Size = 0,
  rounds: Size = 0,
  states_released: Size = 0,
  most_states_held: Size = 0,  // By all the workers together.
}

pub data Totals { ticks: TickCount, counts: Counts, traffic: Traffic }

pub type Simulation {
  setup: Setup,
  cluster: Cluster,
  network: Network,
  dice: random.Rng,
  merge: Merge,
  counts: Counts = Counts {},
}
  claim @network.carries_only(@cluster.sent)
  claim every method { identical(@cluster.model, old @cluster.model) }
  // The merge has been given each visit that a worker has released, and no other.
  claim every visit: Visit { @merge.has(visit) == @cluster.has_released(visit) }
  claim every worker in @cluster.workers { @merge.complete_before <= worker.settled }
  // What it has given out is settled, and is the model's history so far.
  claim @merge.complete_before <= @cluster.coordinator.settled
  claim is_history(@cluster.model, @merge.taken, @merge.complete_before)
  // Running ahead has taken no worker past the limit on its saved states.
  claim @cluster.limits == @setup.limits and @cluster.is_within(@setup.limits.max_states)
  claim every method { @setup == old @setup }

pub spec fn Simulation.runs(self, model: Model) -> Bool { identical(@cluster.model, model) }

// The visits of all the `event`s that it has told.
pub spec fn Simulation.told(self) -> [Visit] { @merge.taken }

pub spec fn events_in(happenings: [Happening]) -> [Visit] {
  happenings.flat_map(happening => if happening is :event(visit) { [visit] } else { [] })
}

pub fn Simulation.new(model: Model, setup: Setup) -> Simulation {
  proved require model.job_count() <= max_jobs
  claim result.runs(model) and result.told().is_empty() and result.setup == setup

  Simulation {
    setup,
    cluster: Cluster.new(model, setup.workers, setup.limits),
    network: Network.new(setup.faults, setup.workers, random.stream(setup.seed, 0)),
    dice: random.stream(setup.seed, 1),
    merge: Merge.new(),
  }
}

// Whether everything is settled, and every worker knows it.
pub fn Simulation.is_over(self) -> Bool {
  claim if result { is_history(@cluster.model, @told(), end_of_time) }
  claim if result {
    every worker in @cluster.workers { worker.timeline.done.is_empty() }
  }

  @merge.complete_before == end_of_time
}

pub fn Simulation.now(self) -> Tick { @network.now }

pub fn Simulation.totals(self) -> Totals {
  Totals { ticks: @network.now, counts: @counts, traffic: @network.traffic }
}

// Runs the next tick that isn't skipped.
pub fn Simulation.tick(edit self, model: Model) -> List<Happening> {
  proved require @runs(model)
  claim @told() == (old self).told() + events_in(result)

  var happenings = List<Happening>()
  @network.advance(@ticks_to_advance())
  while @network.next_landed() is some(packet) {
    Progress.step()
    news = @deliver(packet)
    if @record(news) is some(happening) { happenings.push(happening) }
  }

  visits = @take_settled()
  for at, visit in visits {
    invariant events_in(happenings) == visits[..at]

    happenings.push(:event(visit))
  }

  for worker in 0..@setup.workers {
    Progress.step()
    @work(worker, model)
  }

  if @ticks_since_poll() == 0 {
    for packet in @cluster.poll() { @network.send(packet) }
  }

  held = @cluster.workers.sum(worker => worker.timeline.done.size)
  @counts.most_states_held = max(@counts.most_states_held, held)
  happenings
}

// Wary workers need many more rounds, so the ticks between those mustn't cost time, and a stalled
// run skips straight to its next poll. Other runs don't skip any, since each tick's draws are part
// of what a seed gives.
fn Simulation.ticks_to_advance(self) -> TickCount {
  if @is_stalled() { @setup.period - @ticks_since_poll() } else { 1 }
}

fn Simulation.ticks_since_poll(self) -> TickCount { @network.now % @setup.period }

// Whether a worker is wary, and nothing can happen until the next poll.
fn Simulation.is_stalled(self) -> Bool {
  @network.is_empty()
    and @cluster.workers.all(worker => worker.is_waiting())
    and @cluster.workers.any(worker => worker.is_wary())
}

fn Simulation.deliver(edit self, packet: Packet) -> News {
  proved require @cluster.sent.has(packet)

  spec before = @cluster
  delivery = @cluster.deliver(packet)
  if delivery.reply is some(reply) { @network.send(reply) }
  if delivery.news is :released(_, _, steps) {
    for at, step in steps {
      invariant every visit: Visit {
        @merge.has(visit)
          == (before.has_released(visit) or any each in steps[..at] { each.visit == visit })
      }

      @merge.add(step.visit)
    }
  }

  delivery.news
}

// The next visits of the history: those before the time that every worker knows to be settled.
fn Simulation.take_settled(edit self) -> List<Visit> {
  claim @merge.taken == old @merge.taken + result

  visits = @merge.take_before(@cluster.released_before())
  proof released_are_history(@cluster, @merge.taken, @merge.complete_before)
  visits
}

fn Simulation.work(edit self, worker: Size, model: Model) {
  proved require @runs(model)

  for _ in 0..@dice.between(0, @setup.speed) {
    if not @cluster.run_next(worker, model) { break }
    Progress.step()
    @counts.events_run += 1
  }

  for packet in @cluster.due_letters(worker, @network.now, timeout: @network.round_trip()) {
    @network.send(packet)
  }
}

// Counts what a delivery did, and returns it if it's worth telling.
fn Simulation.record(edit self, news: News) -> Happening? {
  claim result is not some(:event(_))

  match news {
    :received(worker, message, :rollback(undone, cancellations_sent)) => {
      @counts.rollbacks += 1
      @counts.events_undone += undone
      :rollback(worker, message, undone, cancellations_sent)
    }
    :received(worker, message, :canceled_early) => :canceled_early(worker, message)
    :received(_, _, :repeat | :in_time) | :nothing => none
    :released(worker, before, steps) => {
      if steps.is_empty() { return none }
      @counts.states_released += steps.size
      :released(worker, before, steps.size)
    }
    :round_over(round, settled) => {
      @counts.rounds += 1
      :round_over(round, settled)
    }
  }
}

// Each event of a tick is settled, and is the next one of the history.
pub proof fn event_comes_next(
  run: Simulation,
  model: Model,
  earlier: [Visit],
  happenings: [Happening],
  at: Int,
  visit: Visit,
) {
  require run.runs(model), run.told() == earlier + events_in(happenings)
  require 0 <= at < happenings.size, happenings[at] is :event(told) and told == visit
  claim comes_next(model, earlier + events_in(happenings[..at]), visit)
  claim visit.arrival.time < run.cluster.coordinator.settled

  before = earlier + events_in(happenings[..at])
  prove events_in(happenings)
    == events_in(happenings[..at]) + [visit] + events_in(happenings[at + 1..])
  each_comes_next(model, run.told(), run.merge.complete_before, before.size)
}
