// Drives a cluster over the simulated network, a tick at a time, and says what happens.
import random
import ./cluster { Cluster, News }
import ./mail { Tick }
import ./model { Model, Time, Visit }
import ./network { Faults, Network, Ticks, Traffic }
import ./timeline { Message, end_of_time }

pub type WorkerCount = Int where 1 <= it <= 10_000
pub type Speed = Int where 1 <= it <= 1_000_000

pub data Setup {
  workers: WorkerCount,
  speed: Speed,          // In each tick, a worker runs from none to this many events.
  window: Time? = none,  // How far past the settled time a worker may run.
  period: Ticks,         // How often the coordinator polls.
  faults: Faults,
  seed: Int,
}

pub type Happening =
  | event(Visit)  // It's settled. These come in the model's order.
  | rollback(worker: Size, cause: Message, undone: Size, cancellations_sent: Size)
  | canceled_early(worker: Size, Message)
  | round_over(round: Size, settled: Time)
  | released(worker: Size, before: Time, states: Size)

pub data Totals {
  ticks: Tick = 0,
  events_run: Size = 0,
  events_undone: Size = 0,
  rollbacks: Size = 0,
  rounds: Size = 0,
  states_released: Size = 0,
  most_states_held: Size = 0,  // By all the workers together.
  traffic: Traffic = Traffic {},
}

type Simulation {
  setup: Setup,
  cluster: Cluster,
  network: Network,
  dice: random.Rng,
  history: History = History {},
  totals: Totals = Totals {},
}
  claim @network.carries_only(@cluster.sent)
  claim every method { identical(@cluster.model, old @cluster.model) }

// Merges the workers' released visits into one history. It stands outside the network, like someone
// who reads each worker's log, and no node hears from it.
type History { waiting: Heap<Visit> = Heap(), complete_before: Time = 0 }

fn comes_first(a: Visit, b: Visit) -> Bool { a.arrival < b.arrival }

fn History.add(edit self, visit: Visit) { @waiting.push(visit, comes_first) }

// Takes the next visit, unless some worker could still release an earlier one.
fn History.next(edit self) -> Visit? {
  if (try @waiting.peek()).arrival.time >= @complete_before { return none }
  @waiting.pop(comes_first)
}

// Runs until everything is settled, and every worker knows it.
pub fn run(model: Model, setup: Setup, tell: fn(Tick, Happening)) -> Totals {
  var simulation = Simulation {
    setup,
    cluster: Cluster.new(model, setup.workers),
    network: Network.new(setup.faults, setup.workers, random.stream(setup.seed, 0)),
    dice: random.stream(setup.seed, 1),
  }

  while simulation.history.complete_before < end_of_time {
    for happening in simulation.tick(model) { tell(simulation.network.now, happening) }
  }

  Totals { ..simulation.totals, ticks: simulation.network.now, traffic: simulation.network.traffic }
}

fn Simulation.tick(edit self, model: Model) -> List<Happening> {
  proved require identical(model, @cluster.model)

  var happenings = List<Happening>()
  @network.tick()
  while @network.next_landed() is some(packet) {
    delivery = @cluster.deliver(packet)
    if delivery.reply is some(reply) { @network.send(reply) }
    if @record(delivery.news) is some(happening) { happenings.push(happening) }
  }

  @history.complete_before = @cluster.released_before()
  while @history.next() is some(visit) { happenings.push(:event(visit)) }

  for worker in 0..@setup.workers { @work(worker, model) }
  if @network.now % @setup.period == 0 {
    for packet in @cluster.poll() { @network.send(packet) }
  }

  held = @cluster.workers.sum(worker => worker.timeline.done.size)
  @totals.most_states_held = max(@totals.most_states_held, held)
  happenings
}

fn Simulation.work(edit self, worker: Size, model: Model) {
  proved require identical(model, @cluster.model)

  for _ in 0..@dice.between(0, @setup.speed) {
    if not @cluster.run_next(worker, model, @setup.window) { break }
    @totals.events_run += 1
  }

  for packet in @cluster.due_letters(worker, @network.now, timeout: @network.round_trip()) {
    @network.send(packet)
  }
}

// Counts what a delivery did, and returns it if it's worth telling.
fn Simulation.record(edit self, news: News) -> Happening? {
  match news {
    :received(worker, message, :rollback(undone, cancellations_sent)) => {
      @totals.rollbacks += 1
      @totals.events_undone += undone
      :rollback(worker, message, undone, cancellations_sent)
    }
    :received(worker, message, :canceled_early) => :canceled_early(worker, message)
    :received(_, _, :repeat | :in_time) | :nothing => none
    :released(worker, before, steps) => {
      if steps.is_empty() { return none }
      for step in steps { @history.add(step.visit) }
      @totals.states_released += steps.size
      :released(worker, before, steps.size)
    }
    :round_over(round, settled) => {
      @totals.rounds += 1
      :round_over(round, settled)
    }
  }
}
