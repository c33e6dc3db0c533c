import system { FakeStdout, Stdout }
import ./model_files {
  WrittenStation, model_of, parse, ping_pong_source, station_named, workshop, workshop_source,
}
import ./network { Percent, perfect }
import ./samples { Sample, Small, plain_history }
import ./throttle { StateLimit }

with Stdout = FakeStdout.new()

fn run(model: Model, setup: Setup, tell: fn(Happening)) -> Totals {
  var simulation = Simulation.new(model, setup)
  while not simulation.is_over() {
    for happening in simulation.tick(model) { tell(happening) }
  }

  simulation.totals()
}

// Checks the rules from just what a run tells.
fn check(model: Model, setup: Setup) -> Totals {
  var history = List<Visit>(), settled = 0, released = 0
  totals = run(model, setup, happening => match happening {
    :event(visit) => {
      expect visit.arrival.time < settled
      history.push(visit)
    }
    :rollback(_, message, _, _) | :canceled_early(_, message) => {
      expect message.event.time() >= settled
    }
    :round_over(_, time) => {
      expect time >= settled
      settled = time
    }
    :released(_, before, states) => {
      expect before <= settled
      released += states
    }
  })

  expect history == plain_history(model)
  expect released == history.size and totals.counts.states_released == released
  expect totals.counts.events_run - totals.counts.events_undone == history.size
  totals
}

type ModestLoss = Int where 0 <= it <= 70

// These are small so that a run is quick. The test after this one has the extremes.
data SmallSetup {
  workers: Small,
  speed: Small,
  window: Small?,
  max_states: Small?,
  period: Small,
  loss: ModestLoss,
  repeats: Percent,
  delay: Small,
  outage: Small?,
  seed: Int,
}

fn SmallSetup.setup(self) -> Setup {
  SmallSetup { workers, speed, window, max_states, period, loss, repeats, delay, outage, seed } =
    self
  faults = Faults { loss, repeats, delay, outage: outage.map(length => TickSetting(length)) }
  limits = Limits {
    window: window.map(limit => Time(limit)),
    max_states: max_states.map(most => StateLimit(most)),
  }

  Setup { workers, speed, limits, period, faults, seed }
}

test "the settled history is that of one worker" (sample: Sample, small: SmallSetup) {
  _ = check(sample.model(), small.setup())
}

const rough = Faults { loss: 20, repeats: 20, delay: 8, outage: 30 }
const usual = Setup { workers: 3, speed: 4, period: 10, faults: rough, seed: 1 }

test "a run ends at the extremes too" {
  setup = each(
    Setup { ..usual, faults: Faults { ..rough, loss: 99, delay: 1 }, period: 1 },
    Setup { ..usual, faults: Faults { ..rough, delay: 1000, repeats: 100 } },
    Setup { ..usual, faults: Faults { ..rough, outage: 5000 } },
    Setup { ..usual, faults: Faults { ..rough, outage: 1, delay: 1 }, period: 2, workers: 1 },
    Setup { ..usual, workers: 200 },
    Setup { ..usual, limits: Limits { window: 0 } },
    Setup { ..usual, limits: Limits { max_states: 1 }, speed: 1_000_000 },
    Setup { ..usual, speed: 1_000_000, period: 10_000 },
  )
  _ = check(workshop(), setup)
}

test "several workers do roll back, and one alone never does" {
  expect check(workshop(), usual).counts.rollbacks > 0
  expect check(workshop(), Setup { ..usual, workers: 1 }).counts.rollbacks == 0
}

test "no speed carries a worker past its limit, which is its own" (small: SmallSetup, most: Small) {
  model = parse(`
    {"until": 100, "stations": [
      {"name": "quick", "jobs": 1, "service": {"min": 1, "max": 1}, "next": ["quick"]},
      {"name": "slow", "jobs": 1, "service": {"min": 2, "max": 2}, "next": ["slow"]}]}
    `)
  setup = Setup {
    ..small.setup(),
    workers: 2,
    speed: 1_000_000,
    limits: Limits { max_states: most },
  }

  expect check(model, setup).counts.most_states_held == 2 * most
}

test "the seed decides both the faults and the workers' pace" {
  // With no jobs, only the faults can differ. With no faults, only the pace can.
  (model, faults) = each(
    (parse(`{"until": 5, "stations": []}`), Faults { ..rough, loss: 80 }),
    (workshop(), perfect),
  )
  expect check(model, Setup { ..usual, faults, seed: 1 })
    != check(model, Setup { ..usual, faults, seed: 2 })
}

test "the largest numbers that a model may have don't overflow" {
  seed = each(Int.min_value(), Int.max_value())
  stations: List<WrittenStation> = [
    station_named("a", jobs: 20, service: 1_000_000_000, next: ["b"]),
    station_named("b", service: 1_000_000_000),
  ]
  model = model_of(1_000_000_000_000_000_000, stations, seed)
  setup = Setup { ..usual, seed, limits: Limits { window: Int.max_value() } }
  var last_leaves = 0
  _ = run(model, setup, happening => {
    if happening is :event(visit) { last_leaves = visit.leaves }
  })

  expect last_leaves == 21_000_000_000
}

test "a run ends soon after its last job has left, however late the model's end is" {
  model = parse(workshop_source.replace(`"until": 20`, `"until": 1000000000000000000`))
  setup = each(
    Setup { ..usual, speed: 100 },
    Setup { ..usual, speed: 100, limits: Limits { window: 100 } },
  )
  var events = 0
  _ = run(model, setup, happening => match happening {
    :event(_) => events += 1
    // The last job leaves before time 100.
    :round_over(_, time) => expect time < 10_000 or time == end_of_time
    else => {}
  })

  expect events == 55
}

// The settled time only stops at an event or at a mistake. So if it keeps creeping on while no
// event is settled, the run is feeding on its own mistakes, and will take as long as the gap is
// wide.
test "a stretch of time with no events is soon crossed" (sample: Sample, small: SmallSetup) {
  // Mistakes are commonest where workers are fast, and nothing holds them back. A limit on states
  // makes them rarer, but then a worker takes longer to turn wary.
  setup = Setup {
    ..small.setup(),
    workers: small.workers + 2,
    speed: 4 * small.speed,
    limits: Limits { max_states: each(none, small.setup().limits.max_states) },
  }

  var settled = 0, moves_since_event = 0
  _ = run(sample.open_model(), setup, happening => match happening {
    :event(_) => moves_since_event = 0
    :round_over(_, time) => {
      if time > settled { moves_since_event += 1 }
      settled = time
      expect moves_since_event < 300
    }
    else => {}
  })
}

type Harshness = loss | delay | speed | outage

// The setup with nothing to hold a worker back, and with workers that far outrun the network.
fn SmallSetup.harsh(self, harshness: Harshness) -> Setup {
  setup = Setup { ..@setup(), workers: @workers + 1, limits: Limits {} }
  match harshness {
    :loss => Setup { ..setup, faults: Faults { ..setup.faults, loss: 90 } }
    :delay => Setup { ..setup, faults: Faults { ..setup.faults, delay: 50 * @delay } }
    :speed => Setup { ..setup, speed: 1000 * @speed }
    :outage => Setup { ..setup, faults: Faults { ..setup.faults, outage: 1000 } }
  }
}

// A run's time goes on its mistakes, so they have to stay in proportion to its history.
test "however bad the network is, a run undoes only a few events for each that it settles" (
  sample: Sample,
  small: SmallSetup,
  harshness: Harshness,
) {
  model = sample.closed_model()
  setup = small.harsh(harshness)
  most = 10 * plain_history(model).size + 300 * min(setup.workers, model.stations.size)
  var undone = 0
  _ = run(model, setup, happening => {
    if happening is :rollback(_, _, events, _) { undone += events }
    expect undone <= most
  })
}

test "a run skips only ticks in which nothing could happen, and no poll" (small: SmallSetup) {
  model = parse(ping_pong_source(until: 200))
  setup = Setup { ..small.harsh(:speed), period: 100 * small.period }
  var simulation = Simulation.new(model, setup)
  while not simulation.is_over() {
    before = simulation.totals()
    happenings = simulation.tick(model)
    expect simulation.now() <= (before.ticks + 1).round_up(setup.period)
    if simulation.now() > before.ticks + 1 {
      after = simulation.totals()
      expect happenings.is_empty() and after.counts.events_run == before.counts.events_run
      expect after.traffic.sent - before.traffic.sent <= setup.workers  // Just the polls.
    }
  }
}

// A worker may be cut off from one of those that it sends to, while it still hears from the rest.
test "outages cost only a few packets for each job and each tick" (
  small: SmallSetup,
  length: Small,
) {
  model = parse(`
    {"until": 9999, "stations": [
      {"name": "a", "jobs": 3000, "service": {"min": 1, "max": 1}, "next": ["b", "c"]},
      {"name": "b", "service": {"min": 1, "max": 1}},
      {"name": "c", "service": {"min": 1, "max": 1}}]}
    `)
  faults = Faults { loss: small.loss / 4, repeats: small.repeats, delay: 5, outage: 200 * length }
  setup = Setup {
    ..usual,
    workers: 1 + small.workers / 2,
    speed: small.speed,
    faults,
    seed: small.seed,
  }

  totals = run(model, setup, _ => {})
  expect totals.counts.events_run - totals.counts.events_undone == 6000
  expect totals.traffic.sent <= 10 * 3000 + 8 * totals.ticks
}
