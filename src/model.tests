import ./model_files { model_of, station_named }
import ./samples { Sample }

const two_stations = `
  {"until": 10, "stations": [
    {"name": "saw", "jobs": 2, "service": {"min": 3, "max": 3}, "next": ["paint"]},
    {"name": "paint", "jobs": 1, "service": {"min": 1, "max": 4}}]}
  `

test "a model is read just as it's written" (sample: Sample) {
  model = sample.model()
  expect model.until == sample.until and model.seed == sample.seed
  expect model.stations.size == sample.stations.size
  for position, written in sample.stations {
    station = model.stations[position]
    expect station.name == "s{position}" and station.jobs == written.jobs
    expect station.service.min == 1 + written.shortest
    expect station.service.max == 1 + written.shortest + written.spread
    expect station.next == written.next.map(route => Size(Int(route) % sample.stations.size))
  }
}

test "a model's seed is 1 unless it says otherwise" { expect Model.parse(two_stations).seed == 1 }

test "jobs are numbered in the order of their stations" {
  expect Model.parse(two_stations).first_arrivals() == [
    Arrival { time: 0, job: 0, station: 0 },
    Arrival { time: 0, job: 1, station: 0 },
    Arrival { time: 0, job: 2, station: 1 },
  ]
}

test "a job waits until the station is free" {
  model = Model.parse(two_stations)
  arrival = Arrival { time: 2, job: 1, station: 0 }
  expect model.visit(StationState { free_at: 1 }, arrival)
    == Visit { arrival, starts: 2, leaves: 5, next: 1 }
  expect model.visit(StationState { free_at: 6 }, arrival)
    == Visit { arrival, starts: 6, leaves: 9, next: 1 }
}

test "nothing arrives at the model's end or later" {
  model = Model.parse(two_stations)
  arrival = Arrival { time: 2, job: 1, station: 0 }
  expect model.next_arrival(Visit { arrival, starts: 6, leaves: 9, next: 1 })
    == Arrival { time: 9, job: 1, station: 1 }
  expect model.next_arrival(Visit { arrival, starts: 7, leaves: 10, next: 1 }) is none
  expect Model.parse(two_stations.replace("10", "0")).first_arrivals().is_empty()
}

test "every service time and every route is drawn" {
  model = Model.parse(two_stations.replace(`["paint"]`, `["paint", "saw"]`))
  var durations = Set<Int>(), routes = Set<Int>()
  for served in 0..100 {
    durations.add(model.draw(1, served).0)
    routes.add(model.draw(0, served).1 else panic("the saw has routes"))
    expect model.draw(1, served).1 is none
  }

  expect durations.keys().sorted() == [1, 2, 3, 4]
  expect routes.keys().sorted() == [0, 1]
}

// Two stations that differ only in name, and send twice as many jobs to the first as to the second.
fn twins(seed: Int) -> Model {
  stations = ["a", "b"].map(name => station_named(name, spread: 3, next: ["a", "a", "b"]))
  model_of(9, stations, seed)
}

test "no two seeds or stations share their draws, even a few jobs apart" {
  var runs = Set<List<(ServiceTime, Size?)>>()
  seeds = [Int.min_value(), -1, 0, 1, 2, 1 << 32, Int.max_value()]
  for seed in seeds {
    model = twins(seed)
    for station in 0..2 {
      for first in 0..3 {
        runs.add(List.filled_by(20, at => model.draw(station, first + at)))
      }
    }
  }

  expect runs.size == seeds.size * 2 * 3
}

test "service times are even, routes are as likely as they're listed, and neither sways the other" {
  model = twins(7)
  var counts = Map<(Int, Size?), Int>()
  for served in 0..12_000 {
    (duration, next) = model.draw(0, served)
    counts.increment((duration, next))
  }

  // Each range is about four standard deviations either way.
  expect counts.size == 8
  for duration in 1..=4 {
    expect 1840 < counts[(duration, 0)] < 2160
    expect 880 < counts[(duration, 1)] < 1120
  }
}

fn refusal(part: Str, replacement: Str) -> Text {
  _ = Model.parse(two_stations.replace(part, replacement)) catch e { return "{e}" }
  "accepted"
}

test "a faulty model is refused, with the reason" {
  expect refusal(`"saw"`, `"paint"`) == "two stations are named paint"
  expect refusal(`["paint"]`, `["drill"]`) == "no station is named drill"
  expect refusal(`"saw"`, `"band saw"`).contains("must be one word")
  expect refusal(`"min": 1`, `"min": 0`).contains("must be 1 to 1000000000")
  expect refusal(`"min": 1`, `"min": 5`).contains("has a min above its max")
  expect refusal(`"jobs": 2`, `"job": 2`).contains("job isn't allowed here")
  expect refusal("10", "-1").contains("until")
  expect refusal("10", "1000000000000000001").contains("until")
}

test "names and numbers are accepted up to their limits, and no further" {
  expect refusal(`"saw"`, `"Band-saw_2"`) == "accepted"
  expect refusal(`"saw"`, each(`""`, `"säge"`, `"a,b"`, `"a\nb"`)).contains("must be one word")
  expect refusal(`"jobs": 2`, `"jobs": 0`) == "accepted"
  expect refusal(`"jobs": 2`, `"jobs": -1`).contains("must be at least 0")
  expect refusal(`"max": 4`, `"max": 1000000001`).contains("must be 1 to 1000000000")
}
