// Small generated models, and a slow, obvious way to run them.
import random
import ./model { Arrival, Model, Visit }
import ./model_files { WrittenStation, model_of, parse, source_of, station_named }

pub type Small = Int where 1 <= it <= 8
pub type Few = Int where 0 <= it <= 3
type Until = Int where 0 <= it <= 40
type Routes = List<u8> where it.size <= 3
type StationSamples = List<StationSample> where it.size <= 6

// Service times are short, so that many arrivals tie.
pub data StationSample { jobs: Few, shortest: Few, spread: Few, next: Routes }

pub data Sample { until: Until, seed: Int, stations: StationSamples }

pub fn Sample.source(self) -> Text { source_of(@until, @written(other_routes: []), @seed) }

pub fn Sample.model(self) -> Model { parse(@source()) }

// The same stations, in a model with no end in sight, where each also has a way out. A last job
// comes by long after the others have left.
pub fn Sample.open_model(self) -> Model {
  others: List<WrittenStation> = [
    station_named("late", jobs: 1, service: 1_000_000_000, next: ["out"]),
    station_named("out"),
  ]
  model_of(1_000_000_000_000_000_000, @written(other_routes: ["out"]) + others, @seed)
}

// The same stations, each of which also sends jobs to one more, which passes them all on to the
// first. No job leaves, so a mistake can go round and round.
pub fn Sample.closed_model(self) -> Model {
  if @stations.is_empty() { return @model() }
  back = station_named("back", jobs: 1, next: ["s0"])
  model_of(40 + @until, @written(other_routes: ["back"]) + [back], @seed)
}

fn Sample.written(self, other_routes: List<Text>) -> List<WrittenStation> {
  List.filled_by(@stations.size, position => {
    StationSample { jobs, shortest, spread, next } = @stations[position]
    routes = next.map(route => "s{Int(route) % @stations.size}")
    station_named("s{position}", jobs, 1 + shortest, spread, routes + other_routes)
  })
}

// This repeats `Model.draw` on purpose, so that a slip there doesn't change both sides of a test.
fn plain_draw(model: Model, position: Size, served: Size) -> (Int, Size?) {
  station = model.stations[position]
  var dice = random.stream(position + 2_685_821_657_736_338_717 * (i128(model.seed) - 1), served)
  duration = station.service.min + dice.below(station.service.max - station.service.min + 1)
  if station.next.is_empty() { return (duration, none) }
  (duration, station.next[dice.below(station.next.size)])
}

// Steps a clock one unit at a time, with a real queue at each station. It shares none of the
// program's rules. It carries on past the model's end until the queues are empty, to learn when the
// last jobs leave.
pub fn plain_history(model: Model) -> List<Visit> {
  count = model.stations.size
  var queues = List.filled(count, List<Arrival>())
  var serving = List.filled_by(count, _ => List<Visit>())
  var served = List.filled(count, 0), history = List<Visit>(), arriving = List<Arrival>()
  for station in 0..count {
    for _ in 0..model.stations[station].jobs {
      arriving.push(Arrival { time: 0, job: arriving.size, station })
    }
  }

  var time = 0
  while time < model.until or queues.any(queue => not queue.is_empty()) {
    for edit at_server in serving {
      if at_server.first() is some(visit) and visit.leaves == time {
        if visit.next is some(station) {
          arriving.push(Arrival { time, job: visit.arrival.job, station })
        }

        at_server.clear()
      }
    }

    if time < model.until {
      for arrival in arriving.sorted_by(each => each.job) { queues[arrival.station].push(arrival) }
    }

    arriving.clear()
    for station in 0..count {
      if queues[station].is_empty() or not serving[station].is_empty() { continue }
      (duration, next) = plain_draw(model, station, served[station])
      served[station] += 1
      visit = Visit {
        arrival: queues[station].remove(0),
        starts: time,
        leaves: time + duration,
        next,
      }

      serving[station].push(visit)
      history.push(visit)
    }

    time += 1
  }

  history.sorted_by(visit => (visit.arrival.time, visit.arrival.job))
}
