// Writes model files for the tests, and has the models that several of them share.
import json { Json }
import ./model { Model }

// These repeat the format on purpose, so that a slip in the program's reader isn't made here too.
pub data WrittenService { min: Int, max: Int }
pub data WrittenStation { name: Text, jobs: Int, service: WrittenService, next: List<Text> }
data WrittenModel is Json { until: Int, seed: Int, stations: List<WrittenStation> }

// Its service times are from `service` to `service + spread`.
pub fn station_named(
  name: Str,
  jobs: Int = 0,
  service: Int = 1,
  spread: Int = 0,
  next: List<Text> = [],
) -> WrittenStation {
  WrittenStation {
    name,
    jobs,
    service: WrittenService { min: service, max: service + spread },
    next,
  }
}

pub fn source_of(until: Int, stations: List<WrittenStation>, seed: Int = 1) -> Text {
  json.encode(WrittenModel { until, seed, stations })
}

pub fn model_of(until: Int, stations: List<WrittenStation>, seed: Int = 1) -> Model {
  parse(source_of(until, stations, seed))
}

pub fn parse(source: [u8]) -> Model {
  Model.parse(source) catch e { panic("bad model: {e}") }
}

pub fn workshop() -> Model { parse(workshop_source) }

pub const workshop_source: [u8] = embed "../examples/workshop.json"

// One job goes round one station, so there's one event at each time.
pub fn press_source(until: Int) -> Text {
  source_of(until, [station_named("press", jobs: 1, next: ["press"])])
}

// Two stations pass two jobs back and forth, so fast workers make many mistakes.
pub fn ping_pong_source(until: Int) -> Text {
  source_of(until, [
    station_named("a", jobs: 1, next: ["b"]),
    station_named("b", jobs: 1, next: ["a"]),
  ])
}

// A model with a station for each of these numbers of jobs.
pub fn starting_with(jobs: [Int], until: Int) -> Text {
  source_of(until, List.filled_by(jobs.size, at => station_named("s{at}", jobs[at])))
}
