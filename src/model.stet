// The queueing model: jobs move between stations, each of which serves one job at a time, in the
// order that they came. Nothing here knows about workers.
import json { Json }
import random

// The model's own time. The network has another clock, which counts ticks.
pub type Time = Int where it >= 0

// With numbers this small, no run has enough jobs for a queue to overflow a Time.
const max_service = 1_000_000_000
pub const max_time = 1_000_000_000_000_000_000  // The limit on `until`, a warm-up and a slice.

// Later than any event, since those all come before their model's `until`.
pub const end_of_time: Time = Int.max_value()

type Until = Int where 0 <= it <= max_time
type JobCount = Int where it >= 0  // Each kind of run has its own limit, on all stations together.
type ServiceTime = Int where 1 <= it <= max_service

pub data Service { min: ServiceTime, max: ServiceTime } where min <= max, "has a min above its max"

// A name is printed in the history, where it has to read as one word.
type Name = Text where is_name(it), "must be one word of ASCII letters, digits, - or _"

fn is_name(text: Str) -> Bool {
  not text.is_empty() and text.bytes.all(c => c.is_letter() or c.is_digit() or c is '-' | '_')
}

data StationEntry { name: Name, service: Service, jobs: JobCount = 0, next: List<Name> = [] }
data ModelFile is Json { until: Until, seed: Int = 1, stations: List<StationEntry> }

pub data Station {
  name: Text,
  service: Service,
  jobs: JobCount,    // The number that are waiting here at time 0.
  next: List<Size>,  // Each job goes on to one of these stations, or leaves if there are none.
}

pub type Model {
  pub readonly until: Time,  // Nothing happens at this time or later.
  pub readonly seed: Int,
  pub readonly stations: List<Station>,
}

pub type ModelError = repeated_name(Text) | unknown_name(Text)

pub ModelError is Shown {
  fn text(self) -> Text {
    match self {
      :repeated_name(name) => "two stations are named {name}"
      :unknown_name(name) => "no station is named {name}"
    }
  }
}

pub fn Model.parse(source: [u8]) -> Model {
  file = json.decode_strict<ModelFile>(source)
  var positions = Map<Text, Size>()
  for position, entry in file.stations {
    if positions.has(entry.name) { fail ModelError.repeated_name(entry.name) }
    positions[entry.name] = position
  }

  stations = file.stations.map(entry => Station {
    name: entry.name,
    service: entry.service,
    jobs: entry.jobs,
    next: entry.next.map(name => positions.get(name) else fail ModelError.unknown_name(name)),
  })

  Model { until: file.until, seed: file.seed, stations }
}

// How many jobs the stations start with in all.
pub fn Model.job_count(self) -> i128 { @stations.sum(station => i128(station.jobs)) }

// A job reaches a station. Arrivals happen in the order of these fields, so the lower job wins a
// tie.
pub data Arrival is Ordered { time: Time, job: Size, station: Size }

// All that a station remembers, and so all that has to be saved to undo an arrival there.
pub data StationState { free_at: Time = 0, served: Size = 0 }

// What came of an arrival: an entry in the history.
pub data Visit { arrival: Arrival, starts: Time, leaves: Time, next: Size? }

// Whether this is one of the arrivals at time 0. Jobs are numbered in the order of their stations.
pub spec fn Model.begins_with(self, arrival: Arrival) -> Bool {
  opaque

  claim if result { arrival.time == 0 }

  arrival.time == 0
    and @until > 0
    and arrival.station < @stations.size
    and 0 <= arrival.job - @jobs_before(arrival.station) < @stations[arrival.station].jobs
}

spec fn Model.jobs_before(self, position: Int) -> Int {
  require 0 <= position <= @stations.size

  @stations[..position].sum(station => station.jobs)
}

// Whether a station makes this visit, when it has served so many jobs and is free from that time.
pub spec fn Model.serves(self, visit: Visit, served: Int, free_at: Int) -> Bool {
  opaque

  claim if result {
    visit.leaves > visit.starts >= max(visit.arrival.time, free_at)
  }

  visit.starts == max(visit.arrival.time, free_at)
    and visit.leaves > visit.starts
    and Size.of(served) is some(count)
    and visit.leaves == visit.starts + @draw(visit.arrival.station, count).0
    and visit.next == @draw(visit.arrival.station, count).1
}

// Whether the job of this visit goes on to this arrival.
pub spec fn Model.leads_to(self, visit: Visit, arrival: Arrival) -> Bool {
  arrival.job == visit.arrival.job
    and visit.next == arrival.station
    and arrival.time == visit.leaves
    and arrival.time < @until
}

pub proof fn job_begins_once(model: Model, a: Arrival, b: Arrival) {
  require model.begins_with(a), model.begins_with(b), a.job == b.job
  claim a == b
}

// The arrivals at time 0.
pub fn Model.first_arrivals(self) -> List<Arrival> {
  claim every job, arrival in result { arrival.job == job and @begins_with(arrival) }
  claim every arrival: Arrival {
    if @begins_with(arrival) { result.get(arrival.job) == arrival }
  }

  var arrivals = List<Arrival>()
  if @until == 0 { return arrivals }
  for position, station in @stations {
    invariant arrivals.size == @jobs_before(position)
    invariant every job, arrival in arrivals { arrival.job == job and @begins_with(arrival) }
    invariant every arrival: Arrival {
      if @begins_with(arrival) and arrival.station < position {
        arrivals.get(arrival.job) == arrival
      }
    }

    for count in 0..station.jobs {
      invariant arrivals.size == @jobs_before(position) + count

      arrivals.push(Arrival { time: 0, job: arrivals.size, station: position })
    }
  }

  arrivals
}

// A generator uses only the low 64 bits of its seed, so the model's seed and a station's position
// have to share those. This is odd, so that no two seeds start a station alike, and large, so that
// nearby seeds don't give one station the draws of another.
const seed_spacing = 0x2545_F491_4F6C_DD1D

// The service time and the next station of the job that a station serves after `served` others.
// They depend on nothing else, so an arrival that's undone and run again draws the same ones.
pub fn Model.draw(self, position: Size, served: Size) -> (ServiceTime, Size?) {
  claim position < @stations.size
  claim @stations[position].service.min <= result.0 <= @stations[position].service.max
  claim if result.1 is some(next) {
    @stations[position].next.has(next)
  } else {
    @stations[position].next.is_empty()
  }

  station = @stations[position]
  var dice = random.stream((i128(@seed) - 1) * seed_spacing + position, served)
  duration = dice.between(station.service.min, station.service.max)
  (duration, dice.choice(station.next))
}

// No later arrival can overtake this one, so its whole visit is known as soon as it comes.
pub fn Model.visit(self, state: StationState, arrival: Arrival) -> Visit {
  // A station serves one job at a time, and a job never leaves as soon as it comes.
  claim result.arrival == arrival
  claim result.starts >= arrival.time and result.starts >= state.free_at
  claim result.leaves > result.starts
  claim @serves(result, state.served, state.free_at)

  (duration, next) = @draw(arrival.station, state.served)
  starts = max(arrival.time, state.free_at)
  Visit { arrival, starts, leaves: starts + duration, next }
}

pub fn StationState.after(self, visit: Visit) -> StationState {
  StationState { free_at: visit.leaves, served: @served + 1 }
}

// The job's next arrival, unless it leaves the model or time runs out first.
pub fn Model.next_arrival(self, visit: Visit) -> Arrival? {
  claim every arrival: Arrival { (result == arrival) == @leads_to(visit, arrival) }

  if visit.leaves >= @until { return none }
  Arrival { time: visit.leaves, job: visit.arrival.job, station: try visit.next }
}
