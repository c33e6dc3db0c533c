// The report on the queues. It's given the settled history a visit at a time, and forgets each
// visit once its job has left the station. Nothing here knows about workers.
import ./figures { Figures }
import ./meter { Meter }
import ./model { Model, Time, Visit }

const max_time = 1_000_000_000_000_000_000

pub type Warmup = Int where 0 <= it <= max_time
pub type SliceLength = Int where 1 <= it <= max_time

// Each station that a job came to or left, in the file's order, with its figures.
pub type Slice = List<(Size, Figures)>

// The figures over the whole span.
pub data Summary { stations: List<Figures>, left: Size, bottleneck: Size }

data Departure { time: Time, station: Size }

fn comes_first(a: Departure, b: Departure) -> Bool { a.time < b.time }

pub type Report {
  start: Time,
  until: Time,
  slice_length: SliceLength?,
  end: Time = 0,  // Where the span ends if there are no more visits.
  left: Size = 0,
  pub readonly visit_count: Size = 0,
  meters: List<Meter>,
  // A job has at most one. With a queue for each station, each would keep the room for its longest.
  departures: Heap<Departure> = Heap(),
  // The stations that a job has come to or left in the open slice. If there are none, none is open.
  slice_meters: Map<Size, Meter> = Map(),
  slice_start: Time = 0,
}

pub fn Report.new(model: Model, warmup: Warmup, slice_length: SliceLength?) -> Report {
  Report {
    start: warmup,
    until: model.until,
    slice_length,
    meters: List.filled(model.stations.size, Meter.new(from: warmup)),
  }
}

// Call `next_slice` with the visit's time first, until it returns none.
pub fn Report.add(edit self, visit: Visit) {
  station = visit.arrival.station
  @join_slice(station, visit.arrival.time)
  @meters[station].arrive(visit)
  if edit @slice_meters.get(station) is some(meter) { meter.arrive(visit) }
  @departures.push(Departure { time: visit.leaves, station }, comes_first)
  @visit_count += 1
  @end = max(@end, min(visit.leaves, @until))
  if visit.next is none and @start < visit.leaves <= @until { @left += 1 }
}

// Moves on toward this time, which is that of the next visit, or `end_of_time` if there are no
// more. Stops at the end of a slice and returns it, since there may be millions between two visits.
pub fn Report.next_slice(edit self, time: Time) -> Slice? {
  while @departures.peek() is some(departure)
      and departure.time <= min(min(time, @end), @slice_end() else time) {
    @depart()
  }

  slice_end = try @slice_end()
  if slice_end > time { return none }
  to = min(slice_end, @end)

  // Clearing the map would take as long as its largest slice did.
  meters = replace(edit @slice_meters, Map())
  meters.map((station, meter) => (station, meter.figures_to(to))).sorted_by(row => row.0)
}

fn Report.slice_end(self) -> Time? {
  if @slice_meters.is_empty() { return none }
  @slice_start + try @slice_length
}

fn Report.depart(edit self) {
  Departure { time, station } = @departures.pop(comes_first) else panic("a job is due to leave")

  // A job that leaves at a slice's end is done in that slice.
  @join_slice(station, time - 1)
  @meters[station].depart(time)
  if edit @slice_meters.get(station) is some(meter) { meter.depart(time) }
}

// Gives the station a meter in the slice that has this time, if there's such a slice.
fn Report.join_slice(edit self, station: Size, time: Time) {
  length = @slice_length else return
  if time < @start or @slice_meters.has(station) { return }
  @slice_start = time - (time - @start) % length
  @slice_meters[station] = @meters[station].restarted(from: @slice_start)
}

// Returns none if the span is empty. Call `next_slice` with `end_of_time` first, until that does.
pub fn Report.summary(self) -> Summary? {
  if @end <= @start { return none }
  stations = @meters.map(meter => meter.figures_to(@end))
  Summary { bottleneck: bottleneck(stations), stations, left: @left }
}

// The stations share one span, so their mean queues compare as their totals do.
fn bottleneck(stations: [Figures]) -> Size {
  var worst = 0
  for at, figures in stations {
    if (figures.busy, figures.total_queue) > (stations[worst].busy, stations[worst].total_queue) {
      worst = at
    }
  }

  worst
}
