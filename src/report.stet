// The report on the queues. It's given the settled history a visit at a time, and forgets each
// visit once its job has left the station. Nothing here knows about workers.
import ./meter { Figures, Meter }
import ./model { Model, Time, Visit }

// The figures over the whole span.
pub data Summary { stations: List<Figures>, left: Size, bottleneck: Size }

data Departure { time: Time, station: Size }

fn comes_first(a: Departure, b: Departure) -> Bool { a.time < b.time }

pub type Report {
  start: Time,
  until: Time,
  end: Time = 0,  // Where the span ends if there are no more visits.
  left: Size = 0,
  meters: List<Meter>,
  // A job has at most one. With a queue for each station, each would keep the room for its longest.
  departures: Heap<Departure> = Heap(),
}

pub fn Report.new(model: Model, warmup: Time) -> Report {
  Report {
    start: warmup,
    until: model.until,
    meters: List.filled(model.stations.size, Meter.new(from: warmup)),
  }
}

pub fn Report.add(edit self, visit: Visit) {
  @advance(visit.arrival.time)
  station = visit.arrival.station
  @meters[station].arrive(visit)
  @departures.push(Departure { time: visit.leaves, station }, comes_first)
  @end = max(@end, min(visit.leaves, @until))
  if visit.next is none and @start < visit.leaves <= @until { @left += 1 }
}

fn Report.advance(edit self, time: Time) {
  while @departures.peek() is some(departure) and departure.time <= time {
    @meters[departure.station].depart(departure.time)
    @departures.pop(comes_first)
  }
}

// Returns none if the span is empty.
pub fn Report.summary(edit self) -> Summary? {
  if @end <= @start { return none }
  @advance(@end)
  stations = @meters.map(meter => meter.figures_to(@end))
  Summary { bottleneck: bottleneck(stations), stations, left: @left }
}

// The stations share one span, so their mean queues compare as their totals do.
fn bottleneck(stations: [Figures]) -> Size {
  var worst = 0
  for at, figures in stations {
    if (figures.busy, figures.total_queue) > (stations[worst].busy, stations[worst].total_queue) {
      worst = at
    }
  }

  worst
}
