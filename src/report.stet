// The report on the queues. It's given the settled history a visit at a time, and forgets each
// visit once its job has left the station. Nothing here knows about workers.
part report_terms

import ./figures { Figures }
import ./history { covers_history, free_after }
import ./meter { Meter, last_leaving }
import ./model { Model, Time, Visit, end_of_time, max_time }
import ./progress { Progress }

pub type Warmup = Int where 0 <= it <= max_time
pub type SliceLength = Int where 1 <= it <= max_time

// Each station that a job came to or left, in the file's order, with its figures.
pub type Slice = List<Row>
pub data Row { station: Size, figures: Figures }

// The figures over the whole span.
pub data Summary { stations: List<Figures>, left: Size, bottleneck: Size }

data Departure { time: Time, station: Size }

fn comes_first(a: Departure, b: Departure) -> Bool { a.time < b.time }

pub type Report {
  pub readonly start: Time,
  pub readonly until: Time,
  pub readonly slice_length: SliceLength?,
  end: Time = 0,  // Where the span ends if there are no more visits.
  left: Size = 0,
  meters: List<Meter>,
  // A job has at most one. With a queue for each station, each would keep the room for its longest.
  departures: Heap<Departure> = Heap(),
  // The stations that a job has come to or left in the open slice. If there are none, none is open.
  slice_meters: Map<Size, Meter> = Map(),
  slice_start: Time,
  pub readonly visits: ProofOnly<List<Visit>> = proof_only([]),  // All that it has been given.
  pub readonly target: ProofOnly<Time> = proof_only(0),  // The last time given to `next_slice`.
  // Of all the slices that it has returned.
  pub readonly rows: ProofOnly<List<Row>> = proof_only([]),
}
  claim every method {
    @start == old @start and @until == old @until and @slice_length == old @slice_length
  }
  claim @end == span_end(@visits, @until) and @left == left_in(@visits, @start, @until)
  claim every station, meter in @meters {
    meter.visits == visits_to(@visits, station)
      and last_leaving(meter.visits) == free_after(@visits, station)
      and meter.so_far.from == @start
      and meter.so_far.to <= @target
      and meter.is_quiet_from(@end)
  }
  // The departures are those that the meters have yet to be told of, once each.
  claim is_heap(@departures.items(), comes_first)
  claim every departure in @departures.items() { is_awaited(@meters, departure) }
  claim every station, meter in @meters { has_departures(@departures.items(), station, meter) }
  claim every departure: Departure { @departures.items().count_of(departure) <= 1 }
  claim every departure in @departures.items() {
    min(departure.time, @until) <= @end
      and if @has_opened_a_slice() { departure.time > min(@slice_start, @until) }
  }
  // All that has happened since the slice started is in the slice.
  claim @start <= @slice_start and if @has_opened_a_slice() { @slice_start <= @target }
  claim every station, meter in @slice_meters {
    station < @meters.size and is_in_step(meter, @meters[station], @slice_start)
  }
  claim if @slice_length is not none {
    every station, meter in @meters {
      meter.is_quiet_from(if @slice_meters.has(station) { @slice_limit() } else { @slice_start })
    }
  }
  claim @slice_meters.is_empty() or (@slice_length is not none and @slice_start < @end)
  claim if @slice_length is some(length) { is_cut(@slice_start, @start, length) }
  // No job is lost or counted twice.
  claim every row in @rows { row.figures.to <= @slice_start }
  claim if @slice_length is not none {
    every station: Size {
      if station < @meters.size {
        open = @slice_meters.get(station)
        came_in_rows(@rows, station) + (open?.so_far.came else 0) == @meters[station].so_far.came
          and done_in_rows(@rows, station) + (open?.so_far.done else 0)
            == @meters[station].so_far.done
      }
    }
  }

pub fn Report.new(model: Model, warmup: Warmup, slice_length: SliceLength?) -> Report {
  claim result.start == warmup
    and result.until == model.until
    and result.slice_length == slice_length
  claim result.visits.is_empty() and result.rows.is_empty() and result.target == 0

  Report {
    start: warmup,
    until: model.until,
    slice_length,
    meters: List.filled(model.stations.size, Meter.new(from: warmup)),
    slice_start: warmup,
  }
}

// Call `next_slice` with the visit's time first, until it returns none.
pub fn Report.add(edit self, visit: Visit) {
  proved require @can_take(visit) and @has_reached(visit.arrival.time)
  claim @visits == old @visits + [visit] and @target == old @target and @rows == old @rows

  Progress.step()
  proof meters_are_told(self, visit.arrival.time)
  station = visit.arrival.station
  if @slice_around(visit.arrival.time) is some(from) {
    @slice_start = from
    @slice_meters.get_or_insert_by(station, () => @meters[station].restarted(from)).arrive(visit)
  }

  @meters[station].arrive(visit)
  @departures.push(Departure { time: visit.leaves, station }, comes_first)
  @visits = proof_only(@visits + [visit])
  @end = max(@end, min(visit.leaves, @until))
  if visit.next is none and @start < visit.leaves <= @until { @left += 1 }
}

// Moves on toward this time, which is that of the next visit, or `end_of_time` if there are no
// more. Stops at the end of a slice and returns it, since there may be millions between two visits.
pub fn Report.next_slice(edit self, time: Time) -> Slice? {
  proved require time >= @target
  claim @visits == old @visits and @target == time
  claim if result is some(slice) {
    @rows == old @rows + slice and every row in slice { @is_right_row(row, time) }
  } else {
    @rows == old @rows and @has_reached(time)
  }

  @target = proof_only(time)
  while @has_departure_by(time) {
    invariant @visits == old @visits and @target == time and @rows == old @rows

    Progress.step()
    @depart()
  }

  slice_end = try @slice_end()
  if slice_end > time { return none }
  to = min(slice_end, @end)
  proof meters_are_told(self, to)

  // Clearing the map would take as long as its largest slice did.
  meters = replace(edit @slice_meters, Map())
  @slice_start = slice_end
  slice = slice_of(meters, to)
  @rows = proof_only(@rows + slice)
  slice
}

fn slice_of(meters: Map<Size, Meter>, to: Time) -> Slice {
  proved require every _, meter in meters { meter.is_told_up_to(to) and meter.is_quiet_from(to) }
  claim every row in result { is_row_of(row, meters, to) }
  claim every station: Size {
    came_in_rows(result, station) == (meters.get(station)?.so_far.came else 0)
      and done_in_rows(result, station) == (meters.get(station)?.so_far.done else 0)
  }

  var slice = List<Row>()
  for station, meter in meters {
    invariant every row in slice { is_row_of(row, meters, to) }
    invariant every each: Size {
      listed = if _rest.has(each) { none } else { meters.get(each) }
      came_in_rows(slice, each) == (listed?.so_far.came else 0)
        and done_in_rows(slice, each) == (listed?.so_far.done else 0)
    }

    slice.push(Row { station, figures: meter.figures_to(to) })
  }

  slice.sort_by(row => row.station)
  slice
}

// Whether a job leaves by this time, within the span and any open slice.
fn Report.has_departure_by(self, time: Time) -> Bool {
  @departures.peek() is some(first) and first.time <= min(min(time, @until), @slice_end() else time)
}

fn Report.slice_end(self) -> Time? {
  if @slice_meters.is_empty() { return none }
  @slice_start + try @slice_length
}

fn Report.depart(edit self) {
  proved require @has_departure_by(@target)
  claim @visits == old @visits and @target == old @target and @rows == old @rows

  Departure { time, station } = @departures.peek() else panic("a job is due to leave")
  proof meters_are_told(self, time - 1)

  // A job that leaves at a slice's end is done in that slice.
  if @slice_around(time - 1) is some(from) {
    @slice_start = from
    @slice_meters.get_or_insert_by(station, () => @meters[station].restarted(from)).depart(time)
  }

  @meters[station].depart(time)
  @departures.pop(comes_first)
  prove @departures.items().count_of(Departure { time, station }) == 0
  prove every other in @departures.items() {
    if other.station == station { other.time > time }
  }
}

// The start of the slice that has this time, if there's such a slice.
fn Report.slice_around(self, time: Time) -> Time? {
  proved require @slice_start <= max(time, @start)
  claim (result is none) == (@slice_length is none or time < @start)
  claim if result is some(from) {
    @slice_start <= from <= time < from + (@slice_length else 0)
      and is_cut(from, @start, @slice_length else 0)
      and if time < @slice_limit() { from == @slice_start }
  }

  if time < @start { return none }
  time - (time - @slice_start) % try @slice_length
}

// Returns none if the span is empty.
pub fn Report.summary(self) -> Summary? {
  proved require @has_reached(end_of_time)
  claim @is_summed_up_by(result)

  if @end <= @start { return none }
  proof meters_are_told(self, @end)
  stations = @meters.map(meter => meter.figures_to(@end))
  Summary { bottleneck: bottleneck(stations), stations, left: @left }
}

// The stations share one span, so their mean queues compare as their totals do.
fn bottleneck(stations: [Figures]) -> Size {
  require not stations.is_empty()
  claim is_bottleneck(stations, result)

  var worst = 0
  for at, figures in stations {
    if (figures.busy, figures.total_queue) > (stations[worst].busy, stations[worst].total_queue) {
      worst = at
    }
  }

  worst
}
