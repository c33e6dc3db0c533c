// The terms that the claims about a report use. None of this runs.
part of report

pub spec fn visits_to(visits: [Visit], station: Int) -> [Visit] {
  visits.filter(visit => visit.arrival.station == station)
}

// Whether this visit can follow those that it has been given.
pub spec fn Report.can_take(self, visit: Visit) -> Bool {
  visit.arrival.time < @until
    and visit.starts == max(visit.arrival.time, free_after(@visits, visit.arrival.station))
    and visit.leaves > visit.starts
}

// It has returned every slice that ends by this time.
pub spec fn Report.has_reached(self, time: Int) -> Bool {
  @target == time
    and (every departure in @departures.items() { departure.time > min(time, @until) })
    and (@slice_meters.is_empty() or time < @slice_limit() <= end_of_time)
}

// The latest that a job leaves a station, or else `until` if that's sooner.
spec fn span_end(visits: [Visit], until: Int) -> Int {
  claim every visit in visits { min(visit.leaves, until) <= result }
  claim 0 <= result <= max(until, 0)

  last = visits.last() else return 0
  max(span_end(visits[..visits.size - 1], until), min(last.leaves, until))
}

spec fn left_in(visits: [Visit], from: Int, to: Int) -> Int {
  visits.count(visit => visit.next is none and from < visit.leaves <= to)
}

spec fn Report.slice_limit(self) -> Int { @slice_start + (@slice_length else 0) }

spec fn Report.has_opened_a_slice(self) -> Bool {
  @slice_start > @start or not @slice_meters.is_empty()
}

spec fn is_awaited(meters: [Meter], departure: Departure) -> Bool {
  departure.station < meters.size and meters[departure.station].awaits(departure.time)
}

spec fn has_departures(departures: [Departure], station: Int, meter: Meter) -> Bool {
  every visit in meter.visits {
    if visit.leaves > meter.so_far.to {
      any departure in departures {
        departure.station == station and departure.time == visit.leaves
      }
    }
  }
}

// A station's meter for a slice has been told all that its meter for the whole span has.
spec fn is_in_step(in_slice: Meter, whole: Meter, from: Int) -> Bool {
  in_slice.visits == whole.visits
    and in_slice.so_far.to == whole.so_far.to
    and in_slice.so_far.from == from
    and in_slice.so_far.came + in_slice.so_far.done > 0
}

// No station is busier, or as busy with a longer queue, or the same in both and earlier.
spec fn is_bottleneck(stations: [Figures], station: Int) -> Bool {
  0 <= station < stations.size and every at, other in stations {
    other.busy <= stations[station].busy
      and if other.busy == stations[station].busy {
        other.total_queue <= stations[station].total_queue
          and if other.total_queue == stations[station].total_queue { station <= at }
      }
  }
}

// Whether this is the summary of the visits that it has been given. An empty span has none.
pub spec fn Report.is_summed_up_by(self, measured: Summary?) -> Bool {
  end = span_end(@visits, @until)
  summary = measured else return end <= @start
  end > @start
    and summary.describes(@visits, @start, end)
    and if @slice_length is not none { summary.adds_up(@rows) }
}

spec fn Summary.describes(self, visits: [Visit], from: Int, to: Int) -> Bool {
  @left == left_in(visits, from, to)
    and is_bottleneck(@stations, @bottleneck)
    and every station, figures in @stations {
      figures.from == from and figures.to == to and figures.describe(visits_to(visits, station))
    }
}

// Each station's slices add up to its came and its done.
spec fn Summary.adds_up(self, rows: [Row]) -> Bool {
  every station, figures in @stations {
    came_in_rows(rows, station) == figures.came and done_in_rows(rows, station) == figures.done
  }
}

spec fn came_in_rows(rows: [Row], station: Int) -> Int {
  rows.sum(row => if row.station == station { row.figures.came } else { 0 })
}

spec fn done_in_rows(rows: [Row], station: Int) -> Int {
  rows.sum(row => if row.station == station { row.figures.done } else { 0 })
}

// Whether a slice starts at this time.
spec fn is_cut(time: Int, start: Int, length: Int) -> Bool {
  opaque

  length > 0 and time >= start and (time - start) % length == 0
}

// The row is of a slice that's over by this time, and has what the visits give for its station.
pub spec fn Report.is_right_row(self, row: Row, time: Int) -> Bool {
  figures = row.figures
  @slice_length is some(length)
    and is_cut(figures.from, @start, length)
    and figures.from + length <= time
    and figures.from < figures.to
    and figures.to == min(figures.from + length, span_end(@visits, @until))
    and figures.came + figures.done > 0
    and figures.describe(visits_to(@visits, row.station))
}

// The same, where the visits are known to be the model's history up to the row's end. Only the end
// of the whole history's span cuts a slice short.
pub spec fn Report.is_settled_row(self, row: Row, model: Model) -> Bool {
  @is_right_row(row, end_of_time)
    and covers_history(model, @visits, row.figures.to)
    and (row.figures.to == row.figures.from + (@slice_length else 0)
      or covers_history(model, @visits, end_of_time))
}

// It has been given the model's history up to this time, which is in the span or is the end of
// time.
pub spec fn Report.knows_up_to(self, time: Int, model: Model) -> Bool {
  covers_history(model, @visits, time)
    and (time == end_of_time or time <= span_end(@visits, @until))
}

spec fn is_row_of(row: Row, meters: Map<Size, Meter>, to: Int) -> Bool {
  figures = row.figures
  meters.get(row.station) is some(meter)
    and figures.describe(meter.visits)
    and figures.from == meter.so_far.from
    and figures.to == to
    and figures.came == meter.so_far.came
    and figures.done == meter.so_far.done
}

proof fn meters_are_told(report: Report, time: Int) {
  require if report.departures.items().first() is some(first) { first.time > time }
  claim every departure in report.departures.items() { departure.time > time }
  claim every meter in report.meters { meter.is_told_up_to(time) }
  claim every _, meter in report.slice_meters { meter.is_told_up_to(time) }
}
