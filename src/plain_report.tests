// A slow, obvious way to work out the report from a whole history. It follows the words of the
// rules, and shares no code with the program.
import ./figures { Figures }
import ./model { Model, Time, Visit }
import ./report { Row, Slice, Summary }

// `visits` are those of one station.
pub fn plain_figures(visits: [Visit], from: Time, to: Time) -> Figures {
  came = visits.filter(visit => from <= visit.arrival.time < to)
  waits = came.map(visit => visit.starts - visit.arrival.time)
  var queues = List<Int>(), busy = 0
  for time in from..to {
    queues.push(visits.count(visit => visit.arrival.time <= time < visit.starts))
    if visits.any(visit => visit.starts <= time < visit.leaves) { busy += 1 }
  }

  Figures {
    from,
    to,
    came: came.size,
    done: visits.count(visit => from < visit.leaves <= to),
    holds: visits.count(visit => visit.arrival.time < to < visit.leaves),
    busy,
    total_wait: waits.sum(),
    longest_wait: waits.max() else 0,
    total_queue: queues.sum(),
    longest_queue: queues.max() else 0,
  }
}

pub fn visits_at(history: [Visit], station: Int) -> List<Visit> {
  history.filter(visit => visit.arrival.station == station)
}

fn plain_end(model: Model, history: [Visit]) -> Time {
  exits = history.filter(visit => visit.next is none).map(visit => visit.leaves)
  if exits.size < model.stations.sum(station => station.jobs) { return model.until }
  min(model.until, exits.max() else 0)
}

pub fn plain_summary(model: Model, history: [Visit], start: Time) -> Summary? {
  end = plain_end(model, history)
  if history.is_empty() or start >= end { return none }
  count = model.stations.size
  stations =
    List.filled_by(count, station => plain_figures(visits_at(history, station), start, end))
  ranking =
    List.filled_by(count, at => (-stations[at].busy, -stations[at].total_queue, at)).sorted()
  Summary {
    stations,
    left: history.count(visit => start < visit.leaves <= end and visit.next is none),
    bottleneck: ranking[0].2,
  }
}

pub fn plain_slices(model: Model, history: [Visit], start: Time, length: Int) -> List<Slice> {
  end = plain_end(model, history)
  var slices = List<Slice>(), from = start
  while from < end {
    var slice: Slice = []
    for station in 0..model.stations.size {
      figures = plain_figures(visits_at(history, station), from, min(from + length, end))
      if figures.came != 0 or figures.done != 0 { slice.push(Row { station, figures }) }
    }

    if not slice.is_empty() { slices.push(slice) }
    from += length
  }

  slices
}
