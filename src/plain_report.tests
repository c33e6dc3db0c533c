// A slow, obvious way to work out the report from a whole history. It follows the words of the
// rules, and shares no code with the program.
import ./meter { Figures }
import ./model { Time, Visit }

// `visits` are those of one station.
pub fn plain_figures(visits: [Visit], from: Time, to: Time) -> Figures {
  came = visits.filter(visit => from <= visit.arrival.time < to)
  waits = came.map(visit => visit.starts - visit.arrival.time)
  var queues = List<Int>(), busy = 0
  for time in from..to {
    queues.push(visits.count(visit => visit.arrival.time <= time < visit.starts))
    if visits.any(visit => visit.starts <= time < visit.leaves) { busy += 1 }
  }

  Figures {
    from,
    to,
    came: came.size,
    done: visits.count(visit => from < visit.leaves <= to),
    holds: visits.count(visit => visit.arrival.time < to < visit.leaves),
    busy,
    total_wait: waits.sum(),
    longest_wait: waits.max() else 0,
    total_queue: queues.sum(),
    longest_queue: queues.max() else 0,
  }
}
