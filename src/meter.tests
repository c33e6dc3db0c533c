import ./model { Arrival }
import ./plain_report { plain_figures, visits_at }
import ./samples { Sample, plain_history }

fn measure(visits: [Visit], from: Time, to: Time) -> Figures {
  var meter = Meter.new(from)
  for time in 0..=to {
    if visits.any(visit => visit.leaves == time) { meter.depart(time) }
    for visit in visits {
      if visit.arrival.time == time and time < to { meter.arrive(visit) }
    }
  }

  meter.figures_to(to)
}

type Short = Int where 0 <= it <= 20

test "the figures are those that the visits give" (sample: Sample, from: Short, length: Short) {
  history = plain_history(sample.model())
  to = from + 1 + length
  for station in 0..sample.stations.size {
    visits = visits_at(history, station)
    expect measure(visits, from, to) == plain_figures(visits, from, to)
  }
}

fn stay(time: Time, starts: Time, leaves: Time) -> Visit {
  Visit { arrival: Arrival { time, job: 0, station: 0 }, starts, leaves, next: none }
}

test "a queue that ends just as the measuring starts isn't counted" {
  expect measure([stay(0, 0, 2), stay(0, 2, 4)], 2, 5)
    == Figures { from: 2, to: 5, done: 1, busy: 2 }
}

test "totals that don't fit in 64 bits are exact" {
  long = 100_000_000_000_000_000
  var meter = Meter.new(0)
  meter.arrive(stay(0, 0, long))
  for ahead in 0..1000 { meter.arrive(stay(0, long + ahead, long + ahead + 1)) }
  figures = meter.figures_to(long - 1)
  expect figures.total_wait == i128(long) * 1000 + 499_500
  expect figures.total_queue == i128(long - 1) * 1000
}
