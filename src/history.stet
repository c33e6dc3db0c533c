// What a model's history is, said without any workers or queue of events. A model has only one, so
// any two runs that are proved to give it give the same.
import ./model { Arrival, Model, Visit }

// Whether these are all of the model's visits before a time, in order.
pub spec fn is_history(model: Model, visits: [Visit], before: Int) -> Bool {
  is_in_order(visits)
    and (every visit in visits { visit.arrival.time < before })
    and are_served_in_turn(model, visits)
    // Every job comes that should, and no other.
    and (every visit in visits { is_due(model, visits, visit.arrival) })
    and every arrival: Arrival {
      if is_due(model, visits, arrival) and arrival.time < before { has_arrival(visits, arrival) }
    }
}

// No arrival comes twice, either.
pub spec fn is_in_order(visits: [Visit]) -> Bool {
  every j in 0..visits.size {
    every i in 0..j { visits[i].arrival < visits[j].arrival }
  }
}

// Each visit finds its station as the visits before it have left it.
pub spec fn are_served_in_turn(model: Model, visits: [Visit]) -> Bool {
  every at, visit in visits { is_served_after(model, visit, visits[..at]) }
}

pub spec fn is_served_after(model: Model, visit: Visit, earlier: [Visit]) -> Bool {
  station = visit.arrival.station
  model.serves(visit, served_by(earlier, station), free_after(earlier, station))
}

pub spec fn served_by(visits: [Visit], station: Int) -> Int {
  visits.count(visit => visit.arrival.station == station)
}

pub spec fn free_after(visits: [Visit], station: Int) -> Int {
  last = visits.last() else return 0
  if last.arrival.station == station { return last.leaves }
  free_after(visits[..visits.size - 1], station)
}

// The model begins with this arrival, or one of these visits leads to it.
pub spec fn is_due(model: Model, visits: [Visit], arrival: Arrival) -> Bool {
  model.begins_with(arrival) or any visit in visits { model.leads_to(visit, arrival) }
}

pub spec fn has_arrival(visits: [Visit], arrival: Arrival) -> Bool {
  any visit in visits { visit.arrival == arrival }
}

// Whether these follow the model's rules, and have all of its visits before a time, if not more.
pub spec fn covers_history(model: Model, visits: [Visit], before: Int) -> Bool {
  opaque

  is_in_order(visits)
    and are_served_in_turn(model, visits)
    and (every visit in visits { is_due(model, visits, visit.arrival) })
    and every arrival: Arrival {
      if is_due(model, visits, arrival) and arrival.time < before { has_arrival(visits, arrival) }
    }
}

// What's known of a visit of the history, and of those before it.
pub spec fn comes_next(model: Model, earlier: [Visit], visit: Visit) -> Bool {
  opaque

  covers_history(model, earlier, visit.arrival.time)
    and is_due(model, earlier, visit.arrival)
    and is_served_after(model, visit, earlier)
    and last_time(earlier) <= visit.arrival.time < model.until
}

pub spec fn last_time(visits: [Visit]) -> Int { visits.last()?.arrival.time else 0 }

pub proof fn each_comes_next(model: Model, visits: [Visit], before: Int, at: Int) {
  require covers_history(model, visits, before), 0 <= at < visits.size
  require visits[at].arrival.time <= before
  claim comes_next(model, visits[..at], visits[at])
}

// What the rules above are for: a station never has two jobs at once, never starts one before it
// has come, and serves them in the order that they came.
pub proof fn stations_are_fair(
  model: Model,
  visits: [Visit],
  before: Int,
  first: Int,
  second: Int,
) {
  require is_history(model, visits, before), 0 <= first < second < visits.size
  require visits[first].arrival.station == visits[second].arrival.station
  claim visits[first].arrival.time
    <= visits[first].starts
    < visits[first].leaves
    <= visits[second].starts

  stays_busy(model, visits, first, second)
}

proof fn stays_busy(model: Model, visits: [Visit], at: Int, count: Int) {
  require are_served_in_turn(model, visits), 0 <= at < count <= visits.size
  decreases count
  claim free_after(visits[..count], visits[at].arrival.station) >= visits[at].leaves

  if at == count - 1 { return }
  stays_busy(model, visits, at, count - 1)
}

// A model has only one history.
pub proof fn histories_agree(model: Model, a: [Visit], b: [Visit], before: Int) {
  require is_history(model, a, before), is_history(model, b, before)
  claim a == b

  count = min(a.size, b.size)
  starts_agree(model, a, b, before, count)
}

proof fn starts_agree(model: Model, a: [Visit], b: [Visit], before: Int, count: Int) {
  require is_history(model, a, before), is_history(model, b, before)
  require 0 <= count <= min(a.size, b.size)
  decreases count
  claim a[..count] == b[..count]

  if count == 0 { return }
  at = count - 1
  starts_agree(model, a, b, before, at)

  // The next arrival of each has an earlier cause, so it's due in the other too.
  prove is_due(model, b, a[at].arrival) and is_due(model, a, b[at].arrival)

  // Neither can skip it, and the same arrival at the same state makes the same visit.
  prove a[at].arrival == b[at].arrival
}

// A station's state depends only on the visits that were made there.
pub proof fn same_visits_leave_same_state(a: [Visit], b: [Visit], station: Int) {
  require is_in_order(a), is_in_order(b)
  require every visit in a {
    if visit.arrival.station == station { b.has(visit) }
  }

  require every visit in b {
    if visit.arrival.station == station { a.has(visit) }
  }

  decreases a.size + b.size
  claim served_by(a, station) == served_by(b, station)
    and free_after(a, station) == free_after(b, station)

  if a.last() is some(last) and last.arrival.station != station {
    same_visits_leave_same_state(a[..a.size - 1], b, station)
  } else if b.last() is some(last) and last.arrival.station != station {
    same_visits_leave_same_state(a, b[..b.size - 1], station)
  } else if a.size > 0 and b.size > 0 {
    same_visits_leave_same_state(a[..a.size - 1], b[..b.size - 1], station)
  }
}
