// What a station's figures are, said from its visits alone, with no meter and no running totals.
import ./model { Time, Visit }

// What a station did from one time to another. Totals are kept in place of means, to be exact.
pub data Figures {
  from: Time,
  to: Time,
  came: Size = 0,
  done: Size = 0,
  holds: Size = 0,
  busy: Time = 0,
  total_wait: i128 = 0,  // Of the visits that came.
  longest_wait: Time = 0,
  total_queue: i128 = 0,  // The number of jobs that were waiting, added up over each whole time.
  longest_queue: Size = 0,
}

// Whether these are the figures of a station that has these visits.
pub spec fn Figures.describe(self, visits: [Visit]) -> Bool {
  opaque

  @came == came_in(visits, @from, @to)
    and @done == done_in(visits, @from, @to)
    and @holds == held_at(visits, @to)
    and @busy == busy_in(visits, @from, @to)
    and @total_wait == total_wait_in(visits, @from, @to)
    and @longest_wait == longest_wait_in(visits, @from, @to)
    and @total_queue == total_queue_in(visits, @from, @to)
    and @longest_queue == longest_queue_in(visits, @from, @to)
}

pub spec fn came_in(visits: [Visit], from: Int, to: Int) -> Int {
  visits.count(visit => from <= visit.arrival.time < to)
}

pub spec fn done_in(visits: [Visit], from: Int, to: Int) -> Int {
  visits.count(visit => from < visit.leaves <= to)
}

pub spec fn held_at(visits: [Visit], time: Int) -> Int {
  visits.count(visit => visit.arrival.time < time < visit.leaves)
}

pub spec fn is_busy_at(visits: [Visit], time: Int) -> Bool {
  any visit in visits { visit.starts <= time < visit.leaves }
}

pub spec fn busy_in(visits: [Visit], from: Int, to: Int) -> Int {
  decreases to - from

  if to <= from { return 0 }
  busy_in(visits, from, to - 1) + Int(is_busy_at(visits, to - 1))
}

// The whole of a visit's wait counts where it came.
spec fn wait_in(visit: Visit, from: Int, to: Int) -> Int {
  if from <= visit.arrival.time < to { visit.starts - visit.arrival.time } else { 0 }
}

pub spec fn total_wait_in(visits: [Visit], from: Int, to: Int) -> Int {
  visits.sum(visit => wait_in(visit, from, to))
}

pub spec fn longest_wait_in(visits: [Visit], from: Int, to: Int) -> Int {
  last = visits.last() else return 0
  max(longest_wait_in(visits[..visits.size - 1], from, to), wait_in(last, from, to))
}

pub spec fn queue_at(visits: [Visit], time: Int) -> Int {
  visits.count(visit => visit.arrival.time <= time < visit.starts)
}

pub spec fn total_queue_in(visits: [Visit], from: Int, to: Int) -> Int {
  decreases to - from

  if to <= from { return 0 }
  total_queue_in(visits, from, to - 1) + queue_at(visits, to - 1)
}

pub spec fn longest_queue_in(visits: [Visit], from: Int, to: Int) -> Int {
  decreases to - from
  claim result >= 0

  if to <= from { return 0 }
  max(longest_queue_in(visits, from, to - 1), queue_at(visits, to - 1))
}

// A station holds what it held before, plus what came, less what was done.
pub proof fn no_job_is_lost(figures: Figures, visits: [Visit]) {
  require figures.describe(visits), figures.from <= figures.to
  require every visit in visits { visit.arrival.time < visit.leaves }
  claim figures.holds == held_at(visits, figures.from) + figures.came - figures.done
}

// So figures can be printed as soon as the history before their end is settled.
pub proof fn later_visits_change_nothing(figures: Figures, visits: [Visit], later: [Visit]) {
  require figures.describe(visits)
  require every visit in later {
    figures.to <= visit.arrival.time <= visit.starts < visit.leaves
  }

  decreases later.size
  claim figures.describe(visits + later)

  last = later.last() else return
  others = later[..later.size - 1]
  later_visits_change_nothing(figures, visits, others)
  past_load_stays(visits + others, last, figures.from, figures.to)
}

pub proof fn past_load_stays(visits: [Visit], later: Visit, from: Int, to: Int) {
  require to <= later.arrival.time <= later.starts
  decreases to - from
  claim busy_in(visits + [later], from, to) == busy_in(visits, from, to)
  claim total_queue_in(visits + [later], from, to) == total_queue_in(visits, from, to)
  claim longest_queue_in(visits + [later], from, to) == longest_queue_in(visits, from, to)

  if to > from { past_load_stays(visits, later, from, to - 1) }
}
