// Measures one station, as jobs come to it and leave it.
import ./figures {
  Figures, busy_in, came_in, done_in, is_busy_at, longest_queue_in, longest_wait_in,
  past_load_stays, queue_at, total_queue_in, total_wait_in,
}
import ./model { Time, Visit }

// It's told of each arrival and departure in order of time, with a departure first if they tie.
// `so_far.to` is the latest of those times, which may still be before `so_far.from`.
pub type Meter {
  pub readonly so_far: Figures,
  pub readonly visits: ProofOnly<List<Visit>> = proof_only([]),  // All that have arrived.
}
  claim are_queued(@visits, @so_far.to)
  claim counts_arrivals(@so_far, @visits, @so_far.to + 1) and counts_load(@so_far, @visits)
  claim @so_far.done == done_in(@visits, @so_far.from, @so_far.to)
  claim @so_far.holds == staying_after(@visits, @so_far.to)

spec fn staying_after(visits: [Visit], time: Int) -> Int {
  visits.count(visit => visit.leaves > time)
}

spec fn leaving_at(visits: [Visit], time: Int) -> Int {
  visits.count(visit => visit.leaves == time)
}

pub spec fn last_leaving(visits: [Visit]) -> Int { visits.last()?.leaves else 0 }

// These have all come by now, and are served one at a time, with no pause until they're done.
spec fn are_queued(visits: [Visit], now: Int) -> Bool {
  (every visit in visits {
    visit.arrival.time <= now and visit.leaves <= last_leaving(visits)
  })
    and (every time: Int { leaving_at(visits, time) <= 1 })
    and every time: Int {
      if time >= now {
        is_busy_at(visits, time) == (staying_after(visits, time) > 0)
          and queue_at(visits, time) == max(staying_after(visits, time) - 1, 0)
      }
    }
}

spec fn counts_arrivals(so_far: Figures, visits: [Visit], before: Int) -> Bool {
  so_far.came == came_in(visits, so_far.from, before)
    and so_far.total_wait == total_wait_in(visits, so_far.from, before)
    and so_far.longest_wait == longest_wait_in(visits, so_far.from, before)
}

spec fn counts_load(so_far: Figures, visits: [Visit]) -> Bool {
  so_far.busy == busy_in(visits, so_far.from, so_far.to)
    and so_far.total_queue == total_queue_in(visits, so_far.from, so_far.to)
    and so_far.longest_queue == longest_queue_in(visits, so_far.from, so_far.to)
}

// A job leaves at this time, and the meter has yet to be told.
pub spec fn Meter.awaits(self, time: Int) -> Bool {
  time > @so_far.to and any visit in @visits { visit.leaves == time }
}

// It has been told of every departure up to this time.
pub spec fn Meter.is_told_up_to(self, time: Int) -> Bool {
  every visit in @visits { not (@so_far.to < visit.leaves <= time) }
}

// It has been told of nothing that would count in figures that start at this time.
pub spec fn Meter.is_quiet_from(self, time: Int) -> Bool {
  @so_far.to <= time and every visit in @visits { visit.arrival.time < time }
}

pub fn Meter.new(from: Time) -> Meter {
  claim result.visits.is_empty() and result.so_far == Figures { from, to: 0 }

  Meter { so_far: Figures { from, to: 0 } }
}

// Another meter for the same station, which counts nothing before this time.
pub fn Meter.restarted(self, from: Time) -> Meter {
  proved require @is_quiet_from(from)
  claim result.visits == @visits
  claim result.so_far == Figures { from, to: @so_far.to, holds: @so_far.holds }

  proof no_more_come(@visits, from, from, @so_far.to + 1)
  Meter { so_far: Figures { from, to: @so_far.to, holds: @so_far.holds }, visits: @visits }
}

pub fn Meter.arrive(edit self, visit: Visit) {
  proved require @so_far.to <= visit.arrival.time and @is_told_up_to(visit.arrival.time)
  proved require visit.leaves > visit.starts
  proved require visit.starts == max(visit.arrival.time, last_leaving(@visits))
  claim @visits == old @visits + [visit]
  claim @so_far.from == old @so_far.from and @so_far.to == visit.arrival.time
  claim @so_far.came == old @so_far.came + Int(visit.arrival.time >= @so_far.from)
  claim @so_far.done == old @so_far.done

  proof stays_steady(@visits, @so_far.from, @so_far.to, visit.arrival.time)
  proof no_more_come(@visits, @so_far.from, @so_far.to + 1, visit.arrival.time + 1)
  proof past_load_stays(@visits, visit, @so_far.from, visit.arrival.time)
  proof joins_queue(@visits, @so_far.to, visit)
  @visits = proof_only(@visits + [visit])
  extend(edit @so_far, visit.arrival.time)
  @so_far.holds += 1
  if visit.arrival.time >= @so_far.from {
    wait = visit.starts - visit.arrival.time
    @so_far.came += 1
    @so_far.total_wait += wait
    @so_far.longest_wait = max(@so_far.longest_wait, wait)
  }
}

pub fn Meter.depart(edit self, time: Time) {
  proved require @awaits(time) and @is_told_up_to(time - 1)
  claim @visits == old @visits and @so_far.from == old @so_far.from and @so_far.to == time
  claim @so_far.came == old @so_far.came
  claim @so_far.done == old @so_far.done + Int(time > @so_far.from)

  proof stays_steady(@visits, @so_far.from, @so_far.to, time)
  proof no_more_come(@visits, @so_far.from, @so_far.to + 1, time + 1)
  proof one_leaves(@visits, @so_far.from, @so_far.to, time)
  extend(edit @so_far, time)
  @so_far.holds -= 1
  if time > @so_far.from { @so_far.done += 1 }
}

pub fn Meter.figures_to(self, time: Time) -> Figures {
  proved require @is_told_up_to(time) and @is_quiet_from(time)
  claim result.describe(@visits) and result.from == @so_far.from and result.to == time
  claim result.came == @so_far.came and result.done == @so_far.done

  proof stays_steady(@visits, @so_far.from, @so_far.to, time)
  proof no_more_come(@visits, @so_far.from, @so_far.to + 1, time)
  var figures = @so_far
  extend(edit figures, time)
  figures
}

// Adds a stretch in which no job comes or goes. A station is never idle while it holds a job, so
// one is being served and the rest are waiting.
fn extend(edit figures: Figures, to: Time) {
  length = to - max(figures.from, figures.to)
  if length > 0 and figures.holds > 0 {
    figures.busy += length
    figures.total_queue += i128(figures.holds - 1) * length
    figures.longest_queue = max(figures.longest_queue, figures.holds - 1)
  }

  figures.to = to
}

proof fn stays_steady(visits: [Visit], from: Int, now: Int, to: Int) {
  require are_queued(visits, now), now <= to
  require every visit in visits { not (now < visit.leaves < to) }
  decreases to - now

  spec length = max(to - max(from, now), 0)
  spec held = staying_after(visits, now)
  spec queue = max(held - 1, 0)
  claim busy_in(visits, from, to) == busy_in(visits, from, now) + if held > 0 { length } else { 0 }
  claim total_queue_in(visits, from, to) == total_queue_in(visits, from, now) + queue * length
  claim longest_queue_in(visits, from, to)
    == max(longest_queue_in(visits, from, now), if length > 0 { queue } else { 0 })

  if to == now { return }
  stays_steady(visits, from, now, to - 1)
}

proof fn no_more_come(visits: [Visit], from: Int, a: Int, b: Int) {
  require every visit in visits { visit.arrival.time < min(a, b) }
  claim came_in(visits, from, a) == came_in(visits, from, b)
  claim total_wait_in(visits, from, a) == total_wait_in(visits, from, b)
  claim longest_wait_in(visits, from, a) == longest_wait_in(visits, from, b)
}

proof fn joins_queue(visits: [Visit], now: Int, visit: Visit) {
  require are_queued(visits, now), now <= visit.arrival.time
  require visit.starts == max(visit.arrival.time, last_leaving(visits)), visit.leaves > visit.starts
  claim are_queued(visits + [visit], visit.arrival.time)

  // The new job waits for just as long as an earlier one is there.
  prove every time: Int {
    if time >= visit.arrival.time { (staying_after(visits, time) > 0) == (time < visit.starts) }
  }
}

proof fn one_leaves(visits: [Visit], from: Int, now: Int, time: Int) {
  require are_queued(visits, now), now < time
  require any visit in visits { visit.leaves == time }
  require every visit in visits { not (now < visit.leaves < time) }
  claim staying_after(visits, time) == staying_after(visits, now) - 1
  claim done_in(visits, from, time) == done_in(visits, from, now) + Int(time > from)

  prove leaving_at(visits, time) == 1
}
