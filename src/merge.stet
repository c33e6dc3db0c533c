// Merges the workers' released visits into one history. It stands outside the network, like someone
// who reads each worker's log, and no node hears from it.
import ./history { is_in_order }
import ./model { Arrival, Time, Visit }
import ./progress { Progress }

pub type Merge {
  waiting: Heap<Visit> = Heap(),
  pub readonly complete_before: Time = 0,  // No more visits will be added from before this time.
  pub readonly taken: ProofOnly<List<Visit>> = proof_only([]),
}
  // Visits are taken in order, once each, and only when nothing earlier can come.
  claim is_in_order(@taken)
  claim every visit in @taken { visit.arrival.time < @complete_before }
  claim every visit in @waiting.items() {
    every earlier in @taken { earlier.arrival < visit.arrival }
  }
  claim every arrival: Arrival {
    @waiting.items().count(visit => visit.arrival == arrival) <= 1
  }
  claim is_heap(@waiting.items(), comes_first)

// This visit has been added, whether or not it has been taken since.
pub spec fn Merge.has(self, visit: Visit) -> Bool {
  @taken.has(visit) or @waiting.items().has(visit)
}

fn comes_first(a: Visit, b: Visit) -> Bool { a.arrival < b.arrival }

pub fn Merge.new() -> Merge { Merge {} }

pub fn Merge.add(edit self, visit: Visit) {
  proved require visit.arrival.time >= @complete_before
  proved require every other: Visit {
    if @has(other) { other.arrival != visit.arrival }
  }

  claim every other: Visit { @has(other) == ((old self).has(other) or other == visit) }
  claim @taken == old @taken and @complete_before == old @complete_before

  prove @waiting.items().count(other => other.arrival == visit.arrival) == 0
  @waiting.push(visit, comes_first)
}

// Takes, in order, the visits before this time. The caller will add no more of those.
pub fn Merge.take_before(edit self, time: Time) -> List<Visit> {
  proved require time >= @complete_before
  claim @taken == old @taken + result and @complete_before == time
  claim every visit: Visit {
    @taken.has(visit) == (@has(visit) and visit.arrival.time < time)
  }

  claim every visit: Visit { @has(visit) == (old self).has(visit) }

  @complete_before = time
  var visits = List<Visit>()
  while @next() is some(visit) {
    Progress.step()
    visits.push(visit)
  }

  visits
}

fn Merge.next(edit self) -> Visit? {
  claim @complete_before == old @complete_before
  claim every visit: Visit { @has(visit) == (old self).has(visit) }
  claim if result is some(visit) {
    @taken == old @taken + [visit]
  } else {
    @taken == old @taken
      and every visit in @waiting.items() { visit.arrival.time >= @complete_before }
  }

  if (try @waiting.peek()).arrival.time >= @complete_before { return none }
  visit = try @waiting.pop(comes_first)
  prove @waiting.items().count(other => other.arrival == visit.arrival) == 0
  @taken = proof_only(@taken + [visit])
  visit
}
