// Why the settled steps are the model's history, whatever the network does.
part of cluster

// Some worker has made this visit, and hasn't undone it.
pub spec fn Cluster.has_made(self, visit: Visit) -> Bool {
  any worker in @workers {
    any step in worker.timeline.history { step.visit == visit }
  }
}

// Put in order, the visits that the workers have made before a settled time are the model's
// history.
pub proof fn settled_visits_are_history(cluster: Cluster, visits: [Visit], before: Int) {
  require lists_settled(cluster, visits, before)
  claim is_history(cluster.model, visits, before)

  prove every at in 0..visits.size { is_served_after(cluster.model, visits[at], visits[..at]) } by {
    is_served_in_turn(cluster, visits, before, at)
  }

  prove every visit in visits { is_due(cluster.model, visits, visit.arrival) } by {
    was_due(cluster, visits, before, visit)
  }

  prove every arrival: Arrival {
    if is_due(cluster.model, visits, arrival) and arrival.time < before {
      has_arrival(visits, arrival)
    }
  } by {
    due_has_come(cluster, visits, before, arrival)
  }
}

pub spec fn lists_settled(cluster: Cluster, visits: [Visit], before: Int) -> Bool {
  before <= cluster.coordinator.settled and is_in_order(visits) and every visit: Visit {
    visits.has(visit) == (cluster.has_made(visit) and visit.arrival.time < before)
  }
}

// No arrival is settled twice, at one worker or at two.
proof fn settled_once(cluster: Cluster, a: Step, b: Step) {
  require is_settled(cluster, a), is_settled(cluster, b), a.event.arrival == b.event.arrival
  claim a == b

  one_place_at_a_time(cluster, a, b)
}

spec fn is_settled(cluster: Cluster, step: Step) -> Bool {
  step.event.time() < cluster.coordinator.settled
    and any worker in cluster.workers { worker.timeline.history.has(step) }
}

spec fn keeper_of(cluster: Cluster, step: Step) -> Int {
  cluster.workers.find_where(worker => worker.timeline.history.has(step)) else 0
}

spec fn cause_of(cluster: Cluster, step: Step) -> Step? {
  maker = try cluster.workers.get(step.event.origin)
  maker.timeline.history.get(
    try maker.timeline.history.find_where(cause => cause.caused == step.event)
  )
}

// A settled step is for one of the first events, or for one that another settled step caused.
proof fn has_cause(cluster: Cluster, step: Step) {
  require is_settled(cluster, step)
  claim step.visit.leaves > step.event.time()
  claim if cause_of(cluster, step) is some(cause) {
    is_settled(cluster, cause)
      and cause.caused == step.event
      and cluster.model.leads_to(cause.visit, step.event.arrival)
  } else {
    cluster.model.begins_with(step.event.arrival)
      and cluster.workers.get(step.event.origin) is some(maker)
      and maker.timeline.began_with(step.event)
      and maker.owns(step.event.arrival)
  }

  only_wanted_events_are_kept(cluster, keeper_of(cluster, step), step.event)
  maker = cluster.workers[step.event.origin]
  unfold maker.layout.is_share(maker.timeline.model, maker.id, maker.timeline.first_arrivals)
}

// Two workers never keep the same event, and one never keeps it twice.
proof fn one_step_for_an_event(cluster: Cluster, a: Step, b: Step) {
  require is_settled(cluster, a), is_settled(cluster, b), a.event == b.event
  claim a == b

  one_owner(cluster, keeper_of(cluster, a), a, keeper_of(cluster, b), b)
}

// All of a station's steps are at one worker.
proof fn one_owner(cluster: Cluster, first: Int, a: Step, second: Int, b: Step) {
  require 0 <= first < cluster.workers.size, cluster.workers[first].timeline.history.has(a)
  require 0 <= second < cluster.workers.size, cluster.workers[second].timeline.history.has(b)
  require a.event.arrival.station == b.event.arrival.station
  claim first == second

  only_wanted_events_are_kept(cluster, first, a.event)
  only_wanted_events_are_kept(cluster, second, b.event)
  same_layout(cluster.workers, first, second)
}

proof fn one_first_step(cluster: Cluster, a: Step, b: Step) {
  require is_settled(cluster, a), is_settled(cluster, b), a.event.arrival.job == b.event.arrival.job
  require a.event.time() == 0, b.event.time() == 0
  claim a == b

  has_cause(cluster, a)
  has_cause(cluster, b)
  job_begins_once(cluster.model, a.event.arrival, b.event.arrival)
  same_layout(cluster.workers, a.event.origin, b.event.origin)
  maker = cluster.workers[a.event.origin]
  unfold maker.layout.is_share(maker.timeline.model, maker.id, maker.timeline.first_arrivals)
  one_step_for_an_event(cluster, a, b)
}

// A job leaves one station before it reaches another. This follows both steps back to their causes.
proof fn one_place_at_a_time(cluster: Cluster, a: Step, b: Step) {
  require is_settled(cluster, a), is_settled(cluster, b), a.event.arrival.job == b.event.arrival.job
  decreases a.event.time() + b.event.time()
  claim a == b or a.visit.leaves <= b.event.time() or b.visit.leaves <= a.event.time()

  has_cause(cluster, a)
  has_cause(cluster, b)
  if cause_of(cluster, a) is some(cause) { one_place_at_a_time(cluster, cause, b) }
  if cause_of(cluster, b) is some(cause) { one_place_at_a_time(cluster, a, cause) }
  if cause_of(cluster, a) is some(first) and cause_of(cluster, b) is some(second) {
    one_place_at_a_time(cluster, first, second)
    if first == second { one_step_for_an_event(cluster, a, b) }
  }

  if a.event.time() == 0 and b.event.time() == 0 { one_first_step(cluster, a, b) }
}

// The step that made a visit.
spec fn step_of(cluster: Cluster, visit: Visit) -> Step? {
  claim if cluster.has_made(visit) {
    result is some(step)
      and step.visit == visit
      and any worker in cluster.workers { worker.timeline.history.has(step) }
  }

  worker = try cluster.workers.get(
    try cluster.workers.find_where(each => each.timeline.history.any(step => step.visit == visit))
  )
  worker.timeline.history.get(try worker.timeline.history.find_where(step => step.visit == visit))
}

proof fn was_due(cluster: Cluster, visits: [Visit], before: Int, visit: Visit) {
  require lists_settled(cluster, visits, before), visits.has(visit)
  claim is_due(cluster.model, visits, visit.arrival)

  if step_of(cluster, visit) is some(step) {
    has_cause(cluster, step)
    if cause_of(cluster, step) is some(cause) {
      prove cluster.has_made(cause.visit) and visits.has(cause.visit)
    }
  }
}

// An event that's wanted, and is before the settled time, has been run.
proof fn wanted_has_run(cluster: Cluster, maker: Int, event: Event) {
  require 0 <= maker < cluster.workers.size, cluster.workers[maker].timeline.stands_by(event)
  require event.time() < cluster.coordinator.settled
  claim any visit: Visit { visit.arrival == event.arrival and cluster.has_made(visit) }

  wanted_events_are_kept(cluster, maker, event)
}

proof fn due_has_come(cluster: Cluster, visits: [Visit], before: Int, arrival: Arrival) {
  require lists_settled(cluster, visits, before)
  claim if is_due(cluster.model, visits, arrival) and arrival.time < before {
    has_arrival(visits, arrival)
  }

  if arrival.time >= before { return }
  if cluster.model.begins_with(arrival) {
    first = cluster.workers[0]
    owner = first.layout.owner_of(arrival.station)
    same_layout(cluster.workers, 0, owner)
    maker = cluster.workers[owner]
    if maker.timeline.first_arrivals.find(arrival) is some(at) {
      wanted_has_run(cluster, owner, Event { arrival, origin: owner, serial: at + 1 })
    }
  } else if visits.find_where(visit => cluster.model.leads_to(visit, arrival)) is some(at)
      and step_of(cluster, visits[at]) is some(cause) {
    prove cause.follows(cluster.model)
    if cause.caused is some(effect) { wanted_has_run(cluster, keeper_of(cluster, cause), effect) }
  }
}

proof fn is_served_in_turn(cluster: Cluster, visits: [Visit], before: Int, at: Int) {
  require lists_settled(cluster, visits, before), 0 <= at < visits.size
  claim is_served_after(cluster.model, visits[at], visits[..at])

  prove visits.has(visits[at])

  if step_of(cluster, visits[at]) is some(step) {
    keeper = keeper_of(cluster, step)
    steps = cluster.workers[keeper].timeline.history
    station = step.event.arrival.station
    if steps.find(step) is some(place) {
      prove every j in 0..=place {
        every i in 0..j { steps[i].visit.arrival < steps[j].visit.arrival }
      } by {
        if steps[i].event.arrival == steps[j].event.arrival {
          settled_once(cluster, steps[i], steps[j])
        }
      }

      prove every i in 0..place { visits[..at].has(steps[i].visit) } by {
        prove cluster.has_made(steps[i].visit) and visits.has(steps[i].visit)
      }

      prove every i in 0..at {
        if visits[i].arrival.station == station {
          any each in steps[..place] { each.visit == visits[i] }
        }
      } by {
        prove visits.has(visits[i])
        if step_of(cluster, visits[i]) is some(other) {
          one_owner(cluster, keeper, step, keeper_of(cluster, other), other)
        }
      }

      same_visits_leave_same_state(visits[..at], steps[..place].map(each => each.visit), station)
      state_by_visits(steps[..place], station)
    }
  }
}

pub spec fn Cluster.has_released(self, visit: Visit) -> Bool {
  any worker in @workers { worker.timeline.has_released(visit) }
}

// Since `earlier`, its workers have released these steps and no others, each for a new arrival.
pub spec fn Cluster.has_just_released(self, earlier: Cluster, steps: [Step]) -> Bool {
  @workers.size == earlier.workers.size
    and (every id, worker in @workers { worker.settled >= earlier.workers[id].settled })
    and (every visit: Visit {
      @has_released(visit)
        == (earlier.has_released(visit) or any step in steps { step.visit == visit })
    })
    and (every j in 0..steps.size {
      every i in 0..j { steps[i].visit.arrival != steps[j].visit.arrival }
    })
    and every step in steps {
      (any worker in earlier.workers { step.event.time() >= worker.settled })
        and every visit: Visit {
          if earlier.has_released(visit) { visit.arrival != step.visit.arrival }
        }
    }
}

proof fn releases_are_new(before: Cluster, after: Cluster, id: Int, steps: [Step]) {
  require differ_only_at(before.workers, after.workers, id)
  require after.workers[id].timeline.has_just_released(before.workers[id].timeline, steps)
  claim after.has_just_released(before, steps)

  prove every j in 0..steps.size {
    every i in 0..j { steps[i].visit.arrival != steps[j].visit.arrival }
  } by {
    if steps[i].visit.arrival == steps[j].visit.arrival { settled_once(after, steps[i], steps[j]) }
  }

  prove every step in steps {
    every other in 0..before.workers.size {
      every visit: Visit {
        if before.workers[other].timeline.has_released(visit) {
          visit.arrival != step.visit.arrival
        }
      }
    }
  } by {
    history = after.workers[other].timeline.history
    if history.find_where(each => each.visit == visit) is some(at)
        and visit.arrival == step.visit.arrival {
      one_owner(after, id, step, other, history[at])
    }
  }
}

// Put in order, the visits that have been released before a time that every worker knows to be
// settled are the model's history.
pub proof fn released_are_history(cluster: Cluster, visits: [Visit], before: Int) {
  require is_in_order(visits), every worker in cluster.workers { before <= worker.settled }
  require every visit: Visit {
    visits.has(visit) == (cluster.has_released(visit) and visit.arrival.time < before)
  }

  claim is_history(cluster.model, visits, before) and before <= cluster.coordinator.settled

  settled_visits_are_history(cluster, visits, before)
}
