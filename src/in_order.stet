// Runs a model on one worker, earliest arrival first, so that nothing is ever undone.
import ./history {
  are_served_in_turn, comes_next, free_after, has_arrival, is_due, is_history, is_in_order,
  served_by,
}
import ./model { Arrival, Model, StationState, Visit, end_of_time }

// Every job is in memory from the start.
pub const max_jobs = 100_000_000

pub type Run {
  pub readonly model: read Model,
  states: List<StationState>,
  arrivals: Heap<Arrival>,
  pub readonly visits: ProofOnly<List<Visit>> = proof_only([]),  // All that it has returned.
}
  claim is_heap(@arrivals.items(), comes_first)
  claim is_in_order(@visits) and are_served_in_turn(@model, @visits)
  claim every visit in @visits { is_due(@model, @visits, visit.arrival) }
  claim every station, state in @states {
    state.served == served_by(@visits, station) and state.free_at == free_after(@visits, station)
  }
  // The arrivals that are waiting are those that are due, and each job has at most one.
  claim every arrival in @arrivals.items() {
    is_due(@model, @visits, arrival) and every visit in @visits { visit.arrival < arrival }
  }
  claim every arrival: Arrival {
    if is_due(@model, @visits, arrival) {
      has_arrival(@visits, arrival) or @arrivals.items().has(arrival)
    }
  }
  claim every job: Size { @arrivals.items().count(arrival => arrival.job == job) <= 1 }

fn comes_first(a: Arrival, b: Arrival) -> Bool { a < b }

pub fn Run.new(model: Model) -> Run {
  proved require model.job_count() <= max_jobs
  claim identical(result.model, model) and result.visits.is_empty()

  Run {
    model,
    states: List.filled(model.stations.size, StationState {}),
    arrivals: Heap.of(model.first_arrivals(), comes_first),
  }
}

// Returns the next visit, or none once the history is complete.
pub fn Run.next(edit self) -> Visit? {
  claim identical(@model, old @model)
  claim if result is some(visit) {
    @visits == old @visits + [visit] and comes_next(@model, old @visits, visit)
  } else {
    @visits == old @visits and is_history(@model, @visits, end_of_time)
  }

  arrival = try @arrivals.pop(comes_first)
  prove @arrivals.items().count(other => other.job == arrival.job) == 0
  prove every other in @arrivals.items() { other.job != arrival.job and arrival < other }
  edit state = @states[arrival.station]
  visit = @model.visit(state, arrival)
  state = state.after(visit)
  @visits = proof_only(@visits + [visit])
  prove every other in @arrivals.items() { is_due(@model, @visits, other) }
  if @model.next_arrival(visit) is some(next) { @arrivals.push(next, comes_first) }
  visit
}
