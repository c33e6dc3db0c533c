// The terms that the claims about a timeline use. None of this runs.
part of timeline

pub spec fn Timeline.has_same_start(self, earlier: Timeline) -> Bool {
  identical(@model, earlier.model)
    and @origin == earlier.origin
    and @first_arrivals == earlier.first_arrivals
}

spec fn Timeline.released_count(self) -> Int { @history.size - @done.size }

pub spec fn Timeline.has_released(self, visit: Visit) -> Bool {
  visit.arrival.time < @released_before and any step in @history { step.visit == visit }
}

pub spec fn Timeline.has_same_releases(self, earlier: Timeline) -> Bool {
  @released_before == earlier.released_before
    and every visit: Visit { @has_released(visit) == earlier.has_released(visit) }
}

// Since `earlier`, it has released these steps, and no others.
pub spec fn Timeline.has_just_released(self, earlier: Timeline, steps: [Step]) -> Bool {
  @released_before >= earlier.released_before
    and (every step in steps {
      earlier.released_before <= step.event.time() < @released_before and @history.has(step)
    })
    and (every j in 0..steps.size {
      every i in 0..j { steps[i].event < steps[j].event }
    })
    and every visit: Visit {
      @has_released(visit)
        == (earlier.has_released(visit) or any step in steps { step.visit == visit })
    }
}

// It has yet to run this event, or has run it and not undone it.
pub spec fn Timeline.keeps(self, event: Event) -> Bool {
  @pending.has(event) or any step in @history { step.event == event }
}

// It made this event, and hasn't undone its cause.
pub spec fn Timeline.stands_by(self, event: Event) -> Bool {
  @began_with(event) or is_caused_by(event, @history)
}

// This is one of its events at time 0. Their serials count from 1.
pub spec fn Timeline.began_with(self, event: Event) -> Bool {
  event.origin == @origin and @first_arrivals.get(event.serial - 1) == event.arrival
}

pub spec fn is_caused_by(event: Event, steps: [Step]) -> Bool {
  any step in steps { step.caused == event }
}

// No two of these steps caused the same event.
pub spec fn have_own_effects(steps: [Step]) -> Bool {
  every j in 0..steps.size {
    every i in 0..j {
      steps[i].caused is none or steps[i].caused != steps[j].caused
    }
  }
}

// Since `earlier`, it has called for the cancellation of what these steps caused, and nothing else.
pub spec fn Timeline.has_taken_back(self, earlier: Timeline, undone: [Step]) -> Bool {
  have_own_effects(undone)
    and (every step in undone {
      if step.caused is some(effect) { effect.stands_in(earlier.issued) }
    })
    and every message: Message {
      @issued.has(message)
        == (earlier.issued.has(message)
          or (message.kind is :cancellation and is_caused_by(message.event, undone)))
    }
}

// Whether these steps, and no others, leave the station in this state.
spec fn is_left_by(state: StationState, steps: [Step], station: Int) -> Bool {
  state.served == served_by(steps, station) and state.free_at == free_after(steps, station)
}

spec fn served_by(steps: [Step], station: Int) -> Int {
  steps.count(step => step.event.arrival.station == station)
}

spec fn free_after(steps: [Step], station: Int) -> Int {
  last = steps.last() else return 0
  if last.event.arrival.station == station { return last.visit.leaves }
  free_after(steps[..steps.size - 1], station)
}

// A station's state can be read from the visits alone, as it is in a history.
pub proof fn state_by_visits(steps: [Step], station: Int) {
  decreases steps.size

  spec visits = steps.map(step => step.visit)
  claim served_by(steps, station) == history.served_by(visits, station)
  claim free_after(steps, station) == history.free_after(visits, station)

  if steps.size == 0 { return }
  state_by_visits(steps[..steps.size - 1], station)
}

// No step from before this time has been undone since `earlier`.
pub spec fn Timeline.keeps_past(self, earlier: Timeline, time: Int) -> Bool {
  every at, step in earlier.history {
    if step.event.time() < time { @history.get(at) == step }
  }
}

// Unlike `keeps`, this leaves out the steps that have been released.
pub spec fn Timeline.has(self, event: Event) -> Bool {
  @pending.has(event) or any step in @done.items() { step.event == event }
}
