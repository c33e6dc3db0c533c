import ./model_files { model_of, station_named }

// One station, which takes 5 for each job and then sends it round again.
fn lathe() -> Model { model_of(99, [station_named("a", service: 5, next: ["a"])]) }

fn event_at(time: Time, job: Size = 0, serial: Size = 0) -> Event {
  Event { arrival: Arrival { time, job, station: 0 }, origin: 1, serial }
}

fn Timeline.run_all(edit self) {
  model = lathe()
  while @run_next(model) is not none {}
}

fn after_running(events: [Event]) -> Timeline {
  var timeline = Timeline.new(lathe(), 0, [])
  for event in events { _ = timeline.add(event) }
  timeline.run_all()
  timeline
}

fn events_of(steps: [Step]) -> List<Event> { steps.map(step => step.event) }

fn Timeline.events_done(self) -> List<Event> { @done.map(step => step.event) }

test "a late event undoes just what comes after it, and the station forgets that" {
  var timeline = after_running([event_at(1), event_at(4), event_at(7)])
  expect events_of(timeline.add(event_at(2))) == [event_at(7), event_at(4)]
  expect timeline.next_time() == 2
  timeline.run_all()
  expect timeline.done.map(step => step.visit.starts) == [1, 6, 11, 16]
}

test "at the same time, only a lower job is late" {
  var timeline = after_running([event_at(3, job: 5)])
  expect timeline.add(event_at(3, job: 6)).is_empty()
  expect events_of(timeline.add(event_at(3, job: 4))) == [event_at(3, job: 5)]
}

test "an event that's run again causes a new event" {
  var timeline = after_running([event_at(10)])
  first = timeline.done[0].caused else panic("the job goes round")
  _ = timeline.add(event_at(1))
  timeline.run_all()
  second = timeline.done[1].caused else panic("the job goes round")
  expect second.arrival == first.arrival and second != first
}

test "canceling an event that has run undoes it, and spares its twin" {
  (event, twin) = (event_at(4, serial: 1), event_at(4, serial: 2))
  var timeline = after_running([event_at(1), event, twin])
  expect events_of(timeline.cancel(event)) == [twin, event]
  timeline.run_all()
  expect timeline.events_done() == [event_at(1), twin]
}

test "a cancellation that comes first undoes nothing, and stops only its own event" {
  (event, twin) = (event_at(4, serial: 1), event_at(4, serial: 2))
  var timeline = after_running([event_at(9)])
  expect timeline.cancel(event).is_empty()
  expect events_of(timeline.add(twin)) == [event_at(9)]
  timeline.run_all()
  expect timeline.add(event).is_empty()
  expect timeline.next_time() == end_of_time and not timeline.awaits(event)
  expect timeline.events_done() == [twin, event_at(9)]
}

test "a step at the settled time itself is kept" {
  var timeline = after_running([event_at(1), event_at(4), event_at(7)])
  expect events_of(timeline.release_before(4)) == [event_at(1)]
  expect timeline.events_done() == [event_at(4), event_at(7)]
}

// With so few values, a cancellation often meets its event.
type OneOfThree = Int where 0 <= it <= 2
type Action = run | receive(kind: Kind, time: OneOfThree, job: OneOfThree, serial: OneOfThree)

test "in any order, the events that weren't canceled end up run in order" (actions: List<Action>) {
  var timeline = Timeline.new(lathe(), 0, []), received = List<Message>()
  for action in actions {
    match action {
      :run => { _ = timeline.run_next(lathe()) }
      :receive(kind, time, job, serial) => {
        message = Message { kind, event: event_at(time * 4, job, serial) }
        if not received.has(message) { _ = timeline.receive(message) }
        received.push_unique(message)
      }
    }
  }

  timeline.run_all()
  kept = received
    .map(message => message.event)
    .filter(event => not received.has(Message { kind: :cancellation, event }))
    .sorted()
  expect timeline.events_done() == kept

  var free_at = 0
  for step in timeline.done {
    free_at = max(free_at, step.event.time()) + 5
    expect step.visit.leaves == free_at
  }
}
