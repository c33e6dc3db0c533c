// One worker's events: those that it has run and could still undo, and those that it has yet to
// run.
part timeline_terms

import sorted { SortedMap }
import ./history
import ./model { Arrival, Model, StationState, Time, Visit, end_of_time }
import ./progress { Progress }

// After a rollback, a worker may send the very same arrival again while the first one and its
// cancellation are still on their way. The worker's number and a serial tell the two apart.
pub data Event is Ordered { arrival: Arrival, origin: Size, serial: Size }

pub fn Event.time(self) -> Time { @arrival.time }

pub type Kind = event | cancellation
pub data Message { kind: Kind, event: Event }

// The two messages that there can be about an event.
pub spec fn Event.notice(self) -> Message { Message { kind: :event, event: self } }
pub spec fn Event.cancellation(self) -> Message { Message { kind: :cancellation, event: self } }

// Among these messages is this event, and not its cancellation.
pub spec fn Event.stands_in(self, messages: SpecSet<Message>) -> Bool {
  messages.has(@notice()) and not messages.has(@cancellation())
}

// An event that has been run, with all that's needed to undo it.
pub type Step {
  pub readonly event: Event,
  saved: StationState,
  pub readonly visit: Visit,
  pub readonly caused: Event?,
}
  claim @visit.arrival == @event.arrival
  claim if @caused is some(effect) { effect.time() > @event.time() }

// The visit is the model's, and the event that it caused is the job's next arrival, if it has one.
pub spec fn Step.follows(self, model: Model) -> Bool {
  model.serves(@visit, @saved.served, @saved.free_at) and every arrival: Arrival {
    model.leads_to(@visit, arrival) == (@caused is some(effect) and effect.arrival == arrival)
  }
}

pub type Timeline {
  pub readonly origin: Size,
  last_serial: Size = 0,  // A rollback leaves this alone, so no serial is used twice.
  states: Map<Size, StationState> = Map(),
  pub readonly done: Deque<Step> = Deque(),
  pending: SortedMap<Event, ()> = SortedMap.new(),
  canceled_early: Set<Event> = Set(),
  // Every step that hasn't been undone, including those that have been released.
  pub readonly history: ProofOnly<List<Step>> = proof_only([]),
  pub readonly released_before: ProofOnly<Time> = proof_only(0),
  pub readonly model: ProofOnly<Model>,
  pub readonly first_arrivals: ProofOnly<List<Arrival>>,
  // Every event that it has ever made, and every cancellation that a rollback has called for.
  pub readonly issued: ProofOnly<SpecSet<Message>> = proof_only(SpecSet<Message>()),
  // Every message that it has been given. Its first events count as given.
  pub readonly received: ProofOnly<SpecSet<Message>> = proof_only(SpecSet<Message>()),
}
  claim @pending.is_valid()
  claim every step in @history { step.follows(@model) }
  claim every method { @has_same_start(old self) }
  claim every method except [release_before] { @has_same_releases(old self) }
  // Events have been run in order, and none has been skipped.
  claim every j in 0..@history.size {
    every i in 0..j { @history[i].event < @history[j].event }
  }
  claim every event: Event {
    if @pending.has(event) {
      event.time() >= @released_before and every step in @history { step.event < event }
    }
  }
  // A rollback leaves no trace: each station is just as the steps that weren't undone have left it.
  claim @done.size <= @history.size and @history[@history.size - @done.size..] == @done.items()
  claim every station: Size {
    is_left_by(@states.get(station) else StationState {}, @history, station)
  }
  claim every at, step in @history {
    is_left_by(step.saved, @history[..at], step.event.arrival.station)
  }
  // The steps that have been released are those before one time.
  claim every at, step in @history {
    (at < @released_count()) == (step.event.time() < @released_before)
  }
  // It keeps just the events that it has been given and whose cancellations it hasn't, in whichever
  // order those came.
  claim every event: Event { @keeps(event) == event.stands_in(@received) }
  claim every event: Event {
    @canceled_early.has(event)
      == (@received.has(event.cancellation()) and not @received.has(event.notice()))
  }
  // It has canceled just those of its events whose causes were undone.
  claim every event: Event { event.stands_in(@issued) == @stands_by(event) }
  // Its serials only grow, so no two of its events share one.
  claim every message: Message {
    if @issued.has(message) {
      message.event.origin == @origin
        and message.event.serial <= @last_serial
        and @issued.has(message.event.notice())
    }
  }
  claim every a: Event {
    every b: Event {
      if @issued.has(a.notice()) and @issued.has(b.notice()) and a.serial == b.serial { a == b }
    }
  }
  claim @first_arrivals.size <= @last_serial
  claim every step in @history {
    if step.caused is some(effect) { effect.serial > @first_arrivals.size }
  }
  claim have_own_effects(@history)

// `origin` is the worker's number, and `arrivals` are the first ones at its stations.
pub fn Timeline.new(model: Model, origin: Size, arrivals: [Arrival]) -> Timeline {
  claim identical(result.model, model) and result.origin == origin
  claim result.first_arrivals == arrivals and result.history.is_empty()
  claim identical(result.received, result.issued) and result.released_before == 0
  claim every message: Message {
    result.issued.has(message) == (message.kind is :event and result.began_with(message.event))
  }

  var timeline = Timeline { origin, model: proof_only(model), first_arrivals: proof_only([]) }
  for at, arrival in arrivals {
    invariant timeline.first_arrivals == arrivals[..at] and timeline.last_serial == at
    invariant identical(timeline.received, timeline.issued)

    event = new_event(edit timeline.last_serial, origin, arrival)
    _ = timeline.pending.put(event, ())
    timeline.first_arrivals = proof_only(timeline.first_arrivals + [arrival])
    timeline.issued = proof_only(timeline.issued.with_key(event.notice()))
    timeline.received = timeline.issued
  }

  timeline
}

fn new_event(edit last_serial: Size, origin: Size, arrival: Arrival) -> Event {
  last_serial += 1
  Event { arrival, origin, serial: last_serial }
}

// A station that has had no arrival is still as it began.
fn state_of(states: Map<Size, StationState>, station: Size) -> StationState {
  states.get(station) else StationState {}
}

// The time of the next event to run.
pub fn Timeline.next_time(self) -> Time {
  claim every event: Event {
    if @pending.has(event) { result <= event.time() }
  }

  if @pending.first() is some(first) { first.key.time() } else { end_of_time }
}

// Whether this event is here, be it run or not.
pub fn Timeline.holds(self, event: Event) -> Bool {
  claim result == @has(event)

  @pending.has(event)
    or @done.get(@done.size.partition_point(at => @done[at].event < event))?.event == event
}

// Whether this event's cancellation has come, and the event hasn't.
pub fn Timeline.awaits(self, event: Event) -> Bool { @canceled_early.has(event) }

// Runs the earliest event, if there is one. It's for the caller to send the event that it causes.
pub fn Timeline.run_next(edit self, model: Model) -> Step? {
  proved require identical(model, @model)

  // It issues the event that the step causes, which is unlike any before it, and nothing else.
  claim if result?.caused is some(effect) {
    not (old @issued).has(effect.notice())
      and identical(@issued, (old @issued).with_key(effect.notice()))
  } else {
    identical(@issued, old @issued)
  }

  claim identical(@received, old @received)

  // The event moves to the history, and no other is lost.
  claim if result is some(step) {
    @history == old @history + [step]
  } else {
    @history == old @history
  }

  claim every event: Event { @has(event) == (old self).has(event) }
  claim @next_time() >= (old self).next_time() and @keeps_past(old self, end_of_time)
  claim if result is some(step) { step.event.time() == (old self).next_time() }
  claim if result is some(step) { step.visit == model.visit(step.saved, step.event.arrival) }

  event = (try @pending.pop_first()).key
  saved = state_of(@states, event.arrival.station)
  visit = model.visit(saved, event.arrival)
  caused: Event? = if model.next_arrival(visit) is some(next) {
    new_event(edit @last_serial, @origin, next)
  } else {
    none
  }

  step = Step { event, saved, visit, caused }
  @states[event.arrival.station] = saved.after(visit)
  @done.push_back(step)
  @history = proof_only(@history + [step])
  @issued =
    proof_only(if caused is some(effect) { @issued.with_key(effect.notice()) } else { @issued })
  step
}

// Takes a message, which may come only once. Returns the steps that it undid, the latest first.
// It's for the caller to cancel the events that those caused.
pub fn Timeline.receive(edit self, message: Message) -> List<Step> {
  proved require not @received.has(message), message.event.time() >= @released_before

  // A message touches no event but its own. The others may have to be run again, but none is lost.
  claim every other: Event {
    other == message.event
      or (@has(other) == (old self).has(other) and @awaits(other) == (old self).awaits(other))
  }

  // A cancellation removes its event, or else waits for it.
  claim if message.kind is :cancellation {
    not @has(message.event)
      and @awaits(message.event)
        == ((old self).awaits(message.event) or not (old self).has(message.event))
  }

  // A new event is kept, unless its cancellation came first. Then both are gone.
  claim if message.kind is :event and not (old self).has(message.event) {
    @has(message.event) == not (old self).awaits(message.event) and not @awaits(message.event)
  }

  claim @has_taken_back(old self, result)
  claim identical(@received, (old @received).with_key(message))

  // Nothing from before the message's time is undone, and all that's undone is returned.
  claim (old @done).items() == @done.items() + result.reversed()
  claim old @done.size == @done.size + result.size
  claim every step in result { step.event.time() >= message.event.time() }
  claim every step in result {
    every kept in @done.items() { kept.event.time() <= step.event.time() }
  }

  claim @keeps_past(old self, message.event.time())
  claim @next_time() >= min((old self).next_time(), message.event.time())

  match message.kind {
    :event => @add(message.event)
    :cancellation => @cancel(message.event)
  }
}

fn Timeline.add(edit self, event: Event) -> List<Step> {
  proved require not @received.has(event.notice()), event.time() >= @released_before

  if @awaits(event) {
    @received = proof_only(@received.with_key(event.notice()))
    _ = @canceled_early.swap_remove(event)
    return []
  }

  undone = @rewind_to(event)
  @received = proof_only(@received.with_key(event.notice()))
  _ = @pending.put(event, ())
  undone
}

fn Timeline.cancel(edit self, event: Event) -> List<Step> {
  proved require not @received.has(event.cancellation()), event.time() >= @released_before

  if not @holds(event) {
    @received = proof_only(@received.with_key(event.cancellation()))
    @canceled_early.add(event)
    return []
  }

  undone = @rewind_to(event)
  @received = proof_only(@received.with_key(event.cancellation()))
  _ = @pending.remove(event)
  undone
}

// Undoes every step from this event on, and leaves their events to be run again.
fn Timeline.rewind_to(edit self, event: Event) -> List<Step> {
  claim (old @done).items() == @done.items() + result.reversed()
  claim old @history == @history + result.reversed()
  claim every step in result { step.event >= event }
  claim every step in @done.items() { step.event < event }
  claim every other: Event { @has(other) == (old self).has(other) }
  claim every other: Event {
    if @pending.has(other) { (old @pending).has(other) or other >= event }
  }

  claim identical(@canceled_early, old @canceled_early) and identical(@received, old @received)
  claim @has_taken_back(old self, result)

  var undone = List<Step>()
  while @done.last() is some(step) and step.event >= event {
    Progress.step()

    // The step is the history's last, so nothing else caused what it did.
    prove @history == @history[..@history.size - 1] + [step]
    prove if step.caused is some(effect) { not is_caused_by(effect, @history[..@history.size - 1]) }
    @states[step.event.arrival.station] = step.saved
    _ = @pending.put(step.event, ())
    undone.push(step)
    @done.pop_back()
    @history = proof_only(@history[..@history.size - 1])
    @issued = proof_only(
      if step.caused is some(effect) { @issued.with_key(effect.cancellation()) } else { @issued }
    )
  }

  undone
}

// Gives up the steps before this time, in order, and with them the means to undo them. A worker
// that's far ahead keeps very many, so the work mustn't grow with those that are kept.
pub fn Timeline.release_before(edit self, time: Time) -> List<Step> {
  proved require @released_before <= time <= @next_time()
  claim @released_before == time and @has_just_released(old self, result)

  // Exactly the steps before the time are released.
  claim (old @done).items() == result + @done.items()
  claim every step in result { step.event.time() < time }
  claim every step in @done.items() { step.event.time() >= time }
  claim @next_time() == (old self).next_time()

  var released = List<Step>()
  while @done.first() is some(step) and step.event.time() < time {
    invariant (old @done).items() == released + @done.items()

    Progress.step()
    released.push(step)
    @done.pop_front()
  }

  // The released steps are the next stretch of the history, so they're in order too.
  prove released == @history[@history.size - old @done.size..@history.size - @done.size]
  @released_before = proof_only(time)
  released
}
