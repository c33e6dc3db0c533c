// The rules that each worker follows. A worker runs its own stations' events without waiting for
// anyone, and knows of the others only through packets.
part worker_terms

import ./mail { Inbox, Letter, LetterId, Outbox }
import ./model { Arrival, Model, Time, end_of_time }
import ./rounds { Poll, Answer }
import ./throttle { Limits, StateLimit, Throttle }
import ./ticks { Tick, TickCount }
import ./timeline { Message, Step, Timeline, have_own_effects, is_caused_by }

// Each worker has a run of neighboring stations. If there are too few, some workers have none.
pub data Layout { stations: Size, workers: Size }

pub spec fn Layout.owner_of(self, station: Int) -> Int {
  opaque

  if @stations == 0 { 0 } else { station * @workers / @stations }
}

fn Layout.owner(self, station: Size) -> Size {
  require station < @stations
  claim result == @owner_of(station) and (result < @workers or @workers == 0)

  station * @workers / @stations
}

// Confirms that a letter has been delivered, and says which round its receiver last answered in.
pub data Receipt { letter: LetterId, round: Size }

// What a letter did to the worker that got it.
pub type Effect =
  | repeat          // It had come before.
  | in_time         // It undid nothing.
  | canceled_early  // It was an event whose cancellation had come first.
  | rollback(undone: Size, cancellations_sent: Size)

pub type Worker {
  pub readonly id: Size,
  pub readonly layout: Layout,
  pub readonly timeline: Timeline,
  pub readonly outbox: Outbox,
  pub readonly inbox: Inbox,
  pub readonly throttle: Throttle,
  pub readonly round: Size = 0,     // The last round that it has answered in.
  pub readonly answered: Time = 0,  // What it answered then.
  pub readonly settled: Time = 0,   // The latest settled time that it has heard of.
}
  claim @outbox.from == @id and @timeline.origin == @id and @id < @layout.workers
  claim @layout.is_share(@timeline.model, @id, @timeline.first_arrivals)
  claim @timeline.released_before == @settled
  // A letter goes to the worker that owns its event's station.
  claim every message: Message {
    if @outbox.posted.get(message) is some(letter) {
      message.event.origin == @id
        and letter.to == @layout.owner_of(message.event.arrival.station)
        and letter.to != @id
        and letter.to < @layout.workers
    }
  }
  claim every message: Message {
    if @timeline.received.has(message) {
      @owns(message.event.arrival) and message.event.origin < @layout.workers
    }
  }
  // It sends every event that it causes and every cancellation that's called for, and nothing else.
  claim every pub method {
    if (old self).owes_nothing() { @owes_nothing() }
  }
  // The settled time that a worker knows never moves backward.
  claim every method { @settled >= old @settled }
  // Only a letter adds to its waste, so a worker that undoes nothing is never wary.
  claim every method except [receive_letter] { @throttle.waste <= old @throttle.waste }
  // Only a release earns it an allowance, and only running an event spends that.
  claim every method except [receive_poll, run_next] {
    @throttle.allowance == old @throttle.allowance
  }
  claim every method { @throttle.limits == old @throttle.limits }
  claim every method { @timeline.has_same_start(old @timeline) }
  claim every method except [receive_poll] { @timeline.has_same_releases(old @timeline) }
  // Only running an event could take it past a limit on its states.
  claim every method except [run_next] {
    every limit: StateLimit {
      if (old self).is_within(limit) { @is_within(limit) }
    }
  }

// One worker for each share of the model's stations, with the jobs that start there.
pub fn share_out(model: Model, count: Size, limits: Limits = Limits {}) -> List<Worker> {
  claim result.size == count
  claim every worker in result {
    worker.timeline.done.is_empty() and worker.throttle.waste == 0
  }

  claim every worker in result { worker.throttle.limits == limits }
  claim every worker in result {
    worker.is_new() and worker.layout == Layout { stations: model.stations.size, workers: count }
  }

  claim every worker in result {
    identical(worker.timeline.model, model) and worker.owes_nothing()
  }

  claim every id, worker in result {
    worker.id == id and worker.round == 0 and worker.answered == 0 and worker.settled == 0
  }

  layout = Layout { stations: model.stations.size, workers: count }
  var shares = List.filled(count, List<Arrival>())
  arrivals = model.first_arrivals()
  for at, arrival in arrivals {
    invariant shares.size == count
    invariant every id, share in shares {
      every each in share {
        layout.owner_of(each.station) == id and each.job < at and model.begins_with(each)
      }
    }

    invariant every share in shares { is_by_job(share) }
    invariant every each in arrivals[..at] {
      0 <= layout.owner_of(each.station) < count and shares[layout.owner_of(each.station)].has(each)
    }

    shares[layout.owner(arrival.station)].push(arrival)
  }

  prove every id, share in shares { layout.is_share(model, id, share) }
  List.filled_by(count, id => Worker {
    id,
    layout,
    timeline: Timeline.new(model, id, shares[id]),
    outbox: Outbox.new(id),
    inbox: Inbox.new(),
    throttle: Throttle.new(limits),
  })
}

pub fn Worker.is_wary(self) -> Bool {
  claim if @throttle.waste == 0 { not result }

  @throttle.is_wary(held: @timeline.done.size)
}

fn Worker.is_held_back(self) -> Bool {
  most = @throttle.max_ahead(held: @timeline.done.size) else return false
  @timeline.next_time() - @settled > most
}

// Whether it has nothing to run or to send until a packet comes.
pub fn Worker.is_waiting(self) -> Bool {
  @outbox.unconfirmed.is_empty() and (@is_held_back() or @timeline.next_time() == end_of_time)
}

// Runs the earliest event that this worker knows of. Returns false if there's none, or if it's held
// back.
pub fn Worker.run_next(edit self, model: Model) -> Bool {
  proved require identical(model, @timeline.model), @owes_nothing()
  claim @has_only_worked(old self)
  claim @stays_clear(old self, end_of_time)
  claim @has_heard_nothing(old self)

  // An event at the settled time is always run.
  claim if (old @timeline).next_time() <= @settled < end_of_time { result }

  // Running ahead never takes it past its limit on states.
  spec max_states = (old @throttle).limits.max_states
  claim if (old self).is_within(max_states) { @is_within(max_states) }

  // Nor does the limit hold it back while it has fewer.
  spec next = (old @timeline).next_time()
  spec has_room = if max_states is some(most) { old @timeline.done.size < most }
  spec is_near = if (old @throttle).limits.window is some(window) {
    next <= (old @settled) + window
  }

  spec is_trusted = not (old self).is_wary() or old @throttle.allowance > 0
  claim if @settled < next < end_of_time { result == (has_room and is_near and is_trusted) }

  if @is_held_back() { return false }
  step = @timeline.run_next(model) else return false
  @throttle.record_run()
  if step.caused is some(event) { _ = @send(Message { kind: :event, event }) }
  true
}

// Returns true if the message has to cross the network.
fn Worker.send(edit self, message: Message) -> Bool {
  proved require message.event.origin == @id,
    not @has_sent(message),
    message.event.time() >= @settled
  proved require every step in @timeline.done.items() { step.event.time() < message.event.time() }
  claim @timeline.done.items() == (old @timeline.done).items() and @has_heard_nothing(old self)
  claim @has_only_worked(old self) and @stays_clear(old self, message.event.time())
  claim every other: Message {
    @has_sent(other) == ((old self).has_sent(other) or other == message)
  }

  claim every other: Message {
    @timeline.issued.has(other) == (old @timeline.issued).has(other)
  }

  owner = @layout.owner(message.event.arrival.station)
  if owner != @id {
    @outbox.post(owner, message)
    return true
  }

  undone = @timeline.receive(message)
  prove undone.is_empty()  // So the panic below is never reached.
  if not undone.is_empty() {
    panic("an event comes after its cause, so it can't have run yet")
  }

  false
}

pub fn Worker.due_letters(edit self, now: Tick, timeout: TickCount) -> List<Letter> {
  claim every letter in result { @outbox.holds(letter) and letter.id.from == @id }
  claim identical(self, Worker { ..old self, outbox: @outbox })
  claim identical(@outbox.unconfirmed, old @outbox.unconfirmed) and @has_heard_nothing(old self)

  @outbox.due_letters(now, timeout)
}

// Even a repeat gets a receipt, since the first one may have been lost.
pub fn Worker.receive_letter(edit self, letter: Letter) -> (Receipt, Effect) {
  proved require @owes_nothing()
  proved require @inbox.has(letter.id.from, letter.id.number)
    or (@can_obey(letter.message) and letter.message.event.time() >= @settled)
  claim @stays_clear(old self, letter.message.event.time())
  claim @outbox.has_only_posted(old @outbox)
  claim @throttle.waste == (old @throttle.waste) + (old @timeline.done.size) - @timeline.done.size

  // A repeat changes no event, and a new letter's message reaches the timeline.
  claim if (old @inbox).has(letter.id.from, letter.id.number) {
    identical(@timeline, old @timeline)
      and identical(@outbox, old @outbox)
      and @has_heard_nothing(old self)
  } else {
    @has_heard(old self, letter)
  }

  is_new = @inbox.accept(letter.id.from, letter.id.number)
  effect: Effect = if is_new { @obey(letter.message) } else { :repeat }
  if effect is :rollback(undone, _) { @throttle.record_rollback(undone) }
  (Receipt { letter: letter.id, round: @round }, effect)
}

fn Worker.obey(edit self, message: Message) -> Effect {
  proved require @owes_nothing(), @can_obey(message), message.event.time() >= @settled
  claim @owes_nothing() and @has_only_sent(old self) and @has_obeyed(old self, message)
  claim @has_only_worked(old self) and @stays_clear(old self, message.event.time())
  claim old @timeline.done.size
    == @timeline.done.size + if result is :rollback(undone, _) { undone } else { 0 }

  was_canceled = @timeline.awaits(message.event)
  undone = @timeline.receive(message)
  cancellations_sent = @cancel_effects_of(undone)
  if not undone.is_empty() { return :rollback(undone.size, cancellations_sent) }
  if was_canceled { :canceled_early } else { :in_time }
}

// Returns how many of the cancellations are for other workers.
fn Worker.cancel_effects_of(edit self, undone: [Step]) -> Size {
  proved require every step in undone {
    every kept in @timeline.done.items() { kept.event.time() <= step.event.time() }
  }

  proved require have_own_effects(undone), every step in undone { step.event.time() >= @settled }
  proved require every step in undone {
    if step.caused is some(effect) {
      effect.origin == @id and not @has_sent(effect.cancellation())
    }
  }

  claim every message: Message {
    @has_sent(message)
      == ((old self).has_sent(message)
        or (message.kind is :cancellation and is_caused_by(message.event, undone)))
  }

  claim every message: Message {
    @timeline.issued.has(message) == (old @timeline.issued).has(message)
  }

  claim @has_only_worked(old self) and @has_heard_nothing(old self)
  claim @timeline.done.size == old @timeline.done.size
  claim every time: Time {
    if (old self).is_clear_before(time) and every step in undone { step.event.time() >= time } {
      @is_clear_before(time) and @timeline.keeps_past(old @timeline, time)
    }
  }

  var sent: Size = 0
  for at, step in undone {
    invariant @timeline.done.items() == (old @timeline.done).items()
    invariant every message: Message {
      @has_sent(message)
        == ((old self).has_sent(message)
          or (message.kind is :cancellation and is_caused_by(message.event, undone[..at])))
    }

    event = step.caused else continue
    if @send(Message { kind: :cancellation, event }) { sent += 1 }
  }

  sent
}

// A letter in transit is counted by its sender. If it reached its receiver after that one had
// answered, the receiver's answer may have missed it. So the sender works out its answer for that
// round first, and only then stops counting the letter.
pub fn Worker.receive_receipt(edit self, receipt: Receipt) {
  claim @has_given_up(old self, receipt.letter)

  @answer_in(receipt.round)
  @outbox.confirm(receipt.letter)
}

// Returns the answer, and the steps that the poll's news has settled, whose states are now
// released.
pub fn Worker.receive_poll(edit self, poll: Poll) -> (Answer, List<Step>) {
  proved require @is_clear_before(max(@settled, poll.settled))

  // It releases all the states from before the settled time, and no others.
  claim @settled >= poll.settled
    and (old @timeline.done).items() == result.1 + @timeline.done.items()
  claim every step in result.1 { step.event.time() < @settled }
  claim every step in @timeline.done.items() { step.event.time() >= @settled }
  claim @timeline.has_just_released(old @timeline, result.1) and @has_heard_nothing(old self)

  @answer_in(poll.round)
  @settled = max(@settled, poll.settled)  // An old poll may come after a newer one.
  released = @timeline.release_before(@settled)
  @throttle.record_release(released.size, held: @timeline.done.size)
  (Answer { from: @id, round: @round, earliest: @answered }, released)
}

// A worker works out its answer once for each round, and repeats it however often it's asked.
fn Worker.answer_in(edit self, round: Size) {
  // An answer is the earliest time that's open here: no later, and no earlier.
  claim if round > old @round {
    every time: Time { @is_clear_before(time) == (time <= @answered) }
  }

  if round <= @round { return }
  @round = round
  @answered = min(@timeline.next_time(), @outbox.earliest_time())
}
