// All the nodes together. Each method lets one node take one step, and returns the packets that it
// sends. The caller plays the network, and may deliver those in any order, any number of times.
part safety, delivery, settled

import ./history {
  has_arrival, is_due, is_history, is_in_order, is_served_after, same_visits_leave_same_state,
}
import ./mail { Letter, LetterId }
import ./model { Arrival, Model, Time, Visit, job_begins_once }
import ./rounds { Coordinator, Poll, Answer }
import ./throttle { Limits, StateLimit }
import ./ticks { Tick, TickCount }
import ./timeline { Event, Message, Step, state_by_visits }
import ./worker { Effect, Receipt, Worker, share_out }

pub type Packet = letter(Letter) | receipt(Receipt) | poll(Poll) | answer(Answer)

// What a delivery did, for whoever is watching.
pub type News =
  | nothing
  | received(worker: Size, Message, Effect)
  | released(worker: Size, before: Time, List<Step>)
  | round_over(round: Size, settled: Time)

pub spec fn News.released_steps(self) -> [Step] {
  if self is :released(_, _, steps) { steps } else { [] }
}

pub data Delivery { reply: Packet?, news: News }

pub type Cluster {
  pub readonly workers: List<Worker>,
  pub readonly coordinator: Coordinator,
  // Every packet that any node has ever sent.
  pub readonly sent: ProofOnly<SpecSet<Packet>> = proof_only(SpecSet<Packet>()),
  pub readonly model: ProofOnly<Model>,
  pub readonly limits: ProofOnly<Limits>,
}
  claim @workers.size >= 1
  // Every worker runs the same model under the same limits, from first to last.
  claim every worker in @workers { identical(worker.timeline.model, @model) }
  claim every worker in @workers { worker.throttle.limits == @limits }
  claim every method { identical(@model, old @model) and @limits == old @limits }
  // Every worker has sent all the events and cancellations that its steps and rollbacks called for.
  claim every worker in @workers { worker.owes_nothing() }
  // Each of those reaches its timeline once, or is still being sent. See delivery.stet.
  claim all_agree(@workers)
  // The settled time never moves backward.
  claim every method { @coordinator.settled >= old @coordinator.settled }
  // No worker has an event left to run, or a message unconfirmed, from before the settled time.
  claim every worker in @workers { worker.is_clear_before(@coordinator.settled) }
  // Nothing from before the settled time is ever undone.
  claim every method {
    @workers.size == old @workers.size and every id, worker in @workers {
      worker.timeline.keeps_past((old @workers)[id].timeline, old @coordinator.settled)
    }
  }
  // No worker takes more to be settled than is.
  claim every worker in @workers { worker.settled <= @coordinator.settled }
  // Only a poll releases steps.
  claim every method except [deliver, deliver_poll] { @has_just_released(old self, []) }
  // The claims above follow from these three, which are defined in safety.stet.
  claim are_in_step(@workers, @coordinator)
  claim every packet: Packet {
    if @sent.has(packet) { is_truthful(packet, @workers, @coordinator) }
  }
  claim answers_cover_all(@workers, @coordinator.round, @sent)
  // Only running an event could take a worker past a limit on its states.
  claim every method except [run_next] {
    every limit: StateLimit {
      if (old self).is_within(limit) { @is_within(limit) }
    }
  }

// The settled time never passes an event or a cancellation that hasn't been delivered.
pub proof fn undelivered_is_unsettled(cluster: Cluster, letter: Letter) {
  require cluster.sent.has(:letter(letter)), not is_delivered(letter.id, cluster.workers)
  claim letter.message.event.time() >= cluster.coordinator.settled
}

// Nor is a message delivered just because an inbox has taken its number. Each event or cancellation
// that has been made for a settled time, sent yet or not, has reached the timeline that it's for.
pub proof fn settled_messages_were_obeyed(cluster: Cluster, maker: Size, message: Message) {
  require maker < cluster.workers.size, cluster.workers[maker].timeline.issued.has(message)
  require message.event.time() < cluster.coordinator.settled

  spec owner = cluster.workers[maker].layout.owner_of(message.event.arrival.station)
  claim cluster.workers.get(owner) is some(keeper) and keeper.timeline.received.has(message)

  sent_is_received(cluster.workers, maker, message)
}

// A cancellation removes exactly its own event, from one worker to another. An event that's kept
// anywhere is at its station's owner, and is one whose cause hasn't been undone, unless its
// cancellation is still on its way.
pub proof fn only_wanted_events_are_kept(cluster: Cluster, keeper: Size, event: Event) {
  require keeper < cluster.workers.size, cluster.workers[keeper].timeline.keeps(event)
  claim cluster.workers[keeper].owns(event.arrival)
  claim cluster.workers.get(event.origin) is some(maker)
    and (maker.timeline.stands_by(event) or maker.is_sending(event.cancellation()))

  received_was_sent(cluster.workers, keeper, event.notice())
  if cluster.workers[event.origin].has_sent(event.cancellation()) {
    sent_is_received(cluster.workers, event.origin, event.cancellation())
  }
}

// And an event whose cause hasn't been undone is kept by its station's owner, or is on its way
// there.
pub proof fn wanted_events_are_kept(cluster: Cluster, maker: Size, event: Event) {
  require maker < cluster.workers.size, cluster.workers[maker].timeline.stands_by(event)

  spec owner = cluster.workers[maker].layout.owner_of(event.arrival.station)
  claim cluster.workers.get(owner) is some(keeper)
    and (keeper.timeline.keeps(event) or cluster.workers[maker].is_sending(event.notice()))

  sent_is_received(cluster.workers, maker, event.notice())
  if cluster.workers[owner].timeline.received.has(event.cancellation()) {
    received_was_sent(cluster.workers, owner, event.cancellation())
  }
}

pub spec fn Cluster.has_sent(self, packets: [Packet]) -> Bool {
  every packet in packets { @sent.has(packet) }
}

pub spec fn Cluster.is_within(self, max_states: StateLimit?) -> Bool {
  every worker in @workers { worker.is_within(max_states) }
}

pub fn Cluster.new(model: Model, workers: Size, limits: Limits) -> Cluster {
  require workers >= 1
  claim identical(result.model, model) and every visit: Visit { not result.has_released(visit) }
  claim every worker in result.workers { worker.timeline.done.is_empty() }
  claim result.limits == limits

  shares = share_out(model, workers, limits)
  proof agree_at_first(shares)
  Cluster {
    workers: shares,
    coordinator: Coordinator.new(workers),
    model: proof_only(model),
    limits: proof_only(limits),
  }
}

// Returns false if the worker has no event that it may run.
pub fn Cluster.run_next(edit self, worker: Size, model: Model) -> Bool {
  proved require identical(model, @model)
  claim identical(@sent, old @sent)
  claim if (old self).is_within(@limits.max_states) { @is_within(@limits.max_states) }

  spec before = @workers
  has_run = @workers[worker].run_next(model)
  proof agree_after_work(before, @workers, worker)
  has_run
}

pub fn Cluster.due_letters(edit self, worker: Size, now: Tick, timeout: TickCount) -> List<Packet> {
  claim @has_sent(result) and @sent.has_all(old @sent)

  spec (before, sent_before) = (@workers, @sent)
  packets = @workers[worker].due_letters(now, timeout).map(letter => Packet.letter(letter))
  @sent = proof_only(@sent.union(SpecSet.of(packets)))
  proof pins_hold(before, @workers, @coordinator.round, sent_before, @sent)
  proof agree_after_work(before, @workers, worker)
  packets
}

pub fn Cluster.poll(edit self) -> List<Packet> {
  claim @has_sent(result) and @sent.has_all(old @sent)

  spec (round_before, sent_before) = (@coordinator.round, @sent)
  packets = @coordinator.poll().map(poll => Packet.poll(poll))
  @sent = proof_only(@sent.union(SpecSet.of(packets)))

  // If the round is the same, no new receipt has been sent.
  proof pins_hold(@workers, @workers, round_before, sent_before, @sent)

  // If it's a new one, nobody has answered in it yet.
  prove @coordinator.round == round_before
    or every worker in @workers { worker.round < @coordinator.round }
  packets
}

pub fn Cluster.deliver(edit self, packet: Packet) -> Delivery {
  // This is all that's asked of the network: it doesn't make packets up.
  proved require @sent.has(packet)
  claim @sent.has_all(old @sent)
  claim if result.reply is some(reply) { @sent.has(reply) }
  claim @has_just_released(old self, result.news.released_steps())

  match packet {
    :letter(letter) => @deliver_letter(letter)
    :receipt(receipt) => @deliver_receipt(receipt)
    :poll(poll) => @deliver_poll(poll)
    :answer(answer) => @deliver_answer(answer)
  }
}

fn Cluster.deliver_letter(edit self, letter: Letter) -> Delivery {
  proved require @sent.has(:letter(letter))

  spec (before, sent_before) = (@workers, @sent)
  proof if not is_delivered(letter.id, before) { letter_is_new(before, letter) }
  (receipt, effect) = @workers[letter.id.to].receive_letter(letter)
  proof if is_delivered(letter.id, before) {
    agree_after_work(before, @workers, letter.id.to)
  } else {
    agree_after_letter(before, @workers, letter)
  }

  @sent = proof_only(@sent.with_key(:receipt(receipt)))
  spec round = @coordinator.round
  proof pins_hold(before, @workers, round, sent_before, @sent)

  // If the receiver has already answered, the sender's answer covers this letter.
  prove if not is_delivered(letter.id, before) and receipt.round == round {
    is_pinned(letter.id, @workers, round, @sent)
  }

  prove every time: Time {
    if may_settle(time, @workers, round, @sent)
        and not is_delivered(letter.id, before)
        and receipt.round == round {
      letter.message.event.time() >= time
    }
  }

  Delivery { reply: :receipt(receipt), news: :received(letter.id.to, letter.message, effect) }
}

fn Cluster.deliver_receipt(edit self, receipt: Receipt) -> Delivery {
  proved require @sent.has(:receipt(receipt))

  spec (before, round) = (@workers, @coordinator.round)
  @workers[receipt.letter.from].receive_receipt(receipt)
  proof agree_after_receipt(before, @workers, receipt.letter)

  // If the letter was pinned, its sender has now answered, and counted it.
  prove if is_pinned(receipt.letter, before, round, @sent) { receipt.round == round }

  // So the round can settle nothing that it couldn't before.
  prove every time: Time {
    if may_settle(time, @workers, round, @sent) { may_settle(time, before, round, @sent) }
  }

  Delivery { reply: none, news: :nothing }
}

fn Cluster.deliver_poll(edit self, poll: Poll) -> Delivery {
  proved require @sent.has(:poll(poll))
  claim @has_just_released(old self, result.news.released_steps())

  spec before = @workers
  (answer, steps) = @workers[poll.to].receive_poll(poll)
  proof agree_after_work(before, @workers, poll.to)
  proof answer_covers(before, @workers, poll.to, @coordinator.round, @sent, answer)
  @sent = proof_only(@sent.with_key(:answer(answer)))
  proof releases_are_new(old self, self, poll.to, steps)
  Delivery { reply: :answer(answer), news: :released(poll.to, @workers[poll.to].settled, steps) }
}

fn Cluster.deliver_answer(edit self, answer: Answer) -> Delivery {
  proved require @sent.has(:answer(answer))

  if not @coordinator.receive_answer(answer) { return Delivery { reply: none, news: :nothing } }
  Delivery { reply: none, news: :round_over(@coordinator.round, @coordinator.settled) }
}

// Every worker has released all of its steps before this time.
pub fn Cluster.released_before(self) -> Time {
  claim every worker in @workers { result <= worker.settled }
  claim any worker in @workers { result == worker.settled }

  slowest = @workers.min_by(worker => worker.settled) else panic("there's at least one worker")
  slowest.settled
}
