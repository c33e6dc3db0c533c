// Why each message reaches its timeline exactly once, whatever the network does.
part of cluster

spec fn all_agree(workers: [Worker]) -> Bool {
  opaque

  (every id, worker in workers { worker.id == id and worker.layout.workers == workers.size })
    and every sender in workers {
      every receiver in workers { agree(sender, receiver) }
    }
}

// The receiver's timeline has had a message just if its inbox has taken that letter's number. Until
// then the sender holds on to it. The receiver has had nothing that the sender didn't send.
spec fn agree(sender: Worker, receiver: Worker) -> Bool {
  sender.layout == receiver.layout
    and (every message: Message {
      if sender.outbox.posted.get(message) is some(id) and id.to == receiver.id {
        receiver.timeline.received.has(message) == receiver.inbox.has(id.from, id.number)
          and (receiver.timeline.received.has(message)
            or sender.outbox.unconfirmed.get(id) == message)
      }
    })
    and (every message: Message {
      if receiver.timeline.received.has(message) and message.event.origin == sender.id {
        sender.has_sent(message)
      }
    })
    and every number: Size {
      if receiver.inbox.has(sender.id, number) { number < sender.outbox.count_to(receiver.id) }
    }
}

spec fn differ_only_at(before: [Worker], after: [Worker], id: Int) -> Bool {
  0 <= id < before.size
    and after.size == before.size
    and every other in 0..after.size { other == id or identical(after[other], before[other]) }
}

proof fn agree_at_first(workers: [Worker]) {
  require every id, worker in workers {
    worker.id == id
      and worker.layout == workers[0].layout
      and worker.layout.workers == workers.size
      and worker.is_new()
  }

  claim all_agree(workers)

  unfold all_agree(workers)
}

// A step in which a worker gets no new letter, and gives none up.
proof fn agree_after_work(before: [Worker], after: [Worker], id: Int) {
  require all_agree(before), differ_only_at(before, after, id)
  require after[id].has_heard_nothing(before[id])
  claim all_agree(after)

  unfold all_agree(before)
  unfold all_agree(after)
}

// A letter that hasn't been delivered is fit for its receiver, whose timeline hasn't had it.
proof fn letter_is_new(workers: [Worker], letter: Letter) {
  require all_agree(workers), letter.id.from < workers.size, not is_delivered(letter.id, workers)
  require workers[letter.id.from].outbox.holds(letter)
  claim letter.id.to < workers.size and workers[letter.id.to].can_obey(letter.message)

  unfold all_agree(workers)
}

proof fn agree_after_letter(before: [Worker], after: [Worker], letter: Letter) {
  require all_agree(before), differ_only_at(before, after, letter.id.to)
  require letter.id.from < before.size, before[letter.id.from].outbox.holds(letter)
  require after[letter.id.to].has_heard(before[letter.id.to], letter)
  claim all_agree(after)

  unfold all_agree(before)
  unfold all_agree(after)
}

proof fn agree_after_receipt(before: [Worker], after: [Worker], id: LetterId) {
  require all_agree(before), differ_only_at(before, after, id.from), is_delivered(id, before)
  require after[id.from].has_given_up(before[id.from], id)
  claim all_agree(after)

  unfold all_agree(before)
  unfold all_agree(after)
}

proof fn received_was_sent(workers: [Worker], receiver: Int, message: Message) {
  require all_agree(workers), 0 <= receiver < workers.size
  require workers[receiver].timeline.received.has(message)
  claim workers.get(message.event.origin) is some(sender)
    and sender.has_sent(message)
    and sender.layout == workers[receiver].layout
}

proof fn sent_is_received(workers: [Worker], sender: Int, message: Message) {
  require all_agree(workers), 0 <= sender < workers.size, workers[sender].has_sent(message)

  spec owner = workers[sender].layout.owner_of(message.event.arrival.station)
  claim workers.get(owner) is some(receiver)
    and (receiver.timeline.received.has(message) or workers[sender].is_sending(message))
}

proof fn same_layout(workers: [Worker], a: Int, b: Int) {
  require all_agree(workers), 0 <= a < workers.size, 0 <= b < workers.size
  claim workers[a].layout == workers[b].layout and workers[a].layout.workers == workers.size
}
