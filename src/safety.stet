// Why the settled time is safe: what stays true of a cluster, whatever the network does.
part of cluster

// No worker is ahead of the coordinator, and the coordinator has counted each answer that it has.
spec fn are_in_step(workers: [Worker], coordinator: Coordinator) -> Bool {
  coordinator.has_answered.size == workers.size
    and coordinator.earliest >= coordinator.settled
    and every id, worker in workers {
      worker.id == id
        and worker.round <= coordinator.round
        and (worker.round < coordinator.round or worker.answered >= coordinator.settled)
        and (not coordinator.has_answered[id]
          or (worker.round == coordinator.round and coordinator.earliest <= worker.answered))
    }
}

// What a packet says stays true from when it's sent, so it can't mislead however late it comes.
spec fn is_truthful(packet: Packet, workers: [Worker], coordinator: Coordinator) -> Bool {
  match packet {
    :letter(letter) => is_delivered(letter.id, workers)
      or (letter.id.from < workers.size and workers[letter.id.from].outbox.holds(letter))
    :receipt(receipt) =>
      is_delivered(receipt.letter, workers) and receipt.round <= coordinator.round
    :poll(poll) => poll.round <= coordinator.round and poll.settled <= coordinator.settled
    :answer(answer) => answer.from < workers.size
      and answer.round <= workers[answer.from].round
      and (answer.round < workers[answer.from].round
        or answer.earliest == workers[answer.from].answered)
  }
}

spec fn is_delivered(id: LetterId, workers: [Worker]) -> Bool {
  id.to < workers.size and workers[id.to].inbox.has(id.from, id.number)
}

// The sender can't stop counting this letter before it answers in this round, because every receipt
// for it, now or later, is from this round.
spec fn is_pinned(id: LetterId, workers: [Worker], round: Int, sent: SpecSet<Packet>) -> Bool {
  id.to < workers.size and workers[id.to].round == round and every earlier: Size {
    if earlier < round {
      not sent.has(:receipt(Receipt { letter: id, round: earlier }))
    }
  }
}

// Nothing yet forces this worker's answer in this round to be earlier than this time.
spec fn allows(
  worker: Worker,
  time: Int,
  workers: [Worker],
  round: Int,
  sent: SpecSet<Packet>,
) -> Bool {
  if worker.round == round { return worker.answered >= time }
  every id, message in worker.outbox.unconfirmed {
    if is_pinned(id, workers, round, sent) { message.event.time() >= time }
  }
}

spec fn may_settle(time: Int, workers: [Worker], round: Int, sent: SpecSet<Packet>) -> Bool {
  every worker in workers { allows(worker, time, workers, round, sent) }
}

// A worker that has answered carries on, and may be rolled back. But it never has anything open
// from before a time that this round could still settle.
spec fn answers_cover_all(workers: [Worker], round: Int, sent: SpecSet<Packet>) -> Bool {
  every time: Time {
    if may_settle(time, workers, round, sent) {
      every worker in workers {
        if worker.round == round { worker.is_clear_before(time) }
      }
    }
  }
}

// A step in which nobody answers and no letter is confirmed can't let a round settle a later time.
proof fn pins_hold(
  before: [Worker],
  after: [Worker],
  round: Int,
  sent_before: SpecSet<Packet>,
  sent_after: SpecSet<Packet>,
) {
  require after.size == before.size
  require every id, worker in after {
    worker.round == before[id].round
      and worker.answered == before[id].answered
      and worker.outbox.holds_all_of(before[id].outbox)
  }

  require every receipt: Receipt {
    if sent_after.has(:receipt(receipt)) and not sent_before.has(:receipt(receipt)) {
      after.get(receipt.letter.to)?.round == receipt.round
    }
  }

  claim every time: Time {
    if may_settle(time, after, round, sent_after) { may_settle(time, before, round, sent_before) }
  }

  prove every id: LetterId {
    if is_pinned(id, before, round, sent_before) { is_pinned(id, after, round, sent_after) }
  }
}

// A worker that answers counts all that it has open, so the round can settle nothing new.
proof fn answer_covers(
  before: [Worker],
  after: [Worker],
  id: Int,
  round: Int,
  sent_before: SpecSet<Packet>,
  answer: Answer,
) {
  require differ_only_at(before, after, id), answers_cover_all(before, round, sent_before)
  require before[id].round <= after[id].round <= round
  require identical(after[id].outbox, before[id].outbox),
    after[id].timeline.next_time() == before[id].timeline.next_time()
  require if after[id].round == before[id].round {
    after[id].answered == before[id].answered
  } else {
    every time: Time {
      after[id].is_clear_before(time) == (time <= after[id].answered)
    }
  }

  spec sent_after = sent_before.with_key(:answer(answer))
  claim answers_cover_all(after, round, sent_after)

  prove every letter: LetterId {
    if is_pinned(letter, before, round, sent_before) { is_pinned(letter, after, round, sent_after) }
  }

  prove every time: Time {
    every other in 0..after.size {
      if allows(after[other], time, after, round, sent_after) {
        allows(before[other], time, before, round, sent_before)
      }
    }
  }
}
