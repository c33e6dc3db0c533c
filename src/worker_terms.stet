// The terms that the claims about a worker use. None of this runs.
part of worker

// These are all the first arrivals at one worker's stations, and every other has a worker too.
pub spec fn Layout.is_share(self, model: Model, worker: Int, share: [Arrival]) -> Bool {
  opaque

  is_by_job(share)
    and (every arrival in share {
      model.begins_with(arrival) and @owner_of(arrival.station) == worker
    })
    and every arrival: Arrival {
      if model.begins_with(arrival) {
        0 <= @owner_of(arrival.station) < @workers
          and (@owner_of(arrival.station) != worker or share.has(arrival))
      }
    }
}

spec fn is_by_job(arrivals: [Arrival]) -> Bool {
  every j in 0..arrivals.size {
    every i in 0..j { arrivals[i].job < arrivals[j].job }
  }
}

pub spec fn Worker.owns(self, arrival: Arrival) -> Bool { @layout.owner_of(arrival.station) == @id }

// The message is from another worker, is for this one, and hasn't come before.
pub spec fn Worker.can_obey(self, message: Message) -> Bool {
  @owns(message.event.arrival)
    and message.event.origin != @id
    and message.event.origin < @layout.workers
    and not @timeline.received.has(message)
}

// It has posted this message, or handed it to its own timeline.
pub spec fn Worker.has_sent(self, message: Message) -> Bool {
  @outbox.posted.has(message) or (message.event.origin == @id and @timeline.received.has(message))
}

// This message is in its outbox, and has no receipt yet.
pub spec fn Worker.is_sending(self, message: Message) -> Bool {
  @outbox.posted.get(message) is some(id) and @outbox.unconfirmed.get(id) == message
}

// It has sent all that its timeline has issued, and nothing else.
pub spec fn Worker.owes_nothing(self) -> Bool {
  every message: Message { @has_sent(message) == @timeline.issued.has(message) }
}

// It has no event left to run from before this time, and no such message that's unconfirmed.
pub spec fn Worker.is_clear_before(self, time: Int) -> Bool {
  @timeline.next_time() >= time and @outbox.is_clear_before(time)
}

// Before the time `cause`, it has neither undone a step nor opened up a time that was closed.
pub spec fn Worker.stays_clear(self, earlier: Worker, cause: Int) -> Bool {
  every time: Time {
    if earlier.is_clear_before(time) and time <= cause {
      @is_clear_before(time) and @timeline.keeps_past(earlier.timeline, time)
    }
  }
}

// It holds no more saved states than the limit, or else none of them came from running ahead.
pub spec fn Worker.is_within(self, max_states: StateLimit?) -> Bool {
  if max_states is some(most) and @timeline.done.size > most {
    every step in @timeline.done.items() { step.event.time() == @settled }
  }
}

// It has had no letter, and posted none.
pub spec fn Worker.is_new(self) -> Bool {
  @outbox.posted.is_empty()
    and (every message: Message {
      if @timeline.received.has(message) { message.event.origin == @id }
    })
    and every from: Size {
      every number: Size { not @inbox.has(from, number) }
    }
}

// Since `earlier`, it may have sent messages, but it has had none from another worker.
pub spec fn Worker.has_heard_nothing(self, earlier: Worker) -> Bool {
  @has_only_sent(earlier) and identical(@inbox, earlier.inbox) and every message: Message {
    if message.event.origin != @id {
      @timeline.received.has(message) == earlier.timeline.received.has(message)
    }
  }
}

// The same, but for this one letter, which its inbox has taken and its timeline has had.
pub spec fn Worker.has_heard(self, earlier: Worker, letter: Letter) -> Bool {
  @has_only_sent(earlier)
    and (every from: Size {
      every number: Size {
        @inbox.has(from, number)
          == (earlier.inbox.has(from, number)
            or (from == letter.id.from and number == letter.id.number))
      }
    })
    and @has_obeyed(earlier, letter.message)
}

// Of the messages from other workers, its timeline has had just this one since `earlier`.
pub spec fn Worker.has_obeyed(self, earlier: Worker, message: Message) -> Bool {
  every other: Message {
    if other.event.origin != @id {
      @timeline.received.has(other) == (earlier.timeline.received.has(other) or other == message)
    }
  }
}

// It has forgotten nothing that it had sent.
pub spec fn Worker.has_only_sent(self, earlier: Worker) -> Bool {
  @id == earlier.id
    and @layout == earlier.layout
    and @outbox.has_only_posted(earlier.outbox)
    and every message: Message {
      if earlier.timeline.received.has(message) { @timeline.received.has(message) }
    }
}

// Since `earlier`, it has stopped sending this letter, and has sent and received no other.
pub spec fn Worker.has_given_up(self, earlier: Worker, letter: LetterId) -> Bool {
  identical(self, Worker { ..earlier, outbox: @outbox, round: @round, answered: @answered })
    and identical(@outbox.posted, earlier.outbox.posted)
    and (every to: Size { @outbox.count_to(to) == earlier.outbox.count_to(to) })
    and every id, message in earlier.outbox.unconfirmed {
      id == letter or @outbox.unconfirmed.get(id) == message
    }
}

// Only its events and its throttle have changed, and it has posted letters. Its waste is the same.
spec fn Worker.has_only_worked(self, earlier: Worker) -> Bool {
  identical(self, Worker { ..earlier, timeline: @timeline, outbox: @outbox, throttle: @throttle })
    and @outbox.has_only_posted(earlier.outbox)
    and @throttle.waste == earlier.throttle.waste
}
