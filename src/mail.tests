import ./model { Arrival }
import ./samples { Few }
import ./timeline { Event }

fn message_at(time: Time) -> Message {
  arrival = Arrival { time, job: 0, station: 0 }
  Message { kind: :event, event: Event { arrival, origin: 0, serial: 0 } }
}

fn Outbox.due_times(edit self, now: Tick) -> List<Time> {
  @due_letters(now, timeout: 10).map(letter => letter.message.event.time())
}

test "a letter is sent again after each timeout, until it's confirmed" {
  var outbox = Outbox.new(0)
  outbox.post(1, message_at(7))
  outbox.post(1, message_at(3))
  expect outbox.due_times(0) == [7, 3]
  expect outbox.due_times(9).is_empty()
  expect outbox.due_times(10) == [7, 3]
  outbox.confirm(LetterId { from: 0, to: 1, number: 0 })
  expect outbox.due_times(20) == [3]
}

test "a letter holds the time back until it's confirmed, even if it's not yet sent" {
  var outbox = Outbox.new(0)
  outbox.post(1, message_at(7))
  outbox.post(2, message_at(3))
  expect outbox.earliest_time() == 3
  outbox.confirm(LetterId { from: 0, to: 2, number: 0 })
  expect outbox.earliest_time() == 7
  outbox.confirm(LetterId { from: 0, to: 1, number: 0 })
  expect outbox.earliest_time() == end_of_time
}

test "a silent receiver gets only probes, until any receipt from it brings back the rest" {
  var outbox = Outbox.new(0)
  for time in 0..100 { outbox.post(1 + time % 2, message_at(time)) }
  for now in 0..=30 by 10 { expect outbox.due_times(now).size == 100 }
  for now in 40..=90 by 10 {
    expect outbox.due_times(now) == List.filled_by(64, time => time)
  }

  expect outbox.earliest_time() == 0

  // A new letter is still sent at once.
  outbox.post(1, message_at(100))
  expect outbox.due_times(91) == [100]

  outbox.confirm(LetterId { from: 0, to: 2, number: 49 })
  expect outbox.due_times(92) == List.filled_by(17, at => 65 + 2 * at)
}

test "each letter is accepted the first time, and never again" (letters: List<(Few, Few)>) {
  var inbox = Inbox.new()
  for at, (from, number) in letters {
    expect inbox.accept(from, number) == not letters[..at].has((from, number))
  }
}

test "an inbox with no gaps keeps only a count" {
  var inbox = Inbox.new()
  for number in [2, 0, 3, 1] { expect inbox.accept(5, number) }
  expect inbox.out_of_turn.is_empty()
}
