import ./model_files { parse, press_source }
import ./timeline { Event, Kind }

// A worker for each station. The slow job reaches `merge` at 5 and the quick one at 1, and `merge`
// passes them on to `end`.
fn junction() -> Model {
  parse(`
    {"until": 99, "stations": [
      {"name": "slow", "jobs": 1, "service": {"min": 5, "max": 5}, "next": ["merge"]},
      {"name": "quick", "jobs": 1, "service": {"min": 1, "max": 1}, "next": ["merge"]},
      {"name": "merge", "service": {"min": 6, "max": 6}, "next": ["end"]},
      {"name": "end", "service": {"min": 1, "max": 1}}]}
    `)
}

// Runs all that the worker can, and returns the new letters.
fn Worker.run_all(edit self) -> List<Letter> {
  while @run_next(junction()) {}
  @due_letters(now: 0, timeout: 1)
}

fn contents(letters: [Letter]) -> List<(Kind, Int, Int)> {
  letters.map(letter => {
    Message { kind, event } = letter.message
    (kind, Int(event.arrival.job), Int(event.time()))
  })
}

test "a late letter makes a worker rewind, and cancel what it wrongly sent" {
  var workers = share_out(junction(), 4)
  slow = workers[0].run_all()[0]
  quick = workers[1].run_all()[0]
  expect workers[2].receive_letter(slow).1 == :in_time
  wrong = workers[2].run_all()
  expect contents(wrong) == [(:event, 0, 11)]

  expect workers[2].receive_letter(quick).1 == :rollback(undone: 1, cancellations_sent: 1)
  expect workers[2].receive_letter(quick).1 == :repeat
  mended = workers[2].run_all()
  expect contents(mended) == [(:cancellation, 0, 11), (:event, 1, 7), (:event, 0, 13)]

  // The cancellation overtakes its event.
  for letter in mended { expect workers[3].receive_letter(letter).1 == :in_time }
  _ = workers[3].run_all()
  expect workers[3].receive_letter(wrong[0]).1 == :canceled_early
  _ = workers[3].run_all()
  expect workers[3].timeline.done.map(step => step.event.time()) == [7, 13]
}

test "a worker cancels its own events without the network" {
  var senders = share_out(junction(), 4), workers = share_out(junction(), 2)
  edit worker = workers[1]
  _ = worker.receive_letter(senders[0].run_all()[0])
  expect worker.run_all().is_empty()
  expect worker.receive_letter(senders[1].run_all()[0]).1
    == :rollback(undone: 2, cancellations_sent: 0)
  expect worker.run_all().is_empty()
  expect worker.timeline.done.map(step => step.event.time()) == [1, 5, 7, 13]
}

test "a letter is sent until its receipt comes" {
  var workers = share_out(junction(), 4)
  letter = workers[0].run_all()[0]
  (receipt, _) = workers[2].receive_letter(letter)
  expect workers[0].due_letters(now: 1, timeout: 1) == [letter]
  workers[0].receive_receipt(receipt)
  expect workers[0].due_letters(now: 2, timeout: 1).is_empty()
}

fn Worker.answer(edit self, round: Size) -> Time {
  @receive_poll(Poll { to: @id, round, settled: 0 }).0.earliest
}

test "an answer counts events that haven't run, and letters in transit" {
  var workers = share_out(junction(), 4)
  expect workers[0].answer(round: 1) == 0
  letter = workers[0].run_all()[0]
  expect workers[0].answer(round: 1) == 0
  expect workers[0].answer(round: 2) == 5
  (receipt, _) = workers[2].receive_letter(letter)
  workers[0].receive_receipt(receipt)
  expect workers[0].answer(round: 3) == end_of_time
  expect workers[2].answer(round: 3) == 5
}

test "a letter that's delivered between two workers' answers is still counted" {
  var workers = share_out(junction(), 4)
  letter = workers[0].run_all()[0]
  expect workers[2].answer(round: 1) == end_of_time
  (receipt, _) = workers[2].receive_letter(letter)
  workers[0].receive_receipt(receipt)
  expect workers[0].answer(round: 1) == 5
}

test "a poll releases what it settles, and an old one takes nothing back" {
  var workers = share_out(junction(), 1)
  edit worker = workers[0]
  _ = worker.run_all()
  (_, released) = worker.receive_poll(Poll { to: 0, round: 3, settled: 5 })
  expect released.map(step => step.event.time()) == [0, 0, 1]
  expect worker.receive_poll(Poll { to: 0, round: 2, settled: 1 }).1.is_empty()
  expect worker.settled == 5 and worker.round == 3
}

test "a window holds a worker back until more is settled" {
  (window, held_at) = each((1, 7), (2, 13))
  var workers = share_out(junction(), 1, Limits { window })
  edit worker = workers[0]
  _ = worker.run_all()
  expect worker.timeline.next_time() == 5
  _ = worker.receive_poll(Poll { to: 0, round: 1, settled: 5 })
  _ = worker.run_all()
  expect worker.timeline.next_time() == held_at
}

test "a full worker waits until a release leaves it fewer states" {
  var workers = share_out(junction(), 1, Limits { max_states: 3 })
  edit worker = workers[0]
  while worker.run_next(junction()) {}
  expect worker.timeline.done.map(step => step.event.time()) == [0, 0, 1]
  _ = worker.receive_poll(Poll { to: 0, round: 1, settled: 1 })
  while worker.run_next(junction()) {}
  expect worker.timeline.done.map(step => step.event.time()) == [1, 5, 7]
}

test "a full worker still rolls back, and then goes on" {
  var workers = share_out(junction(), 4, Limits { max_states: 1 })
  _ = workers[2].receive_letter(workers[0].run_all()[0])
  expect workers[2].run_next(junction())
  expect workers[2].receive_letter(workers[1].run_all()[0]).1
    == :rollback(undone: 1, cancellations_sent: 1)
  while workers[2].run_next(junction()) {}
  expect workers[2].timeline.done.map(step => step.event.time()) == [1]
}

test "a full worker runs the events at the settled time, and no later one" {
  var workers = share_out(junction(), 1, Limits { max_states: 1 })
  edit worker = workers[0]
  while worker.run_next(junction()) {}
  expect worker.timeline.done.map(step => step.event.time()) == [0, 0]
}

// The worker at `merge`, once it has run and undone this many events that were sent by mistake.
fn misled(mistakes: Size) -> Worker {
  var worker = share_out(junction(), 4)[2]
  for kind in Kind.all {
    for serial in 0..mistakes {
      event = Event { arrival: Arrival { time: 98, job: 0, station: 2 }, origin: 3, serial }
      id = LetterId { from: 3, to: 2, number: 2 * serial + Int(kind) }
      _ = worker.receive_letter(Letter { id, message: Message { kind, event } })
    }

    _ = worker.run_all()
  }

  worker
}

// Gives the worker at `merge` both of its jobs, for times 1 and 5.
fn Worker.get_jobs(edit self) {
  var senders = share_out(junction(), 4)
  for id in 0..2 { _ = @receive_letter(senders[id].run_all()[0]) }
}

test "a worker that only makes mistakes stops running ahead, until one of its steps is settled" {
  var worker = misled(202)  // The one state that it will hold makes up for one of these.
  worker.get_jobs()
  _ = worker.receive_poll(Poll { to: 2, round: 2, settled: 1 })
  expect contents(worker.run_all()) == [(:event, 1, 7)]
  _ = worker.receive_poll(Poll { to: 2, round: 3, settled: 2 })
  expect contents(worker.run_all()) == [(:event, 0, 13)]
}

test "a worker keeps running ahead after fewer mistakes" {
  var worker = misled(200)
  worker.get_jobs()
  _ = worker.receive_poll(Poll { to: 2, round: 2, settled: each(0, 1) })
  expect contents(worker.run_all()) == [(:event, 1, 7), (:event, 0, 13)]
}

test "a worker turns wary even while the settled time stands still" {
  var worker = misled(201)
  worker.get_jobs()
  expect worker.run_all().is_empty()
}

test "a wary worker earns more with each release, until its waste is forgiven" {
  model = parse(press_source(until: 999))
  var workers = share_out(model, 1), held = List<Size>()
  edit worker = workers[0]
  worker.throttle.record_rollback(800)
  for round in 1..=5 {
    while worker.run_next(model) {}
    held.push(worker.timeline.done.size)
    _ = worker.receive_poll(Poll { to: 0, round, settled: worker.timeline.next_time() })
  }

  expect held == [1, 4, 16, 64, 999 - 85]
}
