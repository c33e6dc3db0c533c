// Gets each message across a faulty network exactly once, by sending it until it's confirmed and
// ignoring the repeats. A message isn't held back for an earlier one, so they come in any order.
import ./model { Time, end_of_time }
import ./progress { Progress }
import ./ticks { Tick, TickCount }
import ./timeline { Message }

// The letters from one worker to another are numbered from 0.
pub data LetterId { from: Size, to: Size, number: Size }
pub data Letter { id: LetterId, message: Message }

data Retry { due: Tick, id: LetterId }

// A receiver that leaves retries unanswered for this many timeouts may be cut off. Only a few
// probes are then sent to it again, and the other retries are put aside until it confirms any
// letter.
const timeouts_before_probing = 3
const max_probes = 32

type Silence { since: Tick, probes: Set<LetterId> = Set(), put_aside: List<LetterId> = [] }
  claim @probes.size <= max_probes
  // Letters are only put aside behind a probe, and a probe never is.
  claim @put_aside.is_empty() or @probes.size == max_probes
  claim every probe in @probes { not @put_aside.has(probe) }

// Returns false if this retry is to be sent now.
fn Silence.puts_aside(edit self, id: LetterId, now: Tick, timeout: TickCount) -> Bool {
  claim @put_aside == if result { old @put_aside + [id] } else { old @put_aside }
  claim every probe in @probes { probe == id or (old @probes).has(probe) }

  if now - @since < timeouts_before_probing * timeout { return false }
  if @probes.size < max_probes { @probes.add(id) }
  if @probes.has(id) { return false }
  @put_aside.push(id)
  true
}

pub type Outbox {
  pub readonly from: Size,
  posted_to: Map<Size, Size> = Map(),
  pub readonly unconfirmed: Map<LetterId, Message> = Map(),
  unsent: List<LetterId> = [],
  retries: Deque<Retry> = Deque(),
  silences: Map<Size, Silence> = Map(),  // For each receiver with a retry since its last receipt.
  // Every message that has ever been posted, with the one letter that carries it.
  pub readonly posted: ProofOnly<SpecMap<Message, LetterId>> =
    proof_only(SpecMap<Message, LetterId>()),
}
  claim every id, _ in @unconfirmed {
    id.from == @from and id.number < (@posted_to.get(id.to) else 0)
  }
  claim every id, message in @unconfirmed { @posted.get(message) == id }
  claim every message: Message {
    if @posted.get(message) is some(id) { id.from == @from and id.number < @count_to(id.to) }
  }
  // A letter is never forgotten: until it's confirmed, it's waiting to be sent or sent again, or
  // it's put aside behind probes to the same receiver that are.
  claim every id, _ in @unconfirmed {
    @unsent.has(id) or is_to_be_retried(id, @retries.items()) or is_put_aside(id, @silences)
  }
  claim are_probed(@silences, @unconfirmed)
  // No letter carries two messages.
  claim every a: Message {
    every b: Message {
      if @posted.has(a) and @posted.get(a) == @posted.get(b) { a == b }
    }
  }

spec fn is_to_be_retried(id: LetterId, retries: [Retry]) -> Bool {
  any retry in retries { retry.id == id }
}

spec fn is_put_aside(id: LetterId, silences: Map<Size, Silence>) -> Bool {
  silences.get(id.to) is some(silence) and silence.put_aside.has(id)
}

spec fn are_probed(silences: Map<Size, Silence>, unconfirmed: Map<LetterId, Message>) -> Bool {
  every to, silence in silences {
    every probe in silence.probes { probe.to == to and unconfirmed.has(probe) }
  }
}

// How many letters it has ever posted to this worker.
pub spec fn Outbox.count_to(self, to: Size) -> Int { @posted_to.get(to) else 0 }

// Since `earlier`, it may have posted letters, under new numbers, but it has given none up.
pub spec fn Outbox.has_only_posted(self, earlier: Outbox) -> Bool {
  @holds_all_of(earlier)
    and (every to: Size { @count_to(to) >= earlier.count_to(to) })
    and every message: Message {
      if earlier.posted.has(message) {
        @posted.get(message) == earlier.posted.get(message)
      } else if @posted.get(message) is some(id) {
        id.number >= earlier.count_to(id.to) and @unconfirmed.get(id) == message
      } else {
        true
      }
    }
}

pub spec fn Outbox.holds(self, letter: Letter) -> Bool {
  @unconfirmed.get(letter.id) == letter.message
}

pub spec fn Outbox.holds_all_of(self, earlier: Outbox) -> Bool {
  every id, message in earlier.unconfirmed { @unconfirmed.get(id) == message }
}

pub spec fn Outbox.is_clear_before(self, time: Int) -> Bool {
  every _, message in @unconfirmed { message.event.time() >= time }
}

pub fn Outbox.new(from: Size) -> Outbox { Outbox { from } }

pub fn Outbox.post(edit self, to: Size, message: Message) {
  proved require not @posted.has(message)

  // It adds this message, and leaves the others alone.
  claim any id, held in @unconfirmed {
    id.to == to and held == message and not (old @unconfirmed).has(id)
  }

  claim @has_only_posted(old self) and @posted.get(message)?.to == to
  claim every other: Message {
    other == message or @posted.get(other) == (old @posted).get(other)
  }

  claim every id, held in @unconfirmed { (old @unconfirmed).get(id) == held or held == message }

  id = LetterId { from: @from, to, number: @posted_to.get(to) else 0 }
  @posted_to[to] = id.number + 1
  @unconfirmed[id] = message
  @unsent.push(id)
  @posted = proof_only(@posted.with_entry(message, id))
}

pub fn Outbox.confirm(edit self, id: LetterId) {
  // Any receipt puts all the letters for its sender back in line.
  claim not @silences.has(id.to)

  _ = @unconfirmed.swap_remove(id)
  if @silences.swap_remove(id.to) is some(silence) { @unsent.extend(silence.put_aside) }
}

// The letters to send now: new ones, and those that have waited `timeout` to be confirmed, unless
// they're put aside.
pub fn Outbox.due_letters(edit self, now: Tick, timeout: TickCount) -> List<Letter> {
  claim every letter in result { @holds(letter) }
  claim identical(self, Outbox {
    ..old self,
    unsent: @unsent,
    retries: @retries,
    silences: @silences,
  })

  var due = replace(edit @unsent, []), letters = List<Letter>()
  while @retries.first() is some(retry) and retry.due <= now {
    invariant every each, _ in @unconfirmed {
      due.has(each) or is_to_be_retried(each, @retries.items()) or is_put_aside(each, @silences)
    }

    invariant are_probed(@silences, @unconfirmed)

    Progress.step()
    id = retry.id
    @retries.pop_front()
    if not @unconfirmed.has(id) { continue }
    edit silence = @silences.get_or_insert_by(id.to, () => Silence { since: now })
    if not silence.puts_aside(id, now, timeout) { due.push(id) }
  }

  for at, id in due {
    invariant every each, _ in @unconfirmed {
      due[at..].has(each)
        or is_to_be_retried(each, @retries.items())
        or is_put_aside(each, @silences)
    }

    Progress.step()
    message = @unconfirmed.get(id) else continue
    letters.push(Letter { id, message })
    @retries.push_back(Retry { due: now + timeout, id })
  }

  letters
}

// The earliest time of any message that may still be on its way.
pub fn Outbox.earliest_time(self) -> Time {
  claim @is_clear_before(result)
  claim every time: Time {
    if @is_clear_before(time) { time <= result }
  }

  var earliest = end_of_time
  for _, message in @unconfirmed { earliest = min(earliest, message.event.time()) }
  earliest
}

// The letters that a worker has received. Only those that came out of turn take any memory.
pub type Inbox {
  first_missing: Map<Size, Size> = Map(),  // For each sender.
  out_of_turn: Set<(Size, Size)> = Set(),  // Each is a sender and a letter's number.
}

pub fn Inbox.new() -> Inbox { Inbox {} }

pub fn Inbox.has(self, from: Size, number: Size) -> Bool {
  number < (@first_missing.get(from) else 0) or @out_of_turn.has((from, number))
}

// Returns false if the letter is a repeat.
pub fn Inbox.accept(edit self, from: Size, number: Size) -> Bool {
  // A letter is accepted the first time that it comes, and never again.
  claim result == not (old self).has(from, number)
  claim result or identical(self, old self)
  claim every sender: Size {
    every other: Size {
      @has(sender, other) == ((old self).has(sender, other) or (sender == from and other == number))
    }
  }

  if @has(from, number) { return false }
  @out_of_turn.add((from, number))
  spec accepted = self
  var missing = @first_missing.get(from) else 0
  while @out_of_turn.has((from, missing)) {
    invariant every sender: Size {
      every other: Size {
        accepted.has(sender, other) == (@has(sender, other) or (sender == from and other < missing))
      }
    }

    _ = @out_of_turn.swap_remove((from, missing))
    missing += 1
  }

  @first_missing[from] = missing
  true
}
