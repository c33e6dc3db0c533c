// The coordinator's side of a round, after Samadi's algorithm. It polls each worker for the
// earliest time that's still open there, and the least of the answers is the new settled time.
// Nobody stops for a round, so the answers come from different moments. `Worker.receive_receipt`
// says why no message can slip between them.
import ./model { Time, end_of_time }

// A poll also announces the result of the round before.
pub data Poll { to: Size, round: Size, settled: Time }
pub data Answer { from: Size, round: Size, earliest: Time }

// It begins as if a round 0 had ended, in which every worker answered time 0.
pub type Coordinator {
  pub readonly round: Size = 0,
  pub readonly settled: Time = 0,
  pub readonly earliest: Time = 0,  // The least of this round's answers so far.
  pub readonly has_answered: List<Bool>,
}

pub fn Coordinator.new(workers: Size) -> Coordinator {
  Coordinator { has_answered: List.filled(workers, true) }
}

pub fn Coordinator.is_round_over(self) -> Bool { not @has_answered.has(false) }

// Begins a round if the last one is over, and asks each worker that hasn't answered.
pub fn Coordinator.poll(edit self) -> List<Poll> {
  claim every poll in result { poll.round == @round and poll.settled == @settled }
  claim if (old self).is_round_over() {
    @round == old @round + 1
      and @earliest == end_of_time
      and @settled == old @settled
      and @has_answered.size == old @has_answered.size
      and not @has_answered.has(true)
  } else {
    identical(self, old self)
  }

  if @is_round_over() {
    @round += 1
    @earliest = end_of_time
    @has_answered = List.filled(@has_answered.size, false)
  }

  var polls = List<Poll>()
  for to, has_answered in @has_answered {
    if not has_answered { polls.push(Poll { to, round: @round, settled: @settled }) }
  }

  polls
}

// Returns true if this answer ends the round.
pub fn Coordinator.receive_answer(edit self, answer: Answer) -> Bool {
  if answer.round != @round or @has_answered[answer.from] { return false }
  @has_answered[answer.from] = true
  @earliest = min(@earliest, answer.earliest)
  if not @is_round_over() { return false }
  @settled = @earliest
  true
}
