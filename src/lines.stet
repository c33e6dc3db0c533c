// The lines that the command prints. Each begins with a word that says what kind it is.
import ./mail { Tick }
import ./model { Model, Time, Visit }
import ./simulation { Happening, Totals }
import ./timeline { Message, end_of_time }

pub spec fn shows(line: [u8], model: Model, visit: Visit) -> Bool {
  opaque

  line == event(model, visit).bytes
}

// No other kind of line begins with the same letter.
pub spec fn is_event(line: [u8]) -> Bool { line.first() == 'e' }

pub fn event(model: Model, visit: Visit) -> Text {
  claim is_event(result)

  arrival = visit.arrival

  // A name is one word, so any "for WORD" could be a station.
  destination = if visit.next is some(next) {
    "for {model.stations[next].name}"
  } else {
    "the model"
  }

  "event     time {arrival.time}: job {arrival.job} reaches {model.stations[arrival.station].name}, "
    + "waits {visit.starts - arrival.time}, leaves {destination} at {visit.leaves}"
}

pub fn happening(model: Model, tick: Tick, what: Happening) -> Text {
  claim if what is :event(visit) {
    is_event(result) and shows(result, model, visit)
  } else {
    not is_event(result)
  }

  match what {
    :event(visit) => event(model, visit)
    :rollback(worker, cause, undone, cancellations_sent) => {
      "rollback  tick {tick}: worker {worker} gets {describe(model, cause)}, "
        + "undoes {undone.with_noun("event", "events")}, "
        + "sends {cancellations_sent.with_noun("cancellation", "cancellations")}"
    }
    :canceled_early(worker, message) => {
      "dropped   tick {tick}: worker {worker} gets {describe(model, message)}, "
        + "whose cancellation came first"
    }
    :round_over(round, settled) => "settled   tick {tick}: round {round}, up to {moment(settled)}"
    :released(worker, before, states) => {
      "released  tick {tick}: worker {worker} frees "
        + "{states.with_noun("saved state", "saved states")} from before {moment(before)}"
    }
  }
}

fn describe(model: Model, message: Message) -> Text {
  arrival = message.event.arrival
  what = "job {arrival.job} at {model.stations[arrival.station].name} for time {arrival.time}"
  match message.kind {
    :event => what
    :cancellation => "a cancellation of {what}"
  }
}

fn moment(time: Time) -> Text {
  if time == end_of_time { "the end" } else { "time {time}" }
}

pub fn summary(totals: Totals) -> List<Text> {
  claim every line in result { not is_event(line) }

  Totals { events_run, events_undone, traffic, .. } = totals
  [
    "total     ticks {totals.ticks}, rounds {totals.rounds}, rollbacks {totals.rollbacks}",
    "total     events run {events_run}, undone {events_undone}, settled {events_run - events_undone}",
    "total     states released {totals.states_released}, most held at once {totals.most_states_held}",
    "total     packets sent {traffic.sent}, lost {traffic.lost}, repeated {traffic.repeated}",
  ]
}
