// The lines that the command prints. Each begins with a word that says what kind it is.
import ./figures { Figures }
import ./model { Model, Time, Visit, end_of_time }
import ./report { Slice, Summary }
import ./simulation { Counts, Happening, Totals }
import ./ticks { Tick }
import ./timeline { Message }

pub spec fn shows(line: [u8], model: Model, visit: Visit) -> Bool {
  opaque

  line == event(model, visit).bytes
}

// No other kind of line begins with the same letter.
pub spec fn is_event(line: [u8]) -> Bool { line.first() == 'e' }

pub fn event(model: Model, visit: Visit) -> Text {
  claim is_event(result)

  arrival = visit.arrival

  // A name is one word, so any "for WORD" could be a station.
  destination = if visit.next is some(next) {
    "for {model.stations[next].name}"
  } else {
    "the model"
  }

  "event     time {arrival.time}: job {arrival.job} reaches {model.stations[arrival.station].name}, "
    + "waits {visit.starts - arrival.time}, leaves {destination} at {visit.leaves}"
}

pub fn happening(model: Model, tick: Tick, what: Happening) -> Text {
  claim if what is :event(visit) {
    is_event(result) and shows(result, model, visit)
  } else {
    not is_event(result)
  }

  match what {
    :event(visit) => event(model, visit)
    :rollback(worker, cause, undone, cancellations_sent) => {
      "rollback  tick {tick}: worker {worker} gets {describe(model, cause)}, "
        + "undoes {counted(undone, "event")}, "
        + "sends {counted(cancellations_sent, "cancellation")}"
    }
    :canceled_early(worker, message) => {
      "dropped   tick {tick}: worker {worker} gets {describe(model, message)}, "
        + "whose cancellation came first"
    }
    :round_over(round, settled) => "settled   tick {tick}: round {round}, up to {moment(settled)}"
    :released(worker, before, states) => {
      "released  tick {tick}: worker {worker} frees "
        + "{counted(states, "saved state")} from before {moment(before)}"
    }
  }
}

// Scripts read these counts, so they can't have the commas of `with_noun`.
fn counted(count: Size, noun: Str) -> Text {
  if count == 1 { "1 {noun}" } else { "{count} {noun}s" }
}

fn describe(model: Model, message: Message) -> Text {
  arrival = message.event.arrival
  what = "job {arrival.job} at {model.stations[arrival.station].name} for time {arrival.time}"
  match message.kind {
    :event => what
    :cancellation => "a cancellation of {what}"
  }
}

fn moment(time: Time) -> Text {
  if time == end_of_time { "the end" } else { "time {time}" }
}

pub fn totals(run: Totals) -> List<Text> {
  claim every line in result { not is_event(line) }

  Totals { ticks, counts, traffic } = run
  Counts { events_run, events_undone, rollbacks, rounds, states_released, most_states_held } =
    counts
  [
    "total     ticks {ticks}, rounds {rounds}, rollbacks {rollbacks}",
    "total     events run {events_run}, undone {events_undone}, settled {events_run - events_undone}",
    "total     states released {states_released}, most held at once {most_states_held}",
    "total     packets sent {traffic.sent}, lost {traffic.lost}, repeated {traffic.repeated}",
  ]
}

pub fn slice(model: Model, rows: Slice) -> List<Text> {
  claim every line in result { not is_event(line) }

  rows.map(row => "slice     {figures_at(model, row.station, row.figures)}")
}

// The report's last lines. There's no summary if the span is empty.
pub fn summary(model: Model, measured: Summary?) -> List<Text> {
  claim every line in result { not is_event(line) }

  Summary { stations, left, bottleneck } = measured else return ["model     nothing to measure"]
  var lines = List<Text>()
  for station, figures in stations {
    lines.push("station   {figures_at(model, station, figures)}")
  }

  name = model.stations[bottleneck].name
  lines.push("model     {span(stations[bottleneck])}: left {left}, bottleneck {name}")
  lines
}

fn figures_at(model: Model, station: Size, figures: Figures) -> Text {
  Figures { came, done, holds, .. } = figures
  length = figures.to - figures.from
  wait = if came == 0 {
    "mean - max -"
  } else {
    "mean {ratio(figures.total_wait, came)} max {figures.longest_wait}"
  }

  "{model.stations[station].name} {span(figures)}: came {came}, done {done}, holds {holds}, "
    + "busy {ratio(i128(figures.busy) * 100, length)}%, wait {wait}, "
    + "queue mean {ratio(figures.total_queue, length)} max {figures.longest_queue}"
}

fn span(figures: Figures) -> Text { "from {figures.from} to {figures.to}" }

// With two decimals, and a half rounded up.
fn ratio(total: i128, count: Int) -> Text {
  require total >= 0, count > 0

  hundredths = (total * 100).div_round(count, :half_up) else never
  "{hundredths / 100}.{Int(hundredths % 100).zero_pad(2)}"
}
