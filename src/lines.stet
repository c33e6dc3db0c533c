// The lines that the command prints. Each begins with a word that says what kind it is.
import ./model { Model, Visit }

pub fn event(model: Model, visit: Visit) -> Text {
  arrival = visit.arrival
  destination = if visit.next is some(next) {
    "for {model.stations[next].name}"
  } else {
    "for good"
  }

  "event     time {arrival.time}: job {arrival.job} reaches {model.stations[arrival.station].name}, "
    + "waits {visit.starts - arrival.time}, leaves {destination} at {visit.leaves}"
}
