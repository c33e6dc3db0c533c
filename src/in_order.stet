// Runs a model on one worker, earliest arrival first, so that nothing is ever undone.
import ./model { Model, StationState, Visit }

pub fn run(model: Model, record: fn(Visit)) {
  var states = List.filled(model.stations.size, StationState {})
  var arrivals = Heap.of(model.first_arrivals(), (a, b) => a < b)
  while arrivals.pop((a, b) => a < b) is some(arrival) {
    edit state = states[arrival.station]
    visit = model.visit(state, arrival)
    state = state.after(visit)
    record(visit)
    if model.next_arrival(visit) is some(next) { arrivals.push(next, (a, b) => a < b) }
  }
}
