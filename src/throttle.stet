// All the rules that hold a worker back from running ahead: the two limits that the user may set,
// and the worker's own wariness.
import ./model { Time }

pub type StateLimit = Int where 1 <= it <= 1_000_000_000

pub data Limits {
  window: Time? = none,            // How far past the settled time a worker may run.
  max_states: StateLimit? = none,  // How many saved states stop a worker from running ahead.
}

// An event that was sent by mistake can stay ahead of its cancellation, and cause more mistakes,
// for as long as workers run it on trust. So a worker whose waste is more than `patience` above the
// number of states that it holds turns wary, and then only a release lets it run ahead. It earns
// less for a state than it's forgiven, so its waste falls even if all of that is undone.
const patience = 200
const forgiven_per_state = 8
const earned_per_state = 4

// Each worker has one, and tells it of each event that it runs, undoes or releases. Below, `held`
// is the number of saved states that the worker holds.
pub type Throttle {
  pub readonly limits: Limits,
  pub readonly waste: Size = 0,      // The events that it has undone, less those forgiven.
  pub readonly allowance: Size = 0,  // How many more events it may run while it's wary.
}

pub fn Throttle.new(limits: Limits) -> Throttle { Throttle { limits } }

// How far past the settled time the worker may run for now, or none if there's no limit. Even a
// full worker runs the events at the settled time, since nothing is released until it has. So the
// earliest event of all is never held back for good: the rounds bring the settled time right up to
// it.
pub fn Throttle.max_ahead(self, held: Size) -> Time? {
  if @limits.max_states is some(most) and held >= most { return 0 }
  if @is_wary(held) and @allowance == 0 { return 0 }
  @limits.window
}

pub fn Throttle.is_wary(self, held: Size) -> Bool { @waste > patience + held }

pub fn Throttle.record_run(edit self) {
  if @allowance > 0 { @allowance -= 1 }
}

pub fn Throttle.record_rollback(edit self, undone: Size) { @waste += undone }

// `held` no longer counts the states that were released.
pub fn Throttle.record_release(edit self, released: Size, held: Size) {
  if released == 0 { return }  // What's left of the allowance is kept.
  @waste = max(0, @waste - forgiven_per_state * released)
  @allowance = if @is_wary(held) { earned_per_state * released } else { 0 }
}
