// The network's time, which has nothing to do with the model's.

// A moment, counted from the start of the run.
pub type Tick = Int where it >= 0

// A length of time, such as a timeout.
pub type TickCount = Int where it >= 0

// A length that an option can set: the period, the delay or an outage.
pub type TickSetting = Int where 1 <= it <= 1_000_000
