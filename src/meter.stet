// Measures one station, as jobs come to it and leave it.
import ./model { Time, Visit }

// What a station did from one time to another. Totals are kept in place of means, to be exact.
pub data Figures {
  from: Time,
  to: Time,
  came: Size = 0,
  done: Size = 0,
  holds: Size = 0,
  busy: Time = 0,
  total_wait: i128 = 0,  // Of the visits that came.
  longest_wait: Time = 0,
  total_queue: i128 = 0,  // The number of jobs that were waiting, added up over each whole time.
  longest_queue: Size = 0,
}

// It's told of each arrival and departure in order of time, with a departure first if they tie.
// `so_far.to` is the latest of those times, which may still be before `so_far.from`.
pub type Meter { pub readonly so_far: Figures }

pub fn Meter.new(from: Time) -> Meter { Meter { so_far: Figures { from, to: 0 } } }

// Another meter for the same station, which counts nothing before this time.
pub fn Meter.restarted(self, from: Time) -> Meter {
  Meter { so_far: Figures { from, to: @so_far.to, holds: @so_far.holds } }
}

pub fn Meter.arrive(edit self, visit: Visit) {
  @so_far.extend_to(visit.arrival.time)
  @so_far.holds += 1
  if visit.arrival.time >= @so_far.from {
    wait = visit.starts - visit.arrival.time
    @so_far.came += 1
    @so_far.total_wait += wait
    @so_far.longest_wait = max(@so_far.longest_wait, wait)
  }
}

pub fn Meter.depart(edit self, time: Time) {
  @so_far.extend_to(time)
  @so_far.holds -= 1
  if time > @so_far.from { @so_far.done += 1 }
}

// It must have been told of any departure at this time, but of no arrival.
pub fn Meter.figures_to(self, time: Time) -> Figures {
  var figures = @so_far
  figures.extend_to(time)
  figures
}

// Adds a stretch in which no job comes or goes. A station is never idle while it holds a job, so
// one is being served and the rest are waiting.
fn Figures.extend_to(edit self, time: Time) {
  length = time - max(@from, @to)
  if length > 0 and @holds > 0 {
    @busy += length
    @total_queue += i128(@holds - 1) * length
    @longest_queue = max(@longest_queue, @holds - 1)
  }

  @to = time
}
