import system { Stdout }
import ./model_files { parse, press_source }
import ./network { Faults, perfect }
import ./report { SliceLength }
import ./throttle { Limits }

// Standard output as the reader of a pipe gets it: in batches, one for each flush.
shared type Pipe { buffer: List<Text> = [], batches: List<List<Text>> = [] }

Pipe is Console {
  fn print(edit self, t: Str) { @buffer.push(t) }
  fn line(self, _l: LogLine) { panic("only whole lines are printed") }
}

Pipe is Stdout {
  fn flush(edit self) -> Stdout.flush {
    if not @buffer.is_empty() { @batches.push(replace(edit @buffer, [])) }
    :done
  }

  fn write(self, _data: [u8]) { panic("only whole lines are printed") }

  fn write_unbuffered(self, _data: [u8], _more_ms: Int) -> Stdout.write_unbuffered {
    panic("only whole lines are printed")
  }
}

const brisk = Setup { workers: 2, speed: 1_000_000, period: 10, faults: perfect, seed: 1 }

// A run on these workers, or else in order.
fn print_sliced(source: Str, setup: Setup?, detail: Detail, slice_length: SliceLength?) {
  model = parse(source)
  var report: Report? = Report.new(model, 0, slice_length)
  _ = run_and_print(model, setup, detail, edit report)
}

const crowd = `
  {"until": 1000000, "stations": [{"name": "gate", "jobs": 90000, "service": {"min": 1, "max": 1}}]}
  `

// With a long delay, the late job reaches the press long after that has run ahead.
const straggler = `
  {"until": 90000, "stations": [
    {"name": "press", "jobs": 1, "service": {"min": 1, "max": 1}, "next": ["press"]},
    {"name": "late", "jobs": 1, "service": {"min": 1, "max": 1}, "next": ["press"]}]}
  `

test "no line is kept in the buffer through long work of any kind" with Stdout, Console = Pipe {} {
  waiting = Setup { ..brisk, limits: Limits { window: 0 }, period: 30_000 }
  slow = Setup { ..brisk, faults: Faults { ..perfect, delay: 50 }, period: 1, seed: 3 }
  steady = Setup {
    ..slow,
    workers: 1,
    speed: 4000,
    period: 100,
    limits: Limits { max_states: 30_000 },
  }

  // In each run, every line with these words comes after long work.
  (source, setup, detail, length, words) = each<(Text, Setup?, Detail, SliceLength?, Str)>(
    // Waiting for a poll.
    (press_source(until: 5), waiting, :everything, none, "frees"),
    (press_source(until: 5), waiting, :history, none, "event"),
    (press_source(until: 5), waiting, :nothing, 2, "press from 2 to 4"),
    // Running, undoing, releasing and merging.
    (press_source(until: 90_000), steady, :everything, none, "round 2,"),
    (straggler, slow, :everything, none, "rollback "),
    (crowd, Setup { ..slow, workers: 9 }, :everything, none, "frees"),
    (crowd, Setup { ..slow, workers: 9 }, :everything, none, "job 0 reaches"),
    // Running in order, and measuring visits and departures.
    (press_source(until: 90_000), none, :nothing, 30_000, "slice"),
    (press_source(until: 90_000), brisk, :nothing, 30_000, "slice"),
    (crowd, none, :nothing, 30_000, "slice"),
    (crowd, none, :history, none, "station"),
  )
  print_sliced(source, setup, detail, length)
  expect Console.batches.any(batch => batch[0].contains(words))
  for batch in Console.batches { expect not batch[1..].any(line => line.contains(words)) }

  // Freeing a large run's memory is long work too.
  expect Console.buffer.is_empty()
}

test "a run that prints a lot seldom flushes" with Stdout, Console = Pipe {} {
  print_sliced(
    press_source(until: 90_000),
    each(none, some(Setup { ..brisk, speed: 4 })),
    :everything,
    1,
  )
  expect Console.batches.size < 200
}
