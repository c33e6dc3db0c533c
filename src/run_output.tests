// When the lines of a run reach a pipe. Each test sets one kind of long work apart from the others.
import system { Stdout }
import ./model_files { model_of, parse, press_source, station_named }
import ./network { Faults, perfect }
import ./report { SliceLength }
import ./throttle { Limits }

// Standard output as the reader of a pipe gets it: in batches, one for each flush.
shared type Pipe { buffer: List<Text> = [], batches: List<List<Text>> = [] }

Pipe is Console {
  fn print(edit self, t: Str) { @buffer.push(t) }
  fn line(self, _l: LogLine) { panic("only whole lines are printed") }
}

Pipe is Stdout {
  fn flush(edit self) -> Stdout.flush {
    if not @buffer.is_empty() { @batches.push(replace(edit @buffer, [])) }
    :done
  }

  fn write(self, _data: [u8]) { panic("only whole lines are printed") }

  fn write_unbuffered(self, _data: [u8], _more_ms: Int) -> Stdout.write_unbuffered {
    panic("only whole lines are printed")
  }
}

with Stdout, Console = Pipe {}

const brisk = Setup { workers: 2, speed: 1_000_000, period: 10, faults: perfect, seed: 1 }

// Random delays spread the packets over many ticks, so that a tick seldom has two kinds of work.
// The tests below say what timing they need. Many seeds give all of that, and 3 is just one of
// them.
const spread_out = Setup { ..brisk, faults: Faults { ..perfect, delay: 50 }, period: 1, seed: 3 }

// Each third of this is several times the work between two flushes.
const many = 90_000

fn long_press() -> Model { parse(press_source(until: many)) }

// All of its events are at time 0, and its jobs then leave one at a time.
fn crowd() -> Model { model_of(1_000_000, [station_named("gate", jobs: many)]) }

// With no setup, the run is in order.
fn print_with_report(
  model: Model,
  detail: Detail,
  setup: Setup? = none,
  slice_length: SliceLength? = none,
) {
  var report: Report? = Report.new(model, 0, slice_length)
  _ = run_and_print(model, setup, detail, edit report)
}

// Every line with these words came after long work, during which the lines before it should have
// been flushed. So it has to begin a batch.
fn expect_flush_before(words: Str) {
  expect Console.batches.any(batch => batch[0].contains(words))
  for batch in Console.batches { expect not batch[1..].any(line => line.contains(words)) }

  // Freeing a large run's memory is long work too.
  expect Console.buffer.is_empty()
}

test "no line is kept in the buffer while workers wait for a poll" {
  // With a window of 0, each event has to wait for a round.
  waiting = Setup { ..brisk, limits: Limits { window: 0 }, period: many / 3 }
  model = parse(press_source(until: 5))
  match each(Detail.all) {
    :everything => {
      print_with_report(model, :everything, waiting)
      expect_flush_before("frees")
    }
    :history => {
      print_with_report(model, :history, waiting)
      expect_flush_before("event")
    }
    :nothing => {
      print_with_report(model, :nothing, waiting, slice_length: 2)
      expect_flush_before("press from 2 to 4")
    }
  }
}

test "no line is kept in the buffer while a worker runs events" {
  // The limit stops the worker until its first release. A tick's lines are printed after its work,
  // so the low speed leaves most of the next events to later ticks. The seed has to put enough of
  // those before the end of round 2.
  steady = Setup {
    ..spread_out,
    workers: 1,
    speed: 4000,
    period: 100,
    limits: Limits { max_states: many / 3 },
  }

  print_with_report(long_press(), :everything, steady)
  expect_flush_before("round 2,")
}

test "no line is kept in the buffer while a worker undoes events" {
  // The late job has to reach the press after that has run ahead, and a line has been printed.
  model = model_of(many, [
    station_named("press", jobs: 1, next: ["press"]),
    station_named("late", jobs: 1, next: ["press"]),
  ])
  print_with_report(model, :everything, spread_out)
  expect_flush_before("rollback ")
}

// Visits are merged once the last worker has heard that they're settled, which has to be in a later
// tick than the one that releases them. With eight idle workers, the gate's is seldom the last.
const with_idle_workers = Setup { ..spread_out, workers: 9 }

test "no line is kept in the buffer while a worker releases states" {
  print_with_report(crowd(), :everything, with_idle_workers)
  expect_flush_before("frees")
}

test "no line is kept in the buffer while visits are merged" {
  print_with_report(crowd(), :everything, with_idle_workers)
  expect_flush_before("job 0 reaches")
}

test "no line is kept in the buffer while the report measures visits" {
  print_with_report(long_press(), :nothing, each(none, some(brisk)), slice_length: many / 3)
  expect_flush_before("slice")
}

test "no slice is kept in the buffer while the report measures departures" {
  print_with_report(crowd(), :nothing, slice_length: many / 3)
  expect_flush_before("slice")
}

test "no event is kept in the buffer while the report measures departures" {
  print_with_report(crowd(), :history)
  expect_flush_before("station")
}

test "a run that prints a lot seldom flushes" {
  setup = each(none, some(Setup { ..brisk, speed: 4 }))
  print_with_report(long_press(), :everything, setup, slice_length: 1)
  expect Console.batches.size < 200
}
