// Output to a pipe or a file is buffered, so a line could wait there through any amount of work.
// Flushing each line would slow a run that prints a lot, so the work is counted instead.
import system { Stdout }

// Any loop that can run long without printing calls this each time around.
pub port Progress {
  step()
}

default Progress = Flusher {}

// A step takes a few microseconds at most, so a line waits for well under a second.
const steps_per_flush = 10_000

type Flusher { steps: Size = 0 }

Flusher is Progress {
  fn step(edit self) {
    @steps += 1
    if @steps % steps_per_flush == 0 { flush() }
  }
}

// If any output is lost, that's still reported at exit.
pub fn flush() { _ = Stdout.flush() }
