// The report, as the command prints it.
import server/scenarios { CommandResult, run_command }
import ./main { expect_output, number_after, saw_and_paint, saw_and_paint_history, with_tool }
import ./model_files { workshop_source }
import ./samples { Sample, Small }

// Worked out by hand, from `saw_and_paint_history`.
const saw_and_paint_report = """
  station   saw from 1 to 6: came 0, done 3, holds 0, busy 100.00%, wait mean - max -, queue mean 0.80 max 2
  station   paint from 1 to 6: came 2, done 1, holds 1, busy 80.00%, wait mean 0.50 max 1, queue mean 0.20 max 1
  model     from 1 to 6: left 1, bottleneck saw

  """

const sawmill = `
  {"until": 1000000000000000000, "stations": [
    {"name": "saw", "jobs": 3, "service": {"min": 4, "max": 4}, "next": ["ship"]},
    {"name": "ship", "service": {"min": 1, "max": 1}},
    {"name": "spare", "service": {"min": 1, "max": 1}}]}
  `

fn is_report(line: Str) -> Bool { line.cut(' ').0 is "slice" | "station" | "model" }

// Checks that nothing is reported on before it's settled, and that each slice is in its place.
fn check_times(output: [Str]) {
  var settled = 0, last_event = 0, last_reported = 0
  for at, line in output {
    if line.starts_with("settled ") {
      settled = number_after(line, "up to time ") else end_of_time
    } else if line.starts_with("event ") {
      last_event = number_after(line, " time ") else panic("an event has a time")
      expect last_event >= last_reported
    } else if is_report(line) and number_after(line, " to ") is some(to) {
      expect last_event < to <= settled
      expect is_report(output[at + 1]) or output[at + 1].cut(' ').0 is "event" | "total"
      last_reported = to
    }
  }
}

test "the report comes after the history, and only the totals follow it" with scenarios {
  with_tool(() => {
    for mode in ["in-order", "history"] {
      expect run_command("saw_and_paint.json --{mode} --report --warmup 1")
        == CommandResult { stdout: saw_and_paint_history + saw_and_paint_report }
    }

    usual = run_command("saw_and_paint.json").stdout
    expect run_command("saw_and_paint.json --report --warmup 1").stdout
      == usual.replace("total     ticks", saw_and_paint_report + "total     ticks")
  })
}

test "an empty span has nothing to measure" with scenarios {
  with_tool(() => {
    nothing = "model     nothing to measure\n"
    for input in [
      `{"until": 5, "stations": []}`,
      saw_and_paint.replace(`"jobs": 3`, `"jobs": 0`),
      saw_and_paint.replace(`"until": 6`, `"until": 0`),
    ] {
      expect run_command("- --history --report", input: input) == CommandResult { stdout: nothing }
    }

    for warmup in [6, 1_000_000_000_000_000_000] {
      expect run_command("saw_and_paint.json --history --report --warmup {warmup}")
        == CommandResult { stdout: saw_and_paint_history + nothing }
    }
  })
}

test "a quiet run prints only the report, whatever the faults" with scenarios {
  expect_output(
    workshop_source,
    "--workers 5 --loss 60 --outage 40 --seed 7 --report --quiet",
    """
      station   saw from 0 to 20: came 7, done 5, holds 2, busy 100.00%, wait mean 4.86 max 8, queue mean 1.60 max 2
      station   drill from 0 to 20: came 3, done 2, holds 1, busy 40.00%, wait mean 0.00 max 0, queue mean 0.00 max 0
      station   paint from 0 to 20: came 5, done 5, holds 0, busy 60.00%, wait mean 0.00 max 0, queue mean 0.00 max 0
      station   inspect from 0 to 20: came 5, done 5, holds 0, busy 40.00%, wait mean 0.00 max 0, queue mean 0.00 max 0
      station   ship from 0 to 20: came 0, done 0, holds 0, busy 0.00%, wait mean - max -, queue mean 0.00 max 0
      model     from 0 to 20: left 0, bottleneck saw
      """,
  )
}

test "of the busiest stations, the bottleneck has the longest queue, and then is the earliest"
    with scenarios {
  source = `
    {"until": 8, "stations": [
      {"name": "a", "jobs": 1, "service": {"min": 8, "max": 8}},
      {"name": "b", "jobs": 2, "service": {"min": 7, "max": 7}},
      {"name": "c", "jobs": 2, "service": {"min": 7, "max": 7}},
      {"name": "d", "jobs": 2, "service": {"min": 1, "max": 1}}]}
    `
  expect_output(
    source,
    "--report --quiet",
    """
      station   a from 0 to 8: came 1, done 1, holds 0, busy 100.00%, wait mean 0.00 max 0, queue mean 0.00 max 0
      station   b from 0 to 8: came 2, done 1, holds 1, busy 100.00%, wait mean 3.50 max 7, queue mean 0.88 max 1
      station   c from 0 to 8: came 2, done 1, holds 1, busy 100.00%, wait mean 3.50 max 7, queue mean 0.88 max 1
      station   d from 0 to 8: came 2, done 2, holds 0, busy 25.00%, wait mean 0.50 max 1, queue mean 0.13 max 1
      model     from 0 to 8: left 5, bottleneck b
      """,
  )
}

test "a job that's done just at the end has left, unless it's bound for another station"
    with scenarios {
  source = `
    {"until": 4, "stations": [
      {"name": "a", "jobs": 1, "service": {"min": 4, "max": 4}, "next": []},
      {"name": "b", "jobs": 1, "service": {"min": 4, "max": 4}, "next": ["c"]},
      {"name": "c", "jobs": 0, "service": {"min": 1, "max": 1}, "next": []}]}
    `
  expect_output(
    source,
    "--history --report --quiet",
    """
      station   a from 0 to 4: came 1, done 1, holds 0, busy 100.00%, wait mean 0.00 max 0, queue mean 0.00 max 0
      station   b from 0 to 4: came 1, done 1, holds 0, busy 100.00%, wait mean 0.00 max 0, queue mean 0.00 max 0
      station   c from 0 to 4: came 0, done 0, holds 0, busy 0.00%, wait mean - max -, queue mean 0.00 max 0
      model     from 0 to 4: left 1, bottleneck a
      """,
  )
}

test "a slice comes before the first event at or after its end" with scenarios {
  expect_output(
    sawmill,
    "--history --report --every 5",
    """
      event     time 0: job 0 reaches saw, waits 0, leaves for ship at 4
      event     time 0: job 1 reaches saw, waits 4, leaves for ship at 8
      event     time 0: job 2 reaches saw, waits 8, leaves for ship at 12
      event     time 4: job 0 reaches ship, waits 0, leaves the model at 5
      slice     saw from 0 to 5: came 3, done 1, holds 2, busy 100.00%, wait mean 4.00 max 8, queue mean 1.80 max 2
      slice     ship from 0 to 5: came 1, done 1, holds 0, busy 20.00%, wait mean 0.00 max 0, queue mean 0.00 max 0
      event     time 8: job 1 reaches ship, waits 0, leaves the model at 9
      slice     saw from 5 to 10: came 0, done 1, holds 1, busy 100.00%, wait mean - max -, queue mean 0.60 max 1
      slice     ship from 5 to 10: came 1, done 1, holds 0, busy 20.00%, wait mean 0.00 max 0, queue mean 0.00 max 0
      event     time 12: job 2 reaches ship, waits 0, leaves the model at 13
      slice     saw from 10 to 13: came 0, done 1, holds 0, busy 66.67%, wait mean - max -, queue mean 0.00 max 0
      slice     ship from 10 to 13: came 1, done 1, holds 0, busy 33.33%, wait mean 0.00 max 0, queue mean 0.00 max 0
      station   saw from 0 to 13: came 3, done 3, holds 0, busy 92.31%, wait mean 4.00 max 8, queue mean 0.92 max 2
      station   ship from 0 to 13: came 3, done 3, holds 0, busy 23.08%, wait mean 0.00 max 0, queue mean 0.00 max 0
      station   spare from 0 to 13: came 0, done 0, holds 0, busy 0.00%, wait mean - max -, queue mean 0.00 max 0
      model     from 0 to 13: left 3, bottleneck saw
      """,
  )
}

test "slices in which nothing comes or goes are skipped" with scenarios {
  source = `
    {"until": 1000000000000000000, "stations": [
      {"name": "kiln", "jobs": 2, "service": {"min": 1000000000, "max": 1000000000}}]}
    `
  expect_output(
    source,
    "--report --every 1 --quiet",
    """
      slice     kiln from 0 to 1: came 2, done 0, holds 2, busy 100.00%, wait mean 500000000.00 max 1000000000, queue mean 1.00 max 1
      slice     kiln from 999999999 to 1000000000: came 0, done 1, holds 1, busy 100.00%, wait mean - max -, queue mean 1.00 max 1
      slice     kiln from 1999999999 to 2000000000: came 0, done 1, holds 0, busy 100.00%, wait mean - max -, queue mean 0.00 max 0
      station   kiln from 0 to 2000000000: came 2, done 2, holds 0, busy 100.00%, wait mean 500000000.00 max 1000000000, queue mean 0.50 max 1
      model     from 0 to 2000000000: left 2, bottleneck kiln
      """,
  )
}

test "jobs from before the warm-up count toward done, holds, busy and queue" with scenarios {
  source = `
    {"until": 11, "stations": [
      {"name": "cut", "jobs": 4, "service": {"min": 2, "max": 2}, "next": ["glue"]},
      {"name": "glue", "service": {"min": 5, "max": 5}}]}
    `
  expect_output(
    source,
    "--in-order --report --warmup 3 --every 3",
    """
      event     time 0: job 0 reaches cut, waits 0, leaves for glue at 2
      event     time 0: job 1 reaches cut, waits 2, leaves for glue at 4
      event     time 0: job 2 reaches cut, waits 4, leaves for glue at 6
      event     time 0: job 3 reaches cut, waits 6, leaves for glue at 8
      event     time 2: job 0 reaches glue, waits 0, leaves the model at 7
      event     time 4: job 1 reaches glue, waits 3, leaves the model at 12
      slice     cut from 3 to 6: came 0, done 2, holds 1, busy 100.00%, wait mean - max -, queue mean 1.33 max 2
      slice     glue from 3 to 6: came 1, done 0, holds 2, busy 100.00%, wait mean 3.00 max 3, queue mean 0.67 max 1
      event     time 6: job 2 reaches glue, waits 6, leaves the model at 17
      event     time 8: job 3 reaches glue, waits 9, leaves the model at 22
      slice     cut from 6 to 9: came 0, done 1, holds 0, busy 66.67%, wait mean - max -, queue mean 0.00 max 0
      slice     glue from 6 to 9: came 2, done 1, holds 3, busy 100.00%, wait mean 7.50 max 9, queue mean 1.67 max 2
      station   cut from 3 to 11: came 0, done 3, holds 0, busy 62.50%, wait mean - max -, queue mean 0.50 max 2
      station   glue from 3 to 11: came 3, done 1, holds 3, busy 100.00%, wait mean 6.00 max 9, queue mean 1.38 max 2
      model     from 3 to 11: left 1, bottleneck glue
      """,
  )
}

test "a warm-up that lasts until the last job leaves has no slices" with scenarios {
  expect_output(
    sawmill,
    "--report --warmup 13 --every 2 --quiet",
    """
      model     nothing to measure
      """,
  )
}

test "the report is the same on any workers, is settled, and changes no other line" (
  sample: Sample,
  warmup: Small,
  length: Small,
  workers: Small,
  seed: u8,
) with scenarios {
  with_tool(() => {
    input = sample.source()
    setup = "--workers {workers} --loss 30 --repeats 30 --outage 9 --seed {seed}"
    wanted = "--report --warmup {warmup - 1} --every {length}"
    outcome = run_command("- {setup} {wanted}", input: input)
    output = outcome.stdout.lines()
    expected = run_command("- --in-order --quiet {wanted}", input: input)
    expect outcome.exit_code == 0 and output.filter(is_report) == expected.stdout.lines()
    expect run_command("- --history --quiet {setup} {wanted}", input: input) == expected
    expect output.filter(line => not is_report(line))
      == run_command("- {setup}", input: input).stdout.lines()
    check_times(output)
  })
}
