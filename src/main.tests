// These tests run the real main on a simulated machine.
import server/scenarios { CommandResult, run_command }
import ./model { end_of_time }
import ./model_files { press_source, starting_with, workshop_source }
import ./samples { Sample, Small }

pub const saw_and_paint = `
  {"until": 6, "stations": [
    {"name": "saw", "jobs": 3, "service": {"min": 2, "max": 2}, "next": ["paint"]},
    {"name": "paint", "service": {"min": 3, "max": 3}}]}
  `

// Worked out by hand. Job 2 would reach paint at 6, which is the model's end.
const saw_and_paint_history = """
  event     time 0: job 0 reaches saw, waits 0, leaves for paint at 2
  event     time 0: job 1 reaches saw, waits 2, leaves for paint at 4
  event     time 0: job 2 reaches saw, waits 4, leaves for paint at 6
  event     time 2: job 0 reaches paint, waits 0, leaves the model at 5
  event     time 4: job 1 reaches paint, waits 1, leaves the model at 8

  """

pub fn with_tool(scene: fn()) {
  workshop = workshop_source.utf8() else panic("the example is text")
  scenarios.run(
    main,
    autostart: false,
    files: [("saw_and_paint.json", saw_and_paint), ("workshop.json", workshop)],
    scene,
  )
}

test "the history is printed in order" with scenarios {
  with_tool(() => {
    expect run_command("saw_and_paint.json --in-order")
      == CommandResult { stdout: saw_and_paint_history }
    expect run_command("saw_and_paint.json --history")
      == CommandResult { stdout: saw_and_paint_history }
    expect run_command("- --history", input: saw_and_paint)
      == CommandResult { stdout: saw_and_paint_history }
  })
}

test "going on to a station named good doesn't read like leaving the model" with scenarios {
  with_tool(() => {
    sorter = `
      {"until": 1, "stations": [
        {"name": "inspect", "jobs": 1, "service": {"min": 2, "max": 2}, "next": ["good"]},
        {"name": "good", "service": {"min": 1, "max": 1}}]}
      `
    expect run_command("- --history", input: sorter).stdout
      != run_command("- --history", input: sorter.replace(`["good"]`, "[]")).stdout
  })
}

test "a whole run shows the same history among its rollbacks, rounds and releases" with scenarios {
  with_tool(() => {
    output = run_command("workshop.json").stdout
    expect output.lines().filter(line => line.starts_with("event "))
      == run_command("workshop.json --in-order").stdout.lines()

    for line in [
      "rollback  tick 9: worker 0 gets job 0 at saw for time 8, undoes 2 events, sends 2 cancellations",
      "rollback  tick 15: worker 0 gets a cancellation of job 3 at saw for time 19, undoes 1 event,",
      "dropped   tick 14: worker 1 gets job 2 at paint for time 14, whose cancellation came first",
      "settled   tick 20: round 1, up to time 3",
      "released  tick 23: worker 0 frees 3 saved states from before time 3",
      "settled   tick 48: round 3, up to the end",
      "total     ticks 55, rounds 3, rollbacks 15",
      "total     events run 53, undone 33, settled 20",
      "total     states released 20, most held at once 21",
      "total     packets sent 88, lost 7, repeated 2",
    ] {
      expect output.contains(line)
    }
  })
}

test "a run repeats exactly, and each option changes the run but not the history" with scenarios {
  with_tool(() => {
    usual = run_command("workshop.json")
    history = run_command("workshop.json --in-order")
    expect run_command("workshop.json") == usual
    for option in [
      "workers 5", "speed 1", "window 2", "period 3", "loss 60", "repeats 90", "delay 20",
      "outage 9", "seed 2", "max-states 2",
    ] {
      expect run_command("workshop.json --{option}").stdout != usual.stdout
      expect run_command("workshop.json --history --{option}") == history
    }
  })
}

test "jobs from two stations are served in the order that they came, and then by number"
    with scenarios {
  source = `
    {"until": 3, "stations": [
      {"name": "slow", "jobs": 1, "service": {"min": 2, "max": 2}, "next": ["merge"]},
      {"name": "quick", "jobs": 2, "service": {"min": 1, "max": 1}, "next": ["merge"]},
      {"name": "merge", "jobs": 0, "service": {"min": 3, "max": 3}, "next": []}]}
    `
  expect_output(
    source,
    "--history",
    """
      event     time 0: job 0 reaches slow, waits 0, leaves for merge at 2
      event     time 0: job 1 reaches quick, waits 0, leaves for merge at 1
      event     time 0: job 2 reaches quick, waits 1, leaves for merge at 2
      event     time 1: job 1 reaches merge, waits 0, leaves the model at 4
      event     time 2: job 0 reaches merge, waits 2, leaves the model at 7
      event     time 2: job 2 reaches merge, waits 5, leaves the model at 10
      """,
  )
}

test "the model's own seed changes the history" with scenarios {
  with_tool(() => {
    reseeded = workshop_source.replace(`"seed": 1`, `"seed": 2`).utf8_lossy()
    history = run_command("- --in-order", input: reseeded)
    expect history.exit_code == 0 and history != run_command("workshop.json --in-order")
    expect run_command("- --history", input: reseeded) == history
  })
}

test "a model with nothing in it settles at once" with scenarios {
  with_tool(() => {
    expect run_command("- --history", input: `{"until": 5, "stations": []}`) == CommandResult {}
  })
}

// Worked out by hand, from `saw_and_paint_history`.
const saw_and_paint_report = """
  station   saw from 1 to 6: came 0, done 3, holds 0, busy 100.00%, wait mean - max -, queue mean 0.80 max 2
  station   paint from 1 to 6: came 2, done 1, holds 1, busy 80.00%, wait mean 0.50 max 1, queue mean 0.20 max 1
  model     from 1 to 6: left 1, bottleneck saw

  """

test "the report comes after the history, and only the totals follow it" with scenarios {
  with_tool(() => {
    for mode in ["in-order", "history"] {
      expect run_command("saw_and_paint.json --{mode} --report --warmup 1")
        == CommandResult { stdout: saw_and_paint_history + saw_and_paint_report }
    }

    usual = run_command("saw_and_paint.json").stdout
    expect run_command("saw_and_paint.json --report --warmup 1").stdout
      == usual.replace("total     ticks", saw_and_paint_report + "total     ticks")
  })
}

test "an empty span has nothing to measure" with scenarios {
  with_tool(() => {
    nothing = "model     nothing to measure\n"
    for input in [
      `{"until": 5, "stations": []}`,
      saw_and_paint.replace(`"jobs": 3`, `"jobs": 0`),
      saw_and_paint.replace(`"until": 6`, `"until": 0`),
    ] {
      expect run_command("- --history --report", input: input) == CommandResult { stdout: nothing }
    }

    for warmup in [6, 1_000_000_000_000_000_000] {
      expect run_command("saw_and_paint.json --history --report --warmup {warmup}")
        == CommandResult { stdout: saw_and_paint_history + nothing }
    }
  })
}

pub fn expect_output(source: [u8], options: Str, output: Str) {
  with_tool(() => {
    expect run_command("- {options}", input: source) == CommandResult { stdout: "{output}\n" }
  })
}

test "a quiet run prints only the report, whatever the faults" with scenarios {
  expect_output(
    workshop_source,
    "--workers 5 --loss 60 --outage 40 --seed 7 --report --quiet",
    """
      station   saw from 0 to 20: came 7, done 5, holds 2, busy 100.00%, wait mean 4.86 max 8, queue mean 1.60 max 2
      station   drill from 0 to 20: came 3, done 2, holds 1, busy 40.00%, wait mean 0.00 max 0, queue mean 0.00 max 0
      station   paint from 0 to 20: came 5, done 5, holds 0, busy 60.00%, wait mean 0.00 max 0, queue mean 0.00 max 0
      station   inspect from 0 to 20: came 5, done 5, holds 0, busy 40.00%, wait mean 0.00 max 0, queue mean 0.00 max 0
      station   ship from 0 to 20: came 0, done 0, holds 0, busy 0.00%, wait mean - max -, queue mean 0.00 max 0
      model     from 0 to 20: left 0, bottleneck saw
      """,
  )
}

test "of the busiest stations, the bottleneck has the longest queue, and then is the earliest"
    with scenarios {
  source = `
    {"until": 8, "stations": [
      {"name": "a", "jobs": 1, "service": {"min": 8, "max": 8}},
      {"name": "b", "jobs": 2, "service": {"min": 7, "max": 7}},
      {"name": "c", "jobs": 2, "service": {"min": 7, "max": 7}},
      {"name": "d", "jobs": 2, "service": {"min": 1, "max": 1}}]}
    `
  expect_output(
    source,
    "--report --quiet",
    """
      station   a from 0 to 8: came 1, done 1, holds 0, busy 100.00%, wait mean 0.00 max 0, queue mean 0.00 max 0
      station   b from 0 to 8: came 2, done 1, holds 1, busy 100.00%, wait mean 3.50 max 7, queue mean 0.88 max 1
      station   c from 0 to 8: came 2, done 1, holds 1, busy 100.00%, wait mean 3.50 max 7, queue mean 0.88 max 1
      station   d from 0 to 8: came 2, done 2, holds 0, busy 25.00%, wait mean 0.50 max 1, queue mean 0.13 max 1
      model     from 0 to 8: left 5, bottleneck b
      """,
  )
}

test "a job that's done just at the end has left, unless it's bound for another station"
    with scenarios {
  source = `
    {"until": 4, "stations": [
      {"name": "a", "jobs": 1, "service": {"min": 4, "max": 4}, "next": []},
      {"name": "b", "jobs": 1, "service": {"min": 4, "max": 4}, "next": ["c"]},
      {"name": "c", "jobs": 0, "service": {"min": 1, "max": 1}, "next": []}]}
    `
  expect_output(
    source,
    "--history --report --quiet",
    """
      station   a from 0 to 4: came 1, done 1, holds 0, busy 100.00%, wait mean 0.00 max 0, queue mean 0.00 max 0
      station   b from 0 to 4: came 1, done 1, holds 0, busy 100.00%, wait mean 0.00 max 0, queue mean 0.00 max 0
      station   c from 0 to 4: came 0, done 0, holds 0, busy 0.00%, wait mean - max -, queue mean 0.00 max 0
      model     from 0 to 4: left 1, bottleneck a
      """,
  )
}

const sawmill = `
  {"until": 1000000000000000000, "stations": [
    {"name": "saw", "jobs": 3, "service": {"min": 4, "max": 4}, "next": ["ship"]},
    {"name": "ship", "service": {"min": 1, "max": 1}},
    {"name": "spare", "service": {"min": 1, "max": 1}}]}
  `

test "a slice comes before the first event at or after its end" with scenarios {
  expect_output(
    sawmill,
    "--history --report --every 5",
    """
      event     time 0: job 0 reaches saw, waits 0, leaves for ship at 4
      event     time 0: job 1 reaches saw, waits 4, leaves for ship at 8
      event     time 0: job 2 reaches saw, waits 8, leaves for ship at 12
      event     time 4: job 0 reaches ship, waits 0, leaves the model at 5
      slice     saw from 0 to 5: came 3, done 1, holds 2, busy 100.00%, wait mean 4.00 max 8, queue mean 1.80 max 2
      slice     ship from 0 to 5: came 1, done 1, holds 0, busy 20.00%, wait mean 0.00 max 0, queue mean 0.00 max 0
      event     time 8: job 1 reaches ship, waits 0, leaves the model at 9
      slice     saw from 5 to 10: came 0, done 1, holds 1, busy 100.00%, wait mean - max -, queue mean 0.60 max 1
      slice     ship from 5 to 10: came 1, done 1, holds 0, busy 20.00%, wait mean 0.00 max 0, queue mean 0.00 max 0
      event     time 12: job 2 reaches ship, waits 0, leaves the model at 13
      slice     saw from 10 to 13: came 0, done 1, holds 0, busy 66.67%, wait mean - max -, queue mean 0.00 max 0
      slice     ship from 10 to 13: came 1, done 1, holds 0, busy 33.33%, wait mean 0.00 max 0, queue mean 0.00 max 0
      station   saw from 0 to 13: came 3, done 3, holds 0, busy 92.31%, wait mean 4.00 max 8, queue mean 0.92 max 2
      station   ship from 0 to 13: came 3, done 3, holds 0, busy 23.08%, wait mean 0.00 max 0, queue mean 0.00 max 0
      station   spare from 0 to 13: came 0, done 0, holds 0, busy 0.00%, wait mean - max -, queue mean 0.00 max 0
      model     from 0 to 13: left 3, bottleneck saw
      """,
  )
}

test "jobs from before the warm-up count toward done, holds, busy and queue" with scenarios {
  source = `
    {"until": 11, "stations": [
      {"name": "cut", "jobs": 4, "service": {"min": 2, "max": 2}, "next": ["glue"]},
      {"name": "glue", "service": {"min": 5, "max": 5}}]}
    `
  expect_output(
    source,
    "--in-order --report --warmup 3 --every 3",
    """
      event     time 0: job 0 reaches cut, waits 0, leaves for glue at 2
      event     time 0: job 1 reaches cut, waits 2, leaves for glue at 4
      event     time 0: job 2 reaches cut, waits 4, leaves for glue at 6
      event     time 0: job 3 reaches cut, waits 6, leaves for glue at 8
      event     time 2: job 0 reaches glue, waits 0, leaves the model at 7
      event     time 4: job 1 reaches glue, waits 3, leaves the model at 12
      slice     cut from 3 to 6: came 0, done 2, holds 1, busy 100.00%, wait mean - max -, queue mean 1.33 max 2
      slice     glue from 3 to 6: came 1, done 0, holds 2, busy 100.00%, wait mean 3.00 max 3, queue mean 0.67 max 1
      event     time 6: job 2 reaches glue, waits 6, leaves the model at 17
      event     time 8: job 3 reaches glue, waits 9, leaves the model at 22
      slice     cut from 6 to 9: came 0, done 1, holds 0, busy 66.67%, wait mean - max -, queue mean 0.00 max 0
      slice     glue from 6 to 9: came 2, done 1, holds 3, busy 100.00%, wait mean 7.50 max 9, queue mean 1.67 max 2
      station   cut from 3 to 11: came 0, done 3, holds 0, busy 62.50%, wait mean - max -, queue mean 0.50 max 2
      station   glue from 3 to 11: came 3, done 1, holds 3, busy 100.00%, wait mean 6.00 max 9, queue mean 1.38 max 2
      model     from 3 to 11: left 1, bottleneck glue
      """,
  )
}

test "slices in which nothing comes or goes are skipped" with scenarios {
  source = `
    {"until": 1000000000000000000, "stations": [
      {"name": "kiln", "jobs": 2, "service": {"min": 1000000000, "max": 1000000000}}]}
    `
  expect_output(
    source,
    "--report --every 1 --quiet",
    """
      slice     kiln from 0 to 1: came 2, done 0, holds 2, busy 100.00%, wait mean 500000000.00 max 1000000000, queue mean 1.00 max 1
      slice     kiln from 999999999 to 1000000000: came 0, done 1, holds 1, busy 100.00%, wait mean - max -, queue mean 1.00 max 1
      slice     kiln from 1999999999 to 2000000000: came 0, done 1, holds 0, busy 100.00%, wait mean - max -, queue mean 0.00 max 0
      station   kiln from 0 to 2000000000: came 2, done 2, holds 0, busy 100.00%, wait mean 500000000.00 max 1000000000, queue mean 0.50 max 1
      model     from 0 to 2000000000: left 2, bottleneck kiln
      """,
  )
}

test "a warm-up that lasts until the last job leaves has no slices" with scenarios {
  expect_output(
    sawmill,
    "--report --warmup 13 --every 2 --quiet",
    """
      model     nothing to measure
      """,
  )
}

fn is_report(line: Str) -> Bool { line.cut(' ').0 is "slice" | "station" | "model" }

fn number_after(line: Str, words: Str) -> Int? { (try line.cut_text(words).1).cut(':').0.to_int() }

// Checks that nothing is reported on before it's settled, and that each slice is in its place.
fn check_times(output: [Str]) {
  var settled = 0, last_event = 0, last_reported = 0
  for at, line in output {
    if line.starts_with("settled ") {
      settled = number_after(line, "up to time ") else end_of_time
    } else if line.starts_with("event ") {
      last_event = number_after(line, " time ") else panic("an event has a time")
      expect last_event >= last_reported
    } else if is_report(line) and number_after(line, " to ") is some(to) {
      expect last_event < to <= settled
      expect is_report(output[at + 1]) or output[at + 1].cut(' ').0 is "event" | "total"
      last_reported = to
    }
  }
}

test "the report is the same on any workers, is settled, and changes no other line" (
  sample: Sample,
  warmup: Small,
  length: Small,
  workers: Small,
  seed: u8,
) with scenarios {
  with_tool(() => {
    input = sample.source()
    setup = "--workers {workers} --loss 30 --repeats 30 --outage 9 --seed {seed}"
    wanted = "--report --warmup {warmup - 1} --every {length}"
    outcome = run_command("- {setup} {wanted}", input: input)
    output = outcome.stdout.lines()
    expected = run_command("- --in-order --quiet {wanted}", input: input)
    expect outcome.exit_code == 0 and output.filter(is_report) == expected.stdout.lines()
    expect run_command("- --history --quiet {setup} {wanted}", input: input) == expected
    expect output.filter(line => not is_report(line))
      == run_command("- {setup}", input: input).stdout.lines()
    check_times(output)
  })
}

test "a limit on states changes no event or figure, and nothing at all if it isn't reached" (
  sample: Sample,
  most: Small,
  workers: Small,
  seed: u8,
) with scenarios {
  with_tool(() => {
    input = sample.source()
    command = "- --workers {workers} --loss 30 --outage 9 --seed {seed} --report --every 4"
    expect run_command("{command} --history --max-states {most}", input: input)
      == run_command("{command} --in-order", input: input)

    usual = run_command(command, input: input)
    held = usual.stdout.lines().filter_map(line => number_after(line, "most held at once "))[0]
    expect run_command("{command} --max-states {held + 1}", input: input) == usual
  })
}

test "a fast worker stops at its limit, and goes on after each release" with scenarios {
  expect_output(
    press_source(until: 5),
    "--workers 1 --speed 100 --loss 0 --repeats 0 --delay 1 --max-states 2",
    """
      settled   tick 12: round 1, up to time 2
      released  tick 21: worker 0 frees 2 saved states from before time 2
      event     time 0: job 0 reaches press, waits 0, leaves for press at 1
      event     time 1: job 0 reaches press, waits 0, leaves for press at 2
      settled   tick 22: round 2, up to time 2
      settled   tick 32: round 3, up to time 4
      released  tick 41: worker 0 frees 2 saved states from before time 4
      event     time 2: job 0 reaches press, waits 0, leaves for press at 3
      event     time 3: job 0 reaches press, waits 0, leaves for press at 4
      settled   tick 42: round 4, up to time 4
      settled   tick 52: round 5, up to the end
      released  tick 61: worker 0 frees 1 saved state from before the end
      event     time 4: job 0 reaches press, waits 0, leaves for press at 5
      total     ticks 61, rounds 5, rollbacks 0
      total     events run 5, undone 0, settled 5
      total     states released 5, most held at once 2
      total     packets sent 12, lost 0, repeated 0
      """,
  )
}

test "a window still holds back a worker that has room for more states" with scenarios {
  expect_output(
    press_source(until: 5),
    "--workers 1 --window 2 --max-states 4",
    """
      settled   tick 17: round 1, up to time 3
      released  tick 35: worker 0 frees 3 saved states from before time 3
      event     time 0: job 0 reaches press, waits 0, leaves for press at 1
      event     time 1: job 0 reaches press, waits 0, leaves for press at 2
      event     time 2: job 0 reaches press, waits 0, leaves for press at 3
      settled   tick 40: round 2, up to time 3
      settled   tick 54: round 3, up to the end
      released  tick 63: worker 0 frees 2 saved states from before the end
      event     time 3: job 0 reaches press, waits 0, leaves for press at 4
      event     time 4: job 0 reaches press, waits 0, leaves for press at 5
      total     ticks 63, rounds 3, rollbacks 0
      total     events run 5, undone 0, settled 5
      total     states released 5, most held at once 3
      total     packets sent 11, lost 2, repeated 0
      """,
  )
}

test "a run in order ignores the limit on states" with scenarios {
  expect_output(
    press_source(until: 5),
    "--in-order --max-states 1",
    """
      event     time 0: job 0 reaches press, waits 0, leaves for press at 1
      event     time 1: job 0 reaches press, waits 0, leaves for press at 2
      event     time 2: job 0 reaches press, waits 0, leaves for press at 3
      event     time 3: job 0 reaches press, waits 0, leaves for press at 4
      event     time 4: job 0 reaches press, waits 0, leaves for press at 5
      """,
  )
}

test "each worker has its own limit, and the most held counts them all" with scenarios {
  source = `
    {"until": 6, "stations": [
      {"name": "press", "jobs": 1, "service": {"min": 1, "max": 1}, "next": ["press"]},
      {"name": "kiln", "jobs": 1, "service": {"min": 1, "max": 1}, "next": ["kiln"]}]}
    `
  expect_output(
    source,
    "--workers 2 --speed 100 --loss 0 --repeats 0 --delay 1 --window 50 --max-states 3",
    """
      settled   tick 12: round 1, up to time 3
      released  tick 21: worker 0 frees 3 saved states from before time 3
      released  tick 21: worker 1 frees 3 saved states from before time 3
      event     time 0: job 0 reaches press, waits 0, leaves for press at 1
      event     time 0: job 1 reaches kiln, waits 0, leaves for kiln at 1
      event     time 1: job 0 reaches press, waits 0, leaves for press at 2
      event     time 1: job 1 reaches kiln, waits 0, leaves for kiln at 2
      event     time 2: job 0 reaches press, waits 0, leaves for press at 3
      event     time 2: job 1 reaches kiln, waits 0, leaves for kiln at 3
      settled   tick 22: round 2, up to time 3
      settled   tick 32: round 3, up to the end
      released  tick 41: worker 0 frees 3 saved states from before the end
      released  tick 41: worker 1 frees 3 saved states from before the end
      event     time 3: job 0 reaches press, waits 0, leaves for press at 4
      event     time 3: job 1 reaches kiln, waits 0, leaves for kiln at 4
      event     time 4: job 0 reaches press, waits 0, leaves for press at 5
      event     time 4: job 1 reaches kiln, waits 0, leaves for kiln at 5
      event     time 5: job 0 reaches press, waits 0, leaves for press at 6
      event     time 5: job 1 reaches kiln, waits 0, leaves for kiln at 6
      total     ticks 41, rounds 3, rollbacks 0
      total     events run 12, undone 0, settled 12
      total     states released 12, most held at once 6
      total     packets sent 16, lost 0, repeated 0
      """,
  )
}

test "a ring of workers with one state each gets through heavy faults" with scenarios {
  source = `
    {"until": 4, "stations": [
      {"name": "saw", "jobs": 1, "service": {"min": 1, "max": 1}, "next": ["drill"]},
      {"name": "drill", "jobs": 1, "service": {"min": 1, "max": 1}, "next": ["paint"]},
      {"name": "paint", "jobs": 1, "service": {"min": 1, "max": 1}, "next": ["saw"]}]}
    `
  expect_output(
    source,
    "--history --workers 3 --speed 50 --loss 60 --outage 40 --seed 7 --max-states 1",
    """
      event     time 0: job 0 reaches saw, waits 0, leaves for drill at 1
      event     time 0: job 1 reaches drill, waits 0, leaves for paint at 1
      event     time 0: job 2 reaches paint, waits 0, leaves for saw at 1
      event     time 1: job 0 reaches drill, waits 0, leaves for paint at 2
      event     time 1: job 1 reaches paint, waits 0, leaves for saw at 2
      event     time 1: job 2 reaches saw, waits 0, leaves for drill at 2
      event     time 2: job 0 reaches paint, waits 0, leaves for saw at 3
      event     time 2: job 1 reaches saw, waits 0, leaves for drill at 3
      event     time 2: job 2 reaches drill, waits 0, leaves for paint at 3
      event     time 3: job 0 reaches saw, waits 0, leaves for drill at 4
      event     time 3: job 1 reaches drill, waits 0, leaves for paint at 4
      event     time 3: job 2 reaches paint, waits 0, leaves for saw at 4
      """,
  )
}

const paint_shop = `
  {"until": 20, "stations": [
    {"name": "saw", "jobs": 2, "service": {"min": 3, "max": 3}, "next": ["paint"]},
    {"name": "paint", "jobs": 1, "service": {"min": 4, "max": 4}, "next": ["ship"]},
    {"name": "ship", "jobs": 0, "service": {"min": 1, "max": 1}, "next": []}]}
  `

test "the highest limit on states is accepted, and changes nothing" with scenarios {
  expect_output(
    paint_shop,
    "--max-states 1000000000",
    """
      settled   tick 25: round 1, up to time 3
      released  tick 33: worker 1 frees 1 saved state from before time 3
      released  tick 34: worker 0 frees 2 saved states from before time 3
      event     time 0: job 0 reaches saw, waits 0, leaves for paint at 3
      event     time 0: job 1 reaches saw, waits 3, leaves for paint at 6
      event     time 0: job 2 reaches paint, waits 0, leaves for ship at 4
      settled   tick 37: round 2, up to the end
      released  tick 41: worker 1 frees 2 saved states from before the end
      released  tick 45: worker 2 frees 3 saved states from before the end
      event     time 3: job 0 reaches paint, waits 1, leaves for ship at 8
      event     time 4: job 2 reaches ship, waits 0, leaves the model at 5
      event     time 6: job 1 reaches paint, waits 2, leaves for ship at 12
      event     time 8: job 0 reaches ship, waits 0, leaves the model at 9
      event     time 12: job 1 reaches ship, waits 0, leaves the model at 13
      total     ticks 45, rounds 2, rollbacks 0
      total     events run 8, undone 0, settled 8
      total     states released 8, most held at once 8
      total     packets sent 34, lost 3, repeated 0
      """,
  )
}

test "the report is the same under a limit on states" with scenarios {
  expect_output(
    paint_shop,
    "--workers 3 --loss 40 --max-states 2 --report --every 10 --quiet",
    """
      slice     saw from 0 to 10: came 2, done 2, holds 0, busy 60.00%, wait mean 1.50 max 3, queue mean 0.30 max 1
      slice     paint from 0 to 10: came 3, done 2, holds 1, busy 100.00%, wait mean 1.00 max 2, queue mean 0.30 max 1
      slice     ship from 0 to 10: came 2, done 2, holds 0, busy 20.00%, wait mean 0.00 max 0, queue mean 0.00 max 0
      slice     paint from 10 to 13: came 0, done 1, holds 0, busy 66.67%, wait mean - max -, queue mean 0.00 max 0
      slice     ship from 10 to 13: came 1, done 1, holds 0, busy 33.33%, wait mean 0.00 max 0, queue mean 0.00 max 0
      station   saw from 0 to 13: came 2, done 2, holds 0, busy 46.15%, wait mean 1.50 max 3, queue mean 0.23 max 1
      station   paint from 0 to 13: came 3, done 3, holds 0, busy 92.31%, wait mean 1.00 max 2, queue mean 0.23 max 1
      station   ship from 0 to 13: came 3, done 3, holds 0, busy 23.08%, wait mean 0.00 max 0, queue mean 0.00 max 0
      model     from 0 to 13: left 3, bottleneck paint
      """,
  )
}

test "a count of 1000 has no comma" with scenarios {
  output: List<Text> = [
    "settled   tick 12: round 1, up to the end",
    "released  tick 21: worker 0 frees 1000 saved states from before the end",
  ]
  events = List.filled_by(1000, job => {
    "event     time 0: job {job} reaches s0, waits {job}, leaves the model at {job + 1}"
  })

  totals: List<Text> = [
    "total     ticks 21, rounds 1, rollbacks 0",
    "total     events run 1000, undone 0, settled 1000",
    "total     states released 1000, most held at once 1000",
    "total     packets sent 4, lost 0, repeated 0",
  ]
  expect_output(
    starting_with([1000], 5),
    "--workers 1 --speed 1000000 --loss 0 --repeats 0 --delay 1",
    (output + events + totals).join("\n"),
  )
}
