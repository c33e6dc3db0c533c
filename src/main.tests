// These tests run the real main on a simulated machine, and check the history that it prints. The
// other tests of the command import their helpers from here.
import server/scenarios { CommandResult, run_command }
import ./model_files { starting_with, workshop_source }

pub const saw_and_paint = `
  {"until": 6, "stations": [
    {"name": "saw", "jobs": 3, "service": {"min": 2, "max": 2}, "next": ["paint"]},
    {"name": "paint", "service": {"min": 3, "max": 3}}]}
  `

// Worked out by hand. Job 2 would reach paint at 6, which is the model's end.
pub const saw_and_paint_history = """
  event     time 0: job 0 reaches saw, waits 0, leaves for paint at 2
  event     time 0: job 1 reaches saw, waits 2, leaves for paint at 4
  event     time 0: job 2 reaches saw, waits 4, leaves for paint at 6
  event     time 2: job 0 reaches paint, waits 0, leaves the model at 5
  event     time 4: job 1 reaches paint, waits 1, leaves the model at 8

  """

pub fn with_tool(scene: fn()) {
  workshop = workshop_source.utf8() else panic("the example is text")
  scenarios.run(
    main,
    autostart: false,
    files: [("saw_and_paint.json", saw_and_paint), ("workshop.json", workshop)],
    scene,
  )
}

pub fn expect_output(source: [u8], options: Str, output: Str) {
  with_tool(() => {
    expect run_command("- {options}", input: source) == CommandResult { stdout: "{output}\n" }
  })
}

pub fn number_after(line: Str, words: Str) -> Int? {
  (try line.cut_text(words).1).cut(':').0.to_int()
}

test "the history is printed in order" with scenarios {
  with_tool(() => {
    expect run_command("saw_and_paint.json --in-order")
      == CommandResult { stdout: saw_and_paint_history }
    expect run_command("saw_and_paint.json --history")
      == CommandResult { stdout: saw_and_paint_history }
    expect run_command("- --history", input: saw_and_paint)
      == CommandResult { stdout: saw_and_paint_history }
  })
}

test "going on to a station named good doesn't read like leaving the model" with scenarios {
  with_tool(() => {
    sorter = `
      {"until": 1, "stations": [
        {"name": "inspect", "jobs": 1, "service": {"min": 2, "max": 2}, "next": ["good"]},
        {"name": "good", "service": {"min": 1, "max": 1}}]}
      `
    expect run_command("- --history", input: sorter).stdout
      != run_command("- --history", input: sorter.replace(`["good"]`, "[]")).stdout
  })
}

test "a whole run shows the same history among its rollbacks, rounds and releases" with scenarios {
  with_tool(() => {
    output = run_command("workshop.json").stdout
    expect output.lines().filter(line => line.starts_with("event "))
      == run_command("workshop.json --in-order").stdout.lines()

    for line in [
      "rollback  tick 9: worker 0 gets job 0 at saw for time 8, undoes 2 events, sends 2 cancellations",
      "rollback  tick 15: worker 0 gets a cancellation of job 3 at saw for time 19, undoes 1 event,",
      "dropped   tick 14: worker 1 gets job 2 at paint for time 14, whose cancellation came first",
      "settled   tick 20: round 1, up to time 3",
      "released  tick 23: worker 0 frees 3 saved states from before time 3",
      "settled   tick 48: round 3, up to the end",
      "total     ticks 55, rounds 3, rollbacks 15",
      "total     events run 53, undone 33, settled 20",
      "total     states released 20, most held at once 21",
      "total     packets sent 88, lost 7, repeated 2",
    ] {
      expect output.contains(line)
    }
  })
}

test "a run repeats exactly, and each option changes the run but not the history" with scenarios {
  with_tool(() => {
    usual = run_command("workshop.json")
    history = run_command("workshop.json --in-order")
    expect run_command("workshop.json") == usual
    for option in [
      "workers 5", "speed 1", "window 2", "period 3", "loss 60", "repeats 90", "delay 20",
      "outage 9", "seed 2", "max-states 2",
    ] {
      expect run_command("workshop.json --{option}").stdout != usual.stdout
      expect run_command("workshop.json --history --{option}") == history
    }
  })
}

test "jobs from two stations are served in the order that they came, and then by number"
    with scenarios {
  source = `
    {"until": 3, "stations": [
      {"name": "slow", "jobs": 1, "service": {"min": 2, "max": 2}, "next": ["merge"]},
      {"name": "quick", "jobs": 2, "service": {"min": 1, "max": 1}, "next": ["merge"]},
      {"name": "merge", "jobs": 0, "service": {"min": 3, "max": 3}, "next": []}]}
    `
  expect_output(
    source,
    "--history",
    """
      event     time 0: job 0 reaches slow, waits 0, leaves for merge at 2
      event     time 0: job 1 reaches quick, waits 0, leaves for merge at 1
      event     time 0: job 2 reaches quick, waits 1, leaves for merge at 2
      event     time 1: job 1 reaches merge, waits 0, leaves the model at 4
      event     time 2: job 0 reaches merge, waits 2, leaves the model at 7
      event     time 2: job 2 reaches merge, waits 5, leaves the model at 10
      """,
  )
}

test "the model's own seed changes the history" with scenarios {
  with_tool(() => {
    reseeded = workshop_source.replace(`"seed": 1`, `"seed": 2`).utf8_lossy()
    history = run_command("- --in-order", input: reseeded)
    expect history.exit_code == 0 and history != run_command("workshop.json --in-order")
    expect run_command("- --history", input: reseeded) == history
  })
}

test "a model with nothing in it settles at once" with scenarios {
  with_tool(() => {
    expect run_command("- --history", input: `{"until": 5, "stations": []}`) == CommandResult {}
  })
}

test "a count of 1000 has no comma" with scenarios {
  output: List<Text> = [
    "settled   tick 12: round 1, up to the end",
    "released  tick 21: worker 0 frees 1000 saved states from before the end",
  ]
  events = List.filled_by(1000, job => {
    "event     time 0: job {job} reaches s0, waits {job}, leaves the model at {job + 1}"
  })

  totals: List<Text> = [
    "total     ticks 21, rounds 1, rollbacks 0",
    "total     events run 1000, undone 0, settled 1000",
    "total     states released 1000, most held at once 1000",
    "total     packets sent 4, lost 0, repeated 0",
  ]
  expect_output(
    starting_with([1000], 5),
    "--workers 1 --speed 1000000 --loss 0 --repeats 0 --delay 1",
    (output + events + totals).join("\n"),
  )
}
