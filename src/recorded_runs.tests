// These outputs were recorded, so they only notice a change, such as an option that's passed on
// wrongly or a draw that's made out of turn.
import server/scenarios { CommandResult, run_command }
import ./main { with_tool }
import ./model_files { ping_pong_source, workshop_source }

const recorded_help: [u8] = embed "recorded/help.txt"
const recorded_workshop: [u8] = embed "recorded/workshop.txt"
const recorded_wary_workers: [u8] = embed "recorded/wary_workers.txt"
const recorded_probes: [u8] = embed "recorded/probes.txt"
const readme: [u8] = embed "../README.md"
const bakery: [u8] = embed "../examples/bakery.json"

fn expect_recorded(source: [u8], options: Str, recorded: [u8]) {
  with_tool(() => {
    expect run_command("- {options}", input: source)
      == CommandResult { stdout: recorded.utf8_lossy() }
  })
}

// Whether the README has an indented block with just these lines.
fn readme_shows(block: Str) -> Bool {
  indented = block.lines().map(line => "    {line}\n").join("")
  readme.contains("\n\n{indented}\n")
}

test "the README shows its model, and just what each of its commands prints" with scenarios {
  expect readme_shows(bakery.utf8_lossy())
  with_tool(() => {
    for options in [" --history", " --report --quiet", ""] {
      output = run_command("-{options}", input: bakery).stdout
      expect readme_shows("$ tmp/main examples/bakery.json{options}\n{output}")
    }
  })
}

test "the help is as recorded" with scenarios {
  with_tool(() => {
    expect run_command("--help") == CommandResult { stdout: recorded_help.utf8_lossy() }
  })
}

test "the workshop's run is as recorded" with scenarios {
  expect_recorded(workshop_source, "", recorded_workshop)
}

test "a run with wary workers is as recorded" with scenarios {
  expect_recorded(
    ping_pong_source(until: 24),
    "--workers 2 --speed 100 --period 200 --seed 8",
    recorded_wary_workers,
  )
}

test "a run with probes is as recorded" with scenarios {
  source = `
    {"until": 1000, "stations": [
      {"name": "a", "jobs": 60, "service": {"min": 1, "max": 1}, "next": ["b"]},
      {"name": "b", "jobs": 0, "service": {"min": 1, "max": 1}, "next": []}]}
    `
  expect_recorded(
    source,
    "--workers 2 --speed 8 --loss 0 --repeats 0 --delay 1 --period 50 --outage 10 --seed 11",
    recorded_probes,
  )
}

test "a run with every option is as it was" with scenarios {
  with_tool(() => {
    pace = "--workers 5 --speed 3 --window 9 --period 7"
    faults = "--loss 30 --repeats 40 --delay 6 --outage 11 --seed 8"
    expect run_command("workshop.json {pace} {faults}").stdout.lines().last_items(4) == [
      "total     ticks 232, rounds 7, rollbacks 1",
      "total     events run 21, undone 1, settled 20",
      "total     states released 20, most held at once 11",
      "total     packets sent 240, lost 78, repeated 54",
    ]
  })
}
