// These tests run the real main on a simulated machine.
import server/scenarios { CommandResult, run_command }

const pair = `
  {"until": 6, "stations": [
    {"name": "saw", "jobs": 3, "service": {"min": 2, "max": 2}, "next": ["paint"]},
    {"name": "paint", "service": {"min": 3, "max": 3}}]}
  `

// Worked out by hand. Job 2 would reach paint at 6, which is the model's end.
const pair_history = """
  event     time 0: job 0 reaches saw, waits 0, leaves for paint at 2
  event     time 0: job 1 reaches saw, waits 2, leaves for paint at 4
  event     time 0: job 2 reaches saw, waits 4, leaves for paint at 6
  event     time 2: job 0 reaches paint, waits 0, leaves for good at 5
  event     time 4: job 1 reaches paint, waits 1, leaves for good at 8

  """

fn with_tool(scene: fn()) {
  scenarios.run(main, autostart: false, files: [("pair.json", pair)], scene)
}

test "the history is printed in order" with scenarios {
  with_tool(() => {
    expect run_command("pair.json") == CommandResult { stdout: pair_history }
    expect run_command("-", input: pair) == CommandResult { stdout: pair_history }
  })
}

fn refused(message: Str) -> CommandResult {
  CommandResult { exit_code: 2, stderr: "settle: {message}\n" }
}

test "a model that can't be used is refused" with scenarios {
  with_tool(() => {
    expect run_command("other.json") == refused(`"other.json": no such file or folder`)
    expect run_command("-", input: pair.replace(`["paint"]`, `["drill"]`))
      == refused("no station is named drill")
    expect run_command("-", input: "\{}") == refused(`"until": is needed`)
  })
}
