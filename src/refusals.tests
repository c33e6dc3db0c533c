// The options and models that the command refuses.
import server/scenarios { CommandResult, run_command }
import ./main { expect_output, saw_and_paint, with_tool }
import ./model_files { starting_with }

fn refused(message: Str) -> CommandResult {
  CommandResult { exit_code: 2, stderr: "settle: {message}\n" }
}

fn too_many(limit: Int) -> CommandResult {
  refused("the stations start with more than the limit of {limit} jobs in all")
}

test "options under which no run could end are refused" with scenarios {
  with_tool(() => {
    for option in ["workers 0", "speed 0", "period 0", "loss 100", "delay 0", "outage 0"] {
      outcome = run_command("saw_and_paint.json --{option}")
      expect outcome.exit_code == 2 and outcome.stdout.is_empty()
      expect outcome.stderr.contains("--{option.cut(' ').0}")
    }
  })
}

test "the report's options are refused without it, or out of range" with scenarios {
  with_tool(() => {
    for option in ["warmup 0", "every 1", "quiet"] {
      outcome = run_command("saw_and_paint.json --{option}")
      expect outcome.exit_code == 2 and outcome.stdout.is_empty()
      expect outcome.stderr.contains("--{option.cut(' ').0} needs --report")
    }

    for option in [
      "warmup -1",
      "warmup 1000000000000000001",
      "every 0",
      "every 1000000000000000001",
    ] {
      outcome = run_command("saw_and_paint.json --report --{option}")
      expect outcome.exit_code == 2 and outcome.stdout.is_empty()
    }
  })
}

test "a limit on states that isn't from 1 to 10^9 is refused" with scenarios {
  with_tool(() => {
    for value in ["0", "-1", "1000000001", "99999999999999999999", "1.5", "many", ""] {
      outcome = run_command("saw_and_paint.json --max-states {value}")
      expect outcome.exit_code == 2 and outcome.stdout.is_empty()
      expect outcome.stderr.lines()[0].contains("--max-states")
    }
  })
}

test "a model that can't be used is refused" with scenarios {
  with_tool(() => {
    expect run_command("other.json") == refused(`"other.json": no such file or folder`)
    expect run_command("-", input: saw_and_paint.replace(`["paint"]`, `["drill"]`))
      == refused("no station is named drill")
    expect run_command("-", input: saw_and_paint.replace("paint", "saw"))
      == refused("two stations are named saw")
    expect run_command("-", input: "\{}") == refused(`"until": is needed`)
  })
}

test "a model with too many jobs is refused, whatever its end" with scenarios {
  with_tool(() => {
    for until in [0, 5] {
      expect run_command("- --report --quiet", input: starting_with([5_000_000, 5_000_001], until))
        == too_many(10_000_000)
      expect run_command("- --in-order", input: starting_with([60_000_000, 40_000_001], until))
        == too_many(100_000_000)

      most = Int.max_value()
      for jobs in [[1_000_000_000, 0], [1_000_000_001, 0], [most, most]] {
        expect run_command("-", input: starting_with(jobs, until)) == too_many(10_000_000)
        expect run_command("- --in-order", input: starting_with(jobs, until))
          == too_many(100_000_000)
      }
    }
  })
}

test "a model just at the limit on jobs is run" with scenarios {
  (jobs, mode) = each(([6_000_000, 4_000_000], ""), ([60_000_000, 40_000_000], " --in-order"))
  expect_output(starting_with(jobs, 0), "--report --quiet{mode}", "model     nothing to measure")
}
