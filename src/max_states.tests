// What the command does under --max-states.
import server/scenarios { run_command }
import ./main { expect_output, number_after, with_tool }
import ./model_files { press_source }
import ./samples { Sample, Small }

const paint_shop = `
  {"until": 20, "stations": [
    {"name": "saw", "jobs": 2, "service": {"min": 3, "max": 3}, "next": ["paint"]},
    {"name": "paint", "jobs": 1, "service": {"min": 4, "max": 4}, "next": ["ship"]},
    {"name": "ship", "jobs": 0, "service": {"min": 1, "max": 1}, "next": []}]}
  `

test "a fast worker stops at its limit, and goes on after each release" with scenarios {
  expect_output(
    press_source(until: 5),
    "--workers 1 --speed 100 --loss 0 --repeats 0 --delay 1 --max-states 2",
    """
      settled   tick 12: round 1, up to time 2
      released  tick 21: worker 0 frees 2 saved states from before time 2
      event     time 0: job 0 reaches press, waits 0, leaves for press at 1
      event     time 1: job 0 reaches press, waits 0, leaves for press at 2
      settled   tick 22: round 2, up to time 2
      settled   tick 32: round 3, up to time 4
      released  tick 41: worker 0 frees 2 saved states from before time 4
      event     time 2: job 0 reaches press, waits 0, leaves for press at 3
      event     time 3: job 0 reaches press, waits 0, leaves for press at 4
      settled   tick 42: round 4, up to time 4
      settled   tick 52: round 5, up to the end
      released  tick 61: worker 0 frees 1 saved state from before the end
      event     time 4: job 0 reaches press, waits 0, leaves for press at 5
      total     ticks 61, rounds 5, rollbacks 0
      total     events run 5, undone 0, settled 5
      total     states released 5, most held at once 2
      total     packets sent 12, lost 0, repeated 0
      """,
  )
}

test "a window still holds back a worker that has room for more states" with scenarios {
  expect_output(
    press_source(until: 5),
    "--workers 1 --window 2 --max-states 4",
    """
      settled   tick 17: round 1, up to time 3
      released  tick 35: worker 0 frees 3 saved states from before time 3
      event     time 0: job 0 reaches press, waits 0, leaves for press at 1
      event     time 1: job 0 reaches press, waits 0, leaves for press at 2
      event     time 2: job 0 reaches press, waits 0, leaves for press at 3
      settled   tick 40: round 2, up to time 3
      settled   tick 54: round 3, up to the end
      released  tick 63: worker 0 frees 2 saved states from before the end
      event     time 3: job 0 reaches press, waits 0, leaves for press at 4
      event     time 4: job 0 reaches press, waits 0, leaves for press at 5
      total     ticks 63, rounds 3, rollbacks 0
      total     events run 5, undone 0, settled 5
      total     states released 5, most held at once 3
      total     packets sent 11, lost 2, repeated 0
      """,
  )
}

test "each worker has its own limit, and the most held counts them all" with scenarios {
  source = `
    {"until": 6, "stations": [
      {"name": "press", "jobs": 1, "service": {"min": 1, "max": 1}, "next": ["press"]},
      {"name": "kiln", "jobs": 1, "service": {"min": 1, "max": 1}, "next": ["kiln"]}]}
    `
  expect_output(
    source,
    "--workers 2 --speed 100 --loss 0 --repeats 0 --delay 1 --window 50 --max-states 3",
    """
      settled   tick 12: round 1, up to time 3
      released  tick 21: worker 0 frees 3 saved states from before time 3
      released  tick 21: worker 1 frees 3 saved states from before time 3
      event     time 0: job 0 reaches press, waits 0, leaves for press at 1
      event     time 0: job 1 reaches kiln, waits 0, leaves for kiln at 1
      event     time 1: job 0 reaches press, waits 0, leaves for press at 2
      event     time 1: job 1 reaches kiln, waits 0, leaves for kiln at 2
      event     time 2: job 0 reaches press, waits 0, leaves for press at 3
      event     time 2: job 1 reaches kiln, waits 0, leaves for kiln at 3
      settled   tick 22: round 2, up to time 3
      settled   tick 32: round 3, up to the end
      released  tick 41: worker 0 frees 3 saved states from before the end
      released  tick 41: worker 1 frees 3 saved states from before the end
      event     time 3: job 0 reaches press, waits 0, leaves for press at 4
      event     time 3: job 1 reaches kiln, waits 0, leaves for kiln at 4
      event     time 4: job 0 reaches press, waits 0, leaves for press at 5
      event     time 4: job 1 reaches kiln, waits 0, leaves for kiln at 5
      event     time 5: job 0 reaches press, waits 0, leaves for press at 6
      event     time 5: job 1 reaches kiln, waits 0, leaves for kiln at 6
      total     ticks 41, rounds 3, rollbacks 0
      total     events run 12, undone 0, settled 12
      total     states released 12, most held at once 6
      total     packets sent 16, lost 0, repeated 0
      """,
  )
}

test "a ring of workers with one state each gets through heavy faults" with scenarios {
  source = `
    {"until": 4, "stations": [
      {"name": "saw", "jobs": 1, "service": {"min": 1, "max": 1}, "next": ["drill"]},
      {"name": "drill", "jobs": 1, "service": {"min": 1, "max": 1}, "next": ["paint"]},
      {"name": "paint", "jobs": 1, "service": {"min": 1, "max": 1}, "next": ["saw"]}]}
    `
  expect_output(
    source,
    "--history --workers 3 --speed 50 --loss 60 --outage 40 --seed 7 --max-states 1",
    """
      event     time 0: job 0 reaches saw, waits 0, leaves for drill at 1
      event     time 0: job 1 reaches drill, waits 0, leaves for paint at 1
      event     time 0: job 2 reaches paint, waits 0, leaves for saw at 1
      event     time 1: job 0 reaches drill, waits 0, leaves for paint at 2
      event     time 1: job 1 reaches paint, waits 0, leaves for saw at 2
      event     time 1: job 2 reaches saw, waits 0, leaves for drill at 2
      event     time 2: job 0 reaches paint, waits 0, leaves for saw at 3
      event     time 2: job 1 reaches saw, waits 0, leaves for drill at 3
      event     time 2: job 2 reaches drill, waits 0, leaves for paint at 3
      event     time 3: job 0 reaches saw, waits 0, leaves for drill at 4
      event     time 3: job 1 reaches drill, waits 0, leaves for paint at 4
      event     time 3: job 2 reaches paint, waits 0, leaves for saw at 4
      """,
  )
}

test "a run in order ignores the limit on states" with scenarios {
  expect_output(
    press_source(until: 5),
    "--in-order --max-states 1",
    """
      event     time 0: job 0 reaches press, waits 0, leaves for press at 1
      event     time 1: job 0 reaches press, waits 0, leaves for press at 2
      event     time 2: job 0 reaches press, waits 0, leaves for press at 3
      event     time 3: job 0 reaches press, waits 0, leaves for press at 4
      event     time 4: job 0 reaches press, waits 0, leaves for press at 5
      """,
  )
}

test "the highest limit on states is accepted, and changes nothing" with scenarios {
  expect_output(
    paint_shop,
    "--max-states 1000000000",
    """
      settled   tick 25: round 1, up to time 3
      released  tick 33: worker 1 frees 1 saved state from before time 3
      released  tick 34: worker 0 frees 2 saved states from before time 3
      event     time 0: job 0 reaches saw, waits 0, leaves for paint at 3
      event     time 0: job 1 reaches saw, waits 3, leaves for paint at 6
      event     time 0: job 2 reaches paint, waits 0, leaves for ship at 4
      settled   tick 37: round 2, up to the end
      released  tick 41: worker 1 frees 2 saved states from before the end
      released  tick 45: worker 2 frees 3 saved states from before the end
      event     time 3: job 0 reaches paint, waits 1, leaves for ship at 8
      event     time 4: job 2 reaches ship, waits 0, leaves the model at 5
      event     time 6: job 1 reaches paint, waits 2, leaves for ship at 12
      event     time 8: job 0 reaches ship, waits 0, leaves the model at 9
      event     time 12: job 1 reaches ship, waits 0, leaves the model at 13
      total     ticks 45, rounds 2, rollbacks 0
      total     events run 8, undone 0, settled 8
      total     states released 8, most held at once 8
      total     packets sent 34, lost 3, repeated 0
      """,
  )
}

test "the report is the same under a limit on states" with scenarios {
  expect_output(
    paint_shop,
    "--workers 3 --loss 40 --max-states 2 --report --every 10 --quiet",
    """
      slice     saw from 0 to 10: came 2, done 2, holds 0, busy 60.00%, wait mean 1.50 max 3, queue mean 0.30 max 1
      slice     paint from 0 to 10: came 3, done 2, holds 1, busy 100.00%, wait mean 1.00 max 2, queue mean 0.30 max 1
      slice     ship from 0 to 10: came 2, done 2, holds 0, busy 20.00%, wait mean 0.00 max 0, queue mean 0.00 max 0
      slice     paint from 10 to 13: came 0, done 1, holds 0, busy 66.67%, wait mean - max -, queue mean 0.00 max 0
      slice     ship from 10 to 13: came 1, done 1, holds 0, busy 33.33%, wait mean 0.00 max 0, queue mean 0.00 max 0
      station   saw from 0 to 13: came 2, done 2, holds 0, busy 46.15%, wait mean 1.50 max 3, queue mean 0.23 max 1
      station   paint from 0 to 13: came 3, done 3, holds 0, busy 92.31%, wait mean 1.00 max 2, queue mean 0.23 max 1
      station   ship from 0 to 13: came 3, done 3, holds 0, busy 23.08%, wait mean 0.00 max 0, queue mean 0.00 max 0
      model     from 0 to 13: left 3, bottleneck paint
      """,
  )
}

test "a limit on states changes no event or figure, and nothing at all if it isn't reached" (
  sample: Sample,
  most: Small,
  workers: Small,
  seed: u8,
) with scenarios {
  with_tool(() => {
    input = sample.source()
    command = "- --workers {workers} --loss 30 --outage 9 --seed {seed} --report --every 4"
    expect run_command("{command} --history --max-states {most}", input: input)
      == run_command("{command} --in-order", input: input)

    usual = run_command(command, input: input)
    held = usual.stdout.lines().filter_map(line => number_after(line, "most held at once "))[0]
    expect run_command("{command} --max-states {held + 1}", input: input) == usual
  })
}
