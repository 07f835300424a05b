// The option --memory.
import tasks
import server/scenarios { CommandResult, run_command }
import /src/budget { Memory }
import ./harness { FakeMemory, answer, deep, refusal, with_tool }

with Memory = FakeMemory {}

const advice_if_blank = "Try more clues, a smaller grid or a larger --memory"

// Computing takes no simulated time, so here the watcher only looks before the puzzle has been
// read.
const advice_if_unread = "Try a smaller grid or a larger --memory"

fn over_budget(megabytes: Int, advice: Str) -> CommandResult {
  refusal(1, "this needs more than {megabytes} MB of memory. {advice}")
}

test "every command takes a budget, which doesn't change its answer" with scenarios {
  with_tool(() => {
    scenarios.write_file("deep", deep)
    command = each(
      "make 3 3 --seed 1",
      "finish blank --seed 1",
      "count blank",
      "solve blank",
      "weigh blank",
      "grade deep",
      "ease deep --depth 2",
    )
    stdout = run_command(command).stdout
    for memory in [64, 1_048_576] {
      expect run_command("{command} --memory {memory}") == answer(stdout)
    }

    for memory in ["63", "1048577", "0", "-64", "64.5", "1G", "99999999999999999999", ""] {
      refused = run_command("{command} --memory {memory}")
      expect refused.exit_code == 2 and refused.stdout == "" and refused.stderr.contains("--memory")
    }
  })
}

test "a small grid is set within the smallest budget" with scenarios {
  with_tool(() => {
    stdout = """
      # seed: 3
      # loops at first: 9,349
      #
      # row  column  clue  loops left  loops without it
      #   1       4     0       1,534                24
      #   2       4     2         358                 4
      #   4       4     1          80                 6
      #   4       1     3          22                 4
      #   1       1     3           6                 5
      #   1       3     2           2                 3
      #   2       1     2           1                 2
      #
      # ┌───────┐   ·   ·
      # │ 3     │ 2   0
      # └───┐   └───┐   ·
      #   2 │       │ 2
      # ·   │   ·   └───┐
      #     │           │
      # ┌───┘   ┌───────┘
      # │ 3     │     1
      # └───────┘   ·   ·

      3 . 2 0
      2 . . 2
      . . . .
      3 . . 1

      """
    expect run_command("make 4 4 --seed 3 --memory 64") == answer(stdout)
  })
}

test "a run is refused just if it holds more than its budget" with scenarios {
  with_tool(() => {
    (command, megabytes) = each(("weigh blank", 4096), ("weigh blank --memory 64", 64))
    Memory.hold(megabytes << 20)
    expect run_command(command) == answer("loops: 9,349\n")
    Memory.hold((megabytes << 20) + 1)
    expect run_command(command) == over_budget(megabytes, advice_if_unread)
  })
}

test "a grid whose cells alone are over the budget is refused" with scenarios {
  with_tool(() => {
    expect run_command("make 1 2000000000") == over_budget(4096, advice_if_blank)
    expect run_command("make 20 2147483647 --memory 200") == over_budget(200, advice_if_blank)
  })
}

test "a run that outgrows its budget as it ends gives a whole answer or none" with scenarios {
  with_tool(() => {
    scenarios.write_file("unsolvable", "4.4")
    command = each("solve blank", "solve unsolvable")
    usual = run_command(command)
    var results = List<CommandResult>()
    for delay in 0..60 {
      Memory.hold(0)
      (outcome, _) = tasks.all(
        () => run_command(command),
        () => {
          _ = tasks.sleep(500us * delay)
          Memory.hold(1 << 40)
        },
      )

      results.push_unique(outcome)
    }

    expect results == [over_budget(4096, advice_if_unread), usual]
  })
}
