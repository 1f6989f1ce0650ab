// A seed repeats its run, and every run prints one.
import server/scenarios { CommandResult, run_command, write_file }
import ../settings { Scheduler }
import ./tool { countdown, with_tool }

test "the seed that's printed repeats the run" with scenarios {
  with_tool(() => {
    write_file("square", "0 1 3\n2 1 3\n")
    first = run_command("coloring.rules --graph square")
    seed = first.stdout.lines()[0].cut_last(' ').1 else panic("the heading ends with the seed")
    expect first.exit_code == 0
      and run_command("coloring.rules --graph square --seed {seed}") == first
  })
}

test "a seed still gives the run that the README shows" with scenarios {
  with_tool(() => {
    arguments = "token-ring.rules --ring 6 --seed 3"
    expect run_command(arguments) == CommandResult {
      exit_code: 0,
      stdout: """
        On a ring of 6 nodes, K=7, single scheduler, seed 3

        Each node shows its x. A node in [ ] moves, and one in ( ) could but waits.
        node   0   1   2   3   4   5
           0   4   4  (1) [3] (2)  2   unhealthy  copy
           1   4   4  (1)  1  [2]  2   unhealthy  copy
           2   4   4  (1)  1   1  [2]  unhealthy  copy
           3   4   4  [1]  1   1   1   healthy    copy
           4   4   4   4  [1]  1   1   healthy    copy
           5   4   4   4   4  [1]  1   healthy    copy
           6   4   4   4   4   4  [1]  healthy    copy
         ...

        Recovered after 3 moves, and stayed healthy for the 1,000 steps watched.
        No relapses.

        """,
    }
  })
}

// Only some starts lead these rules to a value outside its declaration.
const overflow = "var x: 0..4  rule up: x == left.x -> x := x + 1  healthy: true"

test "a mistake in one of the trials names that trial's seed" with scenarios {
  with_tool(() => {
    write_file("overflow", overflow)
    expect run_command("overflow --ring 3 --seed 1").exit_code == 0
    expect run_command("overflow --ring 3 --seed 1 --trials 50").stderr.lines().last()
      == "To repeat this run, use --seed 6."
  })
}

test "whatever comes of a run, what it prints is enough to repeat it" (
  scheduler: Scheduler,
  has_trials: Bool,
  is_health_at_fault: Bool,
) with scenarios {
  with_tool(() => {
    write_file(
      "rules",
      if is_health_at_fault { countdown + "healthy: 9 / (root.x - 6) < 0" } else { overflow },
    )
    arguments = "rules --ring 3 --scheduler {scheduler.name} --watch 5 --search 20"
    trials = if has_trials { "--trials 3" } else { "" }
    first = run_command("{arguments} {trials}")
    after = (first.stdout + first.stderr).cut_text("seed ").1 else panic("no seed was printed")
    seed = after.lines()[0].trim_suffix(".")
    expect run_command("{arguments} {trials} --seed {seed}") == first
    if first.exit_code == 2 { expect run_command("{arguments} --seed {seed}") == first }
  })
}
