// The reports of the unhelpful scheduler.
import server/scenarios { CommandResult, run_command, write_file }
import ../samples { example_text }
import ./tool { countdown, expect_report, with_tool }

test "a complete search shows the slowest recovery" with scenarios {
  with_tool(() => {
    write_file("down.rules", countdown + "healthy: root.x == 0")
    arguments = "down.rules --ring 2 --scheduler unhelpful --seed 1 --start x=1,3"
    expect run_command(arguments) == CommandResult {
      exit_code: 0,
      stdout: """
        On a ring of 2 nodes, unhelpful scheduler, seed 1

        Each node shows its x. A node in [ ] moves, and one in ( ) could but waits.
        node   0   1
           0  (1) [3]  unhealthy  down
           1  (1) [2]  unhealthy  down
           2  (1) [1]  unhealthy  down
           3  [1]  0   unhealthy  down
           4   0   0   healthy

        Recovered after 4 moves, and stayed healthy until no node could move.
        No relapses.
        No order of single moves from this start does worse: the search covered 8 reachable states.

        """,
    }
  })
}

test "the unhelpful scheduler says how far it searched" with scenarios {
  with_tool(() => {
    write_file("down", countdown + "healthy: root.x == 0")
    arguments = "down --ring 2 --scheduler unhelpful --start x=1,9"
    expect_report(arguments, 0, [
      "Recovered after 10 moves, and stayed healthy until no node could move.",
      "No relapses.",
      "No order of single moves from this start does worse: the search covered 20 reachable states.",
    ])
    expect run_command("{arguments} --search 4").stdout.lines().last()
      == "A worse order of moves may exist: the search stopped at 4 states (--search)."
    expect run_command("{arguments} --steps 4").stdout.lines().last()
      == "Every order of single moves from this start recovers in the end: raise --steps."
  })
}

test "an unfair cycle names the nodes that it starves" with scenarios {
  with_tool(() => {
    write_file("idle", "var x: bool  rule r: not x -> x := id > 0  healthy: any(n in nodes: n.x)")
    expect run_command("idle --ring 3 --scheduler unhelpful --start x=false,false,false").stdout
      .contains(
        "It's unfair to nodes 1, 2, which could move at every step without ever being picked."
      )
  })
}

test "a mistake outranks chance's trouble only if the first search meets it" with scenarios {
  with_tool(() => {
    source = """
      var x: 0..9
      rule wrong: id == 0 and x == 9 and right.x == 2 -> x := 10
      rule down: x > 0 -> x := x - 1
      healthy: false
      """
    write_file("wrong.rules", source)
    arguments = "wrong.rules --ring 2 --scheduler unhelpful --seed 1 --start x=9,9 --timeline off"
    stopped = run_command(arguments)
    expect stopped.exit_code == 2 and stopped.stdout == ""
    expect stopped.stderr.contains("at node 0, in the state x=9,2")
    expect run_command("{arguments} --search 3") == CommandResult {
      exit_code: 1,
      stdout: """
        On a ring of 2 nodes, unhelpful scheduler, seed 1

        Stuck after 18 moves: the network is unhealthy, and no node can move.
        No relapses.
        Last state: x=0,0

        """,
    }
  })
}

test "a cycle that only chance finds is reported as the unhelpful scheduler's" with scenarios {
  with_tool(() => {
    source = """
      var x: 0..2
      rule flip: id == 0 and right.x == 0 -> x := 1 - x
      rule up: id == 1 and x < 2 -> x := x + 1
      rule follow: id == 2 and left.x > x -> x := left.x
      healthy: root.left.x == 2
      """
    write_file("flip.rules", source)
    arguments = "flip.rules --ring 3 --scheduler unhelpful --seed 4 --start x=0,0,0 --search 2"
    expect run_command(arguments) == CommandResult {
      exit_code: 1,
      stdout: """
        On a ring of 3 nodes, unhelpful scheduler, seed 4

        Each node shows its x. A node in [ ] moves, and one in ( ) could but waits.
        node   0   1   2
           0  [0] (0)  0   unhealthy  flip  <- a cycle starts
           1  [1] (0)  0   unhealthy  flip
           2  (0) (0)  0   unhealthy  <- same as step 0

        Never recovers: after 2 moves, it's back in an earlier state, and can repeat forever.
        No relapses.
        Unhealthy cycle of 2 moves: step 2 has the same state as step 0.
        It's unfair to node 1, which could move at every step without ever being picked.
        To replay it, give this report to --replay.
        state: x=0,0,0
        turns: 0 0

        """,
    }
  })
}

fn moves_to_recover(report: Str) -> Int {
  after = report.cut_text("Recovered after ").1 else panic("the network recovers")
  after.cut(' ').0.replace(",", "").to_int() else panic("a number comes next")
}

test "on a large census, the unhelpful scheduler is no kinder than chance" with scenarios {
  set_time_limit(120s)
  with_tool(() => {
    census = example_text("census.rules")
    write_file("lenient", census.replace("all(n in nodes: n.total == N)", "root.total == N"))
    write_file("strict", census.replace("n.total == N", "n.total == N and n.below == n.counted"))

    expect moves_to_recover(run_command("census.rules --tree 255 --seed 1").stdout) == 1143
    expect moves_to_recover(
      run_command("census.rules --tree 255 --seed 1 --scheduler unhelpful").stdout
    ) >= 1143

    for scheduler in ["single", "unhelpful"] {
      result = run_command("lenient --tree 255 --seed 6 --scheduler {scheduler}")
      expect result.exit_code == 1 and result.stdout.contains("relapse, at step 226.")
    }

    expect_report("strict --tree 255 --trials 10 --seed 1 --steps 1000 --scheduler unhelpful", 1, [
      " 0  recovered",
      " 0  relapsed",
      " 0  went round an unhealthy cycle",
      " 0  got stuck",
      "10  reached the step limit         first with --seed 1",
    ])
  })
}
