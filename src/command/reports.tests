// What the report of one run says, and its exit code.
import server/scenarios { CommandResult, run_command, start_command, write_file }
import ./tool { countdown, expect_report, with_tool }

test "a recovery is reported in moves" with scenarios {
  with_tool(() => {
    arguments = "token-ring.rules --ring 4 --scheduler simultaneous --start x=0,1,2,3 --seed 1"
    expect run_command(arguments).stdout.lines()[0]
      == "On a ring of 4 nodes, K=5, simultaneous scheduler, seed 1"
    expect_report(arguments, 0, [
      "Recovered after 5 moves in 2 steps, and stayed healthy for the 1,000 steps watched.",
      "No relapses.",
    ])
    expect_report("coloring.rules --tree 3 --branches 1 --start color=0,1,0", 0, [
      "Healthy from the start, and stayed healthy until no node could move.",
      "No relapses.",
    ])
  })
}

test "relapses, deadlock and the step limit are reported, and exit with 1" with scenarios {
  with_tool(() => {
    write_file("even", countdown + "healthy: root.x % 2 == 0")
    expect_report("even --tree 1 --start x=5", 1, [
      "Recovered after 5 moves, and stayed healthy until no node could move.",
      "2 relapses, the first at step 2. It was first healthy after 1 move.",
    ])
    expect_report("even --tree 1 --start x=5 --steps 1", 1, [
      "Not recovered after 2 moves, when the run reached its step limit.",
      "1 relapse, at step 2. It was first healthy after 1 move.",
      "Last state: x=3",
    ])

    write_file("nine", countdown + "healthy: root.x == 9")
    expect_report("nine --tree 1 --start x=3", 1, [
      "Stuck after 3 moves: the network is unhealthy, and no node can move.",
      "No relapses.",
      "Last state: x=0",
    ])
  })
}

test "an unhealthy cycle is reported" with scenarios {
  with_tool(() => {
    expect_report("coloring.rules --ring 4 --scheduler simultaneous --start color=2,2,2,2", 1, [
      "Never recovers: after 12 moves in 3 steps, it's back in an earlier state, and can repeat forever.",
      "No relapses.",
      "Unhealthy cycle of 8 moves in 2 steps: step 3 has the same state as step 1.",
      "To replay it, give this report to --replay.",
      "state: color=0,0,0,0",
      "turns: all all",
    ])

    write_file("blink", "var x: bool  rule flip: true -> x := not x  healthy: root.x")
    expect_report("blink --tree 1 --start x=true --steps 3", 1, [
      "Not recovered after 3 moves, when the run reached its step limit.",
      "2 relapses, the first at step 1. It was first healthy after 0 moves.",
      "Last state: x=false",
      "Unhealthy cycle of 2 moves: step 3 has the same state as step 1.",
      "It passes through healthy states, but always relapses.",
      "To replay it, give this report to --replay.",
      "state: x=false",
      "turns: 0 0",
    ])
  })
}

test "a timeline marks both ends of a cycle" with scenarios {
  with_tool(() => {
    arguments = "coloring.rules --ring 4 --scheduler simultaneous --seed 1 --start color=2,2,2,2"
    expect run_command(arguments) == CommandResult {
      exit_code: 1,
      stdout: """
        On a ring of 4 nodes, most=2, simultaneous scheduler, seed 1

        Each node shows its color. A node in [ ] moves, and one in ( ) could but waits.
        node   0   1   2   3
           0  [2] [2] [2] [2]  unhealthy  recolor
           1  [0] [0] [0] [0]  unhealthy  recolor  <- a cycle starts
           2  [1] [1] [1] [1]  unhealthy  recolor
           3  (0) (0) (0) (0)  unhealthy  <- same as step 1

        Never recovers: after 12 moves in 3 steps, it's back in an earlier state, and can repeat forever.
        No relapses.
        Unhealthy cycle of 8 moves in 2 steps: step 3 has the same state as step 1.
        To replay it, give this report to --replay.
        state: color=0,0,0,0
        turns: all all

        """,
    }
  })
}

test "a reader that goes away ends the tool with 141" with scenarios {
  with_tool(() => {
    process = start_command("token-ring.rules --ring 3")
    process.close_output()
    expect process.wait_for_exit(1m) == 141
  })
}
