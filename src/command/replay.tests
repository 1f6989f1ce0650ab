// What --replay does with a report, or with turns that are written by hand.
import server/scenarios { CommandResult, run_command, write_file }
import ./tool { LineEnd, expect_report, with_tool }

test "a reported cycle returns to its state when the report is replayed" with scenarios {
  with_tool(() => {
    found = run_command("coloring.rules --ring 5 --scheduler simultaneous --start color=1,1,1,1,1")
    replayed = run_command("coloring.rules --ring 5 --replay -", input: found.stdout)
    expect replayed.exit_code == 1
    expect replayed.stdout.contains("The replay ends in exactly the state that it began in.")
    expect replayed.stdout.lines().last_items(2) == found.stdout.lines().last_items(2)
  })
}

test "turns can be written by hand, and have to be legal" with scenarios {
  with_tool(() => {
    write_file("good", "state: x=0,1,2\nturns: 1 2")
    expect_report("token-ring.rules --ring 3 --replay good", 0, [
      "The replay doesn't end in the state that it began in.",
      "Recovered after 1 move, and stayed healthy for the 1 step watched.",
      "No relapses.",
    ])

    expect run_command("token-ring.rules --ring 3 --replay -", input: "state: x=0,1,2\nturns: 1 1")
      == CommandResult { exit_code: 2, stderr: "settle: --replay: node 1 can't move at step 1\n" }
  })
}

const cycle_report = """
  On a ring of 5 nodes, K=3, unhelpful scheduler, seed 4

  Never recovers: after 16 moves, it's back in an earlier state, and can repeat forever.
  No relapses.
  Unhealthy cycle of 15 moves: step 16 has the same state as step 1.
  To replay it, give this report to --replay.
  state: x=0,2,1,1,0
  turns: 2 1 0 4 3 2 1 0 4 3 2 1 0 4 3

  """

const made_on_five = "The report was made on a ring of 5 nodes, K=3, so this replay may differ."

test "a replay says when its report was made with other constants" with scenarios {
  with_tool(() => {
    write_file("report", each("", "\u{feff}") + each(LineEnd.all).applied_to(cycle_report))
    expect run_command("token-ring.rules --ring 5 --replay report --timeline off")
      == CommandResult {
        exit_code: 1,
        stdout: """
          On a ring of 5 nodes, K=6, replayed
          {made_on_five}

          The replay doesn't end in the state that it began in.
          Not recovered after 15 moves, when the turns ran out.
          No relapses.
          Last state: x=3,2,1,1,0

          """,
      }
  })
}

test "a replay's own heading is compared too" with scenarios {
  with_tool(() => {
    replayed = """
      On a ring of 5 nodes, K=3, replayed

      The replay ends in exactly the state that it began in.
      Not recovered after 15 moves, when the turns ran out.
      No relapses.
      Last state: x=0,2,1,1,0
      Unhealthy cycle of 15 moves: step 15 has the same state as step 0.
      To replay it, give this report to --replay.
      state: x=0,2,1,1,0
      turns: 2 1 0 4 3 2 1 0 4 3 2 1 0 4 3

      """
    for input in [cycle_report, replayed] {
      expect run_command(
        "token-ring.rules --ring 5 --set K=3 --replay - --timeline off",
        input: input,
      ) == CommandResult { exit_code: 1, stdout: replayed }
    }

    expect run_command("token-ring.rules --ring 5 --replay -", input: replayed).stdout.lines()[1..3]
      == [made_on_five, ""]
  })
}

test "a first line that's no heading adds nothing to a replay" with scenarios {
  with_tool(() => {
    write_file("mine", "On Monday, this went wrong\nstate: x=0,2,1,1,0\nturns: 2 1 0\n")
    expect run_command("token-ring.rules --ring 5 --replay mine --timeline off") == CommandResult {
      exit_code: 1,
      stdout: """
        On a ring of 5 nodes, K=6, replayed

        The replay doesn't end in the state that it began in.
        Not recovered after 3 moves, when the turns ran out.
        No relapses.
        Last state: x=1,0,2,1,0

        """,
    }
  })
}

test "a replay's error ends by saying that the report was made on something else" with scenarios {
  with_tool(() => {
    write_file("report", cycle_report)
    write_file("headless", cycle_report.lines()[1..].join("\n"))
    write_file("idle", "var x: 0..2  healthy: true")
    write_file("up", "var x: 0..2  rule up: true -> x := x + 1  healthy: true")
    write_file("ratio", "var x: 0..2  healthy: 1 / root.x == 1")
    for (arguments, cause) in [
      ("token-ring.rules --ring 6", "x has 5 values, for a ring of 6 nodes"),
      ("token-ring.rules --ring 5 --set K=2", "node 1's x must be in 0..1"),
      ("idle --tree 5", "node 2 can't move at step 0"),
      ("up --ring 5", "at node 1, in the state x=0,2,1,1,0"),
      ("ratio --ring 5", "^\nin the state x=0,2,1,1,0"),
    ] {
      bare = run_command("{arguments} --replay headless")
      expect bare.exit_code == 2 and bare.stderr.contains(cause)
      expect run_command("{arguments} --replay report")
        == CommandResult { exit_code: 2, stderr: "{bare.stderr}{made_on_five}\n" }
    }

    write_file("wrong", cycle_report.replace("turns: 2", "turns: 5"))
    refusal = "settle: --replay: a turn is 'all' or one of the network's nodes, not '5'\n"
    expect run_command("token-ring.rules --ring 5 --replay wrong").stderr
      == "{refusal}{made_on_five}\n"
    expect run_command("token-ring.rules --ring 5 --set K=3 --replay wrong").stderr == refusal
  })
}
