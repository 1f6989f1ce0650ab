// What --hide leaves out, and what it keeps.
import server/scenarios { CommandResult, run_command, write_file }
import ./tool { with_tool }

const three = """
  var awake: bool
  var level: 0..3
  var role: \{leader, follower}
  rule wake: not awake -> awake := true
  rule climb: any(n in neighbors: n.level > level) -> level := max(n in neighbors: n.level)
  healthy: count(n in nodes: n.role == leader) == 1 and all(n in nodes: n.awake)
  """

const together = "--scheduler simultaneous --seed 1"

test "a hidden variable is left out of the timeline" with scenarios {
  with_tool(() => {
    start = "--start 'hops=2,0,3 next=1,none,0'"
    expect run_command("spanning-tree.rules --ring 3 {together} {start} --hide next")
      == CommandResult {
        exit_code: 0,
        stdout: """
          On a ring of 3 nodes, simultaneous scheduler, seed 1

          Each node shows its hops. A node in [ ] moves, and one in ( ) could but waits.
          node   0   1   2
             0  [2] [0] [3]  unhealthy  repair
             1   0  [3] [1]  unhealthy  repair
             2   0   1   1   healthy

          Recovered after 5 moves in 2 steps, and stayed healthy until no node could move.
          No relapses.

          """,
      }
  })
}

test "the narrower columns decide whether a brief timeline fits" with scenarios {
  with_tool(() => {
    start = "hops=5,12,0,7,3,3,9,1,10,4,4,8 next=none{",none".repeat(11)}"
    arguments = "spanning-tree.rules --ring 12 {together} --start '{start}'"
    expect run_command(arguments).stdout.contains("too wide for a timeline")
    expect run_command("{arguments} --hide next") == CommandResult {
      exit_code: 0,
      stdout: """
        On a ring of 12 nodes, simultaneous scheduler, seed 1

        Each node shows its hops. A node in [ ] moves, and one in ( ) could but waits.
        node    0    1    2    3    4    5    6    7    8    9   10   11
           0   [5] [12]  [0]  [7]  [3]  [3]  [9]  [1] [10]  [4]  [4]  [8]  unhealthy  repair
           1    0   [1]  [8]  [1]  [4]  [4]  [2] [10]  [2]  [5]  [5]  [5]  unhealthy  repair
           2    0    1    2   [5]  [2]  [3]  [5]  [3]  [6]  [3]  [6]   1   unhealthy  repair
           3    0    1    2    3   [4]  [3]   4   [6]  [4]  [7]   2    1   unhealthy  repair
           4    0    1    2    3    4    5   [4]   5   [7]   3    2    1   unhealthy  repair
           5    0    1    2    3    4    5    6   [5]   4    3    2    1   unhealthy  repair
           6    0    1    2    3    4    5    6    5    4    3    2    1   healthy

        Recovered after 39 moves in 6 steps, and stayed healthy until no node could move.
        No relapses.

        """,
    }

    // Each node takes 5 of the 100 columns.
    size = each(20, 21)
    report = run_command("spanning-tree.rules --ring {size} {together} --hide next").stdout
    expect report.contains("too wide for a timeline") == (size == 21)
  })
}

test "a node that changes only a hidden variable is still shown moving" with scenarios {
  with_tool(() => {
    start = "--start 'below=3,1,1,1 total=4,4,4,4'"
    expect run_command("census.rules --tree 4 {together} {start} --hide below") == CommandResult {
      exit_code: 1,
      stdout: """
        On a tree of 4 nodes, simultaneous scheduler, seed 1

        Each node shows its total. A node in [ ] moves, and one in ( ) could but waits.
        node   0   1   2   3
           0  [4] [4]  4   4   healthy    spread, gather
           1  [3] [4] [4]  4   RELAPSE    gather, spread
           2  [3]  3   3  [4]  unhealthy  spread
           3   4  [3] [3]  3   unhealthy  spread
           4   4   4   4  [3]  unhealthy  spread
           5   4   4   4   4   healthy

        Recovered after 10 moves in 5 steps, and stayed healthy until no node could move.
        1 relapse, at step 1. It was first healthy after 0 moves.

        """,
    }
  })
}

test "several variables can be hidden, in the last state too" with scenarios {
  with_tool(() => {
    write_file("three", three)
    start = "--start 'awake=false,true,false level=0,1,3 role=leader,follower,leader'"
    hide = "--hide role --hide awake --hide role"
    expect run_command("three --tree 3 {together} {start} {hide}") == CommandResult {
      exit_code: 1,
      stdout: """
        On a tree of 3 nodes, simultaneous scheduler, seed 1

        Each node shows its level. A node in [ ] moves, and one in ( ) could but waits.
        node   0   1   2
           0  [0]  1  [3]  unhealthy  wake
           1  [0]  1   3   unhealthy  climb
           2   3  [1]  3   unhealthy  climb
           3   3   3   3   unhealthy

        Stuck after 4 moves in 3 steps: the network is unhealthy, and no node can move.
        No relapses.
        Last state: level=3,3,3

        """,
    }
  })
}

test "a replay shows the other variables in their declared order" with scenarios {
  with_tool(() => {
    write_file("three", three)
    start = "awake=false,true,false level=0,1,3 role=leader,follower,leader"
    write_file("turns", "state: {start}\nturns: 0 0 1\n")
    expect run_command("three --tree 3 --replay turns --hide level") == CommandResult {
      exit_code: 1,
      stdout: """
        On a tree of 3 nodes, replayed

        Each node shows its awake/role. A node in [ ] moves, and one in ( ) could but waits.
        node                0                1                2
           0    [false/leader]   true/follower    (false/leader)  unhealthy  wake
           1     [true/leader]   true/follower    (false/leader)  unhealthy  climb
           2      true/leader   [true/follower]   (false/leader)  unhealthy  climb
           3      true/leader    true/follower    (false/leader)  unhealthy

        The replay doesn't end in the state that it began in.
        Not recovered after 3 moves, when the turns ran out.
        No relapses.
        Last state: awake=true,true,false role=leader,follower,leader

        """,
    }
  })
}

test "a summary of trials is unchanged" with scenarios {
  with_tool(() => {
    expect run_command("census.rules --tree 4 --trials 20 --seed 1 --hide total") == CommandResult {
      exit_code: 0,
      stdout: """
        On a tree of 4 nodes, single scheduler, 20 runs from seed 1

        20  recovered                      in 5 to 12 moves, median 9, slowest with --seed 17
         0  relapsed
         0  went round an unhealthy cycle
         0  got stuck
         0  reached the step limit

        """,
    }
  })
}

const blink = "var on: bool  var x: 0..1  rule flip: true -> on := not on  healthy: false"

test "a cycle's state stays whole, so that it can be replayed" with scenarios {
  with_tool(() => {
    write_file("blink", blink)
    found = run_command("blink --tree 1 {together} --start 'on=true x=1' --hide on")
    expect found.stdout.lines()[2..] == [
      "Each node shows its x. A node in [ ] moves, and one in ( ) could but waits.",
      "node   0",
      "   0  [1]  unhealthy  flip  <- a cycle starts",
      "   1  [1]  unhealthy  flip",
      "   2  (1)  unhealthy  <- same as step 0",
      "",
      "Never recovers: after 2 moves, it's back in an earlier state, and can repeat forever.",
      "No relapses.",
      "Unhealthy cycle of 2 moves: step 2 has the same state as step 0.",
      "To replay it, give this report to --replay.",
      "state: on=true x=1",
      "turns: all all",
    ]
    expect run_command(
      "blink --tree 1 --replay - {each("", "--hide on")}",
      input: found.stdout,
    ).stdout.contains("The replay ends in exactly the state that it began in.")
  })
}

test "a replay that changes only a hidden variable doesn't end where it began" with scenarios {
  with_tool(() => {
    write_file("blink", blink)
    result =
      run_command("blink --tree 1 --replay - --hide on", input: "state: on=true x=1\nturns: 0")
    expect result.stdout.contains("The replay doesn't end in the state that it began in.")
  })
}

test "a name that isn't a variable is refused, and so is hiding them all" with scenarios {
  with_tool(() => {
    write_file("three", three)
    kind = each("", "--timeline off", "--trials 2", "--every-start", "--replay report")
    write_file("report", "On a ring of 9 nodes, replayed\n")
    for (arguments, message) in [
      ("token-ring.rules --hide K", "there's no variable 'K'"),
      ("token-ring.rules --hide token", "there's no variable 'token'"),
      ("three --hide level --hide leader", "there's no variable 'leader'"),
      ("token-ring.rules --hide x", "leave at least one variable"),
      ("spanning-tree.rules --hide hops --hide next", "leave at least one variable"),
    ] {
      expect run_command("{arguments} --ring 4 --seed 1 {kind}")
        == CommandResult { exit_code: 2, stderr: "settle: --hide: {message}\n" }
    }
  })
}

test "messages about mistakes show every variable, and a start needs them all" with scenarios {
  with_tool(() => {
    write_file("up", "var x: 0..0  var y: 0..0  rule up: true -> y := 1  healthy: true")
    write_file("whole", "state: x=0 y=0\nturns: 0")
    write_file("part", "state: x=0\nturns: 0")
    for (arguments, words) in [
      ("", "in the state x=0 y=0"),
      ("--trials 2", "in the state x=0 y=0"),
      ("--every-start", "in the state x=0 y=0"),
      ("--replay whole", "in the state x=0 y=0"),
      ("--start x=0", "y isn't given"),
      ("--replay part", "y isn't given"),
    ] {
      result = run_command("up --tree 1 --seed 1 {arguments} --hide y")
      expect result.exit_code == 2 and result.stderr.contains(words)
      expect result == run_command("up --tree 1 --seed 1 {arguments}")
    }
  })
}

test "the help lists the option" with scenarios {
  with_tool(() => {
    expect run_command("--help").stdout.contains("\n  --hide NAME ")
  })
}
