// The verdicts of --every-start.
import server/scenarios { CommandResult, run_command, write_file }
import ./tool { with_tool }

test "the counts say how long recovery can take" with scenarios {
  with_tool(() => {
    result = run_command("token-ring.rules --ring 5 --set K=3 --every-start")
    expect result.exit_code == 1
      and result.stdout.lines()[..9] == [
        "On a ring of 5 nodes, K=3, single scheduler, every start",
        "",
        "Not self-stabilizing on this network.",
        "",
        "243  checked",
        "216  must recover                     in at most 18 moves",
        "  0  can relapse",
        " 27  can go round an unhealthy cycle",
        "  0  can get stuck",
      ]
  })
}

test "the slowest recovery is shown if every start must recover" with scenarios {
  with_tool(() => {
    arguments = "token-ring.rules --ring 4 --every-start"
    expect run_command(arguments) == CommandResult {
      exit_code: 0,
      stdout: """
        On a ring of 4 nodes, K=5, single scheduler, every start

        Self-stabilizing on this network.

        625  checked
        625  must recover                     in at most 13 moves
          0  can relapse
          0  can go round an unhealthy cycle
          0  can get stuck

        Each node shows its x. A node in [ ] moves, and one in ( ) could but waits.
        node   0   1   2   3
           0  [0] (2) (1) (0)  unhealthy  bump
           1   1  (2) (1) [0]  unhealthy  copy
           2  (1) (2) [1]  1   unhealthy  copy
           3  (1) [2]  2  (1)  unhealthy  copy
           4  [1]  1  (2) (1)  unhealthy  bump
           5   2  (1) (2) [1]  unhealthy  copy
           6  (2) (1) [2]  2   unhealthy  copy
           7  (2) [1]  1  (2)  unhealthy  copy
           8  [2]  2  (1) (2)  unhealthy  bump
           9   3  (2) (1) [2]  unhealthy  copy
          10   3  (2) [1]  1   unhealthy  copy
          11   3  [2]  2  (1)  unhealthy  copy
          12   3   3  [2] (1)  unhealthy  copy
          13   3   3   3  (1)  healthy

        This is the slowest recovery.
        To replay it, give this report to --replay.
        state: x=0,2,1,0
        turns: 0 3 2 1 0 3 2 1 0 3 2 1 2

        """,
    }
  })
}

test "a cycle that trials miss is found, whatever the options of a single run say" with scenarios {
  with_tool(() => {
    arguments = "token-ring.rules --ring 7 --set K=5 --scheduler unhelpful --every-start --seed 9 --steps 1 --watch 0 --search 1 --timeline off"
    expect run_command(arguments) == CommandResult {
      exit_code: 1,
      stdout: """
        On a ring of 7 nodes, K=5, unhelpful scheduler, every start

        Not self-stabilizing on this network.

        78,125  checked
        78,000  must recover                     in at most 47 moves
             0  can relapse
           125  can go round an unhealthy cycle
             0  can get stuck

        Unhealthy cycle of 35 moves: step 35 has the same state as step 0.
        To replay it, give this report to --replay.
        state: x=0,0,4,3,2,1,0
        turns: 0 6 5 4 3 2 1 0 6 5 4 3 2 1 0 6 5 4 3 2 1 0 6 5 4 3 2 1 0 6 5 4 3 2 1

        """,
    }
  })
}

test "simultaneous moves are counted in steps too" with scenarios {
  with_tool(() => {
    arguments = "coloring.rules --ring 4 --scheduler simultaneous --every-start"
    expect run_command(arguments) == CommandResult {
      exit_code: 1,
      stdout: """
        On a ring of 4 nodes, most=2, simultaneous scheduler, every start

        Not self-stabilizing on this network.

        81  checked
        58  must recover                     in at most 6 moves, and at most 2 steps
         0  can relapse
        23  can go round an unhealthy cycle
         0  can get stuck

        Each node shows its color. A node in [ ] moves, and one in ( ) could but waits.
        node   0   1   2   3
           0  [0] [0] [0] [0]  unhealthy  recolor  <- a cycle starts
           1  [1] [1] [1] [1]  unhealthy  recolor
           2  (0) (0) (0) (0)  unhealthy  <- same as step 0

        Unhealthy cycle of 8 moves in 2 steps: step 2 has the same state as step 0.
        To replay it, give this report to --replay.
        state: color=0,0,0,0
        turns: all all

        """,
    }
  })
}

test "a relapse is shown in one step" with scenarios {
  with_tool(() => {
    arguments = "census.rules --tree 4 --every-start --timeline off"
    expect run_command(arguments) == CommandResult {
      exit_code: 1,
      stdout: """
        On a tree of 4 nodes, single scheduler, every start

        Not self-stabilizing on this network.

        65,536  checked
        62,208  must recover                     in at most 18 moves
         3,328  can relapse
             0  can go round an unhealthy cycle
             0  can get stuck

        This healthy state relapses in one step.
        To replay it, give this report to --replay.
        state: below=3,1,1,1 total=4,4,4,4
        turns: 0

        """,
    }
  })
}

test "a stuck state is shown with no turns" with scenarios {
  with_tool(() => {
    write_file(
      "matching.rules",
      """
        var partner: neighbor
        def courted = any(n in neighbors: n.partner == self)
        def has_free_neighbor = any(n in neighbors: n.partner == none)
        def married = partner != none and partner.partner == self
        rule accept: partner == none and courted
          -> partner := first(n in neighbors: n.partner == self)
        rule propose: partner == none and has_free_neighbor
          -> partner := first(n in neighbors: n.partner == none)
        healthy: all(n in nodes: n.married or n.partner == none and all(m in n.neighbors: m.married))
        """,
    )
    write_file("kite.graph", "0 1 2\n1 2\n2 3\n")
    arguments = "matching.rules --graph kite.graph --every-start --timeline off"
    expect run_command(arguments) == CommandResult {
      exit_code: 1,
      stdout: """
        On a graph of 4 nodes, single scheduler, every start

        Not self-stabilizing on this network.

        72  checked
        15  must recover                     in at most 3 moves
         0  can relapse
         0  can go round an unhealthy cycle
        57  can get stuck

        This state is unhealthy, and no node can move.
        To replay it, give this report to --replay.
        state: partner=none,2,1,2
        turns:

        """,
    }
  })
}

test "a start may count under several troubles, and a cycle is shown first" with scenarios {
  with_tool(() => {
    write_file(
      "shifts.rules",
      """
        var phase: \{work, rest, dead}
        var lit: bool
        rule tire: id == 0 and phase == work and right.lit -> phase := rest
        rule wake: id == 0 and phase == rest -> phase := work
        rule dim: id != 0 and lit and phase != dead -> lit := false
        healthy: all(n in nodes: n.phase == work)
        """,
    )
    arguments = "shifts.rules --ring 2 --every-start --timeline off"
    expect run_command(arguments) == CommandResult {
      exit_code: 1,
      stdout: """
        On a ring of 2 nodes, single scheduler, every start

        Not self-stabilizing on this network.

        36  checked
         4  must recover                     in at most 1 move
         4  can relapse
        12  can go round an unhealthy cycle
        24  can get stuck

        Unhealthy cycle of 2 moves: step 2 has the same state as step 0.
        It's unfair to node 1, which could move at every step without ever being picked.
        To replay it, give this report to --replay.
        state: phase=work,rest lit=false,true
        turns: 0 0

        """,
    }
  })
}

test "a bound may be 1 or 0 or have commas, and is left out if no start must recover"
    with scenarios {
  with_tool(() => {
    for (top, healthy, exit_code, row) in [
      (1, "root.x == 0", 0, "2 must recover in at most 1 move, and at most 1 step"),
      (1, "true", 0, "2 must recover in at most 0 moves, and at most 0 steps"),
      (
        1000,
        "root.x == 0",
        0,
        "1,001 must recover in at most 1,000 moves, and at most 1,000 steps",
      ),
      (1, "false", 1, "0 must recover"),
    ] {
      write_file("down", "var x: 0..{top}  rule down: x > 0 -> x := x - 1  healthy: {healthy}")
      result = run_command("down --tree 1 --scheduler simultaneous --every-start")
      line = result.stdout.lines()[5]
      expect result.exit_code == exit_code and line.words().list().join(" ") == row
      expect line == line.trim_end()
    }
  })
}

test "the second of two rules that both hold is never tried" with scenarios {
  with_tool(() => {
    source = """
      var x: 0..1
      rule a: true -> x := 0
      rule b: true -> x := 1
      healthy: root.x == 0
      """
    write_file("both.rules", source)
    arguments = "both.rules --tree 1 --every-start"
    expect run_command(arguments) == CommandResult {
      exit_code: 0,
      stdout: """
        On a tree of 1 node, single scheduler, every start

        Self-stabilizing on this network.

        2  checked
        2  must recover                     in at most 1 move
        0  can relapse
        0  can go round an unhealthy cycle
        0  can get stuck

        Each node shows its x. A node in [ ] moves, and one in ( ) could but waits.
        node   0
           0  [1]  unhealthy  a
           1  (0)  healthy

        This is the slowest recovery.
        To replay it, give this report to --replay.
        state: x=1
        turns: 0

        """,
    }
  })
}

test "the options of a single run are ignored" with scenarios {
  with_tool(() => {
    arguments = "census.rules --tree 2 --scheduler unhelpful --every-start"
    expect run_command("{arguments} --seed 9 --steps 0 --watch 0 --search 1")
      == run_command(arguments)
  })
}

test "--start, --trials and --replay are refused" with scenarios {
  with_tool(() => {
    write_file("report", "state: x=0,0\nturns:")
    for option in ["--start x=0,0", "--trials 2", "--replay report"] {
      expect run_command("token-ring.rules --ring 2 --every-start {option}") == CommandResult {
        exit_code: 2,
        stderr: "settle: --every-start can't be used with --start, --trials or --replay (see --help)\n",
      }
    }
  })
}

test "more than 10,000,000 starts are refused" with scenarios {
  with_tool(() => {
    for network in ["--ring 1000", "--ring 8", "--ring 2 --set K=3163", "--ring 64 --set K=2"] {
      expect run_command("token-ring.rules {network} --every-start") == CommandResult {
        exit_code: 2,
        stderr: "settle: --every-start: there are more than 10,000,000 starts: use a smaller network, or --trials\n",
      }
    }
  })
}

test "a mistake is shown as a run from the first such state shows it, with no seed" with scenarios {
  with_tool(() => {
    climb = "var x: 0..2\nrule climb: x == left.x and x == right.x -> x := x + 1\n"
    for (healthy, state) in [
      ("any(n in nodes: n.x != n.left.x)", "x=0,2,2,2"),
      ("1 / (root.right.x - 1) == 0", "x=0,1,0,0"),
      ("1 / (sum(n in nodes: n.x) - 6) == 0", "x=0,2,2,2"),  // The rule is at fault here too.
    ] {
      write_file("climb", "{climb}healthy: {healthy}\n")
      alone = run_command("climb --ring 4 --start {state} --seed 1").stderr
      expect alone.ends_with("the state {state}\nTo repeat this run, use --seed 1.\n")
      expect run_command("climb --ring 4 --every-start --seed 1")
        == CommandResult { exit_code: 2, stderr: alone.cut_text("To repeat").0 }
    }
  })
}

test "a replay says when the verdict was made with other constants" with scenarios {
  with_tool(() => {
    write_file("report", run_command("token-ring.rules --ring 5 --set K=3 --every-start").stdout)
    expect run_command("token-ring.rules --ring 5 --replay report").stdout.lines()[..2] == [
      "On a ring of 5 nodes, K=6, replayed",
      "The report was made on a ring of 5 nodes, K=3, so this replay may differ.",
    ]
    expect run_command("token-ring.rules --ring 5 --set K=3 --replay report").stdout.lines()[1]
      == ""
  })
}
