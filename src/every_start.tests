// These tests run the real command with --every-start, on a simulated machine.
import server/scenarios { CommandResult, run_command, write_file }
import ./main

const examples = embed "../examples/"

fn with_tool(scene: fn()) {
  scenarios.run(main.main, autostart: false, () => {
    for (name, bytes) in examples { write_file(name, bytes) }
    scene()
  })
}

test "the counts say how long recovery can take" with scenarios {
  with_tool(() => {
    result = run_command("token-ring.rules --ring 5 --set K=3 --every-start")
    expect result.exit_code == 1
      and result.stdout.lines()[..9] == [
        "On a ring of 5 nodes, K=3, single scheduler, every start",
        "",
        "Not self-stabilizing on this network.",
        "",
        "243  checked",
        "216  must recover                     in at most 18 moves",
        "  0  can relapse",
        " 27  can go round an unhealthy cycle",
        "  0  can get stuck",
      ]
  })
}

test "a bound may be 1 or 0 or have commas, and is left out if no start must recover"
    with scenarios {
  with_tool(() => {
    for (top, healthy, exit_code, row) in [
      (1, "root.x == 0", 0, "2 must recover in at most 1 move, and at most 1 step"),
      (1, "true", 0, "2 must recover in at most 0 moves, and at most 0 steps"),
      (
        1000,
        "root.x == 0",
        0,
        "1,001 must recover in at most 1,000 moves, and at most 1,000 steps",
      ),
      (1, "false", 1, "0 must recover"),
    ] {
      write_file("down", "var x: 0..{top}  rule down: x > 0 -> x := x - 1  healthy: {healthy}")
      result = run_command("down --tree 1 --scheduler simultaneous --every-start")
      line = result.stdout.lines()[5]
      expect result.exit_code == exit_code and line.words().list().join(" ") == row
      expect line == line.trim_end()
    }
  })
}

test "the options of a single run are ignored" with scenarios {
  with_tool(() => {
    arguments = "census.rules --tree 2 --scheduler unhelpful --every-start"
    expect run_command("{arguments} --seed 9 --steps 0 --watch 0 --search 1")
      == run_command(arguments)
  })
}

test "--start, --trials and --replay are refused" with scenarios {
  with_tool(() => {
    write_file("report", "state: x=0,0\nturns:")
    for option in ["--start x=0,0", "--trials 2", "--replay report"] {
      expect run_command("token-ring.rules --ring 2 --every-start {option}") == CommandResult {
        exit_code: 2,
        stderr: "settle: --every-start can't be used with --start, --trials or --replay (see --help)\n",
      }
    }
  })
}

test "more than 10,000,000 starts are refused" with scenarios {
  with_tool(() => {
    for network in ["--ring 1000", "--ring 8", "--ring 2 --set K=3163", "--ring 64 --set K=2"] {
      expect run_command("token-ring.rules {network} --every-start") == CommandResult {
        exit_code: 2,
        stderr: "settle: --every-start: there are more than 10,000,000 starts: use a smaller network, or --trials\n",
      }
    }
  })
}

test "a mistake is shown as a run from the first such state shows it, with no seed" with scenarios {
  with_tool(() => {
    climb = "var x: 0..2\nrule climb: x == left.x and x == right.x -> x := x + 1\n"
    for (healthy, state) in [
      ("any(n in nodes: n.x != n.left.x)", "x=0,2,2,2"),
      ("1 / (root.right.x - 1) == 0", "x=0,1,0,0"),
      ("1 / (sum(n in nodes: n.x) - 6) == 0", "x=0,2,2,2"),  // The rule is at fault here too.
    ] {
      write_file("climb", "{climb}healthy: {healthy}\n")
      alone = run_command("climb --ring 4 --start {state} --seed 1").stderr
      expect alone.ends_with("the state {state}\nTo repeat this run, use --seed 1.\n")
      expect run_command("climb --ring 4 --every-start --seed 1")
        == CommandResult { exit_code: 2, stderr: alone.cut_text("To repeat").0 }
    }
  })
}
