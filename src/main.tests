// These tests run the real main on a simulated machine.
import server/scenarios { CommandResult, run_command, start_command, write_file }
import ./command/tool { expect_report, with_tool }
import ./samples { example_text, search_rows }

const countdown = "var x: 0..9  rule down: x > 0 -> x := x - 1\n"

test "a recovery is reported in moves" with scenarios {
  with_tool(() => {
    arguments = "token-ring.rules --ring 4 --scheduler simultaneous --start x=0,1,2,3 --seed 1"
    expect run_command(arguments).stdout.lines()[0]
      == "On a ring of 4 nodes, K=5, simultaneous scheduler, seed 1"
    expect_report(arguments, 0, [
      "Recovered after 5 moves in 2 steps, and stayed healthy for the 1,000 steps watched.",
      "No relapses.",
    ])
    expect_report("coloring.rules --tree 3 --branches 1 --start color=0,1,0", 0, [
      "Healthy from the start, and stayed healthy until no node could move.",
      "No relapses.",
    ])
  })
}

test "relapses, deadlock and the step limit are reported, and exit with 1" with scenarios {
  with_tool(() => {
    write_file("even", countdown + "healthy: root.x % 2 == 0")
    expect_report("even --tree 1 --start x=5", 1, [
      "Recovered after 5 moves, and stayed healthy until no node could move.",
      "2 relapses, the first at step 2. It was first healthy after 1 move.",
    ])
    expect_report("even --tree 1 --start x=5 --steps 1", 1, [
      "Not recovered after 2 moves, when the run reached its step limit.",
      "1 relapse, at step 2. It was first healthy after 1 move.",
      "Last state: x=3",
    ])

    write_file("nine", countdown + "healthy: root.x == 9")
    expect_report("nine --tree 1 --start x=3", 1, [
      "Stuck after 3 moves: the network is unhealthy, and no node can move.",
      "No relapses.",
      "Last state: x=0",
    ])
  })
}

test "the seed that's printed repeats the run" with scenarios {
  with_tool(() => {
    write_file("square", "0 1 3\n2 1 3\n")
    first = run_command("coloring.rules --graph square")
    seed = first.stdout.lines()[0].cut_last(' ').1 else panic("the heading ends with the seed")
    expect first.exit_code == 0
      and run_command("coloring.rules --graph square --seed {seed}") == first
  })
}

// Only some starts lead these rules to a value outside its declaration.
const overflow = "var x: 0..4  rule up: x == left.x -> x := x + 1  healthy: true"

test "a mistake in one of the trials names that trial's seed" with scenarios {
  with_tool(() => {
    write_file("overflow", overflow)
    expect run_command("overflow --ring 3 --seed 1").exit_code == 0
    expect run_command("overflow --ring 3 --seed 1 --trials 50").stderr.lines().last()
      == "To repeat this run, use --seed 6."
  })
}

test "whatever comes of a run, what it prints is enough to repeat it" (
  scheduler: run.Scheduler,
  has_trials: Bool,
  is_health_at_fault: Bool,
) with scenarios {
  with_tool(() => {
    write_file(
      "rules",
      if is_health_at_fault { countdown + "healthy: 9 / (root.x - 6) < 0" } else { overflow },
    )
    arguments = "rules --ring 3 --scheduler {scheduler.name} --watch 5 --search 20"
    trials = if has_trials { "--trials 3" } else { "" }
    first = run_command("{arguments} {trials}")
    after = (first.stdout + first.stderr).cut_text("seed ").1 else panic("no seed was printed")
    seed = after.lines()[0].trim_suffix(".")
    expect run_command("{arguments} {trials} --seed {seed}") == first
    if first.exit_code == 2 { expect run_command("{arguments} --seed {seed}") == first }
  })
}

test "bad input is refused with 2" with scenarios {
  with_tool(() => {
    write_file("gap", "0 2")
    write_file("up", "var x: 0..1\nrule up: true -> x := x + 1\nhealthy: true")
    for (arguments, message) in [
      ("nothing --ring 3", "settle: \"nothing\": no such file or folder"),
      (
        "token-ring.rules --graph gap",
        "settle: gap: node 1 is missing: number the nodes from 0, with no gaps",
      ),
      ("token-ring.rules --ring 3 --set L=1", "settle: --set: there's no constant 'L'"),
      ("token-ring.rules --ring 3 --set K=many", "settle: --set K needs a whole number"),
      (
        "token-ring.rules --ring 3 --start x=1",
        "settle: --start: x has 1 value, for a ring of 3 nodes",
      ),
      (
        "token-ring.rules --ring 3 --set K=0",
        "token-ring.rules:7:8: 0..-1 has no values\n  var x: 0..K-1\n         ^",
      ),
      (
        "up --ring 2 --start x=0,1 --seed 7",
        "up:2:23: x must be in 0..1, but this is 2\n  rule up: true -> x := x + 1\n"
          + "                        ^\nat node 1, in the state x=0,1\nTo repeat this run, use --seed 7.",
      ),
    ] {
      expect run_command(arguments) == CommandResult { exit_code: 2, stderr: "{message}\n" }
    }

    for (arguments, message) in [
      ("token-ring.rules", "choose one of --ring, --tree and --graph"),
      ("token-ring.rules --ring 3 --tree 3", "choose one of --ring, --tree and --graph"),
      ("token-ring.rules --ring 1", "must be at least 2"),
      ("token-ring.rules --ring -3", "must be at least 2"),
      ("token-ring.rules --tree 0", "must be at least 1"),
      ("token-ring.rules --tree many", "--tree has to be an integer"),
      ("token-ring.rules --ring 3 --branches 2", "--branches needs --tree"),
    ] {
      result = run_command(arguments)
      expect result.exit_code == 2 and result.stderr.contains(message)
    }
  })
}

test "a chain of comparisons is refused, unless it has parentheses" with scenarios {
  with_tool(() => {
    chain = """
      var b: bool
      def agreed = left.b == b == right.b
      rule clear: b and not agreed -> b := false
      healthy: all(n in nodes: n.agreed)
      """
    write_file("chain", chain)
    expect run_command("chain --ring 3 --seed 1") == CommandResult {
      exit_code: 2,
      stderr: """
        chain:2:26: comparisons can't be chained: join them with 'and', or add parentheses
          def agreed = left.b == b == right.b
                                   ^

        """,
    }

    write_file("pair", chain.replace("left.b == b", "(left.b == b)"))
    expect_report("pair --ring 3 --scheduler simultaneous --seed 1 --start b=true,true,false", 1, [
      "Stuck after 2 moves in 1 step: the network is unhealthy, and no node can move.",
      "No relapses.",
      "Last state: b=false,false,false",
    ])
  })
}

test "a mistake in a definition stops nothing if its value isn't needed" with scenarios {
  with_tool(() => {
    source = """
      var x: 0..3
      def share = 6 / x
      def least = min(n in nodes: n.x)
      rule drop: x != 0 and share < 6 -> x := x - 1
      rule last: x != 0 and left.x == 0 -> x := 0
      healthy: all(n in nodes: n.x == least and (n.x == 0 or n.share > 6))
      """
    write_file("share", source)
    expect_report("share --ring 3 --scheduler simultaneous --seed 1 --start x=3,0,2", 0, [
      "Recovered after 5 moves in 3 steps, and stayed healthy until no node could move.",
      "No relapses.",
    ])
  })
}

test "a ring or a tree of more than 10,000,000 nodes is refused" with scenarios {
  with_tool(() => {
    for size in ["10000001", "1000000000", "4000000000", "5000000000", "9".repeat(50)] {
      for option in ["--ring", "--tree"] {
        expect run_command("coloring.rules {option} {size} --steps 0") == CommandResult {
          exit_code: 2,
          stderr: "settle: {option}: must be at most 10,000,000 (see --help)\n",
        }
      }
    }
  })
}

test "no other number has that limit" with scenarios {
  with_tool(() => {
    many = 4_000_000_000
    limits = "--branches {many} --search {many} --steps {many} --watch {many}"
    expect run_command("coloring.rules --tree 3 --scheduler unhelpful {limits}").exit_code == 0
  })
}

test "a reader that goes away ends the tool with 141" with scenarios {
  with_tool(() => {
    process = start_command("token-ring.rules --ring 3")
    process.close_output()
    expect process.wait_for_exit(1m) == 141
  })
}

test "an unhealthy cycle is reported" with scenarios {
  with_tool(() => {
    expect_report("coloring.rules --ring 4 --scheduler simultaneous --start color=2,2,2,2", 1, [
      "Never recovers: after 12 moves in 3 steps, it's back in an earlier state, and can repeat forever.",
      "No relapses.",
      "Unhealthy cycle of 8 moves in 2 steps: step 3 has the same state as step 1.",
      "To replay it, give this report to --replay.",
      "state: color=0,0,0,0",
      "turns: all all",
    ])

    write_file("blink", "var x: bool  rule flip: true -> x := not x  healthy: root.x")
    expect_report("blink --tree 1 --start x=true --steps 3", 1, [
      "Not recovered after 3 moves, when the run reached its step limit.",
      "2 relapses, the first at step 1. It was first healthy after 0 moves.",
      "Last state: x=false",
      "Unhealthy cycle of 2 moves: step 3 has the same state as step 1.",
      "It passes through healthy states, but always relapses.",
      "To replay it, give this report to --replay.",
      "state: x=false",
      "turns: 0 0",
    ])
  })
}

test "a reported cycle returns to its state when the report is replayed" with scenarios {
  with_tool(() => {
    found = run_command("coloring.rules --ring 5 --scheduler simultaneous --start color=1,1,1,1,1")
    replayed = run_command("coloring.rules --ring 5 --replay -", input: found.stdout)
    expect replayed.exit_code == 1
    expect replayed.stdout.contains("The replay ends in exactly the state that it began in.")
    expect replayed.stdout.lines().last_items(2) == found.stdout.lines().last_items(2)
  })
}

test "turns can be written by hand, and have to be legal" with scenarios {
  with_tool(() => {
    write_file("good", "state: x=0,1,2\nturns: 1 2")
    expect_report("token-ring.rules --ring 3 --replay good", 0, [
      "The replay doesn't end in the state that it began in.",
      "Recovered after 1 move, and stayed healthy for the 1 step watched.",
      "No relapses.",
    ])

    expect run_command("token-ring.rules --ring 3 --replay -", input: "state: x=0,1,2\nturns: 1 1")
      == CommandResult { exit_code: 2, stderr: "settle: --replay: node 1 can't move at step 1\n" }
  })
}

const cycle_report = """
  On a ring of 5 nodes, K=3, unhelpful scheduler, seed 4

  Never recovers: after 16 moves, it's back in an earlier state, and can repeat forever.
  No relapses.
  Unhealthy cycle of 15 moves: step 16 has the same state as step 1.
  To replay it, give this report to --replay.
  state: x=0,2,1,1,0
  turns: 2 1 0 4 3 2 1 0 4 3 2 1 0 4 3

  """

const made_on_five = "The report was made on a ring of 5 nodes, K=3, so this replay may differ."

test "a replay says when its report was made with other constants" with scenarios {
  with_tool(() => {
    write_file("report", each("", "\u{feff}") + each(LineEnd.all).applied_to(cycle_report))
    expect run_command("token-ring.rules --ring 5 --replay report --timeline off")
      == CommandResult {
        exit_code: 1,
        stdout: """
          On a ring of 5 nodes, K=6, replayed
          {made_on_five}

          The replay doesn't end in the state that it began in.
          Not recovered after 15 moves, when the turns ran out.
          No relapses.
          Last state: x=3,2,1,1,0

          """,
      }
  })
}

test "a replay's own heading is compared too" with scenarios {
  with_tool(() => {
    replayed = """
      On a ring of 5 nodes, K=3, replayed

      The replay ends in exactly the state that it began in.
      Not recovered after 15 moves, when the turns ran out.
      No relapses.
      Last state: x=0,2,1,1,0
      Unhealthy cycle of 15 moves: step 15 has the same state as step 0.
      To replay it, give this report to --replay.
      state: x=0,2,1,1,0
      turns: 2 1 0 4 3 2 1 0 4 3 2 1 0 4 3

      """
    for input in [cycle_report, replayed] {
      expect run_command(
        "token-ring.rules --ring 5 --set K=3 --replay - --timeline off",
        input: input,
      ) == CommandResult { exit_code: 1, stdout: replayed }
    }

    expect run_command("token-ring.rules --ring 5 --replay -", input: replayed).stdout.lines()[1..3]
      == [made_on_five, ""]
  })
}

test "a first line that's no heading adds nothing to a replay" with scenarios {
  with_tool(() => {
    write_file("mine", "On Monday, this went wrong\nstate: x=0,2,1,1,0\nturns: 2 1 0\n")
    expect run_command("token-ring.rules --ring 5 --replay mine --timeline off") == CommandResult {
      exit_code: 1,
      stdout: """
        On a ring of 5 nodes, K=6, replayed

        The replay doesn't end in the state that it began in.
        Not recovered after 3 moves, when the turns ran out.
        No relapses.
        Last state: x=1,0,2,1,0

        """,
    }
  })
}

test "a replay's error ends by saying that the report was made on something else" with scenarios {
  with_tool(() => {
    write_file("report", cycle_report)
    write_file("headless", cycle_report.lines()[1..].join("\n"))
    write_file("idle", "var x: 0..2  healthy: true")
    write_file("up", "var x: 0..2  rule up: true -> x := x + 1  healthy: true")
    write_file("ratio", "var x: 0..2  healthy: 1 / root.x == 1")
    for (arguments, cause) in [
      ("token-ring.rules --ring 6", "x has 5 values, for a ring of 6 nodes"),
      ("token-ring.rules --ring 5 --set K=2", "node 1's x must be in 0..1"),
      ("idle --tree 5", "node 2 can't move at step 0"),
      ("up --ring 5", "at node 1, in the state x=0,2,1,1,0"),
      ("ratio --ring 5", "^\nin the state x=0,2,1,1,0"),
    ] {
      bare = run_command("{arguments} --replay headless")
      expect bare.exit_code == 2 and bare.stderr.contains(cause)
      expect run_command("{arguments} --replay report")
        == CommandResult { exit_code: 2, stderr: "{bare.stderr}{made_on_five}\n" }
    }

    write_file("wrong", cycle_report.replace("turns: 2", "turns: 5"))
    refusal = "settle: --replay: a turn is 'all' or one of the network's nodes, not '5'\n"
    expect run_command("token-ring.rules --ring 5 --replay wrong").stderr
      == "{refusal}{made_on_five}\n"
    expect run_command("token-ring.rules --ring 5 --set K=3 --replay wrong").stderr == refusal
  })
}

test "the unhelpful scheduler says how far it searched" with scenarios {
  with_tool(() => {
    write_file("down", countdown + "healthy: root.x == 0")
    arguments = "down --ring 2 --scheduler unhelpful --start x=1,9"
    expect_report(arguments, 0, [
      "Recovered after 10 moves, and stayed healthy until no node could move.",
      "No relapses.",
      "No order of single moves from this start does worse: the search covered 20 reachable states.",
    ])
    expect run_command("{arguments} --search 4").stdout.lines().last()
      == "A worse order of moves may exist: the search stopped at 4 states (--search)."
    expect run_command("{arguments} --steps 4").stdout.lines().last()
      == "Every order of single moves from this start recovers in the end: raise --steps."
  })
}

test "an unfair cycle names the nodes that it starves" with scenarios {
  with_tool(() => {
    write_file("idle", "var x: bool  rule r: not x -> x := id > 0  healthy: any(n in nodes: n.x)")
    expect run_command("idle --ring 3 --scheduler unhelpful --start x=false,false,false").stdout
      .contains(
        "It's unfair to nodes 1, 2, which could move at every step without ever being picked."
      )
  })
}

test "trials name a seed that shows the trouble" with scenarios {
  with_tool(() => {
    arguments = "coloring.rules --ring 6 --scheduler simultaneous"
    summary = run_command("{arguments} --trials 20 --seed 1")
    expect summary.exit_code == 1 and summary.stdout.lines()[0].ends_with("20 runs from seed 1")
    seed = summary.stdout.lines()[4].cut_text("first with --seed ").1 else panic("some run cycles")
    expect run_command("{arguments} --seed {seed}").stdout.contains("Never recovers")
    expect run_command("coloring.rules --ring 6 --trials 20").exit_code == 0
  })
}

test "unhelpful trials say how many of their searches were complete" with scenarios {
  with_tool(() => {
    arguments = "token-ring.rules --ring 5 --scheduler unhelpful --trials 6 --seed 1"
    expect run_command("{arguments} --search 100") == CommandResult {
      exit_code: 0,
      stdout: """
        On a ring of 5 nodes, K=6, unhelpful scheduler, 6 runs from seed 1

        6  recovered                      in 5 to 17 moves, median 7, slowest with --seed 4
        0  relapsed
        0  went round an unhealthy cycle
        0  got stuck
        0  reached the step limit

        In 5 runs, no order of single moves from that start does worse.
        In 1 run, a worse order of moves may exist: the search stopped early (--search).

        """,
    }

    expect run_command("{arguments} --set K=3") == CommandResult {
      exit_code: 1,
      stdout: """
        On a ring of 5 nodes, K=3, unhelpful scheduler, 6 runs from seed 1

        5  recovered                      in 0 to 12 moves, median 7, slowest with --seed 2
        0  relapsed
        1  went round an unhealthy cycle  first with --seed 4
        0  got stuck
        0  reached the step limit

        In 5 runs, no order of single moves from that start does worse.

        """,
    }
  })
}

type Few = Int where 0 <= it <= 30

test "trials from scrambled starts count what each run's own report says of its search" (
  seed: u16,
  search: Few,
  steps: Few,
  is_coloring: Bool,
) with scenarios {
  with_tool(() => {
    // A coloring may start with no move to make, and this token ring may never recover.
    rules = if is_coloring {
      "coloring.rules --ring 3"
    } else {
      "token-ring.rules --ring 4 --set K=2"
    }

    arguments = "{rules} --scheduler unhelpful --search {search + 1} --steps {steps} --watch 3"
    reports = List.filled_by(4, trial => run_command("{arguments} --seed {seed + trial}").stdout)
    summary = run_command("{arguments} --trials 4 --seed {seed}").stdout
    expect summary.lines()[7..].map(row => Text(row)) == search_rows(reports)
  })
}

test "the examples behave as their comments say" with scenarios {
  with_tool(() => {
    for scheduler in ["single", "simultaneous", "unhelpful"] {
      trials = "--scheduler {scheduler} --trials 3 --search 50 --watch 20 --seed 1"
      expect run_command("token-ring.rules --ring 6 {trials}").exit_code == 0
      for name in ["matching", "spanning-tree", "independent-set"] {
        expect run_command("{name}.rules --graph petersen.graph {trials}").exit_code == 0
      }
    }

    expect run_command("token-ring.rules --ring 5 --set K=3 --scheduler unhelpful --seed 4").stdout
      .contains("Unhealthy cycle of 15 moves")
    start = "'below=4,1,1,1 total=4,4,4,4'"
    expect run_command("census.rules --tree 4 --scheduler unhelpful --start {start}").stdout
      .contains("1 relapse, at step 2.")
  })
}

fn moves_to_recover(report: Str) -> Int {
  after = report.cut_text("Recovered after ").1 else panic("the network recovers")
  after.cut(' ').0.replace(",", "").to_int() else panic("a number comes next")
}

test "on a large census, the unhelpful scheduler is no kinder than chance" with scenarios {
  set_time_limit(120s)
  with_tool(() => {
    census = example_text("census.rules")
    write_file("lenient", census.replace("all(n in nodes: n.total == N)", "root.total == N"))
    write_file("strict", census.replace("n.total == N", "n.total == N and n.below == n.counted"))

    expect moves_to_recover(run_command("census.rules --tree 255 --seed 1").stdout) == 1143
    expect moves_to_recover(
      run_command("census.rules --tree 255 --seed 1 --scheduler unhelpful").stdout
    ) >= 1143

    for scheduler in ["single", "unhelpful"] {
      result = run_command("lenient --tree 255 --seed 6 --scheduler {scheduler}")
      expect result.exit_code == 1 and result.stdout.contains("relapse, at step 226.")
    }

    expect_report("strict --tree 255 --trials 10 --seed 1 --steps 1000 --scheduler unhelpful", 1, [
      " 0  recovered",
      " 0  relapsed",
      " 0  went round an unhealthy cycle",
      " 0  got stuck",
      "10  reached the step limit         first with --seed 1",
    ])
  })
}

test "a byte-order mark is ignored" with scenarios {
  with_tool(() => {
    write_file("marked", "\u{feff}" + example_text("coloring.rules"))
    write_file("pair", "\u{feff}0 1\r\n")
    expect run_command("marked --graph pair").exit_code == 0
  })
}

test "a seed still gives the run that the README shows" with scenarios {
  with_tool(() => {
    expect run_command("token-ring.rules --ring 6 --seed 3").stdout.lines()[4..8] == [
      "   0   4   4  (1) [3] (2)  2   unhealthy  copy",
      "   1   4   4  (1)  1  [2]  2   unhealthy  copy",
      "   2   4   4  (1)  1   1  [2]  unhealthy  copy",
      "   3   4   4  [1]  1   1   1   healthy    copy",
    ]
  })
}

test "a graph's lines may end with just a carriage return" with scenarios {
  with_tool(() => {
    write_file("line", "0 1\r1 2\r2 3\r")
    expect_report("coloring.rules --graph line --start color=0,1,0,1", 0, [
      "Healthy from the start, and stayed healthy until no node could move.",
      "No relapses.",
    ])
  })
}

type LineEnd = lf | cr_lf | cr

test "no file's meaning depends on how its lines end" (
  rules: LineEnd,
  graph: LineEnd,
  turns: LineEnd,
) with scenarios {
  with_tool(() => {
    arguments = "rules --graph graph --replay turns"
    write_lines(:lf, :lf, :lf)
    plain = run_command(arguments)
    write_lines(rules, graph, turns)
    expect plain.exit_code == 0 and run_command(arguments) == plain
  })
}

fn write_lines(rules: LineEnd, graph: LineEnd, turns: LineEnd) {
  write_file("rules", rules.applied_to(example_text("coloring.rules")))
  write_file("graph", graph.applied_to("0 1\n1 2  # A line of four.\n\n2 3\n"))
  write_file("turns", turns.applied_to("state: color=0,0,0,0\nturns: 1 3\n"))
}

fn LineEnd.applied_to(self, text: Str) -> Text {
  text.replace("\n", match self {
    :lf => "\n"
    :cr_lf => "\r\n"
    :cr => "\r"
  })
}
