// The summaries of --trials.
import server/scenarios { CommandResult, run_command }
import ../samples { search_rows }
import ./tool { with_tool }

test "trials name a seed that shows the trouble" with scenarios {
  with_tool(() => {
    arguments = "coloring.rules --ring 6 --scheduler simultaneous"
    summary = run_command("{arguments} --trials 20 --seed 1")
    expect summary.exit_code == 1 and summary.stdout.lines()[0].ends_with("20 runs from seed 1")
    seed = summary.stdout.lines()[4].cut_text("first with --seed ").1 else panic("some run cycles")
    expect run_command("{arguments} --seed {seed}").stdout.contains("Never recovers")
    expect run_command("coloring.rules --ring 6 --trials 20").exit_code == 0
  })
}

test "unhelpful trials say how many of their searches were complete" with scenarios {
  with_tool(() => {
    arguments = "token-ring.rules --ring 5 --scheduler unhelpful --trials 6 --seed 1"
    expect run_command("{arguments} --search 100") == CommandResult {
      exit_code: 0,
      stdout: """
        On a ring of 5 nodes, K=6, unhelpful scheduler, 6 runs from seed 1

        6  recovered                      in 5 to 17 moves, median 7, slowest with --seed 4
        0  relapsed
        0  went round an unhealthy cycle
        0  got stuck
        0  reached the step limit

        In 5 runs, no order of single moves from that start does worse.
        In 1 run, a worse order of moves may exist: the search stopped early (--search).

        """,
    }

    expect run_command("{arguments} --set K=3") == CommandResult {
      exit_code: 1,
      stdout: """
        On a ring of 5 nodes, K=3, unhelpful scheduler, 6 runs from seed 1

        5  recovered                      in 0 to 12 moves, median 7, slowest with --seed 2
        0  relapsed
        1  went round an unhealthy cycle  first with --seed 4
        0  got stuck
        0  reached the step limit

        In 5 runs, no order of single moves from that start does worse.

        """,
    }
  })
}

type Few = Int where 0 <= it <= 30

test "trials from scrambled starts count what each run's own report says of its search" (
  seed: u16,
  search: Few,
  steps: Few,
  is_coloring: Bool,
) with scenarios {
  with_tool(() => {
    // A coloring may start with no move to make, and this token ring may never recover.
    rules = if is_coloring {
      "coloring.rules --ring 3"
    } else {
      "token-ring.rules --ring 4 --set K=2"
    }

    arguments = "{rules} --scheduler unhelpful --search {search + 1} --steps {steps} --watch 3"
    reports = List.filled_by(4, trial => run_command("{arguments} --seed {seed + trial}").stdout)
    summary = run_command("{arguments} --trials 4 --seed {seed}").stdout
    expect summary.lines()[7..].map(row => Text(row)) == search_rows(reports)
  })
}
