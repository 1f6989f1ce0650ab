import ./network { ring }
import ./program { parse }
import ./runner { run }
import ./samples { coloring }
import ./settings { Scheduler }

fn briefly(scheduler: Scheduler) -> Settings { Settings { scheduler, max_steps: 3, watch: 3 } }

test "a summary is good exactly when its runs are, whatever the trouble" (
  seed: u32,
  scheduler: Scheduler,
) {
  source = "var x: 0..5  rule r: x != 0 -> x := (x + left.x) % 6  healthy: root.x % 2 == 0"
  rules = parse(source, ring(2))
  expect run_trials(rules, briefly(scheduler), seed, 1).is_good()
    == run(rules, briefly(scheduler), seed).is_good()
}

test "each trial is the run that its seed gives" {
  rules = coloring(ring(5))
  last = u32.max_value()
  summary = run_trials(rules, briefly(:single), last - 1, 4)
  expect summary.recoveries.map(recovery => recovery.seed) == [last - 1, last, 0, 1]
  for found in summary.recoveries {
    expect run(rules, briefly(:single), found.seed).history.step() == found.moves
  }
}

test "a summary names the seeds that are worth a closer look" {
  summary = Summary {
    recoveries: [(7, 1), (1200, 2), (0, 3), (9, 4)].map(((moves, seed)) => Recovery {
      moves,
      seed: u32(seed),
    }),
    troubles: Map.of_pairs([(TrialTrouble.deadlock, Cases { count: 12, first_seed: 5 })]),
  }

  expect summary.show().lines() == [
    " 4  recovered                      in 0 to 1,200 moves, median 7, slowest with --seed 2",
    " 0  relapsed",
    " 0  went round an unhealthy cycle",
    "12  got stuck                      first with --seed 5",
    " 0  reached the step limit",
  ]
}

test "the searches are counted under the table, with no line for a count of 0" {
  table_only = Summary {}.show()
  worst = "no order of single moves from that start does worse.\n"
  cut = "a worse order of moves may exist: the search stopped early (--search).\n"
  expect table_only.ends_with("reached the step limit\n")
  expect Summary { worst_cases: 1 }.show() == "{table_only}\nIn 1 run, {worst}"
  expect Summary { cut_short: 1200 }.show() == "{table_only}\nIn 1,200 runs, {cut}"
  expect Summary { worst_cases: 1000, cut_short: 1 }.show()
    == "{table_only}\nIn 1,000 runs, {worst}In 1 run, {cut}"
}
