// Repeats a run with one seed after another, and sums up the results.
import unicode
import ./history { relapses }
import ./program { Program }
import ./run { Run }
import ./runner { run_or_halt }
import ./settings { Settings }

// What one trial did meet, where a survey's Trouble is what some run from a start could. A trial
// may have several of these.
table TrialTrouble | label: Str {
  relapse          | "relapsed"
  cycle            | "went round an unhealthy cycle"
  deadlock         | "got stuck"
  out_of_steps     | "reached the step limit"
}

fn TrialTrouble.is_in(self, result: Run) -> Bool {
  match self {
    :relapse => not relapses(result.history.health).is_empty()
    :cycle => result.sighting is not none
    :deadlock => result.ending is :at_rest and not result.history.now.is_healthy
    :out_of_steps => result.ending is :out_of_steps
  }
}

data Recovery { moves: Int, seed: u32 }

data Cases { count: Int, first_seed: u32 }

pub type Summary {
  recoveries: List<Recovery> = [],
  troubles: Map<TrialTrouble, Cases> = Map(),
  worst_cases: Int = 0,  // The good runs whose search was complete.
  cut_short: Int = 0,    // The good runs whose search stopped early.
}

pub fn run_trials(program: Program, settings: Settings, first_seed: u32, count: u32) -> Summary {
  proved require settings.suit(program)

  // Each run counts once, for what its own search found.
  claim if succeeds {
    runs = run_or_halt.calls
    runs.size == count
      and result.worst_cases == runs.count(call => call.result is some(run) and run.is_worst_case())
      and result.cut_short == runs.count(call => call.result is some(run) and run.may_hide_worse())
  }

  var summary = Summary {}
  for trial in 0..count {
    seed = first_seed +% u32(trial)  // After the last seed comes 0.
    result = run_or_halt(program, settings, seed)
    if result.history.moves_to_recover() is some(moves) {
      summary.recoveries.push(Recovery { moves, seed })
    }

    for trouble in TrialTrouble.all.filter(trouble => trouble.is_in(result)) {
      edit cases = summary.troubles.get_or_insert(trouble, Cases { count: 0, first_seed: seed })
      cases.count += 1
    }

    if result.is_worst_case() { summary.worst_cases += 1 }
    if result.may_hide_worse() { summary.cut_short += 1 }
  }

  summary
}

pub fn Summary.is_good(self) -> Bool { @troubles.is_empty() }

pub fn Summary.show(self) -> Text {
  var rows: List<List<Text>> = [[@recoveries.size.with_commas(), "recovered", @spread()]]
  for trouble in TrialTrouble.all {
    if @troubles.get(trouble) is some(cases) {
      rows.push([cases.count.with_commas(), trouble.label, "first with --seed {cases.first_seed}"])
    } else {
      rows.push(["0", trouble.label])
    }
  }

  searches = in_runs(@worst_cases, "no order of single moves from that start does worse")
    + in_runs(@cut_short, "a worse order of moves may exist: the search stopped early (--search)")
  unicode.format_table(rows, [:right]) + if searches.is_empty() { "" } else { "\n{searches}" }
}

fn in_runs(count: Int, finding: Str) -> Text {
  if count == 0 { "" } else { "In {count.with_noun("run", "runs")}, {finding}.\n" }
}

fn Summary.spread(self) -> Text {
  slowest = @recoveries.max_by(recovery => recovery.moves) else return ""
  moves = @recoveries.map(recovery => recovery.moves).sorted()
  median = moves[(moves.size - 1) / 2]
  range = "{moves[0].with_commas()} to {slowest.moves.with_noun("move", "moves")}"
  "in {range}, median {median.with_commas()}, slowest with --seed {slowest.seed}"
}
