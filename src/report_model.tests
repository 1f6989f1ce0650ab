// Runs the real command on made-up algorithms, and compares all that it prints with a plain model.
// The model takes only the scheduler's choices from the timeline.
import random
import server/scenarios { CommandResult, run_command, write_file }
import ./any_network_model {
  Cell, Cells, NetworkAlgorithm, make_up_for_network, show_pointer, show_state,
}
import ./command/tool { with_tool }
import ./hide_model { check_hiding }
import ./samples { search_rows }
import ./settings { Scheduler }

data Case {
  algorithm: NetworkAlgorithm,
  start: Cells,
  scheduler: Scheduler,
  steps: Int,
  watch: Int,
  search: Int,
}

fn make_case(seed: u32, scheduler: Scheduler) -> Case {
  var rng = random.new(seed)
  algorithm = make_up_for_network(edit rng)
  shape = algorithm.shape
  start = shape.nodes().map(node => Cell { x: rng.below(3), p: shape.any_pointer(node, edit rng) })
  states = algorithm.worst(start).1
  search = [rng.between(1, states), max(states - 1, 1), states, states + 1][rng.below(4)]
  steps = if rng.chance(0.25) { rng.between(0, 3) } else { 40 }
  Case { algorithm, start, scheduler, steps, watch: rng.below(8), search }
}

fn Case.options(self) -> Text {
  limits = "--steps {@steps} --watch {@watch} --search {@search}"
  "--start '{show_state(@start)}' --scheduler {@scheduler.name} {limits} --timeline full"
}

// A run as the model sees it. `movers` has one entry fewer than the others.
data Walk { states: List<Cells>, health: List<Bool>, movers: List<List<Int>> }

// Follows a printed timeline, and expects each of its rows to be the model's.
fn NetworkAlgorithm.walk(self, start: Cells, output: Str) -> Walk {
  var walk = Walk { states: [], health: [], movers: [] }, cells = copy start
  rows = output.split_text("\n\n").list()[1].lines()[2..].map(row => Text(row.cut('<').0))
  for step, row in rows {
    words = row.words().map(word => Text(word))
    able = @movers(cells)
    movers = able.filter(node => words[node + 1].starts_with("["))
    expect movers.is_empty() == (step == rows.size - 1)

    var expected: List<Text> = ["{step}"]
    for node, cell in cells {
      text = "{cell.x}/{show_pointer(cell)}"
      expected.push(
        if movers.has(node) { "[{text}]" } else if able.has(node) { "({text})" } else { text }
      )
    }

    is_healthy = @is_healthy(cells)
    was_healthy = walk.health.last() == true
    expected.push(
      if is_healthy { "healthy" } else if was_healthy { "RELAPSE" } else { "unhealthy" }
    )
    expected.push(Set.of(movers.map(node => "r{@view(cells, node)}")).keys().join(", "))
    expect words.join(" ") == expected.join(" ").trim_end()

    walk.states.push(cells)
    walk.health.push(is_healthy)
    if not movers.is_empty() { walk.movers.push(movers) }
    cells = @after(cells, movers)
  }

  walk
}

fn Walk.last(self) -> Int { @movers.size }

// The first step of the healthy stretch that this step is in.
fn Walk.healthy_since(self, step: Int) -> Int? {
  for from in 0..=step {
    if not @health[from..=step].has(false) { return from }
  }

  none
}

fn Walk.relapses(self) -> List<Int> {
  List.filled_by(@last(), at => at + 1).filter(step => @health[step - 1..=step] == [true, false])
}

// The two steps of the first unhealthy state to come up twice.
fn Walk.cycle(self) -> (Int, Int)? {
  for to, cells in @states {
    if not @health[to] and @states[..to].find(cells) is some(from) { return (from, to) }
  }

  none
}

fn Walk.moves(self, from: Int, to: Int) -> Int { @movers[from..to].sum(movers => movers.size) }

fn Walk.work(self, from: Int, to: Int) -> Text {
  moves = @moves(from, to)
  moves.with_noun("move")
    + if moves == to - from { "" } else { " in {(to - from).with_noun("step")}" }
}

type Reason = cycle | rest | watch | limit

fn Case.reason_to_end(self, walk: Walk, step: Int) -> Reason? {
  if @scheduler is not :single and walk.cycle()?.1 == step { return :cycle }
  if @algorithm.movers(walk.states[step]).is_empty() { return :rest }
  if walk.healthy_since(step) is some(from) and step - from >= @watch { return :watch }
  if not walk.health[step] and step >= @steps { :limit } else { none }
}

fn Case.check_schedule(self, walk: Walk) {
  for step, movers in walk.movers {
    able = @algorithm.movers(walk.states[step])
    expect movers.size == if @scheduler is :simultaneous { able.size } else { 1 }

    // Only the unhelpful scheduler goes on past a reason to end, and only on its way to a relapse.
    if @reason_to_end(walk, step) is some(reason) {
      expect reason is :watch and @scheduler is :unhelpful and walk.health[step..].has(false)
    }
  }
}

fn Case.verdict(self, walk: Walk) -> List<Text> {
  last = walk.last()
  reason = @reason_to_end(walk, last) else panic("the run ended for no reason")
  var lines = List<Text>()
  if walk.healthy_since(last) is some(step) {
    opening = if step == 0 {
      "Healthy from the start"
    } else {
      "Recovered after {walk.work(0, step)}"
    }

    span = if reason is :rest {
      "until no node could move"
    } else {
      "for the {@watch.with_noun("step")} watched"
    }

    lines.push("{opening}, and stayed healthy {span}.")
  } else {
    work = walk.work(0, last)
    lines.push(match reason {
      :rest => "Stuck after {work}: the network is unhealthy, and no node can move."
      :cycle =>
        "Never recovers: after {work}, it's back in an earlier state, and can repeat forever."
      else => "Not recovered after {work}, when the run reached its step limit."
    })
  }

  first_healthy = "It was first healthy after {walk.work(0, walk.health.find(true) else 0)}."
  lines.push(match walk.relapses() {
    [] => "No relapses."
    [step] => "1 relapse, at step {step}. {first_healthy}"
    [step, ..] => "{walk.relapses().size} relapses, the first at step {step}. {first_healthy}"
  })

  if not walk.health[last] and reason is not :cycle {
    lines.push("Last state: {show_state(walk.states[last])}")
  }

  lines
}

fn Walk.is_good(self) -> Bool {
  @health[@last()] and @relapses().is_empty() and @cycle() is none
}

// Also expects a search that covered every state to have done the worst that can be done.
fn Case.search_lines(self, walk: Walk) -> List<Text> {
  if @scheduler is not :unhelpful or @reason_to_end(walk, 0) is some(:rest | :limit) { return [] }

  (worst, states) = @algorithm.worst(@start)
  if states > @search {
    if not walk.is_good() { return [] }
    return [
      "A worse order of moves may exist: the search stopped at {@search.with_noun("state")} (--search).",
    ]
  }

  ran_out = @reason_to_end(walk, walk.last()) == :limit
  :recovers(moves) = worst else {
    expect if worst is :relapses {
      ran_out or not walk.relapses().is_empty()
    } else {
      not walk.health[walk.last()]
    }

    return []
  }

  expect ran_out == (moves > @steps)
  if ran_out {
    return ["Every order of single moves from this start recovers in the end: raise --steps."]
  }

  expect walk.healthy_since(walk.last()) == moves
  covered = states.with_noun("reachable state")
  ["No order of single moves from this start does worse: the search covered {covered}."]
}

fn Case.cycle_lines(self, walk: Walk) -> List<Text> {
  (from, to) = walk.cycle() else return []
  var lines: List<Text> = [
    "Unhealthy cycle of {walk.work(from, to)}: step {to} has the same state as step {from}.",
  ]
  if walk.health[from..to].has(true) {
    lines.push("It passes through healthy states, but always relapses.")
  }

  turns = walk.movers[from..to]
  starved = @algorithm.shape.nodes().filter(node => {
    walk.states[from..to].all(cells => @algorithm.movers(cells).has(node))
      and not turns.any(movers => movers.has(node))
  })

  if not starved.is_empty() {
    who = (if starved.size == 1 { "node " } else { "nodes " })
      + starved.map(node => "{node}").join(", ")
    lines.push("It's unfair to {who}, which could move at every step without ever being picked.")
  }

  words = turns.map(movers => if @scheduler is :simultaneous { "all" } else { "{movers[0]}" })
  lines + [
    "To replay it, give this report to --replay.",
    "state: {show_state(walk.states[from])}",
    "turns: {words.join(" ")}",
  ]
}

// Returns the run, and what was printed.
fn Case.check(self, seed: u32) -> (Walk, Text) {
  subject = @algorithm.install()
  arguments = "{subject} {@options()} --seed {seed}"
  result = run_command(arguments)
  expect result.stderr == ""
  walk = @algorithm.walk(@start, result.stdout)
  @check_schedule(walk)
  lines = @verdict(walk) + @search_lines(walk) + @cycle_lines(walk)
  expect result.stdout.split_text("\n\n").last() == lines.join("\n") + "\n"
  expect result.exit_code == if walk.is_good() { 0 } else { 1 }
  check_hiding(arguments, result)

  if walk.cycle() is some((from, to)) {
    again = run_command("{subject} --replay - --timeline full", input: result.stdout)
    expect @algorithm.walk(walk.states[from], again.stdout).states == walk.states[from..=to]
    expect again.exit_code == 1 and again.stdout.contains("ends in exactly the state that it began")
    expect not again.stdout.contains("may differ")
    check_hiding("{subject} --replay - --timeline full", again, input: result.stdout)

    // A constant that no rule uses changes nothing but the words.
    write_file("rules", "const unused = 1\n{@algorithm.source()}")
    made_on = result.stdout.cut(',').0.trim_prefix("On ")
    other = run_command("{subject} --replay - --timeline full", input: result.stdout)
    expect other.exit_code == 1
      and other.stdout.lines()
        == [
          "On {made_on}, unused=1, replayed",
          "The report was made on {made_on}, so this replay may differ.",
        ] + again.stdout.lines()[1..]
  }

  (walk, result.stdout)
}

test "the timeline, the report and the exit code are the model's" (seed: u32, scheduler: Scheduler)
    with scenarios {
  with_tool(() => _ = make_case(seed, scheduler).check(seed))
}

test "the made-up cases cover each kind of report" with scenarios {
  set_time_limit(120s)
  with_tool(() => {
    var reports = List<Text>()
    for seed in 0..120 {
      for scheduler in Scheduler.all {
        reports.push(make_case(u32(seed), scheduler).check(u32(seed)).1)
      }
    }

    phrases = [
      "a ring",
      "a tree",
      "a graph",
      "Recovered after",
      "Stuck",
      "Never recovers",
      "step limit",
      "relapses, the first",
      "does worse",
      "A worse order",
      "raise --steps",
      "unfair",
      "always relapses",
    ]
    expect phrases.filter(phrase => reports.count(report => report.contains(phrase)) < 2) == []
  })
}

// The rows that sum up the runs with the seeds 0, 1 and so on.
fn Case.summary(self, walks: [Walk]) -> List<Text> {
  recoveries = walks.map(walk => walk.healthy_since(walk.last()).map(step => walk.moves(0, step)))
  moves = recoveries.filter_map(found => found).sorted()
  var rows: List<Text> = ["{moves.size} recovered"]
  if moves.last() is some(most) and recoveries.find(most) is some(seed) {
    median = moves[moves.size.ceil_div(2) - 1]
    rows[0].add(" in {moves[0]} to {most.with_noun("move")}, median {median}")
    rows[0].add(", slowest with --seed {seed}")
  }

  failures = walks.map(walk => if walk.health[walk.last()] {
    none
  } else {
    @reason_to_end(walk, walk.last())
  })

  rows + [
    trouble_row("relapsed", walks.map(walk => not walk.relapses().is_empty())),
    trouble_row("went round an unhealthy cycle", walks.map(walk => walk.cycle() is not none)),
    trouble_row("got stuck", failures.map(reason => reason == :rest)),
    trouble_row("reached the step limit", failures.map(reason => reason == :limit)),
  ]
}

fn trouble_row(label: Str, has_it: [Bool]) -> Text {
  seed = has_it.find(true) else return "0 {label}"
  "{has_it.count(has => has)} {label} first with --seed {seed}"
}

test "trials sum up the runs that the model has checked" (seed: u32, scheduler: Scheduler)
    with scenarios {
  with_tool(() => {
    case = make_case(seed, scheduler)
    runs = List.filled_by(4, trial => case.check(u32(trial)))
    walks = runs.map(((walk, _)) => walk)
    arguments = "{case.algorithm.install()} {case.options()} --trials 4 --seed 0"
    result = run_command(arguments)
    expect result.stdout.lines()[2..].map(row => row.words().list().join(" "))
      == case.summary(walks) + search_rows(runs.map(((_, report)) => report))
    expect result.exit_code == if walks.all(walk => walk.is_good()) { 0 } else { 1 }
    check_hiding(arguments, result)
  })
}
