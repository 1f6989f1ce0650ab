// Runs --every-start on made-up algorithms, and compares all that it prints with a plain model,
// which looks at each start by itself.
import random
import server/scenarios { run_command }
import ./any_network_model { Cell, Cells, NetworkAlgorithm, make_up_for_network, show_state }
import ./command/tool { with_tool }
import ./hide_model { check_hiding }
import ./settings { Scheduler }

data Step { movers: List<Int>, to: Int }

data Model { states: List<Cells>, health: List<Bool>, steps: List<List<Step>>, is_together: Bool }

fn Model.new(algorithm: NetworkAlgorithm, scheduler: Scheduler) -> Model {
  var states: List<Cells> = [[]]
  for node in algorithm.shape.nodes() {
    pointers = algorithm.shape.neighbors(node) + [-1]
    cells = [2, 1, 0].flat_map(x => pointers.map(p => Cell { x, p }))
    states = states.flat_map(before => cells.map(cell => before + [cell]))
  }

  states.sort_by(cells => cells.map(cell => cell.x) + cells.map(cell => cell.p))
  numbers = Map.of_pairs(List.filled_by(states.size, at => (states[at], Int(at))))
  is_together = scheduler is :simultaneous
  steps = states.map(cells => {
    able = algorithm.movers(cells)
    groups: List<List<Int>> = if is_together {
      [able]
    } else {
      able.map(node => List.filled(1, node))
    }

    groups
      .filter(movers => not movers.is_empty())
      .map(movers => Step { movers, to: numbers[algorithm.after(cells, movers)] })
  })

  Model { health: states.map(cells => algorithm.is_healthy(cells)), states, steps, is_together }
}

fn Model.starts(self) -> List<Int> { List.filled_by(@states.size, at => Int(at)) }

// The states that one or more steps lead to.
fn Model.later(self, start: Int) -> Set<Int> {
  var found = Set<Int>(), waiting: List<Int> = [start]
  while waiting.pop() is some(at) {
    for step in @steps[at] {
      if not found.has(step.to) { waiting.push(step.to) }
      found.add(step.to)
    }
  }

  found
}

// The steps of a run.
type Way = List<Step>

fn moves_in(way: Way) -> Int { way.sum(step => step.movers.size) }

fn movers_in(way: Way) -> List<List<Int>> { way.map(step => step.movers) }

// Every way from a start until it's healthy.
fn Model.recoveries(self, start: Int) -> List<Way> {
  if @health[start] { return [[]] }
  @steps[start].flat_map(step => @recoveries(step.to).map(rest => [step] + rest))
}

// Makes every way one step longer, and keeps the least that leads to each state, until one is back.
fn Model.shortest_lap(self, start: Int) -> Way {
  var ways: List<Way> = [[]]
  loop {
    longer = ways.flat_map(way => @steps[way.last()?.to else start].map(step => way + [step]))
    var least = Map<Int, Way>()
    for way in longer.sorted_by(movers_in) { _ = least.get_or_insert(way[way.size - 1].to, way) }
    if least.get(start) is some(lap) { return lap }
    ways = least.values()
  }
}

// `words` are the first of those under the timeline, and `outcome` is in the replay's report.
data Example { start: Int, way: Way, words: Text, outcome: Text }

data Expected { lines: List<Text>, is_good: Bool, example: Example }

fn Model.expected(self) -> Expected {
  later = @starts().map(start => @later(start))
  relapses = @starts().filter(at => @health[at] and @steps[at].any(step => not @health[step.to]))
  cycles = @starts().filter(at => not @health[at] and later[at].has(at))
  stuck = @starts().filter(at => not @health[at] and @steps[at].is_empty())
  at_risk = [relapses, cycles, stuck].map(sites => {
    Set.of(@starts().filter(start => sites.any(site => site == start or later[start].has(site))))
  })

  safe = @starts().filter(start => not at_risk.any(starts => starts.has(start)))
  ways = safe.flat_map(start => @recoveries(start).map(way => (start, way)))
  var bound = ""
  if ways.map(((_, way)) => moves_in(way)).max() is some(moves) {
    steps = ways.map(((_, way)) => way.size).max() else 0
    bound = " in at most {moves.with_noun("move")}"
    if @is_together { bound.add(", and at most {steps.with_noun("step")}") }
  }

  is_good = safe.size == @states.size
  lines: List<Text> = [
    if is_good {
      "Self-stabilizing on this network."
    } else {
      "Not self-stabilizing on this network."
    },
    "",
    "{@states.size.with_commas()} checked",
    "{safe.size.with_commas()} must recover{bound}",
    "{at_risk[0].size.with_commas()} can relapse",
    "{at_risk[1].size.with_commas()} can go round an unhealthy cycle",
    "{at_risk[2].size.with_commas()} can get stuck",
  ]

  example = if cycles.first() is some(start) {
    way = @shortest_lap(start)
    words = "Unhealthy cycle of {work(way)}: step {way.size} has the same state as step 0."
    Example { start, way, words, outcome: "ends in exactly the state that it began in" }
  } else if stuck.first() is some(start) {
    words = "This state is unhealthy, and no node can move."
    Example { start, way: [], words, outcome: "Stuck after 0 moves" }
  } else if relapses.first() is some(start) {
    way = @steps[start].filter(step => not @health[step.to]).sorted_by(step => step.movers)[..1]
    words = "This healthy state relapses in one step."
    Example { start, way, words, outcome: "\n1 relapse, at step 1." }
  } else {
    (start, way) = ways.min_by(((start, way)) => (-moves_in(way), start, movers_in(way)))
      else panic("there's a start")
    outcome = if way.is_empty() { "Healthy from the start" } else { "Recovered after {work(way)}," }
    Example { start, way, words: "This is the slowest recovery.", outcome }
  }

  Expected { lines, is_good, example }
}

fn work(way: Way) -> Text {
  moves = moves_in(way)
  moves.with_noun("move") + if moves == way.size { "" } else { " in {way.size.with_noun("step")}" }
}

// Returns the example.
fn check(seed: u32, scheduler: Scheduler) -> Example {
  var rng = random.new(seed)
  algorithm = make_up_for_network(edit rng, max_size: 3)
  model = Model(algorithm, scheduler)
  expected = model.expected()
  example = expected.example

  subject = "{algorithm.install()} --timeline {["brief", "full"][rng.below(2)]}"
  arguments = "{subject} --scheduler {scheduler.name} --every-start"
  result = run_command(arguments)
  expect result.stderr == "" and result.exit_code == if expected.is_good { 0 } else { 1 }
  expect result.stdout.lines()[2..9].map(line => line.words().list().join(" ")) == expected.lines

  [_, _, _, timeline, ending] = result.stdout.split_text("\n\n").list() else panic("five parts")
  turns = example.way.map(step => if model.is_together { " all" } else { " {step.movers[0]}" })
  script = "state: {show_state(model.states[example.start])}\nturns:{turns.join("")}\n"
  last_lines = "To replay it, give this report to --replay.\n{script}"
  expect ending.starts_with("{example.words}\n") and ending.ends_with(last_lines)

  again = run_command("{subject} --replay -", input: result.stdout)
  expect again.exit_code == result.exit_code and again.stdout.contains(example.outcome)
  expect again.stdout.lines()[1] == "" and again.stdout.split_text("\n\n").get(1) == timeline
  if again.stdout.cut_text("Unhealthy cycle of").1 is some(rest) {
    expect ending == "Unhealthy cycle of{rest}"
  } else {
    expect ending == "{example.words}\n{last_lines}"
  }

  check_hiding(arguments, result)
  check_hiding("{subject} --replay -", again, input: result.stdout)
  example
}

test "the verdict, the counts and the example are the model's" (seed: u32, scheduler: Scheduler)
    with scenarios {
  with_tool(() => _ = check(seed, scheduler))
}

test "the made-up cases cover each kind of example" with scenarios {
  set_time_limit(120s)
  with_tool(() => {
    scheduler = each(Scheduler.single, Scheduler.simultaneous)
    examples = List.filled_by(300, seed => check(u32(seed), scheduler))
    for (words, steps) in [
      ("Unhealthy cycle", 2),
      ("no node", 0),
      ("relapses", 1),
      ("slowest", 2),
    ] {
      expect examples.count(found => found.words.contains(words) and found.way.size >= steps) >= 3
    }
  })
}
