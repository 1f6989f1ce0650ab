// Compares whole runs with a slow, plain model, on made-up algorithms. Each is for a ring of three
// nodes that hold a digit from 0 to 2, and is a table from what a node sees to its next digit.
// With only 27 states, thousands of runs are cheap, so this model checks `run` itself and its
// comparison with chance. any_network_model.tests has the richer algorithms that check the command.
import random
import ./history { recovery, relapses }
import ./moves { Fault }
import ./network { ring }
import ./program { Program }
import ./run { Run }
import ./runner
import ./samples { Worst }
import ./search { explore }
import ./settings { Scheduler, Settings }
import ./snapshot { Turn }
import ./state { State }

// Three digits are written as one number below 27, the first digit highest.
type RingAlgorithm { next: List<Int?>, healthy: List<Bool> }

fn digits(code: Int) -> List<Int> { [code / 9, code / 3 % 3, code % 3] }

fn code_of(xs: [Int]) -> Int { xs[0] * 9 + xs[1] * 3 + xs[2] }

// Sparse and dense tables both come up, so some algorithms recover and others fail in each way.
fn make_up_for_ring(seed: u32) -> RingAlgorithm {
  var rng = random.new(seed), algorithm = RingAlgorithm { next: [], healthy: [] }
  busy = rng.between(1, 9)
  lenient = rng.between(1, 9)
  only_falls = rng.chance(0.6)  // That rules out cycles, which would hide most other results.
  for code in 0..27 {
    choices = if only_falls { digits(code)[1] } else { 3 }
    fires = choices > 0 and (only_falls or rng.below(10) < busy)
    algorithm.next.push(if fires { rng.below(choices) } else { none })
  }

  forgives_rest = rng.chance(0.7)
  for code in 0..27 {
    is_at_rest = algorithm.movers(code).is_empty()
    algorithm.healthy.push((forgives_rest and is_at_rest) or rng.below(10) < lenient)
  }

  algorithm
}

fn RingAlgorithm.program(self, first_rule: Str = "") -> Program {
  var source = "var x: 0..2  def sees = left.x * 9 + x * 3 + right.x  {first_rule}\n"
  for code, next in @next {
    if next is some(digit) { source.add("rule r{code}: sees == {code} -> x := {digit}\n") }
  }

  source.add("healthy: false")
  for code, is_healthy in @healthy {
    if is_healthy { source.add(" or root.right.sees == {code}") }
  }

  program.parse(source, ring(3))
}

fn RingAlgorithm.next_digit(self, code: Int, node: Int) -> Int? {
  x = digits(code)
  @next[code_of([x[(node + 2) % 3], x[node], x[(node + 1) % 3]])]
}

fn RingAlgorithm.movers(self, code: Int) -> List<Int> {
  [0, 1, 2].filter(node => @next_digit(code, node) is not none)
}

fn RingAlgorithm.after(self, code: Int, nodes: [Int]) -> Int {
  var x = digits(code)
  for node in nodes {
    x[node] = @next_digit(code, node) else panic("node {node} can't move")
  }

  code_of(x)
}

// The states along the turns, and how many moves led to each.
fn RingAlgorithm.walk(self, start: State, turns: [Turn]) -> (List<Int>, List<Int>) {
  var code = code_of(start.columns[0]), total = 0
  var codes: List<Int> = [code], moves: List<Int> = [0]
  for turn in turns {
    nodes: List<Int> = if turn is :one(node) { [node] } else { @movers(code) }
    expect not nodes.is_empty()
    code = @after(code, nodes)
    total += nodes.size
    codes.push(code)
    moves.push(total)
  }

  (codes, moves)
}

fn RingAlgorithm.run(self, start: Int, scheduler: Scheduler, seed: u32) -> Run {
  settings = Settings {
    scheduler,
    start: State { columns: [digits(start)] },
    max_steps: 99,
    watch: 30,
  }

  runner.run(@program(), settings, seed)
}

test "a run is the one that the model makes" (seed: u32, scheduler: Scheduler) {
  algorithm = make_up_for_ring(seed)
  result = algorithm.run(seed % 27, scheduler, seed)
  history = result.history
  (codes, moves) = algorithm.walk(history.start, history.turns)
  last = codes[codes.size - 1]
  expect history.moves == moves and history.health == codes.map(code => algorithm.healthy[code])
  expect history.now.state.columns == [digits(last)]
  expect history.turns.all(turn => (turn is :everyone) == (scheduler is :simultaneous))
  expect (result.ending is :at_rest) == algorithm.movers(last).is_empty()

  // A cycle is reported exactly when an unhealthy state comes up twice.
  unhealthy = codes.filter(code => not algorithm.healthy[code])
  expect (result.sighting is not none) == (Set.of(unhealthy).size < unhealthy.size)
  if result.sighting is some(found) {
    (lap, _) = algorithm.walk(found.cycle.lap.start, found.cycle.lap.turns)
    expect lap.size > 1 and lap.first() == lap.last() and not algorithm.healthy[lap[0]]
    expect lap == codes[found.step..found.step + lap.size]
  }
}

// Follows every order at once. Any state or move that can be reached is reached within 27 moves.
fn RingAlgorithm.worst(self, start: Int) -> Worst {
  var states = Set.of([start]), slowest = 0, can_relapse = false
  for step in 0..=27 {
    var next = Set<Int>()
    for code in states {
      movers = @movers(code)
      if not @healthy[code] {
        if movers.is_empty() or @can_return(code) { return :never_recovers }
        slowest = step + 1
      }

      for node in movers {
        to = @after(code, [node])
        next.add(to)
        if @healthy[code] and not @healthy[to] { can_relapse = true }
      }
    }

    states = next
  }

  if can_relapse { :relapses } else { :recovers(slowest) }
}

fn RingAlgorithm.can_return(self, start: Int) -> Bool {
  var reached = Set<Int>(), waiting: List<Int> = [start]
  while waiting.pop() is some(code) {
    for to in @movers(code).map(node => @after(code, [node])) {
      if not reached.has(to) { waiting.push(to) }
      reached.add(to)
    }
  }

  reached.has(start)
}

fn check_adversary(seed: u32) -> Worst {
  algorithm = make_up_for_ring(seed)
  result = algorithm.run(seed % 27, :unhelpful, seed)
  history = result.history
  worst = algorithm.worst(seed % 27)
  match worst {
    :never_recovers => expect not history.now.is_healthy and result.ending is :cycling | :at_rest
    :relapses => expect not relapses(history.health).is_empty()
    :recovers(moves) => expect result.is_good() and recovery(history.health) == moves
  }

  // There's nothing to search if no node can move at the start.
  if algorithm.movers(seed % 27).is_empty() {
    expect result.coverage is none
  } else {
    expect (result.coverage is some(:slowest(_))) == (worst is :recovers(_))
  }

  worst
}

test "the unhelpful scheduler does the worst that any order of single moves can" (seed: u32) {
  _ = check_adversary(seed)
}

test "the made-up algorithms cover each kind of result" {
  results = List.filled_by(200, seed => check_adversary(u32(seed)))
  expect results.count(worst => worst is :never_recovers) >= 10
  expect results.count(worst => worst is :relapses) >= 10
  expect results.count(worst => worst is :recovers(moves) and moves >= 2) >= 5
}

// How a run's harm compares with another's: any trouble is worse than the slowest recovery.
fn harm(result: Run) -> (Bool, Int) {
  if not result.is_good() { return (true, 0) }
  (false, result.history.moves[recovery(result.history.health) else panic("it recovered")])
}

// Returns the harm that chance did, unless it met a mistake.
fn check_against_chance(seed: u32) -> (Bool, Int)? {
  var rng = random.stream(seed, 1)
  mistake = if rng.chance(0.3) { "rule wrong: sees == {rng.below(27)} -> x := 3" } else { "" }
  rules = make_up_for_ring(seed).program(mistake)
  settings = Settings {
    scheduler: :unhelpful,
    start: if rng.chance(0.5) { State { columns: [digits(rng.below(27))] } } else { none },
    max_steps: if rng.chance(0.3) { rng.below(6) } else { 99 },
    watch: rng.below(6),
    search: if rng.chance(0.8) { rng.between(1, 5) } else { rng.between(6, 28) },
  }

  single = runner.run(rules, Settings { ..settings, scheduler: :single }, seed) catch Fault(_) {
    return none
  }

  unhelpful = runner.run(rules, settings, seed) catch Fault(_) {
    // Only a mistake that the first search meets, before it's cut short, outranks chance's trouble.
    expect single.is_good()
      or explore(rules, single.history.start, settings.search else 1, :exact) fails Fault { .. }
    return harm(single)
  }

  expect harm(unhelpful) >= harm(single)
  harm(single)
}

test "however short its search, the unhelpful scheduler does as much harm as chance" (seed: u32) {
  _ = check_against_chance(seed)
}

test "the comparisons with chance cover trouble, recoveries and mistakes" {
  harms = List.filled_by(2000, seed => check_against_chance(u32(seed)))
  expect harms.count(found => found is none) >= 50
  expect harms.count(found => found is some((true, _))) >= 50
  expect harms.count(found => found is some((false, moves)) and moves >= 2) >= 50
}
