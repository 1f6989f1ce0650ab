// A plain model of made-up algorithms on any small network. Each node has a digit x and a pointer
// p, and looks up its move in a table, by its own digit, the one it points to and those around it.
// These have enough to try all that the command prints, in report_model.tests and
// verdict_model.tests. three_ring_model.tests has the smaller ones that check `run` itself.
import random
import server/scenarios { write_file }
import ./samples { Worst }
import ./shapes { Shape, make_shape }

pub data Cell { x: Int, p: Int }

pub type Cells = List<Cell>

type Aim = keep | drop | first_as_high

data Action { x: Int, aim: Aim }

pub type NetworkAlgorithm {
  pub readonly shape: Shape,
  actions: List<Action?>,
  healthy_sums: List<Int>,
  forgives_rest: Bool,
}

pub fn make_up_for_network(edit rng: random.Rng, max_size: Int = 4) -> NetworkAlgorithm {
  shape = make_shape(max_size, edit rng)
  busy = rng.between(2, 10)
  only_falls = rng.chance(0.6)  // That rules out cycles, which would hide most other results.
  var actions = List<Action?>()
  for view in 0..36 {
    choices = if only_falls { view / 12 } else { 3 }
    fires = choices > 0 and rng.below(10) < if only_falls { 9 } else { busy }
    actions.push(
      if fires { Action { x: rng.below(choices), aim: Aim.all[rng.below(3)] } } else { none }
    )
  }

  healthy_sums = List.filled_by(rng.below(6), _ => Int(rng.below(7)))
  NetworkAlgorithm { shape, actions, healthy_sums, forgives_rest: rng.chance(0.8) }
}

pub fn NetworkAlgorithm.source(self) -> Text {
  around = if @shape.kind is :ring {
    "left.x + 2 * right.x"
  } else if @shape.parents is not none {
    "(if parent == none then 1 else parent.x) + 2 * sum(n in children: n.x)"
  } else {
    "sum(n in neighbors: n.x)"
  }

  var busy = "false"
  var source = """
    var x: 0..2  var p: neighbor
    def view = 12 * x + 3 * (if p == none then 3 else p.x) + ({around}) % 3
    def total = sum(n in nodes: (n.id + 1) * n.x + (if n.p == none then -1 else n.p.id)) % 7
    """
  for view, found in @actions {
    action = found else continue
    busy.add(" or view == {view}")
    source.add("\nrule r{view}: view == {view} -> x := {action.x}")
    source.add(match action.aim {
      :keep => ""
      :drop => ", p := none"
      :first_as_high => ", p := first(n in neighbors: n.x >= x)"
    })
  }

  source.add("\ndef busy = {busy}\nhealthy: {@forgives_rest} and not any(n in nodes: n.busy)")
  for sum in @healthy_sums { source.add(" or total == {sum}") }
  source
}

// Writes its files, and returns the arguments that name its rules and network.
pub fn NetworkAlgorithm.install(self) -> Text {
  write_file("rules", @source())
  write_file("graph", @shape.graph_file())
  match @shape.kind {
    :ring => "rules --ring {@shape.size}"
    :tree(branches) => "rules --tree {@shape.size} --branches {branches}"
    :graph => "rules --graph graph"
  }
}

pub fn show_pointer(cell: Cell) -> Text {
  if cell.p < 0 { "none" } else { "{cell.p}" }
}

pub fn show_state(cells: Cells) -> Text {
  "x={cells.map(cell => "{cell.x}").join(",")} p={cells.map(show_pointer).join(",")}"
}

pub fn NetworkAlgorithm.view(self, cells: Cells, node: Int) -> Int {
  around = if @shape.kind is :ring {
    cells[(node - 1).floor_mod(cells.size)].x + 2 * cells[(node + 1) % cells.size].x
  } else if @shape.parents is some(parents) {
    above = if node == 0 { 1 } else { cells[parents[node]].x }
    above + 2 * @shape.nodes().filter(other => parents[other] == node).sum(child => cells[child].x)
  } else {
    @shape.neighbors(node).sum(other => cells[other].x)
  }

  12 * cells[node].x + 3 * (cells.get(cells[node].p)?.x else 3) + around % 3
}

pub fn NetworkAlgorithm.movers(self, cells: Cells) -> List<Int> {
  @shape.nodes().filter(node => @actions[@view(cells, node)] is not none)
}

pub fn NetworkAlgorithm.is_healthy(self, cells: Cells) -> Bool {
  total = @shape.nodes().sum(node => (node + 1) * cells[node].x + cells[node].p)
  @healthy_sums.has(total.floor_mod(7)) or (@forgives_rest and @movers(cells).is_empty())
}

pub fn NetworkAlgorithm.after(self, cells: Cells, movers: [Int]) -> Cells {
  var next = copy cells
  for node in movers {
    action = @actions[@view(cells, node)] else panic("node {node} can't move")
    next[node].x = action.x
    next[node].p = match action.aim {
      :keep => cells[node].p
      :drop => -1
      :first_as_high =>
        @shape.neighbors(node).filter(other => cells[other].x >= cells[node].x).min() else -1
    }
  }

  next
}

// Returns the worst that single moves can do, and how many states they can reach.
pub fn NetworkAlgorithm.worst(self, start: Cells) -> (Worst, Int) {
  var states: List<Cells> = [start], links = List<List<Int>>()
  var numbers = Map.of_pairs([(start, 0)])
  while links.size < states.size {
    from = copy states[links.size]
    successors = @movers(from).map(node => @after(from, [node]))
    for next in successors {
      if numbers.get_or_insert(next, states.size) == states.size { states.push(next) }
    }

    links.push(successors.map(next => numbers[next]))
  }

  (worst_in(links, states.map(cells => @is_healthy(cells))), states.size)
}

fn worst_in(links: [List<Int>], health: [Bool]) -> Worst {
  for at, next in links {
    if not health[at] and (next.is_empty() or can_return(links, at)) { return :never_recovers }
  }

  for at, next in links {
    if health[at] and next.any(to => not health[to]) { return :relapses }
  }

  // Follows every order at once, until all are healthy.
  var front: List<Int> = [0], moves = 0
  while front.any(at => not health[at]) {
    front = Set.of(front.flat_map(at => links[at])).keys()
    moves += 1
  }

  :recovers(moves)
}

fn can_return(links: [List<Int>], start: Int) -> Bool {
  var reached = List.filled(links.size, false), waiting = copy links[start]
  while waiting.pop() is some(at) {
    if not reached[at] { waiting.extend(links[at]) }
    reached[at] = true
  }

  reached[start]
}
