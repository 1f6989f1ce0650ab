// Made-up networks for the plain models, whose links are worked out without the real code.
import random
import ./network { Network }

pub type Kind = ring | tree(branches: Int) | graph

// A supplied graph has parents too, if it was made as a tree. The root's is -1.
pub data Shape { kind: Kind, size: Int, edges: List<(Int, Int)>, parents: List<Int>? = none }

pub fn make_shape(max_size: Int, edit rng: random.Rng) -> Shape {
  size = max(rng.between(1, max_size), rng.between(1, max_size))
  match rng.below(4) {
    0 if size > 1 => Shape {
      kind: :ring,
      size,
      edges: List.filled_by(size, node => (Int(node), (node + 1) % size)),
    }
    1 => balanced_tree(size, rng.between(1, 3))
    2 => shuffled_tree(size, edit rng)
    else => any_graph(size, edit rng)
  }
}

fn tree_of(kind: Kind, parents: [Int]) -> Shape {
  edges = List.filled_by(parents.size - 1, at => (at + 1, parents[at + 1]))
  Shape { kind, size: parents.size, edges, parents: copy parents }
}

fn balanced_tree(size: Int, branches: Int) -> Shape {
  var parents: List<Int> = [-1]
  for node in 0..size { parents.grow_by(branches, node) }
  tree_of(:tree(branches), parents[..size])
}

// A parent may have a higher number than its child.
fn shuffled_tree(size: Int, edit rng: random.Rng) -> Shape {
  var order = List.filled_by(size, node => Int(node)), parents = List.filled(size, -1)
  rng.shuffle(edit order[1..])
  for at in 1..size { parents[order[at]] = order[rng.below(at)] }
  tree_of(:graph, parents)
}

// It may have loops, lone nodes and repeated links.
fn any_graph(size: Int, edit rng: random.Rng) -> Shape {
  var edges = List<(Int, Int)>()
  for _ in 0..rng.between(1, 2 * size) { edges.push((rng.below(size), rng.below(size))) }
  Shape { kind: :graph, size, edges: edges.filter(((a, b)) => a != b) }
}

pub fn Shape.nodes(self) -> List<Int> { List.filled_by(@size, node => Int(node)) }

pub fn Shape.neighbors(self, node: Int) -> List<Int> {
  @nodes().filter(other => @edges.has((node, other)) or @edges.has((other, node)))
}

// A neighbor, or -1 for none.
pub fn Shape.any_pointer(self, node: Int, edit rng: random.Rng) -> Int {
  targets = @neighbors(node) + [-1]
  targets[rng.below(targets.size)]
}

pub fn Shape.graph_file(self) -> Text {
  (@nodes().map(node => "{node}") + @edges.map(((a, b)) => "{a} {b}")).join("\n")
}

pub fn Shape.network(self) -> Network {
  match @kind {
    :ring => network.ring(@size)
    :tree(branches) => network.tree(@size, branches)
    :graph => network.parse(@graph_file())
  }
}
