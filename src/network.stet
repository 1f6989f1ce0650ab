// The shape of a network: which nodes there are, and who is next to whom.

// Nodes are numbered from 0.
pub type Node = Size

type Shape = ring | tree(parents: List<Node?>) | other

pub type Network { links: List<List<Node>>, shape: Shape }
  claim every neighbors in @links { neighbors.is_sorted() }, go_both_ways(@links)
  claim every neighbors in @links { has_no_repeats(neighbors) }
  // A node's `left`, `right` and `parent` are among its neighbors.
  claim if @shape is :ring {
    every node, neighbors in @links { neighbors.has(Node((node + 1) % @links.size)) }
  }
  claim if @shape is :tree(parents) { are_linked(parents, @links) }

pub spec fn has_no_repeats(nodes: [Node]) -> Bool {
  every later, node in nodes {
    every earlier in 0..later { nodes[earlier] != node }
  }
}

spec fn has_link(links: [List<Node>], from: Int, to: Int) -> Bool {
  0 <= from < links.size and any neighbor in links[from] { neighbor == to }
}

spec fn go_both_ways(links: [List<Node>]) -> Bool {
  every node, neighbors in links {
    every neighbor in neighbors { has_link(links, neighbor, node) }
  }
}

spec fn are_linked(parents: [Node?], links: [List<Node>]) -> Bool {
  every node, found in parents {
    if found is some(parent) { has_link(links, parent, node) }
  }
}

pub spec fn Network.is_neighbor(self, node: Int, other: Int) -> Bool {
  has_link(@links, node, other)
}

pub type BadGraph { pub message: Text }

pub fn Network.size(self) -> Size { @links.size }

pub fn Network.neighbors(self, node: Node) -> [Node] { @links[node] }

// Returns where `other` is in the list of `node`'s neighbors.
pub fn Network.find_neighbor(self, node: Node, other: Node) -> Size? {
  claim (result is not none) == @is_neighbor(node, other)

  neighbors = @neighbors(node)
  at = neighbors.partition_point(neighbor => neighbor < other)
  if neighbors.get(at) == other { at } else { none }
}

// These nodes and their neighbors, in order and without repeats.
pub fn Network.around(self, nodes: [Node]) -> List<Node> {
  claim every node: Node {
    result.has(node) == any center in nodes { center == node or @is_neighbor(center, node) }
  }

  var found = copy nodes
  for at, next in nodes {
    invariant every node: Node {
      found.has(node)
        == (nodes.has(node) or any center in nodes[..at] { @is_neighbor(center, node) })
    }

    found.extend(@neighbors(next))
  }

  found.sort()
  found.dedup()
  found
}

pub fn Network.is_ring(self) -> Bool { @shape is :ring }

pub fn Network.is_tree(self) -> Bool { @shape is :tree(_) }

pub fn Network.left(self, node: Node) -> Node {
  require @is_ring(), node < @size()
  claim @is_neighbor(node, result)

  (node + @size() - 1) % @size()
}

pub fn Network.right(self, node: Node) -> Node {
  require @is_ring(), node < @size()
  claim @is_neighbor(node, result)

  (node + 1) % @size()
}

// Node 0 is the root of a tree, and has no parent.
pub fn Network.parent(self, node: Node) -> Node? {
  claim if result is some(parent) { @is_neighbor(node, parent) }

  :tree(parents) = @shape else panic("only a tree has parents")
  parents[node]
}

pub fn Network.describe(self) -> Text {
  kind = match @shape {
    :ring => "ring"
    :tree(_) => "tree"
    :other => "graph"
  }

  "a {kind} of {@size().with_noun("node", "nodes")}"
}

// The most nodes in a network that's built from just a number. A supplied graph has no limit.
pub const max_built_size = 10_000_000

pub fn ring(size: Size) -> Network {
  require size >= 2
  proved require size <= max_built_size

  edges = List.filled_by(size, node => (Node(node), Node((node + 1) % size)))
  Network { links: link(size, edges), shape: :ring }
}

// Fills each level from the left, so one branch makes a line.
pub fn tree(size: Size, branches: Size) -> Network {
  require size >= 1, branches >= 1
  proved require size <= max_built_size

  from_edges(size, List.filled_by(size - 1, at => (Node(at / branches), Node(at + 1))))
}

// Reads a graph in which each line has a node and then any of its neighbors.
pub fn parse(text: Str) -> Network {
  var nodes = Set<Node>(), edges = List<(Node, Node)>()
  for index, line in text.lines() {
    listed = parse_line(line.cut('#').0, index + 1)
    nodes.extend(listed)
    for at in 1..listed.size { edges.push((listed[0], listed[at])) }
  }

  if nodes.is_empty() { fail BadGraph { message: "the graph has no nodes" } }
  for node in 0..nodes.size {
    if not nodes.has(node) {
      fail BadGraph { message: "node {node} is missing: number the nodes from 0, with no gaps" }
    }
  }

  from_edges(nodes.size, edges)
}

fn parse_line(line: Str, number: Int) -> List<Node> {
  var nodes = List<Node>()
  for word in line.words() {
    node = parse_node(word)
      else fail BadGraph { message: "line {number}: '{word}' isn't a node's number" }
    if nodes.first() == node {
      fail BadGraph { message: "line {number}: node {node} can't be its own neighbor" }
    }

    nodes.push(node)
  }

  nodes
}

pub fn parse_node(word: Str) -> Node? { Node.of(try word.parse_digits(10)) }

fn from_edges(size: Size, edges: [(Node, Node)]) -> Network {
  links = link(size, edges)
  shape: Shape = if tree_parents(links) is some(parents) { :tree(parents) } else { :other }
  Network { links, shape }
}

fn link(size: Size, edges: [(Node, Node)]) -> List<List<Node>> {
  claim result.size == size, every neighbors in result { neighbors.is_sorted() }
  claim every neighbors in result { has_no_repeats(neighbors) }

  // Two nodes are linked exactly when an edge joins them.
  claim every (a, b) in edges { has_link(result, a, b) and has_link(result, b, a) }
  claim every node, neighbors in result {
    every other in neighbors {
      edges.has((Node(node), other)) or edges.has((other, Node(node)))
    }
  }

  var links = List.filled(size, List<Node>())
  for (a, b) in edges {
    links[a].push(b)
    links[b].push(a)
  }

  for edit neighbors in links {
    neighbors.sort()
    neighbors.dedup()
  }

  links
}

// Hangs the graph from node 0. Returns none if it has a loop or is in several pieces.
fn tree_parents(links: [List<Node>]) -> List<Node?>? {
  claim if result is some(parents) { are_linked(parents, links) }

  var parents = List<Node?>.filled(links.size, none), waiting: List<Node> = [0], reached = 0
  while waiting.pop() is some(node) {
    reached += 1
    for neighbor in links[node] {
      if parents[node] == neighbor { continue }
      if neighbor == 0 or parents[neighbor] is not none { return none }
      parents[neighbor] = node
      waiting.push(neighbor)
    }
  }

  if reached == links.size { parents } else { none }
}
