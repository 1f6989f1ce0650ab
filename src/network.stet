// The shape of a network: which nodes there are, and who is next to whom.

// Nodes are numbered from 0.
pub type Node = Size

type Shape = ring | tree(parents: List<Node?>) | other

// Each node's neighbors are in rising order, and every link goes both ways.
pub type Network { links: List<List<Node>>, shape: Shape }

pub type BadGraph { pub message: Text }

pub fn Network.size(self) -> Size { @links.size }

pub fn Network.neighbors(self, node: Node) -> [Node] { @links[node] }

// Returns where `other` is in the list of `node`'s neighbors.
pub fn Network.find_neighbor(self, node: Node, other: Node) -> Size? {
  neighbors = @neighbors(node)
  at = neighbors.partition_point(neighbor => neighbor < other)
  if neighbors.get(at) == other { at } else { none }
}

pub fn Network.is_ring(self) -> Bool { @shape is :ring }

pub fn Network.is_tree(self) -> Bool { @shape is :tree(_) }

pub fn Network.left(self, node: Node) -> Node { (node + @size() - 1) % @size() }

pub fn Network.right(self, node: Node) -> Node { (node + 1) % @size() }

// Node 0 is the root of a tree, and has no parent.
pub fn Network.parent(self, node: Node) -> Node? {
  :tree(parents) = @shape else panic("only a tree has parents")
  parents[node]
}

pub fn Network.describe(self) -> Text {
  kind = match @shape {
    :ring => "ring"
    :tree(_) => "tree"
    :other => "graph"
  }

  "a {kind} of {@size().with_noun("node", "nodes")}"
}

pub fn ring(size: Size) -> Network {
  require size >= 2

  edges = List.filled_by(size, node => (Node(node), Node((node + 1) % size)))
  Network { links: link(size, edges), shape: :ring }
}

// Fills each level from the left, so one branch makes a line.
pub fn tree(size: Size, branches: Size) -> Network {
  require size >= 1, branches >= 1

  from_edges(size, List.filled_by(size - 1, at => (Node(at / branches), Node(at + 1))))
}

// Reads a graph in which each line has a node and then any of its neighbors.
pub fn parse(text: Str) -> Network {
  var nodes = Set<Node>(), edges = List<(Node, Node)>()
  for index, line in text.lines() {
    listed = parse_line(line.cut('#').0, index + 1)
    nodes.extend(listed)
    for at in 1..listed.size { edges.push((listed[0], listed[at])) }
  }

  if nodes.is_empty() { fail BadGraph { message: "the graph has no nodes" } }
  for node in 0..nodes.size {
    if not nodes.has(node) {
      fail BadGraph { message: "node {node} is missing: number the nodes from 0, with no gaps" }
    }
  }

  from_edges(nodes.size, edges)
}

fn parse_line(line: Str, number: Int) -> List<Node> {
  var nodes = List<Node>()
  for word in line.words() {
    node = parse_node(word)
      else fail BadGraph { message: "line {number}: '{word}' isn't a node's number" }
    if nodes.first() == node {
      fail BadGraph { message: "line {number}: node {node} can't be its own neighbor" }
    }

    nodes.push(node)
  }

  nodes
}

pub fn parse_node(word: Str) -> Node? { Node.of(try word.parse_digits(10)) }

fn from_edges(size: Size, edges: [(Node, Node)]) -> Network {
  links = link(size, edges)
  shape: Shape = if tree_parents(links) is some(parents) { :tree(parents) } else { :other }
  Network { links, shape }
}

fn link(size: Size, edges: [(Node, Node)]) -> List<List<Node>> {
  var links = List.filled(size, List<Node>())
  for (a, b) in edges {
    links[a].push(b)
    links[b].push(a)
  }

  for edit neighbors in links {
    neighbors.sort()
    neighbors.dedup()
  }

  links
}

// Hangs the graph from node 0. Returns none if it has a loop or is in several pieces.
fn tree_parents(links: [List<Node>]) -> List<Node?>? {
  var parents = List<Node?>.filled(links.size, none), waiting: List<Node> = [0], reached = 0
  while waiting.pop() is some(node) {
    reached += 1
    for neighbor in links[node] {
      if parents[node] == neighbor { continue }
      if neighbor == 0 or parents[neighbor] is not none { return none }
      parents[neighbor] = node
      waiting.push(neighbor)
    }
  }

  if reached == links.size { parents } else { none }
}
