// A set of a network's nodes. It counts them in blocks, so that it can find one by its rank, or
// list a few, without visiting every node.
import ./network { Node }

const block_size = 1024

pub type NodeSet {
  pub readonly has: List<Bool>,  // One for each node.
  counts: List<Int>,             // One for each block.
}
  claim @counts.size == @has.size.ceil_div(block_size)
  claim every block, count in @counts { count == count_in(@has, block) }

spec fn count_in(has: [Bool], block: Int) -> Int {
  require 0 <= block < has.size.ceil_div(block_size)

  has[block * block_size..min((block + 1) * block_size, has.size)].count(is_in => is_in)
}

proof fn counts_each_node(set: NodeSet, node: Int) {
  require 0 <= node < set.has.size, set.has[node]
  claim set.counts[node / block_size] > 0
}

// An empty set, for a network of this size.
pub fn NodeSet.new(size: Size) -> NodeSet {
  claim result.has.size == size and not result.has.has(true)

  NodeSet { has: List.filled(size, false), counts: List.filled(size.ceil_div(block_size), 0) }
}

pub fn NodeSet.set(edit self, node: Node, is_in: Bool) {
  claim node < old @has.size and @has == (old @has).with_item_at(node, is_in)

  @counts[node / block_size] += Int(is_in) - Int(@has[node])
  @has[node] = is_in
}

pub fn NodeSet.size(self) -> Int { @counts.sum() }

pub fn NodeSet.is_empty(self) -> Bool {
  claim result == not @has.has(true)

  prove every node, is_in in @has {
    if is_in { @counts[node / block_size] > 0 }
  }

  @counts.all(count => count == 0)
}

// Its nodes, from the lowest.
pub fn NodeSet.list(self) -> List<Node> {
  claim result == range_list(0, @has.size).filter(node => @has[node])

  var nodes = List<Node>()
  for block, count in @counts {
    invariant nodes == range_list(0, min(block * block_size, @has.size)).filter(node => @has[node])

    if count == 0 {
      proof skips(self, block, @end_of(block))
      continue
    }

    for node in block * block_size..@end_of(block) {
      invariant nodes == range_list(0, node).filter(lower => @has[lower])

      if @has[node] { nodes.push(node) }
    }
  }

  nodes
}

// The node at this position in `list`.
pub fn NodeSet.nth(self, rank: Size) -> Node {
  claim result < @has.size and @has[result]

  var block = 0, left: Int = rank
  while left >= @counts[block] {
    left -= @counts[block]
    block += 1
  }

  for node in block * block_size..@end_of(block) {
    if @has[node] {
      if left == 0 { return node }
      left -= 1
    }
  }

  panic("a block has as many nodes as its count")
}

fn NodeSet.end_of(self, block: Size) -> Int { min((block + 1) * block_size, @has.size) }

proof fn skips(set: NodeSet, block: Int, end: Int) {
  require 0 <= block < set.counts.size, set.counts[block] == 0
  require block * block_size <= end <= min((block + 1) * block_size, set.has.size)
  decreases end
  claim range_list(0, end).filter(node => set.has[node])
    == range_list(0, block * block_size).filter(node => set.has[node])

  if end > block * block_size {
    skips(set, block, end - 1)
    if set.has[end - 1] { counts_each_node(set, end - 1) }
  }
}
