import random

test "a set lists and ranks its nodes as a plain list does" (seed: u32) {
  var rng = random.new(seed)
  size = max(rng.below(4) * block_size + rng.between(-1, 1), 1)
  var set = NodeSet(size), plain = List<Node>()
  for _ in 0..12 {
    // Most of these are at the end of a block, and some are picked twice.
    edge = rng.below(4) * block_size + rng.between(-1, 1)
    node = Node(if rng.chance(0.8) { edge.clamp(0, size - 1) } else { rng.below(size) })
    is_in = rng.chance(0.6)
    set.set(node, is_in)
    plain.retain(other => other != node)
    if is_in { plain.push(node) }
    plain.sort()

    expect set.list() == plain and set.is_empty() == plain.is_empty()
    expect List.filled_by(set.size(), rank => set.nth(rank)) == plain
  }
}
