test "a ring closes on itself" {
  network = ring(4)
  expect network.links == [[1, 3], [0, 2], [1, 3], [0, 2]]
  expect network.left(0) == 3 and network.right(3) == 0 and network.right(1) == 2
  expect network.describe() == "a ring of 4 nodes"
  expect ring(2).links == [[1], [0]]
}

test "a tree fills each level from the left" {
  network = tree(6, 2)
  expect network.links == [[1, 2], [0, 3, 4], [0, 5], [1], [1], [2]]
  expect network.parent(0) is none and network.parent(4) == 1 and network.parent(5) == 2
  expect tree(3, 1).links == [[1], [0, 2], [1]]
  expect tree(1, 2).describe() == "a tree of 1 node"
}

test "the nodes around some nodes are listed once each, in order" {
  expect ring(8).around([0, 2]) == [0, 1, 2, 3, 7] and ring(8).around([]) == []
}

test "a graph may have comments, repeated links and lone nodes" {
  network = parse("# a triangle\n0 1 2\r\n\n2\t1 0  # again\n3\n")
  expect network.links == [[1, 2], [0, 2], [0, 1], []]
  expect network.describe() == "a graph of 4 nodes"
}

test "a supplied graph is a tree if it's in one piece and has no loop" {
  expect parse("2 0\n2 1").parent(1) == 2
  expect not parse("0 1\n1 2\n2 0").is_tree()
  expect not parse("0 1\n1 2 3\n2 3").is_tree()
  expect not parse("0 1\n2 3").is_tree()
}

test "a bad graph is refused" {
  (text, message) = each(
    ("# nothing", "the graph has no nodes"),
    ("1 2", "node 0 is missing: number the nodes from 0, with no gaps"),
    ("0 99999999999", "node 1 is missing: number the nodes from 0, with no gaps"),
    ("0 1\n1 -2", "line 2: '-2' isn't a node's number"),
    ("0 1 0", "line 1: node 0 can't be its own neighbor"),
  )
  expect parse(text) fails BadGraph { message }
}

type Few = Int where 0 <= it < 6

test "two nodes are neighbors exactly when a line links them" (pairs: List<(Few, Few)>) {
  edges = pairs.filter(((a, b)) => a != b)
  network = parse("0\n1\n2\n3\n4\n5\n" + edges.map(((a, b)) => "{a} {b}").join("\n"))
  for a in 0..6 {
    for b in 0..6 {
      found = network.find_neighbor(a, b)
      expect (found is not none) == (edges.has((a, b)) or edges.has((b, a)))
      expect found == network.neighbors(a).find(b)
    }
  }
}
