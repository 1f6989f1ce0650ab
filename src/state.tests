import ./network { ring, tree }

fn one_of_each() -> List<Variable> {
  [
    Variable { name: "x", domain: :numbers(-1, 1) },
    Variable { name: "on", domain: :truth },
    Variable { name: "hue", domain: :choices(["red", "blue"]) },
    Variable { name: "p", domain: :neighbor },
  ]
}

test "a state is read in any order, and written in the order of the declarations" {
  state = parse("p=1,none  hue=blue,red x=-1,1 on=true,false", one_of_each(), ring(2))
  expect state.columns == [[-1, 1], [1, 0], [1, 0], [1, no_node]]
  expect state.show(one_of_each()) == "x=-1,1 on=true,false hue=blue,red p=1,none"
}

test "any scrambled state reads back the same" (seed: u32) {
  var rng = random.new(seed)
  state = scramble(one_of_each(), tree(7, 3), edit rng)
  expect parse(state.show(one_of_each()), one_of_each(), tree(7, 3)) == state
}

test "scrambling reaches every value that a variable may hold, and no other" {
  var rng = random.new(1), seen = List.filled(4, Set<Int>())
  for _ in 0..100 {
    for at, column in scramble(one_of_each(), ring(5), edit rng).columns { seen[at].add(column[0]) }
  }

  expect seen.map(values => values.keys().sorted()) == [[-1, 0, 1], [0, 1], [0, 1], [-1, 1, 4]]
}

test "a bad state is refused" {
  good = "x=0,0,0 on=true,true,true hue=red,red,red p=1,0,1"
  (part, replacement, message) = each(
    ("x=0,0,0", "x", "expected NAME=VALUE,VALUE,... but found 'x'"),
    ("x=", "y=", "there's no variable 'y'"),
    ("on=", "x=", "x is given twice"),
    ("x=0,0,0", "", "x isn't given"),
    ("x=0,0,0", "x=0", "x has 1 value, for a tree of 3 nodes"),
    ("x=0,0,0", "x=0,2,0", "node 1's x must be in -1..1, not '2'"),
    ("on=true", "on=1", "node 0's on must be true or false, not '1'"),
    ("hue=red", "hue=", "node 0's hue must be one of red, blue, not ''"),
    ("p=1", "p=2", "node 0's p must be a neighbor or none, not '2'"),
    ("p=1", "p=-1", "node 0's p must be a neighbor or none, not '-1'"),
  )
  expect parse(good.replace(part, replacement), one_of_each(), tree(3, 1)) fails BadState {
    message,
  }
}

test "scrambling makes each value equally likely" {
  var rng = random.new(1)
  states = List.filled_by(6000, _ => scramble(one_of_each(), ring(3), edit rng))
  for at, choices in [3, 2, 2, 3] {
    for _, alike in states.group_by(state => state.columns[at][1]) {
      expect (alike.size - 6000 / choices).abs() < 160  // That's about four standard deviations.
    }
  }
}
