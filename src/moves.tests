import ./network { ring, tree }
import ./program { parse }
import ./samples { state_of }
import ./snapshot { Snapshot }

test "a rule's assignments all read the old values, and leave other variables alone" {
  rules = parse(
    "var a: 0..9  var b: 0..9  var c: 0..9  rule swap: true -> a := b, b := a  healthy: true",
    tree(1, 2),
  )
  expect next_move(rules, State { columns: [[1], [2], [3]] }, 0)
    == Move { rule: 0, values: [2, 1, 3] }
}

test "a value outside its declaration is a fault" {
  counter = parse("var x: 0..3  rule up: true -> x := x + 1  healthy: true", ring(2))
  expect Snapshot(counter, state_of([0, 3])) fails Fault {
    mistake: Mistake { at: 35, message: "x must be in 0..3, but this is 4" },
    node: 1,
    ..,
  }

  pointer = parse("var p: neighbor  rule me: true -> p := self  healthy: true", ring(2))
  expect Snapshot(pointer, state_of([1, 0])) fails Fault {
    mistake: Mistake { message: "p must be a neighbor or none, but this is 0", .. },
    ..,
  }
}

test "a fault in the healthy condition has no node" {
  rules = parse("var x: 0..3  healthy: 1 / root.x == 1", ring(2))
  expect Snapshot(rules, state_of([0, 3])) fails Fault { node: none, .. }
}
