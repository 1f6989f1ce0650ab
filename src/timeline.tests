import ./network { ring, tree }
import ./program { parse }
import ./replay { follow }
import ./runner
import ./samples { coloring, state_of, token_ring }
import ./script { Script }
import ./settings { Settings }

fn drawn(program: Program, result: Run, detail: Detail) -> List<Text> {
  var bytes = List<u8>()
  write(program, View(program.variables), result, detail, piece => bytes.extend(piece))
  bytes.utf8_lossy().trim_end().lines().map(line => Text(line))
}

test "a timeline shows who moves, who waits and which rule fires" {
  rules = token_ring(3, 11)
  result = follow(rules, Script { start: state_of([0, 10, 0]), turns: [:one(2), :everyone] })
  expect drawn(rules, result, :brief) == [
    "Each node shows its x. A node in [ ] moves, and one in ( ) could but waits.",
    "node    0    1    2",
    "   0   (0) (10)  [0]  unhealthy  copy",
    "   1    0  [10]  10   healthy    copy",
    "   2    0    0  (10)  healthy",
  ]
  expect drawn(rules, result, :off) == []
}

test "a timeline marks relapses and cycles, and shows each variable" {
  rules = parse(
    "var on: bool  var p: neighbor  rule flip: true -> on := not on  healthy: root.on",
    tree(1, 1),
  )
  start = state.State { columns: [[0], [no_node]] }
  expect drawn(rules, follow(rules, Script { start, turns: [:everyone, :everyone] }), :brief)[2..]
    == [
      "   0  [false/none]  unhealthy  flip  <- a cycle starts",
      "   1   [true/none]  healthy    flip",
      "   2  (false/none)  RELAPSE    <- same as step 0",
    ]
}

test "a brief timeline keeps its ends and the first relapse, and a full one keeps everything" {
  source = "var x: 0..999  rule up: true -> x := x + 1  healthy: root.x == 40 or root.x >= 80"
  rules = parse(source, tree(1, 1))
  result = runner.run(
    rules,
    Settings { scheduler: :single, start: state_of([0]), max_steps: 99, watch: 20 },
    0,
  )
  labels = drawn(rules, result, :brief)[2..].map(line => Text(line[..4].trim()))
  expect labels.join(" ")
    == "0 1 2 3 4 5 6 7 8 9 10 11 12 13 14 ... 40 41 ... 69 70 71 72 73 74 75 76 77 78 79 80 81 82 83 ..."
  expect drawn(rules, result, :full).size == 2 + 101
}

test "only a full timeline may be wider than a screen" {
  rules = coloring(ring(21))
  result = follow(rules, Script { start: state_of(List.filled(21, 0)), turns: [] })
  expect drawn(rules, result, :brief)[0].starts_with("The network is too wide")
  expect drawn(rules, result, :full).size == 3
}
