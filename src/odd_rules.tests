// Whatever a student writes is either refused with a message, or runs without crashing.
import random
import ./moves { Fault, next_move }
import ./network { ring }
import ./program { Program }
import ./runner
import ./samples { examples }
import ./settings { Scheduler, Settings }
import ./state { scramble }
import ./tokens { Mistake }

// Ways to name a node, near or far.
fn node_phrase(depth: Int, edit rng: random.Rng) -> Text {
  if depth == 0 {
    return ["self", "left", "right", "p", "root", "ahead"][rng.below(6)]
  }

  inner = node_phrase(rng.below(depth), edit rng)
  name = "n{depth}"
  match rng.below(4) {
    0 => "{inner}.{["self", "left", "right", "p", "ahead"][rng.below(5)]}"
    1 => "(if x == 0 then {inner} else {node_phrase(depth - 1, edit rng)})"
    2 => "first({name} in {inner}.neighbors: {name} != self)"
    else =>
      "first({name} in neighbors: {name}.{["x", "gap"][rng.below(2)]} > 0 or {name} == {inner})"
  }
}

// Returns none if the rule is refused for reading too far.
fn reading(phrase: Str) -> Program? {
  source = """
    var x: 0..3  var p: neighbor
    def ahead = right  def gap = abs(x - left.x)
    rule r: true -> x := {phrase}
    healthy: true
    """
  program.parse(source, ring(9)) catch mistake {
    expect mistake.message.starts_with("a rule may read only")
    return none
  }
}

test "a rule that's accepted never asks for a far node's value" {
  var rng = random.new(1), accepted = 0
  for _ in 0..1000 {
    phrase = "{node_phrase(rng.below(4), edit rng)}.{["x", "gap"][rng.below(2)]}"
    rules = reading(phrase) else continue
    accepted += 1
    for _ in 0..5 {
      // Asking for a far value would panic.
      _ = next_move(rules, scramble(rules.variables, rules.network, edit rng), 4) catch fault {
        expect fault.mistake.message == "this reads from none, which isn't a node"
      }
    }
  }

  expect 100 < accepted < 900
}

test "damaged rules are refused or run, and never crash" (
  file: u8,
  position: u16,
  removed: u8,
  inserted: u8?,
  scheduler: Scheduler,
) {
  files = examples.filter(example => example.0.ends_with(".rules"))
  (name, original) = files[Int(file) % files.size]
  at = Int(position) % original.size
  var bytes = copy original[..at]
  if inserted is some(byte) { bytes.push(byte) }
  bytes.extend(original[min(at + removed % 8, original.size)..])

  source = bytes.utf8_lossy()
  shape = if name == "census.rules" { network.tree(4, 2) } else { ring(4) }
  settings = Settings { scheduler, max_steps: 20, watch: 5, search: 20 }
  _ = runner.run(program.parse(source, shape), settings, position) catch failure {
    mistake = match failure {
      Mistake(mistake) => mistake
      Fault(fault) => fault.mistake
    }

    expect mistake.show(name, source).starts_with("{name}:")
  }
}
