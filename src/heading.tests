import random
import ./program { parse }
import ./samples { token_ring }
import ./shapes { make_shape }

test "a heading's network and constants are read back" {
  (line, words) = each(
    ("On a ring of 5 nodes, K=3, unhelpful scheduler, seed 4", "a ring of 5 nodes, K=3"),
    ("On a tree of 1 node, single scheduler, seed 4294967295", "a tree of 1 node"),
    ("On a ring of 4 nodes, K=5, simultaneous scheduler, every start", "a ring of 4 nodes, K=5"),
    ("On a graph of 1,200 nodes, a=-1, b_2=0, replayed", "a graph of 1,200 nodes, a=-1, b_2=0"),
  )
  expect warning("{line} \nstate:", token_ring(5, 6))
    == "The report was made on {words}, so this replay may differ."
}

test "any other first line is no heading" {
  file = each(
    "",
    "On Monday, this went wrong",
    "On Monday, replayed",
    "On , replayed",
    "On a ring of 5 nodes, K=3",
    "On a ring of five nodes, K=3, replayed",
    "On a ring of 5 nodes, by hand, replayed",
    "On a ring of 5 nodes, K=three, replayed",
    "On a ring of 5 nodes, \u{1b}[2J=3, replayed",
    "On a ring of 5 nodes, K=3, replayed twice",
    "On a ring of 5 nodes, K=3, my scheduler, seed 4",
    "On a ring of 5 nodes, K=3, single scheduler, seed unknown",
    "On a ring of 5 nodes, K=3, single scheduler, 6 runs from seed 1",
    "On a ring of 5 nodes, K=3, every start",
    "On a ring of 5 nodes, K=3, my scheduler, every start",
    "On a ring of 5 nodes, K=3, single scheduler, every start but one",
    "# On a ring of 5 nodes, K=3, replayed",
    "\nOn a ring of 5 nodes, K=3, replayed",
  )
  expect warning(file, token_ring(5, 6)) is none
}

// A constant may be named after any of a heading's own words.
type Name = k | replayed | seed | scheduler | single | ring

fn made_up(shape_seed: u32, constants: Map<Name, Int>) -> Program {
  var rng = random.new(shape_seed)
  declarations = constants.map((name, _) => "const {name.name} = 0 ").join("")
  values = Map.of_pairs(constants.map((name, value) => (Text(name.name), value)))
  parse("{declarations} var x: bool  healthy: true", make_shape(4, edit rng).network(), values)
}

test "whatever heading is written, there's a warning exactly when the setting has changed" (
  shape_seed: u32,
  constants: Map<Name, Int>,
  name: Name,
  value: Int,
  scheduler: Scheduler,
  seed: u32,
) {
  made = made_up(shape_seed, constants)
  var changed = copy constants
  changed[name] = value
  for file in [of_run(made, scheduler, seed), of_every_start(made, scheduler), of_replay(made)] {
    expect warning(file, made) is none
    for other in [made_up(shape_seed, changed), made_up(seed, constants)] {
      is_alike = other.constants == made.constants
        and other.network.size() == made.network.size()
        and other.network.is_ring() == made.network.is_ring()
        and other.network.is_tree() == made.network.is_tree()
      if is_alike {
        expect warning(file, other) is none
      } else {
        expect warning(file, other)
          == "The report was made on {subject(made)}, so this replay may differ."
      }
    }
  }
}
