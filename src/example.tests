import ./network { tree }
import ./program { parse }
import ./samples { state_of }
import ./script { Script }
import ./snapshot { Turn }

test "a run shows only the kind of example that it is" {
  source = """
    var x: 0..7
    rule round: x == 4 -> x := 3
    rule up: x != 2 and x != 7 -> x := x + 1
    healthy: root.x == 0 or root.x == 7
    """
  rules = parse(source, tree(1, 1))
  (start, steps, shown) = each<(Int, Int, Kind?)>(
    (3, 2, Kind.cycle),
    (3, 1, none),
    (3, 3, none),
    (2, 0, Kind.deadlock),
    (1, 0, none),
    (1, 1, none),
    (0, 1, Kind.relapse),
    (0, 2, none),
    (5, 2, Kind.slowest(2)),
    (6, 1, none),
    (7, 0, Kind.slowest(0)),
  )
  replay =
    follow(rules, Script { start: state_of([start]), turns: List.filled(steps, Turn.one(0)) })
  for kind in [Kind.cycle, :deadlock, :relapse, :slowest(0), :slowest(2)] {
    expect kind.is_shown_by(replay) == (shown == kind)
  }
}
