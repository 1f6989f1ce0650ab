// A start and the turns to take from it, as a report prints them and --replay reads them.
import ./network { parse_node }
import ./program { Program }
import ./snapshot { Turn }
import ./state { State }

pub data Script { start: State, turns: List<Turn> }

pub type BadScript { pub message: Text }

pub fn Script.show(self, program: Program) -> Text {
  turns = @turns.map(turn => match turn {
    :one(node) => " {node}"
    :everyone => " all"
  })

  "state: {@start.show(program.variables)}\nturns:{turns.join("")}\n"
}

// Other lines are ignored, so that a whole report can be read.
pub fn parse(text: Str, program: Program) -> Script {
  claim if succeeds { program.allows(result.start) }

  start = state.parse(
    field(text, "state:"),
    program.variables,
    program.network,
  ) catch state.BadState(e) {
    fail BadScript { message: e.message }
  }

  var turns = List<Turn>()
  for word in field(text, "turns:").words() {
    if word == "all" {
      turns.push(:everyone)
    } else if parse_node(word) is some(node) and node < program.network.size() {
      turns.push(:one(node))
    } else {
      fail BadScript { message: "a turn is 'all' or one of the network's nodes, not '{word}'" }
    }
  }

  Script { start, turns }
}

fn field(text: Str, label: Str) -> Text {
  found = text.lines().filter(line => line.starts_with(label))
  [line] = found else fail BadScript {
    message: "expected one line that starts with '{label}', but found {found.size}",
  }

  line.trim_prefix(label)
}
