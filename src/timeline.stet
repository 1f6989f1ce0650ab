// Draws a run as a table, with a row for each step and a column for each node.
import io
import ./history { History, recovery, relapses }
import ./network { Node }
import ./program { Program }
import ./run { Run }
import ./snapshot { Snapshot, Turn }
import ./state { Domain, no_node }
import ./view { View }

pub type Detail = brief | full | off

// A brief timeline has this many rows at each end, and has to fit in this many columns.
const brief_rows = 15
const brief_columns = 100

// How many steps after recovery a brief timeline goes on for.
const settled_rows = 3

pub fn write(
  program: Program,
  view: View,
  run: Run,
  detail: Detail,
  print: fn([u8]) fails io.Error,
) {
  proved require run.history.is_of(program)

  if detail is :off { return }

  layout = Layout(program, view, run.history)
  if detail is :brief and program.network.size() * (layout.cell + 3) > brief_columns {
    return print(
      "The network is too wide for a timeline. To see one anyway, add --timeline full.\n\n"
    )
  }

  names = view.shown.map(at => program.variables[at].name).join("/")
  print("Each node shows its {names}. A node in [ ] moves, and one in ( ) could but waits.\n")
  print(
    layout.row("node", List.filled_by(program.network.size(), node => layout.pad("{node}")), "")
  )

  excerpt = Excerpt(run)
  var was_shown = true
  run.history.each_step(program, (step, now) => {
    is_shown = detail is :full or excerpt.has(step)
    if is_shown {
      print(
        layout.row(
          "{step}",
          layout.cells(program, view, now, run.history.turns.get(step)),
          remarks(program, run, step, now),
        )
      )
    } else if was_shown {
      print(layout.row("...", [], ""))
    }

    was_shown = is_shown
  })

  print("\n")
}

// The steps of a brief timeline: the start, the end, and those around a relapse or a cycle.
type Excerpt { last: Int, events: List<Int> }

fn Excerpt.new(run: Run) -> Excerpt {
  history = run.history
  last = if recovery(history.health) is some(step) {
    min(step + settled_rows, history.step())
  } else {
    history.step()
  }

  var events = List<Int>()
  if relapses(history.health).first() is some(step) { events.push(step) }
  if run.sighting is some(sighting) { events.extend([sighting.step, sighting.end()]) }
  Excerpt { last, events }
}

fn Excerpt.has(self, step: Size) -> Bool {
  step <= @last
    and (step < brief_rows
      or step > @last - brief_rows
      or @events.any(event => event - 1 <= step <= event))
}

// The widths of the first column, and of a node's values.
type Layout { label: Size, cell: Size }

fn Layout.new(program: Program, view: View, history: History) -> Layout {
  last_node = program.network.size() - 1
  values = view.shown.map(at => widest(program.variables[at].domain, last_node)).join("/")
  Layout {
    label: max("{history.step()}".size, "node".size),
    cell: max(values.size, "{last_node}".size),
  }
}

fn widest(domain: Domain, last_node: Int) -> Text {
  candidates: List<Text> = match domain {
    :numbers(low, high) => ["{low}", "{high}"]
    :truth => ["false"]
    :choices(names) => names
    :neighbor => [domain.show(no_node), "{last_node}"]
  }

  candidates.max_by(text => text.size) else panic("a domain has a value")
}

fn Layout.pad(self, text: Str, open: Str = " ", close: Str = " ") -> Text {
  "{open}{text}{close}".pad_start(@cell + 2)
}

fn Layout.row(self, label: Str, cells: [Text], remarks: Str) -> Text {
  line = "{label.pad_start(@label)}  {cells.join(" ")}  {remarks}"
  "{line.trim_end()}\n"
}

fn Layout.cells(self, program: Program, view: View, now: Snapshot, turn: Turn?) -> List<Text> {
  List.filled_by(program.network.size(), node => {
    text = values_at(program, view, now, node)
    if not now.can_move(node) {
      @pad(text)
    } else if turn is some(taken) and taken.includes(node) {
      @pad(text, "[", "]")
    } else {
      @pad(text, "(", ")")
    }
  })
}

fn values_at(program: Program, view: View, now: Snapshot, node: Node) -> Text {
  view.shown.map(at => program.variables[at].domain.show(now.state.columns[at][node])).join("/")
}

// The step's health, the rules that fire next, and its place in a cycle.
fn remarks(program: Program, run: Run, step: Size, now: Snapshot) -> Text {
  is_relapse = step > 0 and run.history.health[step - 1] and not now.is_healthy
  health = if is_relapse { "RELAPSE" } else if now.is_healthy { "healthy" } else { "unhealthy" }
  var words: List<Text> = [health.pad_end("unhealthy".size)]

  if run.history.turns.get(step) is some(turn) {
    var fired = List<Text>()
    for node, found in now.moves {
      if found is some(move) and turn.includes(node) {
        fired.push_unique(program.rules[move.rule].name)
      }
    }

    words.push(fired.join(", "))
  }

  if run.sighting is some(sighting) {
    if step == sighting.step { words.push("<- a cycle starts") }
    if step == sighting.end() { words.push("<- same as step {sighting.step}") }
  }

  words.join("  ")
}
