// A plain model of --hide for the made-up algorithms, whose variables are x and p. It takes a whole
// report that another model has checked, and crosses one of them out.
import server/scenarios { CommandResult, run_command }

table Hidden | other: Str | other_at: Size | other_width: Size {
  x          | "p"        | 1              | 4
  p          | "x"        | 0              | 1
}

// `whole` is what these arguments gave. Hiding either variable must change nothing else in it.
pub fn check_hiding(arguments: Str, whole: CommandResult, input: Str = "") {
  for hidden in Hidden.all {
    parts = whole.stdout.split_text("\n\n").map(part => hidden.cross_out(part))
    expect run_command("{arguments} --hide {hidden.name}", input: input)
      == CommandResult { ..whole, stdout: parts.join("\n\n") }
  }
}

fn Hidden.cross_out(self, paragraph: Str) -> Text {
  lines = paragraph.split('\n').list()
  if not paragraph.starts_with("Each node shows") {
    return lines.map(line => @in_last_state(line)).join("\n")
  }

  nodes = lines[1].words().count() - 1
  rows = lines[1..].map(row => @in_row(row, nodes))
  "{lines[0].replace("x/p", @other)}\n{rows.join("\n")}"
}

fn Hidden.in_last_state(self, line: Str) -> Text {
  state = line.strip_prefix("Last state: ") else return line
  "Last state: {state.words().list()[@other_at]}"
}

// A whole row has 5 columns for its label, and then 9 for each node, as in " [0/none]".
fn Hidden.in_row(self, row: Str, nodes: Int) -> Text {
  padded = row.pad_end(5 + 9 * nodes)
  cells = List.filled_by(nodes, node => @in_cell(padded[5 + 9 * node..][..9]))
  "{padded[..5]}{cells.join("")}{padded[5 + 9 * nodes..]}".trim_end()
}

fn Hidden.in_cell(self, cell: Str) -> Text {
  open = if cell.has('[') { "[" } else if cell.has('(') { "(" } else { "" }
  inside = cell[..8].trim().trim_prefix(open)
  value = if inside.has('/') { inside.split('/').list()[@other_at] } else { inside }
  "{open}{value}{cell[8..]}".pad_start(@other_width + 3)
}
