// The tests in this folder run the real command on a simulated machine, with a file for each topic.
// This file has what they share.
import server/scenarios { run_command, write_file }
import ../main
import ../samples { examples }

// Rules that still need a healthy condition.
pub const countdown = "var x: 0..9  rule down: x > 0 -> x := x - 1\n"

// Runs the scene on a machine that has the command, and each file of examples/ under its own name.
pub fn with_tool(scene: fn()) {
  scenarios.run(main.main, autostart: false, () => {
    for (name, bytes) in examples { write_file(name, bytes) }
    scene()
  })
}

// Expects this exit code, and these lines at the end of the output, after a blank one.
pub fn expect_report(arguments: Str, exit_code: u8, lines: [Str]) {
  result = run_command(arguments)
  expect result.stderr == "" and result.exit_code == exit_code
  expect result.stdout.split_text("\n\n").last() == lines.join("\n") + "\n"
}

pub type LineEnd = lf | cr_lf | cr

pub fn LineEnd.applied_to(self, text: Str) -> Text {
  text.replace("\n", match self {
    :lf => "\n"
    :cr_lf => "\r\n"
    :cr => "\r"
  })
}
