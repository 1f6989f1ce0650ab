// Puts the result of checking every start into words.
import unicode
import ./example { Example }
import ./program { Program }
import ./report
import ./survey { Risk, Survey }

pub fn summary(survey: Survey) -> Text {
  verdict = if survey.is_good() { "Self-stabilizing" } else { "Not self-stabilizing" }
  recovering = survey.efforts.count(effort => effort is not none)
  rows: List<List<Text>> = [
    [survey.states.size().with_commas(), "checked"],
    [recovering.with_commas(), "must recover", at_most(survey)],
    risk_row(survey.relapse, "can relapse"),
    risk_row(survey.cycle, "can go round an unhealthy cycle"),
    risk_row(survey.deadlock, "can get stuck"),
  ]

  "{verdict} on this network.\n\n{unicode.format_table(rows, [:right])}"
}

fn risk_row(risk: Risk, label: Str) -> List<Text> {
  [risk.starts.count(is_at_risk => is_at_risk).with_commas(), label]
}

fn at_most(survey: Survey) -> Text {
  worst = survey.worst_effort() else return ""
  moves = "in at most {worst.moves.with_noun("move", "moves")}"
  if survey.states.scheduler is not :simultaneous { return moves }
  "{moves}, and at most {worst.steps.with_noun("step", "steps")}"
}

pub fn describe(program: Program, example: Example) -> Text {
  proved require example.replay.history.is_of(program)

  words = match example.kind {
    :cycle => {
      sighting = example.replay.sighting else panic("a lap closes a cycle")
      return report.cycle_summary(program, sighting)
    }
    :deadlock => "This state is unhealthy, and no node can move."
    :relapse => "This healthy state relapses in one step."
    :slowest(_) => "This is the slowest recovery."
  }

  "{words}\n{report.how_to_replay(program, example.replay.history)}"
}
