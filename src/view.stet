// The variables that a report shows. Only printing uses a view, so it can't affect a run.
import ./state { Variable }

// `shown` has their positions among the declarations.
pub type View { pub readonly shown: List<Size> }

pub type BadView { pub message: Text }

pub fn View.new(variables: [Variable], hidden: [Text] = []) -> View {
  // It's refused only for a name that isn't a variable, or if nothing would be left.
  claim succeeds
    == ((every name in hidden {
      any variable in variables { variable.name == name }
    }) and any variable in variables { not hidden.has(variable.name) })

  // It has just the variables that weren't named, once each and in their declared order.
  claim if succeeds {
    every at, variable in variables { result.shown.has(at) == not hidden.has(variable.name) }
  }

  claim if succeeds {
    every later, at in result.shown {
      at < variables.size and every earlier in 0..later { result.shown[earlier] < at }
    }
  }

  for name in hidden {
    if not variables.any(variable => variable.name == name) {
      fail BadView { message: "there's no variable '{name}'" }
    }
  }

  var shown = List<Size>()
  for at, variable in variables {
    if not hidden.has(variable.name) { shown.push(at) }
  }

  if shown.is_empty() { fail BadView { message: "leave at least one variable" } }
  View { shown }
}
