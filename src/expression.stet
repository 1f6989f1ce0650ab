// Expressions whose names and types have been checked, and how to work out their values.
import ./tokens { Mistake }

pub type Operator =
  | plus
  | minus
  | times
  | divide
  | remainder
  | smaller
  | larger
  | distance
  | equal
  | unequal
  | less
  | at_most
  | greater
  | at_least

// Each `at` is where to point in the rules if that part has no value.
pub type Expression =
  | number(Int)
  | binary(operator: Operator, left: Expression, right: Expression, at: Size)
  | choose(condition: Expression, yes: Expression, no: Expression)

// A whole expression, and where it starts in the rules.
pub data Formula { expression: Expression, at: Size }

pub fn Formula.value(self) -> Int {
  evaluate(@expression) catch TooDeep(_) { fail too_deep(@at) }
}

pub fn too_deep(at: Size) -> Mistake { Mistake { at, message: "this is nested too deeply" } }

fn evaluate(expression: Expression) -> Int {
  max_depth 2000

  match expression {
    :number(value) => value
    :binary(operator, left, right, at) => operator.apply(evaluate(left), evaluate(right), at)
    :choose(condition, yes, no) => if evaluate(condition) == 1 {
      evaluate(yes)
    } else {
      evaluate(no)
    }
  }
}

// Division rounds down, so that `(x - 1) % K` stays in 0..K-1.
fn Operator.apply(self, a: Int, b: Int, at: Size) -> Int {
  if b == 0 and self is :divide | :remainder {
    fail Mistake { at, message: "this divides by zero" }
  }

  value: Int? = match self {
    :plus => a.checked_add(b)
    :minus => a.checked_sub(b)
    :times => a.checked_mul(b)
    :divide => if b == -1 { a.checked_mul(-1) } else { a.floor_div(b) }
    :remainder => a.floor_mod(b)
    :smaller => min(a, b)
    :larger => max(a, b)
    :distance => max(a, b).checked_sub(min(a, b))
    :equal => Int(a == b)
    :unequal => Int(a != b)
    :less => Int(a < b)
    :at_most => Int(a <= b)
    :greater => Int(a > b)
    :at_least => Int(a >= b)
  }

  value else fail Mistake { at, message: "this doesn't fit in 64 bits" }
}
