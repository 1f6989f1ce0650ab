// Reads expressions, and checks their names and types as it goes.
import ./expression { Expression, Formula, Operator, too_deep }
import ./tokens { Mistake, Token, Tokens }

pub type Type = number | truth

pub data Typed { expression: Expression, type: Type, at: Size }

pub type Reader { pub tokens: Tokens }

pub fn Reader.new(source: Str) -> Reader { Reader { tokens: Tokens(source) } }

pub fn Type.describe(self) -> Text {
  match self {
    :number => "a number"
    :truth => "true or false"
  }
}

// Returns the type that covers both, if there's one.
fn Type.join(self, other: Type) -> Type? {
  if self == other { self } else { none }
}

fn Typed.of_type(take self, type: Type) -> Expression {
  if @type.join(type) is none { fail @instead_of(type) }
  @expression
}

fn Typed.instead_of(self, type: Type) -> Mistake {
  Mistake { at: @at, message: "expected {type.describe()}, but this is {@type.describe()}" }
}

pub fn Reader.formula(edit self, type: Type) -> Formula {
  typed = @any_formula()
  Formula { at: typed.at, expression: typed.of_type(type) }
}

pub fn Reader.any_formula(edit self) -> Typed {
  at = @tokens.peek().at
  @operation(0) catch TooDeep(_) { fail too_deep(at) }
}

fn Reader.expression(edit self, type: Type) -> Expression { @operation(0).of_type(type) }

// An operator with a higher level binds more tightly.
const comparing = 3
const negating = 6

table infix_level(symbol: Str) -> Int? {
  "or"                                       => 1
  "and"                                      => 2
  "==" or "!=" or "<" or "<=" or ">" or ">=" => comparing
  "+" or "-"                                 => 4
  "*" or "/" or "%"                          => 5
  else                                       => none
}

// Each of these takes two numbers.
table numeric_operator(symbol: Str) -> (Operator, Type)? {
  "+"  => (:plus, :number)
  "-"  => (:minus, :number)
  "*"  => (:times, :number)
  "/"  => (:divide, :number)
  "%"  => (:remainder, :number)
  "<"  => (:less, :truth)
  "<=" => (:at_most, :truth)
  ">"  => (:greater, :truth)
  ">=" => (:at_least, :truth)
  else => none
}

// Reads operands that are joined by operators of at least this level.
fn Reader.operation(edit self, lowest: Int) -> Typed {
  max_depth 500

  var left = @operand()
  while infix_level(@tokens.peek().text) is some(level) and level >= lowest {
    symbol = @tokens.next()
    right = @operation(level + 1)
    left = combine(left, symbol, right)
  }

  left
}

fn combine(take left: Typed, symbol: Token, take right: Typed) -> Typed {
  at = left.at
  if numeric_operator(symbol.text) is some((operator, type)) {
    a = left.of_type(:number)
    return Typed { expression: :binary(operator, a, right.of_type(:number), symbol.at), type, at }
  }

  expression: Expression = match symbol.text {
    "and" => :choose(left.of_type(:truth), right.of_type(:truth), :number(0))
    "or" => :choose(left.of_type(:truth), :number(1), right.of_type(:truth))
    else => {
      operator: Operator = if symbol.text == "==" { :equal } else { :unequal }
      b = right.of_type(left.type)
      :binary(operator, left.expression, b, symbol.at)
    }
  }

  Typed { expression, type: :truth, at }
}

fn Reader.operand(edit self) -> Typed {
  token = @tokens.next()
  at = token.at
  if token.kind is :number(value) {
    return Typed { expression: :number(value), type: :number, at }
  }

  match token.text {
    "(" => {
      inner = @operation(0)
      @tokens.skip(")")
      Typed { ..inner, at }
    }
    "not" => {
      inner = @operation(comparing).of_type(:truth)
      Typed { expression: :binary(:equal, inner, :number(0), at), type: :truth, at }
    }
    "-" => {
      inner = @operation(negating).of_type(:number)
      Typed { expression: :binary(:minus, :number(0), inner, at), type: :number, at }
    }
    "if" => @conditional(at)
    "abs" | "min" | "max" => @call(token)
    "true" => Typed { expression: :number(1), type: :truth, at }
    "false" => Typed { expression: :number(0), type: :truth, at }
    else => fail token.instead_of("a value")
  }
}

fn Reader.conditional(edit self, at: Size) -> Typed {
  condition = @expression(:truth)
  @tokens.skip("then")
  yes = @operation(0)
  @tokens.skip("else")
  no = @operation(0)
  type = yes.type.join(no.type) else fail no.instead_of(yes.type)
  Typed { expression: :choose(condition, yes.expression, no.expression), type, at }
}

// Reads the rest of abs(a), min(a, b) or max(a, b).
fn Reader.call(edit self, function: Token) -> Typed {
  @tokens.skip("(")
  a = @expression(:number)
  expression: Expression = if function.text == "abs" {
    :binary(:distance, a, :number(0), function.at)
  } else {
    @tokens.skip(",")
    operator: Operator = if function.text == "min" { :smaller } else { :larger }
    :binary(operator, a, @expression(:number), function.at)
  }

  @tokens.skip(")")
  Typed { expression, type: :number, at: function.at }
}
