// Reads the declarations in a rules file, for one network.
import ./expression { Expression, Formula }
import ./network { Network, Node }
import ./reach { Bounds, Scope, can_read, never_further }
import ./reader { Meaning, Needs, Reader, Type, constant }
import ./state { Domain, State, Values, Variable }
import ./tokens { Mistake, Token }

pub data Assignment { variable: Size, value: Formula }

pub type Rule {
  pub readonly name: Text,
  pub readonly condition: Formula,
  pub readonly assignments: List<Assignment>,
}
  // No variable is set twice, so no assignment can overwrite another.
  claim every later, assignment in @assignments {
    every earlier in 0..later { @assignments[earlier].variable != assignment.variable }
  }

pub type Program {
  pub readonly network: Network,
  pub readonly constants: List<(Text, Int)> = [],
  pub readonly variables: List<Variable> = [],
  pub readonly rules: List<Rule> = [],
  pub readonly healthy: Formula,
  definitions: List<Expression> = [],
  pub readonly scope: ProofOnly<Scope> = proof_only(Scope {}),
}
  claim @scope.variables == @variables, @scope.describes(@definitions)
  // No rule reaches past its node's neighbors.
  claim every rule in @rules { rule.is_local(@scope) }

pub spec fn Rule.is_local(self, scope: Scope) -> Bool {
  scope.reach(@condition.expression, []) <= 1
    and every assignment in @assignments { scope.reach(assignment.value.expression, []) <= 1 }
}

// What's known of the rules and definitions so far stays true as more is declared.
proof fn still_holds(program: Program, later: Scope) {
  require later.extends(program.scope)
  claim every at, definition in program.definitions {
    later.keeps(definition, later.definitions[at])
  } by {
    never_further(definition, later, [], program.scope, [])
  }

  claim every rule in program.rules { rule.is_local(later) } by {
    never_further(rule.condition.expression, later, [], program.scope, [])
    prove every assignment in rule.assignments {
      later.reach(assignment.value.expression, []) <= 1
    } by {
      never_further(assignment.value.expression, later, [], program.scope, [])
    }
  }
}

pub fn Program.value<V: Values>(self, formula: Formula, values: V, node: Node) -> Int {
  proved require @scope.points_nearby(values, @network)
  proved require can_read(values, @network, node, @scope.reach(formula.expression, []))

  formula.value(@definitions, @network, values, node, @scope)
}

pub spec fn Program.allows(self, state: State) -> Bool { state.fits(@variables, @network) }

// `overrides` has values for constants, which replace those in the file.
pub fn parse(source: Str, network: Network, overrides: Map<Text, Int> = Map()) -> Program {
  var reader = Reader(source, network), healthy: Formula? = none

  // Declarations are read straight into a Program, since a constant is worked out with those before
  // it. That needs a healthy condition from the outset, but the file's may come last. This stand-in
  // is never run: the file's replaces it at the end, and a file that has none is refused.
  stand_in = Formula { expression: :number(0), at: 0 }
  var program = Program { network, healthy: stand_in }
  while reader.tokens.peek().kind is not :end {
    keyword = reader.tokens.next()
    match keyword.text {
      "const" => program.read_constant(edit reader, overrides)
      "var" => program.read_variable(edit reader)
      "def" => program.read_definition(edit reader)
      "rule" => program.read_rule(edit reader)
      "healthy" => {
        if healthy is not none { fail keyword.mistake("'healthy' is already declared") }
        reader.tokens.skip(":")
        healthy = reader.formula(:health, :truth)
      }
      else => fail keyword.instead_of("const, var, def, rule or healthy")
    }
  }

  end = reader.tokens.peek()
  if program.variables.is_empty() { fail end.instead_of("a variable, as in 'var x: 0..9'") }
  program.healthy = healthy else fail end.instead_of("'healthy:' and a condition")
  program
}

fn Program.read_constant(edit self, edit reader: Reader, overrides: Map<Text, Int>) {
  proved require reader.is_after(@scope)
  claim if succeeds { reader.is_after(@scope) }

  name = reader.tokens.name()
  reader.tokens.skip("=")
  formula = reader.formula(:constant, :number)
  value = overrides.get(name.text) else @constant_value(formula)
  reader.declare(name, constant(value, :number))
  @constants.push((name.text, value))
}

// The reader lets a constant use neither variables nor a node of its own, so any will do.
fn Program.constant_value(self, formula: Formula) -> Int {
  @value(formula, State { columns: [] }, 0)
}

fn Program.read_variable(edit self, edit reader: Reader) {
  proved require reader.is_after(@scope)
  claim if succeeds { reader.is_after(@scope) }

  name = reader.tokens.name()
  reader.tokens.skip(":")
  domain = @read_domain(edit reader)
  needs = Needs { own_node: true, variables: true }
  variable = Variable { name: name.text, domain }
  reader.extend_scope(proof_only(Scope { ..@scope, variables: @variables + [variable] }))
  proof still_holds(self, reader.scope)
  reader.declare(name, Meaning {
    expression: :variable(@variables.size),
    type: type_of(domain),
    needs,
  })

  @variables.push(variable)
  @scope = reader.scope
}

fn type_of(domain: Domain) -> Type {
  match domain {
    :numbers(_, _) => :number
    :truth => :truth
    :choices(names) => :choice(names)
    :neighbor => :node(:one)
  }
}

fn Program.read_domain(self, edit reader: Reader) -> Domain {
  proved require reader.is_after(@scope)
  claim if succeeds { reader.is_after(@scope) }

  if reader.tokens.eat("bool") { return :truth }
  if reader.tokens.eat("neighbor") { return :neighbor }
  if reader.tokens.eat("\{") { return @read_choices(edit reader) }

  start = copy reader.tokens.peek()
  low = @constant_value(reader.formula(:constant, :number))
  reader.tokens.skip("..")
  high = @constant_value(reader.formula(:constant, :number))
  if low > high { fail start.mistake("{low}..{high} has no values") }
  if i128(high) - i128(low) >= Int.max_value() {
    fail start.mistake("{low}..{high} has too many values to count in 64 bits")
  }

  :numbers(low, high)
}

fn Program.read_choices(self, edit reader: Reader) -> Domain {
  proved require reader.is_after(@scope)
  claim if succeeds { reader.is_after(@scope) }

  var words: List<Token> = [reader.tokens.name()]
  while reader.tokens.eat(",") { words.push(reader.tokens.name()) }
  reader.tokens.skip("}")

  // Variables with the same list share its names.
  domain = Domain.choices(words.map(word => word.text))
  if not @variables.any(variable => variable.domain == domain) {
    for value, word in words { reader.declare(word, constant(value, type_of(domain))) }
  }

  domain
}

fn Program.read_definition(edit self, edit reader: Reader) {
  proved require reader.is_after(@scope)
  claim if succeeds { reader.is_after(@scope) }

  name = reader.tokens.name()
  reader.tokens.skip("=")
  typed = reader.any_formula(:definition)

  // A value that's known to be a nearby node isn't shared, so that it's near wherever it's used.
  is_shared = not reader.needs.own_node and typed.type is not :node(:zero | :one)
  expression = Expression.definition(@definitions.size, reader.height, is_shared)
  spec bounds = Bounds { distance: typed.type.distance(), reach: Int(reader.needs.reach) }
  reader.extend_scope(proof_only(Scope { ..@scope, definitions: @scope.definitions + [bounds] }))
  proof still_holds(self, reader.scope)
  proof never_further(typed.expression, reader.scope, [], @scope, [])
  reader.declare(name, Meaning { expression, type: typed.type, needs: reader.needs })
  @definitions.push(typed.expression)
  @scope = reader.scope
}

fn Program.read_rule(edit self, edit reader: Reader) {
  proved require reader.is_after(@scope)
  claim if succeeds { reader.is_after(@scope) }

  name = reader.tokens.name()
  if @rules.any(rule => rule.name == name.text) {
    fail name.mistake("there's already a rule named '{name.text}'")
  }

  reader.tokens.skip(":")
  condition = reader.formula(:rule, :truth)
  reader.tokens.skip("->")
  var assignments = List<Assignment>()
  while assignments.is_empty() or reader.tokens.eat(",") {
    assignments.push(@read_assignment(edit reader, assignments))
  }

  @rules.push(Rule { name: name.text, condition, assignments })
}

fn Program.read_assignment(self, edit reader: Reader, earlier: [Assignment]) -> Assignment {
  proved require reader.is_after(@scope)

  target = reader.tokens.next()
  if reader.tokens.peek().text == "." {
    fail target.mistake("a node can set only its own variables")
  }

  variable = @variables.find_where(variable => variable.name == target.text)
    else fail target.instead_of("a variable to set")
  if earlier.any(assignment => assignment.variable == variable) {
    fail target.mistake("this rule already sets '{target.text}'")
  }

  reader.tokens.skip(":=")
  Assignment { variable, value: reader.formula(:rule, type_of(@variables[variable].domain)) }
}
