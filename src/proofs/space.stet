// Why the slots' digits give each state a number of its own.
part of space

spec fn is_place(program: Program, variable: Int, node: Int) -> Bool {
  0 <= variable < program.variables.size and 0 <= node < program.network.size()
}

spec fn count_at(program: Program, variable: Int, node: Int) -> Int {
  require is_place(program, variable, node)

  program.variables[variable].domain.count(program.network.neighbors(Node(node)))
}

spec fn Slot.is_of(self, program: Program) -> Bool {
  is_place(program, @variable, @node) and @size == count_at(program, @variable, @node) and @size > 1
}

spec fn Slot.allows(self, program: Program, value: Int) -> Bool {
  is_place(program, @variable, @node)
    and program.variables[@variable].domain.has(value, program.network.neighbors(@node))
}

spec fn Slot.digit(self, program: Program, value: Int) -> Int {
  if not is_place(program, @variable, @node) { return 0 }
  program.variables[@variable].domain.rank(value, program.network.neighbors(@node))
}

spec fn Slot.is_before(self, variable: Int, node: Int) -> Bool {
  @variable < variable or (@variable == variable and @node < node)
}

spec fn are_slots_of(slots: [Slot], program: Program) -> Bool {
  every later, slot in slots {
    slot.is_of(program)
      and every earlier in 0..later { slots[earlier].is_before(slot.variable, slot.node) }
  }
}

// Whether this variable of this node has a slot, or needs none.
spec fn is_covered(slots: [Slot], program: Program, variable: Int, node: Int) -> Bool {
  is_place(program, variable, node)
    and (count_at(program, variable, node) == 1
      or any slot in slots { slot.variable == variable and slot.node == node })
}

spec fn covers(slots: [Slot], program: Program, variables: Int) -> Bool {
  every variable in 0..variables {
    every node in 0..program.network.size() { is_covered(slots, program, variable, node) }
  }
}

spec fn combinations(slots: [Slot]) -> Int {
  last = slots.last() else return 1
  combinations(slots[..slots.size - 1]) * last.size
}

spec fn Space.values_in(self, state: State) -> [Int] {
  @slots.map(slot => state.value(slot.variable, slot.node))
}

spec fn Space.values_after(self, now: Snapshot, turn: Turn) -> [Int] {
  @slots.map(slot => now.next_value(turn, slot.variable, slot.node))
}

spec fn Space.allows(self, values: [Int]) -> Bool {
  values.size == @slots.size and every at, slot in @slots { slot.allows(@program, values[at]) }
}

// The number that's made by the first `count` slots, when the slots hold these values.
spec fn Space.leading(self, values: [Int], count: Int) -> Int {
  require 0 <= count <= @slots.size, values.size == @slots.size

  if count == 0 { return 0 }
  slot = @slots[count - 1]
  @leading(values, count - 1) * slot.size + slot.digit(@program, values[count - 1])
}

proof fn leading_apart(space: Space, a: [Int], b: [Int], count: Int) {
  require space.allows(a), space.allows(b), 0 <= count <= space.slots.size
  decreases count
  claim 0 <= space.leading(a, count) < combinations(space.slots[..count])
  claim (space.leading(a, count) == space.leading(b, count)) == (a[..count] == b[..count])

  if count > 0 {
    leading_apart(space, a, b, count - 1)
    slot = space.slots[count - 1]
    neighbors = space.program.network.neighbors(slot.node)
    domain = space.program.variables[slot.variable].domain
    ranks_apart(domain, b[count - 1], a[count - 1], neighbors)
  }
}

// A variable with no slot has the same value in every state.
proof fn one_value(space: Space, variable: Int, node: Int, a: Int, b: Int) {
  require is_place(space.program, variable, node)
  require space.program.variables[variable].domain.has(
    a,
    space.program.network.neighbors(Node(node)),
  )
  require space.program.variables[variable].domain.has(
    b,
    space.program.network.neighbors(Node(node)),
  )
  claim a == b or any slot in space.slots { slot.variable == variable and slot.node == node }
}

proof fn slots_decide(space: Space, a: State, b: State) {
  require space.program.allows(a), space.program.allows(b), space.values_in(a) == space.values_in(b)
  claim a == b
}

proof fn turn_decides(space: Space, now: Snapshot, turn: Turn, next: State) {
  require now.is_of(space.program), space.program.allows(next)
  claim (space.leading(space.values_after(now, turn), space.slots.size) == space.number_of(next))
    == now.leads_to(next, turn)

  leading_apart(space, space.values_after(now, turn), space.values_in(next), space.slots.size)
  if space.values_after(now, turn) == space.values_in(next) {
    prove every variable, column in next.columns {
      every node, value in column { value == now.next_value(turn, variable, node) }
    } by {
      one_value(space, variable, node, value, now.next_value(turn, variable, node))
    }
  } else {
    prove not now.leads_to(next, turn)
  }
}
