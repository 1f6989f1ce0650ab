// Numbers every state that the declarations allow, from 0, in the order of their `state:` lines.
part proofs/space

import ./network { Node }
import ./program { Program }
import ./snapshot { Snapshot, Turn }
import ./state { State, ranks_apart }

pub const max_states = 10_000_000

pub data TooManyStates {}

// A variable of one node, and how many values it can hold. Each is a digit of a state's number.
data Slot { variable: Size, node: Node, size: Int }

pub type Space {
  pub readonly program: read Program,
  pub readonly size: Size,
  first: State,
  // A variable that can hold only one value has no slot, so there are few on any network.
  slots: List<Slot>,
}
  claim @program.allows(@first), are_slots_of(@slots, @program), @size == combinations(@slots)
  claim covers(@slots, @program, @program.variables.size), 1 <= @size <= max_states

pub fn Space.new(program: Program) -> Space {
  claim if succeeds { identical(result.program, program) }

  var size = 1, columns = List<List<Int>>(), slots = List<Slot>()
  for at, variable in program.variables {
    invariant every slot in slots { slot.variable < at }

    var column = List<Int>()
    for node in 0..program.network.size() {
      invariant 1 <= size <= max_states, size == combinations(slots)
      invariant are_slots_of(slots, program), covers(slots, program, at)
      invariant every slot in slots { slot.is_before(at, node) }

      neighbors = program.network.neighbors(node)
      values = variable.domain.size(neighbors)
      if values < 1 { panic("the reader refuses a declaration with no values") }
      if values > max_states / size { fail TooManyStates {} }
      size *= values
      if values > 1 { slots.push(Slot { variable: at, node, size: values }) }
      column.push(variable.domain.value_at(0, neighbors))
    }

    columns.push(column)
  }

  Space { program, size, first: State { columns }, slots }
}

pub spec fn Space.number_of(self, state: State) -> Int { @leading(@values_in(state), @slots.size) }

// Each allowed state has a number, and no other has the same one.
pub proof fn numbers_apart(space: Space, a: State, b: State) {
  require space.program.allows(a), space.program.allows(b)
  claim 0 <= space.number_of(a) < space.size
  claim (space.number_of(a) == space.number_of(b)) == (a == b)

  leading_apart(space, space.values_in(a), space.values_in(b), space.slots.size)
  if space.values_in(a) == space.values_in(b) { slots_decide(space, a, b) }
}

pub fn Space.state(self, number: Size) -> State {
  require number < @size
  claim @program.allows(result), @number_of(result) == number

  @with_leading(number, @slots.size)
}

// A state whose first `count` digits make this number.
fn Space.with_leading(self, number: Size, count: Size) -> State {
  proved require count <= @slots.size, number < combinations(@slots[..count])
  claim @program.allows(result), @leading(@values_in(result), count) == number

  if count == 0 { return copy @first }

  slot = @slots[count - 1]
  var state = @with_leading(number / slot.size, count - 1)
  spec before = state
  state.columns[slot.variable][slot.node] = slot.value_at(@program, number % slot.size)
  prove @program.allows(state)
  proof leading_apart(self, @values_in(before), @values_in(state), count - 1)
  state
}

// The number of the state that the turn leads to.
pub fn Space.number_after(self, now: Snapshot, turn: Turn) -> Size {
  proved require now.is_of(@program)
  claim result < @size
  claim every next: State {
    if @program.allows(next) { (result == @number_of(next)) == now.leads_to(next, turn) }
  } by {
    if @program.allows(next) { turn_decides(self, now, turn, next) }
  }

  var number = 0
  for at, slot in @slots {
    invariant number == @leading(@values_after(now, turn), at)

    value = now.value_after(turn, slot.variable, slot.node)
    number = number * slot.size + slot.position(@program, value)
  }

  proof leading_apart(self, @values_after(now, turn), @values_after(now, turn), @slots.size)
  number
}

fn Slot.value_at(self, program: Program, position: Int) -> Int {
  proved require @is_of(program), 0 <= position < @size
  claim @allows(program, result), @digit(program, result) == position

  program.variables[@variable].domain.value_at(position, program.network.neighbors(@node))
}

fn Slot.position(self, program: Program, value: Int) -> Int {
  claim result == @digit(program, value)

  program.variables[@variable].domain.position(value, program.network.neighbors(@node))
}
