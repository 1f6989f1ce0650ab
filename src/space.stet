// Numbers every state that the declarations allow, from 0, in the order of their `state:` lines.
import ./moves { Snapshot, Turn }
import ./network { Node }
import ./program { Program }
import ./state { State }

pub const max_states = 10_000_000

pub data TooManyStates {}

// A variable of one node, and how many values it can hold. Each is a digit of a state's number.
data Slot { variable: Size, node: Node, size: Int }

pub type Space {
  pub readonly program: read Program,
  pub readonly size: Size,
  first: State,
  // A variable that can hold only one value has no slot, so there are few on any network.
  slots: List<Slot>,
}

pub fn Space.new(program: Program) -> Space {
  var size = 1, columns = List<List<Int>>(), slots = List<Slot>()
  for at, variable in program.variables {
    var column = List<Int>()
    for node in 0..program.network.size() {
      neighbors = program.network.neighbors(node)
      values = variable.domain.size(neighbors)
      if values > max_states / size { fail TooManyStates {} }
      size *= values
      if values > 1 { slots.push(Slot { variable: at, node, size: values }) }
      column.push(variable.domain.value_at(0, neighbors))
    }

    columns.push(column)
  }

  Space { program, size, first: State { columns }, slots }
}

pub fn Space.state(self, number: Size) -> State {
  require number < @size

  var state = copy @first, rest = number
  for slot in reverse @slots {
    state.columns[slot.variable][slot.node] = slot.value_at(@program, rest % slot.size)
    rest /= slot.size
  }

  state
}

// The number of the state that the turn leads to.
pub fn Space.number_after(self, now: Snapshot, turn: Turn) -> Size {
  var number = 0
  for slot in @slots {
    value = now.value_after(turn, slot.variable, slot.node)
    number = number * slot.size + slot.position(@program, value)
  }

  number
}

fn Slot.value_at(self, program: Program, position: Int) -> Int {
  program.variables[@variable].domain.value_at(position, program.network.neighbors(@node))
}

fn Slot.position(self, program: Program, value: Int) -> Int {
  program.variables[@variable].domain.position(value, program.network.neighbors(@node))
}
