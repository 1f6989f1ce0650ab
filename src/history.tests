import ./samples { state_of, token_ring }

test "each node that fires counts as a move" {
  ring = token_ring(4, 5)
  var history = History(ring, state_of([0, 1, 2, 2]))
  history = history.advanced(ring, :everyone)
  expect history.now.state == state_of([0, 0, 1, 2])
  history = history.advanced(ring, :one(3))
  history = history.advanced(ring, :everyone)
  expect history.moves == [0, 2, 3, 4] and history.health == [false, false, true, true]
  expect history.step() == 3 and history.start == state_of([0, 1, 2, 2])
}

test "recovery is the start of the last healthy stretch" {
  expect recovery([true, true]) == 0
  expect recovery([false, true, false, true, true]) == 3
  expect recovery([true, false]) is none
}

test "a relapse is a change from healthy to unhealthy" {
  expect relapses([false, false, true]) == []
  expect relapses([true, false, false, true, false]) == [1, 4]
}

test "a replay refuses a turn in which no node can move" {
  ring = token_ring(3, 4)
  expect replay(ring, state_of([0, 0, 0]), [:one(0), :one(1)]).now.state == state_of([1, 1, 0])
  expect replay(ring, state_of([0, 0, 0]), [:one(0), :one(2)]) fails CannotMove { step: 1 }
}

test "any earlier state can be worked out again" {
  ring = token_ring(5, 7)
  var history = History(ring, state_of([0, 3, 1, 4, 2])), states: List<State> = [history.start]
  for step in 0..60 {
    history = history.advanced(
      ring,
      if step % 3 == 0 { :everyone } else { :one(history.now.movers(:everyone)[0]) },
    )
    states.push(history.now.state)
    expect List.filled_by(states.size, earlier => history.state_at(ring, earlier)) == states
  }
}
