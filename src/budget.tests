import ./network { ring, tree }

test "larger and denser networks are searched less far" {
  expect default_limit(ring(5)) > default_limit(ring(50)) > default_limit(tree(50, 49)) > 0
}

test "a run gets ten full searches, and then five states for each step" {
  var budget = Budget(ring(5), 100), limits = List<Int>()
  for _ in 0..13 {
    budget.add_step()
    limit = budget.next_limit() else panic("each step adds to the budget")
    budget.spend(limit, false)
    limits.push(limit)
  }

  expect limits == List.filled(10, 100) + [55, 5, 5] and budget.next_limit() is none
}
