fn hiding(names: [Text]) -> View {
  View(["c", "a", "b"].map(name => Variable { name, domain: :truth }), names)
}

test "the variables that aren't hidden keep their declared order" {
  expect hiding([]).shown == [0, 1, 2]
  expect hiding(["a"]).shown == [0, 2]
  expect hiding(["b", "c"]).shown == [1]
}

test "naming a variable again changes nothing" { expect hiding(["a", "a", "a"]).shown == [0, 2] }

test "a name has to be exactly a variable's" {
  name = each("d", "A", "", "a,b", "a ")
  expect hiding(["a", name, "e"]) fails BadView { message: "there's no variable '{name}'" }
}

test "a variable has to be left, but a wrong name is reported first" {
  expect hiding(["a", "b", "c"]) fails BadView { message: "leave at least one variable" }
  expect hiding(["a", "b", "c", "d"]) fails BadView { message: "there's no variable 'd'" }
}
