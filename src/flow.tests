test "branches meet at the rejoining point below them" {
  marks: List<Mark> = [:prose, :choice(1), :prose, :choice(1), :rejoin(1), :prose]
  expect Flow(marks).next == [1, 2, 4, 4, 5, none]
  expect menu(marks, 1) == [1, 3]
}

test "a nested branch takes a rejoining point at its own depth, and then a shallower one" {
  marks: List<Mark> = [:choice(1), :choice(2), :choice(2), :rejoin(2), :choice(1), :rejoin(1)]
  expect Flow(marks).next == [1, 3, 3, 5, 5, none]
  expect menu(marks, 0) == [0, 4] and menu(marks, 1) == [1, 2]
}

test "a rejoining point inside another choice's branch is skipped" {
  marks: List<Mark> = [:choice(1), :choice(2), :choice(1), :choice(2), :rejoin(2), :rejoin(1)]
  expect Flow(marks).next == [1, 5, 3, 4, 5, none]
  expect menu(marks, 1) == [1]
}

test "a branch doesn't rejoin in the next passage" {
  marks: List<Mark> = [:choice(1), :choice(1), :heading, :rejoin(1)]
  expect Flow(marks).next == [none, none, 3, none]
}

test "a rejoining point separates two menus" {
  expect menu([:choice(1), :rejoin(1), :choice(1)], 0) == [0]
}
