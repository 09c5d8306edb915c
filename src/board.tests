import ./fixtures { grid }

test "a shared corner is enough under the corners rule" {
  board = grid(3, 3, :corners)
  expect board.neighbors[4] == [0, 1, 2, 3, 5, 6, 7, 8]
  expect board.neighbors[0] == [1, 3, 4]
}

test "it takes a shared side under the sides rule" {
  board = grid(3, 3, :sides)
  expect board.neighbors[4] == [1, 3, 5, 7]
  expect board.neighbors[0] == [1, 3]
}

test "a cell isn't its own neighbor" { expect grid(1, 1, each(Touch.all)).neighbors[0].is_empty() }
