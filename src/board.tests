import ./fixtures { grid }

test "cells that share a side or a corner are neighbors" {
  board = grid(3, 3)
  expect board.neighbors[4] == [0, 1, 2, 3, 5, 6, 7, 8]
  expect board.neighbors[0] == [1, 3, 4]
}

test "a cell isn't its own neighbor" { expect grid(1, 1).neighbors[0].is_empty() }
