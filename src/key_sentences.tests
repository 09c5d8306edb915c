import ./fixtures { clues_of, grid, grid_puzzle, third_ahead, two_ahead }

fn explanations(columns: Int, rows: Int, clues: Clues) -> List<Text> {
  puzzle = grid_puzzle(columns, rows, clues)
  List.filled_by(puzzle.key.reasons.size, at => explain(puzzle, at + 1))
}

test "each kind of step is put in words" {
  expect explanations(3, 2, clues_of("121 ..."))
    == ["B needs 1 more than A.", "C has all its truffles.", "A needs all its open cells."]
  expect explanations(3, 2, clues_of("111 ..."))[0] == "A needs 0 more than B."
  expect explanations(5, 1, clues_of(".1.1.", total: 2))
    == ["The total leaves 2 for these 3 cells."]
}

test "a triple is put in words, either way round" {
  ((clues, key), sentence) = each(
    (third_ahead(), "A needs 0 more than B and C."),
    (two_ahead(), "B and C need 3 more than A."),
  )

  expect explain(audit.approve(grid(4, 3), clues, key), 1) == sentence
}

test "the counts' names skip I and O, and go on after Z" {
  expect [0, 7, 8, 23, 24, 25, 47, 48].map(letters) == ["A", "H", "J", "Z", "AA", "AB", "AZ", "BA"]
}
