import ./fixtures {
  Spot, all_answers, clues_for, clues_of, grid, third_ahead, truffles_of, two_ahead,
}

test "one count decides its neighbors" {
  expect solve(grid(4, 1), clues_of("0.1.")) == Key {
    truffles: truffles_of("...*"),
    steps: [0, 1, 0, 2],
    reasons: [:satisfied(0), :crowded(2)],
  }
}

test "overlapping counts decide what neither does alone" {
  key = solve(grid(3, 2), clues_of("121 ...")) else panic("it's solved")
  expect key.truffles == truffles_of("... *.*")
  expect key.steps == [0, 0, 0, 3, 2, 1]
  expect key.reasons == [:comparison(more: 1, fewer: 0), :satisfied(2), :crowded(0)]
}

test "a count that lies inside an equal one empties the rest of it" {
  key = solve(grid(3, 2), clues_of("111 ...")) else panic("it's solved")
  expect key.truffles == truffles_of("... .*.")
  expect key.reasons[0] == :comparison(more: 0, fewer: 1)
}

test "it doesn't guess" { expect solve(grid(2, 2), clues_of("11 ..")) is none }

test "the total settles what the counts leave open" {
  board = grid(5, 1)
  expect solve(board, clues_of(".1.1.")) is none
  expect solve(board, clues_of(".1.1.", total: 1))
    == Key { truffles: truffles_of("..*.."), steps: [1, 0, 1, 0, 1], reasons: [:total] }
  expect solve(board, clues_of(".1.1.", total: 2))?.truffles == truffles_of("*...*")
}

test "a total that leaves a choice doesn't help" {
  expect solve(grid(3, 1), clues_of(".1.", total: 1)) is none
}

test "the total isn't used if the counts are enough" {
  expect solve(grid(2, 1), clues_of("1.", total: 1))?.reasons == [:crowded(0)]
}

test "the total is only for the last few cells" {
  expect solve(grid(6, 1), clues_of("......", total: 0)) is not none
  expect solve(grid(7, 1), clues_of(".......", total: 0)) is none
}

test "whatever it solves has just that answer" (spots: [Spot; 12]) {
  board = grid(4, 3)
  counts_alone = clues_for(board, spots)
  clues = Clues { ..counts_alone, total: spots.count(spot => spot is :truffle) }
  key = solve(board, clues) else return
  expect all_answers(board, clues) == [key.truffles]
  expect key.reasons.has(:total) == (all_answers(board, counts_alone).size > 1)
}

test "only the fiendish grade knows the triple, and it knows it either way round" {
  (clues, key) = each(third_ahead(), two_ahead())
  expect solve(grid(4, 3), clues, :fiendish) == key
  expect solve(grid(4, 3), clues, each(none, Grade.gentle, Grade.tricky)) is none
}

test "the gentle grade knows a nested comparison, but not a crossing one" {
  expect solve(grid(3, 2), clues_of(each("121 ...", "111 ...")), :gentle) is not none
  expect solve(grid(5, 2), clues_of("..... .313."), :gentle) is none
  expect solve(grid(5, 2), clues_of("..... .313."), :tricky) is not none
}

test "with a grade, it passes over a crossing comparison for a nested one further on" {
  (board, clues) = (grid(6, 2), clues_of("...... .32121"))
  expect solve(board, clues)?.reasons.first() == Reason.comparison(more: 8, fewer: 9)
  expect solve(board, clues, each(Grade.all))?.reasons.first()
    == Reason.comparison(more: 10, fewer: 11)
}

test "whatever it solves at a grade has just that answer" (spots: [Spot; 12], grade: Grade) {
  board = grid(4, 3)
  clues = Clues { ..clues_for(board, spots), total: spots.count(spot => spot is :truffle) }
  key = solve(board, clues, grade) else return
  expect all_answers(board, clues) == [key.truffles]
}
