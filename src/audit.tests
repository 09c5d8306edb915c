import ./fixtures { Spot, clues_for, clues_of, grid, third_ahead, truffles_of, two_ahead }
import ./puzzles { Triple }
import ./solver { solve }

// The key to the counts 1 2 1 above three blank cells.
fn comparison_key() -> Key {
  Key {
    truffles: truffles_of("... *.*"),
    steps: [0, 0, 0, 3, 2, 1],
    reasons: [:comparison(more: 1, fewer: 0), :satisfied(2), :crowded(0)],
  }
}

fn approve_comparison(key: Key, total: Int? = none) -> Puzzle {
  approve(grid(3, 2), clues_of("121 ...", total), key)
}

// The key to ".1.1." with a total of 1.
fn total_key() -> Key {
  Key { truffles: truffles_of("..*.."), steps: [1, 0, 1, 0, 1], reasons: [:total] }
}

// A row with no counts, whose total is 0.
fn approve_empty_row(size: Int) -> Puzzle {
  key = Key { truffles: List.filled(size, false), steps: List.filled(size, 1), reasons: [:total] }
  approve(grid(size, 1), clues_of(".".repeat(size), total: 0), key)
}

test "sound puzzles pass" {
  expect approve_comparison(comparison_key()).key == comparison_key()
  expect approve(grid(5, 1), clues_of(".1.1.", total: 1), total_key()).key == total_key()
}

test "a wrong count, or a truffle under a count, is refused" {
  expect approve(grid(3, 2), clues_of("122 ..."), comparison_key()) fails :wrong_count
  expect approve(grid(3, 2), clues_of("010 ..."), comparison_key()) fails :wrong_count

  buried_count = Key { truffles: truffles_of("**"), steps: [0, 1], reasons: [:crowded(0)] }
  expect approve(grid(2, 1), clues_of("1."), buried_count) fails :wrong_count
}

test "a key that skips a cell or a number is refused" {
  steps: List<Int> =
    each([0, 0, 0, 0, 2, 1], [0, 0, 0, 3, 3, 1], [0, 0, 0, 4, 2, 1], [1, 0, 0, 3, 2, 1])
  expect approve_comparison(Key { ..comparison_key(), steps }) fails :misnumbered
}

test "a step that comes too early is refused" {
  reasons: List<Reason> = [:satisfied(2), :comparison(more: 1, fewer: 0), :crowded(0)]
  key = Key { ..comparison_key(), steps: [0, 0, 0, 3, 1, 2], reasons }
  expect approve_comparison(key) fails :unjustified_step
}

test "a step with the wrong reason is refused" {
  var key = comparison_key()
  key.reasons[0] = each(Reason.comparison(more: 0, fewer: 1), :crowded(1), :crowded(4), :total)
  expect approve_comparison(key) fails :unjustified_step
}

test "a satisfied count that's called crowded is refused, and so is the reverse" {
  var key = comparison_key()
  (at, opposite) = each((1, Reason.crowded(2)), (2, Reason.satisfied(0)))
  key.reasons[at] = opposite
  expect approve_comparison(key) fails :unjustified_step
}

test "a step that leaves out a cell that its reason decides is refused" {
  key = Key { truffles: truffles_of("*.*"), steps: [1, 0, 2], reasons: [:crowded(1), :crowded(1)] }
  expect approve(grid(3, 1), clues_of(".2."), key) fails :unjustified_step
}

test "a step that takes in a cell that its reason doesn't reach is refused" {
  key = Key { truffles: truffles_of(".*."), steps: [0, 1, 1], reasons: [:crowded(0)] }
  expect approve(grid(3, 1), clues_of("1.."), key) fails :unjustified_step
}

test "a comparison of counts that share no open cell is refused" {
  key = Key {
    truffles: truffles_of(".*.."),
    steps: [0, 1, 1, 0],
    reasons: [:comparison(more: 0, fewer: 3)],
  }

  expect approve(grid(4, 1), clues_of("1..0"), key) fails :needless_comparison
}

test "a comparison is refused while one of its own counts would help" {
  key = Key {
    truffles: truffles_of("*..."),
    steps: [1, 0, 2, 0],
    reasons: [:comparison(more: 1, fewer: 3), :satisfied(3)],
  }

  expect approve(grid(4, 1), clues_of(".1.0"), key) fails :needless_comparison
}

test "a comparison has to wait for a count that would help elsewhere" {
  (board, clues) = (grid(6, 2), clues_of("1211.0 ...1.."))
  key = Key {
    truffles: truffles_of("...... *.*..."),
    steps: [0, 0, 0, 0, 1, 0, 4, 3, 2, 0, 1, 1],
    reasons: [:satisfied(5), :crowded(3), :satisfied(2), :crowded(0)],
  }

  expect approve(board, clues, key) succeeds

  hasty = Key {
    ..key,
    steps: [0, 0, 0, 0, 2, 0, 4, 3, 1, 0, 2, 2],
    reasons: [:comparison(more: 1, fewer: 0), :satisfied(5), :satisfied(2), :crowded(0)],
  }

  expect approve(board, clues, hasty) fails :needless_comparison
}

test "a triple passes either way round, but not with its sides swapped or a wrong count" {
  (clues, key) = each(third_ahead(), two_ahead())
  expect approve(grid(4, 3), clues, key) succeeds

  :triple(triple) = key.reasons[0] else panic("it opens with a triple")
  var wrong = copy key
  wrong.reasons[0] = :triple(
    each(
      Triple { ..triple, is_third_ahead: not triple.is_third_ahead },
      Triple { ..triple, first: triple.third, third: triple.first },
      Triple { ..triple, second: 10 },
      Triple { ..triple, second: 0 },
    )
  )

  expect approve(grid(4, 3), clues, wrong) fails :unjustified_step
}

// In each, the cells are filled as the triple says, and only its formation is wrong.
test "a triple is refused if its two share an open cell, or the third misses one of them" {
  overlapping = Key {
    truffles: truffles_of("... ..."),
    steps: [0, 0, 0, 2, 1, 2],
    reasons: [
      :triple(Triple { first: 0, second: 2, third: 1, is_third_ahead: true }),
      :satisfied(1),
    ],
  }

  expect approve(grid(3, 2), clues_of("000 ..."), overlapping) fails :unjustified_step

  (first, second) = each((0, 5), (5, 0))
  apart = Key {
    truffles: truffles_of("...*.."),
    steps: [0, 2, 0, 1, 1, 0],
    reasons: [:triple(Triple { first, second, third: 2, is_third_ahead: true }), :satisfied(0)],
  }

  expect approve(grid(6, 1), clues_of("0.1..0"), apart) fails :unjustified_step
}

test "a total that's wrong, missing, not enough or not needed is refused" {
  expect approve(grid(5, 1), clues_of(".1.1.", total: 2), total_key()) fails :wrong_total
  expect approve(grid(5, 1), clues_of(".1.1."), total_key()) fails :unjustified_step

  guess = Key { truffles: truffles_of("*.."), steps: [1, 0, 1], reasons: [:total] }
  expect approve(grid(3, 1), clues_of(".1.", total: 1), guess) fails :unjustified_step
  expect approve_comparison(comparison_key(), total: 2) fails :needless_total
}

test "a total's step is refused if the counts would settle one of its cells" {
  key = Key {
    truffles: truffles_of("..*....."),
    steps: [1, 0, 1, 0, 1, 1, 0, 1],
    reasons: [:total],
  }

  expect approve(grid(8, 1), clues_of(".1.1..0.", total: 1), key) fails :needless_total
}

test "the total may decide six cells, but not seven" {
  expect approve_empty_row(6) succeeds
  expect approve_empty_row(7) fails :unjustified_step
}

test "it accepts every key that the solver finds" (spots: [Spot; 12]) {
  board = grid(4, 3)
  counts_alone = clues_for(board, spots)
  with_total = Clues { ..counts_alone, total: spots.count(spot => spot is :truffle) }
  clues = if solve(board, counts_alone) is none { with_total } else { counts_alone }
  if solve(board, clues) is some(key) { expect approve(board, clues, key).key == key }
}
