import ./board { Cell, Point }
import ./fixtures { Spot, clues_for, clues_of, grid, third_ahead, truffles_of, two_ahead }
import ./puzzles { Reason, Triple }
import ./solver { solve }

// The key to the counts 1 2 1 above three blank cells.
fn comparison_key() -> Key {
  Key {
    truffles: truffles_of("... *.*"),
    steps: [0, 0, 0, 3, 2, 1],
    reasons: [:comparison(more: 1, fewer: 0), :satisfied(2), :crowded(0)],
  }
}

fn approve_comparison(key: Key, total: Int? = none) -> Puzzle {
  approve(grid(3, 2), clues_of("121 ...", total), key)
}

// The key to ".1.1." with a total of 1.
fn total_key() -> Key {
  Key { truffles: truffles_of("..*.."), steps: [1, 0, 1, 0, 1], reasons: [:total] }
}

// A row with no counts, whose total is 0.
fn approve_empty_row(size: Int) -> Puzzle {
  key = Key { truffles: List.filled(size, false), steps: List.filled(size, 1), reasons: [:total] }
  approve(grid(size, 1), clues_of(".".repeat(size), total: 0), key)
}

test "sound puzzles pass" {
  expect approve_comparison(comparison_key()).key == comparison_key()
  expect approve(grid(5, 1), clues_of(".1.1.", total: 1), total_key()).key == total_key()
}

test "a wrong count, or a truffle under a count, is refused" {
  expect approve(grid(3, 2), clues_of("122 ..."), comparison_key()) fails :wrong_count
  expect approve(grid(3, 2), clues_of("010 ..."), comparison_key()) fails :wrong_count

  buried_count = Key { truffles: truffles_of("**"), steps: [0, 1], reasons: [:crowded(0)] }
  expect approve(grid(2, 1), clues_of("1."), buried_count) fails :wrong_count
}

test "a key that skips a cell or a number is refused" {
  steps: List<Int> =
    each([0, 0, 0, 0, 2, 1], [0, 0, 0, 3, 3, 1], [0, 0, 0, 4, 2, 1], [1, 0, 0, 3, 2, 1])
  expect approve_comparison(Key { ..comparison_key(), steps }) fails :misnumbered
}

test "a step that comes too early is refused" {
  reasons: List<Reason> = [:satisfied(2), :comparison(more: 1, fewer: 0), :crowded(0)]
  key = Key { ..comparison_key(), steps: [0, 0, 0, 3, 1, 2], reasons }
  expect approve_comparison(key) fails :unjustified_step
}

test "a step with the wrong reason is refused" {
  var key = comparison_key()
  key.reasons[0] = each(Reason.comparison(more: 0, fewer: 1), :crowded(1), :crowded(4), :total)
  expect approve_comparison(key) fails :unjustified_step
}

test "a satisfied count that's called crowded is refused, and so is the reverse" {
  var key = comparison_key()
  (at, opposite) = each((1, Reason.crowded(2)), (2, Reason.satisfied(0)))
  key.reasons[at] = opposite
  expect approve_comparison(key) fails :unjustified_step
}

test "a step that leaves out a cell that its reason decides is refused" {
  key = Key { truffles: truffles_of("*.*"), steps: [1, 0, 2], reasons: [:crowded(1), :crowded(1)] }
  expect approve(grid(3, 1), clues_of(".2."), key) fails :unjustified_step
}

test "a step that takes in a cell that its reason doesn't reach is refused" {
  key = Key { truffles: truffles_of(".*."), steps: [0, 1, 1], reasons: [:crowded(0)] }
  expect approve(grid(3, 1), clues_of("1.."), key) fails :unjustified_step
}

test "a comparison of counts that share no open cell is refused" {
  key = Key {
    truffles: truffles_of(".*.."),
    steps: [0, 1, 1, 0],
    reasons: [:comparison(more: 0, fewer: 3)],
  }

  expect approve(grid(4, 1), clues_of("1..0"), key) fails :needless_comparison
}

test "a comparison is refused while one of its own counts would help" {
  key = Key {
    truffles: truffles_of("*..."),
    steps: [1, 0, 2, 0],
    reasons: [:comparison(more: 1, fewer: 3), :satisfied(3)],
  }

  expect approve(grid(4, 1), clues_of(".1.0"), key) fails :needless_comparison
}

test "a comparison has to wait for a count that would help elsewhere" {
  (board, clues) = (grid(6, 2), clues_of("1211.0 ...1.."))
  key = Key {
    truffles: truffles_of("...... *.*..."),
    steps: [0, 0, 0, 0, 1, 0, 4, 3, 2, 0, 1, 1],
    reasons: [:satisfied(5), :crowded(3), :satisfied(2), :crowded(0)],
  }

  expect approve(board, clues, key) succeeds

  hasty = Key {
    ..key,
    steps: [0, 0, 0, 0, 2, 0, 4, 3, 1, 0, 2, 2],
    reasons: [:comparison(more: 1, fewer: 0), :satisfied(5), :satisfied(2), :crowded(0)],
  }

  expect approve(board, clues, hasty) fails :needless_comparison
}

test "a triple passes either way round, but not with its sides swapped or a wrong count" {
  (clues, key) = each(third_ahead(), two_ahead())
  expect approve(grid(4, 3), clues, key) succeeds

  :triple(triple) = key.reasons[0] else panic("it opens with a triple")
  var wrong = copy key
  wrong.reasons[0] = :triple(
    each(
      Triple { ..triple, is_third_ahead: not triple.is_third_ahead },
      Triple { ..triple, first: triple.third, third: triple.first },
      Triple { ..triple, second: 10 },
      Triple { ..triple, second: 0 },
    )
  )

  expect approve(grid(4, 3), clues, wrong) fails :unjustified_step
}

// In each, the cells are filled as the triple says, and only its formation is wrong.
test "a triple is refused if its two share an open cell, or the third misses one of them" {
  overlapping = Key {
    truffles: truffles_of("... ..."),
    steps: [0, 0, 0, 2, 1, 2],
    reasons: [
      :triple(Triple { first: 0, second: 2, third: 1, is_third_ahead: true }),
      :satisfied(1),
    ],
  }

  expect approve(grid(3, 2), clues_of("000 ..."), overlapping) fails :unjustified_step

  (first, second) = each((0, 5), (5, 0))
  apart = Key {
    truffles: truffles_of("...*.."),
    steps: [0, 2, 0, 1, 1, 0],
    reasons: [:triple(Triple { first, second, third: 2, is_third_ahead: true }), :satisfied(0)],
  }

  expect approve(grid(6, 1), clues_of("0.1..0"), apart) fails :unjustified_step
}

test "a total that's wrong, missing, not enough or not needed is refused" {
  expect approve(grid(5, 1), clues_of(".1.1.", total: 2), total_key()) fails :wrong_total
  expect approve(grid(5, 1), clues_of(".1.1."), total_key()) fails :unjustified_step

  guess = Key { truffles: truffles_of("*.."), steps: [1, 0, 1], reasons: [:total] }
  expect approve(grid(3, 1), clues_of(".1.", total: 1), guess) fails :unjustified_step
  expect approve_comparison(comparison_key(), total: 2) fails :needless_total
}

test "a total's step is refused if the counts would settle one of its cells" {
  key = Key {
    truffles: truffles_of("..*....."),
    steps: [1, 0, 1, 0, 1, 1, 0, 1],
    reasons: [:total],
  }

  expect approve(grid(8, 1), clues_of(".1.1..0.", total: 1), key) fails :needless_total
}

test "the total may decide six cells, but not seven" {
  expect approve_empty_row(6) succeeds
  expect approve_empty_row(7) fails :unjustified_step
}

test "it accepts every key that the solver finds" (spots: [Spot; 12]) {
  board = grid(4, 3)
  counts_alone = clues_for(board, spots)
  with_total = Clues { ..counts_alone, total: spots.count(spot => spot is :truffle) }
  clues = if solve(board, counts_alone) is none { with_total } else { counts_alone }
  if solve(board, clues) is some(key) { expect approve(board, clues, key).key == key }
}

// Sets small puzzles side by side, far enough apart that no cell of one touches another.
fn side_by_side(parts: [Part]) -> (Board, Clues) {
  var cells = List<Cell>(), counts = List<Int?>()
  for at, part in parts {
    rows = part.picture.words().list()
    for cell in grid(rows[0].size, rows.size).cells {
      cells.push(Cell {
        ..cell,
        corners: cell.corners.map(corner => Point { ..corner, x: corner.x + 10 * at }),
      })
    }

    counts += clues_of(part.picture).counts
  }

  (Board(cells), Clues { counts })
}

// Each takes one step of its own kind, and then only singles. `either` can open with a crossing
// comparison, or with a nested one.
table Part | picture: Str {
  nested   | "121 ..."
  crossing | "..... .313."
  triple   | ".2.. ...3 2.2."
  either   | "...... .32121"
}

// Solves the parts with the kinds of step that `known` has, and audits the key at `grade`.
fn passes_as(grade: Grade, parts: [Part], known: Grade? = :fiendish) -> Bool {
  (board, clues) = side_by_side(parts)
  key = solve(board, clues, known) else panic("it's solved")
  _ = approve(board, clues, key, grade) catch :wrong_grade { return false }
  true
}

test "a puzzle passes at its own grade, and at no other" {
  (parts, grade): (List<Part>, Grade) = each(
    ([:nested, :nested, :nested, :nested, :nested], :gentle),
    ([:nested, :nested, :nested, :crossing, :crossing, :crossing], :tricky),
    ([:crossing, :crossing, :crossing, :triple, :triple, :triple], :fiendish),
  )

  expect Grade.all.filter(claimed => passes_as(claimed, parts)) == [grade]
}

test "two hard steps aren't enough, even with a third when six cells are open" {
  expect not passes_as(:fiendish, [:crossing, :triple, :triple])
  expect not passes_as(:gentle, [:nested, :nested, :nested, :nested])
}

test "a key that passes over an easier kind of step has no grade" {
  parts: List<Part> =
    each([:crossing, :crossing, :crossing, :nested], [:either, :crossing, :crossing, :crossing])
  expect passes_as(:tricky, parts)
  expect not passes_as(:tricky, parts, known: none)
}

// Joins the parts' own keys, so that each part is finished before the next is begun.
fn key_in_turn(parts: [Part]) -> Key {
  var whole = Key { truffles: [], steps: [], reasons: [] }
  for part in parts {
    (board, clues) = side_by_side([part])
    key = solve(board, clues, :fiendish) else panic("it's solved")
    (skipped, done) = (whole.steps.size, whole.reasons.size)
    whole.truffles += key.truffles
    whole.steps += key.steps.map(step => if step == 0 { 0 } else { done + step })
    whole.reasons += key.reasons.map(reason => match reason {
      :satisfied(count) => Reason.satisfied(skipped + count)
      :crowded(count) => Reason.crowded(skipped + count)
      :comparison(more, fewer) => Reason.comparison(skipped + more, skipped + fewer)
      :triple(triple) => Reason.triple(Triple {
        ..triple,
        first: skipped + triple.first,
        second: skipped + triple.second,
        third: skipped + triple.third,
      })
      :total => Reason.total
    })
  }

  whole
}

test "a triple has to wait for any comparison that would help elsewhere" {
  easier = each(Part.nested, Part.crossing)
  patient: List<Part> = [easier, :triple, :triple, :triple]
  (board, clues) = side_by_side(patient)
  expect approve(board, clues, key_in_turn(patient), :fiendish) succeeds

  hasty: List<Part> = [:triple, easier, :triple, :triple]
  (other_board, other_clues) = side_by_side(hasty)
  expect approve(other_board, other_clues, key_in_turn(hasty), :fiendish) fails :wrong_grade
}
