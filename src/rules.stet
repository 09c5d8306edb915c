// The rules of the puzzle, as a reader understands them. Only claims use these.
//
// A *layout* says of each cell whether it holds a truffle.
import ./board { Board }
import ./puzzles { Clues, Key, Reason }

pub spec fn has_truffle(layout: [Bool], cell: Int) -> Bool {
  0 <= cell < layout.size and layout[cell]
}

// Counts a cell's neighboring truffles, among the board's first `limit` cells.
pub spec fn truffles_around(board: Board, layout: [Bool], cell: Int, limit: Int) -> Int {
  if limit <= 0 { return 0 }
  is_counted = has_truffle(layout, limit - 1) and board.are_neighbors(cell, limit - 1)
  truffles_around(board, layout, cell, limit - 1) + Int(is_counted)
}

// If the cell shows a count, then it holds no truffle and the count is exact.
pub spec fn obeys_count(board: Board, clues: Clues, layout: [Bool], cell: Int) -> Bool {
  if 0 <= cell < clues.counts.size and clues.counts[cell] is some(shown) {
    not has_truffle(layout, cell) and truffles_around(board, layout, cell, layout.size) == shown
  } else {
    true
  }
}

pub spec fn obeys_counts(board: Board, clues: Clues, layout: [Bool]) -> Bool {
  layout.size == board.cells.size
    and every cell in 0..clues.counts.size { obeys_count(board, clues, layout, cell) }
}

pub spec fn obeys_total(clues: Clues, layout: [Bool]) -> Bool {
  if clues.total is some(total) { layout.count(is_truffle => is_truffle) == total } else { true }
}

pub spec fn is_answer(board: Board, clues: Clues, layout: [Bool]) -> Bool {
  obeys_counts(board, clues, layout) and obeys_total(clues, layout)
}

// The key gives a step to every cell but those that show a count.
pub spec fn numbers_every_cell(board: Board, clues: Clues, key: Key) -> Bool {
  clues.counts.size == board.cells.size
    and key.truffles.size == board.cells.size
    and key.steps.size == board.cells.size
    and every cell in 0..key.steps.size {
      0 <= key.steps[cell] <= key.reasons.size
        and (key.steps[cell] == 0) == (clues.counts[cell] is not none)
    }
}

// The layout agrees with the key on every cell that's decided before this step.
pub spec fn agrees_before(key: Key, layout: [Bool], step: Int) -> Bool {
  layout.size == key.truffles.size and every cell in 0..key.steps.size {
    if key.steps[cell] < step { has_truffle(layout, cell) == has_truffle(key.truffles, cell) }
  }
}

// The layout obeys the clues that the reason names. The total's step may use every count too.
pub spec fn obeys_reason(board: Board, clues: Clues, layout: [Bool], reason: Reason) -> Bool {
  match reason {
    :satisfied(cell) | :crowded(cell) => obeys_count(board, clues, layout, cell)
    :comparison(more, fewer) =>
      obeys_count(board, clues, layout, more) and obeys_count(board, clues, layout, fewer)
    :total => is_answer(board, clues, layout)
  }
}

// Given the earlier steps, the step's reason leaves only one way to fill its cells.
pub spec fn needs_no_guess(board: Board, clues: Clues, key: Key, step: Int) -> Bool {
  1 <= step <= key.reasons.size and every layout: List<Bool> {
    if agrees_before(key, layout, step)
        and obeys_reason(board, clues, layout, key.reasons[step - 1]) {
      agrees_before(key, layout, step + 1)
    }
  }
}
