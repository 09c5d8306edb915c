// What it takes to be a puzzle's answer. Only claims use these.
//
// A *layout* says of each cell whether it holds a truffle.
import ../board { Board }
import ../puzzles { Clues, Key }

pub spec fn shows_count(clues: Clues, cell: Int) -> Bool {
  0 <= cell < clues.counts.size and clues.counts[cell] is not none
}

pub spec fn has_truffle(layout: [Bool], cell: Int) -> Bool {
  0 <= cell < layout.size and layout[cell]
}

// Counts a cell's neighboring truffles, among the board's first `limit` cells.
pub spec fn truffles_around(board: Board, layout: [Bool], cell: Int, limit: Int) -> Int {
  if limit <= 0 { return 0 }
  is_counted = has_truffle(layout, limit - 1) and board.are_neighbors(cell, limit - 1)
  truffles_around(board, layout, cell, limit - 1) + Int(is_counted)
}

// If the cell shows a count, then it holds no truffle and the count is exact.
pub spec fn obeys_count(board: Board, clues: Clues, layout: [Bool], cell: Int) -> Bool {
  if 0 <= cell < clues.counts.size and clues.counts[cell] is some(shown) {
    not has_truffle(layout, cell) and truffles_around(board, layout, cell, layout.size) == shown
  } else {
    true
  }
}

pub spec fn obeys_counts(board: Board, clues: Clues, layout: [Bool]) -> Bool {
  layout.size == board.cells.size
    and every cell in 0..clues.counts.size { obeys_count(board, clues, layout, cell) }
}

pub spec fn obeys_total(clues: Clues, layout: [Bool]) -> Bool {
  if clues.total is some(total) { layout.count(is_truffle => is_truffle) == total } else { true }
}

pub spec fn is_answer(board: Board, clues: Clues, layout: [Bool]) -> Bool {
  obeys_counts(board, clues, layout) and obeys_total(clues, layout)
}

pub spec fn has_one_answer(board: Board, clues: Clues, key: Key) -> Bool {
  every layout: List<Bool> {
    if is_answer(board, clues, layout) { layout == key.truffles }
  }
}
