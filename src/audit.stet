// The last check of a puzzle before it's printed. It shares no reasoning with the solver.
import ./board { Board }
import ./puzzles { Clues, Key, Reason, max_last_cells }
import ./rules { is_answer, obeys_count, obeys_counts, obeys_total, truffles_around }

// A puzzle that has passed the audit, which is the only way to make one.
pub type Puzzle { pub readonly board: Board, pub readonly clues: Clues, pub readonly key: Key }
  // Every count is exact, no numbered cell holds a truffle, and any total is right.
  claim is_answer(@board, @clues, @key.truffles)
  // The total is given only if the counts alone would allow another answer.
  claim if @clues.total is not none { is_ambiguous_without_total(@board, @clues, @key) }

spec fn is_ambiguous_without_total(board: Board, clues: Clues, key: Key) -> Bool {
  any other: List<Bool> { other != key.truffles and obeys_counts(board, clues, other) }
}

pub type Flaw = misnumbered | wrong_count | wrong_total | unjustified_step | needless_total

pub fn approve(take board: Board, take clues: Clues, take key: Key) -> Puzzle {
  if not is_numbered_in_order(board, clues, key) { fail Flaw.misnumbered }
  if not has_right_counts(board, clues, key.truffles) { fail Flaw.wrong_count }
  if not has_right_total(clues, key.truffles) { fail Flaw.wrong_total }
  for step in 1..key.reasons.size + 1 {
    if not is_justified(board, clues, key, step) { fail Flaw.unjustified_step }
  }

  if clues.total is not none and not has_other_answer_without_total(board, clues, key) {
    fail Flaw.needless_total
  }

  Puzzle { board, clues, key }
}

// Each cell has either a count or a step, and each step has a cell.
fn is_numbered_in_order(board: Board, clues: Clues, key: Key) -> Bool {
  size = board.size()
  if clues.counts.size != size or key.truffles.size != size or key.steps.size != size {
    return false
  }

  for cell, step in key.steps {
    if step < 0 or step > key.reasons.size { return false }
    if (step == 0) != (clues.counts[cell] is not none) { return false }
  }

  for step in 1..key.reasons.size + 1 {
    if not key.steps.has(step) { return false }
  }

  true
}

fn count_around(board: Board, truffles: [Bool], cell: Int) -> Int {
  claim result == truffles_around(board, truffles, cell, truffles.size)

  var count = 0
  for near in 0..truffles.size {
    invariant count == truffles_around(board, truffles, cell, near)

    if truffles[near] and board.are_neighbors(cell, near) { count += 1 }
  }

  count
}

fn has_right_counts(board: Board, clues: Clues, truffles: [Bool]) -> Bool {
  claim result == obeys_counts(board, clues, truffles)

  if truffles.size != board.size() { return false }
  for cell, count in clues.counts {
    invariant every earlier in 0..cell { obeys_count(board, clues, truffles, earlier) }

    if count is some(shown) and (truffles[cell] or count_around(board, truffles, cell) != shown) {
      return false
    }
  }

  true
}

fn has_right_total(clues: Clues, truffles: [Bool]) -> Bool {
  claim result == obeys_total(clues, truffles)

  total = clues.total else return true
  truffles.count(is_truffle => is_truffle) == total
}

fn is_justified(board: Board, clues: Clues, key: Key, step: Int) -> Bool {
  match key.reasons[step - 1] {
    :satisfied(cell) => is_numbered(clues, cell) and is_forced(board, key, step, none, cell)
    :crowded(cell) => is_numbered(clues, cell) and is_forced(board, key, step, cell, none)
    :comparison(more, fewer) => is_numbered(clues, more)
      and is_numbered(clues, fewer)
      and is_forced(board, key, step, more, fewer)
    :total => step == key.reasons.size and is_settled_by_total(board, clues, key)
  }
}

fn is_numbered(clues: Clues, cell: Int) -> Bool {
  0 <= cell < clues.counts.size and clues.counts[cell] is not none
}

// Whether the key puts the count of `more` as far ahead of that of `fewer` as the earlier steps
// allow, and this step's cells all bear on that lead. Changing any of them would then shrink it,
// and no other change could make that up. A step that uses one count leaves the other out.
fn is_forced(board: Board, key: Key, step: Int, more: Int?, fewer: Int?) -> Bool {
  for cell in 0..board.size() {
    if key.steps[cell] < step { continue }
    (adds, subtracts) = (is_counted_by(board, more, cell), is_counted_by(board, fewer, cell))
    if adds == subtracts {
      if key.steps[cell] == step { return false }
    } else if key.truffles[cell] != adds {
      return false
    }
  }

  true
}

fn is_counted_by(board: Board, numbered: Int?, cell: Int) -> Bool {
  numbered is some(center) and board.are_neighbors(center, cell)
}

fn is_settled_by_total(board: Board, clues: Clues, key: Key) -> Bool {
  layouts = endings(key) else return false
  for layout in layouts {
    fits = has_right_total(clues, layout) and has_right_counts(board, clues, layout)
    if fits and layout != key.truffles { return false }
  }

  clues.total is not none
}

fn has_other_answer_without_total(board: Board, clues: Clues, key: Key) -> Bool {
  claim if result { is_ambiguous_without_total(board, clues, key) }

  layouts = endings(key) else return false
  for layout in layouts {
    if layout != key.truffles and has_right_counts(board, clues, layout) { return true }
  }

  false
}

// Returns the key's answer with its last step's cells filled in every possible way, or none if
// there are too many of them.
fn endings(key: Key) -> List<List<Bool>>? {
  last_cells = key.cells_of(key.reasons.size)
  if last_cells.size > max_last_cells { return none }
  variations(key.truffles, last_cells)
}

fn variations(layout: [Bool], cells: [Int]) -> List<List<Bool>> {
  cell = cells.first() else return [copy layout]
  var flipped = copy layout
  flipped[cell] = not layout[cell]
  variations(layout, cells[1..]) + variations(flipped, cells[1..])
}
