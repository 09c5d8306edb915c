// The part of the audit that checks the key's numbering, and that the clues are true of its answer.
import ../board { Board }
import ../puzzles { Clues, Key }
import ../rules/answers { obeys_counts, obeys_total, truffles_around }
import ../rules/sound_keys { numbers_every_cell }

// Each cell has either a count or a step, and each step has a cell.
pub fn is_numbered_in_order(board: Board, clues: Clues, key: Key) -> Bool {
  claim if result { numbers_every_cell(board, clues, key) }
  claim if result {
    every step in 1..key.reasons.size + 1 { key.steps.has(step) }
  }

  size = board.size()
  if clues.counts.size != size or key.truffles.size != size or key.steps.size != size {
    return false
  }

  for cell, step in key.steps {
    if step < 0 or step > key.reasons.size { return false }
    if (step == 0) != (clues.counts[cell] is not none) { return false }
  }

  for step in 1..key.reasons.size + 1 {
    if not key.steps.has(step) { return false }
  }

  true
}

fn count_around(board: Board, truffles: [Bool], cell: Int) -> Int {
  claim result == truffles_around(board, truffles, cell, truffles.size)

  var count = 0
  for near in 0..truffles.size {
    if truffles[near] and board.are_neighbors(cell, near) { count += 1 }
  }

  count
}

pub fn has_right_counts(board: Board, clues: Clues, truffles: [Bool]) -> Bool {
  claim result == obeys_counts(board, clues, truffles)

  if truffles.size != board.size() { return false }
  for cell, count in clues.counts {
    if count is some(shown) and (truffles[cell] or count_around(board, truffles, cell) != shown) {
      return false
    }
  }

  true
}

pub fn has_right_total(clues: Clues, truffles: [Bool]) -> Bool {
  claim result == obeys_total(clues, truffles)

  total = clues.total else return true
  truffles.count(is_truffle => is_truffle) == total
}
