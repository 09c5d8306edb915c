// The part of the audit that checks that a step deserves to be called a comparison.
import ../board { Board }
import ../puzzles { Clues, Key, Triple }
import ../rules/answers { is_answer, obeys_count, shows_count, truffles_around }
import ../rules/reading { is_in_formation, is_open, move_for, progress_before, share_open_cell }
import ../rules/sound_keys {
  has_true_reason, is_real_if_comparison, leaves_in_doubt, no_count_helps, numbers_every_cell,
}

// Whether the step compares counts that don't overlap, or does so while a single count would help.
pub fn is_needless_comparison(board: Board, clues: Clues, key: Key, step: Int) -> Bool {
  proved require numbers_every_cell(board, clues, key) and is_answer(board, clues, key.truffles)
  proved require 1 <= step <= key.reasons.size and has_true_reason(board, clues, key, step)
  claim if not result { is_real_if_comparison(board, clues, key, step) }

  :comparison(more, fewer) = key.reasons[step - 1] else return false
  more == fewer
    or not overlap(board, key, step, more, fewer)
    or any_count_helps(board, clues, key, step)
}

pub fn has_formation(board: Board, key: Key, step: Int, triple: Triple) -> Bool {
  proved require key.steps.size == board.cells.size
  claim result
    == (move_for(:triple(triple)) is some(move)
      and is_in_formation(board, progress_before(key, step), move))

  not overlap(board, key, step, triple.first, triple.second)
    and overlap(board, key, step, triple.third, triple.first)
    and overlap(board, key, step, triple.third, triple.second)
}

fn overlap(board: Board, key: Key, step: Int, one: Int, other: Int) -> Bool {
  proved require key.steps.size == board.cells.size
  claim result == share_open_cell(board, progress_before(key, step), one, other)

  board.neighbors[one].any(near => key.steps[near] >= step and board.are_neighbors(other, near))
}

pub fn any_count_helps(board: Board, clues: Clues, key: Key, step: Int) -> Bool {
  proved require numbers_every_cell(board, clues, key) and is_answer(board, clues, key.truffles)
  proved require step >= 1
  claim if not result { no_count_helps(board, clues, key, step) }

  for count, shown in clues.counts {
    if shown is not none and helps_alone(board, key, step, count) { return true }
  }

  prove every count in 0..clues.counts.size {
    every cell in 0..key.steps.size {
      if shows_count(clues, count) and is_open(progress_before(key, step), cell) {
        leaves_in_doubt(board, clues, key, step, count, cell)
      }
    }
  } by {
    cell_stays_in_doubt(board, clues, key, step, count, cell)
  }

  false
}

// A count helps by itself if it has open neighbors, and they all turn out alike.
fn helps_alone(board: Board, key: Key, step: Int, count: Int) -> Bool {
  (open_neighbor(board, key, step, count, is_truffle: true) is none)
    != (open_neighbor(board, key, step, count, is_truffle: false) is none)
}

fn open_neighbor(board: Board, key: Key, step: Int, count: Int, is_truffle: Bool) -> Int? {
  board.neighbors[count].first_where(
    near => key.steps[near] >= step and key.truffles[near] == is_truffle
  )
}

// A count doesn't notice a change to a cell that it doesn't touch. Nor does it notice one to a
// neighbor, if another open neighbor changes the opposite way.
proof fn cell_stays_in_doubt(
  board: Board,
  clues: Clues,
  key: Key,
  step: Int,
  count: Int,
  cell: Int,
) {
  require numbers_every_cell(board, clues, key), obeys_count(board, clues, key.truffles, count)
  require step >= 1, shows_count(clues, count), is_open(progress_before(key, step), cell)
  require not helps_alone(board, key, step, count)
  claim leaves_in_doubt(board, clues, key, step, count, cell)

  is_truffle = key.truffles[cell]
  flipped = key.truffles.with_item_at(cell, not is_truffle)
  change_moves_count(board, key.truffles, cell, not is_truffle, count, board.cells.size)
  if board.are_neighbors(count, cell)
      and open_neighbor(board, key, step, count, not is_truffle) is some(other) {
    change_moves_count(board, flipped, other, is_truffle, count, board.cells.size)

    // This is the layout that the count can't tell from the key's.
    prove obeys_count(board, clues, flipped.with_item_at(other, is_truffle), count)
  }
}

proof fn change_moves_count(
  board: Board,
  layout: [Bool],
  cell: Int,
  is_truffle: Bool,
  count: Int,
  limit: Int,
) {
  require 0 <= cell < layout.size, 0 <= limit <= layout.size
  claim truffles_around(board, layout.with_item_at(cell, is_truffle), count, limit)
      - truffles_around(board, layout, count, limit)
    == if cell < limit and board.are_neighbors(count, cell) {
      Int(is_truffle) - Int(layout[cell])
    } else {
      0
    }

  if limit > 0 {
    change_moves_count(board, layout, cell, is_truffle, count, limit - 1)
  }
}
