// The part of the audit that checks that a step deserves to be called a comparison.
import ../board { Board }
import ../proofs/lone_counts { cell_stays_in_doubt }
import ../puzzles { Clues, Key, Triple }
import ../rules/answers { is_answer, shows_count }
import ../rules/reading { is_in_formation, is_open, move_for, progress_before, share_open_cell }
import ../rules/sound_keys {
  has_true_reason, is_real_if_comparison, leaves_in_doubt, no_count_helps, numbers_every_cell,
}

// Whether the step compares counts that don't overlap, or does so while a single count would help.
pub fn is_needless_comparison(board: Board, clues: Clues, key: Key, step: Int) -> Bool {
  proved require numbers_every_cell(board, clues, key) and is_answer(board, clues, key.truffles)
  proved require 1 <= step <= key.reasons.size and has_true_reason(board, clues, key, step)
  claim if not result { is_real_if_comparison(board, clues, key, step) }

  :comparison(more, fewer) = key.reasons[step - 1] else return false
  more == fewer
    or not overlap(board, key, step, more, fewer)
    or any_count_helps(board, clues, key, step)
}

pub fn has_formation(board: Board, key: Key, step: Int, triple: Triple) -> Bool {
  proved require key.steps.size == board.cells.size
  claim result
    == (move_for(:triple(triple)) is some(move)
      and is_in_formation(board, progress_before(key, step), move))

  not overlap(board, key, step, triple.first, triple.second)
    and overlap(board, key, step, triple.third, triple.first)
    and overlap(board, key, step, triple.third, triple.second)
}

fn overlap(board: Board, key: Key, step: Int, one: Int, other: Int) -> Bool {
  proved require key.steps.size == board.cells.size
  claim result == share_open_cell(board, progress_before(key, step), one, other)

  board.neighbors[one].any(near => key.steps[near] >= step and board.are_neighbors(other, near))
}

pub fn any_count_helps(board: Board, clues: Clues, key: Key, step: Int) -> Bool {
  proved require numbers_every_cell(board, clues, key) and is_answer(board, clues, key.truffles)
  proved require step >= 1
  claim if not result { no_count_helps(board, clues, key, step) }

  for count, shown in clues.counts {
    if shown is not none and helps_alone(board, key, step, count) { return true }
  }

  prove every count in 0..clues.counts.size {
    every cell in 0..key.steps.size {
      if shows_count(clues, count) and is_open(progress_before(key, step), cell) {
        leaves_in_doubt(board, clues, key, step, count, cell)
      }
    }
  } by {
    opposite = open_neighbor(board, key, step, count, is_truffle: not key.truffles[cell])
    cell_stays_in_doubt(board, clues, key, step, count, cell, opposite)
  }

  false
}

// A count helps by itself if it has open neighbors, and they all turn out alike.
fn helps_alone(board: Board, key: Key, step: Int, count: Int) -> Bool {
  (open_neighbor(board, key, step, count, is_truffle: true) is none)
    != (open_neighbor(board, key, step, count, is_truffle: false) is none)
}

fn open_neighbor(board: Board, key: Key, step: Int, count: Int, is_truffle: Bool) -> Int? {
  board.neighbors[count].first_where(
    near => key.steps[near] >= step and key.truffles[near] == is_truffle
  )
}
