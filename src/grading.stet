// The part of the audit that checks that a puzzle deserves its grade.
import ./board { Board }
import ./comparisons { any_count_helps }
import ./grades { Grade, Kind, hard_step_count, kind_of_pair, kind_of_step, min_hard_steps }
import ./puzzles { Clues, Key }

pub fn deserves_grade(board: Board, clues: Clues, key: Key, grade: Grade) -> Bool {
  for step in 1..key.reasons.size + 1 {
    kind = kind_of_step(board, key, step) else continue
    if grade.hardest.is_easier_than(kind) or easier_kind_helps(board, clues, key, step, kind) {
      return false
    }
  }

  hard_step_count(board, key, grade) >= min_hard_steps
}

// Whether a step that's easier than this kind would decide a cell anywhere on the board.
fn easier_kind_helps(board: Board, clues: Clues, key: Key, step: Int, kind: Kind) -> Bool {
  if kind is :single { return false }
  if any_count_helps(board, clues, key, step) { return true }

  for more in 0..board.size() {
    if clues.counts[more] is none { continue }
    for fewer in 0..board.size() {
      if clues.counts[fewer] is not none
          and pair_helps(board, key, step, more, fewer)
          and kind_of_pair(board, key, step, more, fewer).is_easier_than(kind) {
        return true
      }
    }
  }

  false
}

// Comparing two counts helps if they have open cells that they don't share, and those of `more`
// turn out to hold truffles, and those of `fewer` to be empty.
fn pair_helps(board: Board, key: Key, step: Int, more: Int, fewer: Int) -> Bool {
  not has_own_cell(board, key, step, more, fewer, is_truffle: false)
    and not has_own_cell(board, key, step, fewer, more, is_truffle: true)
    and (has_own_cell(board, key, step, more, fewer, is_truffle: true)
      or has_own_cell(board, key, step, fewer, more, is_truffle: false))
}

fn has_own_cell(
  board: Board,
  key: Key,
  step: Int,
  count: Int,
  other: Int,
  is_truffle: Bool,
) -> Bool {
  board.neighbors[count].any(near => {
    key.steps[near] >= step
      and key.truffles[near] == is_truffle
      and not board.are_neighbors(other, near)
  })
}
