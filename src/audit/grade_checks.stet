// The part of the audit that checks that a puzzle deserves its grade.
import ../board { Board }
import ../grades { Grade, Kind, min_hard_steps }
import ../proofs/arithmetic { works_if_borne_out }
import ../proofs/lone_counts { singles_are_no_help }
import ../puzzles { Clues, Key }
import ../rules/answers { is_answer, shows_count }
import ../rules/reading { Move, Reader, knows, progress_before, would_help }
import ../rules/sound_keys { numbers_every_cell }
import ../rules/true_grades { has_grade, nothing_easier_helps }
import ../step_kinds { hard_step_count, kind_of_pair, kind_of_step }
import ./comparison_checks { any_count_helps }

pub fn deserves_grade(board: Board, clues: Clues, key: Key, grade: Grade) -> Bool {
  proved require numbers_every_cell(board, clues, key) and is_answer(board, clues, key.truffles)
  claim if result { has_grade(board, clues, key, grade) }

  for step in 1..key.reasons.size + 1 {
    kind = kind_of_step(board, key, step) else continue
    if grade.hardest.is_easier_than(kind) or easier_kind_helps(board, clues, key, step, kind) {
      return false
    }
  }

  hard_step_count(board, key, grade) >= min_hard_steps
}

// Whether a step that's easier than this kind would decide a cell anywhere on the board.
fn easier_kind_helps(board: Board, clues: Clues, key: Key, step: Int, kind: Kind) -> Bool {
  proved require numbers_every_cell(board, clues, key) and is_answer(board, clues, key.truffles)
  proved require step >= 1
  claim if not result { nothing_easier_helps(board, clues, key, step, kind) }

  if kind is :single { return false }
  if any_count_helps(board, clues, key, step) or easier_pair_helps(board, clues, key, step, kind) {
    return true
  }

  proof singles_are_no_help(board, clues, key, step)
  false
}

fn easier_pair_helps(board: Board, clues: Clues, key: Key, step: Int, kind: Kind) -> Bool {
  proved require numbers_every_cell(board, clues, key) and is_answer(board, clues, key.truffles)
  claim if not result {
    every more in 0..board.cells.size {
      every fewer in 0..board.cells.size {
        not is_easier_help(board, clues, key, step, kind, more, fewer)
      }
    }
  }

  for more in 0..board.size() {
    if clues.counts[more] is none { continue }
    for fewer in 0..board.size() {
      invariant every done in 0..fewer {
        not is_easier_help(board, clues, key, step, kind, more, done)
      }

      if clues.counts[fewer] is not none
          and pair_helps(board, clues, key, step, more, fewer)
          and kind_of_pair(board, key, step, more, fewer).is_easier_than(kind) {
        return true
      }
    }
  }

  false
}

spec fn is_easier_help(
  board: Board,
  clues: Clues,
  key: Key,
  step: Int,
  kind: Kind,
  more: Int,
  fewer: Int,
) -> Bool {
  (progress, move) = (progress_before(key, step), Move { more: :count(more), fewer: :count(fewer) })
  knows(board, Reader { lacks: kind, uses_total: false }, progress, move)
    and would_help(board, clues, progress, move)
}

// Comparing two counts helps if they have open cells that they don't share, and those of `more`
// turn out to hold truffles, and those of `fewer` to be empty.
fn pair_helps(board: Board, clues: Clues, key: Key, step: Int, more: Int, fewer: Int) -> Bool {
  spec progress = progress_before(key, step)
  spec move = Move { more: :count(more), fewer: :count(fewer) }

  proved require numbers_every_cell(board, clues, key) and is_answer(board, clues, key.truffles)
  proved require shows_count(clues, more) and shows_count(clues, fewer)
  claim if not result { not would_help(board, clues, progress, move) }

  proof works_if_borne_out(board, clues, key.truffles, progress, move)
  not has_own_cell(board, key, step, more, fewer, is_truffle: false)
    and not has_own_cell(board, key, step, fewer, more, is_truffle: true)
    and (has_own_cell(board, key, step, more, fewer, is_truffle: true)
      or has_own_cell(board, key, step, fewer, more, is_truffle: false))
}

fn has_own_cell(
  board: Board,
  key: Key,
  step: Int,
  count: Int,
  other: Int,
  is_truffle: Bool,
) -> Bool {
  board.neighbors[count].any(near => {
    key.steps[near] >= step
      and key.truffles[near] == is_truffle
      and not board.are_neighbors(other, near)
  })
}
