// The part of the audit that checks that a puzzle deserves its grade.
import ../board { Board }
import ../counting { bears_out, is_true_if_borne_out }
import ../grades { Grade, Kind, min_hard_steps }
import ../puzzles { Clues, Key, Reason }
import ../rules/answers { is_answer, shows_count }
import ../rules/sound_keys { is_open, names_given_clues, no_count_helps, numbers_every_cell }
import ../rules/true_grades { has_grade, is_easier, nothing_easier_helps, suits_grade, would_help }
import ../step_kinds { hard_step_count, kind_of_pair, kind_of_step }
import ./comparison_checks { any_count_helps }

pub fn deserves_grade(board: Board, clues: Clues, key: Key, grade: Grade) -> Bool {
  proved require numbers_every_cell(board, clues, key) and is_answer(board, clues, key.truffles)
  claim if result { has_grade(board, clues, key, grade) }

  for step in 1..key.reasons.size + 1 {
    invariant every done in 1..step { suits_grade(board, clues, key, done, grade) }

    kind = kind_of_step(board, key, step) else continue
    if grade.hardest.is_easier_than(kind) or easier_kind_helps(board, clues, key, step, kind) {
      return false
    }
  }

  hard_step_count(board, key, grade) >= min_hard_steps
}

// Whether a step that's easier than this kind would decide a cell anywhere on the board.
fn easier_kind_helps(board: Board, clues: Clues, key: Key, step: Int, kind: Kind) -> Bool {
  proved require numbers_every_cell(board, clues, key) and is_answer(board, clues, key.truffles)
  proved require step >= 1
  claim if not result { nothing_easier_helps(board, clues, key, step, kind) }

  if kind is :single { return false }
  if any_count_helps(board, clues, key, step) or easier_pair_helps(board, clues, key, step, kind) {
    return true
  }

  prove every reason: Reason {
    if is_easier(board, key, step, reason, kind) { not would_help(board, clues, key, step, reason) }
  } by {
    reason_is_no_help(board, clues, key, step, kind, reason)
  }

  false
}

pub proof fn reason_is_no_help(
  board: Board,
  clues: Clues,
  key: Key,
  step: Int,
  kind: Kind,
  reason: Reason,
) {
  require numbers_every_cell(board, clues, key), is_answer(board, clues, key.truffles)
  require no_count_helps(board, clues, key, step)
  require every more in 0..board.cells.size {
    has_no_easier_pair(board, clues, key, step, kind, more, board.cells.size)
  }

  claim if is_easier(board, key, step, reason, kind) {
    not would_help(board, clues, key, step, reason)
  }

  if is_easier(board, key, step, reason, kind) and names_given_clues(clues, reason) {
    is_true_if_borne_out(board, clues, key, step, reason, key.truffles)
  }
}

spec fn is_helpful_pair(board: Board, key: Key, step: Int, more: Int, fewer: Int) -> Bool {
  bears_out(board, key, step, :comparison(more, fewer), key.truffles, board.cells.size)
    and any cell in 0..key.steps.size {
      is_open(key, step, cell)
        and board.are_neighbors(more, cell) != board.are_neighbors(fewer, cell)
    }
}

spec fn has_no_easier_pair(
  board: Board,
  clues: Clues,
  key: Key,
  step: Int,
  kind: Kind,
  more: Int,
  limit: Int,
) -> Bool {
  every fewer in 0..limit {
    if shows_count(clues, more)
        and shows_count(clues, fewer)
        and is_helpful_pair(board, key, step, more, fewer) {
      not is_easier(board, key, step, :comparison(more, fewer), kind)
    }
  }
}

fn easier_pair_helps(board: Board, clues: Clues, key: Key, step: Int, kind: Kind) -> Bool {
  proved require numbers_every_cell(board, clues, key)
  claim if not result {
    every more in 0..board.cells.size {
      has_no_easier_pair(board, clues, key, step, kind, more, board.cells.size)
    }
  }

  for more in 0..board.size() {
    if clues.counts[more] is none { continue }
    for fewer in 0..board.size() {
      invariant has_no_easier_pair(board, clues, key, step, kind, more, fewer)

      if clues.counts[fewer] is not none
          and pair_helps(board, key, step, more, fewer)
          and kind_of_pair(board, key, step, more, fewer).is_easier_than(kind) {
        return true
      }
    }
  }

  false
}

// Comparing two counts helps if they have open cells that they don't share, and those of `more`
// turn out to hold truffles, and those of `fewer` to be empty.
fn pair_helps(board: Board, key: Key, step: Int, more: Int, fewer: Int) -> Bool {
  proved require key.steps.size == board.cells.size and key.truffles.size == board.cells.size
  claim if not result { not is_helpful_pair(board, key, step, more, fewer) }

  not has_own_cell(board, key, step, more, fewer, is_truffle: false)
    and not has_own_cell(board, key, step, fewer, more, is_truffle: true)
    and (has_own_cell(board, key, step, more, fewer, is_truffle: true)
      or has_own_cell(board, key, step, fewer, more, is_truffle: false))
}

fn has_own_cell(
  board: Board,
  key: Key,
  step: Int,
  count: Int,
  other: Int,
  is_truffle: Bool,
) -> Bool {
  board.neighbors[count].any(near => {
    key.steps[near] >= step
      and key.truffles[near] == is_truffle
      and not board.are_neighbors(other, near)
  })
}
