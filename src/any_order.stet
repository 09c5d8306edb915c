// Proves that no order of work gets a reader around a puzzle's hardest kind of step. A step that
// helps keeps helping as other cells are decided, and gets no harder. So if the key is ever left
// with no easier step, then no easier step can decide any of the cells that were open at that
// point.
import ./board { Board }
import ./counting { is_true_if_borne_out }
import ./grade_rules {
  has_grade, hardest_kind, is_easier, is_easier_work, is_hard_step, nothing_easier_helps,
  open_count, easier_kinds_get_stuck, would_help,
}
import ./grades { Grade, Kind }
import ./puzzles { Clues, Key }
import ./rules { agrees_before, is_answer, is_open, numbers_every_cell }

pub proof fn grade_is_true(board: Board, clues: Clues, key: Key, grade: Grade) {
  require numbers_every_cell(board, clues, key), is_answer(board, clues, key.truffles)
  require has_grade(board, clues, key, grade)
  claim easier_kinds_get_stuck(board, clues, grade)

  prove every work: Key {
    if is_easier_work(board, clues, work, hardest_kind(grade)) {
      open_count(work, work.reasons.size + 1) > 6
    }
  } by {
    stuck_at_hard_step(board, clues, key, grade, work, key.reasons.size)
  }
}

// Goes back through the key to one of its hard steps.
proof fn stuck_at_hard_step(
  board: Board,
  clues: Clues,
  key: Key,
  grade: Grade,
  work: Key,
  last: Int,
) {
  require numbers_every_cell(board, clues, key), is_answer(board, clues, key.truffles)
  require has_grade(board, clues, key, grade), grade_rules.hard_steps(board, key, grade, last) > 0
  require is_easier_work(board, clues, work, hardest_kind(grade))
  claim open_count(work, work.reasons.size + 1) > 6

  if is_hard_step(board, key, last, grade) {
    work_stays_behind(board, clues, key, last, hardest_kind(grade), work, work.reasons.size + 1)
    more_stay_open(key, last, work, work.reasons.size + 1, key.steps.size)
  } else {
    stuck_at_hard_step(board, clues, key, grade, work, last - 1)
  }
}

// Each cell that's open at the key's `step` is open at the work's `turn`.
spec fn is_behind(key: Key, step: Int, work: Key, turn: Int) -> Bool {
  every cell in 0..key.steps.size {
    if is_open(key, step, cell) { is_open(work, turn, cell) }
  }
}

proof fn work_stays_behind(
  board: Board,
  clues: Clues,
  key: Key,
  step: Int,
  kind: Kind,
  work: Key,
  turn: Int,
) {
  require numbers_every_cell(board, clues, key), is_answer(board, clues, key.truffles)
  require step >= 1, nothing_easier_helps(board, clues, key, step, kind)
  require is_easier_work(board, clues, work, kind), 1 <= turn <= work.reasons.size + 1
  claim agrees_before(work, key.truffles, turn), is_behind(key, step, work, turn)

  if turn > 1 {
    work_stays_behind(board, clues, key, step, kind, work, turn - 1)

    // The reader's reason is borne out, so it's true at the key's step too, where it can't help.
    reason = work.reasons[turn - 2]
    is_true_if_borne_out(board, clues, work, turn - 1, reason, key.truffles)
    is_true_if_borne_out(board, clues, key, step, reason, key.truffles)
    prove is_easier(board, key, step, reason, kind)
  }
}

proof fn more_stay_open(key: Key, step: Int, work: Key, turn: Int, limit: Int) {
  require is_behind(key, step, work, turn),
    0 <= limit <= key.steps.size,
    work.steps.size == key.steps.size
  claim key.steps[..limit].count(decided_at => decided_at >= step)
    <= work.steps[..limit].count(decided_at => decided_at >= turn)

  if limit > 0 { more_stay_open(key, step, work, turn, limit - 1) }
}
