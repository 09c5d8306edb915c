// Proves that no order of work gets a reader around a puzzle's hardest kind of step. A step that
// helps keeps helping as other cells are decided, and gets no harder. So if the key is ever left
// with no easier step, then no easier step can decide any of the cells that were open at that
// point.
import ./audit/grade_checks { reason_is_no_help }
import ./board { Board }
import ./counting { is_true_if_borne_out }
import ./grades { Grade, Kind }
import ./puzzles { Clues, Key, Mark, Reason }
import ./rules/answers { is_answer }
import ./rules/sound_keys {
  agrees_before, is_open, no_count_helps, numbers_every_cell, shows_first_steps,
}
import ./rules/true_grades {
  easier_kinds_get_stuck, hard_steps, hardest_kind, has_grade, is_easier, is_easier_work,
  is_hard_step, nothing_easier_helps, open_count, single_counts_get_stuck, would_help,
}

pub proof fn grade_is_true(board: Board, clues: Clues, key: Key, grade: Grade) {
  require numbers_every_cell(board, clues, key), is_answer(board, clues, key.truffles)
  require has_grade(board, clues, key, grade)
  claim easier_kinds_get_stuck(board, clues, Map(), grade)

  step = last_hard_step(board, key, grade, key.reasons.size)
  stuck_at_hard_step(board, clues, key, grade, Map(), 0, step)
}

spec fn last_hard_step(board: Board, key: Key, grade: Grade, last: Int) -> Int {
  claim if hard_steps(board, key, grade, last) > 0 { is_hard_step(board, key, result, grade) }

  if last <= 0 or is_hard_step(board, key, last, grade) { return last }
  last_hard_step(board, key, grade, last - 1)
}

// One hard step is enough, if it comes after the `given` steps of a head start.
pub proof fn stuck_at_hard_step(
  board: Board,
  clues: Clues,
  key: Key,
  grade: Grade,
  marks: Map<Int, Mark>,
  given: Int,
  step: Int,
) {
  require numbers_every_cell(board, clues, key), is_answer(board, clues, key.truffles)
  require has_grade(board, clues, key, grade), is_hard_step(board, key, step, grade)
  require shows_first_steps(key, marks, given), given < step
  claim easier_kinds_get_stuck(board, clues, marks, grade)

  prove every work: Key {
    if is_easier_work(board, clues, marks, work, hardest_kind(grade)) {
      open_count(work, work.reasons.size + 1) > 6
    }
  } by {
    work_stays_behind(
      board,
      clues,
      key,
      marks,
      given,
      step,
      hardest_kind(grade),
      work,
      work.reasons.size + 1,
    )
    more_stay_open(key, step, work, work.reasons.size + 1, key.steps.size)
  }
}

// The same for any comparison, and a reader who takes one count at a time.
pub proof fn stuck_at_comparison(
  board: Board,
  clues: Clues,
  key: Key,
  marks: Map<Int, Mark>,
  given: Int,
  step: Int,
) {
  require numbers_every_cell(board, clues, key), is_answer(board, clues, key.truffles)
  require 1 <= step <= key.reasons.size, key.reasons[step - 1] is :comparison(_, _)
  require key.steps.has(step), no_count_helps(board, clues, key, step)
  require shows_first_steps(key, marks, given), given < step
  claim single_counts_get_stuck(board, clues, marks, key)

  prove every reason: Reason {
    if is_easier(board, key, step, reason, :nested) {
      not would_help(board, clues, key, step, reason)
    }
  } by {
    reason_is_no_help(board, clues, key, step, :nested, reason)
  }

  prove every work: Key {
    if is_easier_work(board, clues, marks, work, :nested) {
      is_behind(key, step, work, work.reasons.size + 1)
    }
  } by {
    work_stays_behind(board, clues, key, marks, given, step, :nested, work, work.reasons.size + 1)
  }
}

// Each cell that's open at the key's `step` is open at the work's `turn`.
spec fn is_behind(key: Key, step: Int, work: Key, turn: Int) -> Bool {
  every cell in 0..key.steps.size {
    if is_open(key, step, cell) { is_open(work, turn, cell) }
  }
}

proof fn work_stays_behind(
  board: Board,
  clues: Clues,
  key: Key,
  marks: Map<Int, Mark>,
  given: Int,
  step: Int,
  kind: Kind,
  work: Key,
  turn: Int,
) {
  require numbers_every_cell(board, clues, key), is_answer(board, clues, key.truffles)
  require step >= 1, nothing_easier_helps(board, clues, key, step, kind)
  require shows_first_steps(key, marks, given), given < step
  require is_easier_work(board, clues, marks, work, kind), 1 <= turn <= work.reasons.size + 1
  claim agrees_before(work, key.truffles, turn), is_behind(key, step, work, turn)

  if turn > 1 {
    work_stays_behind(board, clues, key, marks, given, step, kind, work, turn - 1)

    // The reader's reason is borne out, so it's true at the key's step too, where it can't help.
    reason = work.reasons[turn - 2]
    is_true_if_borne_out(board, clues, work, turn - 1, reason, key.truffles)
    is_true_if_borne_out(board, clues, key, step, reason, key.truffles)
    prove is_easier(board, key, step, reason, kind)
  }
}

proof fn more_stay_open(key: Key, step: Int, work: Key, turn: Int, limit: Int) {
  require is_behind(key, step, work, turn),
    0 <= limit <= key.steps.size,
    work.steps.size == key.steps.size
  claim key.steps[..limit].count(decided_at => decided_at >= step)
    <= work.steps[..limit].count(decided_at => decided_at >= turn)

  if limit > 0 { more_stay_open(key, step, work, turn, limit - 1) }
}
