// The last check of a puzzle before it's printed, and all that it promises. The checks themselves
// are in audit/, and share no reasoning with the solver.
import ./audit/clue_checks { has_right_counts, has_right_total, is_numbered_in_order }
import ./audit/comparison_checks { is_needless_comparison }
import ./audit/grade_checks { deserves_grade }
import ./audit/step_checks { is_justified }
import ./audit/total_checks { is_total_needed }
import ./board { Board }
import ./grades { Grade }
import ./proofs/forced_steps { answers_follow_key }
import ./proofs/skilled_steps { grade_is_true }
import ./puzzles { Clues, Key }
import ./rules/answers { has_one_answer, is_answer }
import ./rules/sound_keys {
  does_as_told, has_true_reason, is_real_if_comparison, last_cells_need_total, needs_no_guess,
  numbers_every_cell,
}
import ./rules/true_grades { easier_kinds_get_stuck, has_grade }

// A puzzle that has passed the audit, which is the only way to make one.
pub type Puzzle {
  pub readonly board: Board,
  pub readonly clues: Clues,
  pub readonly key: Key,
  pub readonly grade: Grade?,
}
  // Every count is exact, no numbered cell holds a truffle, and any total is right.
  claim is_answer(@board, @clues, @key.truffles)
  // There's no other answer.
  claim has_one_answer(@board, @clues, @key)
  // The key decides every cell, and each step follows from its own reason and the steps before it.
  claim numbers_every_cell(@board, @clues, @key)
  claim every step in 1..@key.reasons.size + 1 { needs_no_guess(@board, @clues, @key, step) }
  // No step is padding.
  claim every step in 1..@key.reasons.size + 1 { @key.steps.has(step) }
  // Each step's reason is true, and its cells are filled as that kind of reason says.
  claim every step in 1..@key.reasons.size + 1 {
    has_true_reason(@board, @clues, @key, step) and does_as_told(@board, @key, step)
  }
  // Two counts are compared only if they overlap, and no single count would help.
  claim every step in 1..@key.reasons.size + 1 { is_real_if_comparison(@board, @clues, @key, step) }
  // Only the last step may use the total.
  claim every at in 0..@key.reasons.size - 1 { @key.reasons[at] is not :total }
  // The total is given just when the last step uses it. That step has six cells at most, and for
  // each of them, the counts alone would allow an answer that fills it the other way.
  claim (@clues.total is not none) == (@key.reasons.last() is some(:total))
  claim if @clues.total is not none {
    @key.steps.count(step => step == @key.reasons.size) <= 6
      and last_cells_need_total(@board, @clues, @key)
  }
  // A graded key keeps to its grade's kinds of step, and always takes the easiest that would help.
  // It uses the hardest at least three times with more than six cells open.
  claim if @grade is some(grade) { has_grade(@board, @clues, @key, grade) }
  // A reader who knows only the easier kinds always has more than six cells open, whatever they do.
  claim if @grade is some(grade) { easier_kinds_get_stuck(@board, @clues, Map(), grade) }

pub type Flaw =
  | misnumbered
  | wrong_count
  | wrong_total
  | unjustified_step
  | needless_comparison
  | needless_total
  | wrong_grade

pub fn approve(
  take board: Board,
  take clues: Clues,
  take key: Key,
  grade: Grade? = none,
) -> Puzzle {
  // It passes the puzzle on as it was given.
  claim if succeeds {
    result.board.cells == old board.cells and result.clues == old clues and result.key == old key
  }

  claim if succeeds { result.grade == grade }

  if not is_numbered_in_order(board, clues, key) { fail Flaw.misnumbered }
  if not has_right_counts(board, clues, key.truffles) { fail Flaw.wrong_count }
  if not has_right_total(clues, key.truffles) { fail Flaw.wrong_total }
  for step in 1..key.reasons.size + 1 {
    if not is_justified(board, clues, key, step) { fail Flaw.unjustified_step }
    if is_needless_comparison(board, clues, key, step) { fail Flaw.needless_comparison }
  }

  if clues.total is not none and not is_total_needed(board, clues, key) { fail Flaw.needless_total }
  if grade is some(claimed) {
    if not deserves_grade(board, clues, key, claimed) { fail Flaw.wrong_grade }
    proof grade_is_true(board, clues, key, claimed)
  }

  prove every layout: List<Bool> {
    if is_answer(board, clues, layout) { layout == key.truffles }
  } by {
    answers_follow_key(board, clues, key, layout, key.reasons.size)
  }

  Puzzle { board, clues, key, grade }
}
