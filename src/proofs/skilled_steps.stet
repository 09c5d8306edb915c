// Proves that a reader can't get around a step that calls for a puzzle's skill. The key takes such
// a step only when nothing easier helps, so for a reader who lacks the skill, it's at a dead end.
import ../audit { Puzzle }
import ../board { Board }
import ../grades { Grade }
import ../puzzles { Clues, Key, Mark }
import ../rules/answers { is_answer }
import ../rules/fair_starts {
  is_skilled_step, leaves_skilled_step, shows_first_steps, single_counts_get_stuck,
  still_needs_skill,
}
import ../rules/reading { Reader, Work, after_moves, can_make, progress_before, progress_from }
import ../rules/sound_keys { no_count_helps, numbers_every_cell }
import ../rules/true_grades {
  easier_kinds_get_stuck, hard_steps, hardest_kind, has_grade, is_hard_step,
}
import ./dead_ends { is_behind, stuck_behind_dead_end, work_stays_behind }
import ./lone_counts { singles_are_no_help }

pub proof fn grade_is_true(board: Board, clues: Clues, key: Key, grade: Grade) {
  require numbers_every_cell(board, clues, key), is_answer(board, clues, key.truffles)
  require has_grade(board, clues, key, grade)
  claim easier_kinds_get_stuck(board, clues, Map(), grade)

  step = last_hard_step(board, key, grade, key.reasons.size)
  stuck_at_hard_step(board, clues, key, grade, Map(), 0, step)
}

spec fn last_hard_step(board: Board, key: Key, grade: Grade, last: Int) -> Int {
  claim if hard_steps(board, key, grade, last) > 0 { is_hard_step(board, key, result, grade) }

  if last <= 0 or is_hard_step(board, key, last, grade) { return last }
  last_hard_step(board, key, grade, last - 1)
}

// One hard step is enough, if it comes after the `given` steps of a head start.
proof fn stuck_at_hard_step(
  board: Board,
  clues: Clues,
  key: Key,
  grade: Grade,
  marks: Map<Int, Mark>,
  given: Int,
  step: Int,
) {
  require numbers_every_cell(board, clues, key), is_answer(board, clues, key.truffles)
  require has_grade(board, clues, key, grade), is_hard_step(board, key, step, grade)
  require shows_first_steps(key, marks, given), given < step
  claim easier_kinds_get_stuck(board, clues, marks, grade)

  reader = Reader { lacks: hardest_kind(grade), uses_total: false }
  (start, end) = (progress_from(clues, marks), progress_before(key, step))
  stuck_behind_dead_end(board, clues, key.truffles, reader, end, start)
}

// The same for any comparison, and a reader who takes one count at a time.
proof fn stuck_at_comparison(
  board: Board,
  clues: Clues,
  key: Key,
  marks: Map<Int, Mark>,
  given: Int,
  step: Int,
) {
  require numbers_every_cell(board, clues, key), is_answer(board, clues, key.truffles)
  require 1 <= step <= key.reasons.size, key.reasons[step - 1] is :comparison(_, _)
  require key.steps.has(step), no_count_helps(board, clues, key, step)
  require shows_first_steps(key, marks, given), given < step
  claim single_counts_get_stuck(board, clues, marks, key)

  reader = Reader { lacks: :nested, uses_total: false }
  (start, end) = (progress_from(clues, marks), progress_before(key, step))
  singles_are_no_help(board, clues, key, step)
  prove every work: Work {
    if can_make(board, clues, reader, start, work.moves) {
      is_behind(after_moves(board, start, work.moves), end)
    }
  } by {
    work_stays_behind(board, clues, key.truffles, reader, end, start, work.moves)
  }
}

// With no total, any head start that leaves a skilled step is fair.
pub proof fn skilled_steps_are_needed(puzzle: Puzzle) {
  claim every given: Int {
    every marks: Map<Int, Mark> {
      if puzzle.clues.total is none
          and leaves_skilled_step(puzzle, given)
          and shows_first_steps(puzzle.key, marks, given) {
        still_needs_skill(puzzle, marks)
      }
    }
  } by {
    prove every step in 1..puzzle.key.reasons.size + 1 {
      if given < step and is_skilled_step(puzzle, step) { still_needs_skill(puzzle, marks) }
    } by {
      step_is_needed(puzzle, marks, given, step)
    }
  }
}

proof fn step_is_needed(puzzle: Puzzle, marks: Map<Int, Mark>, given: Int, step: Int) {
  require shows_first_steps(puzzle.key, marks, given), given < step, is_skilled_step(puzzle, step)
  require puzzle.clues.total is none
  claim still_needs_skill(puzzle, marks)

  match puzzle.grade {
    some(grade) =>
      stuck_at_hard_step(puzzle.board, puzzle.clues, puzzle.key, grade, marks, given, step)
    none => stuck_at_comparison(puzzle.board, puzzle.clues, puzzle.key, marks, given, step)
  }
}
