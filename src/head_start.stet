// Does a puzzle's opening for the reader.
import ./audit { Puzzle }
import ./proofs/skilled_steps { stuck_at_comparison, stuck_at_hard_step }
import ./puzzles { Key, Mark }
import ./rules/sound_keys { shows_first_steps }
import ./rules/true_grades {
  easier_kinds_get_stuck, is_hard_step, single_counts_get_stuck, stuck_despite_total,
}
import ./shortcuts { has_shortcut }
import ./step_kinds { is_hard }

// How many of the key's steps to fill in. It's as many as were asked for, unless the reader could
// then do without the puzzle's skill.
pub fn steps_to_give(puzzle: Puzzle, asked: Size) -> Int {
  claim 0 <= result <= asked

  // With no total, it leaves a step that calls for that skill, and stops short only where one more
  // step would leave none.
  claim if puzzle.clues.total is none {
    (result == 0 or leaves_skilled_step(puzzle, result))
      and (result == asked or not leaves_skilled_step(puzzle, result + 1))
  }

  // With a total, any longer start would let a reader get around the skill.
  claim if puzzle.clues.total is not none {
    every longer in result + 1..asked + 1 {
      any filled: Map<Int, Mark> {
        shows_first_steps(puzzle.key, filled, longer) and not still_needs_skill(puzzle, filled)
      }
    }
  }

  // Whatever it fills in, the puzzle is never easier than it's said to be.
  claim every filled: Map<Int, Mark> {
    if result > 0 and shows_first_steps(puzzle.key, filled, result) {
      still_needs_skill(puzzle, filled)
    }
  }

  if puzzle.clues.total is not none { return steps_without_shortcut(puzzle, asked) }

  // With no total, there's no way around the key's last skilled step.
  for step in reverse 1..puzzle.key.reasons.size + 1 {
    if calls_for_skill(puzzle, step) {
      given = min(asked, step - 1)
      prove every filled: Map<Int, Mark> {
        if shows_first_steps(puzzle.key, filled, given) { still_needs_skill(puzzle, filled) }
      } by {
        step_is_needed(puzzle, filled, given, step)
      }

      return given
    }
  }

  0
}

// The total can do the work of a step that's still to come, so the key alone doesn't say where to
// stop.
fn steps_without_shortcut(puzzle: Puzzle, asked: Size) -> Int {
  for given in reverse 1..asked + 1 {
    if not has_shortcut(puzzle, marks(puzzle.key, given)) { return given }
  }

  0
}

// A grade is only true while a hard step is left, and any puzzle has to need a comparison.
fn calls_for_skill(puzzle: Puzzle, step: Int) -> Bool {
  match puzzle.grade {
    some(grade) => is_hard(puzzle.board, puzzle.key, step, grade)
    none => puzzle.key.reasons[step - 1] is :comparison(_, _)
  }
}

spec fn leaves_skilled_step(puzzle: Puzzle, given: Int) -> Bool {
  any step in 1..puzzle.key.reasons.size + 1 { step > given and is_skilled_step(puzzle, step) }
}

spec fn is_skilled_step(puzzle: Puzzle, step: Int) -> Bool {
  1 <= step <= puzzle.key.reasons.size and match puzzle.grade {
    some(grade) => is_hard_step(puzzle.board, puzzle.key, step, grade)
    none => puzzle.key.reasons[step - 1] is :comparison(_, _)
  }
}

// A reader who starts from these marks can't get around the skill, in whatever order they work.
pub spec fn still_needs_skill(puzzle: Puzzle, filled: Map<Int, Mark>) -> Bool {
  if puzzle.clues.total is not none {
    return stuck_despite_total(puzzle.board, puzzle.clues, filled, puzzle.grade)
  }

  match puzzle.grade {
    some(grade) => easier_kinds_get_stuck(puzzle.board, puzzle.clues, filled, grade)
    none => single_counts_get_stuck(puzzle.board, puzzle.clues, filled, puzzle.key)
  }
}

proof fn step_is_needed(puzzle: Puzzle, filled: Map<Int, Mark>, given: Int, step: Int) {
  require shows_first_steps(puzzle.key, filled, given), given < step, is_skilled_step(puzzle, step)
  require puzzle.clues.total is none
  claim still_needs_skill(puzzle, filled)

  match puzzle.grade {
    some(grade) =>
      stuck_at_hard_step(puzzle.board, puzzle.clues, puzzle.key, grade, filled, given, step)
    none => stuck_at_comparison(puzzle.board, puzzle.clues, puzzle.key, filled, given, step)
  }
}

// What the key's first steps put in their cells.
pub fn marks(key: Key, step_count: Int) -> Map<Int, Mark> {
  claim shows_first_steps(key, result, step_count)

  var filled = Map<Int, Mark>()
  for cell, step in key.steps {
    if 1 <= step <= step_count {
      filled[cell] = if key.truffles[cell] { :truffle } else { :cross }
    }
  }

  filled
}
