// Does a puzzle's opening for the reader.
import ./audit { Puzzle }
import ./grade_rules { is_hard_step }
import ./grades { is_hard }
import ./puzzles { Key, Mark }
import ./rules { shows_first_steps }

// How many of the key's steps to fill in. It's as many as were asked for, unless the reader would
// then have no step left that calls for the puzzle's skill.
pub fn steps_to_give(puzzle: Puzzle, asked: Size) -> Int {
  claim 0 <= result <= asked

  // It leaves the reader such a step, and stops short only where one more step would leave none.
  claim result == 0 or leaves_skilled_step(puzzle, result)
  claim result == asked or not leaves_skilled_step(puzzle, result + 1)

  for step in reverse 1..puzzle.key.reasons.size + 1 {
    if calls_for_skill(puzzle, step) { return min(asked, step - 1) }
  }

  0
}

// A grade is only true while a hard step is left, and any puzzle has to need a comparison.
fn calls_for_skill(puzzle: Puzzle, step: Int) -> Bool {
  match puzzle.grade {
    some(grade) => is_hard(puzzle.board, puzzle.key, step, grade)
    none => puzzle.key.reasons[step - 1] is :comparison(_, _)
  }
}

spec fn leaves_skilled_step(puzzle: Puzzle, given: Int) -> Bool {
  any step in 1..puzzle.key.reasons.size + 1 {
    step > given and match puzzle.grade {
      some(grade) => is_hard_step(puzzle.board, puzzle.key, step, grade)
      none => puzzle.key.reasons[step - 1] is :comparison(_, _)
    }
  }
}

// What the key's first steps put in their cells.
pub fn marks(key: Key, step_count: Int) -> Map<Int, Mark> {
  claim shows_first_steps(key, result, step_count)

  var filled = Map<Int, Mark>()
  for cell, step in key.steps {
    if 1 <= step <= step_count {
      filled[cell] = if key.truffles[cell] { :truffle } else { :cross }
    }
  }

  filled
}
