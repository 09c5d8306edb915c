// Does a puzzle's opening for the reader.
import ./audit { Puzzle }
import ./grades { is_hard }
import ./puzzles { Key, Mark }

// How many of the key's steps to fill in. It's as many as were asked for, unless the reader would
// then have no step left that calls for the puzzle's skill.
pub fn steps_to_give(puzzle: Puzzle, asked: Size) -> Int {
  for step in reverse 1..puzzle.key.reasons.size + 1 {
    if calls_for_skill(puzzle, step) { return min(asked, step - 1) }
  }

  0
}

// A grade is only true while a hard step is left, and any puzzle has to need a comparison.
fn calls_for_skill(puzzle: Puzzle, step: Int) -> Bool {
  match puzzle.grade {
    some(grade) => is_hard(puzzle.board, puzzle.key, step, grade)
    none => puzzle.key.reasons[step - 1] is :comparison(_, _)
  }
}

// What the key's first steps put in their cells.
pub fn marks(key: Key, step_count: Int) -> Map<Int, Mark> {
  var filled = Map<Int, Mark>()
  for cell, step in key.steps {
    if 1 <= step <= step_count {
      filled[cell] = if key.truffles[cell] { :truffle } else { :cross }
    }
  }

  filled
}
