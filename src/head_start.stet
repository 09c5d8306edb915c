// Does a puzzle's opening for the reader.
import ./audit { Puzzle }
import ./proofs/skilled_steps { skilled_steps_are_needed }
import ./puzzles { Key, Mark }
import ./rules/fair_starts {
  is_skilled_step, shows_first_steps, still_needs_skill, stops_at_last_skilled_step,
  stops_at_shortcut,
}
import ./shortcuts { has_shortcut }
import ./step_kinds { is_hard }

// How many of the key's steps to fill in. It's as many as were asked for, unless the reader could
// then do without the puzzle's skill.
pub fn steps_to_give(puzzle: Puzzle, asked: Size) -> Int {
  claim 0 <= result <= asked

  // Whatever it fills in, the puzzle is never easier than it's said to be.
  claim every filled: Map<Int, Mark> {
    if result > 0 and shows_first_steps(puzzle.key, filled, result) {
      still_needs_skill(puzzle, filled)
    }
  }

  // It stops short only where the sheet's rule says to.
  claim match puzzle.clues.total {
    some(_) => stops_at_shortcut(puzzle, asked, result)
    none => stops_at_last_skilled_step(puzzle, asked, result)
  }

  proof skilled_steps_are_needed(puzzle)
  match puzzle.clues.total {
    some(_) => steps_before_shortcut(puzzle, asked)
    none => steps_before_last_skilled_step(puzzle, asked)
  }
}

// The rule for a sheet with a total. The total can do the work of a step that's still to come, so
// the key alone doesn't say where to stop, and each length has to be tried.
fn steps_before_shortcut(puzzle: Puzzle, asked: Size) -> Int {
  claim 0 <= result <= asked and stops_at_shortcut(puzzle, asked, result)

  for given in reverse 1..asked + 1 {
    if not has_shortcut(puzzle, marks(puzzle.key, given)) { return given }
  }

  0
}

// The rule for a sheet with no total. Nothing gets a reader around a skilled step there, so it's
// enough to leave the key's last. The other rule would ask too much: it keeps more than six cells
// open since the total could finish those, but here even the last few can need a comparison. It
// would shorten some of these head starts, and so change sheets that may be in print.
fn steps_before_last_skilled_step(puzzle: Puzzle, asked: Size) -> Int {
  claim 0 <= result <= asked and stops_at_last_skilled_step(puzzle, asked, result)

  for step in reverse 1..puzzle.key.reasons.size + 1 {
    if calls_for_skill(puzzle, step) { return min(asked, step - 1) }
  }

  0
}

// A grade is only true while a hard step is left, and any puzzle has to need a comparison.
fn calls_for_skill(puzzle: Puzzle, step: Int) -> Bool {
  claim result == is_skilled_step(puzzle, step)

  match puzzle.grade {
    some(grade) => is_hard(puzzle.board, puzzle.key, step, grade)
    none => puzzle.key.reasons[step - 1] is :comparison(_, _)
  }
}

// What the key's first steps put in their cells.
pub fn marks(key: Key, step_count: Int) -> Map<Int, Mark> {
  claim shows_first_steps(key, result, step_count)

  var filled = Map<Int, Mark>()
  for cell, step in key.steps {
    if 1 <= step <= step_count {
      filled[cell] = if key.truffles[cell] { :truffle } else { :cross }
    }
  }

  filled
}
