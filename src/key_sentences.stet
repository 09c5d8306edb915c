// Puts the key's steps in words, and gives the counts the names that those words use.
import ./audit { Puzzle }
import ./proofs/arithmetic { neighbors_hold_hidden_truffles }
import ./puzzles { Clues, Triple }
import ./rules/answers { shows_count }
import ./rules/reading { needs, progress_before }

const alphabet = "ABCDEFGHJKLMNPQRSTUVWXYZ"  // Under a count, I and O would look like digits.

// The counts are named A to Z, and then AA, AB and so on, in reading order.
pub fn name_of(clues: Clues, cell: Int) -> Text {
  letters(clues.counts[..cell].count(count => count is not none))
}

fn letters(index: Int) -> Text {
  last = Char(alphabet[index % alphabet.size])
  if index < alphabet.size { "{last}" } else { "{letters(index / alphabet.size - 1)}{last}" }
}

pub fn explain(puzzle: Puzzle, step: Int) -> Text {
  Puzzle { clues, key, .. } = puzzle
  match key.reasons[step - 1] {
    :satisfied(cell) => "{name_of(clues, cell)} has all its truffles."
    :crowded(cell) => "{name_of(clues, cell)} needs all its open cells."
    :comparison(more, fewer) => {
      lead = still_needed(puzzle, more, step) - still_needed(puzzle, fewer, step)
      "{name_of(clues, more)} needs {lead} more than {name_of(clues, fewer)}."
    }
    :triple(Triple { first, second, third, is_third_ahead }) => {
      (two, one) = ("{name_of(clues, first)} and {name_of(clues, second)}", name_of(clues, third))
      pooled = still_needed(puzzle, first, step) + still_needed(puzzle, second, step)
      lead = still_needed(puzzle, third, step) - pooled
      if is_third_ahead {
        "{one} needs {lead} more than {two}."
      } else {
        "{two} need {-lead} more than {one}."
      }
    }
    :total =>
      "The total leaves {still_buried(puzzle, step)} for these {key.cells_of(step).size} cells."
  }
}

// The truffles around a count that haven't been found before this step.
fn still_needed(puzzle: Puzzle, cell: Int, step: Int) -> Int {
  proved require shows_count(puzzle.clues, cell)
  claim result == needs(puzzle.board, puzzle.clues, progress_before(puzzle.key, step), :count(cell))

  proof neighbors_hold_hidden_truffles(
    puzzle.board, puzzle.key, step, cell, puzzle.board.cells.size,
  )
  puzzle.board.neighbors[cell].count(
    near => puzzle.key.truffles[near] and puzzle.key.steps[near] >= step
  )
}

// The truffles on the whole board that haven't been found before this step.
fn still_buried(puzzle: Puzzle, step: Int) -> Int {
  spec progress = progress_before(puzzle.key, step)
  claim if puzzle.clues.total is not none {
    result == needs(puzzle.board, puzzle.clues, progress, :total)
  }

  var count = 0
  for cell, is_truffle in puzzle.key.truffles {
    invariant count
      == puzzle.key.truffles[..cell].count(is_buried => is_buried)
        - progress[..cell].count(mark => mark is some(:truffle))

    if is_truffle and puzzle.key.steps[cell] >= step { count += 1 }
  }

  count
}
