// Works out the kind of each step in a key, and which steps are hard.
import ./board { Board }
import ./grades { Grade, Kind }
import ./puzzles { Key, max_last_cells }
import ./rules/reading { Move, is_within, kind_of, progress_before }
import ./rules/true_grades { hard_steps, kind_at }

pub fn kind_of_step(board: Board, key: Key, step: Int) -> Kind? {
  claim if key.steps.size == board.cells.size { result == kind_at(board, key, step) }

  match key.reasons[step - 1] {
    :satisfied(_) | :crowded(_) => :single
    :comparison(more, fewer) => kind_of_pair(board, key, step, more, fewer)
    :triple(_) => :triple
    :total => none
  }
}

// The kind of step that it would be to compare these two counts.
pub fn kind_of_pair(board: Board, key: Key, step: Int, one: Int, other: Int) -> Kind {
  claim if key.steps.size == board.cells.size {
    result == kind_of(board, progress_before(key, step), Move {
      more: :count(one),
      fewer: :count(other),
    })
  }

  is_nested = lies_within(board, key, step, one, other) or lies_within(board, key, step, other, one)
  if is_nested { :nested } else { :crossing }
}

fn lies_within(board: Board, key: Key, step: Int, inner: Int, outer: Int) -> Bool {
  claim if key.steps.size == board.cells.size {
    result == is_within(board, progress_before(key, step), :count(inner), :count(outer))
  }

  board.neighbors[inner].all(near => key.steps[near] < step or board.neighbors[outer].has(near))
}

// A *hard step* is of the grade's hardest kind, and comes too early for the reader to get around it
// by trying every way to fill the last cells.
pub fn is_hard(board: Board, key: Key, step: Int, grade: Grade) -> Bool {
  kind_of_step(board, key, step) == grade.hardest
    and key.steps.count(decided_at => decided_at >= step) > max_last_cells
}

pub fn hard_step_count(board: Board, key: Key, grade: Grade) -> Int {
  claim if key.steps.size == board.cells.size {
    result == hard_steps(board, key, grade, key.reasons.size)
  }

  var count = 0
  for step in 1..key.reasons.size + 1 {
    if is_hard(board, key, step, grade) { count += 1 }
  }

  count
}
