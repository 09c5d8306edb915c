// What a key has to do for a reader who follows it. Only claims use these.
import ../board { Board }
import ../puzzles { Clues, Key, Reason }
import ./answers { has_truffle, is_answer, obeys_count, obeys_counts, obeys_total, shows_count }
import ./reading {
  Side, after_move, agrees_with, is_open, move_for, progress_before, share_open_cell, works,
}

// The key gives a step to every cell but those that show a count.
pub spec fn numbers_every_cell(board: Board, clues: Clues, key: Key) -> Bool {
  clues.counts.size == board.cells.size
    and key.truffles.size == board.cells.size
    and key.steps.size == board.cells.size
    and every cell in 0..key.steps.size {
      0 <= key.steps[cell] <= key.reasons.size
        and (key.steps[cell] == 0) == (clues.counts[cell] is not none)
    }
}

// The layout agrees with the key on every cell that's decided before this step.
pub spec fn agrees_before(key: Key, layout: [Bool], step: Int) -> Bool {
  agrees_with(progress_before(key, step), layout)
}

pub spec fn obeys_side(board: Board, clues: Clues, layout: [Bool], side: Side) -> Bool {
  match side {
    :nothing => true
    :count(count) => obeys_count(board, clues, layout, count)
    :pair(first, second) =>
      obeys_count(board, clues, layout, first) and obeys_count(board, clues, layout, second)
    :total => obeys_total(clues, layout)
  }
}

// The layout obeys the clues that the reason names. The total's step may use every count too.
pub spec fn obeys_reason(board: Board, clues: Clues, layout: [Bool], reason: Reason) -> Bool {
  move = move_for(reason) else return is_answer(board, clues, layout)
  obeys_side(board, clues, layout, move.more) and obeys_side(board, clues, layout, move.fewer)
}

// Given the earlier steps, the step's reason leaves only one way to fill its cells.
pub spec fn needs_no_guess(board: Board, clues: Clues, key: Key, step: Int) -> Bool {
  1 <= step <= key.reasons.size and every layout: List<Bool> {
    if agrees_before(key, layout, step)
        and obeys_reason(board, clues, layout, key.reasons[step - 1]) {
      agrees_before(key, layout, step + 1)
    }
  }
}

// What the step's reason says of its clues is true when the reader gets to it.
pub spec fn has_true_reason(board: Board, clues: Clues, key: Key, step: Int) -> Bool {
  1 <= step <= key.reasons.size and match move_for(key.reasons[step - 1]) {
    some(move) => works(board, clues, progress_before(key, step), move)
    none => clues.total is not none
  }
}

// The step has just the open cells that its reason speaks of, and fills them as the reason says.
// The total's step fills them all, and `needs_no_guess` says how.
pub spec fn does_as_told(board: Board, key: Key, step: Int) -> Bool {
  if step < 1 or step > key.reasons.size { return false }
  (before, after) = (progress_before(key, step), progress_before(key, step + 1))
  match move_for(key.reasons[step - 1]) {
    some(move) => after == after_move(board, before, move)
    none => every cell in 0..after.size { not is_open(after, cell) }
  }
}

// Given the earlier steps, this count by itself would allow the cell to be filled the other way.
pub spec fn leaves_in_doubt(
  board: Board,
  clues: Clues,
  key: Key,
  step: Int,
  count: Int,
  cell: Int,
) -> Bool {
  any layout: List<Bool> {
    agrees_before(key, layout, step)
      and obeys_count(board, clues, layout, count)
      and has_truffle(layout, cell) != has_truffle(key.truffles, cell)
  }
}

// A reader who took one count at a time couldn't decide any cell at this step.
pub spec fn no_count_helps(board: Board, clues: Clues, key: Key, step: Int) -> Bool {
  every count in 0..clues.counts.size {
    every cell in 0..key.steps.size {
      if shows_count(clues, count) and is_open(progress_before(key, step), cell) {
        leaves_in_doubt(board, clues, key, step, count, cell)
      }
    }
  }
}

// If the step is called a comparison, its two counts share an open cell, and it had to be made.
pub spec fn is_real_if_comparison(board: Board, clues: Clues, key: Key, step: Int) -> Bool {
  if 1 <= step <= key.reasons.size and key.reasons[step - 1] is :comparison(more, fewer) {
    more != fewer
      and no_count_helps(board, clues, key, step)
      and share_open_cell(board, progress_before(key, step), more, fewer)
  } else {
    true
  }
}

// The counts alone would settle no cell of the last step.
pub spec fn last_cells_need_total(board: Board, clues: Clues, key: Key) -> Bool {
  every cell in 0..key.steps.size {
    if key.steps[cell] == key.reasons.size { counts_leave_in_doubt(board, clues, key, cell) }
  }
}

pub spec fn counts_leave_in_doubt(board: Board, clues: Clues, key: Key, cell: Int) -> Bool {
  any other: List<Bool> {
    obeys_counts(board, clues, other)
      and has_truffle(other, cell) != has_truffle(key.truffles, cell)
  }
}

// Each cell of the last step has a neighbor that shows a count.
pub spec fn last_cells_touch_counts(board: Board, clues: Clues, key: Key) -> Bool {
  every cell in 0..key.steps.size {
    if key.steps[cell] == key.reasons.size {
      any near in 0..board.cells.size {
        board.are_neighbors(cell, near) and shows_count(clues, near)
      }
    }
  }
}
