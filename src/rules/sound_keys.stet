// What a key has to do for a reader who follows it. Only claims use these.
import ../board { Board }
import ../puzzles { Clues, Key, Mark, Reason, Triple }
import ./answers { has_truffle, is_answer, obeys_count, obeys_counts, shows_count }

// The key gives a step to every cell but those that show a count.
pub spec fn numbers_every_cell(board: Board, clues: Clues, key: Key) -> Bool {
  clues.counts.size == board.cells.size
    and key.truffles.size == board.cells.size
    and key.steps.size == board.cells.size
    and every cell in 0..key.steps.size {
      0 <= key.steps[cell] <= key.reasons.size
        and (key.steps[cell] == 0) == (clues.counts[cell] is not none)
    }
}

// The layout agrees with the key on every cell that's decided before this step.
pub spec fn agrees_before(key: Key, layout: [Bool], step: Int) -> Bool {
  layout.size == key.truffles.size and every cell in 0..key.steps.size {
    if key.steps[cell] < step { has_truffle(layout, cell) == has_truffle(key.truffles, cell) }
  }
}

// The layout obeys the clues that the reason names. The total's step may use every count too.
pub spec fn obeys_reason(board: Board, clues: Clues, layout: [Bool], reason: Reason) -> Bool {
  match reason {
    :satisfied(cell) | :crowded(cell) => obeys_count(board, clues, layout, cell)
    :comparison(more, fewer) =>
      obeys_count(board, clues, layout, more) and obeys_count(board, clues, layout, fewer)
    :triple(triple) => obeys_count(board, clues, layout, triple.first)
      and obeys_count(board, clues, layout, triple.second)
      and obeys_count(board, clues, layout, triple.third)
    :total => is_answer(board, clues, layout)
  }
}

// Given the earlier steps, the step's reason leaves only one way to fill its cells.
pub spec fn needs_no_guess(board: Board, clues: Clues, key: Key, step: Int) -> Bool {
  1 <= step <= key.reasons.size and every layout: List<Bool> {
    if agrees_before(key, layout, step)
        and obeys_reason(board, clues, layout, key.reasons[step - 1]) {
      agrees_before(key, layout, step + 1)
    }
  }
}

// The clues that the reason names are on the sheet.
pub spec fn names_given_clues(clues: Clues, reason: Reason) -> Bool {
  match reason {
    :satisfied(count) | :crowded(count) => shows_count(clues, count)
    :comparison(more, fewer) => shows_count(clues, more) and shows_count(clues, fewer)
    :triple(triple) => shows_count(clues, triple.first)
      and shows_count(clues, triple.second)
      and shows_count(clues, triple.third)
    :total => clues.total is not none
  }
}

// A cell is *open* at a step if no earlier step has decided it.
pub spec fn is_open(key: Key, step: Int, cell: Int) -> Bool {
  0 <= cell < key.steps.size and key.steps[cell] >= step
}

// Two counts have an open neighbor in common.
pub spec fn share_open_cell(board: Board, key: Key, step: Int, one: Int, other: Int) -> Bool {
  any cell in 0..key.steps.size {
    is_open(key, step, cell) and board.are_neighbors(one, cell) and board.are_neighbors(other, cell)
  }
}

// The two that act as one share no open cell, and the third shares one with each.
pub spec fn is_in_formation(board: Board, key: Key, step: Int, triple: Triple) -> Bool {
  not share_open_cell(board, key, step, triple.first, triple.second)
    and share_open_cell(board, key, step, triple.third, triple.first)
    and share_open_cell(board, key, step, triple.third, triple.second)
}

// What a reason tells the reader to put in an open cell, or none if it says nothing of that cell.
// The total's step fills them all, and `needs_no_guess` says how.
pub spec fn told_by(board: Board, key: Key, reason: Reason, cell: Int) -> Bool? {
  match reason {
    :satisfied(count) => if board.are_neighbors(count, cell) { false } else { none }
    :crowded(count) => if board.are_neighbors(count, cell) { true } else { none }
    :comparison(more, fewer) => {
      (is_by_more, is_by_fewer) =
        (board.are_neighbors(more, cell), board.are_neighbors(fewer, cell))
      if is_by_more != is_by_fewer { is_by_more } else { none }
    }
    :triple(triple) => {
      is_by_third = board.are_neighbors(triple.third, cell)
      is_pooled =
        board.are_neighbors(triple.first, cell) or board.are_neighbors(triple.second, cell)
      if is_by_third != is_pooled { is_by_third == triple.is_third_ahead } else { none }
    }
    :total => has_truffle(key.truffles, cell)
  }
}

// The step has just the open cells that its reason speaks of, and fills them as the reason says.
pub spec fn does_as_told(board: Board, key: Key, step: Int) -> Bool {
  1 <= step <= key.reasons.size and every cell in 0..key.steps.size {
    if is_open(key, step, cell) {
      match told_by(board, key, key.reasons[step - 1], cell) {
        some(is_truffle) =>
          key.steps[cell] == step and has_truffle(key.truffles, cell) == is_truffle
        none => key.steps[cell] > step
      }
    }
  }
}

spec fn is_found(key: Key, step: Int, cell: Int) -> Bool {
  has_truffle(key.truffles, cell) and not is_open(key, step, cell)
}

// Counts the truffles that earlier steps found, among the first `limit` cells.
pub spec fn found_in_all(key: Key, step: Int, limit: Int) -> Int {
  if limit <= 0 { return 0 }
  found_in_all(key, step, limit - 1) + Int(is_found(key, step, limit - 1))
}

// Counts just those that are a cell's neighbors.
pub spec fn found_around(board: Board, key: Key, step: Int, cell: Int, limit: Int) -> Int {
  if limit <= 0 { return 0 }
  is_counted = is_found(key, step, limit - 1) and board.are_neighbors(cell, limit - 1)
  found_around(board, key, step, cell, limit - 1) + Int(is_counted)
}

// Counts a cell's open neighbors in the same way, apart from those that it shares with `away_from`.
pub spec fn open_around(
  board: Board,
  key: Key,
  step: Int,
  cell: Int,
  away_from: Int?,
  limit: Int,
) -> Int {
  if limit <= 0 { return 0 }
  near = limit - 1
  is_counted = is_open(key, step, near)
    and board.are_neighbors(cell, near)
    and not (away_from is some(other) and board.are_neighbors(other, near))
  open_around(board, key, step, cell, away_from, near) + Int(is_counted)
}

// Counts the open cells that only the side of a triple that's ahead touches.
pub spec fn open_ahead(board: Board, key: Key, step: Int, triple: Triple, limit: Int) -> Int {
  if limit <= 0 { return 0 }
  cell = limit - 1
  is_counted = is_open(key, step, cell) and told_by(board, key, :triple(triple), cell) is some(true)
  open_ahead(board, key, step, triple, cell) + Int(is_counted)
}

// What a count *needs* at a step: the number that it shows, less the truffles found around it.
pub spec fn needs(board: Board, clues: Clues, key: Key, step: Int, count: Int) -> Int {
  shown = if shows_count(clues, count) { clues.counts[count] else 0 } else { 0 }
  shown - found_around(board, key, step, count, board.cells.size)
}

// What the step's reason says of its clues is true when the reader gets to it.
pub spec fn has_true_reason(board: Board, clues: Clues, key: Key, step: Int) -> Bool {
  1 <= step <= key.reasons.size and is_true(board, clues, key, step, key.reasons[step - 1])
}

// The same, of any reason that a reader might think of at this step.
pub spec fn is_true(board: Board, clues: Clues, key: Key, step: Int, reason: Reason) -> Bool {
  size = board.cells.size
  names_given_clues(clues, reason) and match reason {
    :satisfied(count) => needs(board, clues, key, step, count) == 0
    :crowded(count) =>
      needs(board, clues, key, step, count) == open_around(board, key, step, count, none, size)
    :comparison(more, fewer) => needs(board, clues, key, step, more)
        - needs(board, clues, key, step, fewer)
      == open_around(board, key, step, more, fewer, size)
    :triple(triple) => {
      lead = needs(board, clues, key, step, triple.third)
        - needs(board, clues, key, step, triple.first)
        - needs(board, clues, key, step, triple.second)
      is_in_formation(board, key, step, triple)
        and open_ahead(board, key, step, triple, size)
          == if triple.is_third_ahead { lead } else { -lead }
    }
    :total => true
  }
}

// Given the earlier steps, this count by itself would allow the cell to be filled the other way.
pub spec fn leaves_in_doubt(
  board: Board,
  clues: Clues,
  key: Key,
  step: Int,
  count: Int,
  cell: Int,
) -> Bool {
  any layout: List<Bool> {
    agrees_before(key, layout, step)
      and obeys_count(board, clues, layout, count)
      and has_truffle(layout, cell) != has_truffle(key.truffles, cell)
  }
}

// A reader who took one count at a time couldn't decide any cell at this step.
pub spec fn no_count_helps(board: Board, clues: Clues, key: Key, step: Int) -> Bool {
  every count in 0..clues.counts.size {
    every cell in 0..key.steps.size {
      if shows_count(clues, count) and is_open(key, step, cell) {
        leaves_in_doubt(board, clues, key, step, count, cell)
      }
    }
  }
}

// If the step is called a comparison, its two counts share an open cell, and it had to be made.
pub spec fn is_real_if_comparison(board: Board, clues: Clues, key: Key, step: Int) -> Bool {
  if 1 <= step <= key.reasons.size and key.reasons[step - 1] is :comparison(more, fewer) {
    more != fewer
      and no_count_helps(board, clues, key, step)
      and share_open_cell(board, key, step, more, fewer)
  } else {
    true
  }
}

// The counts alone would settle no cell of the last step.
pub spec fn last_cells_need_total(board: Board, clues: Clues, key: Key) -> Bool {
  every cell in 0..key.steps.size {
    if key.steps[cell] == key.reasons.size { counts_leave_in_doubt(board, clues, key, cell) }
  }
}

pub spec fn counts_leave_in_doubt(board: Board, clues: Clues, key: Key, cell: Int) -> Bool {
  any other: List<Bool> {
    obeys_counts(board, clues, other)
      and has_truffle(other, cell) != has_truffle(key.truffles, cell)
  }
}

// Each cell of the last step has a neighbor that shows a count.
pub spec fn last_cells_touch_counts(board: Board, clues: Clues, key: Key) -> Bool {
  every cell in 0..key.steps.size {
    if key.steps[cell] == key.reasons.size {
      any near in 0..board.cells.size {
        board.are_neighbors(cell, near) and shows_count(clues, near)
      }
    }
  }
}

// The marks are in just the cells of the key's first steps, and each agrees with the key.
pub spec fn shows_first_steps(key: Key, marks: Map<Int, Mark>, step_count: Int) -> Bool {
  every cell: Int {
    marks.has(cell) == (0 <= cell < key.steps.size and 1 <= key.steps[cell] <= step_count)
      and if marks.get(cell) is some(mark) { (mark is :truffle) == has_truffle(key.truffles, cell) }
  }
}
