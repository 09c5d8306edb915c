// Lemmas that turn facts about a step's cells into facts about what its counts need.
import ./board { Board, touching }
import ./puzzles { Clues, Key, Reason }
import ./rules/answers { has_truffle, is_answer, truffles_around }
import ./rules/sound_keys {
  agrees_before, does_as_told, found_around, has_true_reason, is_in_formation, is_open, is_true,
  names_given_clues, numbers_every_cell, open_around, told_by,
}

// If filling a step's cells as its reason says gives exact counts, then the reason was true.
pub proof fn reason_is_true(board: Board, clues: Clues, key: Key, step: Int) {
  require numbers_every_cell(board, clues, key), is_answer(board, clues, key.truffles)
  require 1 <= step <= key.reasons.size
  require does_as_told(board, key, step), names_given_clues(clues, key.reasons[step - 1])
  require if key.reasons[step - 1] is :triple(triple) { is_in_formation(board, key, step, triple) }
  claim has_true_reason(board, clues, key, step)
}

// The neighboring truffles that are yet to be found, among the first `limit` cells.
pub spec fn hidden_around(board: Board, key: Key, step: Int, cell: Int, limit: Int) -> Int {
  truffles_around(board, key.truffles, cell, limit) - found_around(board, key, step, cell, limit)
}

// Going through a cell's list of neighbors counts the same truffles as going through the board.
pub proof fn neighbors_hold_hidden_truffles(
  board: Board,
  key: Key,
  step: Int,
  cell: Int,
  limit: Int,
) {
  require key.truffles.size == board.cells.size, key.steps.size == board.cells.size
  require 0 <= limit <= board.cells.size
  claim touching(board.cells, cell, limit)
      .count(near => key.truffles[near] and key.steps[near] >= step)
    == hidden_around(board, key, step, cell, limit)

  if limit > 0 {
    neighbors_hold_hidden_truffles(board, key, step, cell, limit - 1)
  }
}

// The layout has what the reason says in every open cell that it speaks of, among the first
// `limit`.
pub spec fn bears_out(
  board: Board,
  key: Key,
  step: Int,
  reason: Reason,
  layout: [Bool],
  limit: Int,
) -> Bool {
  every cell in 0..limit {
    if is_open(key, step, cell) and told_by(board, key, reason, cell) is some(is_truffle) {
      has_truffle(layout, cell) == is_truffle
    }
  }
}

// A reason with one count or two is true just if the answer bears it out.
pub proof fn is_true_if_borne_out(
  board: Board,
  clues: Clues,
  key: Key,
  step: Int,
  reason: Reason,
  answer: [Bool],
) {
  require is_answer(board, clues, answer), agrees_before(key, answer, step)
  require key.steps.size == board.cells.size
  require names_given_clues(clues, reason), reason is not :triple(_) | :total
  claim is_true(board, clues, key, step, reason)
    == bears_out(board, key, step, reason, answer, board.cells.size)

  slack_counts_mistakes(board, key, step, reason, answer, board.cells.size)
}

spec fn yet_to_find(
  board: Board,
  key: Key,
  step: Int,
  layout: [Bool],
  cell: Int,
  limit: Int,
) -> Int {
  truffles_around(board, layout, cell, limit) - found_around(board, key, step, cell, limit)
}

// How far the reason's arithmetic is from being true of the layout's first `limit` cells.
spec fn slack(
  board: Board,
  key: Key,
  step: Int,
  reason: Reason,
  layout: [Bool],
  limit: Int,
) -> Int {
  match reason {
    :satisfied(count) => yet_to_find(board, key, step, layout, count, limit)
    :crowded(count) => open_around(board, key, step, count, none, limit)
      - yet_to_find(board, key, step, layout, count, limit)
    :comparison(more, fewer) => open_around(board, key, step, more, fewer, limit)
      - yet_to_find(board, key, step, layout, more, limit)
      + yet_to_find(board, key, step, layout, fewer, limit)
    :triple(_) | :total => 0
  }
}

// Each cell that the reason gets wrong adds one to the slack, and nothing takes from it.
proof fn slack_counts_mistakes(
  board: Board,
  key: Key,
  step: Int,
  reason: Reason,
  layout: [Bool],
  limit: Int,
) {
  require agrees_before(key, layout, step), 0 <= limit <= key.steps.size
  require reason is not :triple(_) | :total
  claim slack(board, key, step, reason, layout, limit) >= 0
  claim (slack(board, key, step, reason, layout, limit) == 0)
    == bears_out(board, key, step, reason, layout, limit)

  if limit > 0 {
    slack_counts_mistakes(board, key, step, reason, layout, limit - 1)
  }
}
