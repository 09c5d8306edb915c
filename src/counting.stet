// Lemmas that turn facts about a step's cells into facts about what its counts need.
import ./board { Board, touching }
import ./puzzles { Clues, Key }
import ./rules {
  does_as_told, found_around, has_true_reason, is_answer, is_in_formation, names_given_clues,
  numbers_every_cell, truffles_around,
}

// If filling a step's cells as its reason says gives exact counts, then the reason was true.
pub proof fn reason_is_true(board: Board, clues: Clues, key: Key, step: Int) {
  require numbers_every_cell(board, clues, key), is_answer(board, clues, key.truffles)
  require 1 <= step <= key.reasons.size
  require does_as_told(board, key, step), names_given_clues(clues, key.reasons[step - 1])
  require if key.reasons[step - 1] is :triple(triple) { is_in_formation(board, key, step, triple) }
  claim has_true_reason(board, clues, key, step)
}

// The neighboring truffles that are yet to be found, among the first `limit` cells.
pub spec fn hidden_around(board: Board, key: Key, step: Int, cell: Int, limit: Int) -> Int {
  truffles_around(board, key.truffles, cell, limit) - found_around(board, key, step, cell, limit)
}

// Going through a cell's list of neighbors counts the same truffles as going through the board.
pub proof fn neighbors_hold_hidden_truffles(
  board: Board,
  key: Key,
  step: Int,
  cell: Int,
  limit: Int,
) {
  require key.truffles.size == board.cells.size, key.steps.size == board.cells.size
  require 0 <= limit <= board.cells.size
  claim touching(board.cells, cell, limit)
      .count(near => key.truffles[near] and key.steps[near] >= step)
    == hidden_around(board, key, step, cell, limit)

  if limit > 0 {
    neighbors_hold_hidden_truffles(board, key, step, cell, limit - 1)
  }
}
