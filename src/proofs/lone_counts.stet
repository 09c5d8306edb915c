// Proves when a count is no help by itself.
import ../board { Board }
import ../puzzles { Clues, Key }
import ../rules/answers { is_answer, obeys_count, shows_count, truffles_around }
import ../rules/reading { Move, Reader, is_open, knows, progress_before, works, would_help }
import ../rules/sound_keys { agrees_before, leaves_in_doubt, no_count_helps, numbers_every_cell }
import ../rules/true_grades { nothing_easier_helps }
import ./arithmetic { bears_out, works_if_borne_out }

// A count doesn't notice a change to a cell that it doesn't touch. Nor does it notice one to a
// neighbor, if another open neighbor changes the opposite way.
pub proof fn cell_stays_in_doubt(
  board: Board,
  clues: Clues,
  key: Key,
  step: Int,
  count: Int,
  cell: Int,
  opposite: Int?,
) {
  require numbers_every_cell(board, clues, key), obeys_count(board, clues, key.truffles, count)
  require step >= 1, shows_count(clues, count), is_open(progress_before(key, step), cell)
  require if board.are_neighbors(count, cell) {
    opposite is some(other)
      and board.are_neighbors(count, other)
      and key.steps[other] >= step
      and key.truffles[other] != key.truffles[cell]
  }

  claim leaves_in_doubt(board, clues, key, step, count, cell)

  is_truffle = key.truffles[cell]
  flipped = key.truffles.with_item_at(cell, not is_truffle)
  change_moves_count(board, key.truffles, cell, not is_truffle, count, board.cells.size)
  if board.are_neighbors(count, cell) and opposite is some(other) {
    change_moves_count(board, flipped, other, is_truffle, count, board.cells.size)

    // This is the layout that the count can't tell from the key's.
    prove obeys_count(board, clues, flipped.with_item_at(other, is_truffle), count)
  }
}

proof fn change_moves_count(
  board: Board,
  layout: [Bool],
  cell: Int,
  is_truffle: Bool,
  count: Int,
  limit: Int,
) {
  require 0 <= cell < layout.size, 0 <= limit <= layout.size
  claim truffles_around(board, layout.with_item_at(cell, is_truffle), count, limit)
      - truffles_around(board, layout, count, limit)
    == if cell < limit and board.are_neighbors(count, cell) {
      Int(is_truffle) - Int(layout[cell])
    } else {
      0
    }

  if limit > 0 {
    change_moves_count(board, layout, cell, is_truffle, count, limit - 1)
  }
}

// A move that works is borne out by every layout that obeys its count, so it leaves no doubt.
pub proof fn singles_are_no_help(board: Board, clues: Clues, key: Key, step: Int) {
  spec progress = progress_before(key, step)

  require numbers_every_cell(board, clues, key), is_answer(board, clues, key.truffles)
  require no_count_helps(board, clues, key, step)

  claim nothing_easier_helps(board, clues, key, step, :nested)

  prove every move: Move {
    if knows(board, Reader { lacks: :nested, uses_total: false }, progress, move) {
      not would_help(board, clues, progress, move)
    }
  } by {
    if works(board, clues, progress, move) {
      if move.more is :count(count) { single_is_no_help(board, clues, key, step, count, move) }
      if move.fewer is :count(count) { single_is_no_help(board, clues, key, step, count, move) }
    }
  }
}

proof fn single_is_no_help(
  board: Board,
  clues: Clues,
  key: Key,
  step: Int,
  count: Int,
  move: Move,
) {
  spec progress = progress_before(key, step)

  require numbers_every_cell(board, clues, key), is_answer(board, clues, key.truffles)
  require no_count_helps(board, clues, key, step), works(board, clues, progress, move)
  require move == Move { more: :count(count), fewer: :nothing }
    or move == Move { more: :nothing, fewer: :count(count) }

  claim not would_help(board, clues, progress, move)

  works_if_borne_out(board, clues, key.truffles, progress, move)
  prove every layout: List<Bool> {
    if agrees_before(key, layout, step) and obeys_count(board, clues, layout, count) {
      bears_out(board, layout, progress, move, layout.size)
    }
  } by {
    // The same lemma, the other way round: the move works, so this layout bears it out too.
    works_if_borne_out(board, clues, layout, progress, move)
  }
}
