// Proves when a count is no help by itself.
import ../board { Board }
import ../puzzles { Clues, Key }
import ../rules/answers { is_answer, obeys_count }
import ../rules/reading { Move, Reader, knows, progress_before, works, would_help }
import ../rules/sound_keys { agrees_before, no_count_helps, numbers_every_cell }
import ../rules/true_grades { nothing_easier_helps }
import ./arithmetic { bears_out, works_if_borne_out }

// A move that works is borne out by every layout that obeys its count, so it leaves no doubt.
pub proof fn singles_are_no_help(board: Board, clues: Clues, key: Key, step: Int) {
  spec progress = progress_before(key, step)

  require numbers_every_cell(board, clues, key), is_answer(board, clues, key.truffles)
  require no_count_helps(board, clues, key, step)

  claim nothing_easier_helps(board, clues, key, step, :nested)

  prove every move: Move {
    if knows(board, Reader { lacks: :nested, uses_total: false }, progress, move) {
      not would_help(board, clues, progress, move)
    }
  } by {
    if works(board, clues, progress, move) {
      if move.more is :count(count) { single_is_no_help(board, clues, key, step, count, move) }
      if move.fewer is :count(count) { single_is_no_help(board, clues, key, step, count, move) }
    }
  }
}

proof fn single_is_no_help(
  board: Board,
  clues: Clues,
  key: Key,
  step: Int,
  count: Int,
  move: Move,
) {
  spec progress = progress_before(key, step)

  require numbers_every_cell(board, clues, key), is_answer(board, clues, key.truffles)
  require no_count_helps(board, clues, key, step), works(board, clues, progress, move)
  require move == Move { more: :count(count), fewer: :nothing }
    or move == Move { more: :nothing, fewer: :count(count) }

  claim not would_help(board, clues, progress, move)

  works_if_borne_out(board, clues, key.truffles, progress, move)
  prove every layout: List<Bool> {
    if agrees_before(key, layout, step) and obeys_count(board, clues, layout, count) {
      bears_out(board, layout, progress, move, layout.size)
    }
  } by {
    works_if_borne_out(board, clues, layout, progress, move)
  }
}
