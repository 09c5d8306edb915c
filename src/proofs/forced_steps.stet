// Proves that a step leaves the reader no choice, and so that a puzzle has one answer.
import ../board { Board }
import ../puzzles { Clues, Key }
import ../rules/answers { is_answer }
import ../rules/reading { is_allowed, move_for, progress_before }
import ../rules/sound_keys {
  agrees_before, does_as_told, has_true_reason, needs_no_guess, numbers_every_cell, obeys_reason,
}
import ./arithmetic { works_if_borne_out }

// If the answer has what a step's move says, then the move works. Any layout that obeys the move's
// clues then has what it says too.
pub proof fn step_is_forced(board: Board, clues: Clues, key: Key, step: Int) {
  spec progress = progress_before(key, step)

  require numbers_every_cell(board, clues, key), is_answer(board, clues, key.truffles)
  require does_as_told(board, key, step)
  require move_for(key.reasons[step - 1]) is some(move) and is_allowed(board, clues, progress, move)

  claim has_true_reason(board, clues, key, step), needs_no_guess(board, clues, key, step)

  move = move_for(key.reasons[step - 1]) else return
  works_if_borne_out(board, clues, key.truffles, progress, move)
  prove every layout: List<Bool> {
    if agrees_before(key, layout, step)
        and obeys_reason(board, clues, layout, key.reasons[step - 1]) {
      agrees_before(key, layout, step + 1)
    }
  } by {
    works_if_borne_out(board, clues, layout, progress, move)
  }
}

// Any answer agrees with the key on the numbered cells, and then on each step's cells in turn.
pub proof fn answers_follow_key(board: Board, clues: Clues, key: Key, layout: [Bool], last: Int) {
  require numbers_every_cell(board, clues, key), is_answer(board, clues, key.truffles)
  require 0 <= last <= key.reasons.size
  require every step in 1..last + 1 { needs_no_guess(board, clues, key, step) }
  claim if is_answer(board, clues, layout) { agrees_before(key, layout, last + 1) }

  if last > 0 { answers_follow_key(board, clues, key, layout, last - 1) }
}
