// The part of the audit that checks that each step follows from its reason.
import ../board { Board }
import ../proofs/forced_steps { step_is_forced }
import ../puzzles { Clues, Key, Mark, Reason, Triple }
import ../rules/answers { is_answer }
import ../rules/reading { is_allowed, move_for, progress_before, told_by }
import ../rules/sound_keys { does_as_told, has_true_reason, needs_no_guess, numbers_every_cell }
import ./comparison_checks { has_formation }
import ./total_checks { is_settled_by_total }

pub fn is_justified(board: Board, clues: Clues, key: Key, step: Int) -> Bool {
  proved require numbers_every_cell(board, clues, key) and is_answer(board, clues, key.truffles)
  proved require 1 <= step <= key.reasons.size
  claim if result { needs_no_guess(board, clues, key, step) }
  claim if result {
    has_true_reason(board, clues, key, step) and does_as_told(board, key, step)
  }

  claim if result and key.reasons[step - 1] is :total { step == key.reasons.size }

  reason = key.reasons[step - 1]
  if reason is :total {
    return step == key.reasons.size and is_settled_by_total(board, clues, key)
  }

  if not has_sides(board, clues, key, step, reason) or not fills_as_told(board, key, step) {
    return false
  }

  proof step_is_forced(board, clues, key, step)
  true
}

// Whether the reason names counts that are on the sheet, and that may be used together.
fn has_sides(board: Board, clues: Clues, key: Key, step: Int, reason: Reason) -> Bool {
  proved require key.steps.size == board.cells.size
  claim result
    == (move_for(reason) is some(move)
      and is_allowed(board, clues, progress_before(key, step), move))

  match reason {
    :satisfied(cell) | :crowded(cell) => is_numbered(clues, cell)
    :comparison(more, fewer) => is_numbered(clues, more) and is_numbered(clues, fewer)
    :triple(triple) => is_numbered(clues, triple.first)
      and is_numbered(clues, triple.second)
      and is_numbered(clues, triple.third)
      and has_formation(board, key, step, triple)
    :total => false
  }
}

fn is_numbered(clues: Clues, cell: Int) -> Bool {
  0 <= cell < clues.counts.size and clues.counts[cell] is not none
}

// Whether the step has just the open cells that its reason speaks of, filled as the reason says.
fn fills_as_told(board: Board, key: Key, step: Int) -> Bool {
  proved require key.steps.size == board.cells.size and key.truffles.size == board.cells.size
  proved require 1 <= step <= key.reasons.size and key.reasons[step - 1] is not :total
  claim result == does_as_told(board, key, step)

  for cell, decided_at in key.steps {
    if decided_at < step { continue }
    is_as_told = match mark_due(board, key.reasons[step - 1], cell) {
      some(mark) => decided_at == step and key.truffles[cell] == (mark is :truffle)
      none => decided_at > step
    }

    if not is_as_told { return false }
  }

  true
}

// What the reason calls for in an open cell, if anything.
fn mark_due(board: Board, reason: Reason, cell: Int) -> Mark? {
  claim if move_for(reason) is some(move) { result == told_by(board, move, cell) }

  (is_by_more, is_by_fewer) = match reason {
    :satisfied(count) => (false, board.are_neighbors(count, cell))
    :crowded(count) => (board.are_neighbors(count, cell), false)
    :comparison(more, fewer) => (board.are_neighbors(more, cell), board.are_neighbors(fewer, cell))
    :triple(Triple { first, second, third, is_third_ahead }) => {
      is_by_third = board.are_neighbors(third, cell)
      is_by_pair = board.are_neighbors(first, cell) or board.are_neighbors(second, cell)
      if is_third_ahead { (is_by_third, is_by_pair) } else { (is_by_pair, is_by_third) }
    }
    :total => return none
  }

  if is_by_more == is_by_fewer { return none }
  if is_by_more { Mark.truffle } else { Mark.cross }
}
