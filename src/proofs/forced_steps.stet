// Proves that a step leaves the reader no choice, and so that a puzzle has one answer.
import ../audit/step_checks { weight }
import ../board { Board }
import ../puzzles { Clues, Key, Reason }
import ../rules/answers { has_truffle, is_answer, truffles_around }
import ../rules/sound_keys { agrees_before, needs_no_guess, numbers_every_cell }

// How far one side of the reason is ahead of the other, among the first `limit` cells.
pub spec fn lead(board: Board, layout: [Bool], reason: Reason, limit: Int) -> Int {
  match reason {
    :satisfied(count) => -truffles_around(board, layout, count, limit)
    :crowded(count) => truffles_around(board, layout, count, limit)
    :comparison(more, fewer) =>
      truffles_around(board, layout, more, limit) - truffles_around(board, layout, fewer, limit)
    :triple(triple) => {
      by_third = truffles_around(board, layout, triple.third, limit)
        - truffles_around(board, layout, triple.first, limit)
        - truffles_around(board, layout, triple.second, limit)
      if triple.is_third_ahead { by_third } else { -by_third }
    }
    :total => 0
  }
}

// What `is_forced` tests of one cell.
pub spec fn is_at_extreme(board: Board, key: Key, step: Int, reason: Reason, cell: Int) -> Bool {
  added = weight(board, reason, cell)
  if cell < 0 or cell >= key.steps.size or key.steps[cell] < step { return true }
  if added == 0 {
    key.steps[cell] != step
  } else {
    has_truffle(key.truffles, cell) == (added > 0) and key.steps[cell] == step
  }
}

// No layout that agrees with the earlier steps has a greater lead than the key's, and one that
// matches it agrees with this step too.
pub proof fn key_has_greatest_lead(
  board: Board,
  key: Key,
  step: Int,
  reason: Reason,
  layout: [Bool],
  limit: Int,
) {
  require 0 <= limit <= key.steps.size
  require every cell in 0..limit { is_at_extreme(board, key, step, reason, cell) }

  spec shortfall = lead(board, key.truffles, reason, limit) - lead(board, layout, reason, limit)
  claim if agrees_before(key, layout, step) { shortfall >= 0 }
  claim if agrees_before(key, layout, step) and shortfall == 0 {
    every cell in 0..limit {
      if key.steps[cell] == step { has_truffle(layout, cell) == has_truffle(key.truffles, cell) }
    }
  }

  if limit > 0 {
    key_has_greatest_lead(board, key, step, reason, layout, limit - 1)
  }
}

// Any answer agrees with the key on the numbered cells, and then on each step's cells in turn.
pub proof fn answers_follow_key(board: Board, clues: Clues, key: Key, layout: [Bool], last: Int) {
  require numbers_every_cell(board, clues, key), is_answer(board, clues, key.truffles)
  require 0 <= last <= key.reasons.size
  require every step in 1..last + 1 { needs_no_guess(board, clues, key, step) }
  claim if is_answer(board, clues, layout) { agrees_before(key, layout, last + 1) }

  if last > 0 { answers_follow_key(board, clues, key, layout, last - 1) }
}
