// The part of the audit that checks that each step follows from its reason.
import ../board { Board }
import ../proofs/forced_steps { is_at_extreme, key_has_greatest_lead, lead }
import ../puzzles { Clues, Key, Reason }
import ../rules/answers { is_answer }
import ../rules/sound_keys {
  agrees_before, does_as_told, is_in_formation, names_given_clues, needs_no_guess,
  numbers_every_cell,
}
import ./comparison_checks { has_formation }
import ./total_checks { is_settled_by_total }

pub fn is_justified(board: Board, clues: Clues, key: Key, step: Int) -> Bool {
  proved require numbers_every_cell(board, clues, key) and is_answer(board, clues, key.truffles)
  proved require 1 <= step <= key.reasons.size
  claim if result { needs_no_guess(board, clues, key, step) }
  claim if result { does_as_told(board, key, step) }
  claim if result { names_given_clues(clues, key.reasons[step - 1]) }
  claim if result and key.reasons[step - 1] is :total { step == key.reasons.size }
  claim if result and key.reasons[step - 1] is :triple(triple) {
    is_in_formation(board, key, step, triple)
  }

  reason = key.reasons[step - 1]
  match reason {
    :satisfied(cell) | :crowded(cell) =>
      is_numbered(clues, cell) and is_forced(board, key, step, reason)
    :comparison(more, fewer) =>
      is_numbered(clues, more) and is_numbered(clues, fewer) and is_forced(board, key, step, reason)
    :triple(triple) => is_numbered(clues, triple.first)
      and is_numbered(clues, triple.second)
      and is_numbered(clues, triple.third)
      and has_formation(board, key, step, triple)
      and is_forced(board, key, step, reason)
    :total => step == key.reasons.size and is_settled_by_total(board, clues, key)
  }
}

fn is_numbered(clues: Clues, cell: Int) -> Bool {
  0 <= cell < clues.counts.size and clues.counts[cell] is not none
}

// Whether the key puts one side of the reason as far ahead of the other as the earlier steps allow,
// and this step has just the open cells that bear on that lead. Changing any of them would then
// shrink it, and no other change could make that up. A step that uses one count has an empty side.
fn is_forced(board: Board, key: Key, step: Int, reason: Reason) -> Bool {
  proved require key.steps.size == board.cells.size and key.truffles.size == board.cells.size
  claim result == every cell in 0..key.steps.size { is_at_extreme(board, key, step, reason, cell) }
  claim if result {
    every layout: List<Bool> {
      if agrees_before(key, layout, step)
          and lead(board, layout, reason, layout.size)
            == lead(board, key.truffles, reason, layout.size) {
        agrees_before(key, layout, step + 1)
      }
    }
  }

  for cell in 0..board.size() {
    // This is what `key_has_greatest_lead` needs to know.
    invariant every earlier in 0..cell { is_at_extreme(board, key, step, reason, earlier) }

    if key.steps[cell] < step { continue }
    added = weight(board, reason, cell)
    if added == 0 {
      if key.steps[cell] == step { return false }
    } else if key.truffles[cell] != (added > 0) or key.steps[cell] != step {
      return false
    }
  }

  prove every layout: List<Bool> {
    if agrees_before(key, layout, step)
        and lead(board, layout, reason, layout.size)
          == lead(board, key.truffles, reason, layout.size) {
      agrees_before(key, layout, step + 1)
    }
  } by {
    key_has_greatest_lead(board, key, step, reason, layout, board.cells.size)
  }

  true
}

// What a truffle in this cell adds to the reason's lead.
pub fn weight(board: Board, reason: Reason, cell: Int) -> Int {
  match reason {
    :satisfied(count) => -Int(board.are_neighbors(count, cell))
    :crowded(count) => Int(board.are_neighbors(count, cell))
    :comparison(more, fewer) =>
      Int(board.are_neighbors(more, cell)) - Int(board.are_neighbors(fewer, cell))
    :triple(triple) => {
      by_third = Int(board.are_neighbors(triple.third, cell))
        - Int(board.are_neighbors(triple.first, cell))
        - Int(board.are_neighbors(triple.second, cell))
      if triple.is_third_ahead { by_third } else { -by_third }
    }
    :total => 0
  }
}
