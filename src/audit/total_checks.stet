// The part of the audit that checks the total's step, by trying every way to fill its cells.
import ../board { Board }
import ../puzzles { Clues, Key, max_last_cells }
import ../rules/answers { is_answer }
import ../rules/sound_keys {
  agrees_before, counts_leave_in_doubt, last_cells_need_total, numbers_every_cell,
}
import ./clue_checks { has_right_counts, has_right_total }

pub fn is_settled_by_total(board: Board, clues: Clues, key: Key) -> Bool {
  proved require numbers_every_cell(board, clues, key)
  claim if result {
    every layout: List<Bool> {
      if agrees_before(key, layout, key.reasons.size) and is_answer(board, clues, layout) {
        layout == key.truffles
      }
    }
  }

  layouts = endings(key) else return false
  for layout in layouts {
    fits = has_right_total(clues, layout) and has_right_counts(board, clues, layout)
    if fits and layout != key.truffles { return false }
  }

  clues.total is not none
}

// Whether the last step uses the total, and the counts alone would settle none of its cells.
pub fn is_total_needed(board: Board, clues: Clues, key: Key) -> Bool {
  proved require numbers_every_cell(board, clues, key)
  claim if result {
    key.uses_total() and last_cells_need_total(board, clues, key)
  }

  claim if result {
    key.steps.count(step => step == key.reasons.size) <= max_last_cells
  }

  if not key.uses_total() { return false }
  layouts = endings(key) else return false
  for cell, step in key.steps {
    if step == key.reasons.size and not can_differ(board, clues, key, cell, layouts) {
      return false
    }
  }

  true
}

// Whether one of these layouts fits the counts, and fills the cell the other way from the key.
fn can_differ(board: Board, clues: Clues, key: Key, cell: Int, layouts: [List<Bool>]) -> Bool {
  claim if result { counts_leave_in_doubt(board, clues, key, cell) }

  for layout in layouts {
    if layout[cell] != key.truffles[cell] and has_right_counts(board, clues, layout) { return true }
  }

  false
}

// Returns the key's answer with its last step's cells filled in every possible way, or none if
// there are too many of them.
fn endings(key: Key) -> List<List<Bool>>? {
  proved require key.steps.size == key.truffles.size
    and every step in key.steps { step <= key.reasons.size }
  claim if result is not none {
    key.steps.count(step => step == key.reasons.size) <= max_last_cells
  }

  claim if result is some(layouts) {
    every layout: List<Bool> {
      if agrees_before(key, layout, key.reasons.size) { layouts.has(layout) }
    }
  }

  last_cells = key.cells_of(key.reasons.size)
  if last_cells.size > max_last_cells { return none }
  variations(key.truffles, last_cells)
}

spec fn differs_only_at(layout: [Bool], other: [Bool], cells: [Int]) -> Bool {
  other.size == layout.size
    and every cell in 0..layout.size { other[cell] == layout[cell] or cells.has(cell) }
}

fn variations(layout: [Bool], cells: [Int]) -> List<List<Bool>> {
  claim every other: List<Bool> {
    if differs_only_at(layout, other, cells) { result.has(other) }
  }

  cell = cells.first() else return [copy layout]
  var flipped = copy layout
  flipped[cell] = not layout[cell]
  variations(layout, cells[1..]) + variations(flipped, cells[1..])
}
