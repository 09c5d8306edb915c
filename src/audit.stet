// The last check of a puzzle before it's printed. It shares no reasoning with the solver.
import ./any_order { grade_is_true }
import ./board { Board }
import ./comparisons { has_formation, is_needless_comparison }
import ./counting { reason_is_true }
import ./grade_rules { easier_kinds_get_stuck, has_grade }
import ./grades { Grade }
import ./grading { deserves_grade }
import ./puzzles { Clues, Key, Reason, max_last_cells }
import ./rules {
  agrees_before, needs_no_guess, numbers_every_cell, is_answer, obeys_count, obeys_counts,
  obeys_total, truffles_around, does_as_told, has_true_reason, is_real_if_comparison,
}

// A puzzle that has passed the audit, which is the only way to make one.
pub type Puzzle {
  pub readonly board: Board,
  pub readonly clues: Clues,
  pub readonly key: Key,
  pub readonly grade: Grade?,
}
  // Every count is exact, no numbered cell holds a truffle, and any total is right.
  claim is_answer(@board, @clues, @key.truffles)
  // There's no other answer.
  claim has_one_answer(@board, @clues, @key)
  // The key decides every cell, and each step follows from its own reason and the steps before it.
  claim numbers_every_cell(@board, @clues, @key)
  claim every step in 1..@key.reasons.size + 1 { needs_no_guess(@board, @clues, @key, step) }
  // No step is padding.
  claim every step in 1..@key.reasons.size + 1 { @key.steps.has(step) }
  // Each step's reason is true, and its cells are filled as that kind of reason says.
  claim every step in 1..@key.reasons.size + 1 {
    has_true_reason(@board, @clues, @key, step) and does_as_told(@board, @key, step)
  }
  // Two counts are compared only if they overlap, and no single count would help.
  claim every step in 1..@key.reasons.size + 1 { is_real_if_comparison(@board, @clues, @key, step) }
  // Only the last step may use the total.
  claim every at in 0..@key.reasons.size - 1 { @key.reasons[at] is not :total }
  // The total is given only if the counts alone would allow another answer.
  claim if @clues.total is not none { is_ambiguous_without_total(@board, @clues, @key) }
  // It's given just when the last step uses it. That step has six cells at most, and each needs it.
  claim (@clues.total is not none) == (@key.reasons.last() is some(:total))
  claim if @clues.total is not none {
    @key.steps.count(step => step == @key.reasons.size) <= 6
      and last_cells_need_total(@board, @clues, @key)
  }
  // A graded key keeps to its grade's kinds of step, and always takes the easiest that would help.
  // It uses the hardest at least three times with more than six cells open.
  claim if @grade is some(grade) { has_grade(@board, @clues, @key, grade) }
  // A reader who knows only the easier kinds always has more than six cells open, whatever they do.
  claim if @grade is some(grade) { easier_kinds_get_stuck(@board, @clues, Map(), grade) }

spec fn has_one_answer(board: Board, clues: Clues, key: Key) -> Bool {
  every layout: List<Bool> {
    if is_answer(board, clues, layout) { layout == key.truffles }
  }
}

spec fn is_ambiguous_without_total(board: Board, clues: Clues, key: Key) -> Bool {
  any other: List<Bool> { other != key.truffles and obeys_counts(board, clues, other) }
}

spec fn last_cells_need_total(board: Board, clues: Clues, key: Key) -> Bool {
  every cell in 0..key.steps.size {
    if key.steps[cell] == key.reasons.size { counts_leave_in_doubt(board, clues, key, cell) }
  }
}

spec fn counts_leave_in_doubt(board: Board, clues: Clues, key: Key, cell: Int) -> Bool {
  any other: List<Bool> {
    obeys_counts(board, clues, other)
      and rules.has_truffle(other, cell) != rules.has_truffle(key.truffles, cell)
  }
}

pub type Flaw =
  | misnumbered
  | wrong_count
  | wrong_total
  | unjustified_step
  | needless_comparison
  | needless_total
  | wrong_grade

pub fn approve(
  take board: Board,
  take clues: Clues,
  take key: Key,
  grade: Grade? = none,
) -> Puzzle {
  // It passes the puzzle on as it was given.
  claim if succeeds {
    result.board.cells == old board.cells and result.clues == old clues and result.key == old key
  }

  claim if succeeds { result.grade == grade }

  if not is_numbered_in_order(board, clues, key) { fail Flaw.misnumbered }
  if not has_right_counts(board, clues, key.truffles) { fail Flaw.wrong_count }
  if not has_right_total(clues, key.truffles) { fail Flaw.wrong_total }
  for step in 1..key.reasons.size + 1 {
    invariant every done in 1..step { needs_no_guess(board, clues, key, done) }
    invariant every done in 1..step {
      has_true_reason(board, clues, key, done) and does_as_told(board, key, done)
    }

    invariant every done in 1..step { is_real_if_comparison(board, clues, key, done) }

    if not is_justified(board, clues, key, step) { fail Flaw.unjustified_step }
    if is_needless_comparison(board, clues, key, step) { fail Flaw.needless_comparison }
    proof reason_is_true(board, clues, key, step)
  }

  if clues.total is not none and not is_total_needed(board, clues, key) { fail Flaw.needless_total }
  if grade is some(claimed) {
    if not deserves_grade(board, clues, key, claimed) { fail Flaw.wrong_grade }
    proof grade_is_true(board, clues, key, claimed)
  }

  prove every layout: List<Bool> {
    if is_answer(board, clues, layout) { layout == key.truffles }
  } by {
    answers_follow_key(board, clues, key, layout, key.reasons.size)
  }

  Puzzle { board, clues, key, grade }
}

// Any answer agrees with the key on the numbered cells, and then on each step's cells in turn.
proof fn answers_follow_key(board: Board, clues: Clues, key: Key, layout: [Bool], last: Int) {
  require numbers_every_cell(board, clues, key), is_answer(board, clues, key.truffles)
  require 0 <= last <= key.reasons.size
  require every step in 1..last + 1 { needs_no_guess(board, clues, key, step) }
  claim if is_answer(board, clues, layout) { agrees_before(key, layout, last + 1) }

  if last > 0 { answers_follow_key(board, clues, key, layout, last - 1) }
}

// Each cell has either a count or a step, and each step has a cell.
fn is_numbered_in_order(board: Board, clues: Clues, key: Key) -> Bool {
  claim if result { numbers_every_cell(board, clues, key) }
  claim if result {
    every step in 1..key.reasons.size + 1 { key.steps.has(step) }
  }

  size = board.size()
  if clues.counts.size != size or key.truffles.size != size or key.steps.size != size {
    return false
  }

  for cell, step in key.steps {
    if step < 0 or step > key.reasons.size { return false }
    if (step == 0) != (clues.counts[cell] is not none) { return false }
  }

  for step in 1..key.reasons.size + 1 {
    if not key.steps.has(step) { return false }
  }

  true
}

fn count_around(board: Board, truffles: [Bool], cell: Int) -> Int {
  claim result == truffles_around(board, truffles, cell, truffles.size)

  var count = 0
  for near in 0..truffles.size {
    if truffles[near] and board.are_neighbors(cell, near) { count += 1 }
  }

  count
}

fn has_right_counts(board: Board, clues: Clues, truffles: [Bool]) -> Bool {
  claim result == obeys_counts(board, clues, truffles)

  if truffles.size != board.size() { return false }
  for cell, count in clues.counts {
    if count is some(shown) and (truffles[cell] or count_around(board, truffles, cell) != shown) {
      return false
    }
  }

  true
}

fn has_right_total(clues: Clues, truffles: [Bool]) -> Bool {
  claim result == obeys_total(clues, truffles)

  total = clues.total else return true
  truffles.count(is_truffle => is_truffle) == total
}

fn is_justified(board: Board, clues: Clues, key: Key, step: Int) -> Bool {
  proved require numbers_every_cell(board, clues, key) and is_answer(board, clues, key.truffles)
  proved require 1 <= step <= key.reasons.size
  claim if result { needs_no_guess(board, clues, key, step) }
  claim if result { does_as_told(board, key, step) }
  claim if result { rules.names_given_clues(clues, key.reasons[step - 1]) }
  claim if result and key.reasons[step - 1] is :total { step == key.reasons.size }
  claim if result and key.reasons[step - 1] is :triple(triple) {
    rules.is_in_formation(board, key, step, triple)
  }

  reason = key.reasons[step - 1]
  match reason {
    :satisfied(cell) | :crowded(cell) =>
      is_numbered(clues, cell) and is_forced(board, key, step, reason)
    :comparison(more, fewer) =>
      is_numbered(clues, more) and is_numbered(clues, fewer) and is_forced(board, key, step, reason)
    :triple(triple) => is_numbered(clues, triple.first)
      and is_numbered(clues, triple.second)
      and is_numbered(clues, triple.third)
      and has_formation(board, key, step, triple)
      and is_forced(board, key, step, reason)
    :total => step == key.reasons.size and is_settled_by_total(board, clues, key)
  }
}

fn is_numbered(clues: Clues, cell: Int) -> Bool {
  0 <= cell < clues.counts.size and clues.counts[cell] is not none
}

// Whether the key puts one side of the reason as far ahead of the other as the earlier steps allow,
// and this step has just the open cells that bear on that lead. Changing any of them would then
// shrink it, and no other change could make that up. A step that uses one count has an empty side.
fn is_forced(board: Board, key: Key, step: Int, reason: Reason) -> Bool {
  proved require key.steps.size == board.cells.size and key.truffles.size == board.cells.size
  claim result == every cell in 0..key.steps.size { is_at_extreme(board, key, step, reason, cell) }
  claim if result {
    every layout: List<Bool> {
      if agrees_before(key, layout, step)
          and lead(board, layout, reason, layout.size)
            == lead(board, key.truffles, reason, layout.size) {
        agrees_before(key, layout, step + 1)
      }
    }
  }

  for cell in 0..board.size() {
    // This is what `key_has_greatest_lead` needs to know.
    invariant every earlier in 0..cell { is_at_extreme(board, key, step, reason, earlier) }

    if key.steps[cell] < step { continue }
    added = weight(board, reason, cell)
    if added == 0 {
      if key.steps[cell] == step { return false }
    } else if key.truffles[cell] != (added > 0) or key.steps[cell] != step {
      return false
    }
  }

  prove every layout: List<Bool> {
    if agrees_before(key, layout, step)
        and lead(board, layout, reason, layout.size)
          == lead(board, key.truffles, reason, layout.size) {
      agrees_before(key, layout, step + 1)
    }
  } by {
    key_has_greatest_lead(board, key, step, reason, layout, board.cells.size)
  }

  true
}

// How far one side of the reason is ahead of the other, among the first `limit` cells.
spec fn lead(board: Board, layout: [Bool], reason: Reason, limit: Int) -> Int {
  match reason {
    :satisfied(count) => -truffles_around(board, layout, count, limit)
    :crowded(count) => truffles_around(board, layout, count, limit)
    :comparison(more, fewer) =>
      truffles_around(board, layout, more, limit) - truffles_around(board, layout, fewer, limit)
    :triple(triple) => {
      by_third = truffles_around(board, layout, triple.third, limit)
        - truffles_around(board, layout, triple.first, limit)
        - truffles_around(board, layout, triple.second, limit)
      if triple.is_third_ahead { by_third } else { -by_third }
    }
    :total => 0
  }
}

// What `is_forced` tests of one cell.
spec fn is_at_extreme(board: Board, key: Key, step: Int, reason: Reason, cell: Int) -> Bool {
  added = weight(board, reason, cell)
  if cell < 0 or cell >= key.steps.size or key.steps[cell] < step { return true }
  if added == 0 {
    key.steps[cell] != step
  } else {
    rules.has_truffle(key.truffles, cell) == (added > 0) and key.steps[cell] == step
  }
}

// No layout that agrees with the earlier steps has a greater lead than the key's, and one that
// matches it agrees with this step too.
proof fn key_has_greatest_lead(
  board: Board,
  key: Key,
  step: Int,
  reason: Reason,
  layout: [Bool],
  limit: Int,
) {
  require 0 <= limit <= key.steps.size
  require every cell in 0..limit { is_at_extreme(board, key, step, reason, cell) }

  spec shortfall = lead(board, key.truffles, reason, limit) - lead(board, layout, reason, limit)
  claim if agrees_before(key, layout, step) { shortfall >= 0 }
  claim if agrees_before(key, layout, step) and shortfall == 0 {
    every cell in 0..limit {
      if key.steps[cell] == step {
        rules.has_truffle(layout, cell) == rules.has_truffle(key.truffles, cell)
      }
    }
  }

  if limit > 0 {
    key_has_greatest_lead(board, key, step, reason, layout, limit - 1)
  }
}

// What a truffle in this cell adds to the reason's lead.
fn weight(board: Board, reason: Reason, cell: Int) -> Int {
  match reason {
    :satisfied(count) => -Int(board.are_neighbors(count, cell))
    :crowded(count) => Int(board.are_neighbors(count, cell))
    :comparison(more, fewer) =>
      Int(board.are_neighbors(more, cell)) - Int(board.are_neighbors(fewer, cell))
    :triple(triple) => {
      by_third = Int(board.are_neighbors(triple.third, cell))
        - Int(board.are_neighbors(triple.first, cell))
        - Int(board.are_neighbors(triple.second, cell))
      if triple.is_third_ahead { by_third } else { -by_third }
    }
    :total => 0
  }
}

fn is_settled_by_total(board: Board, clues: Clues, key: Key) -> Bool {
  proved require numbers_every_cell(board, clues, key)
  claim if result {
    every layout: List<Bool> {
      if agrees_before(key, layout, key.reasons.size) and is_answer(board, clues, layout) {
        layout == key.truffles
      }
    }
  }

  layouts = endings(key) else return false
  for at, layout in layouts {
    invariant every tried in layouts[..at] {
      if is_answer(board, clues, tried) { tried == key.truffles }
    }

    fits = has_right_total(clues, layout) and has_right_counts(board, clues, layout)
    if fits and layout != key.truffles { return false }
  }

  clues.total is not none
}

// Whether the last step uses the total, and the counts alone would settle none of its cells.
fn is_total_needed(board: Board, clues: Clues, key: Key) -> Bool {
  proved require numbers_every_cell(board, clues, key)
  claim if result {
    key.uses_total() and last_cells_need_total(board, clues, key)
  }

  claim if result {
    key.steps.count(step => step == key.reasons.size) <= max_last_cells
  }

  if not key.uses_total() { return false }
  layouts = endings(key) else return false
  for cell, step in key.steps {
    if step == key.reasons.size and not can_differ(board, clues, key, cell, layouts) {
      return false
    }
  }

  true
}

// Whether one of these layouts fits the counts, and fills the cell the other way from the key.
fn can_differ(board: Board, clues: Clues, key: Key, cell: Int, layouts: [List<Bool>]) -> Bool {
  claim if result { counts_leave_in_doubt(board, clues, key, cell) }

  for layout in layouts {
    if layout[cell] != key.truffles[cell] and has_right_counts(board, clues, layout) { return true }
  }

  false
}

// Returns the key's answer with its last step's cells filled in every possible way, or none if
// there are too many of them.
fn endings(key: Key) -> List<List<Bool>>? {
  proved require key.steps.size == key.truffles.size
    and every step in key.steps { step <= key.reasons.size }
  claim if result is not none {
    key.steps.count(step => step == key.reasons.size) <= max_last_cells
  }

  claim if result is some(layouts) {
    every layout: List<Bool> {
      if agrees_before(key, layout, key.reasons.size) { layouts.has(layout) }
    }
  }

  last_cells = key.cells_of(key.reasons.size)
  if last_cells.size > max_last_cells { return none }
  variations(key.truffles, last_cells)
}

spec fn differs_only_at(layout: [Bool], other: [Bool], cells: [Int]) -> Bool {
  other.size == layout.size
    and every cell in 0..layout.size { other[cell] == layout[cell] or cells.has(cell) }
}

fn variations(layout: [Bool], cells: [Int]) -> List<List<Bool>> {
  claim every other: List<Bool> {
    if differs_only_at(layout, other, cells) { result.has(other) }
  }

  cell = cells.first() else return [copy layout]
  var flipped = copy layout
  flipped[cell] = not layout[cell]
  variations(layout, cells[1..]) + variations(flipped, cells[1..])
}
