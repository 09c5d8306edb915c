// What a puzzle is made of. Each list that's about cells has an item for every cell of the board.

// The most cells that are left to the total. A reader can try every way to fill so few.
pub const max_last_cells = 6

// All that the sheet tells a reader, apart from the board and any head start.
pub data Clues {
  counts: List<Int?>,  // none for a cell that the reader has to decide
  total: Int? = none,
}

// What a head start or a reader puts in a cell. A cross says that it's empty.
pub type Mark = truffle | cross

// Why some cells can be decided. Each Int is a cell that shows a count.
pub type Reason =
  // The count has all its truffles, so its undecided neighbors are empty.
  | satisfied(Int)
  // The count needs a truffle in each of its undecided neighbors.
  | crowded(Int)
  // To get as far ahead of `fewer` as it has to, `more` needs every undecided neighbor that they
  // don't share. So those hold truffles, and the ones that only `fewer` has are empty.
  | comparison(more: Int, fewer: Int)
  // The same, with two counts on one side.
  | triple(Triple)
  // Of the ways to fill the last few cells that fit the counts, only one makes the total.
  | total

// `first` and `second` share no open cell, so they act as one count. `third` shares an open cell
// with each, and is compared with the two together.
pub data Triple { first: Int, second: Int, third: Int, is_third_ahead: Bool }

// The answer, and the way to it.
pub data Key {
  truffles: List<Bool>,
  steps: List<Int>,       // the step that decides each cell, from 1, or 0 if the cell shows a count
  reasons: List<Reason>,  // step 1's comes first
}

pub fn Key.truffle_count(self) -> Int { @truffles.count(is_truffle => is_truffle) }

pub fn Key.uses_total(self) -> Bool { @reasons.last() == Reason.total }

pub fn Key.comparison_count(self) -> Int {
  @reasons.count(reason => reason is :comparison(_, _) | :triple(_))
}

// Returns the cells that a step decides.
pub fn Key.cells_of(self, step: Int) -> List<Int> {
  claim result.size == @steps.count(decided_at => decided_at == step)
  claim every cell in 0..@steps.size {
    if @steps[cell] == step { result.has(cell) }
  }

  var cells = List<Int>()
  for cell, decided_at in @steps {
    if decided_at == step { cells.push(cell) }
  }

  cells
}
