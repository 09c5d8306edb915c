// Solves a puzzle as a reader would, from its clues alone and with no guesses. It always takes the
// easiest kind of step that's available, so a comparison in its key is one that had to be made.
import ./board { Board }
import ./puzzles { Clues, Key, Reason }

// Returns none if it gets stuck. The clues must be true of some way to bury truffles.
pub fn solve(board: Board, clues: Clues) -> Key? {
  var solver = Solver(board, clues)
  while solver.open_count > 0 {
    reason = try (solver.find_single_count() else solver.find_comparison())
    solver.apply(reason)
  }

  take solver.key
}

// What's left to find around a numbered cell.
type Tally {
  needed: Int,
  open: Int,
  is_compared: Bool = false,  // No comparison helped, and nothing around it has changed since.
}

// A cell is *open* until it's decided. A numbered cell is never open.
type Solver {
  board: read Board,
  numbered: List<Int>,
  tallies: List<Tally?>,
  is_open: List<Bool>,
  open_count: Int,
  key: Key,
}

fn Solver.new(board: Board, clues: Clues) -> Solver {
  is_open = clues.counts.map(count => count is none)
  var numbered = List<Int>(), tallies = List<Tally?>()
  for cell, count in clues.counts {
    if count is some(needed) {
      numbered.push(cell)
      tallies.push(Tally { needed, open: board.neighbors[cell].count(near => is_open[near]) })
    } else {
      tallies.push(none)
    }
  }

  key = Key {
    truffles: List.filled(board.size(), false),
    steps: List.filled(board.size(), 0),
    reasons: [],
  }

  Solver { board, open_count: board.size() - numbered.size, numbered, tallies, is_open, key }
}

fn Solver.tally(self, cell: Int) -> Tally { @tallies[cell] else panic("the cell is numbered") }

fn Solver.find_single_count(self) -> Reason? {
  for cell in @numbered {
    tally = @tally(cell)
    if tally.open == 0 { continue }
    if tally.needed == 0 { return :satisfied(cell) }
    if tally.needed == tally.open { return :crowded(cell) }
  }

  none
}

fn Solver.find_comparison(edit self) -> Reason? {
  for at in 0..@numbered.size {
    cell = @numbered[at]
    if @tally(cell).is_compared { continue }
    if @compare_with_others(cell) is some(reason) { return reason }
    if edit @tallies[cell] is some(tally) { tally.is_compared = true }
  }

  none
}

// Tries each numbered cell that shares an open neighbor with this one.
fn Solver.compare_with_others(self, cell: Int) -> Reason? {
  for near in @board.neighbors[cell] {
    if not @is_open[near] { continue }
    for other in @board.neighbors[near] {
      if other == cell or @tallies[other] is none { continue }
      if @compare(cell, other) is some(reason) { return reason }
    }
  }

  none
}

fn Solver.compare(self, first: Int, second: Int) -> Reason? {
  shared = @board.neighbors[first].count(near => @is_open[near] and @is_beside(second, near))
  (only_first, only_second) = (@tally(first).open - shared, @tally(second).open - shared)
  if only_first + only_second == 0 { return none }

  lead = @tally(first).needed - @tally(second).needed
  if lead == only_first { return :comparison(more: first, fewer: second) }
  if -lead == only_second { return :comparison(more: second, fewer: first) }
  none
}

fn Solver.is_beside(self, cell: Int, other: Int) -> Bool { @board.neighbors[cell].has(other) }

fn Solver.apply(edit self, reason: Reason) {
  @key.reasons.push(reason)
  match reason {
    :satisfied(cell) => @decide_around(cell, is_truffle: false)
    :crowded(cell) => @decide_around(cell, is_truffle: true)
    :comparison(more, fewer) => {
      @decide_around(more, is_truffle: true, away_from: fewer)
      @decide_around(fewer, is_truffle: false, away_from: more)
    }
  }
}

// Decides a cell's open neighbors, apart from those that it shares with `away_from`.
fn Solver.decide_around(edit self, cell: Int, is_truffle: Bool, away_from: Int? = none) {
  for near in @board.neighbors[cell] {
    is_shared = away_from is some(other) and @is_beside(other, near)
    if @is_open[near] and not is_shared { @decide(near, is_truffle) }
  }
}

fn Solver.decide(edit self, cell: Int, is_truffle: Bool) {
  @is_open[cell] = false
  @open_count -= 1
  @key.truffles[cell] = is_truffle
  @key.steps[cell] = @key.reasons.size
  for near in @board.neighbors[cell] {
    if edit @tallies[near] is some(tally) {
      tally = Tally { needed: tally.needed - Int(is_truffle), open: tally.open - 1 }
    }
  }
}
