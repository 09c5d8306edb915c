// Solves a puzzle as a reader would, from its clues alone and with no guesses. It always takes the
// easiest kind of step that's available, so a comparison in its key is one that had to be made.
import ./board { Board }
import ./puzzles { Clues, Key, Reason, max_last_cells }

// Returns none if it gets stuck. The clues must be true of some way to bury truffles.
pub fn solve(board: Board, clues: Clues) -> Key? {
  var solver = Solver(board, clues)
  while solver.open_count > 0 {
    if solver.use_single_count() or solver.use_comparison() { continue }
    if not solver.use_total(try clues.total) { return none }
  }

  take solver.key
}

// What's left to find around a numbered cell.
type Tally {
  needed: Int,
  open: Int,
  is_compared: Bool = false,  // No comparison helped, and nothing around it has changed since.
}

fn Tally.is_decisive(self) -> Bool { @open > 0 and (@needed == 0 or @needed == @open) }

// A cell is *open* until it's decided. A numbered cell is never open.
type Solver {
  board: read Board,
  numbered: List<Int>,
  tallies: List<Tally?>,
  is_open: List<Bool>,
  open_count: Int,
  key: Key,
}

fn Solver.new(board: Board, clues: Clues) -> Solver {
  is_open = clues.counts.map(count => count is none)
  var numbered = List<Int>(), tallies = List<Tally?>()
  for cell, count in clues.counts {
    if count is some(needed) {
      numbered.push(cell)
      tallies.push(Tally { needed, open: board.neighbors[cell].count(near => is_open[near]) })
    } else {
      tallies.push(none)
    }
  }

  key = Key {
    truffles: List.filled(board.size(), false),
    steps: List.filled(board.size(), 0),
    reasons: [],
  }

  Solver { board, open_count: board.size() - numbered.size, numbered, tallies, is_open, key }
}

fn Solver.tally(self, cell: Int) -> Tally { @tallies[cell] else panic("the cell is numbered") }

// Each `use_` method takes one step, or returns false if it finds none.
fn Solver.use_single_count(edit self) -> Bool {
  cell = @numbered.first_where(cell => @tally(cell).is_decisive()) else return false
  is_truffle = @tally(cell).needed > 0
  @key.reasons.push(if is_truffle { :crowded(cell) } else { :satisfied(cell) })
  @decide_around(cell, is_truffle)
  true
}

fn Solver.use_comparison(edit self) -> Bool {
  (more, fewer) = @find_comparison() else return false
  @key.reasons.push(:comparison(more, fewer))
  @decide_around(more, is_truffle: true, away_from: fewer)
  @decide_around(fewer, is_truffle: false, away_from: more)
  true
}

// Decides all the cells that are left. It refuses if the counts alone would settle any of them,
// since the key would then lean on the total where a sharper reader wouldn't need it.
fn Solver.use_total(edit self, total: Int) -> Bool {
  if @open_count > max_last_cells { return false }

  last_cells = List.filled_by(@is_open.size, cell => cell).filter(cell => @is_open[cell])
  choices = subsets(last_cells).filter(choice => @completes_every_count(choice))
  is_in_doubt = last_cells.all(cell => 0 < choices.count(choice => choice.has(cell)) < choices.size)
  if not is_in_doubt { return false }

  missing = total - @key.truffle_count()
  [answer] = choices.filter(choice => choice.size == missing) else return false
  @key.reasons.push(:total)
  for cell in last_cells { @decide(cell, answer.has(cell)) }
  true
}

fn subsets(cells: [Int]) -> List<List<Int>> {
  var all: List<List<Int>> = [[]]
  for cell in cells { all += all.map(subset => subset + [cell]) }
  all
}

fn Solver.completes_every_count(self, new_truffles: [Int]) -> Bool {
  @numbered.all(cell => new_truffles.count(near => @is_beside(cell, near)) == @tally(cell).needed)
}

// Returns the two cells of a `Reason.comparison`.
fn Solver.find_comparison(edit self) -> (Int, Int)? {
  for at in 0..@numbered.size {
    cell = @numbered[at]
    if @tally(cell).is_compared { continue }
    if @compare_with_others(cell) is some(pair) { return pair }
    if edit @tallies[cell] is some(tally) { tally.is_compared = true }
  }

  none
}

// Tries each numbered cell that shares an open neighbor with this one.
fn Solver.compare_with_others(self, cell: Int) -> (Int, Int)? {
  for near in @board.neighbors[cell] {
    if not @is_open[near] { continue }
    for other in @board.neighbors[near] {
      if other == cell or @tallies[other] is none { continue }
      if @compare(cell, other) is some(pair) { return pair }
    }
  }

  none
}

fn Solver.compare(self, first: Int, second: Int) -> (Int, Int)? {
  shared = @board.neighbors[first].count(near => @is_open[near] and @is_beside(second, near))
  (only_first, only_second) = (@tally(first).open - shared, @tally(second).open - shared)
  if only_first + only_second == 0 { return none }

  lead = @tally(first).needed - @tally(second).needed
  if lead == only_first { return (first, second) }
  if -lead == only_second { return (second, first) }
  none
}

fn Solver.is_beside(self, cell: Int, other: Int) -> Bool { @board.neighbors[cell].has(other) }

// Decides a cell's open neighbors, apart from those that it shares with `away_from`.
fn Solver.decide_around(edit self, cell: Int, is_truffle: Bool, away_from: Int? = none) {
  for near in @board.neighbors[cell] {
    is_shared = away_from is some(other) and @is_beside(other, near)
    if @is_open[near] and not is_shared { @decide(near, is_truffle) }
  }
}

fn Solver.decide(edit self, cell: Int, is_truffle: Bool) {
  @is_open[cell] = false
  @open_count -= 1
  @key.truffles[cell] = is_truffle
  @key.steps[cell] = @key.reasons.size
  for near in @board.neighbors[cell] {
    if edit @tallies[near] is some(tally) {
      tally = Tally { needed: tally.needed - Int(is_truffle), open: tally.open - 1 }
    }
  }
}
