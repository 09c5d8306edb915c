// Solves a puzzle as a reader would, from its clues alone and with no guesses. It always takes the
// easiest kind of step that's available, so a comparison in its key is one that had to be made.
import ./board { Board }
import ./grades { Grade, Kind }
import ./puzzles { Clues, Key, Reason, Triple, max_last_cells }

// Returns none if it gets stuck. The clues must be true of some way to bury truffles. With a
// grade, it knows just that grade's kinds of step.
pub fn solve(board: Board, clues: Clues, grade: Grade? = none) -> Key? {
  var solver = Solver(board, clues)
  while solver.open_count > 0 {
    if solver.use_single_count() or solver.use_several_counts(grade) { continue }
    if not solver.use_total(try clues.total) { return none }
  }

  take solver.key
}

// What's left to find around a numbered cell.
type Tally {
  needed: Int,
  open: Int,
  // No comparison of this kind or an easier one helped, and nothing around it has changed since.
  compared_up_to: Kind = :single,
}

fn Tally.is_decisive(self) -> Bool { @open > 0 and (@needed == 0 or @needed == @open) }

// A cell is *open* until it's decided. A numbered cell is never open.
type Solver {
  board: read Board,
  numbered: List<Int>,
  tallies: List<Tally?>,
  is_open: List<Bool>,
  open_count: Int,
  key: Key,
}

fn Solver.new(board: Board, clues: Clues) -> Solver {
  is_open = clues.counts.map(count => count is none)
  var numbered = List<Int>(), tallies = List<Tally?>()
  for cell, count in clues.counts {
    if count is some(needed) {
      numbered.push(cell)
      tallies.push(Tally { needed, open: board.neighbors[cell].count(near => is_open[near]) })
    } else {
      tallies.push(none)
    }
  }

  key = Key {
    truffles: List.filled(board.size(), false),
    steps: List.filled(board.size(), 0),
    reasons: [],
  }

  Solver { board, open_count: board.size() - numbered.size, numbered, tallies, is_open, key }
}

fn Solver.tally(self, cell: Int) -> Tally { @tallies[cell] else panic("the cell is numbered") }

// Each `use_` method takes one step, or returns false if it finds none.
fn Solver.use_single_count(edit self) -> Bool {
  cell = @numbered.first_where(cell => @tally(cell).is_decisive()) else return false
  is_truffle = @tally(cell).needed > 0
  @key.reasons.push(if is_truffle { :crowded(cell) } else { :satisfied(cell) })
  @decide_around(cell, is_truffle)
  true
}

fn Solver.use_several_counts(edit self, grade: Grade?) -> Bool {
  match grade {
    none => @use_comparison(:crossing)  // It takes the first that it finds, nested or not.
    some(:gentle) => @use_comparison(:nested)
    some(:tricky) => @use_comparison(:nested) or @use_comparison(:crossing)
    some(:fiendish) => @use_comparison(:nested) or @use_comparison(:crossing) or @use_triple()
  }
}

fn Solver.use_comparison(edit self, hardest: Kind) -> Bool {
  (more, fewer) = @find_comparison(hardest) else return false
  @key.reasons.push(:comparison(more, fewer))
  @decide_around(more, is_truffle: true, away_from: [fewer])
  @decide_around(fewer, is_truffle: false, away_from: [more])
  true
}

fn Solver.use_triple(edit self) -> Bool {
  triple = @find_triple() else return false
  Triple { first, second, third, is_third_ahead } = triple
  @key.reasons.push(:triple(triple))
  @decide_around(third, is_truffle: is_third_ahead, away_from: [first, second])
  @decide_around(first, is_truffle: not is_third_ahead, away_from: [third])
  @decide_around(second, is_truffle: not is_third_ahead, away_from: [third])
  true
}

// Decides all the cells that are left. It refuses if the counts alone would settle any of them,
// since the key would then lean on the total where a sharper reader wouldn't need it.
fn Solver.use_total(edit self, total: Int) -> Bool {
  if @open_count > max_last_cells { return false }

  last_cells = List.filled_by(@is_open.size, cell => cell).filter(cell => @is_open[cell])
  choices = subsets(last_cells).filter(choice => @completes_every_count(choice))
  is_in_doubt = last_cells.all(cell => 0 < choices.count(choice => choice.has(cell)) < choices.size)
  if not is_in_doubt { return false }

  missing = total - @key.truffle_count()
  [answer] = choices.filter(choice => choice.size == missing) else return false
  @key.reasons.push(:total)
  for cell in last_cells { @decide(cell, answer.has(cell)) }
  true
}

fn subsets(cells: [Int]) -> List<List<Int>> {
  var all: List<List<Int>> = [[]]
  for cell in cells { all += all.map(subset => subset + [cell]) }
  all
}

fn Solver.completes_every_count(self, new_truffles: [Int]) -> Bool {
  @numbered.all(cell => new_truffles.count(near => @is_beside(cell, near)) == @tally(cell).needed)
}

// Returns the two cells of a `Reason.comparison`.
fn Solver.find_comparison(edit self, hardest: Kind) -> (Int, Int)? {
  for at in 0..@numbered.size {
    cell = @numbered[at]
    if not @tally(cell).compared_up_to.is_easier_than(hardest) { continue }
    if @compare_with_others(cell, hardest) is some(pair) { return pair }
    if edit @tallies[cell] is some(tally) { tally.compared_up_to = hardest }
  }

  none
}

// Tries each numbered cell that shares an open neighbor with this one.
fn Solver.compare_with_others(self, cell: Int, hardest: Kind) -> (Int, Int)? {
  for partner in @partners(cell) {
    if @compare(cell, partner, hardest) is some(pair) { return pair }
  }

  none
}

fn Solver.compare(self, first: Int, partner: Partner, hardest: Kind) -> (Int, Int)? {
  Partner { cell: second, shared } = partner
  (only_first, only_second) = (@tally(first).open - shared, @tally(second).open - shared)
  if only_first + only_second == 0 { return none }
  if hardest is :nested and only_first > 0 and only_second > 0 { return none }

  lead = @tally(first).needed - @tally(second).needed
  if lead == only_first { return (first, second) }
  if -lead == only_second { return (second, first) }
  none
}

fn Solver.find_triple(self) -> Triple? {
  for third in @numbered {
    partners = @partners(third).sorted_by(partner => partner.cell)
    for at, first in partners {
      for second in partners[at + 1..] {
        if @compare_three(first, second, third) is some(triple) { return triple }
      }
    }
  }

  none
}

// A numbered cell that shares some open neighbors with another.
type Partner { cell: Int, shared: Int }

// Their order decides which comparison is found first, so changing it would change every puzzle.
fn Solver.partners(self, cell: Int) -> List<Partner> {
  var partners = List<Partner>()
  for near in @board.neighbors[cell] {
    if not @is_open[near] { continue }
    for other in @board.neighbors[near] {
      if other == cell or @tallies[other] is none { continue }
      match partners.find_where(partner => partner.cell == other) {
        some(at) => partners[at].shared += 1
        none => partners.push(Partner { cell: other, shared: 1 })
      }
    }
  }

  partners
}

fn Solver.compare_three(self, first: Partner, second: Partner, third: Int) -> Triple? {
  shared = first.shared + second.shared
  only_third = @tally(third).open - shared
  only_pooled = @tally(first.cell).open + @tally(second.cell).open - shared
  if only_third + only_pooled == 0 { return none }

  lead = @tally(third).needed - @tally(first.cell).needed - @tally(second.cell).needed
  if lead != only_third and -lead != only_pooled { return none }
  if @share_open_cell(first.cell, second.cell) { return none }
  Triple { first: first.cell, second: second.cell, third, is_third_ahead: lead == only_third }
}

fn Solver.share_open_cell(self, first: Int, second: Int) -> Bool {
  @board.neighbors[first].any(near => @is_open[near] and @is_beside(second, near))
}

fn Solver.is_beside(self, cell: Int, other: Int) -> Bool { @board.neighbors[cell].has(other) }

// Decides a cell's open neighbors, apart from those that it shares with `away_from`.
fn Solver.decide_around(edit self, cell: Int, is_truffle: Bool, away_from: [Int] = []) {
  for near in @board.neighbors[cell] {
    is_shared = away_from.any(other => @is_beside(other, near))
    if @is_open[near] and not is_shared { @decide(near, is_truffle) }
  }
}

fn Solver.decide(edit self, cell: Int, is_truffle: Bool) {
  @is_open[cell] = false
  @open_count -= 1
  @key.truffles[cell] = is_truffle
  @key.steps[cell] = @key.reasons.size
  for near in @board.neighbors[cell] {
    if edit @tallies[near] is some(tally) {
      tally = Tally { needed: tally.needed - Int(is_truffle), open: tally.open - 1 }
    }
  }
}
