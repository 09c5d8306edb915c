// How a reader works on a sheet. Only claims use these.
//
// At any moment, a reader has made some *progress*, and goes on by making a *move*.
import ../board { Board }
import ../grades { Kind }
import ../puzzles { Clues, Mark }
import ./answers { has_truffle, shows_count }

// What a reader knows of each cell, or none if it's still *open*. A cell that shows a count is
// known to be empty from the start.
pub type Progress = List<Mark?>

// Where a reader begins, on a sheet that has these marks.
pub spec fn progress_from(clues: Clues, marks: Map<Int, Mark>) -> Progress {
  range_list(0, clues.counts.size)
    .map(cell => if shows_count(clues, cell) { some(Mark.cross) } else { marks.get(cell) })
}

pub spec fn is_open(progress: Progress, cell: Int) -> Bool {
  0 <= cell < progress.size and progress[cell] is none
}

pub spec fn open_count(progress: Progress) -> Int { progress.count(mark => mark is none) }

// All that the reader knows is true of the layout.
pub spec fn agrees_with(progress: Progress, layout: [Bool]) -> Bool {
  layout.size == progress.size and every cell in 0..progress.size {
    if progress[cell] is some(mark) { (mark is :truffle) == has_truffle(layout, cell) }
  }
}

// One side of a comparison. To use a count by itself is to compare it with `nothing`, which touches
// no cell and needs no truffle. The total acts as one more count, which touches every cell.
pub type Side = nothing | count(Int) | total

// A comparison. The open cells that only `more` touches hold truffles, and those that only `fewer`
// touches are empty.
pub data Move { more: Side, fewer: Side }

pub spec fn is_given(clues: Clues, side: Side) -> Bool {
  match side {
    :nothing => true
    :count(count) => shows_count(clues, count)
    :total => clues.total is not none
  }
}

// Testing the cell's range lets proofs use this on their own lists, whose size has no limit.
pub spec fn touches(board: Board, side: Side, cell: Int) -> Bool {
  match side {
    :nothing => false
    :count(count) => 0 <= cell < board.cells.size and board.are_neighbors(count, cell)
    :total => true
  }
}

// The cell is open, and one side touches it but the other doesn't.
pub spec fn is_own(board: Board, progress: Progress, side: Side, other: Side, cell: Int) -> Bool {
  is_open(progress, cell) and touches(board, side, cell) and not touches(board, other, cell)
}

// Counts those, among the first `limit` cells.
pub spec fn own_count(
  board: Board,
  progress: Progress,
  side: Side,
  other: Side,
  limit: Int,
) -> Int {
  if limit <= 0 { return 0 }
  is_counted = is_own(board, progress, side, other, limit - 1)
  own_count(board, progress, side, other, limit - 1) + Int(is_counted)
}

// Counts the truffles that have been found for a side, among the first `limit` cells.
pub spec fn found_for(board: Board, progress: Progress, side: Side, limit: Int) -> Int {
  if limit <= 0 { return 0 }
  is_counted = progress.get(limit - 1) is some(some(:truffle)) and touches(board, side, limit - 1)
  found_for(board, progress, side, limit - 1) + Int(is_counted)
}

// What a side *needs*: the number that it shows, less the truffles that have been found for it.
pub spec fn needs(board: Board, clues: Clues, progress: Progress, side: Side) -> Int {
  shown = match side {
    :nothing => 0
    :count(count) => if shows_count(clues, count) { clues.counts[count] else 0 } else { 0 }
    :total => clues.total else 0
  }

  shown - found_for(board, progress, side, progress.size)
}

// The sheet has both sides, and one needs more than the other by exactly the number of open cells
// that only it touches.
pub spec fn works(board: Board, clues: Clues, progress: Progress, move: Move) -> Bool {
  is_given(clues, move.more)
    and is_given(clues, move.fewer)
    and needs(board, clues, progress, move.more) - needs(board, clues, progress, move.fewer)
      == own_count(board, progress, move.more, move.fewer, progress.size)
}

// What a move says to put in an open cell, or none if it says nothing of that cell.
pub spec fn told_by(board: Board, move: Move, cell: Int) -> Mark? {
  is_by_more = touches(board, move.more, cell)
  if is_by_more == touches(board, move.fewer, cell) { return none }
  if is_by_more { Mark.truffle } else { Mark.cross }
}

pub spec fn after_move(board: Board, progress: Progress, move: Move) -> Progress {
  range_list(0, progress.size)
    .map(cell => if is_open(progress, cell) { told_by(board, move, cell) } else { progress[cell] })
}

// The move works, and would decide a cell.
pub spec fn would_help(board: Board, clues: Clues, progress: Progress, move: Move) -> Bool {
  works(board, clues, progress, move) and any cell in 0..progress.size {
    is_open(progress, cell) and told_by(board, move, cell) is not none
  }
}

// Every open cell of one side also touches the other.
pub spec fn is_within(board: Board, progress: Progress, inner: Side, outer: Side) -> Bool {
  every cell in 0..progress.size { not is_own(board, progress, inner, outer, cell) }
}

// The total touches every cell, so any comparison of it with a count is nested.
pub spec fn kind_of(board: Board, progress: Progress, move: Move) -> Kind {
  if move.more is :nothing or move.fewer is :nothing { return :single }
  is_nested = is_within(board, progress, move.more, move.fewer)
    or is_within(board, progress, move.fewer, move.more)
  if is_nested { :nested } else { :crossing }
}

pub spec fn difficulty(kind: Kind) -> Int {
  match kind {
    :single => 1
    :nested => 2
    :crossing => 3
    :triple => 4
  }
}

// A reader who knows just the kinds of step that are easier than `lacks`.
pub data Reader { lacks: Kind, uses_total: Bool }

pub spec fn knows(board: Board, reader: Reader, progress: Progress, move: Move) -> Bool {
  difficulty(kind_of(board, progress, move)) < difficulty(reader.lacks)
    and (reader.uses_total or (move.more is not :total and move.fewer is not :total))
}

// No move that the reader knows would decide a cell anywhere on the board.
pub spec fn nothing_helps(board: Board, clues: Clues, reader: Reader, progress: Progress) -> Bool {
  every move: Move {
    if knows(board, reader, progress, move) { not would_help(board, clues, progress, move) }
  }
}

// A reader's moves, in any order. Unlike a plain list, this may have any number of them.
pub spec data Work { moves: List<Move> }

pub spec fn after_moves(board: Board, start: Progress, moves: [Move]) -> Progress {
  claim result.size == start.size

  if moves.size == 0 { return start }
  after_move(board, after_moves(board, start, moves[..moves.size - 1]), moves[moves.size - 1])
}

// The reader knows each move, and it works when they get to it.
pub spec fn can_make(
  board: Board,
  clues: Clues,
  reader: Reader,
  start: Progress,
  moves: [Move],
) -> Bool {
  if moves.size == 0 { return true }
  (earlier, last) = (moves[..moves.size - 1], moves[moves.size - 1])
  progress = after_moves(board, start, earlier)
  can_make(board, clues, reader, start, earlier)
    and knows(board, reader, progress, last)
    and works(board, clues, progress, last)
}

// Whatever the reader does, more than six cells stay open.
pub spec fn gets_stuck(board: Board, clues: Clues, reader: Reader, start: Progress) -> Bool {
  every work: Work {
    if can_make(board, clues, reader, start, work.moves) {
      open_count(after_moves(board, start, work.moves)) > 6
    }
  }
}
