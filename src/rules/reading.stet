// How a reader works on a sheet. Only claims use these functions.
//
// At any moment, a reader has made some *progress*, and goes on by making a *move*. The same terms
// serve for a reader who follows the key, and for one who works in an order of their own. A `Key`,
// its `Reason`s and a head start's marks are just what gets printed, so `progress_before`,
// `move_for` and `progress_from` put each of them in these terms.
import ../board { Board }
import ../grades { Kind }
import ../puzzles { Clues, Key, Mark, Reason, Triple }
import ./answers { has_truffle, shows_count }

// What a reader knows of each cell, or none if it's still *open*. A cell that shows a count is
// known to be empty from the start.
pub type Progress = List<Mark?>

// Where a reader begins, on a sheet that has these marks.
pub spec fn progress_from(clues: Clues, marks: Map<Int, Mark>) -> Progress {
  range_list(0, clues.counts.size)
    .map(cell => if shows_count(clues, cell) { some(Mark.cross) } else { marks.get(cell) })
}

// Where a reader who follows the key has got to, when they come to this step.
pub spec fn progress_before(key: Key, step: Int) -> Progress {
  range_list(0, key.steps.size).map(cell => {
    mark = if has_truffle(key.truffles, cell) { Mark.truffle } else { Mark.cross }
    if key.steps[cell] < step { some(mark) } else { none }
  })
}

pub spec fn is_open(progress: Progress, cell: Int) -> Bool {
  0 <= cell < progress.size and progress[cell] is none
}

pub spec fn open_count(progress: Progress) -> Int { progress.count(mark => mark is none) }

// All that the reader knows is true of the layout.
pub spec fn agrees_with(progress: Progress, layout: [Bool]) -> Bool {
  layout.size == progress.size and every cell in 0..progress.size {
    if progress[cell] is some(mark) { (mark is :truffle) == has_truffle(layout, cell) }
  }
}

// One side of a comparison.
pub type Side =
  // It touches no cell and needs no truffle. To use a count by itself is to compare it with this.
  | nothing
  | count(Int)
  // Two counts that act as one, in a triple.
  | pair(Int, Int)
  // The total as one more count, which touches every cell.
  | total

// A comparison. The open cells that only `more` touches hold truffles, and those that only `fewer`
// touches are empty.
pub data Move { more: Side, fewer: Side }

// A reader has moves that no key prints, since they may use the total as a count. And the key has
// one step that's no move, since in the total's step the reader tries every way to fill the last
// cells.
pub spec fn move_for(reason: Reason) -> Move? {
  match reason {
    :satisfied(count) => Move { more: :nothing, fewer: :count(count) }
    :crowded(count) => Move { more: :count(count), fewer: :nothing }
    :comparison(more, fewer) => Move { more: :count(more), fewer: :count(fewer) }
    :triple(Triple { first, second, third, is_third_ahead }) => if is_third_ahead {
      Move { more: :count(third), fewer: :pair(first, second) }
    } else {
      Move { more: :pair(first, second), fewer: :count(third) }
    }
    :total => none
  }
}

pub spec fn is_given(clues: Clues, side: Side) -> Bool {
  match side {
    :nothing => true
    :count(count) => shows_count(clues, count)
    :pair(first, second) => shows_count(clues, first) and shows_count(clues, second)
    :total => clues.total is not none
  }
}

pub spec fn touches(board: Board, side: Side, cell: Int) -> Bool {
  // This lets proofs ask about their own lists, whose size has no limit.
  if cell < 0 or cell >= board.cells.size { return false }

  match side {
    :nothing => false
    :count(count) => board.are_neighbors(count, cell)
    :pair(first, second) => board.are_neighbors(first, cell) or board.are_neighbors(second, cell)
    :total => true
  }
}

pub spec fn share_open_cell(board: Board, progress: Progress, one: Int, other: Int) -> Bool {
  any cell in 0..progress.size {
    is_open(progress, cell)
      and touches(board, :count(one), cell)
      and touches(board, :count(other), cell)
  }
}

// A pair may only face a third count. The two share no open cell, and the third shares one with
// each.
pub spec fn is_in_formation(board: Board, progress: Progress, move: Move) -> Bool {
  match (move.more, move.fewer) {
    (:pair(first, second), :count(third)) | (:count(third), :pair(first, second)) =>
      not share_open_cell(board, progress, first, second)
        and share_open_cell(board, progress, third, first)
        and share_open_cell(board, progress, third, second)
    (:pair(_, _), _) | (_, :pair(_, _)) => false
    else => true
  }
}

// The sheet has the move's sides, and they may be compared.
pub spec fn is_allowed(board: Board, clues: Clues, progress: Progress, move: Move) -> Bool {
  is_given(clues, move.more)
    and is_given(clues, move.fewer)
    and is_in_formation(board, progress, move)
}

// The cell is open, and one side touches it but the other doesn't.
pub spec fn is_own(board: Board, progress: Progress, side: Side, other: Side, cell: Int) -> Bool {
  is_open(progress, cell) and touches(board, side, cell) and not touches(board, other, cell)
}

// Counts those, among the first `limit` cells.
pub spec fn own_count(
  board: Board,
  progress: Progress,
  side: Side,
  other: Side,
  limit: Int,
) -> Int {
  if limit <= 0 { return 0 }
  is_counted = is_own(board, progress, side, other, limit - 1)
  own_count(board, progress, side, other, limit - 1) + Int(is_counted)
}

// Counts the truffles that have been found around a count, among the first `limit` cells.
pub spec fn found_around(board: Board, progress: Progress, count: Int, limit: Int) -> Int {
  if limit <= 0 { return 0 }
  is_counted =
    progress.get(limit - 1) is some(some(:truffle)) and touches(board, :count(count), limit - 1)
  found_around(board, progress, count, limit - 1) + Int(is_counted)
}

spec fn count_needs(board: Board, clues: Clues, progress: Progress, count: Int) -> Int {
  shown = if shows_count(clues, count) { clues.counts[count] else 0 } else { 0 }
  shown - found_around(board, progress, count, progress.size)
}

// What a side *needs*: the number that it shows, less the truffles that have been found for it.
pub spec fn needs(board: Board, clues: Clues, progress: Progress, side: Side) -> Int {
  match side {
    :nothing => 0
    :count(count) => count_needs(board, clues, progress, count)
    :pair(first, second) =>
      count_needs(board, clues, progress, first) + count_needs(board, clues, progress, second)
    :total => (clues.total else 0) - progress.count(mark => mark is some(:truffle))
  }
}

// One side needs more than the other by exactly the number of open cells that only it touches.
pub spec fn works(board: Board, clues: Clues, progress: Progress, move: Move) -> Bool {
  is_allowed(board, clues, progress, move)
    and needs(board, clues, progress, move.more) - needs(board, clues, progress, move.fewer)
      == own_count(board, progress, move.more, move.fewer, progress.size)
}

// What a move says to put in an open cell, or none if it says nothing of that cell.
pub spec fn told_by(board: Board, move: Move, cell: Int) -> Mark? {
  is_by_more = touches(board, move.more, cell)
  if is_by_more == touches(board, move.fewer, cell) { return none }
  if is_by_more { Mark.truffle } else { Mark.cross }
}

pub spec fn after_move(board: Board, progress: Progress, move: Move) -> Progress {
  range_list(0, progress.size)
    .map(cell => if is_open(progress, cell) { told_by(board, move, cell) } else { progress[cell] })
}

// The move works, and would decide a cell.
pub spec fn would_help(board: Board, clues: Clues, progress: Progress, move: Move) -> Bool {
  works(board, clues, progress, move) and any cell in 0..progress.size {
    is_open(progress, cell) and told_by(board, move, cell) is not none
  }
}

// Every open cell of one side also touches the other.
pub spec fn is_within(board: Board, progress: Progress, inner: Side, outer: Side) -> Bool {
  every cell in 0..progress.size { not is_own(board, progress, inner, outer, cell) }
}

// The total touches every cell, so any comparison of it with a count is nested.
pub spec fn kind_of(board: Board, progress: Progress, move: Move) -> Kind {
  if move.more is :pair(_, _) or move.fewer is :pair(_, _) { return :triple }
  if move.more is :nothing or move.fewer is :nothing { return :single }
  is_nested = is_within(board, progress, move.more, move.fewer)
    or is_within(board, progress, move.fewer, move.more)
  if is_nested { :nested } else { :crossing }
}

pub spec fn difficulty(kind: Kind) -> Int {
  match kind {
    :single => 1
    :nested => 2
    :crossing => 3
    :triple => 4
  }
}

// A reader who knows just the kinds of step that are easier than `lacks`.
pub data Reader { lacks: Kind, uses_total: Bool }

pub spec fn knows(board: Board, reader: Reader, progress: Progress, move: Move) -> Bool {
  difficulty(kind_of(board, progress, move)) < difficulty(reader.lacks)
    and (reader.uses_total or (move.more is not :total and move.fewer is not :total))
}

// No move that the reader knows would decide a cell anywhere on the board.
pub spec fn nothing_helps(board: Board, clues: Clues, reader: Reader, progress: Progress) -> Bool {
  every move: Move {
    if knows(board, reader, progress, move) { not would_help(board, clues, progress, move) }
  }
}

// A reader's moves, in any order. Unlike a plain list, this may have any number of them.
pub spec data Work { moves: List<Move> }

pub spec fn after_moves(board: Board, start: Progress, moves: [Move]) -> Progress {
  claim result.size == start.size

  if moves.size == 0 { return start }
  after_move(board, after_moves(board, start, moves[..moves.size - 1]), moves[moves.size - 1])
}

// The reader knows each move, and it works when they get to it.
pub spec fn can_make(
  board: Board,
  clues: Clues,
  reader: Reader,
  start: Progress,
  moves: [Move],
) -> Bool {
  if moves.size == 0 { return true }
  (earlier, last) = (moves[..moves.size - 1], moves[moves.size - 1])
  progress = after_moves(board, start, earlier)
  can_make(board, clues, reader, start, earlier)
    and knows(board, reader, progress, last)
    and works(board, clues, progress, last)
}

// Whatever the reader does, more than six cells stay open.
pub spec fn gets_stuck(board: Board, clues: Clues, reader: Reader, start: Progress) -> Bool {
  every work: Work {
    if can_make(board, clues, reader, start, work.moves) {
      open_count(after_moves(board, start, work.moves)) > 6
    }
  }
}
