// What a reader can do with a sheet if they treat its total as one more count, which touches every
// cell. Only claims use these functions.
import ../board { Board }
import ../grades { Grade, Kind }
import ../puzzles { Clues, Mark }
import ./answers { shows_count }
import ./true_grades { difficulty, hardest_kind }

// One side of a comparison. To use a count by itself is to compare it with `nothing`, which touches
// no cell and needs no truffle.
pub type Side = count(Int) | total | nothing

// A step of the reader's own, which needn't be in the key. As in any comparison, the open cells
// that only `more` touches hold truffles, and those that only `fewer` touches are empty.
pub data Move { more: Side, fewer: Side }

// A move, and all the marks that are on the sheet once it's made.
pub data Turn { move: Move, marks: Map<Int, Mark> }

// Unlike a plain list, this may have any number of turns.
pub spec data Work { turns: List<Turn> }

pub spec fn is_given(clues: Clues, side: Side) -> Bool {
  match side {
    :count(cell) => shows_count(clues, cell)
    :total => clues.total is not none
    :nothing => true
  }
}

pub spec fn touches(board: Board, side: Side, cell: Int) -> Bool {
  match side {
    :count(count) => board.are_neighbors(count, cell)
    :total => true
    :nothing => false
  }
}

pub spec fn is_open(clues: Clues, marks: Map<Int, Mark>, cell: Int) -> Bool {
  0 <= cell < clues.counts.size and not shows_count(clues, cell) and not marks.has(cell)
}

// Counts the open cells among the first `limit`.
pub spec fn open_count(clues: Clues, marks: Map<Int, Mark>, limit: Int) -> Int {
  if limit <= 0 { return 0 }
  open_count(clues, marks, limit - 1) + Int(is_open(clues, marks, limit - 1))
}

// Counts those that one side touches and the other doesn't.
pub spec fn own_count(
  board: Board,
  clues: Clues,
  marks: Map<Int, Mark>,
  side: Side,
  other: Side,
  limit: Int,
) -> Int {
  if limit <= 0 { return 0 }
  cell = limit - 1
  is_counted =
    is_open(clues, marks, cell) and touches(board, side, cell) and not touches(board, other, cell)
  own_count(board, clues, marks, side, other, cell) + Int(is_counted)
}

// Counts the marked truffles that a side touches, among the first `limit` cells.
pub spec fn found_by(board: Board, marks: Map<Int, Mark>, side: Side, limit: Int) -> Int {
  if limit <= 0 { return 0 }
  is_counted = marks.get(limit - 1) is some(:truffle) and touches(board, side, limit - 1)
  found_by(board, marks, side, limit - 1) + Int(is_counted)
}

pub spec fn needs(board: Board, clues: Clues, marks: Map<Int, Mark>, side: Side) -> Int {
  shown = match side {
    :count(cell) => if shows_count(clues, cell) { clues.counts[cell] else 0 } else { 0 }
    :total => clues.total else 0
    :nothing => 0
  }

  shown - found_by(board, marks, side, clues.counts.size)
}

// One side needs more than the other by exactly the number of open cells that only it touches.
pub spec fn works(board: Board, clues: Clues, marks: Map<Int, Mark>, move: Move) -> Bool {
  is_given(clues, move.more)
    and is_given(clues, move.fewer)
    and needs(board, clues, marks, move.more) - needs(board, clues, marks, move.fewer)
      == own_count(board, clues, marks, move.more, move.fewer, clues.counts.size)
}

// The total alone is a single step. It touches every cell, so any comparison with it is nested.
pub spec fn kind_of(board: Board, clues: Clues, marks: Map<Int, Mark>, move: Move) -> Kind {
  if move.more is :nothing or move.fewer is :nothing { return :single }
  is_nested = own_count(board, clues, marks, move.more, move.fewer, clues.counts.size) == 0
    or own_count(board, clues, marks, move.fewer, move.more, clues.counts.size) == 0
  if is_nested { :nested } else { :crossing }
}

// The reader knows the kinds that are easier than the grade's hardest, or with no grade, singles.
pub spec fn knows(grade: Grade?, kind: Kind) -> Bool {
  match grade {
    some(printed) => difficulty(kind) < difficulty(hardest_kind(printed))
    none => kind is :single
  }
}

// What a move says to put in an open cell, or none if it says nothing of that cell.
pub spec fn told_by(board: Board, move: Move, cell: Int) -> Mark? {
  is_by_more = touches(board, move.more, cell)
  if is_by_more == touches(board, move.fewer, cell) { return none }
  if is_by_more { Mark.truffle } else { Mark.cross }
}

// The reader knows the move, it works, and they add just the marks that it calls for.
pub spec fn is_fair_turn(
  board: Board,
  clues: Clues,
  grade: Grade?,
  before: Map<Int, Mark>,
  turn: Turn,
) -> Bool {
  knows(grade, kind_of(board, clues, before, turn.move))
    and works(board, clues, before, turn.move)
    and is_pencilled_in(board, clues, before, turn.move, turn.marks)
}

pub spec fn is_pencilled_in(
  board: Board,
  clues: Clues,
  before: Map<Int, Mark>,
  move: Move,
  after: Map<Int, Mark>,
) -> Bool {
  every cell: Int {
    after.get(cell)
      == if is_open(clues, before, cell) { told_by(board, move, cell) } else { before.get(cell) }
  }
}

pub spec fn marks_after(start: Map<Int, Mark>, work: [Turn]) -> Map<Int, Mark> {
  if work.size == 0 { start } else { work[work.size - 1].marks }
}

// Any number of turns, in any order, that begin from the marks of a head start.
pub spec fn is_fair_work(
  board: Board,
  clues: Clues,
  grade: Grade?,
  start: Map<Int, Mark>,
  work: [Turn],
) -> Bool {
  if work.size == 0 { return true }
  earlier = work[..work.size - 1]
  is_fair_work(board, clues, grade, start, earlier)
    and is_fair_turn(board, clues, grade, marks_after(start, earlier), work[work.size - 1])
}

// Whatever the reader does, more than six cells stay open.
pub spec fn stuck_despite_total(
  board: Board,
  clues: Clues,
  grade: Grade?,
  start: Map<Int, Mark>,
) -> Bool {
  every work: Work {
    if is_fair_work(board, clues, grade, start, work.turns) {
      open_count(clues, marks_after(start, work.turns), clues.counts.size) > 6
    }
  }
}
