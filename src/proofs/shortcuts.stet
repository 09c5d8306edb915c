// Proves that a reader's moves do no more and no less than `find_move` and `pencil_in` do.
part of shortcuts

// The answer has what the move says in every open cell that it speaks of, among the first `limit`.
spec fn bears_out(
  board: Board,
  clues: Clues,
  answer: [Bool],
  marks: Map<Int, Mark>,
  move: Move,
  limit: Int,
) -> Bool {
  every cell in 0..limit {
    if is_open(clues, marks, cell) and told_by(board, move, cell) is some(mark) {
      (mark is :truffle) == has_truffle(answer, cell)
    }
  }
}

spec fn would_help(puzzle: Puzzle, marks: Map<Int, Mark>, move: Move) -> Bool {
  size = puzzle.clues.counts.size
  knows(puzzle.grade, kind_of(puzzle.board, puzzle.clues, marks, move))
    and bears_out(puzzle.board, puzzle.clues, puzzle.key.truffles, marks, move, size)
    and any cell in 0..size {
      is_open(puzzle.clues, marks, cell) and told_by(puzzle.board, move, cell) is not none
    }
}

spec fn nothing_helps(puzzle: Puzzle, marks: Map<Int, Mark>) -> Bool {
  every move: Move {
    if is_given(puzzle.clues, move.more) and is_given(puzzle.clues, move.fewer) {
      not would_help(puzzle, marks, move)
    }
  }
}

// Counts the answer's truffles that a side touches, among the first `limit` cells.
spec fn buried_by(board: Board, answer: [Bool], side: Side, limit: Int) -> Int {
  match side {
    :count(cell) => truffles_around(board, answer, cell, limit)
    :total => answer[..limit.clamp(0, answer.size)].count(is_truffle => is_truffle)
    :nothing => 0
  }
}

// Each cell that the move gets wrong adds one to the slack in its arithmetic, and nothing takes
// from it.
proof fn slack_counts_mistakes(
  board: Board,
  clues: Clues,
  answer: [Bool],
  marks: Map<Int, Mark>,
  move: Move,
  limit: Int,
) {
  require 0 <= limit <= answer.size, answer.size == clues.counts.size
  require agree_with(clues, answer, marks)
  require every cell in 0..limit { not (shows_count(clues, cell) and answer[cell]) }

  spec slack = own_count(board, clues, marks, move.more, move.fewer, limit)
    - (buried_by(board, answer, move.more, limit) - found_by(board, marks, move.more, limit))
    + (buried_by(board, answer, move.fewer, limit) - found_by(board, marks, move.fewer, limit))
  claim slack >= 0
  claim (slack == 0) == bears_out(board, clues, answer, marks, move, limit)

  if limit > 0 {
    slack_counts_mistakes(board, clues, answer, marks, move, limit - 1)
  }
}

proof fn works_if_borne_out(
  board: Board,
  clues: Clues,
  answer: [Bool],
  marks: Map<Int, Mark>,
  move: Move,
) {
  require is_answer(board, clues, answer), answer.size == clues.counts.size
  require agree_with(clues, answer, marks), is_given(clues, move.more), is_given(clues, move.fewer)
  claim works(board, clues, marks, move)
    == bears_out(board, clues, answer, marks, move, answer.size)

  slack_counts_mistakes(board, clues, answer, marks, move, answer.size)
}

proof fn none_is_own(
  board: Board,
  clues: Clues,
  marks: Map<Int, Mark>,
  side: Side,
  other: Side,
  limit: Int,
) {
  claim own_count(board, clues, marks, side, other, limit) >= 0
  claim (own_count(board, clues, marks, side, other, limit) == 0) == every cell in 0..limit {
    not (is_open(clues, marks, cell)
      and touches(board, side, cell)
      and not touches(board, other, cell))
  }

  if limit > 0 { none_is_own(board, clues, marks, side, other, limit - 1) }
}

// A reader never gets a mark beyond a sheet on which nothing helps.
proof fn work_stays_behind(
  puzzle: Puzzle,
  stuck: Map<Int, Mark>,
  start: Map<Int, Mark>,
  work: [Turn],
) {
  require agree_with(puzzle.clues, puzzle.key.truffles, stuck), nothing_helps(puzzle, stuck)
  require are_among(start, stuck),
    is_fair_work(puzzle.board, puzzle.clues, puzzle.grade, start, work)
  claim are_among(marks_after(start, work), stuck)

  if work.size > 0 {
    earlier = work[..work.size - 1]
    work_stays_behind(puzzle, stuck, start, earlier)
    turn_stays_behind(puzzle, stuck, marks_after(start, earlier), work[work.size - 1])
  }
}

// The reader's move is borne out, and is no harder with more marks, so it can't decide a cell
// that's open there.
proof fn turn_stays_behind(
  puzzle: Puzzle,
  stuck: Map<Int, Mark>,
  before: Map<Int, Mark>,
  turn: Turn,
) {
  require agree_with(puzzle.clues, puzzle.key.truffles, stuck), nothing_helps(puzzle, stuck)
  require are_among(before, stuck),
    is_fair_turn(puzzle.board, puzzle.clues, puzzle.grade, before, turn)
  claim are_among(turn.marks, stuck)

  works_if_borne_out(puzzle.board, puzzle.clues, puzzle.key.truffles, before, turn.move)
  gets_no_harder(puzzle.board, puzzle.clues, puzzle.grade, before, stuck, turn.move)
  prove not would_help(puzzle, stuck, turn.move)
}

proof fn gets_no_harder(
  board: Board,
  clues: Clues,
  grade: Grade?,
  before: Map<Int, Mark>,
  later: Map<Int, Mark>,
  move: Move,
) {
  require are_among(before, later), knows(grade, kind_of(board, clues, before, move))
  claim knows(grade, kind_of(board, clues, later, move))

  fewer_are_own(board, clues, before, later, move.more, move.fewer, clues.counts.size)
  fewer_are_own(board, clues, before, later, move.fewer, move.more, clues.counts.size)
}

proof fn fewer_are_own(
  board: Board,
  clues: Clues,
  before: Map<Int, Mark>,
  later: Map<Int, Mark>,
  side: Side,
  other: Side,
  limit: Int,
) {
  require are_among(before, later)
  claim 0
    <= own_count(board, clues, later, side, other, limit)
    <= own_count(board, clues, before, side, other, limit)

  if limit > 0 {
    fewer_are_own(board, clues, before, later, side, other, limit - 1)
  }
}

proof fn is_stuck_from(puzzle: Puzzle, stuck: Map<Int, Mark>, start: Map<Int, Mark>) {
  require agree_with(puzzle.clues, puzzle.key.truffles, stuck), nothing_helps(puzzle, stuck)
  require are_among(start, stuck), open_count(puzzle.clues, stuck, puzzle.clues.counts.size) > 6
  claim stuck_despite_total(puzzle.board, puzzle.clues, puzzle.grade, start)

  prove every work: Work {
    if is_fair_work(puzzle.board, puzzle.clues, puzzle.grade, start, work.turns) {
      open_count(puzzle.clues, marks_after(start, work.turns), puzzle.clues.counts.size) > 6
    }
  } by {
    work_stays_behind(puzzle, stuck, start, work.turns)
  }
}

proof fn every_reader_is_stuck(puzzle: Puzzle, stuck: Map<Int, Mark>) {
  require agree_with(puzzle.clues, puzzle.key.truffles, stuck), nothing_helps(puzzle, stuck)
  require open_count(puzzle.clues, stuck, puzzle.clues.counts.size) > 6
  claim every start: Map<Int, Mark> {
    if are_among(start, stuck) {
      stuck_despite_total(puzzle.board, puzzle.clues, puzzle.grade, start)
    }
  } by {
    is_stuck_from(puzzle, stuck, start)
  }
}

// A move that helps is one that a reader could really make.
proof fn work_goes_on(puzzle: Puzzle, start: Map<Int, Mark>, work: [Turn], turn: Turn) {
  spec before = marks_after(start, work)

  require is_fair_work(puzzle.board, puzzle.clues, puzzle.grade, start, work)
  require agree_with(puzzle.clues, puzzle.key.truffles, before),
    would_help(puzzle, before, turn.move)
  require is_given(puzzle.clues, turn.move.more), is_given(puzzle.clues, turn.move.fewer)
  require is_pencilled_in(puzzle.board, puzzle.clues, before, turn.move, turn.marks)

  claim is_fair_work(puzzle.board, puzzle.clues, puzzle.grade, start, work + [turn])

  works_if_borne_out(puzzle.board, puzzle.clues, puzzle.key.truffles, before, turn.move)
  prove identical((work + [turn])[..work.size], work)
}
