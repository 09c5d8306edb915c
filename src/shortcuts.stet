// Looks for a short cut: a way for a reader to get down to the last few cells without the puzzle's
// skill, by treating the total as one more count.
part proofs/shortcuts

import ./audit { Puzzle }
import ./board { Board }
import ./grades { Grade, Kind }
import ./puzzles { Clues, Mark, max_last_cells }
import ./rules/answers { has_truffle, is_answer, shows_count, truffles_around }
import ./rules/reading {
  Move, Side, Turn, Work, found_by, is_fair_turn, is_fair_work, is_given, is_open, is_pencilled_in,
  kind_of, knows, marks_after, needs, open_count, own_count, stuck_despite_total, told_by, touches,
  works,
}

// One order of work stands for them all, since a move that helps keeps helping as other cells are
// decided, and gets no harder.
pub fn has_shortcut(puzzle: Puzzle, start: Map<Int, Mark>) -> Bool {
  proved require agree_with(puzzle.clues, puzzle.key.truffles, start)
  claim if result {
    not stuck_despite_total(puzzle.board, puzzle.clues, puzzle.grade, start)
  }

  // If there's none from these marks, there's none from just some of them.
  claim if not result {
    every fewer: Map<Int, Mark> {
      if are_among(fewer, start) {
        stuck_despite_total(puzzle.board, puzzle.clues, puzzle.grade, fewer)
      }
    }
  }

  var marks = copy start
  spec var work: List<Turn> = []
  while count_open(puzzle.clues, marks) > max_last_cells {
    invariant agree_with(puzzle.clues, puzzle.key.truffles, marks), are_among(start, marks)
    invariant is_fair_work(puzzle.board, puzzle.clues, puzzle.grade, start, work)
    invariant identical(marks, marks_after(start, work))

    move = find_move(puzzle, marks) else {
      proof every_reader_is_stuck(puzzle, marks)
      return false
    }

    after = pencil_in(puzzle, marks, move)

    // `work` is a fair way to these marks, so it's the short cut if the loop ends.
    proof work_goes_on(puzzle, start, work, Turn { move, marks: after })
    spec work = work + [Turn { move, marks: after }]
    marks = after
  }

  true
}

fn count_open(clues: Clues, marks: Map<Int, Mark>) -> Int {
  claim result == open_count(clues, marks, clues.counts.size)

  var open = 0
  for cell, count in clues.counts {
    if count is none and not marks.has(cell) { open += 1 }
  }

  open
}

// Any move that the reader knows, and that would decide a cell.
fn find_move(puzzle: Puzzle, marks: Map<Int, Mark>) -> Move? {
  claim match result {
    some(move) => is_given(puzzle.clues, move.more)
      and is_given(puzzle.clues, move.fewer)
      and would_help(puzzle, marks, move)
    none => nothing_helps(puzzle, marks)
  }

  sides = sides_of(puzzle.clues)
  for at, more in sides {
    invariant every done in sides[..at] {
      every fewer in sides { not would_help(puzzle, marks, Move { more: done, fewer }) }
    }

    for other_at, fewer in sides {
      invariant every done in sides[..other_at] {
        not would_help(puzzle, marks, Move { more, fewer: done })
      }

      if helps(puzzle, marks, Move { more, fewer }) { return Move { more, fewer } }
    }
  }

  none
}

fn sides_of(clues: Clues) -> List<Side> {
  claim every side: Side { result.has(side) == is_given(clues, side) }

  var sides: List<Side> = [:nothing]
  if clues.total is not none { sides.push(:total) }
  for cell, count in clues.counts {
    if count is not none { sides.push(:count(cell)) }
  }

  sides
}

// A move works just if the answer bears it out, so there's no need to add up what its sides need.
fn helps(puzzle: Puzzle, marks: Map<Int, Mark>, move: Move) -> Bool {
  claim result == would_help(puzzle, marks, move)

  proof none_is_own(
    puzzle.board, puzzle.clues, marks, move.more, move.fewer, puzzle.clues.counts.size,
  )
  proof none_is_own(
    puzzle.board, puzzle.clues, marks, move.fewer, move.more, puzzle.clues.counts.size,
  )
  truffles = own_cells(puzzle, marks, move.more, move.fewer)
  if not truffles.all(cell => puzzle.key.truffles[cell]) { return false }
  empty = own_cells(puzzle, marks, move.fewer, move.more)
  if empty.any(cell => puzzle.key.truffles[cell]) { return false }

  kind: Kind = if move.more is :nothing or move.fewer is :nothing {
    :single
  } else if truffles.is_empty() or empty.is_empty() {
    :nested
  } else {
    :crossing
  }

  skill = puzzle.grade?.hardest else Kind.nested  // With no grade, any comparison is a skill.
  truffles.size + empty.size > 0 and kind.is_easier_than(skill)
}

fn pencil_in(puzzle: Puzzle, marks: Map<Int, Mark>, move: Move) -> Map<Int, Mark> {
  claim is_pencilled_in(puzzle.board, puzzle.clues, marks, move, result)

  var after = copy marks
  fill(edit after, own_cells(puzzle, marks, move.more, move.fewer), :truffle)
  fill(edit after, own_cells(puzzle, marks, move.fewer, move.more), :cross)
  after
}

fn fill(edit marks: Map<Int, Mark>, cells: [Int], mark: Mark) {
  claim every cell: Int {
    marks.get(cell) == if cells.has(cell) { mark } else { (old marks).get(cell) }
  }

  for cell in cells { marks[cell] = mark }
}

// The open cells that one side touches and the other doesn't.
fn own_cells(puzzle: Puzzle, marks: Map<Int, Mark>, side: Side, other: Side) -> List<Int> {
  claim every cell: Int {
    result.has(cell)
      == (is_open(puzzle.clues, marks, cell)
        and touches(puzzle.board, side, cell)
        and not touches(puzzle.board, other, cell))
  }

  theirs = reach(puzzle.board, other)
  reach(puzzle.board, side).filter(
    cell => puzzle.clues.counts[cell] is none and not marks.has(cell) and not theirs.has(cell)
  )
}

fn reach(board: Board, side: Side) -> List<Int> {
  claim every cell: Int {
    result.has(cell) == (0 <= cell < board.cells.size and touches(board, side, cell))
  }

  match side {
    :count(cell) => board.neighbors[cell]
    :total => List.filled_by(board.size(), cell => cell)
    :nothing => []
  }
}

// The marks are only in cells with no count, and each is true of the answer.
pub spec fn agree_with(clues: Clues, answer: [Bool], marks: Map<Int, Mark>) -> Bool {
  every cell: Int {
    if marks.get(cell) is some(mark) {
      0 <= cell < answer.size
        and not shows_count(clues, cell)
        and (mark is :truffle) == has_truffle(answer, cell)
    }
  }
}

pub spec fn are_among(marks: Map<Int, Mark>, others: Map<Int, Mark>) -> Bool {
  every cell: Int {
    if marks.has(cell) { others.get(cell) == marks.get(cell) }
  }
}
