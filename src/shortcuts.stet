// Looks for a short cut: a way for a reader to get down to the last few cells without the puzzle's
// skill, by treating the total as one more count.
import ./audit { Puzzle }
import ./board { Board }
import ./grades { Kind }
import ./proofs/arithmetic { works_if_borne_out }
import ./proofs/dead_ends { is_behind, stuck_behind_dead_end, work_goes_on }
import ./puzzles { Clues, Mark, max_last_cells }
import ./rules/fair_starts { skill_of }
import ./rules/reading {
  Move, Progress, Reader, Side, after_move, after_moves, agrees_with, can_make, gets_stuck,
  is_given, is_own, knows, progress_from, touches, would_help,
}

// One order of work stands for them all, as proofs/dead_ends.stet shows.
pub fn has_shortcut(puzzle: Puzzle, marks: Map<Int, Mark>) -> Bool {
  spec reader = Reader { lacks: skill_of(puzzle.grade), uses_total: true }
  spec start = progress_from(puzzle.clues, marks)

  proved require agrees_with(start, puzzle.key.truffles)
  claim if result { not gets_stuck(puzzle.board, puzzle.clues, reader, start) }

  // If there's none from these marks, there's none from just some of them.
  claim if not result {
    every earlier: Progress {
      if is_behind(earlier, start) { gets_stuck(puzzle.board, puzzle.clues, reader, earlier) }
    }
  }

  var progress = read_sheet(puzzle.clues, marks)
  spec var moves: List<Move> = []
  while progress.count(mark => mark is none) > max_last_cells {
    invariant agrees_with(progress, puzzle.key.truffles), is_behind(start, progress)

    // `moves` is a way for the reader to get this far, so it's the short cut if the loop ends.
    invariant can_make(puzzle.board, puzzle.clues, reader, start, moves)
    invariant progress == after_moves(puzzle.board, start, moves)

    move = find_move(puzzle, progress) else {
      prove every earlier: Progress {
        if is_behind(earlier, start) { gets_stuck(puzzle.board, puzzle.clues, reader, earlier) }
      } by {
        stuck_behind_dead_end(
          puzzle.board, puzzle.clues, puzzle.key.truffles, reader, progress, earlier,
        )
      }

      return false
    }

    proof works_if_borne_out(puzzle.board, puzzle.clues, puzzle.key.truffles, progress, move)
    proof work_goes_on(puzzle.board, puzzle.clues, reader, start, moves, move)
    spec moves = moves + [move]
    progress = pencil_in(puzzle.board, progress, move)
  }

  true
}

fn read_sheet(clues: Clues, marks: Map<Int, Mark>) -> Progress {
  claim result == progress_from(clues, marks)

  var progress = Progress()
  for cell, count in clues.counts {
    progress.push(if count is none { marks.get(cell) } else { Mark.cross })
  }

  progress
}

// Any move that the reader knows, and that would decide a cell.
fn find_move(puzzle: Puzzle, progress: Progress) -> Move? {
  proved require agrees_with(progress, puzzle.key.truffles)
  claim match result {
    some(move) => is_useful(puzzle, progress, move)
    none => every move: Move { not is_useful(puzzle, progress, move) }
  }

  sides = sides_of(puzzle.clues)
  for at, more in sides {
    invariant every done in sides[..at] {
      every fewer in sides { not is_useful(puzzle, progress, Move { more: done, fewer }) }
    }

    for other_at, fewer in sides {
      invariant every done in sides[..other_at] {
        not is_useful(puzzle, progress, Move { more, fewer: done })
      }

      if helps(puzzle, progress, Move { more, fewer }) { return Move { more, fewer } }
    }
  }

  none
}

spec fn is_useful(puzzle: Puzzle, progress: Progress, move: Move) -> Bool {
  knows(puzzle.board, Reader { lacks: skill_of(puzzle.grade), uses_total: true }, progress, move)
    and would_help(puzzle.board, puzzle.clues, progress, move)
}

// No reader who lacks a skill knows the triple, so there are no pairs.
fn sides_of(clues: Clues) -> List<Side> {
  claim every side: Side {
    result.has(side) == (is_given(clues, side) and side is not :pair(_, _))
  }

  var sides: List<Side> = [:nothing]
  if clues.total is not none { sides.push(:total) }
  for cell, count in clues.counts {
    if count is not none { sides.push(:count(cell)) }
  }

  sides
}

// A move works just if the answer bears it out, so there's no need to add up what its sides need.
fn helps(puzzle: Puzzle, progress: Progress, move: Move) -> Bool {
  proved require agrees_with(progress, puzzle.key.truffles)
  proved require is_given(puzzle.clues, move.more) and move.more is not :pair(_, _)
  proved require is_given(puzzle.clues, move.fewer) and move.fewer is not :pair(_, _)
  claim result == is_useful(puzzle, progress, move)

  proof works_if_borne_out(puzzle.board, puzzle.clues, puzzle.key.truffles, progress, move)
  truffles = own_cells(puzzle.board, progress, move.more, move.fewer)
  if not truffles.all(cell => puzzle.key.truffles[cell]) { return false }
  empty = own_cells(puzzle.board, progress, move.fewer, move.more)
  if empty.any(cell => puzzle.key.truffles[cell]) { return false }

  kind: Kind = if move.more is :nothing or move.fewer is :nothing {
    :single
  } else if truffles.is_empty() or empty.is_empty() {
    :nested
  } else {
    :crossing
  }

  skill = puzzle.grade?.hardest else Kind.nested  // With no grade, any comparison is a skill.
  truffles.size + empty.size > 0 and kind.is_easier_than(skill)
}

fn pencil_in(board: Board, progress: Progress, move: Move) -> Progress {
  proved require progress.size == board.cells.size
  claim result == after_move(board, progress, move)

  var after = copy progress
  fill(edit after, own_cells(board, progress, move.more, move.fewer), :truffle)
  fill(edit after, own_cells(board, progress, move.fewer, move.more), :cross)
  after
}

fn fill(edit progress: Progress, cells: [Int], mark: Mark) {
  claim progress.size == (old progress).size and every cell in 0..progress.size {
    progress[cell] == if cells.has(cell) { mark } else { (old progress)[cell] }
  }

  for cell in cells { progress[cell] = mark }
}

// The open cells that one side touches and the other doesn't.
fn own_cells(board: Board, progress: Progress, side: Side, other: Side) -> List<Int> {
  proved require progress.size == board.cells.size
  claim every cell: Int {
    result.has(cell) == is_own(board, progress, side, other, cell)
  }

  theirs = reach(board, other)
  reach(board, side).filter(cell => progress[cell] is none and not theirs.has(cell))
}

fn reach(board: Board, side: Side) -> List<Int> {
  claim every cell: Int { result.has(cell) == touches(board, side, cell) }

  match side {
    :nothing => []
    :count(cell) => board.neighbors[cell]
    :pair(first, second) => board.neighbors[first] + board.neighbors[second]
    :total => List.filled_by(board.size(), cell => cell)
  }
}
