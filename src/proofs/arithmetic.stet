// Proves that a move's arithmetic comes out just when the answer has what the move says.
import ../board { Board }
import ../puzzles { Clues }
import ../rules/answers { has_truffle, is_answer, truffles_around }
import ../rules/reading {
  Move, Progress, Side, agrees_with, found_for, is_given, is_open, own_count, told_by, works,
}

// The layout has what the move says in every open cell that it speaks of, among the first `limit`.
pub spec fn bears_out(
  board: Board,
  layout: [Bool],
  progress: Progress,
  move: Move,
  limit: Int,
) -> Bool {
  every cell in 0..limit {
    if is_open(progress, cell) and told_by(board, move, cell) is some(mark) {
      (mark is :truffle) == has_truffle(layout, cell)
    }
  }
}

pub proof fn works_if_borne_out(
  board: Board,
  clues: Clues,
  answer: [Bool],
  progress: Progress,
  move: Move,
) {
  require is_answer(board, clues, answer), agrees_with(progress, answer)
  require is_given(clues, move.more), is_given(clues, move.fewer)
  claim works(board, clues, progress, move) == bears_out(board, answer, progress, move, answer.size)

  slack_counts_mistakes(board, answer, progress, move, answer.size)
}

// Counts the layout's truffles for a side, among the first `limit` cells.
spec fn buried_for(board: Board, layout: [Bool], side: Side, limit: Int) -> Int {
  match side {
    :nothing => 0
    :count(count) => truffles_around(board, layout, count, limit)
    :total => layout[..limit.clamp(0, layout.size)].count(is_truffle => is_truffle)
  }
}

// Each cell that the move gets wrong adds one to the slack in its arithmetic, and nothing takes
// from it.
proof fn slack_counts_mistakes(
  board: Board,
  layout: [Bool],
  progress: Progress,
  move: Move,
  limit: Int,
) {
  require 0 <= limit <= layout.size, agrees_with(progress, layout)

  spec slack = own_count(board, progress, move.more, move.fewer, limit)
    - (buried_for(board, layout, move.more, limit) - found_for(board, progress, move.more, limit))
    + (buried_for(board, layout, move.fewer, limit) - found_for(board, progress, move.fewer, limit))
  claim slack >= 0
  claim (slack == 0) == bears_out(board, layout, progress, move, limit)

  if limit > 0 {
    slack_counts_mistakes(board, layout, progress, move, limit - 1)
  }
}
