// Proves that a move's arithmetic comes out just when the answer has what the move says.
import ../board { Board, touching }
import ../puzzles { Clues, Key }
import ../rules/answers { has_truffle, truffles_around }
import ../rules/reading {
  Move, Progress, Side, agrees_with, found_around, is_allowed, is_in_formation, is_open, own_count,
  progress_before, told_by, works,
}
import ../rules/sound_keys { obeys_side }

// The layout has what the move says in every open cell that it speaks of, among the first `limit`.
pub spec fn bears_out(
  board: Board,
  layout: [Bool],
  progress: Progress,
  move: Move,
  limit: Int,
) -> Bool {
  every cell in 0..limit {
    if is_open(progress, cell) and told_by(board, move, cell) is some(mark) {
      (mark is :truffle) == has_truffle(layout, cell)
    }
  }
}

// The layout needn't be the answer, so long as it obeys the clues that the move uses.
pub proof fn works_if_borne_out(
  board: Board,
  clues: Clues,
  layout: [Bool],
  progress: Progress,
  move: Move,
) {
  require layout.size == board.cells.size, agrees_with(progress, layout)
  require is_allowed(board, clues, progress, move)
  require obeys_side(board, clues, layout, move.more), obeys_side(board, clues, layout, move.fewer)
  claim works(board, clues, progress, move) == bears_out(board, layout, progress, move, layout.size)

  slack_counts_mistakes(board, layout, progress, move, layout.size)
}

// The layout's truffles around a count that are yet to be found, among the first `limit` cells.
spec fn hidden_around(
  board: Board,
  layout: [Bool],
  progress: Progress,
  count: Int,
  limit: Int,
) -> Int {
  truffles_around(board, layout, count, limit) - found_around(board, progress, count, limit)
}

// The same for any side.
spec fn hidden_for(
  board: Board,
  layout: [Bool],
  progress: Progress,
  side: Side,
  limit: Int,
) -> Int {
  match side {
    :nothing => 0
    :count(count) => hidden_around(board, layout, progress, count, limit)
    :pair(first, second) => hidden_around(board, layout, progress, first, limit)
      + hidden_around(board, layout, progress, second, limit)
    :total => layout[..limit.clamp(0, layout.size)].count(is_truffle => is_truffle)
      - progress[..limit.clamp(0, progress.size)].count(mark => mark is some(:truffle))
  }
}

// Each cell that the move gets wrong adds one to the slack in its arithmetic, and nothing takes
// from it.
proof fn slack_counts_mistakes(
  board: Board,
  layout: [Bool],
  progress: Progress,
  move: Move,
  limit: Int,
) {
  require 0 <= limit <= layout.size, layout.size == board.cells.size
  require agrees_with(progress, layout), is_in_formation(board, progress, move)

  spec slack = own_count(board, progress, move.more, move.fewer, limit)
    - hidden_for(board, layout, progress, move.more, limit)
    + hidden_for(board, layout, progress, move.fewer, limit)
  claim slack >= 0
  claim (slack == 0) == bears_out(board, layout, progress, move, limit)

  if limit > 0 {
    slack_counts_mistakes(board, layout, progress, move, limit - 1)
  }
}

// Going through a count's list of neighbors finds the same truffles as going through the board.
pub proof fn neighbors_hold_hidden_truffles(
  board: Board,
  key: Key,
  step: Int,
  count: Int,
  limit: Int,
) {
  require key.truffles.size == board.cells.size, key.steps.size == board.cells.size
  require 0 <= limit <= board.cells.size
  claim touching(board.cells, count, limit)
      .count(near => key.truffles[near] and key.steps[near] >= step)
    == hidden_around(board, key.truffles, progress_before(key, step), count, limit)

  if limit > 0 {
    neighbors_hold_hidden_truffles(board, key, step, count, limit - 1)
  }
}
