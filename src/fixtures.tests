// Small boards for tests that are worked out by hand.
import ./audit { Puzzle }
import ./board { Board, Cell, Point }
import ./puzzles { Clues, Key, Triple }
import ./solver

// A plain grid of squares, whose cells are in reading order.
pub fn grid(columns: Int, rows: Int) -> Board {
  var cells = List<Cell>()
  for y in 0..rows {
    for x in 0..columns {
      corners = [(0, 0), (1, 0), (1, 1), (0, 1)].map(((dx, dy)) => Point { x: x + dx, y: y + dy })
      cells.push(Cell { shape: :square, corners })
    }
  }

  Board(cells)
}

// Solves and audits these clues on a grid.
pub fn grid_puzzle(columns: Int, rows: Int, clues: Clues) -> Puzzle {
  board = grid(columns, rows)
  audit.approve(board, clues, solver.solve(board, clues) else panic("it's solved"))
}

// Reads a picture such as "1. .2", with a digit for a count. Spaces only set the rows apart.
pub fn clues_of(picture: Str, total: Int? = none) -> Clues {
  counts = picture.replace(" ", "").bytes.map(mark => mark.to_digit(10).map(digit => Int(digit)))
  Clues { counts, total }
}

// Reads the same kind of picture, with a star for a truffle.
pub fn truffles_of(picture: Str) -> List<Bool> {
  picture.replace(" ", "").bytes.map(mark => mark == '*')
}

// These two open with a triple, one each way round, on a grid of four by three.
pub fn third_ahead() -> (Clues, Key) {
  triple = Triple { first: 3, second: 4, third: 1, is_third_ahead: true }
  key = Key {
    truffles: truffles_of(".... .**. ...*"),
    steps: [3, 0, 3, 0, 0, 2, 2, 1, 1, 1, 0, 2],
    reasons: [:triple(triple), :crowded(10), :satisfied(1)],
  }

  (clues_of(".2.1 1... ..3."), key)
}

pub fn two_ahead() -> (Clues, Key) {
  triple = Triple { first: 7, second: 8, third: 1, is_third_ahead: false }
  key = Key {
    truffles: truffles_of("..** *... .*.*"),
    steps: [1, 0, 3, 1, 3, 2, 2, 0, 0, 1, 0, 1],
    reasons: [:triple(triple), :satisfied(10), :crowded(1)],
  }

  (clues_of(".2.. ...3 2.2."), key)
}

pub type Spot = truffle | blank | numbered

// The true counts for a board that holds these spots.
pub fn clues_for(board: Board, spots: [Spot]) -> Clues {
  var counts = List<Int?>()
  for cell, spot in spots {
    count = board.neighbors[cell].count(near => spots[near] is :truffle)
    counts.push(if spot is :numbered { count } else { none })
  }

  Clues { counts }
}

// Finds every answer by trying every way to fill the board.
pub fn all_answers(board: Board, clues: Clues) -> List<List<Bool>> {
  var answers = List<List<Bool>>()
  for bits in 0..(1 << board.size()) {
    truffles = List.filled_by(board.size(), cell => ((bits >> cell) & 1) == 1)
    var fits = clues.total is none or clues.total == truffles.count(is_truffle => is_truffle)
    for cell, count in clues.counts {
      around = board.neighbors[cell].count(near => truffles[near])
      if count is some(shown) and (truffles[cell] or around != shown) { fits = false }
    }

    if fits { answers.push(truffles) }
  }

  answers
}
