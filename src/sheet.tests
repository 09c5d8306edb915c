import random
import ./page_scanner { read_cells, read_foot, read_guide }
import ./proofreader { expect_clear_marks, expect_legible }
import ./tilings { Scale, Tiling }

fn lay(tiling: Tiling, scale: Scale) -> Board {
  var rng = random.new(1)
  Board(tiling.lay(scale, edit rng))
}

fn no_counts(board: Board) -> Clues { Clues { counts: List.filled(board.size(), none), total: 17 } }

test "a mark goes in its own cell, and the other cells stay blank" {
  board = lay(:quilt, :small)
  marks = Map.of_pairs([(3, Mark.cross), (0, Mark.truffle), (board.size() - 1, Mark.cross)])
  for at, cell in read_cells(draw(board, no_counts(board), none, 7, marks), "board") {
    expect cell.has_truffle == (at == 0)
    expect cell.has_cross == (at == 3 or at == board.size() - 1)
  }
}

test "either mark fits in any cell, and nothing on the sheet overlaps" {
  board = lay(each(Tiling.all), each(Scale.all))
  (mark, grade) = (each(Mark.all), each(none, Grade.gentle, Grade.fiendish))
  marks = Map.of_pairs(List.filled_by(board.size(), at => (at, mark)))
  svg = draw(board, no_counts(board), grade, 7, marks)
  expect read_cells(svg, "board").all(cell => cell.marks.size == 1)
  expect_clear_marks(svg)
  expect_legible(svg)
}

test "a sheet with marks has one more line under its rules, and the same foot" {
  (board, grade) = (lay(:quilt, :small), each(none, Grade.fiendish))
  plain = draw(board, no_counts(board), grade, 7)
  started = draw(board, no_counts(board), grade, 7, Map.of_pairs([(0, each(Mark.all))]))
  expect read_guide(started)
    == read_guide(plain).trim_suffix("17 truffles are buried in all.")
      + "We've made a start for you. A cross marks an empty cell. 17 truffles are buried in all."
  expect read_foot(started) == "Puzzle 7"
}
