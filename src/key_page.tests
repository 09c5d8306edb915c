import random
import ./board { Board }
import ./fixtures { clues_of, grid_puzzle }
import ./grades { Grade }
import ./key_sentences { explain }
import ./maker { Recipe }
import ./page_scanner { read_cells, read_guide, read_steps, read_tally }
import ./proofreader { expect_legible }
import ./puzzles { Clues }
import ./tilings { Scale, Tiling }

test "the page says when a comparison works, and which side gets the truffles" {
  guide = read_guide(draw(grid_puzzle(3, 2, clues_of(each("121 ...", "111 ..."))), 0, ""))
  expect guide.contains("by exactly the number of open (undecided) cells that only it touches")
  expect guide.contains("Those cells then hold truffles")
}

test "each cell shows its step, and each step is listed" {
  puzzle = maker.make(Recipe { tiling: :quilt, scale: :small, ending: :total, seed: 1 })
  svg = draw(puzzle, 0, "")
  cells = read_cells(svg, "board")
  expect cells.map(cell => cell.has_truffle) == puzzle.key.truffles
  for at, cell in cells {
    expect cell.labels == ["{puzzle.clues.counts[at] else puzzle.key.steps[at]}"]
  }

  for step in 1..=puzzle.key.reasons.size { expect svg.contains(">{explain(puzzle, step)}<") }
}

// Draws a key with the longest sentences, and with the widest name or step number in every cell.
fn crowded_key(board: Board, step_count: Int, shows_counts: Bool, grade: Grade? = none) -> Text {
  style = Style(grade)
  layout = Layout(style, step_count)
  view = View.fitting(board.cells, layout.board_area())
  var cells = view.empty_board(board, Clues { counts: List.filled(board.size(), none) })
  for at, cell in board.cells {
    if shows_counts {
      cells.add(lettered_count(view.room(cell), board.neighbors[at].size, "DW"))
    } else {
      cells.add(decided_cell(view.room(cell), step_count, is_truffle: at % 2 == 0))
    }
  }

  var rows = List.filled(step_count - 1, longest_row(grade))
  rows.push(Row { sentence: "The total leaves 2 for these 6 cells.", kind: none })
  body: Html = "{guide_lines(style, true)}<g id=\"board\">\n{cells}</g>\n{step_list(rows, layout)}"
  drawing.page("Key", grade, "Puzzle 7", body)
}

table longest_row(grade: Grade?) -> Row {
  none                           => Row { sentence: "CW needs 10 more than DW.", kind: none }
  some(:gentle) or some(:tricky) => Row { sentence: "CW needs 10 more than DW.", kind: :crossing }
  some(:fiendish)                => Row { sentence: "CW needs 10 more than BW and DW.", kind: :triple }
}

// Each step but the total's uses up a count, and each decides a cell that has none. So there's at
// most one step for every two cells, rounded up, which is far more than the search ever leaves.
test "a key is legible however many steps it has, and wherever its widest labels fall" {
  var rng = random.new(1)
  board = Board(each(Tiling.all).lay(each(Scale.all), edit rng))
  for step_count in 1..=board.size().ceil_div(2) {
    expect_legible(crowded_key(board, step_count, shows_counts: true))
    expect_legible(crowded_key(board, step_count, shows_counts: false))
  }
}

test "a graded key is legible with any number of steps that its grade allows" {
  set_time_limit(120s)
  var rng = random.new(1)
  (board, grade) = (Board(each(Tiling.all).lay(each(Scale.all), edit rng)), each(Grade.all))
  for step_count in 1..=grade.max_steps {
    expect_legible(crowded_key(board, step_count, shows_counts: true, grade))
    expect_legible(crowded_key(board, step_count, shows_counts: false, grade))
  }
}

test "a comparison is marked with its kind, and the tally leaves out the total and unused kinds" {
  kinds: List<Kind?> = [Kind.crossing, Kind.single, Kind.triple, Kind.single, none]
  rows = kinds.map(kind => Row { sentence: "Words.", kind })
  svg: Html = "<g></g>\n{step_list(rows, Layout(Style(Grade.fiendish), rows.size))}"
  expect read_steps(svg.xml()).map(row => row.kind) == ["crossing", "", "triple", "", ""]
  expect read_tally(svg.xml()) == "2 single, 1 crossing, 1 triple"
}
