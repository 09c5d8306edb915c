import ./fixtures { clues_of, grid }
import ./maker { Recipe }
import ./pictures { read_cells, read_guide }
import ./solver

fn grid_puzzle(columns: Int, rows: Int, clues: Clues) -> Puzzle {
  board = grid(columns, rows)
  audit.approve(board, clues, solver.solve(board, clues) else panic("it's solved"))
}

fn explanations(columns: Int, rows: Int, clues: Clues) -> List<Text> {
  puzzle = grid_puzzle(columns, rows, clues)
  List.filled_by(puzzle.key.reasons.size, at => explain(puzzle, at + 1))
}

test "each kind of step is put in words" {
  expect explanations(3, 2, clues_of("121 ..."))
    == ["B needs 1 more than A.", "C has all its truffles.", "A needs all its open cells."]
  expect explanations(3, 2, clues_of("111 ..."))[0] == "A needs 0 more than B."
  expect explanations(5, 1, clues_of(".1.1.", total: 2))
    == ["The total leaves 2 for these 3 cells."]
}

test "the page says when a comparison works, and which side gets the truffles" {
  guide = read_guide(draw(grid_puzzle(3, 2, clues_of(each("121 ...", "111 ..."))), 0, ""))
  expect guide.contains("by exactly the number of open (undecided) cells that only it touches")
  expect guide.contains("Those cells then hold truffles")
}

test "the counts' names skip I and O, and go on after Z" {
  expect [0, 7, 8, 23, 24, 25, 47, 48].map(letters) == ["A", "H", "J", "Z", "AA", "AB", "AZ", "BA"]
}

test "each cell shows its step, and each step is listed" {
  puzzle = maker.make(Recipe { tiling: :quilt, scale: :small, ending: :total, seed: 1 })
  svg = draw(puzzle, 0, "")
  cells = read_cells(svg, "board")
  expect cells.map(cell => cell.has_truffle) == puzzle.key.truffles
  for at, cell in cells {
    expect cell.labels == ["{puzzle.clues.counts[at] else puzzle.key.steps[at]}"]
  }

  for step in 1..=puzzle.key.reasons.size { expect svg.contains(">{explain(puzzle, step)}<") }
}
