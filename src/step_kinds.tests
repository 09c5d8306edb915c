import ./fixtures { clues_of, grid, third_ahead, two_ahead }
import ./grades { Grade }
import ./solver { solve }

fn kinds(board: Board, key: Key) -> List<Kind?> {
  List.filled_by(key.reasons.size, at => kind_of_step(board, key, at + 1))
}

fn solved_kinds(columns: Int, rows: Int, picture: Str, total: Int? = none) -> List<Kind?> {
  board = grid(columns, rows)
  kinds(board, solve(board, clues_of(picture, total)) else panic("it's solved"))
}

test "a comparison is nested if either count lies within the other, and otherwise it's crossing" {
  expect solved_kinds(3, 2, each("121 ...", "111 ..."))[0] == Kind.nested
  expect solved_kinds(5, 2, "..... .313.") == [Kind.crossing, Kind.single, Kind.single]
}

test "only the cells that are open bear on a comparison's kind" {
  board = grid(4, 2)
  key = Key { truffles: [], steps: [1, 0, 0, 2, 1, 2, 2, 2], reasons: [] }
  expect kind_of_pair(board, key, 1, 1, 2) == :crossing
  expect kind_of_pair(board, key, 2, 1, 2) == :nested
}

test "a triple is a kind of its own, and the total's step is of none" {
  expect kinds(grid(4, 3), each(third_ahead(), two_ahead()).1)[0] == Kind.triple
  expect solved_kinds(5, 1, ".1.1.", total: 1) == [none]
}

test "a step is hard if it's of the grade's own kind, and seven cells are open" {
  (board, key) = (grid(4, 3), two_ahead().1)
  expect Grade.all.map(grade => hard_step_count(board, key, grade)) == [0, 0, 1]

  var shorter = copy key
  shorter.steps[0] = 0
  expect hard_step_count(board, shorter, :fiendish) == 1
  shorter.steps[2] = 0
  expect hard_step_count(board, shorter, :fiendish) == 0
}
