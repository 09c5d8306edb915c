// The audit has checked each of these puzzles. These tests are about whether they're any good.
import ./fixtures { grid }
import ./key_page
import ./page_scanner { read_grade }
import ./proofreader { expect_green_counts, expect_legible }
import ./puzzles { Reason }
import ./reader { follow_key }
import ./sheet

fn expect_good_pages(puzzle: Puzzle) {
  (sheet_svg, key_svg) =
    (sheet.draw(puzzle.board, puzzle.clues, puzzle.grade, 0), key_page.draw(puzzle, 0, ""))
  follow_key(sheet_svg, key_svg)
  expect_legible(sheet_svg)
  expect_legible(key_svg)
  expect_green_counts(sheet_svg, key_svg)
}

fn expect_good_puzzle(recipe: Recipe) {
  puzzle = make(recipe)
  expect_good_pages(puzzle)
  expect_good_steps(puzzle, recipe)
}

fn expect_good_steps(puzzle: Puzzle, recipe: Recipe) {
  reasons = puzzle.key.reasons
  expect reasons[0] is :comparison(_, _)
  expect 3 * reasons.count(reason => reason is :comparison(_, _) | :triple(_)) >= reasons.size
  expect not puzzle.clues.counts.has(0)
  expect puzzle.key.truffle_count() == 3 * puzzle.board.size() / 10

  if recipe.ending is :counts {
    expect puzzle.clues.total is none and not reasons.has(:total)
    return
  }

  expect puzzle.clues.total == puzzle.key.truffle_count()
  expect reasons.find(Reason.total) == reasons.size - 1
  expect solver.solve(puzzle.board, Clues { ..puzzle.clues, total: none }, recipe.grade) is none
  for cell in puzzle.key.cells_of(reasons.size) {
    expect puzzle.board.neighbors[cell].any(near => puzzle.clues.counts[near] is not none)
  }
}

test "a puzzle opens with a comparison, keeps needing them, and ends as it was asked to" {
  expect_good_puzzle(Recipe {
    tiling: each(Tiling.all),
    scale: :small,
    ending: each(Ending.all),
    seed: each(0, 1, 2, 4_294_967_295),
  })
}

test "larger boards make good puzzles too" {
  set_time_limit(120s)
  expect_good_puzzle(Recipe {
    tiling: each(Tiling.all),
    scale: each(Scale.medium, Scale.large),
    ending: :total,
    seed: 1,
  })
}

fn expect_graded_puzzle(recipe: Recipe) {
  puzzle = make(recipe)
  expect_good_pages(puzzle)
  expect_good_steps(puzzle, recipe)
  expect puzzle.grade == recipe.grade
  expect puzzle.board.cells == make(Recipe { ..recipe, grade: none }).board.cells
  expect Grade.all.first_where(grade => solver.solve(puzzle.board, puzzle.clues, grade) is not none)
    == recipe.grade
}

test "a graded puzzle keeps every rule and its seed's board, and no easier grade solves it" {
  set_time_limit(120s)
  expect_graded_puzzle(Recipe {
    tiling: each(Tiling.all),
    scale: :small,
    ending: each(Ending.all),
    seed: each(0, 4_294_967_295),
    grade: each(Grade.all),
  })
}

test "both pages show the grade, and only a fiendish sheet has a warning" {
  (grade, word): (Grade?, Text?) = each(
    (none, none),
    (Grade.gentle, "Gentle"),
    (Grade.tricky, "Tricky"),
    (Grade.fiendish, "Fiendish"),
  )
  puzzle = make(Recipe { tiling: :quilt, scale: :small, ending: :total, seed: 1, grade })
  sheet_svg = sheet.draw(puzzle.board, puzzle.clues, puzzle.grade, 0)
  expect read_grade(sheet_svg) == word and read_grade(key_page.draw(puzzle, 0, "")) == word
  expect sheet_svg.contains("some steps take three counts at once") == (grade == Grade.fiendish)
  expect_legible(sheet_svg)
}

test "a seed repeats its puzzle, and another seed doesn't" {
  recipe = Recipe { tiling: :rosette, scale: :small, ending: :total, seed: 1 }
  expect make(recipe).clues == make(recipe).clues
  expect make(recipe).clues != make(Recipe { ..recipe, seed: 2 }).clues
}

// A checksum of the boards, counts, answers and steps of a tiling's puzzles, in each size and
// ending.
fn fingerprint(tiling: Tiling, grade: Grade? = none) -> Int {
  var sum = 0
  for scale in Scale.all {
    for ending in Ending.all {
      puzzle = make(Recipe { tiling, scale, ending, seed: 7, grade })
      numbers = puzzle.board.cells.flat_map(cell => cell.corners.flat_map(at => [at.x, at.y]))
        + puzzle.clues.counts.map(count => count else -1)
        + puzzle.key.truffles.map(is_truffle => Int(is_truffle))
        + puzzle.key.steps
      for number in numbers { sum = (31 * sum + number).floor_mod(1_000_000_007) }
    }
  }

  sum
}

// An editor may come back for the key of a puzzle that's already in print.
test "a recipe makes the puzzle that it always has" {
  set_time_limit(120s)
  expect Tiling.all.map(tiling => fingerprint(tiling)) == [143_057_422, 608_505_764, 625_882_178]
}

test "a graded recipe makes the puzzle that it always has" {
  set_time_limit(120s)
  expect [
    fingerprint(:rosette, :gentle),
    fingerprint(:quilt, :tricky),
    fingerprint(:meadow, :fiendish),
  ] == [205_676_800, 733_386_375, 83_494_143]
}

// Judges a grid such as "##. *..", with # for a count and a star for a truffle.
fn is_worth(picture: Str, ending: Ending, grade: Grade? = none) -> Bool {
  rows = picture.words().list()
  board = grid(rows[0].size, rows.size)
  spots = rows.join("").bytes.map(mark => match mark {
    '*' => Spot.truffle
    '#' => Spot.numbered
    else => Spot.blank
  })

  recipe = Recipe { tiling: :meadow, scale: :small, ending, seed: 0, grade }
  draft = try_out(board, spots, recipe) else panic("it's solved")
  is_worth_printing(board, draft, recipe)
}

test "a draft is dropped if it has too few comparisons, a giveaway or the wrong ending" {
  expect is_worth("###### .**.*.", :counts)             // Two steps in six are comparisons.
  expect not is_worth("###### *.*.*.", :counts)         // Here it's one in five.
  expect not is_worth("###### ###### .**.*.", :counts)  // The top row is all 0s.
  expect not is_worth("###### .**.*.", :total)
}

test "a graded draft is dropped if it has too few hard steps, or too many steps for its page" {
  expect not is_worth("###### .**.*.", :counts, Grade.gentle)

  grade = each(Grade.all)
  var key = Key { truffles: [], steps: [], reasons: List.filled(grade.max_steps, Reason.total) }
  expect fits_on_page(key, grade)
  key.reasons.push(:total)
  expect not fits_on_page(key, grade) and fits_on_page(key, none)
}
