import ./fixtures { clues_of, grid, two_ahead }
import ./grades { Grade }
import ./key_page
import ./maker { Ending, Recipe }
import ./proofreader { expect_clear_marks, expect_legible }
import ./reader { follow_head_start }
import ./sheet
import ./solver
import ./tilings { Tiling }

test "a head start has each cell of its steps, and no other" {
  key = two_ahead().1
  first = [(0, Mark.cross), (3, Mark.truffle), (9, Mark.truffle), (11, Mark.truffle)]
  expect marks(key, 0).is_empty()
  expect marks(key, 1) == Map.of_pairs(first)
  expect marks(key, 2) == Map.of_pairs(first[..] + [(5, Mark.cross), (6, Mark.cross)])
}

// This is longer than any key, so it has to stop short on every puzzle.
const too_long = 1_000

fn expect_good_head_starts(recipe: Recipe, lengths: [Size]) {
  puzzle = maker.make(recipe)
  key_svg = key_page.draw(puzzle, 0, "")

  for asked in lengths {
    given = steps_to_give(puzzle, asked)
    sheet_svg = sheet.draw(puzzle.board, puzzle.clues, puzzle.grade, 0, marks(puzzle.key, given))
    expect follow_head_start(sheet_svg, key_svg, asked) == given
    expect_clear_marks(sheet_svg)
    expect_legible(sheet_svg)
  }
}

test "a reader finds the key's opening on the sheet, and still needs the puzzle's skill" {
  set_time_limit(120s)
  recipe = Recipe {
    tiling: each(Tiling.all),
    scale: :small,
    ending: each(Ending.all),
    seed: each(0, 1, 2),
    grade: each(none, Grade.gentle, Grade.tricky, Grade.fiendish),
  }

  expect_good_head_starts(recipe, [1, 2, 5, 10, too_long])
}

test "on any sheet with a total, a head start stops just before the total could do the hard work" (
  tiling: Tiling,
  seed: u32,
  grade: Grade?,
) {
  set_time_limit(120s)
  expect_good_head_starts(Recipe { tiling, scale: :small, ending: :total, seed, grade }, [too_long])
}

test "a head start stops before the last comparison, or the grade's last hard step" {
  (seed, ending, grade, last): (u32, Ending, Grade?, Int) = each(
    (78, Ending.counts, none, 7),
    (86, Ending.total, none, 8),
    (88, Ending.counts, Grade.gentle, 7),
    (68, Ending.counts, Grade.tricky, 3),
    (89, Ending.total, Grade.fiendish, 4),
  )

  puzzle = maker.make(Recipe { tiling: :rosette, scale: :small, ending, seed, grade })
  expect [1, last - 1, last, 10].map(asked => steps_to_give(puzzle, asked))
    == [1, last - 1, last - 1, last - 1]
}

test "a head start fills in nothing if its first step would leave just six cells" {
  (board, clues) = (grid(4, 3), clues_of(".12. 3.5. ....", total: 7))
  key = solver.solve(board, clues) else panic("it's solved")
  expect key.steps == [3, 0, 0, 3, 0, 3, 0, 3, 1, 1, 2, 2] and key.reasons[1] is :comparison(_, _)
  expect steps_to_give(audit.approve(board, clues, key), each(1, 10)) == 0
}

test "a head start stops long before the last hard step, if the total opens a way around it" {
  recipe = Recipe { tiling: :meadow, scale: :small, ending: :total, seed: 368, grade: :tricky }
  expect_good_head_starts(recipe, [1, 2, 10])
  expect steps_to_give(maker.make(recipe), 10) == 1
}
