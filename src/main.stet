// The truffles command, which makes one puzzle and prints or saves it.
import cli
import io
import ./audit { Puzzle }
import ./grades { Grade }
import ./head_start
import ./key_page
import ./maker { Ending, Recipe }
import ./puzzles { Mark }
import ./rules/fair_starts { shows_first_steps, still_needs_skill }
import ./sheet
import ./tilings { Scale, Tiling }

// Both pages are drawn from a puzzle that the maker returned, so its claims hold for them.
claim before sheet.draw(board, clues, grade, _, _) {
  any maker.make(_) returned made {
    board.cells == made.board.cells and clues == made.clues and grade == made.grade
  }
}

claim before key_page.draw(puzzle, _, _) {
  any maker.make(_) returned made { identical(puzzle, made) }
}

// The sheet's marks are whole steps from the start of that puzzle's key.
claim before sheet.draw(_, _, _, _, marks) {
  any maker.make(_) returned made {
    any head_start.steps_to_give(puzzle, _) returned given {
      identical(puzzle, made) and shows_first_steps(made.key, marks, given)
    }
  }
}

// They never make the grade untrue, or spare the reader every comparison.
claim before sheet.draw(_, _, _, _, marks) {
  any maker.make(_) returned made { marks.is_empty() or still_needs_skill(made, marks) }
}

// It's the same puzzle on both, since only one is made.
claim before maker.make(_) { not maker.make called }

// Makes a puzzle in which numbers count the truffles in neighboring cells, as an SVG page.
data Options {
  out: cli.File?,           // save the sheet here, and don't print it
  key: cli.File?,           // also save the key, which has the answer and the way to it
  seed: u32?,               // which puzzle to make (a random one if it's left out)
  tiling: Tiling?,          // the board's pattern (the seed chooses if it's left out)
  size: Scale = :medium,    // the board's size
  ending: Ending = :total,  // what decides the last cells
  grade: Grade?,            // how hard its hardest steps are (it has no grade if it's left out)
  head_start: HeadStart?,   // fill in the key's first N steps on the sheet (1 to 10)
}

Options is cli.Cli {
  out as "-o --out FILE",
  key as "-k --key FILE",
  tiling as "--tiling",
  size as "--size",
  ending as "--ending",
  grade as "--grade",
  head_start as "--head-start N"
}

// A plain Int would be refused without its range if it weren't a number at all.
type HeadStart { step_count: StepCount }
type StepCount = Int where 1 <= it <= 10

HeadStart is Shown {
  fn text(self) -> Text { "{@step_count}" }
}

HeadStart is FromText {
  misfit = "has to be a whole number from 1 to 10"

  fn read(text: Str) -> HeadStart? {
    HeadStart { step_count: try StepCount.of(try text.to_int()) }
  }
}

fn Options.recipe(self) -> Recipe {
  seed = @seed else u32(Random.below(1_000_000))
  tiling = @tiling else Tiling.all[Int(seed) % Tiling.all.size]
  Recipe { tiling, scale: @size, ending: @ending, seed, grade: @grade }
}

// The command that makes the same two pages again.
fn command_for(recipe: Recipe, start: HeadStart?) -> Text {
  grade_option = recipe.grade.map(grade => " --grade {grade.name}") else ""
  start_option = start.map(steps => " --head-start {steps}") else ""
  "truffles --seed {recipe.seed} --tiling {recipe.tiling.name} --size {recipe.scale.name}"
    + " --ending {recipe.ending.name}{grade_option}{start_option}"
}

type SameFile {}

fn save(
  puzzle: Puzzle,
  marks: Map<Int, Mark>,
  seed: u32,
  command: Str,
  sheet_file: Path?,
  key_file: Path?,
) {
  // A save makes a missing file, but also parts an old one from any stream that's open on it. So
  // the names are compared both before and after. A bad name is reported when its turn comes.
  was_one_file = is_one_file(sheet_file, key_file) catch _ { false }
  io.save_or_print(
    sheet_file,
    add => add(sheet.draw(puzzle.board, puzzle.clues, puzzle.grade, seed, marks)),
  )
  if was_one_file or is_one_file(sheet_file, key_file) { fail SameFile {} }

  key_path = key_file else return
  io.save_or_print(key_path, add => add(key_page.draw(puzzle, seed, command)))
}

// A sheet that's printed goes to a file too, if the shell sends it there.
fn is_one_file(sheet_file: Path?, key_file: Path?) -> Bool {
  key_file is some(key_path) and io.is_same_file(sheet_file else "/dev/stdout", key_path)
}

fn report_short_start(steps_given: Int, grade: Grade?) {
  loss = grade.map(shown => "be {shown.name}") else "need a comparison"
  io.print_error(
    "truffles: --head-start stopped after step {steps_given}, or the puzzle would no longer {loss}"
  )
}

fn main() -> u8 {
  options = cli.read<Options>("truffles") catch e { return cli.report(e) }
  recipe = options.recipe()
  puzzle = maker.make(recipe) catch _ {
    return io.report(1, "truffles: seed {recipe.seed} gave no good puzzle, so try another")
  }

  steps_asked = options.head_start?.step_count else 0
  steps_given = head_start.steps_to_give(puzzle, steps_asked)
  marks = head_start.marks(puzzle.key, steps_given)
  command = command_for(recipe, options.head_start)
  save(puzzle, marks, recipe.seed, command, options.out?.path(), options.key?.path()) catch e {
    return match e {
      SameFile(_) =>
        io.report(2, "truffles: the sheet and the key go to one file, so only the sheet was saved")
      io.Error(reason) => io.report(1, "truffles: {reason}")
    }
  }

  if steps_given < steps_asked { report_short_start(steps_given, puzzle.grade) }
  0
}
