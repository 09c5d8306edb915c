// The truffles command, which makes one puzzle and prints or saves it.
import cli
import io
import ./maker { Ending, Recipe }
import ./sheet
import ./tilings { Scale, Tiling }

// Makes a puzzle in which numbers count the truffles in neighboring cells, as an SVG page.
data Options {
  out: cli.File?,           // save the sheet here, and don't print it
  seed: u32?,               // which puzzle to make (a random one if it's left out)
  tiling: Tiling?,          // the board's pattern (the seed chooses if it's left out)
  size: Scale = :medium,    // the board's size
  ending: Ending = :total,  // what decides the last cells
}

Options is cli.Cli {
  out as "-o --out FILE", tiling as "--tiling", size as "--size", ending as "--ending"
}

fn Options.recipe(self) -> Recipe {
  seed = @seed else u32(Random.below(1_000_000))
  tiling = @tiling else Tiling.all[Int(seed) % Tiling.all.size]
  Recipe { tiling, scale: @size, ending: @ending, seed }
}

// The command that makes this puzzle again.
fn command_for(recipe: Recipe) -> Text {
  "truffles --seed {recipe.seed} --tiling {recipe.tiling.name} --size {recipe.scale.name}"
    + " --ending {recipe.ending.name}"
}

fn main() -> u8 {
  options = cli.read<Options>("truffles") catch e { return cli.report(e) }
  recipe = options.recipe()
  puzzle = maker.make(recipe) catch _ {
    return io.report(1, "truffles: seed {recipe.seed} gave no good puzzle, so try another")
  }

  sheet_svg = sheet.draw(puzzle.board, puzzle.clues, command_for(recipe))
  io.save_or_print(options.out?.path(), add => add(sheet_svg)) catch e {
    return io.report(1, "truffles: {e}")
  }

  0
}
