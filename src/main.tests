// These tests run the real main on a simulated machine.
import server/scenarios { CommandResult, read_file, run_command }
import ./page_scanner {
  read_cells, read_foot, read_grade, read_guide, read_smallest_print, read_total,
}
import ./proofreader { expect_clear_marks, expect_legible }
import ./reader { follow_head_start, follow_key }

fn with_tool(scene: fn()) { scenarios.run(main, autostart: false, scene) }

fn saved(file: Str) -> Text { read_file(file) else panic("{file} is saved") }

// Saves both pages, and returns the sheet and the key.
fn saved_pages(options: Str, stderr: Str = "") -> (Text, Text) {
  expect run_command("{options} -o sheet.svg -k key.svg") == CommandResult { stderr }
  (saved("sheet.svg"), saved("key.svg"))
}

// The same, but the sheet is printed.
fn printed_pages(options: Str) -> (Text, Text) {
  sheet_svg = run_command("{options} --key key.svg").stdout
  (sheet_svg, saved("key.svg"))
}

// The foot of a key has the puzzle's name, and then a command with these options.
fn name_and_options(key_svg: Str) -> (Text, Text) {
  foot = read_foot(key_svg)
  (name, some(options)) = foot.cut_text(": truffles ") else panic("the key has the command")
  (name, options)
}

// Printing and saving

test "it prints the sheet, or saves the same one" with scenarios {
  with_tool(() => {
    printed = run_command("--size small --seed 7")
    expect printed.exit_code == 0 and printed.stdout.starts_with("<svg ")
    expect run_command("--size small --seed 7 -o sheet.svg") == CommandResult {}
    expect read_file("sheet.svg") == printed.stdout
  })
}

test "a sheet that can't be saved is reported, and no key is saved" with scenarios {
  options = each("--size small", "--seed 7 --size small -k key.svg")
  with_tool(() => {
    expect run_command("{options} -o missing/sheet.svg") == CommandResult {
      exit_code: 1,
      stderr: "truffles: \"missing/sheet.svg\": no such file or folder\n",
    }

    expect read_file("key.svg") is none
  })
}

test "a key that can't be saved is reported, and the sheet is kept" with scenarios {
  options = each("--size small", "--seed 7 --size small")
  with_tool(() => {
    expect run_command("{options} -o sheet.svg -k missing/key.svg") == CommandResult {
      exit_code: 1,
      stderr: "truffles: \"missing/key.svg\": no such file or folder\n",
    }

    expect saved("sheet.svg").contains("Count the Buried Truffles")
  })
}

test "the key never replaces the sheet" with scenarios {
  (options, sheet_file, key_file) = each(
    ("--size small", "page.svg", "page.svg"),
    ("--size small", "page.svg", "./page.svg"),
    ("--seed 7 --size small --grade tricky", "both.svg", "both.svg"),
  )

  with_tool(() => {
    refused = run_command("{options} -o {sheet_file} --key {key_file}")
    expect refused.exit_code == 2 and refused.stdout == "" and refused.stderr.contains("sheet")
    expect saved(sheet_file).contains("Count the Buried Truffles")
  })
}

// Options

// Expects both pages to be those of the recipe, with this command at the key's foot.
fn expect_pages(options: Str, recipe: Recipe, command: Str) {
  puzzle = maker.make(recipe)
  with_tool(() => {
    expect run_command("{options} -k key.svg")
      == CommandResult { stdout: sheet.draw(puzzle.board, puzzle.clues, recipe.grade, recipe.seed) }
    key_svg = saved("key.svg")
    expect key_svg == key_page.draw(puzzle, recipe.seed, command)
    expect read_foot(key_svg) == "Puzzle {recipe.seed}: {command}"
  })
}

test "each option is obeyed, and is named at the foot of the key" with scenarios {
  options = "--seed 3 --tiling quilt --size large --ending counts"
  recipe = Recipe { seed: 3, tiling: :quilt, scale: :large, ending: :counts }
  expect_pages(options, recipe, "truffles {options}")
}

test "by default, the seed picks the tiling of a medium puzzle that needs the total"
    with scenarios {
  recipe = Recipe { seed: 4, tiling: :quilt, scale: :medium, ending: :total }
  expect_pages("--seed 4", recipe, "truffles --seed 4 --tiling quilt --size medium --ending total")
}

test "a seed of 0 is a seed like any other" with scenarios {
  with_tool(() => {
    expect run_command("--seed 0 --out sheet.svg --key key.svg") == CommandResult {}
    expect read_foot(saved("key.svg"))
      == "Puzzle 0: truffles --seed 0 --tiling rosette --size medium --ending total"
  })
}

test "a graded key's command makes its puzzle again" with scenarios {
  options = "--seed 3 --tiling meadow --size small --ending total --grade tricky"
  recipe = Recipe { seed: 3, tiling: :meadow, scale: :small, ending: :total, grade: :tricky }
  expect_pages(options, recipe, "truffles {options}")
}

test "the total is printed unless the counts are enough" with scenarios {
  with_tool(() => {
    small = "--seed 1 --size small --tiling rosette"
    expect run_command(small).stdout.contains(">17 truffles are buried in all.<")
    expect not run_command("{small} --ending counts").stdout.contains("buried in all")
  })
}

test "each run without a seed makes a new puzzle" with scenarios {
  with_tool(() => {
    expect run_command("--size small").stdout != run_command("--size small").stdout
  })
}

test "a wrong option is refused" with scenarios {
  with_tool(() => {
    refused = run_command(each("--seed -1", "--seed 4294967296", "--size huge", "--tiling x", "x"))
    expect refused.exit_code == 2 and refused.stdout == "" and refused.stderr != ""
  })
}

test "a wrong seed or tiling is refused, with what it may be" with scenarios {
  (options, message) = each(
    ("--seed 4294967296", "--seed must be from 0 to 4294967295"),
    ("--seed 7 --tiling hexagon", "--tiling has to be one of rosette, quilt, meadow"),
  )

  with_tool(() => {
    expect run_command(options)
      == CommandResult { exit_code: 2, stderr: "truffles: {message} (see --help)\n" }
  })
}

test "any other grade is refused, with a list of the three" with scenarios {
  with_tool(() => {
    refused = run_command("--seed 7 --grade{each(" hard", " Gentle", " fiend", " none", "=")}")
    expect refused.exit_code == 2 and refused.stdout == ""
    expect ["gentle", "tricky", "fiendish"].all(grade => refused.stderr.contains(grade))
  })
}

test "any other head start is refused, with the option's name and its range" with scenarios {
  value = each(" 0", " 11", " two", " -1", " 1.5", "=", " 99999999999999999999")
  with_tool(() => {
    expect run_command("--seed 7 --head-start{value}") == CommandResult {
      exit_code: 2,
      stderr: "truffles: --head-start has to be a whole number from 1 to 10 (see --help)\n",
    }
  })
}

// What the pages show

test "the sheet's foot has just the seed, and its file has no command" with scenarios {
  seed = each(0, 7, 4_294_967_295)
  with_tool(() => {
    svg = run_command("--seed {seed} --size small").stdout
    expect read_foot(svg) == "Puzzle {seed}"
    expect ["--", "seed", "rosette", "quilt", "small"].filter(word => svg.contains(word)) == []
  })
}

test "the key's foot names a random sheet, and has the command that makes it again" with scenarios {
  with_tool(() => {
    (first, key_svg) = printed_pages("--size small")
    (name, options) = name_and_options(key_svg)
    expect read_foot(first) == name
    expect options.starts_with("--seed {name.trim_prefix("Puzzle ")} ")
    expect run_command(options).stdout == first
  })
}

test "the printed counts and total are true of the truffles that the key shows" with scenarios {
  recipe = "--size small --seed {each(5, 6)} --tiling {each(Tiling.all).name}"
  with_tool(() => {
    (sheet_svg, key_svg) = printed_pages(recipe)
    (printed, solved) = (read_cells(sheet_svg, "board"), read_cells(key_svg, "board"))
    expect printed.size == solved.size and not printed.any(cell => cell.has_truffle)
    expect sheet_svg.contains(">{solved.count(cell => cell.has_truffle)} truffles are buried")

    for at, cell in printed {
      if cell.labels.is_empty() { continue }
      around = List
        .filled_by(printed.size, near => near)
        .count(near => printed[near].touches(cell) and solved[near].has_truffle)
      expect cell.labels == ["{around}"] and solved[at].labels == cell.labels
      expect not solved[at].has_truffle
    }
  })
}

test "a reader can follow the saved key through the printed sheet" with scenarios {
  recipe = "--size small --seed 8 --tiling {each(Tiling.all).name} --ending {each(Ending.all).name}"
  with_tool(() => {
    (sheet_svg, key_svg) = printed_pages(recipe)
    follow_key(sheet_svg, key_svg)
  })
}

test "the letters on a large rosette's key are big enough to read" with scenarios {
  with_tool(() => {
    (_, key_svg) = printed_pages("--seed 10 --tiling rosette --size large --ending counts")
    expect read_smallest_print(key_svg) >= 6.5
  })
}

test "saved pages are true and legible, and only the key has the command" with scenarios {
  set_time_limit(120s)
  (seed, options, grade): (Int, Text, Text?) = each(
    // Here A and G share an open cell, each needs 2, and each has two open cells of its own. The
    // guide mustn't mislead a reader who compares them.
    (6, "--size small", none),
    (10, "--tiling rosette --size large --ending counts", none),
    (7, "--tiling rosette --size large", none),
    (1, "--tiling quilt --size large", none),
    (4_294_967_295, "--size small", none),
    (6, "--size small", "Gentle"),
    (7, "--tiling quilt", "Tricky"),
    (6, "--tiling rosette --size small", "Fiendish"),
    (4_294_967_295, "--tiling rosette --size large --ending counts", "Fiendish"),
    (2, "--tiling meadow --size large --ending counts", "Gentle"),
    (1, "--tiling quilt --size large", "Fiendish"),
  )

  grade_option = grade.map(title => " --grade {title.lower_ascii()}") else ""
  with_tool(() => {
    (sheet_svg, key_svg) = saved_pages("--seed {seed} {options}{grade_option}")
    expect read_grade(sheet_svg) == grade
    follow_key(sheet_svg, key_svg)
    expect_legible(sheet_svg)
    expect_legible(key_svg)
    expect read_foot(sheet_svg) == "Puzzle {seed}" and not sheet_svg.contains("--")

    foot = read_foot(key_svg)
    expect foot.starts_with("Puzzle {seed}: truffles --seed {seed} ") and foot.contains(options)
    expect foot.ends_with(grade_option)
  })
}

// An editor may come back for the key of a puzzle that's already in print.
test "the same options and seed always make the same pages, byte for byte" with scenarios {
  started = "--tiling rosette --size small --ending counts --head-start 10"
  (options, checksum): (Text, Int) = each(
    ("--seed 6 --size small", 807_848_185),
    ("--seed 6 --size small --grade gentle", 949_716_582),
    ("--seed 6 --tiling rosette --size small --grade fiendish", 90_782_102),
    ("--seed 7", 586_023_445),
    ("--seed 7 --tiling quilt --grade tricky", 106_262_548),
    ("--seed 7 {started}", 39_067_158),
    ("--seed 10 --tiling rosette --size large --ending counts", 558_795_495),
    ("--seed 68 --grade tricky {started}", 701_331_787),
    ("--seed 78 {started}", 749_279_216),
    ("--seed 88 --grade gentle {started}", 364_804_250),
  )

  with_tool(() => {
    (sheet_svg, key_svg) = printed_pages(options)
    var sum = 0
    for byte in (sheet_svg + key_svg).bytes { sum = (31 * sum + Int(byte)) % 1_000_000_007 }
    expect sum == checksum
  })
}

// Head starts

// Expects `given` steps to be filled in, with so many truffles and crosses. If that's fewer than
// were asked for, the warning has to say that the puzzle would no longer do what `loss` says.
// Nothing else may change but the key's command, which has to make both pages again.
fn expect_head_start(options: Str, asked: Int, given: Int, marks: (Int, Int), loss: Str = "") {
  warning =
    "truffles: --head-start stopped after step {given}, or the puzzle would no longer {loss}\n"
  stderr = if given < asked { warning } else { "" }
  with_tool(() => {
    (sheet_svg, key_svg) = saved_pages("{options} --head-start {asked}", stderr)
    expect follow_head_start(sheet_svg, key_svg, asked) == given
    cells = read_cells(sheet_svg, "board")
    expect (cells.count(cell => cell.has_truffle), cells.count(cell => cell.has_cross)) == marks
    expect read_guide(sheet_svg)
      .contains("We've made a start for you. A cross marks an empty cell.")

    follow_key(sheet_svg, key_svg)
    expect_clear_marks(sheet_svg)
    expect_legible(sheet_svg)
    expect_legible(key_svg)

    (plain_sheet, plain_key) = saved_pages(options)
    expect cells.map(cell => cell.labels)
      == read_cells(plain_sheet, "board").map(cell => cell.labels)
    expect read_total(sheet_svg) == read_total(plain_sheet)
    expect read_foot(sheet_svg) == read_foot(plain_sheet) and not sheet_svg.contains("--")

    foot = read_foot(plain_key)
    expect key_svg == plain_key.replace(foot, "{foot} --head-start {asked}")
    expect saved_pages(name_and_options(key_svg).1, stderr) == (sheet_svg, key_svg)
  })
}

test "a head start fills in the key's first steps, and leaves the puzzle as it was" with scenarios {
  set_time_limit(120s)
  (options, steps, marks) = each(
    ("--seed 6 --size small", 1, (1, 3)),
    ("--seed 7 --tiling rosette --size small --ending counts", 10, (10, 18)),
    ("--seed 2 --tiling quilt --grade tricky", 3, (5, 3)),
    ("--seed 2 --tiling rosette --size large --grade fiendish", 10, (9, 20)),
    ("--seed 2 --tiling meadow --size large --ending counts", 5, (4, 8)),
  )

  expect_head_start(options, steps, steps, marks)
}

test "a head start that would do all the hard work stops short, and says so" with scenarios {
  (options, asked, given, marks, loss) = each(
    ("--seed 78 --ending counts", 7, 6, (10, 20), "need a comparison"),
    ("--seed 88 --ending counts --grade gentle", 10, 6, (7, 8), "be gentle"),
    ("--seed 68 --ending counts --grade tricky", 3, 2, (4, 4), "be tricky"),
    ("--seed 89 --grade fiendish", 10, 3, (0, 6), "be fiendish"),
  )

  expect_head_start("{options} --tiling rosette --size small", asked, given, marks, loss)
}

test "a head start leaves hard work that the total can't replace" with scenarios {
  (options, asked, given, marks, loss) = each(
    ("--seed 31 --tiling rosette", 7, 7, (11, 20), ""),
    ("--seed 31 --tiling rosette", 10, 7, (11, 20), "need a comparison"),
    ("--seed 50 --tiling rosette", 10, 7, (14, 21), "need a comparison"),
    ("--seed 30 --tiling rosette --grade tricky", 10, 4, (7, 7), "be tricky"),
    ("--seed 368 --tiling meadow --grade tricky", 10, 1, (1, 2), "be tricky"),
    ("--seed 578 --tiling meadow --grade tricky", 10, 2, (2, 4), "be tricky"),
    ("--seed 95 --tiling meadow --grade fiendish", 10, 8, (8, 12), "be fiendish"),
  )

  expect_head_start("{options} --size small", asked, given, marks, loss)
}

test "the longest command fits at the foot of the key" with scenarios {
  set_time_limit(120s)
  options = "--seed 4294967295 --tiling meadow --size medium --ending counts --grade fiendish"
  expect_head_start(options, 10, 10, (10, 24))
}
