// These tests run the real main on a simulated machine.
import server/scenarios { CommandResult, read_file, run_command }
import ./page_scanner {
  read_cells, read_foot, read_grade, read_guide, read_smallest_print, read_total,
}
import ./proofreader { expect_clear_marks, expect_legible }
import ./reader { follow_head_start, follow_key }

fn with_tool(scene: fn()) { scenarios.run(main, autostart: false, scene) }

test "it prints the sheet, or saves the same one" with scenarios {
  with_tool(() => {
    printed = run_command("--size small --seed 7")
    expect printed.exit_code == 0 and printed.stdout.starts_with("<svg ")
    expect run_command("--size small --seed 7 -o sheet.svg") == CommandResult {}
    expect read_file("sheet.svg") == printed.stdout
  })
}

test "the key's foot names a random sheet, and has the command that makes it again" with scenarios {
  with_tool(() => {
    first = run_command("--size small -k key.svg").stdout
    foot = read_foot(read_file("key.svg") else panic("the key is saved"))
    (name, some(options)) = foot.cut_text(": truffles ") else panic("the key has the command")
    expect read_foot(first) == name
    expect options.starts_with("--seed {name.trim_prefix("Puzzle ")} ")
    expect run_command(options).stdout == first
  })
}

test "the sheet's foot has just the seed, and its file has no command" with scenarios {
  seed = each(0, 7, 4_294_967_295)
  with_tool(() => {
    svg = run_command("--seed {seed} --size small").stdout
    expect read_foot(svg) == "Puzzle {seed}"
    expect ["--", "seed", "rosette", "quilt", "small"].filter(word => svg.contains(word)) == []
  })
}

test "each run without a seed makes a new puzzle" with scenarios {
  with_tool(() => {
    expect run_command("--size small").stdout != run_command("--size small").stdout
  })
}

test "the total is printed unless the counts are enough" with scenarios {
  with_tool(() => {
    small = "--seed 1 --size small --tiling rosette"
    expect run_command(small).stdout.contains(">17 truffles are buried in all.<")
    expect not run_command("{small} --ending counts").stdout.contains("buried in all")
  })
}

test "a wrong option is refused" with scenarios {
  with_tool(() => {
    refused = run_command(each("--seed -1", "--seed 4294967296", "--size huge", "--tiling x", "x"))
    expect refused.exit_code == 2 and refused.stdout == "" and refused.stderr != ""
  })
}

test "a sheet that can't be saved is reported" with scenarios {
  with_tool(() => {
    expect run_command("--size small -o missing/sheet.svg") == CommandResult {
      exit_code: 1,
      stderr: "truffles: \"missing/sheet.svg\": no such file or folder\n",
    }
  })
}

test "the key never replaces the sheet" with scenarios {
  key = each("page.svg", "./page.svg")
  with_tool(() => {
    refused = run_command("--size small -o page.svg --key {key}")
    expect refused.exit_code == 2 and refused.stdout == "" and refused.stderr.contains("sheet")
    expect read_file("page.svg") is some(page) and page.contains("Count the Buried Truffles")
  })
}

test "the printed counts and total are true of the truffles that the key shows" with scenarios {
  recipe = "--size small --seed {each(5, 6)} --tiling {each(Tiling.all).name}"
  with_tool(() => {
    sheet_svg = run_command("{recipe} --key key.svg").stdout
    key_svg = read_file("key.svg") else panic("the key is saved")
    (printed, solved) = (read_cells(sheet_svg, "board"), read_cells(key_svg, "board"))
    expect printed.size == solved.size and not printed.any(cell => cell.has_truffle)
    expect sheet_svg.contains(">{solved.count(cell => cell.has_truffle)} truffles are buried")

    for at, cell in printed {
      if cell.labels.is_empty() { continue }
      around = List
        .filled_by(printed.size, near => near)
        .count(near => printed[near].touches(cell) and solved[near].has_truffle)
      expect cell.labels == ["{around}"] and solved[at].labels == cell.labels
      expect not solved[at].has_truffle
    }
  })
}

test "a reader can follow the saved key through the printed sheet" with scenarios {
  recipe = "--size small --seed 8 --tiling {each(Tiling.all).name} --ending {each(Ending.all).name}"
  with_tool(() => {
    sheet_svg = run_command("{recipe} --key key.svg").stdout
    follow_key(sheet_svg, read_file("key.svg") else panic("the key is saved"))
  })
}

test "the letters on a large rosette's key are big enough to read" with scenarios {
  with_tool(() => {
    _ = run_command("--seed 10 --tiling rosette --size large --ending counts --key key.svg")
    expect read_smallest_print(read_file("key.svg") else panic("the key is saved")) >= 6.5
  })
}

test "saved pages are true and legible, and only the key has the command" with scenarios {
  set_time_limit(120s)
  (seed, options) = each(
    // Here A and G share an open cell, each needs 2, and each has two open cells of its own. The
    // guide mustn't mislead a reader who compares them.
    (6, "--size small"),
    (10, "--tiling rosette --size large --ending counts"),
    (7, "--tiling rosette --size large"),
    (1, "--tiling quilt --size large"),
    (4_294_967_295, "--size small"),
  )

  with_tool(() => {
    expect run_command("--seed {seed} {options} -o sheet.svg -k key.svg") == CommandResult {}
    sheet_svg = read_file("sheet.svg") else panic("the sheet is saved")
    key_svg = read_file("key.svg") else panic("the key is saved")
    follow_key(sheet_svg, key_svg)
    expect_legible(sheet_svg)
    expect_legible(key_svg)
    expect read_foot(sheet_svg) == "Puzzle {seed}" and not sheet_svg.contains("--")
    expect read_foot(key_svg).starts_with("Puzzle {seed}: truffles --seed {seed} ")
    expect read_foot(key_svg).contains(options)
  })
}

// Expects both pages to be those of the recipe, with this command at the key's foot.
fn expect_pages(options: Str, recipe: Recipe, command: Str) {
  puzzle = maker.make(recipe)
  with_tool(() => {
    expect run_command("{options} -k key.svg")
      == CommandResult { stdout: sheet.draw(puzzle.board, puzzle.clues, recipe.grade, recipe.seed) }
    key_svg = read_file("key.svg") else panic("the key is saved")
    expect key_svg == key_page.draw(puzzle, recipe.seed, command)
    expect read_foot(key_svg) == "Puzzle {recipe.seed}: {command}"
  })
}

test "each option is obeyed, and is named at the foot of the key" with scenarios {
  options = "--seed 3 --tiling quilt --size large --ending counts"
  recipe = Recipe { seed: 3, tiling: :quilt, scale: :large, ending: :counts }
  expect_pages(options, recipe, "truffles {options}")
}

test "by default, the seed picks the tiling of a medium puzzle that needs the total"
    with scenarios {
  recipe = Recipe { seed: 4, tiling: :quilt, scale: :medium, ending: :total }
  expect_pages("--seed 4", recipe, "truffles --seed 4 --tiling quilt --size medium --ending total")
}

test "a key that can't be saved is reported, and the sheet is kept" with scenarios {
  with_tool(() => {
    expect run_command("--size small -o sheet.svg -k missing/key.svg") == CommandResult {
      exit_code: 1,
      stderr: "truffles: \"missing/key.svg\": no such file or folder\n",
    }

    expect read_file("sheet.svg") is some(page) and page.contains("Count the Buried Truffles")
  })
}

test "graded pages are true and legible, and the key's command ends with the grade" with scenarios {
  set_time_limit(120s)
  (seed, options, grade) = each(
    (6, "--size small", "Gentle"),
    (7, "--tiling quilt", "Tricky"),
    (6, "--tiling rosette --size small", "Fiendish"),
    (4_294_967_295, "--tiling rosette --size large --ending counts", "Fiendish"),
    (2, "--tiling meadow --size large --ending counts", "Gentle"),
    (1, "--tiling quilt --size large", "Fiendish"),
  )

  grade_option = "--grade {grade.lower_ascii()}"
  with_tool(() => {
    expect run_command("--seed {seed} {options} {grade_option} -o sheet.svg -k key.svg")
      == CommandResult {}
    sheet_svg = read_file("sheet.svg") else panic("the sheet is saved")
    key_svg = read_file("key.svg") else panic("the key is saved")
    expect read_grade(sheet_svg) == grade
    follow_key(sheet_svg, key_svg)
    expect_legible(sheet_svg)
    expect_legible(key_svg)
    expect read_foot(sheet_svg) == "Puzzle {seed}" and not sheet_svg.contains("--")
    foot = read_foot(key_svg)
    expect foot.starts_with("Puzzle {seed}: truffles --seed {seed} ") and foot.contains(options)
    expect foot.ends_with(" {grade_option}")
  })
}

test "a graded key's command makes its puzzle again" with scenarios {
  options = "--seed 3 --tiling meadow --size small --ending total --grade tricky"
  recipe = Recipe { seed: 3, tiling: :meadow, scale: :small, ending: :total, grade: :tricky }
  expect_pages(options, recipe, "truffles {options}")
}

test "any other grade is refused, with a list of the three" with scenarios {
  with_tool(() => {
    refused = run_command("--seed 7 --grade{each(" hard", " Gentle", " fiend", " none", "=")}")
    expect refused.exit_code == 2 and refused.stdout == ""
    expect ["gentle", "tricky", "fiendish"].all(grade => refused.stderr.contains(grade))
  })
}

test "a graded key never replaces the sheet" with scenarios {
  with_tool(() => {
    refused = run_command("--seed 7 --size small --grade tricky -o both.svg -k both.svg")
    expect refused.exit_code == 2 and refused.stdout == "" and refused.stderr.contains("sheet")
    expect read_file("both.svg") is some(page) and page.contains("Count the Buried Truffles")
  })
}

fn expect_checksum(options: Str, checksum: Int) {
  with_tool(() => {
    sheet_svg = run_command("{options} -k key.svg").stdout
    pages = sheet_svg + (read_file("key.svg") else panic("the key is saved"))
    var sum = 0
    for byte in pages.bytes { sum = (31 * sum + Int(byte)) % 1_000_000_007 }
    expect sum == checksum
  })
}

// These checksums were taken before there were grades.
test "without a grade, both pages are as they always were, byte for byte" with scenarios {
  (options, checksum) = each(
    ("--seed 6 --size small", 807_848_185),
    ("--seed 7", 586_023_445),
    ("--seed 10 --tiling rosette --size large --ending counts", 558_795_495),
  )

  expect_checksum(options, checksum)
}

// These were taken before there were head starts.
test "without a head start, graded pages are as they always were, byte for byte" with scenarios {
  (options, checksum) = each(
    ("--seed 6 --size small --grade gentle", 949_716_582),
    ("--seed 7 --tiling quilt --grade tricky", 106_262_548),
    ("--seed 6 --tiling rosette --size small --grade fiendish", 90_782_102),
  )

  expect_checksum(options, checksum)
}

// These were taken before a head start allowed for the total.
test "without a total, a head start's pages are as they always were, byte for byte" with scenarios {
  (options, checksum) = each(
    ("--seed 7", 39_067_158),
    ("--seed 78", 749_279_216),
    ("--seed 68 --grade tricky", 701_331_787),
    ("--seed 88 --grade gentle", 364_804_250),
  )

  expect_checksum(
    "{options} --tiling rosette --size small --ending counts --head-start 10",
    checksum,
  )
}

// Returns the sheet and the key.
fn saved_pages(options: Str, stderr: Str = "") -> (Text, Text) {
  expect run_command("{options} -o sheet.svg -k key.svg") == CommandResult { stderr }
  (some(sheet_svg), some(key_svg)) =
    (read_file("sheet.svg"), read_file("key.svg")) else panic("both pages are saved")
  (sheet_svg, key_svg)
}

// Expects the pages to be those without a head start, but for its marks and the key's command,
// which has to make them again. Returns the sheet.
fn expect_head_start(options: Str, asked: Int, given: Int, stderr: Str = "") -> Text {
  (plain_sheet, plain_key) = saved_pages(options)
  (sheet_svg, key_svg) = saved_pages("{options} --head-start {asked}", stderr)
  expect follow_head_start(sheet_svg, key_svg, asked) == given
  follow_key(sheet_svg, key_svg)
  expect_clear_marks(sheet_svg)
  expect_legible(sheet_svg)
  expect_legible(key_svg)

  expect read_guide(sheet_svg).contains("We've made a start for you. A cross marks an empty cell.")
  expect read_cells(sheet_svg, "board").map(cell => cell.labels)
    == read_cells(plain_sheet, "board").map(cell => cell.labels)
  expect read_total(sheet_svg) == read_total(plain_sheet)
  expect read_foot(sheet_svg) == read_foot(plain_sheet) and not sheet_svg.contains("--")

  foot = read_foot(plain_key)
  expect key_svg == plain_key.replace(foot, "{foot} --head-start {asked}")
  (_, some(again)) =
    read_foot(key_svg).cut_text(": truffles ") else panic("the key has the command")
  expect saved_pages(again, stderr) == (sheet_svg, key_svg)
  sheet_svg
}

test "a head start fills in the key's first steps, and leaves the puzzle as it was" with scenarios {
  set_time_limit(120s)
  (options, steps, truffles, crosses) = each(
    ("--seed 6 --size small", 1, 1, 3),
    ("--seed 2 --tiling quilt --grade tricky", 3, 5, 3),
    ("--seed 2 --tiling rosette --size large --grade fiendish", 10, 9, 20),
    ("--seed 2 --tiling meadow --size large --ending counts", 5, 4, 8),
  )

  with_tool(() => {
    cells = read_cells(expect_head_start(options, steps, steps), "board")
    expect cells.count(cell => cell.has_truffle) == truffles
    expect cells.count(cell => cell.has_cross) == crosses
  })
}

test "a head start that would do all the hard work stops short, and says so" with scenarios {
  (options, asked, given, loss) = each(
    ("--seed 78 --ending counts", 7, 6, "need a comparison"),
    ("--seed 88 --ending counts --grade gentle", 10, 6, "be gentle"),
    ("--seed 68 --ending counts --grade tricky", 3, 2, "be tricky"),
    ("--seed 89 --grade fiendish", 10, 3, "be fiendish"),
  )

  warning =
    "truffles: --head-start stopped after step {given}, or the puzzle would no longer {loss}\n"
  with_tool(() => {
    _ = expect_head_start("{options} --tiling rosette --size small", asked, given, warning)
  })
}

// The same for a small board, with the marks counted too. `loss` is what the warning says the
// puzzle would no longer do, and there's a warning just if fewer steps are given than were asked
// for.
fn expect_small_start(options: Str, asked: Int, given: Int, loss: Str, marks: (Int, Int)) {
  warning =
    "truffles: --head-start stopped after step {given}, or the puzzle would no longer {loss}\n"
  with_tool(() => {
    sheet_svg = expect_head_start(
      "{options} --size small",
      asked,
      given,
      if given < asked { warning } else { "" },
    )
    cells = read_cells(sheet_svg, "board")
    expect (cells.count(cell => cell.has_truffle), cells.count(cell => cell.has_cross)) == marks
  })
}

test "with no grade, a head start leaves a comparison that the total can't replace" with scenarios {
  (options, asked, given, marks) = each(
    ("--seed 31", 10, 7, (11, 20)),
    ("--seed 50", 10, 7, (14, 21)),
    ("--seed 31", 7, 7, (11, 20)),
    ("--seed 7 --ending counts", 10, 10, (10, 18)),
  )

  expect_small_start("{options} --tiling rosette", asked, given, "need a comparison", marks)
}

test "a head start leaves a hard step that the total can't replace" with scenarios {
  (options, grade, given, marks) = each(
    ("--seed 30 --tiling rosette", "tricky", 4, (7, 7)),
    ("--seed 95 --tiling meadow", "fiendish", 8, (8, 12)),
    ("--seed 578 --tiling meadow", "tricky", 2, (2, 4)),
  )

  expect_small_start("{options} --grade {grade}", 10, given, "be {grade}", marks)
}

test "the longest command fits at the foot of the key" with scenarios {
  set_time_limit(120s)
  options = "--seed 4294967295 --tiling meadow --size medium --ending counts --grade fiendish"
  with_tool(() => { _ = expect_head_start(options, 10, 10) })
}

test "any other head start is refused, with the option's name and its range" with scenarios {
  value = each(" 0", " 11", " two", " -1", " 1.5", "=", " 99999999999999999999")
  with_tool(() => {
    expect run_command("--seed 7 --head-start{value}") == CommandResult {
      exit_code: 2,
      stderr: "truffles: --head-start has to be a whole number from 1 to 10 (see --help)\n",
    }
  })
}
