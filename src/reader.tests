// Works through a printed sheet with its printed key, as a reader would. It sees only the two
// pages, and takes each sentence at its word, so it must share no code with the program.
import random
import ./lessons {
  Count, Finding, Skill, compare_as_taught, expect_guide_is_true_of, expect_lessons, pool_as_taught,
  skill_to_compare, skills_for, without,
}
import ./page_scanner { DrawnCell, ListedStep, read_cells, read_steps, read_tally, read_total }

// Solves the sheet by taking the key at its word, and expects all that the pages say to be true.
pub fn follow_key(sheet_svg: Str, key_svg: Str) {
  expect_lessons(sheet_svg, key_svg)

  (printed, solved) = (read_cells(sheet_svg, "board"), read_cells(key_svg, "board"))
  expect_same_board(printed, solved)
  expect_letters_in_reading_order(solved)

  start = Reader(printed, solved, read_total(sheet_svg))
  taken = take_steps(start, read_steps(key_svg), solved)
  skills = skills_for(sheet_svg)
  if skills.is_empty() {
    expect_no_grade(taken, read_tally(key_svg))
  } else {
    expect_kinds(taken, skills)
    expect_tally(taken, skills, read_tally(key_svg))
    expect_to_get_stuck(start, skills[..skills.size - 1])
  }
}

// A step of the key, as the reader found it to be.
data TakenStep {
  before: Reader,
  skill: Skill?,  // none for the total's step
  listed_kind: Text,
}

// Expects each sentence to be true when it's reached, and the last to leave nothing to do.
fn take_steps(start: Reader, steps: [ListedStep], solved: [DrawnCell]) -> List<TakenStep> {
  var reader = copy start, taken = List<TakenStep>()
  for at, step in steps {
    expect step.number == at + 1
    for _, first in reader.counts {
      for _, second in reader.counts { expect_guide_is_true_of(first, second) }
    }

    (found, skill) = reader.follow(step.sentence)
    expect_drawn_as_found(found, step.number, reader.open, solved)
    taken.push(TakenStep { before: reader, skill, listed_kind: step.kind })
    reader.pencil_in(found)
  }

  expect reader.open.is_empty() and reader.counts.all((_, count) => count.needs == 0)
  expect taken.any(step => step.skill is none) == (reader.truffles_left is not none)
  taken
}

// A sentence decides just the cells that bear its number, in the way that the key draws them.
fn expect_drawn_as_found(found: Finding, number: Int, open: [Int], solved: [DrawnCell]) {
  numbered = open.filter(cell => solved[cell].labels == ["{number}"])
  expect not numbered.is_empty()
  expect found.truffles == numbered.filter(cell => solved[cell].has_truffle)
  expect found.empty == numbered.filter(cell => not solved[cell].has_truffle)
}

// A key with no grade has no triple, and says nothing of the kinds.
fn expect_no_grade(taken: [TakenStep], tally: Str) {
  for step in taken { expect step.listed_kind == "" and step.skill != Skill.triple }
  expect tally == ""
}

// Each step is of the easiest kind that would help, and the list names each comparison's kind. At
// least three are of the hardest kind, and begin with more than six cells open.
fn expect_kinds(taken: [TakenStep], skills: [Skill]) {
  for step in taken {
    if step.skill is some(skill) {
      expect skills.first_where(known => not step.before.findings(known).is_empty()) == skill
      expect step.listed_kind == if skill is :single { "" } else { skill.name }
    } else {
      expect step.listed_kind == ""
    }
  }

  expect taken.count(step => step.skill == skills.last() and step.before.open.size > 6) >= 3
}

fn expect_tally(taken: [TakenStep], skills: [Skill], tally: Str) {
  var parts = List<Text>()
  for skill in skills {
    uses = taken.count(step => step.skill == skill)
    if uses > 0 { parts.push("{uses} {skill.name}") }
  }

  expect tally == parts.join(", ")
}

// Works with just these kinds of step, in a few random orders.
fn expect_to_get_stuck(start: Reader, skills: [Skill]) {
  var rng = random.new(0)
  for _ in 0..3 {
    var reader = copy start
    while rng.choice(skills.flat_map(skill => reader.findings(skill))) is some(found) {
      reader.pencil_in(found)
    }

    expect reader.open.size > 6
  }
}

// Expects the sheet to have just the marks of the key's first steps. That's as many as were asked
// for, unless one more would let the reader do without the skill that the pages promise. Returns
// how many there are.
pub fn follow_head_start(sheet_svg: Str, key_svg: Str, asked: Int) -> Int {
  (printed, solved) = (read_cells(sheet_svg, "board"), read_cells(key_svg, "board"))
  var reader = Reader(printed, solved, read_total(sheet_svg)), done = Finding {}, given = 0
  marked = Finding {
    truffles: positions(printed).filter(at => printed[at].has_truffle),
    empty: positions(printed).filter(at => printed[at].has_cross),
  }

  for step in read_steps(key_svg).first_items(asked) {
    var ahead = copy reader
    (found, _) = ahead.follow(step.sentence)
    ahead.pencil_in(found)
    if not needs_skill(ahead, skills_for(sheet_svg)) { break }

    reader = ahead
    done.truffles.extend(found.truffles)
    done.empty.extend(found.empty)
    given += 1
  }

  expect marked == Finding { truffles: done.truffles.sorted(), empty: done.empty.sorted() }
  given
}

// Whether a reader can't get by without a grade's hardest kind of step, or with no grade, without a
// comparison. Any total is one more count to them, which touches every cell.
fn needs_skill(start: Reader, skills: [Skill]) -> Bool {
  easier = if skills.is_empty() { [Skill.single] } else { copy skills[..skills.size - 1] }
  var reader = copy start
  if reader.truffles_left is some(needs) {
    reader.counts["total"] = Count { needs, open: reader.open }
  }

  while easier.flat_map(skill => reader.findings(skill)).first() is some(found) {
    reader.pencil_in(found)
  }

  if not skills.is_empty() or reader.truffles_left is not none { return reader.open.size > 6 }
  not reader.findings(:nested).is_empty() or not reader.findings(:crossing).is_empty()
}

// A reader part of the way through a sheet.
type Reader {
  counts: Map<Text, Count>,  // by their letters
  open: List<Int>,
  truffles_left: Int?,  // none if the sheet gives no total
}

// The numbers come from the sheet, and only their letters from the key.
fn Reader.new(printed: [DrawnCell], solved: [DrawnCell], total: Int?) -> Reader {
  open = positions(printed).filter(at => printed[at].labels.is_empty())
  var counts = Map<Text, Count>()
  for at, cell in printed {
    label = cell.labels.first() else continue
    expect solved[at].labels == cell.labels and not solved[at].has_truffle
    expect solved[at].letters != ""
    counts[solved[at].letters] = Count {
      needs: label.to_int() else panic("a count is a number"),
      open: open.filter(near => printed[near].touches(cell)),
    }
  }

  Reader { counts, open, truffles_left: total }
}

// All that the reader could decide now with one step of this kind.
fn Reader.findings(self, skill: Skill) -> List<Finding> {
  counts = @counts.values()
  var found = List<Finding>()
  for count in counts {
    if skill is :single {
      if count.needs == 0 { found.push(Finding { empty: count.open }) }
      if count.needs == count.open.size { found.push(Finding { truffles: count.open }) }
      continue
    }

    partners = counts.filter(other => other.overlaps(count))
    for partner in partners {
      if skill_to_compare(count, partner) == skill { found.push(compare_as_taught(count, partner)) }
      if skill is not :triple { continue }
      for pooled in partners.filter_map(other => pool_as_taught(partner, other, count)) {
        found.push(compare_as_taught(pooled, count))
      }
    }
  }

  found.filter(finding => finding != Finding {})
}

// Returns what a sentence decides, and its kind of step. The total's step is of none.
fn Reader.follow(self, sentence: Str) -> (Finding, Skill?) {
  match sentence.trim_suffix(".").words().list() {
    [name, "has", "all", "its", "truffles"] => {
      expect @count(name).needs == 0
      (Finding { empty: @count(name).open }, Skill.single)
    }
    [name, "needs", "all", "its", "open", "cells"] => {
      expect @count(name).needs == @count(name).open.size
      (Finding { truffles: @count(name).open }, Skill.single)
    }
    [more, "needs", lead, "more", "than", fewer] =>
      (@compare(@count(more), @count(fewer), lead), skill_to_compare(@count(more), @count(fewer)))
    [third, "needs", lead, "more", "than", first, "and", second] =>
      (@compare(@count(third), @pool(first, second, third), lead), Skill.triple)
    [first, "and", second, "need", lead, "more", "than", third] =>
      (@compare(@pool(first, second, third), @count(third), lead), Skill.triple)
    ["The", "total", "leaves", left, "for", "these", cells, "cells"] => {
      expect @truffles_left is not none and left.to_int() == @truffles_left
      expect cells.to_int() == @open.size
      (@weigh_total(), none)
    }
    else => panic("a reader can't follow \"{sentence}\"")
  }
}

fn Reader.pool(self, first: Str, second: Str, third: Str) -> Count {
  pool_as_taught(@count(first), @count(second), @count(third))
    else panic("{first} and {second} can't act as one against {third}")
}

fn Reader.count(self, name: Str) -> Count { @counts.get(name) else panic("no count is {name}") }

fn Reader.compare(self, more: Count, fewer: Count, digits: Str) -> Finding {
  lead = digits.to_int() else panic("the lead is a number")
  expect not @counts.any((_, count) => count.helps_alone())
  expect more.overlaps(fewer)
  expect more.needs - fewer.needs == lead

  // The count that's named first is the one that the guide says needs more.
  expect without(more.open, fewer.open).size == lead
  compare_as_taught(more, fewer)
}

// Tries every way to fill the open cells.
fn Reader.weigh_total(self) -> Finding {
  expect @open.size <= 6
  var ways: List<List<Int>> = [[]]
  for cell in @open { ways += ways.map(way => way + [cell]) }
  ways.retain(way => @counts.all((_, count) => way.count(at => count.open.has(at)) == count.needs))

  for cell in @open {
    expect @counts.any((_, count) => count.open.has(cell))
    expect ways.any(way => way.has(cell)) and ways.any(way => not way.has(cell))
  }

  ways.retain(way => way.size == @truffles_left)
  expect ways.size == 1
  Finding { truffles: ways[0], empty: without(@open, ways[0]) }
}

fn Reader.pencil_in(edit self, found: Finding) {
  decided = found.truffles + found.empty
  @open = without(@open, decided)
  @truffles_left = @truffles_left.map(left => left - found.truffles.size)
  for _, edit count in @counts {
    count.needs -= found.truffles.count(cell => count.open.has(cell))
    count.open = without(count.open, decided)
  }
}

fn expect_same_board(printed: [DrawnCell], solved: [DrawnCell]) {
  expect solved.map(cell => cell.corners.size) == printed.map(cell => cell.corners.size)
  expect neighbors_of(solved) == neighbors_of(printed)
}

// A row's cells have their middles level, but for the rounding of their corners.
fn expect_letters_in_reading_order(solved: [DrawnCell]) {
  alphabet = "ABCDEFGHJKLMNPQRSTUVWXYZ".char_list().map(letter => "{letter}")
  names = alphabet + alphabet.flat_map(first => alphabet.map(second => first + second))

  var lettered = solved.filter(cell => cell.letters != "")
  lettered.sort_with((a, b) => {
    ((a_x, a_y), (b_x, b_y)) = (a.middle(), b.middle())
    if (a_y - b_y).abs() < 0.2 { a_x < b_x } else { a_y < b_y }
  })

  expect lettered.map(cell => cell.letters) == names[..lettered.size]
}

fn neighbors_of(cells: [DrawnCell]) -> List<List<Int>> {
  cells.map(cell => positions(cells).filter(near => cells[near].touches(cell)))
}

fn positions(cells: [DrawnCell]) -> List<Int> { List.filled_by(cells.size, at => at) }
