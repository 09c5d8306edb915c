// What the pages teach a reader, word for word, and the checks that it's true. The test reader
// knows just these lessons. Like it, they must share no code with the program.
import ./page_scanner { read_grade, read_guide, read_prose, read_total }

const sheet_teaches: List<Text> = [
  "Each number counts the truffles in the neighboring cells.",
  "A cell holds one truffle at most, and a numbered cell holds none.",
  "Neighbors share a side, or even just a corner.",
  "only the truffles in shaded cells are counted",
]

const key_teaches: List<Text> = [
  "The cells are numbered in the order they can be decided, and the dark ones hold truffles.",
  "The counts are green, and have letters.",
  "What a count needs is the truffles that it still lacks.",
  "Comparing two counts works when one needs more than the other by exactly the number of open"
    + " (undecided) cells that only it touches, which may be none.",
  "Those cells then hold truffles, and the open cells that only the other touches are empty.",
  "Any other pair decides nothing, unless one of the two has all its truffles or needs all its"
    + " open cells.",
]

const total_lesson =
  "At the end, only one way to fill the last cells fits both the counts and what the total leaves."

// The kinds of step, easiest first, and what a graded key adds to the guide for each.
pub table Skill | lesson: Str {
  single        | "A step with one count is a single."
  nested        | "The list marks a comparison as nested if every open cell of one count also touches the other."
  crossing      | "It marks a comparison as crossing if each count has open cells of its own."
  triple        | triple_lesson
}

const triple_lesson = "It marks a step with three counts as a triple. In a triple, two counts that share no open cell act as"
  + " one, with their needs added and their open cells pooled. Compare them, by the same rule, with a"
  + " third count that shares an open cell with each. It works either way round: the third may need"
  + " more, or the two may."

// The kinds of step that a page's grade calls for, easiest first.
pub fn skills_for(svg: Str) -> List<Skill> {
  grade = read_grade(svg) else return []
  match grade {
    "Gentle" => [:single, :nested]
    "Tricky" => [:single, :nested, :crossing]
    "Fiendish" => [:single, :nested, :crossing, :triple]
    else => panic("{grade} is no grade")
  }
}

// The pages teach all that the reader knows. The key's guide has nothing but these lessons, so it
// can't teach a rule that isn't tried here.
pub fn expect_lessons(sheet_svg: Str, key_svg: Str) {
  prose = read_prose(sheet_svg).map(line => line.words).join(" ")
  expect sheet_teaches.filter(lesson => not prose.contains(lesson)) == []

  skills = skills_for(sheet_svg)
  expect skills_for(key_svg) == skills
  expect key_svg.contains("triple") == skills.has(:triple)
  expect sheet_svg.contains("three counts at once") == skills.has(:triple)

  lessons = key_teaches + skills.map(skill => "{skill.lesson}")
  if read_total(sheet_svg) is none {
    expect read_guide(key_svg) == lessons.join(" ")
    expect not key_svg.contains("total")
  } else {
    expect read_guide(key_svg) == (lessons + [total_lesson]).join(" ")
  }
}

// What a count still lacks, and the undecided cells around it.
pub data Count { needs: Int, open: List<Int> }

pub fn Count.helps_alone(self) -> Bool { @open.size > 0 and (@needs == 0 or @needs == @open.size) }

pub fn Count.overlaps(self, other: Count) -> Bool { @open.any(cell => other.open.has(cell)) }

// The cells that a sentence decides.
pub data Finding { truffles: List<Int> = [], empty: List<Int> = [] }

// What the guide says of any two counts, word for word.
pub fn compare_as_taught(first: Count, second: Count) -> Finding {
  for (one, other) in [(first, second), (second, first)] {
    truffles = without(one.open, other.open)
    if one.needs - other.needs == truffles.size {
      return Finding { truffles, empty: without(other.open, one.open) }
    }
  }

  Finding {}
}

// What the guide says of two counts that act as one against a third, or none if they can't.
pub fn pool_as_taught(first: Count, second: Count, third: Count) -> Count? {
  if first.overlaps(second) or not third.overlaps(first) or not third.overlaps(second) {
    return none
  }

  Count { needs: first.needs + second.needs, open: (first.open + second.open).sorted() }
}

pub fn skill_to_compare(first: Count, second: Count) -> Skill {
  is_nested =
    without(first.open, second.open).is_empty() or without(second.open, first.open).is_empty()
  if is_nested { :nested } else { :crossing }
}

// The guide gets no cell wrong. It misses none either, unless one of the counts helps by itself.
pub fn expect_guide_is_true_of(first: Count, second: Count) {
  (taught, forced) = (compare_as_taught(first, second), forced_by(first, second))
  expect without(taught.truffles, forced.truffles) == []
  expect without(taught.empty, forced.empty) == []
  if not first.helps_alone() and not second.helps_alone() { expect taught == forced }
}

// What two counts really decide, found by trying each number of truffles in the cells they share.
fn forced_by(first: Count, second: Count) -> Finding {
  shared = first.open.filter(cell => second.open.has(cell))
  groups = [without(first.open, shared), shared, without(second.open, shared)]
  ways = List
    .filled_by(shared.size + 1, both => [first.needs - both, both, second.needs - both])
    .filter(way => [0, 1, 2].all(at => 0 <= way[at] <= groups[at].size))
  expect not ways.is_empty()

  var forced = Finding {}
  for at, cells in groups {
    if ways.all(way => way[at] == cells.size) { forced.truffles.extend(cells) }
    if ways.all(way => way[at] == 0) { forced.empty.extend(cells) }
  }

  forced
}

type Side = first | both | second

test "the guide is true of any two counts" (cells: List<(Side, Bool)>) {
  counts = [Side.second, Side.first].map(far_side => {
    open = List.filled_by(cells.size, at => at).filter(at => cells[at].0 != far_side)
    Count { needs: open.count(at => cells[at].1), open }
  })

  expect_guide_is_true_of(counts[0], counts[1])
}

// Which of a triple's counts touch a cell.
table Reach        | counts: List<Int> {
  first            | [0]
  second           | [1]
  third            | [2]
  first_and_third  | [0, 2]
  second_and_third | [1, 2]
}

test "the guide is true of any triple" (one: Bool, other: Bool, rest: List<(Reach, Bool)>) {
  cells = rest + [(Reach.first_and_third, one), (Reach.second_and_third, other)]
  counts = [0, 1, 2].map(count => {
    open = List.filled_by(cells.size, at => at).filter(at => cells[at].0.counts.has(count))
    Count { needs: open.count(at => cells[at].1), open }
  })

  pooled = pool_as_taught(counts[0], counts[1], counts[2]) else panic("they make a triple")
  found = compare_as_taught(pooled, counts[2])
  expect found.truffles.all(at => cells[at].1) and not found.empty.any(at => cells[at].1)
}

pub fn without(cells: [Int], others: [Int]) -> List<Int> {
  cells.filter(cell => not others.has(cell))
}
