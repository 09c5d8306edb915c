// The page with the answer. It numbers the cells in the order they can be decided, and says why.
import markup
import ./audit { Puzzle }
import ./drawing {
  Area, Position, Room, View, centered_text, content_width, faint_ink, ink, label, margin, number,
  page_height, page_width,
}
import ./grades { Grade, Kind, kind_of_step }
import ./key_sentences { explain, name_of }
import ./puzzles { Key }

const guide_top = 112.0

// The board gets this and a row of the list, at least. With less, a large rosette's triangles would
// have no room for 6.5 points, which is 9.2 units.
const min_board_height = 630.0

const step_color = "#a8431c"

const guide: List<Text> = [
  "The cells are numbered in the order they can be decided, and the dark ones hold truffles.",
  "The counts are green, and have letters. What a count needs is the truffles that it still lacks.",
  "Comparing two counts works when one needs more than the other by exactly the number of open"
    + " (undecided) cells",
  "that only it touches, which may be none. Those cells then hold truffles, and the open cells that"
    + " only the other touches",
  "are empty. Any other pair decides nothing, unless one of the two has all its truffles or needs"
    + " all its open cells.",
]

const total_guide =
  "At the end, only one way to fill the last cells fits both the counts and what the total leaves."

const nested_guide = "A step with one count is a single. The list marks a comparison as nested if every open cell of one"
  + " count also touches the other."

const crossing_guide = "It marks a comparison as crossing if each count has open cells of its own."

const triple_guide: List<Text> = [
  "In a triple, two counts that share no open cell act as one, with their needs added and their open"
    + " cells pooled. Compare them, by the",
  "same rule, with a third count that shares an open cell with each. It works either way round: the"
    + " third may need more, or the two may.",
]

table grade_guide(grade: Grade?) -> List<Text> {
  none            => []
  some(:gentle)   => [nested_guide]
  some(:tricky)   => [nested_guide, crossing_guide]
  some(:fiendish) => [nested_guide, "{crossing_guide} It marks a step with three counts as a triple."] + triple_guide
}

pub fn draw(puzzle: Puzzle, seed: u32, command: Str) -> Text {
  Puzzle { board, key, grade, .. } = puzzle
  rows = List.filled_by(key.reasons.size, at => Row {
    sentence: explain(puzzle, at + 1),
    kind: if grade is none { none } else { kind_of_step(board, key, at + 1) },
  })

  layout = Layout(rows.size, grade)
  body = Html.join([
    guide_lines(grade, key.uses_total(), layout),
    solved_board(puzzle, layout.board_area()),
    step_list(rows, layout),
  ])

  drawing.page("Key to the Buried Truffles", grade, "Puzzle {seed}: {command}", body)
}

// A step in the list. Only a graded key gives its kind.
data Row { sentence: Text, kind: Kind? }

// How the page is set. The list's last row sits on the margin, and the board gets the room between
// the guide and the list.
data Layout {
  guide_size: F64,
  guide_spacing: F64,
  board_top: F64,
  list_gap: F64,  // from the board to the list's first baseline, with room for any tally
  columns: Int,
  rows: Int,
  row_height: F64,
  font_size: F64,
}

// A long list is set more tightly, to leave room for the board.
fn Layout.new(step_count: Int, grade: Grade?) -> Layout {
  (columns, row_height, font_size) = list_style(grade is not none, step_count)
  (guide_size, guide_spacing, list_gap) = if grade is none {
    (12.0, 15.0, 24.0)
  } else {
    (10.0, 12.0, 32.0)
  }

  // The guide keeps a line for the total, whether it's used or not.
  board_top = guide_top + guide_spacing * F64(guide.size + grade_guide(grade).size) + 14.0
  rows = step_count.ceil_div(columns)
  max_list_height = page_height - margin - list_gap - min_board_height - board_top
  Layout {
    guide_size,
    guide_spacing,
    board_top,
    list_gap,
    columns,
    rows,
    row_height: min(row_height, max_list_height / F64(rows)),
    font_size,
  }
}

// The list's columns, row height and font size. A graded key's rows are longer.
table list_style(is_graded: Bool, step_count: Int) -> (Int, F64, F64) {
  false | 0..=48 => (3, 15.0, 11.5)
  false | _      => (4, 12.0, 10.0)
  true  | 0..=32 => (2, 15.0, 11.5)
  true  | _      => (3, 12.5, 9.5)
}

fn Layout.baseline(self, row: Int) -> F64 {
  page_height - margin - @row_height * F64(@rows - 1 - row)
}

fn Layout.board_area(self) -> Area {
  height = @baseline(0) - @list_gap - @board_top
  Area { left: margin, top: @board_top, width: content_width, height }
}

fn guide_lines(grade: Grade?, uses_total: Bool, layout: Layout) -> Html {
  var lines = guide + grade_guide(grade)
  if uses_total { lines.push(total_guide) }

  var svg: Html = ""
  for row, line in lines {
    baseline = Position { x: page_width / 2.0, y: guide_top + layout.guide_spacing * F64(row) }
    svg.add(centered_text(baseline, layout.guide_size, line, faint_ink))
  }

  svg
}

fn solved_board(puzzle: Puzzle, area: Area) -> Html {
  view = View.fitting(puzzle.board.cells, area)
  var svg = view.empty_board(puzzle.board, puzzle.clues)
  for at, cell in puzzle.board.cells {
    room = view.room(cell)
    if puzzle.clues.counts[at] is some(count) {
      svg.add(lettered_count(room, count, name_of(puzzle.clues, at)))
    } else {
      svg.add(decided_cell(room, puzzle.key.steps[at], puzzle.key.truffles[at]))
    }
  }

  "<g id=\"board\">\n{svg}</g>\n"
}

fn decided_cell(room: Room, step: Int, is_truffle: Bool) -> Html {
  digits = "{step}"
  size = min(0.72 * room.font_size(), 2.8 * room.radius / F64(digits.size))
  if not is_truffle { return label(room.middle, size, digits, step_color) }
  Html.join([drawing.truffle(room), label(room.middle, size, digits, "#ffffff")])
}

// The name goes under the count, since side by side they'd have to be tiny to fit a triangle.
fn lettered_count(room: Room, count: Int, name: Str) -> Html {
  size = min(0.72 * room.font_size(), 0.91 * room.radius)

  // The two are centered, unless the name has to move up to where the room is wider.
  baseline = room.middle.y + min(0.79 * size, 0.53 * room.radius)
  (x, count_y, name_y) = (number(room.middle.x), number(baseline - 0.86 * size), number(baseline))
  """
    <text x="{x}" y="{count_y}" font-size="{number(size)}" font-family="{drawing.label_font}" font-weight="bold" text-anchor="middle" fill="{ink}">{count}<tspan x="{x}" y="{name_y}" font-weight="normal">{name}</tspan></text>

    """
}

fn step_list(steps: [Row], layout: Layout) -> Html {
  Layout { columns, rows, font_size, .. } = layout
  var svg: Html = ""
  for at, step in steps {
    left = margin + content_width / F64(columns) * F64(at / rows)
    y = number(layout.baseline(at % rows))
    svg.add("""
      <text x="{number(left + 1.75 * font_size)}" y="{y}" text-anchor="end" font-weight="bold" fill="{step_color}">{at + 1}</text>
      <text x="{number(left + 2.35 * font_size)}" y="{y}">{step.sentence}{mark(step.kind)}</text>

      """)
  }

  "{tally(steps, layout)}<g id=\"steps\" font-size=\"{number(font_size)}\" fill=\"{ink}\">\n{svg}</g>\n"
}

// What follows a comparison's sentence, to say its kind.
fn mark(kind: Kind?) -> Html {
  match kind {
    none | some(:single) => ""
    some(shown) => " <tspan font-style=\"italic\">{shown.name}</tspan>"
  }
}

// How many steps there are of each kind that's used.
fn tally(steps: [Row], layout: Layout) -> Html {
  counts = Kind.all.map(kind => (steps.count(step => step.kind == kind), kind))
  parts = counts.filter(((count, _)) => count > 0).map(((count, kind)) => "{count} {kind.name}")
  if parts.is_empty() { return "" }

  centered_text(
    Position { x: page_width / 2.0, y: layout.baseline(0) - 15.0 },
    11.0,
    parts.join(", "),
  )
}
