// Draws the page with the answer. It numbers the cells in the order they can be decided, and says
// why.
import markup
import ./audit { Puzzle }
import ./drawing {
  Area, Position, Room, View, centered_text, content_width, faint_ink, ink, label, margin, number,
  page_width,
}
import ./grades { Kind }
import ./key_guide
import ./key_layout { Layout, ListStyle, Style }
import ./key_sentences { explain, name_of }
import ./step_kinds { kind_of_step }

const step_color = "#a8431c"

pub fn draw(puzzle: Puzzle, seed: u32, command: Str) -> Text {
  Puzzle { board, key, grade, .. } = puzzle
  style = Style(grade)
  rows = List.filled_by(key.reasons.size, at => Row {
    sentence: explain(puzzle, at + 1),
    kind: if style.names_kinds { kind_of_step(board, key, at + 1) } else { none },
  })

  layout = Layout(style, rows.size)
  body = Html.join([
    guide_lines(style, key.uses_total()),
    solved_board(puzzle, layout.board_area()),
    step_list(rows, layout),
  ])

  drawing.page("Key to the Buried Truffles", grade, "Puzzle {seed}: {command}", body)
}

// A step in the list. Only a graded key gives its kind.
data Row { sentence: Text, kind: Kind? }

fn guide_lines(style: Style, uses_total: Bool) -> Html {
  var lines = style.guide
  if uses_total { lines.push(key_guide.total_line) }

  var svg: Html = ""
  for row, line in lines {
    baseline = Position { x: page_width / 2.0, y: style.guide_baseline(row) }
    svg.add(centered_text(baseline, style.guide_size, line, faint_ink))
  }

  svg
}

fn solved_board(puzzle: Puzzle, area: Area) -> Html {
  view = View.fitting(puzzle.board.cells, area)
  var svg = view.empty_board(puzzle.board, puzzle.clues)
  for at, cell in puzzle.board.cells {
    room = view.room(cell)
    if puzzle.clues.counts[at] is some(count) {
      svg.add(lettered_count(room, count, name_of(puzzle.clues, at)))
    } else {
      svg.add(decided_cell(room, puzzle.key.steps[at], puzzle.key.truffles[at]))
    }
  }

  "<g id=\"board\">\n{svg}</g>\n"
}

fn decided_cell(room: Room, step: Int, is_truffle: Bool) -> Html {
  digits = "{step}"
  size = min(0.72 * room.font_size(), 2.8 * room.radius / F64(digits.size))
  if not is_truffle { return label(room.middle, size, digits, step_color) }
  Html.join([drawing.truffle(room), label(room.middle, size, digits, "#ffffff")])
}

// The name goes under the count, since side by side they'd have to be tiny to fit a triangle.
fn lettered_count(room: Room, count: Int, name: Str) -> Html {
  size = min(0.72 * room.font_size(), 0.91 * room.radius)

  // The two are centered, unless the name has to move up to where the room is wider.
  baseline = room.middle.y + min(0.79 * size, 0.53 * room.radius)
  (x, count_y, name_y) = (number(room.middle.x), number(baseline - 0.86 * size), number(baseline))
  """
    <text x="{x}" y="{count_y}" font-size="{number(size)}" font-family="{drawing.label_font}" font-weight="bold" text-anchor="middle" fill="{ink}">{count}<tspan x="{x}" y="{name_y}" font-weight="normal">{name}</tspan></text>

    """
}

fn step_list(steps: [Row], layout: Layout) -> Html {
  Layout { list: ListStyle { columns, font_size, .. }, rows, .. } = layout
  var svg: Html = ""
  for at, step in steps {
    left = margin + content_width / F64(columns) * F64(at / rows)
    y = number(layout.baseline(at % rows))
    svg.add("""
      <text x="{number(left + 1.75 * font_size)}" y="{y}" text-anchor="end" font-weight="bold" fill="{step_color}">{at + 1}</text>
      <text x="{number(left + 2.35 * font_size)}" y="{y}">{step.sentence}{kind_suffix(step.kind)}</text>

      """)
  }

  "{tally(steps, layout)}<g id=\"steps\" font-size=\"{number(font_size)}\" fill=\"{ink}\">\n{svg}</g>\n"
}

// What follows a comparison's sentence, to say its kind.
fn kind_suffix(kind: Kind?) -> Html {
  match kind {
    none | some(:single) => ""
    some(shown) => " <tspan font-style=\"italic\">{shown.name}</tspan>"
  }
}

// How many steps there are of each kind that's used.
fn tally(steps: [Row], layout: Layout) -> Html {
  counts = Kind.all.map(kind => (steps.count(step => step.kind == kind), kind))
  parts = counts.filter(((count, _)) => count > 0).map(((count, kind)) => "{count} {kind.name}")
  if parts.is_empty() { return "" }

  centered_text(
    Position { x: page_width / 2.0, y: layout.baseline(0) - 15.0 },
    11.0,
    parts.join(", "),
  )
}
