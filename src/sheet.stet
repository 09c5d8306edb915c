// The page that a reader solves. It's never given the key, or the command that makes the key, so it
// can't give away more than the marks of a head start.
import markup
import ./board { Board }
import ./drawing { Area, Position, View, centered_text, content_width, label, margin, page_width }
import ./grades { Grade }
import ./legend
import ./puzzles { Clues, Mark }

const rules: List<Text> = [
  "Each number counts the truffles in the neighboring cells. A cell holds one truffle at most,",
  "and a numbered cell holds none. Find them all. You never have to guess.",
]

const fiendish_warning = "Be warned: some steps take three counts at once."
const head_start_note = "We've made a start for you. A cross marks an empty cell."
const line_height = 21.0
const mark_clearance = 1.5  // Without it, a truffle would touch a small triangle's outline.

// `marks` is by cell, and has just the cells that are filled in.
pub fn draw(
  board: Board,
  clues: Clues,
  grade: Grade?,
  seed: u32,
  marks: Map<Int, Mark> = Map(),
) -> Text {
  var lines = rules
  if grade is some(:fiendish) { lines.push(fiendish_warning) }
  if not marks.is_empty() { lines.push(head_start_note) }

  rules_end = 122.0 + line_height * F64(lines.size - 1)
  body = Html.join([
    instructions(lines, clues.total, rules_end),
    puzzle_board(board, clues, marks, top: rules_end + 57.0),
    legend.draw(board, 918.0),
  ])

  drawing.page("Count the Buried Truffles", grade, "Puzzle {seed}", body)
}

fn instructions(lines: [Text], total: Int?, rules_end: F64) -> Html {
  var svg: Html = ""
  for row, line in lines {
    baseline = rules_end - line_height * F64(lines.size - 1 - row)
    svg.add(centered_text(Position { x: page_width / 2.0, y: baseline }, 15.0, line))
  }

  if total is some(count) {
    words = "{count.with_noun("truffle is", "truffles are")} buried in all."
    svg.add(centered_text(Position { x: page_width / 2.0, y: rules_end + 33.0 }, 20.0, words))
  }

  svg
}

fn puzzle_board(board: Board, clues: Clues, marks: Map<Int, Mark>, top: F64) -> Html {
  view =
    View.fitting(board.cells, Area { left: margin, top, width: content_width, height: 884.0 - top })
  var svg = view.empty_board(board, clues)
  for at, cell in board.cells {
    count = clues.counts[at] else continue
    room = view.room(cell)
    svg.add(label(room.middle, room.font_size(), "{count}"))
  }

  for at, mark in marks {
    room = view.room(board.cells[at]).inset(mark_clearance)
    svg.add(match mark {
      :truffle => drawing.truffle(room)
      :cross => drawing.cross(room)
    })
  }

  "<g id=\"board\">\n{svg}</g>\n"
}
