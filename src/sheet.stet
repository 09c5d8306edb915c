// The page that a reader solves. It's never given the key, or the command that makes the key, so it
// can't give either away.
import markup
import ./board { Board }
import ./drawing { Area, Position, View, centered_text, content_width, label, margin, page_width }
import ./grades { Grade }
import ./legend
import ./puzzles { Clues }

const rules: List<Text> = [
  "Each number counts the truffles in the neighboring cells. A cell holds one truffle at most,",
  "and a numbered cell holds none. Find them all. You never have to guess.",
]

const fiendish_warning = "Be warned: some steps take three counts at once."
const line_height = 21.0

pub fn draw(board: Board, clues: Clues, grade: Grade?, seed: u32) -> Text {
  lines = if grade is some(:fiendish) { rules + [fiendish_warning] } else { rules }
  rules_end = 122.0 + line_height * F64(lines.size - 1)
  body = Html.join([
    instructions(lines, clues.total, rules_end),
    puzzle_board(board, clues, top: rules_end + 57.0),
    legend.draw(board, 918.0),
  ])

  drawing.page("Count the Buried Truffles", grade, "Puzzle {seed}", body)
}

fn instructions(lines: [Text], total: Int?, rules_end: F64) -> Html {
  var svg: Html = ""
  for row, line in lines {
    baseline = rules_end - line_height * F64(lines.size - 1 - row)
    svg.add(centered_text(Position { x: page_width / 2.0, y: baseline }, 15.0, line))
  }

  if total is some(count) {
    words = "{count.with_noun("truffle is", "truffles are")} buried in all."
    svg.add(centered_text(Position { x: page_width / 2.0, y: rules_end + 33.0 }, 20.0, words))
  }

  svg
}

fn puzzle_board(board: Board, clues: Clues, top: F64) -> Html {
  view =
    View.fitting(board.cells, Area { left: margin, top, width: content_width, height: 884.0 - top })
  var svg = view.empty_board(board, clues)
  for at, cell in board.cells {
    count = clues.counts[at] else continue
    room = view.room(cell)
    svg.add(label(room.middle, room.font_size(), "{count}"))
  }

  "<g id=\"board\">\n{svg}</g>\n"
}
