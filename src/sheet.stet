// The page that a reader solves. It's never given the key, or the command that makes the key, so it
// can't give either away.
import markup
import ./board { Board }
import ./drawing { Area, Position, View, centered_text, content_width, label, margin, page_width }
import ./legend
import ./puzzles { Clues }

const rules: List<Text> = [
  "Each number counts the truffles in the neighboring cells. A cell holds one truffle at most,",
  "and a numbered cell holds none. Find them all. You never have to guess.",
]

pub fn draw(board: Board, clues: Clues, seed: u32) -> Text {
  body =
    Html.join([instructions(clues.total), puzzle_board(board, clues), legend.draw(board, 918.0)])
  drawing.page("Count the Buried Truffles", "Puzzle {seed}", body)
}

fn instructions(total: Int?) -> Html {
  var svg: Html = ""
  for row, line in rules {
    svg.add(centered_text(Position { x: page_width / 2.0, y: 122.0 + 21.0 * F64(row) }, 15.0, line))
  }

  if total is some(count) {
    words = "{count.with_noun("truffle is", "truffles are")} buried in all."
    svg.add(centered_text(Position { x: page_width / 2.0, y: 176.0 }, 20.0, words))
  }

  svg
}

fn puzzle_board(board: Board, clues: Clues) -> Html {
  view = View.fitting(board.cells, Area {
    left: margin,
    top: 200.0,
    width: content_width,
    height: 684.0,
  })

  var svg = view.empty_board(board, clues)
  for at, cell in board.cells {
    count = clues.counts[at] else continue
    room = view.room(cell)
    svg.add(label(room.middle, room.font_size(), "{count}"))
  }

  "<g id=\"board\">\n{svg}</g>\n"
}
