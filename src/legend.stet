// Shows what a neighbor is, with an example for each shape. The examples are cut from the puzzle's
// own board, but their truffles are made up.
import markup
import ./board { Board, Cell, Shape }
import ./drawing {
  Area, Position, View, centered_text, content_width, faint_ink, label, margin, page_width,
}

const neighbor_fill = "#f3cf8b"
const faded_stroke = "#c4bbb0"
const panel_width = 226.0
const panel_height = 160.0
const panel_padding = 12.0

pub fn draw(board: Board, top: F64) -> Html {
  middle = page_width / 2.0
  heading = "Neighbors share a side, or even just a corner."
  var svg = centered_text(Position { x: middle, y: top }, 17.0, heading)
  note = "In these examples, only the truffles in shaded cells are counted."
  svg.add(centered_text(Position { x: middle, y: top + 19.0 }, 13.0, note, faint_ink))

  stride = (content_width - panel_width) / F64(Shape.all.size - 1)
  for column, shape in Shape.all {
    left = margin + stride * F64(column)
    svg.add(panel(board, shape, Area {
      left,
      top: top + 32.0,
      width: panel_width,
      height: panel_height,
    }))
  }

  svg
}

fn panel(board: Board, shape: Shape, area: Area) -> Html {
  center = best_connected(board, shape)
  neighbors = board.neighbors[center]
  view = View.fitting(neighbors.map(near => board.cells[near]), area.inset(panel_padding))
  beyond = next_ring(board, center)

  var picture: Html = ""
  for cell in beyond {
    picture.add(view.outline(cell, "#ffffff", stroke: faded_stroke))
  }

  for near in neighbors { picture.add(view.outline(board.cells[near], neighbor_fill)) }
  picture.add(view.outline(board.cells[center], drawing.numbered_fill))

  counted = counted_truffles(board, center)
  for at in counted { picture.add(drawing.truffle(view.room(board.cells[at]))) }
  if beyond.first_where(cell => area.holds(view.room(cell))) is some(cell) {
    picture.add(drawing.truffle(view.room(cell)))
  }

  room = view.room(board.cells[center])
  picture.add(label(room.middle, room.font_size(), "{counted.size}"))

  below = Position { x: area.left + area.width / 2.0, y: area.top + area.height + 18.0 }
  caption = centered_text(below, 13.0, "This {shape.name} has {neighbors.size} neighbors.")
  "<g id=\"{shape.name}\">\n{framed(picture, area)}{caption}</g>\n"
}

// An inner svg element crops what it holds.
fn framed(picture: Html, area: Area) -> Html {
  Area { left, top, width, height } = area
  """
    <svg x="{left}" y="{top}" width="{width}" height="{height}" viewBox="{left} {top} {width} {height}">
    {picture}</svg>
    <rect x="{left}" y="{top}" width="{width}" height="{height}" fill="none" stroke="{faint_ink}"/>

    """
}

// The cell of this shape that has the most neighbors. Octagons among them shrink the picture.
fn best_connected(board: Board, shape: Shape) -> Int {
  cells = List.filled_by(board.size(), at => at).filter(at => board.cells[at].shape == shape)
  best = cells.max_by(at => {
    neighbors = board.neighbors[at]
    (neighbors.size, -neighbors.count(near => board.cells[near].shape is :octagon))
  })

  best else panic("every board has every shape")
}

// One neighbor that shares a side, and some that share just a corner. Each shape gets one more of
// those than the last, so that the examples' counts differ.
fn counted_truffles(board: Board, center: Int) -> List<Int> {
  cell = board.cells[center]
  by_side = board.neighbors[center].filter(near => shares_side(cell, board.cells[near]))
  by_corner = board.neighbors[center].filter(near => not by_side.has(near))
  by_side.first_items(1) + by_corner.last_items(1 + Int(cell.shape))
}

fn shares_side(a: Cell, b: Cell) -> Bool { a.corners.count(corner => b.corners.has(corner)) == 2 }

// The cells that just miss being neighbors.
fn next_ring(board: Board, center: Int) -> List<Cell> {
  neighbors = board.neighbors[center]
  var ring = List<Cell>()
  for at, cell in board.cells {
    if at == center or neighbors.has(at) { continue }
    if neighbors.any(near => board.are_neighbors(near, at)) { ring.push(cell) }
  }

  ring
}
