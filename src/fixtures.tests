// Small boards for tests that are worked out by hand.
import ./board { Board, Cell, Point, Touch }

// A plain grid of squares, whose cells are in reading order.
pub fn grid(columns: Int, rows: Int, touch: Touch = :corners) -> Board {
  var cells = List<Cell>()
  for y in 0..rows {
    for x in 0..columns {
      corners = [(0, 0), (1, 0), (1, 1), (0, 1)].map(((dx, dy)) => Point { x: x + dx, y: y + dy })
      cells.push(Cell { shape: :square, corners })
    }
  }

  Board(cells, touch)
}
