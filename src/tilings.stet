// Lays out the cells of a board. In every tiling, cells meet corner to corner and leave no holes.
import ./board { Cell, Point, Shape }

// `rosettes` is how many of them fit across the board.
pub table Scale | rosettes: Int {
  small         | 2
  medium        | 3
  large         | 4
}

pub type Tiling = rosette

// Returns the cells in reading order.
pub fn Tiling.lay(self, scale: Scale) -> List<Cell> {
  var cells = match self {
    :rosette => rosette(scale.rosettes)
  }

  cells.sort_by(reading_position)
  cells
}

// The cell's middle, row first. It's scaled by 24 to be a whole number for every shape.
fn reading_position(cell: Cell) -> (Int, Int) {
  weight = 24 / cell.corners.size
  (weight * cell.corners.sum(corner => corner.y), weight * cell.corners.sum(corner => corner.x))
}

// Makes a cell from its corners' offsets from (x, y).
fn cell_at(x: Int, y: Int, shape: Shape, offsets: [(Int, Int)]) -> Cell {
  Cell { shape, corners: offsets.map(((dx, dy)) => Point { x: x + dx, y: y + dy }) }
}

// Turns offsets clockwise about (0, 0).
fn turned(offsets: [(Int, Int)], quarter_turns: Int) -> List<(Int, Int)> {
  var points = copy offsets
  for _ in 0..quarter_turns { points = points.map(((dx, dy)) => (-dy, dx)) }
  points
}

// A square that stands on one corner, with its middle at (x, y).
fn diamond(x: Int, y: Int) -> Cell { cell_at(x, y, :square, [(0, -1), (1, 0), (0, 1), (-1, 0)]) }

// Octagons with a square on every side, and triangles between those squares.
fn rosette(across: Int) -> List<Cell> {
  spacing = 6
  var cells = List<Cell>()
  for row in 0..across {
    for column in 0..across {
      (x, y) = (spacing * column, spacing * row)

      // Rosettes that are side by side share a square and two triangles.
      for cell in one_rosette(x, y) {
        if not cells.any(laid => is_same_cell(laid, cell)) { cells.push(cell) }
      }

      if row > 0 and column > 0 { cells.push(diamond(x - spacing / 2, y - spacing / 2)) }
    }
  }

  cells
}

fn one_rosette(x: Int, y: Int) -> List<Cell> {
  outline = [(-1, -2), (1, -2), (2, -1), (2, 1), (1, 2), (-1, 2), (-2, 1), (-2, -1)]
  var cells: List<Cell> = [cell_at(x, y, :octagon, outline)]
  for turns in 0..4 {
    cells.push(cell_at(x, y, :triangle, turned([(2, -1), (3, -2), (4, -1)], turns)))
    cells.push(cell_at(x, y, :square, turned([(2, -1), (4, -1), (4, 1), (2, 1)], turns)))
    cells.push(cell_at(x, y, :triangle, turned([(2, 1), (4, 1), (3, 2)], turns)))
    cells.push(cell_at(x, y, :square, turned([(2, 1), (3, 2), (2, 3), (1, 2)], turns)))
  }

  cells
}

fn is_same_cell(a: Cell, b: Cell) -> Bool {
  a.shape == b.shape and a.corners.all(corner => b.corners.has(corner))
}
