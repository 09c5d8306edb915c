// Lays out the cells of a board. In every tiling, cells meet corner to corner and leave no holes.
import random { Rng }
import ./board { Cell, Point, Shape }

// How many rosettes, patches of a quilt or squares of a meadow fit across the board.
pub table Scale | rosettes: Int | patches: Int | squares: Int {
  small         | 2             | 4            | 9
  medium        | 3             | 5            | 12
  large         | 4             | 6            | 15
}

pub type Tiling = rosette | quilt | meadow

// Returns the cells in reading order. Every board looks the same upside down, as a crossword does.
pub fn Tiling.lay(self, scale: Scale, edit rng: Rng) -> List<Cell> {
  var cells = match self {
    :rosette => rosette(scale.rosettes)
    :quilt => quilt(scale.patches, edit rng)
    :meadow => meadow(scale.squares, edit rng)
  }

  cells.sort_by(reading_position)
  cells
}

// The cell's middle, row first. It's scaled by 24 to be a whole number for every shape.
fn reading_position(cell: Cell) -> (Int, Int) {
  weight = 24 / cell.corners.size
  (weight * cell.corners.sum(corner => corner.y), weight * cell.corners.sum(corner => corner.x))
}

// Makes a cell from its corners' offsets from (x, y).
fn cell_at(x: Int, y: Int, shape: Shape, offsets: [(Int, Int)]) -> Cell {
  Cell { shape, corners: offsets.map(((dx, dy)) => Point { x: x + dx, y: y + dy }) }
}

// Turns offsets clockwise about (0, 0).
fn turned(offsets: [(Int, Int)], quarter_turns: Int) -> List<(Int, Int)> {
  var points = copy offsets
  for _ in 0..quarter_turns { points = points.map(((dx, dy)) => (-dy, dx)) }
  points
}

// A square that stands on one corner, with its middle at (x, y).
fn diamond(x: Int, y: Int) -> Cell { cell_at(x, y, :square, [(0, -1), (1, 0), (0, 1), (-1, 0)]) }

// Octagons with a square on every side, and triangles between those squares.
fn rosette(across: Int) -> List<Cell> {
  spacing = 6
  var cells = List<Cell>()
  for row in 0..across {
    for column in 0..across {
      (x, y) = (spacing * column, spacing * row)

      // Rosettes that are side by side share a square and two triangles.
      for cell in one_rosette(x, y) {
        if not cells.any(laid => is_same_cell(laid, cell)) { cells.push(cell) }
      }

      if row > 0 and column > 0 { cells.push(diamond(x - spacing / 2, y - spacing / 2)) }
    }
  }

  cells
}

fn one_rosette(x: Int, y: Int) -> List<Cell> {
  outline = [(-1, -2), (1, -2), (2, -1), (2, 1), (1, 2), (-1, 2), (-2, 1), (-2, -1)]
  var cells: List<Cell> = [cell_at(x, y, :octagon, outline)]
  for turns in 0..4 {
    cells.push(cell_at(x, y, :triangle, turned([(2, -1), (3, -2), (4, -1)], turns)))
    cells.push(cell_at(x, y, :square, turned([(2, -1), (4, -1), (4, 1), (2, 1)], turns)))
    cells.push(cell_at(x, y, :triangle, turned([(2, 1), (4, 1), (3, 2)], turns)))
    cells.push(cell_at(x, y, :square, turned([(2, 1), (3, 2), (2, 3), (1, 2)], turns)))
  }

  cells
}

fn is_same_cell(a: Cell, b: Cell) -> Bool {
  a.shape == b.shape and a.corners.all(corner => b.corners.has(corner))
}

// The quilt and the meadow are drawn on a grid of unit squares. Each of their pieces is placed by
// the top left corner of a square, and an octagon by that of its middle square.

fn unit_square(x: Int, y: Int) -> Cell { cell_at(x, y, :square, [(0, 0), (1, 0), (1, 1), (0, 1)]) }

// Covers three squares by three, apart from half of each corner square.
fn unit_octagon(x: Int, y: Int) -> Cell {
  cell_at(x, y, :octagon, [(0, -1), (1, -1), (2, 0), (2, 1), (1, 2), (0, 2), (-1, 1), (-1, 0)])
}

// The half of a square that's toward its diagonal neighbor at (x + dx, y + dy).
table half_square(dx: Int, dy: Int) -> List<(Int, Int)> {
  -1 | -1 => [(0, 0), (1, 0), (0, 1)]
  1  | -1 => [(0, 0), (1, 0), (1, 1)]
  1  | 1  => [(1, 0), (1, 1), (0, 1)]
  -1 | 1  => [(0, 0), (1, 1), (0, 1)]
  _  | _  => panic("the direction is a diagonal")
}

// Octagons with diamonds between them, where two octagons in five are cut into smaller pieces.
fn quilt(across: Int, edit rng: Rng) -> List<Cell> {
  patch_count = across * across
  cut = rng.sample(List.filled_by(patch_count / 2, patch => patch), patch_count / 5)
  var cells = List<Cell>()
  for patch in 0..patch_count {
    (x, y) = (3 * (patch % across), 3 * (patch / across))
    if cut.has(patch) or cut.has(patch_count - 1 - patch) {
      cells.append(cut_octagon(x, y))
    } else {
      cells.push(unit_octagon(x, y))
    }

    if x > 0 and y > 0 { cells.push(diamond(x - 1, y - 1)) }
  }

  cells
}

// Five squares and four triangles that fill a unit octagon.
fn cut_octagon(x: Int, y: Int) -> List<Cell> {
  var cells = List<Cell>()
  for dy in -1..=1 {
    for dx in -1..=1 {
      if dx == 0 or dy == 0 {
        cells.push(unit_square(x + dx, y + dy))
      } else {
        cells.push(cell_at(x + dx, y + dy, :triangle, half_square(-dx, -dy)))
      }
    }
  }

  cells
}

// Octagons scattered over a field of squares, with triangles where they cut a square in half.
fn meadow(across: Int, edit rng: Rng) -> List<Cell> {
  octagons = scatter_octagons(across, edit rng)
  var cells = octagons.map(middle => unit_octagon(middle.x, middle.y))
  for y in 0..across {
    for x in 0..across {
      match octagons.filter(middle => (middle.x - x).abs() <= 1 and (middle.y - y).abs() <= 1) {
        [] => cells.push(unit_square(x, y))
        [middle] if middle.x != x and middle.y != y =>
          cells.push(cell_at(x, y, :triangle, half_square(x - middle.x, y - middle.y)))
        else => {}  // It's inside one octagon, or split between two.
      }
    }
  }

  cells
}

// Returns the octagons' middle squares. They come in opposite pairs, and cover up to half the
// field.
fn scatter_octagons(across: Int, edit rng: Rng) -> List<Point> {
  inner = across - 2
  var spots = List.filled_by(inner * inner, at => Point { x: 1 + at % inner, y: 1 + at / inner })
  rng.shuffle(edit spots)

  var middles = List<Point>()
  for spot in spots {
    if 7 * (middles.size + 2) > across * across / 2 { break }  // An octagon's area is 7.
    opposite = Point { x: across - 1 - spot.x, y: across - 1 - spot.y }
    if are_clear(spot, opposite) and middles.all(middle => are_clear(spot, middle)) {
      middles.extend([spot, opposite])
    }
  }

  middles
}

// Whether octagons with these middles don't overlap. They may meet along a slanted side.
fn are_clear(a: Point, b: Point) -> Bool {
  (dx, dy) = ((a.x - b.x).abs(), (a.y - b.y).abs())
  dx >= 3 or dy >= 3 or (dx == 2 and dy == 2)
}
