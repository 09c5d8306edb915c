// These tests judge a tiling by its lines, as a reader does, and not by its lists of corners.
import random
import ./board { Board }

fn sides(cell: Cell) -> List<(Point, Point)> {
  count = cell.corners.size
  List.filled_by(count, at => (cell.corners[at], cell.corners[(at + 1) % count]))
}

// Positive on the side of the line where a clockwise cell lies, and 0 on the line.
fn side_of(line: (Point, Point), point: Point) -> Int {
  (from, to) = line
  (to.x - from.x) * (point.y - from.y) - (to.y - from.y) * (point.x - from.x)
}

fn covers(cell: Cell, point: Point) -> Bool { sides(cell).all(side => side_of(side, point) >= 0) }

fn has_side_against(cell: Cell, other: Cell) -> Bool {
  sides(cell).any(side => other.corners.all(corner => side_of(side, corner) <= 0))
}

fn squared_distance(a: Point, b: Point) -> Int { (a.x - b.x).pow(2) + (a.y - b.y).pow(2) }

fn expect_true_shape(cell: Cell) {
  for side in sides(cell) {
    expect cell.corners.count(corner => side_of(side, corner) > 0) == cell.corners.size - 2
  }

  if cell.shape is :square {
    diagonal = squared_distance(cell.corners[0], cell.corners[2])
    expect sides(cell).all(((from, to)) => 2 * squared_distance(from, to) == diagonal)
  }
}

// By Euler's formula, this is 1 for a board that's in one piece and has no holes.
fn euler_characteristic(cells: [Cell]) -> Int {
  var corners = Set<Point>(), lines = Set<(Point, Point)>()
  for cell in cells {
    corners.extend(cell.corners)
    for (from, to) in sides(cell) {
      if not lines.has((to, from)) { lines.add((from, to)) }
    }
  }

  corners.size - lines.size + cells.size
}

fn expect_sound_tiling(cells: [Cell]) {
  expect Shape.all.all(shape => cells.any(cell => cell.shape == shape))
  expect euler_characteristic(cells) == 1

  board = Board(cells)
  for at, cell in cells {
    expect_true_shape(cell)
    for other_at, other in cells {
      if other_at == at { continue }
      expect has_side_against(cell, other) or has_side_against(other, cell)  // They don't overlap.

      meeting_points = other.corners.filter(corner => covers(cell, corner))
      expect meeting_points.all(point => cell.corners.has(point))
      expect board.neighbors[at].has(other_at) == not meeting_points.is_empty()
    }
  }
}

test "a tiling has all three shapes, no gaps, and the neighbors that it seems to have" {
  var rng = random.new(each(0..12))
  expect_sound_tiling(each(Tiling.all).lay(each(Scale.all), edit rng))
}

test "any seed's tiling is as sound" (tiling: Tiling, scale: Scale, seed: u32) {
  var rng = random.new(seed)
  expect_sound_tiling(tiling.lay(scale, edit rng))
}

test "a board looks the same upside down" (tiling: Tiling, scale: Scale, seed: u32) {
  var rng = random.new(seed)
  positions = tiling.lay(scale, edit rng).map(reading_position)
  sums = List.filled_by(positions.size, at => {
    (first, last) = (positions[at], positions[positions.size - 1 - at])
    (first.0 + last.0, first.1 + last.1)
  })

  expect sums.all(sum => sum == sums[0])
}

test "quilts and meadows differ from seed to seed" {
  tiling = each(Tiling.quilt, Tiling.meadow)
  var first = random.new(1), second = random.new(2)
  expect tiling.lay(:medium, edit first) != tiling.lay(:medium, edit second)
}

test "four rosettes share the cells between them" {
  var rng = random.new(0)
  cells = Tiling.rosette.lay(:small, edit rng)
  expect Shape.all.map(shape => cells.count(cell => cell.shape == shape)) == [24, 29, 4]
}
