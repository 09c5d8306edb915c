// Boards: cells on a lattice of whole numbers, and which of them are neighbors.
//
// Coordinates are exact, so no rounding can decide whether two cells touch.

pub data Point { x: Int, y: Int }

pub table Shape | corner_count: Int {
  triangle      | 3
  square        | 4
  octagon       | 8
}

// A convex cell, with its corners in order around it.
pub data Cell { shape: Shape, corners: List<Point> } where corners.size == shape.corner_count

// Cells always meet corner to corner, so two that touch anywhere have a corner in common.
pub fn Cell.touches(self, other: Cell) -> Bool { @corners.any(corner => other.corners.has(corner)) }

// Everywhere else, a cell is named by its position in `cells`.
pub type Board { pub readonly cells: List<Cell>, pub readonly neighbors: List<List<Int>> }
  // `neighbors` is never out of step with the cells' corners.
  claim @neighbors.size == @cells.size
    and every cell in 0..@cells.size { @neighbors[cell] == touching(@cells, cell, @cells.size) }

// The other cells that touch this one, in order, among the first `limit`.
pub spec fn touching(cells: [Cell], cell: Int, limit: Int) -> List<Int> {
  claim every other in result { 0 <= other < min(limit, cells.size) }
  claim every other in 0..min(limit, cells.size) {
    result.has(other)
      == (0 <= cell < cells.size and other != cell and cells[cell].touches(cells[other]))
  }

  if limit <= 0 { return [] }
  other = limit - 1
  is_touching = 0 <= cell < cells.size
    and other < cells.size
    and other != cell
    and cells[cell].touches(cells[other])
  if is_touching { touching(cells, cell, other) + [other] } else { touching(cells, cell, other) }
}

pub fn Board.new(take cells: List<Cell>) -> Board {
  neighbors = List.filled_by(cells.size, cell => find_neighbors(cells, cell))
  Board { cells, neighbors }
}

pub fn Board.size(self) -> Size { @cells.size }

// Goes by the cells' corners, and not by `neighbors`, so that each can be checked against the
// other.
pub fn Board.are_neighbors(self, a: Int, b: Int) -> Bool {
  0 <= a < @size() and 0 <= b < @size() and a != b and @cells[a].touches(@cells[b])
}

fn find_neighbors(cells: [Cell], cell: Int) -> List<Int> {
  claim result == touching(cells, cell, cells.size)

  var found = List<Int>()
  for other in 0..cells.size {
    if other != cell and cells[cell].touches(cells[other]) { found.push(other) }
  }

  found
}
