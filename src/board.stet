// Boards: cells on a lattice of whole numbers, and which of them are neighbors.
//
// Coordinates are exact, so no rounding can decide whether two cells touch.

pub data Point { x: Int, y: Int }

pub table Shape | corner_count: Int {
  triangle      | 3
  square        | 4
  octagon       | 8
}

// A convex cell, with its corners in order around it.
pub data Cell { shape: Shape, corners: List<Point> } where corners.size == shape.corner_count

// Cells always meet corner to corner, so two that touch anywhere have a corner in common.
pub fn Cell.touches(self, other: Cell) -> Bool { @corners.any(corner => other.corners.has(corner)) }

// Everywhere else, a cell is named by its position in `cells`.
pub type Board { pub readonly cells: List<Cell>, pub readonly neighbors: List<List<Int>> }

pub fn Board.new(take cells: List<Cell>) -> Board {
  neighbors = List.filled_by(cells.size, cell => find_neighbors(cells, cell))
  Board { cells, neighbors }
}

pub fn Board.size(self) -> Size { @cells.size }

// Goes by the cells' corners, and not by `neighbors`, so that each can be checked against the
// other.
pub fn Board.are_neighbors(self, a: Int, b: Int) -> Bool {
  0 <= a < @size() and 0 <= b < @size() and a != b and @cells[a].touches(@cells[b])
}

fn find_neighbors(cells: [Cell], cell: Int) -> List<Int> {
  var found = List<Int>()
  for other in 0..cells.size {
    if other != cell and cells[cell].touches(cells[other]) { found.push(other) }
  }

  found
}
