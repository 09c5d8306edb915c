import random
import ./page_scanner { read_cells, read_frame }
import ./proofreader { expect_legible }
import ./puzzles { Clues }
import ./sheet
import ./tilings { Scale, Tiling }

test "each example shades the cells that touch, and counts their truffles" (
  tiling: Tiling,
  scale: Scale,
  seed: u32,
) {
  var rng = random.new(seed)
  board = Board(tiling.lay(scale, edit rng))
  svg = sheet.draw(board, Clues { counts: List.filled(board.size(), none) }, none, seed)
  expect_legible(svg)
  for shape in Shape.all {
    cells = read_cells(svg, shape.name)
    [center] = cells.filter(cell => not cell.labels.is_empty()) else panic("one cell has a count")
    expect center.corners.size == shape.corner_count and not center.has_truffle
    expect cells.all(cell => (cell.fill == neighbor_fill) == cell.touches(center))

    neighbors = cells.filter(cell => cell.touches(center))
    expect center.labels == ["{neighbors.count(cell => cell.has_truffle)}"]
    expect svg.contains("This {shape.name} has {neighbors.size} neighbors.")

    // The corner case is what the picture is there to show.
    by_corner =
      neighbors.filter(cell => cell.corners.count(corner => center.corners.has(corner)) == 1)
    expect by_corner.any(cell => cell.has_truffle)
    expect neighbors.any(cell => cell.has_truffle and not by_corner.has(cell))

    // The frame hides no neighbor and no truffle.
    frame = read_frame(svg, shape.name)
    expect neighbors.all(cell => cell.corners.all(corner => frame.holds(corner)))
    expect cells.all(cell => not cell.has_truffle or frame.holds(cell.middle()))
  }

  // For contrast, some truffle isn't counted, though not every example has room for one.
  examples = Shape.all.flat_map(shape => read_cells(svg, shape.name))
  expect examples.any(cell => cell.has_truffle and cell.fill != neighbor_fill)
}
