import random
import ./pictures { read_cells }
import ./tilings { Scale, Tiling }

test "each example shades the cells that touch, and counts their truffles" (
  tiling: Tiling,
  scale: Scale,
  seed: u32,
) {
  var rng = random.new(seed)
  svg = draw(Board(tiling.lay(scale, edit rng)), 0.0).into_text()
  for shape in Shape.all {
    cells = read_cells(svg, shape.name)
    [center] = cells.filter(cell => not cell.labels.is_empty()) else panic("one cell has a count")
    expect center.corners.size == shape.corner_count and not center.has_truffle
    expect cells.all(cell => (cell.fill == neighbor_fill) == cell.touches(center))

    neighbors = cells.filter(cell => cell.touches(center))
    expect center.labels == ["{neighbors.count(cell => cell.has_truffle)}"]
    expect svg.contains("This {shape.name} has {neighbors.size} neighbors.")

    // The corner case is what the picture is there to show.
    by_corner =
      neighbors.filter(cell => cell.corners.count(corner => center.corners.has(corner)) == 1)
    expect by_corner.any(cell => cell.has_truffle)
  }
}
