// Reads a drawn board back from its SVG, knowing only what a reader can see.

pub data DrawnCell {
  corners: List<(F64, F64)>,
  fill: Text,
  labels: List<Text> = [],
  has_truffle: Bool = false,
}

pub fn DrawnCell.touches(self, other: DrawnCell) -> Bool {
  @corners != other.corners and @corners.any(corner => other.corners.has(corner))
}

fn DrawnCell.holds(self, point: (F64, F64)) -> Bool {
  for at, from in @corners {
    to = @corners[(at + 1) % @corners.size]
    if (to.0 - from.0) * (point.1 - from.1) <= (to.1 - from.1) * (point.0 - from.0) { return false }
  }

  true
}

fn between(text: Str, before: Str, after: Str) -> Str {
  rest = text.cut_text(before).1 else panic("{before} is missing")
  rest.cut_text(after).0
}

fn point(text: Str, separator: Str) -> (F64, F64) {
  [some(x), some(y)] =
    text.split_text(separator).map(part => part.to_float()) else panic("not a point: {text}")
  (x, y)
}

// Returns the cells in the group with this id, each with what's drawn inside it.
pub fn read_cells(svg: Str, id: Str) -> List<DrawnCell> {
  var cells = List<DrawnCell>()
  for line in between(svg, "<g id=\"{id}\">", "</g>").cut_text("</svg>").0.lines() {
    if line.starts_with("<polygon") {
      corners = between(line, "points=\"", "\"").words().map(pair => point(pair, ","))
      cells.push(DrawnCell { corners, fill: between(line, "fill=\"", "\"") })
    } else if line.starts_with("<text") {
      at = find_cell(cells, point(between(line, " x=\"", "\" font"), "\" y=\""))
      cells[at].labels.push(between(line, ">", "<"))
    } else if line.contains("class=\"truffle\"") {
      at = find_cell(cells, point(between(line, "d=\"M", "A"), " "))
      cells[at].has_truffle = true
    }
  }

  cells
}

fn find_cell(cells: [DrawnCell], place: (F64, F64)) -> Int {
  cells.find_where(cell => cell.holds(place)) else panic("{place} is in no cell")
}
