// Reads a page back from its SVG, knowing only what a reader can see.

pub data DrawnCell {
  corners: List<(F64, F64)>,
  fill: Text,
  labels: List<Text> = [],
  letters: Text = "",  // what the key writes beside a count
  has_truffle: Bool = false,
}

pub fn DrawnCell.touches(self, other: DrawnCell) -> Bool {
  @corners != other.corners and @corners.any(corner => other.corners.has(corner))
}

fn DrawnCell.holds(self, point: (F64, F64)) -> Bool {
  for at, from in @corners {
    to = @corners[(at + 1) % @corners.size]
    if (to.0 - from.0) * (point.1 - from.1) <= (to.1 - from.1) * (point.0 - from.0) { return false }
  }

  true
}

fn between(text: Str, before: Str, after: Str) -> Str {
  rest = text.cut_text(before).1 else panic("{before} is missing")
  rest.cut_text(after).0
}

fn point(text: Str, separator: Str) -> (F64, F64) {
  [some(x), some(y)] =
    text.split_text(separator).map(part => part.to_float()) else panic("not a point: {text}")
  (x, y)
}

// Returns the cells in the group with this id, each with what's drawn inside it.
pub fn read_cells(svg: Str, id: Str) -> List<DrawnCell> {
  var cells = List<DrawnCell>()
  for line in between(svg, "<g id=\"{id}\">", "</g>").cut_text("</svg>").0.lines() {
    if line.starts_with("<polygon") {
      corners = between(line, "points=\"", "\"").words().map(pair => point(pair, ","))
      cells.push(DrawnCell { corners, fill: between(line, "fill=\"", "\"") })
    } else if line.starts_with("<text") {
      at = find_cell(cells, point(between(line, " x=\"", "\" font"), "\" y=\""))
      cells[at].labels.push(between(line, ">", "<"))
      if line.cut_text("<tspan").1 is some(span) { cells[at].letters = between(span, ">", "<") }
    } else if line.contains("class=\"truffle\"") {
      at = find_cell(cells, point(between(line, "d=\"M", "A"), " "))
      cells[at].has_truffle = true
    }
  }

  cells
}

fn find_cell(cells: [DrawnCell], place: (F64, F64)) -> Int {
  cells.find_where(cell => cell.holds(place)) else panic("{place} is in no cell")
}

// Returns the total that a sheet gives.
pub fn read_total(svg: Str) -> Int? {
  line = try svg.lines().first_where(line => line.contains(" buried in all.<"))
  total = between(line, ">", " ").to_int() else panic("the total is a number")
  total
}

data DrawnText { x: F64, y: F64, words: Text }

// Returns the rows of the key's list, each as its number and the sentence beside it. They come in
// the order that they're read: down each column in turn.
pub fn read_steps(svg: Str) -> List<(Int, Text)> {
  texts = between(svg, "<g id=\"steps\"", "</g>").lines()[1..].map(line => {
    (x, y) = point("{between(line, " x=\"", "\"")},{between(line, " y=\"", "\"")}", ",")
    DrawnText { x, y, words: between(line, ">", "<") }
  })

  var rows = List<(Int, Text)>()
  for start in texts.sorted_by(text => (text.x, text.y)) {
    number = start.words.to_int() else continue
    [beside] = texts.filter(text => text.y == start.y and start.x < text.x < start.x + 20.0)
      else panic("step {number} has one sentence beside it")
    rows.push((number, beside.words))
  }

  rows
}
