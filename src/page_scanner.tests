// Reads a page back from its SVG, knowing only what a reader can see.

pub data DrawnCell {
  corners: List<(F64, F64)>,
  fill: Text,
  line_color: Text,
  line_width: F64,
  labels: List<Text> = [],
  letters: Text = "",  // what the key writes under a count
  prints: List<Print> = [],
  has_truffle: Bool = false,
  truffle_color: Text? = none,
  has_cross: Bool = false,
  marks: List<DrawnMark> = [],
}

// A truffle or a cross. Its ink goes `spread` beyond the points of its path.
pub data DrawnMark { points: List<(F64, F64)>, spread: F64, color: Text }

// How a line of a cell's label is set. (x, y) is the middle of its baseline.
pub data Print { x: F64, y: F64, size: F64, color: Text, words: Text }

pub fn DrawnCell.touches(self, other: DrawnCell) -> Bool {
  @corners != other.corners and @corners.any(corner => other.corners.has(corner))
}

pub fn DrawnCell.middle(self) -> (F64, F64) {
  count = F64(@corners.size)
  (@corners.sum(corner => corner.0) / count, @corners.sum(corner => corner.1) / count)
}

// Whether the point is inside the cell, and more than `clearance` from each side.
pub fn DrawnCell.holds(self, point: (F64, F64), clearance: F64 = 0.0) -> Bool {
  for at, from in @corners {
    to = @corners[(at + 1) % @corners.size]
    (dx, dy) = (to.0 - from.0, to.1 - from.1)
    depth = (dx * (point.1 - from.1) - dy * (point.0 - from.0)) / dx.hypot(dy)
    if depth <= clearance { return false }
  }

  true
}

fn between(text: Str, before: Str, after: Str) -> Str {
  rest = text.cut_text(before).1 else panic("{before} is missing")
  rest.cut_text(after).0
}

fn point(text: Str, separator: Str) -> (F64, F64) {
  [some(x), some(y)] =
    text.split_text(separator).map(part => part.to_float()) else panic("not a point: {text}")
  (x, y)
}

// Returns the cells in the group with this id, each with what's drawn inside it.
pub fn read_cells(svg: Str, id: Str) -> List<DrawnCell> {
  var cells = List<DrawnCell>()
  for line in between(svg, "<g id=\"{id}\">", "</g>").cut_text("</svg>").0.lines() {
    if line.starts_with("<polygon") {
      corners = between(line, "points=\"", "\"").words().map(pair => point(pair, ","))
      cells.push(DrawnCell {
        corners,
        fill: between(line, "fill=\"", "\""),
        line_color: between(line, "stroke=\"", "\""),
        line_width: length(line, "stroke-width"),
      })
    } else if line.starts_with("<text") {
      at = find_cell(cells, point(between(line, " x=\"", "\" font"), "\" y=\""))
      cells[at].labels.push(between(line, ">", "<"))
      cells[at].prints.push(read_print(line, line))
      if line.cut_text("<tspan").1 is some(span) {
        cells[at].letters = between(span, ">", "<")
        cells[at].prints.push(read_print(span, line))
      }
    } else if line.contains("class=\"truffle\"") {
      at = find_cell(cells, point(between(line, "d=\"M", "A"), " "))
      cells[at].has_truffle = true
      cells[at].truffle_color = between(line, "fill=\"", "\"")
      cells[at].labels.clear()  // It covers whatever was written before it.
      cells[at].marks.push(read_truffle(line))
    } else if line.contains("class=\"cross\"") {
      cross = read_cross(line)
      at = find_cell(cells, cross.points[0])
      cells[at].has_cross = true
      cells[at].marks.push(cross)
    }
  }

  cells
}

// A truffle's edge is a ring of short clockwise arcs. This takes nine points along each.
fn read_truffle(element: Str) -> DrawnMark {
  pieces = between(element, "d=\"M", "Z").split('A').list()
  var from = point(pieces[0], " "), points = List<(F64, F64)>()
  for piece in pieces[1..] {
    (radii, some(end)) = piece.cut_text(" 0 0 1 ") else panic("not a short arc: {piece}")
    (radius, to) = (point(radii, " ").0, point(end, " "))
    (dx, dy) = (to.0 - from.0, to.1 - from.1)
    chord = dx.hypot(dy)
    for eighths in 0..=8 {
      share = F64(eighths) / 8.0
      bulge = (radius.powi(2) - (chord * (share - 0.5)).powi(2)).sqrt()
        - (radius.powi(2) - (chord / 2.0).powi(2)).sqrt()
      points.push(
        (from.0 + share * dx + bulge * dy / chord, from.1 + share * dy - bulge * dx / chord)
      )
    }

    from = to
  }

  DrawnMark { points, spread: 0.0, color: between(element, "fill=\"", "\"") }
}

// A cross is the two diagonals of a box.
fn read_cross(element: Str) -> DrawnMark {
  points = between(element, "d=\"M", "\"").replace("M", "L").split('L').map(end => point(end, " "))
  [(left, top), (right, bottom), ..] = points else panic("a cross has a first stroke")
  expect points[2..] == [(right, top), (left, bottom)] and min(right - left, bottom - top) >= 6.0
  DrawnMark {
    points,
    spread: length(element, "stroke-width") / 2.0,
    color: between(element, "stroke=\"", "\""),
  }
}

// A tspan inherits from the text that it's in.
fn read_print(element: Str, text: Str) -> Print {
  Print {
    x: length(element, "x"),
    y: length(element, "y"),
    size: length(if element.contains(" font-size=") { element } else { text }, "font-size"),
    color: between(text, "fill=\"", "\""),
    words: between(element, ">", "<"),
  }
}

fn find_cell(cells: [DrawnCell], place: (F64, F64)) -> Int {
  cells.find_where(cell => cell.holds(place)) else panic("{place} is in no cell")
}

// Returns the total that a sheet gives.
pub fn read_total(svg: Str) -> Int? {
  line = try svg.lines().first_where(line => line.contains(" buried in all.<"))
  total = between(line, ">", " ").to_int() else panic("the total is a number")
  total
}

// `anchor` is the share of the text's width that lies to the left of x. `italics` is any word that
// follows the rest in italics.
pub data DrawnText {
  x: F64,
  y: F64,
  size: F64,
  anchor: F64,
  is_bold: Bool,
  words: Text,
  italics: Text,
}

fn length(element: Str, name: Str) -> F64 {
  between(element, " {name}=\"", "\"").to_float() else panic("{name} is a number")
}

fn read_texts(svg: Str) -> List<DrawnText> {
  var texts = List<DrawnText>(), group = ""
  for line in svg.lines() {
    if not line.starts_with("<text") {
      if line.contains(" font-size=") { group = line }
      continue
    }

    anchor = if line.contains("text-anchor") { between(line, "text-anchor=\"", "\"") } else { "" }
    texts.push(DrawnText {
      x: length(line, "x"),
      y: length(line, "y"),
      size: length(if line.contains(" font-size=") { line } else { group }, "font-size"),
      anchor: match anchor {
        "middle" => 0.5
        "end" => 1.0
        else => 0.0
      },
      is_bold: line.contains("font-weight=\"bold\""),
      words: between(line, ">", "<").trim_end().replace("&#39;", "'"),
      italics: if line.contains("<tspan") {
        between(line, " <tspan font-style=\"italic\">", "</tspan></text>")
      } else {
        ""
      },
    })
  }

  texts
}

// Returns all that's written on a page, apart from the labels of its board.
pub fn read_prose(svg: Str) -> List<DrawnText> {
  read_texts(svg.replace(between(svg, "<g id=\"board\">", "</g>"), ""))
}

// The title is the largest print above the board. Returns the lines before it, and those after it.
fn around_title(svg: Str) -> (List<DrawnText>, List<DrawnText>) {
  lines = read_texts(svg.cut_text("<g id=\"board\">").0).sorted_by(line => line.y)
  title = lines.find_max_by(line => line.size) else panic("the page has a title")
  (copy lines[..title], copy lines[title + 1..])
}

// Returns the line above a page's title.
pub fn read_grade(svg: Str) -> Text? {
  above = around_title(svg).0
  expect above.size <= 1
  above.first()?.words
}

// Returns all that's written between a page's title and its board.
pub fn read_guide(svg: Str) -> Text { around_title(svg).1.map(line => line.words).join(" ") }

// Returns the size of a page's smallest print, in points on A4, whatever element sets it.
pub fn read_smallest_print(svg: Str) -> F64 {
  // These could make print smaller than its size says. Italics can't.
  upright = svg.replace(" font-style=\"italic\"", "")
  expect ["transform", "style", "textLength"].filter(name => upright.contains(name)) == []

  sizes = svg.split_text("font-size").list()[1..].map(rest => between(rest, "=\"", "\""))
  smallest = sizes.map(size => size.to_float() else panic("{size} is a plain number")).min()
  (smallest else panic("the page has some print")) * 210.0 / 840.0 * 72.0 / 25.4
}

// Returns the lowest line on a page.
pub fn read_foot(svg: Str) -> Text {
  lines = read_prose(svg)
  foot = lines.max_by(line => line.y) else panic("the page has some print")
  expect lines.count(line => line.y == foot.y) == 1
  foot.words
}

pub data Frame { left: F64, top: F64, right: F64, bottom: F64 }

pub fn Frame.corners(self) -> List<(F64, F64)> {
  [(@left, @top), (@right, @top), (@right, @bottom), (@left, @bottom)]
}

pub fn Frame.overlaps(self, other: Frame) -> Bool {
  @left < other.right and other.left < @right and @top < other.bottom and other.top < @bottom
}

pub fn Frame.holds(self, place: (F64, F64)) -> Bool {
  @left <= place.0 <= @right and @top <= place.1 <= @bottom
}

// Returns the frame that crops the group with this id.
pub fn read_frame(svg: Str, id: Str) -> Frame {
  element = between(svg, "<g id=\"{id}\">\n<svg", ">")
  (left, top) = (length(element, "x"), length(element, "y"))
  (width, height) = (length(element, "width"), length(element, "height"))

  // Any other view would move what's inside away from where its coordinates say.
  expect between(element, "viewBox=\"", "\"") == "{left} {top} {width} {height}"
  Frame { left, top, right: left + width, bottom: top + height }
}

// Returns all that's written between a key's board and its list.
pub fn read_tally(svg: Str) -> Text {
  read_texts(between(svg, "</g>", "<g id=\"steps\"")).map(line => line.words).join(" ")
}

// A row of the key's list. `kind` is any word in italics after the sentence.
pub data ListedStep { number: Int, sentence: Text, kind: Text }

// Returns the rows of the key's list in the order that they're read: down each column in turn.
pub fn read_steps(svg: Str) -> List<ListedStep> {
  texts = read_texts(between(svg, "<g id=\"steps\"", "</g>"))
  var rows = List<ListedStep>()
  for start in texts.sorted_by(text => (text.x, text.y)) {
    number = start.words.to_int() else continue
    [beside] = texts.filter(text => text.y == start.y and start.x < text.x < start.x + 20.0)
      else panic("step {number} has one sentence beside it")
    rows.push(ListedStep { number, sentence: beside.words, kind: beside.italics })
  }

  rows
}
