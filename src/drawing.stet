// The SVG that the sheet and the key have in common. A unit is a quarter of a millimeter.
import markup
import math { tau }
import ./board { Board, Cell, Point, Shape }
import ./grades { Grade }
import ./puzzles { Clues }

// An A4 page.
pub const page_width = 840.0
pub const page_height = 1188.0
pub const margin = 60.0
pub const content_width = page_width - 2.0 * margin

pub const label_font = "Helvetica, Arial, sans-serif"
pub const ink = "#33261c"
pub const faint_ink = "#6f6255"
pub const numbered_fill = "#cfdfb4"
const truffle_fill = "#4a3020"

// These are pale enough to write on in pencil.
table blank_fill(shape: Shape) -> Str {
  :triangle => "#f7ecd8"
  :square   => "#ffffff"
  :octagon  => "#fdf7ea"
}

pub data Position { x: F64, y: F64 }
pub data Area { left: F64, top: F64, width: F64, height: F64 }

// Whether all of the room's circle is in the area.
pub fn Area.holds(self, room: Room) -> Bool {
  @left + room.radius <= room.middle.x <= @left + @width - room.radius
    and @top + room.radius <= room.middle.y <= @top + @height - room.radius
}

pub fn Area.inset(self, by: F64) -> Area {
  Area { left: @left + by, top: @top + by, width: @width - 2.0 * by, height: @height - 2.0 * by }
}

// Writes a length as briefly as a printer can tell apart.
pub fn number(length: F64) -> Text { length.to_fixed(1).trim_suffix(".0") }

// Any grade goes above the title, and `caption` goes in small print at the foot.
pub fn page(title: Str, grade: Grade?, caption: Str, body: Html) -> Text {
  var heading: Html = ""
  if grade is some(shown) {
    heading = centered_text(Position { x: page_width / 2.0, y: 50.0 }, 20.0, shown.title)
  }

  footer =
    centered_text(Position { x: page_width / 2.0, y: page_height - 36.0 }, 11.0, caption, faint_ink)
  svg: Html = """
    <svg xmlns="http://www.w3.org/2000/svg" width="210mm" height="297mm" viewBox="0 0 {page_width} {page_height}" font-family="Georgia, 'DejaVu Serif', serif" stroke-linejoin="round">
    <title>{title}</title>
    <rect width="100%" height="100%" fill="#ffffff"/>
    {heading}<text x="{page_width / 2.0}" y="88" font-size="34" font-weight="bold" text-anchor="middle" fill="{ink}">{title}</text>
    {body}{footer}</svg>

    """
  svg.xml()
}

pub fn centered_text(baseline: Position, size: F64, words: Str, color: Str = ink) -> Html {
  """
    <text x="{number(baseline.x)}" y="{number(baseline.y)}" font-size="{number(size)}" text-anchor="middle" fill="{color}">{words}</text>

    """
}

// Writes a short label whose middle is at `middle`.
pub fn label(middle: Position, size: F64, words: Str, color: Str = ink) -> Html {
  baseline = middle.y + 0.35 * size
  """
    <text x="{number(middle.x)}" y="{number(baseline)}" font-size="{number(size)}" font-family="{label_font}" font-weight="bold" text-anchor="middle" fill="{color}">{words}</text>

    """
}

// Puts a board's lattice on the page.
pub data View { origin: Position, unit: F64 }

// The view that centers these cells in the area, as large as they fit.
pub fn View.fitting(cells: [Cell], area: Area) -> View {
  corners = cells.flat_map(cell => cell.corners)
  (left, right) = extent(corners.map(corner => corner.x))
  (top, bottom) = extent(corners.map(corner => corner.y))
  unit = min(area.width / (right - left), area.height / (bottom - top))
  origin = Position {
    x: area.left + (area.width - unit * (left + right)) / 2.0,
    y: area.top + (area.height - unit * (top + bottom)) / 2.0,
  }

  View { origin, unit }
}

fn extent(values: [Int]) -> (F64, F64) {
  (some(low), some(high)) = (values.min(), values.max()) else panic("there's a cell to draw")
  (F64(low), F64(high))
}

fn View.position(self, point: Point) -> Position {
  Position { x: @origin.x + @unit * F64(point.x), y: @origin.y + @unit * F64(point.y) }
}

// The largest circle that fits in a cell, where anything that's written in the cell has to go.
pub data Room { middle: Position, radius: F64 }

pub fn Room.inset(self, by: F64) -> Room { Room { ..self, radius: @radius - by } }

pub fn View.room(self, cell: Cell) -> Room {
  corners = cell.corners.map(corner => @position(corner))
  if cell.shape is :triangle { return incircle(corners[0], corners[1], corners[2]) }

  // The other shapes are symmetric about their middles.
  middle = halfway(corners[0], corners[corners.size / 2])
  first_side = distance(middle, halfway(corners[0], corners[1]))
  second_side = distance(middle, halfway(corners[1], corners[2]))
  Room { middle, radius: min(first_side, second_side) }
}

fn incircle(a: Position, b: Position, c: Position) -> Room {
  (facing_a, facing_b, facing_c) = (distance(b, c), distance(a, c), distance(a, b))
  perimeter = facing_a + facing_b + facing_c
  middle = Position {
    x: (facing_a * a.x + facing_b * b.x + facing_c * c.x) / perimeter,
    y: (facing_a * a.y + facing_b * b.y + facing_c * c.y) / perimeter,
  }

  twice_area = ((b.x - a.x) * (c.y - a.y) - (b.y - a.y) * (c.x - a.x)).abs()
  Room { middle, radius: twice_area / perimeter }
}

fn halfway(a: Position, b: Position) -> Position {
  Position { x: (a.x + b.x) / 2.0, y: (a.y + b.y) / 2.0 }
}

fn distance(a: Position, b: Position) -> F64 { (a.x - b.x).hypot(a.y - b.y) }

// Labels grow with their cells, but slowly, so that an octagon's doesn't shout.
pub fn Room.font_size(self) -> F64 { min(1.6 * @radius, 15.0 + 0.35 * @radius) }

fn View.points(self, cell: Cell) -> Text {
  corners = cell.corners.map(corner => @position(corner))
  corners.map(corner => "{number(corner.x)},{number(corner.y)}").join(" ")
}

pub fn View.outline(self, cell: Cell, fill: Str, stroke: Str = ink) -> Html {
  "<polygon points=\"{@points(cell)}\" fill=\"{fill}\" stroke=\"{stroke}\" stroke-width=\"1.3\"/>\n"
}

// Draws every cell with nothing in it, and tints those that will show a count.
pub fn View.empty_board(self, board: Board, clues: Clues) -> Html {
  // The cells cover this but for a heavy rim, which keeps a notch in the edge from passing for a
  // cell.
  rim = board.cells.map(cell => "M{@points(cell)}Z").join("")
  var svg: Html = "<path d=\"{rim}\" stroke=\"{ink}\" stroke-width=\"7\"/>\n"
  for at, cell in board.cells {
    svg.add(
      @outline(cell, if clues.counts[at] is none { blank_fill(cell.shape) } else { numbered_fill })
    )
  }

  svg
}

// A lumpy ball that's dark enough to carry a white label.
pub fn truffle(room: Room) -> Html {
  lumps = [1.0, 0.9, 1.0, 0.95, 0.88, 1.0, 0.93, 0.98, 0.9]
  radius = min(0.9 * room.radius, 0.7 * room.font_size())
  var path = ""
  for at in 0..=lumps.size {
    angle = tau * F64(at) / F64(lumps.size)
    reach = radius * lumps[at % lumps.size]
    arc = number(0.5 * radius)
    path.add(if at == 0 { "M" } else { "A{arc} {arc} 0 0 1 " })
    path.add(
      "{number(room.middle.x + reach * angle.cos())} {number(room.middle.y + reach * angle.sin())}"
    )
  }

  "<path class=\"truffle\" d=\"{path}Z\" fill=\"{truffle_fill}\"/>\n"
}

pub fn cross(room: Room) -> Html {
  reach = 0.24 * room.font_size()
  (left, right) = (number(room.middle.x - reach), number(room.middle.x + reach))
  (top, bottom) = (number(room.middle.y - reach), number(room.middle.y + reach))
  path = "M{left} {top}L{right} {bottom}M{right} {top}L{left} {bottom}"
  "<path class=\"cross\" d=\"{path}\" stroke=\"{ink}\" stroke-width=\"2\" stroke-linecap=\"round\"/>\n"
}
