// Checks that what a page says can be seen on paper.
import ./page_scanner {
  DrawnCell, DrawnText, Frame, Print, read_cells, read_prose, read_smallest_print,
}

// An A4 page, less the 5 mm at each edge that a printer may not reach.
const printable = Frame { left: 20.0, top: 20.0, right: 820.0, bottom: 1168.0 }

const smallest_print = 6.5  // in points

pub fn expect_legible(svg: Str) {
  expect svg.contains(`width="210mm" height="297mm" viewBox="0 0 840 1188"`)
  expect read_smallest_print(svg) >= smallest_print

  cells = read_cells(svg, "board")
  corners = cells.flat_map(cell => cell.corners)
  expect corners.all(corner => printable.holds(corner))
  lines = read_prose(svg).map(space_taken)
  for at, line in lines {
    expect line.corners().all(corner => printable.holds(corner))
    expect lines[..at].filter(other => other.overlaps(line)) == []

    // A line of prose is above the board or below it, and clear of its heavy rim.
    expect corners.all(((_, y)) => y > line.bottom + 5.0)
      or corners.all(((_, y)) => y < line.top - 7.5)
  }

  for cell in cells {
    if cell.corners.size == 4 { expect is_square(cell) }
    expect is_pale(cell.fill) and not is_pale(cell.line_color) and cell.line_width >= 1.0
    if cell.truffle_color is some(color) { expect not is_pale(color) }
    expect_legible_label(cell)
  }
}

// Prose is measured in DejaVu Serif, which is the widest font that a page names.
fn space_taken(text: DrawnText) -> Frame {
  words = "{text.words} {text.italics}"
  width = text.size * words.trim_end().bytes.sum(serif_width) * if text.is_bold { 1.1 } else { 1.0 }
  left = text.x - text.anchor * width
  Frame {
    left,
    top: text.y - 0.76 * text.size,
    right: left + width,
    bottom: text.y + 0.22 * text.size,
  }
}

// Widths are shares of the font's size, and are rounded up.
fn serif_width(character: u8) -> F64 {
  match character {
    ' ' | '.' | ',' | ':' | '-' | 'i' | 'j' | 'l' => 0.34
    '(' | ')' | 'f' | 't' => 0.41
    'r' | 's' => 0.52
    'a' | 'c' | 'e' | 'k' | 'o' | 'v' | 'x' | 'y' => 0.61
    'm' | 'M' | 'W' => 1.03
    'w' | 'H' | 'N' | 'U' => 0.88
    'A'..='Z' => 0.82
    else => 0.65
  }
}

// Each line of the label is clear of the cell's outline, and of the label's other line.
fn expect_legible_label(cell: DrawnCell) {
  lines = cell.prints.map(label_space)
  for at, line in lines {
    expect is_pale(cell.prints[at].color) == cell.has_truffle
    expect line.corners().all(corner => cell.holds(corner, clearance: cell.line_width / 2.0))
    expect not lines[..at].any(other => other.overlaps(line))
  }
}

// Labels are measured in Helvetica, whose digits and capitals are 0.72 of its size high.
fn label_space(print: Print) -> Frame {
  reach = print.size * print.words.bytes.sum(helvetica_width) / 2.0
  Frame {
    left: print.x - reach,
    top: print.y - 0.72 * print.size,
    right: print.x + reach,
    bottom: print.y,
  }
}

fn helvetica_width(character: u8) -> F64 {
  match character {
    '0'..='9' => 0.56
    'G' | 'Q' => 0.78
    'M' => 0.84
    'W' => 0.95
    else => 0.73
  }
}

// Each mark on a sheet's board is dark, has its cell to itself, and is clear of the cell's outline.
pub fn expect_clear_marks(sheet_svg: Str) {
  for cell in read_cells(sheet_svg, "board") {
    expect cell.marks.size + cell.prints.size <= 1
    for mark in cell.marks {
      clearance = mark.spread + cell.line_width / 2.0
      expect not is_pale(mark.color) and mark.points.all(place => cell.holds(place, clearance))
    }
  }
}

// The key says that the counts are green.
pub fn expect_green_counts(sheet_svg: Str, key_svg: Str) {
  (printed, solved) = (read_cells(sheet_svg, "board"), read_cells(key_svg, "board"))
  is_count = printed.map(cell => not cell.labels.is_empty())
  expect printed.map(cell => is_green(cell.fill)) == is_count
  expect solved.map(cell => is_green(cell.fill)) == is_count
}

// Each corner is rounded to a tenth of a unit, so a length may be off by 0.15.
fn is_square(cell: DrawnCell) -> Bool {
  [0, 1, 2, 3].all(at => (span(cell, at, 1) - span(cell, at, 2) / F64(2).sqrt()).abs() < 0.3)
}

// The distance from a corner to the one that's so many further round.
fn span(cell: DrawnCell, at: Int, further: Int) -> F64 {
  (from, to) = (cell.corners[at], cell.corners[(at + further) % cell.corners.size])
  (to.0 - from.0).hypot(to.1 - from.1)
}

fn channels(color: Str) -> List<Int> {
  [1, 3, 5].map(at => Int(color[at..at + 2].parse_digits(16) else panic("not a color: {color}")))
}

fn is_pale(color: Str) -> Bool { channels(color).sum() / 3 >= 128 }

fn is_green(color: Str) -> Bool {
  [red, green, blue] = channels(color) else panic("a color has three channels")
  green > max(red, blue)
}
