// Checks that what a page says can be seen on paper.
import ./pictures { DrawnCell, Frame, Print, read_cells, read_prose }

// An A4 page, less the 5 mm at each edge that a printer may not reach.
const printable = Frame { left: 20.0, top: 20.0, right: 820.0, bottom: 1168.0 }

// In the page's units, 1.5 mm. The letters on a large rosette's key come close to it.
const smallest_print = 6.0

pub fn expect_legible(svg: Str) {
  expect svg.contains(`width="210mm" height="297mm" viewBox="0 0 840 1188"`)

  cells = read_cells(svg, "board")
  corners = cells.flat_map(cell => cell.corners)
  expect corners.all(corner => printable.holds(corner))
  for text in read_prose(svg) {
    // Even if it's centered and in small print, a line reaches this far to the right.
    expect printable.holds((text.x, text.y))
    expect printable.holds((text.x + 2.0 * F64(text.words.size), text.y))

    // A line of prose is above the board or below it.
    expect corners.all(((_, y)) => y > text.y + 5.0) or corners.all(((_, y)) => y < text.y - 15.0)
  }

  for cell in cells {
    if cell.corners.size == 4 { expect is_square(cell) }
    expect is_pale(cell.fill) and not is_pale(cell.line_color) and cell.line_width >= 1.0
    if cell.truffle_color is some(color) { expect not is_pale(color) }
    if cell.print is some(print) { expect_legible_label(cell, print) }
  }
}

fn expect_legible_label(cell: DrawnCell, print: Print) {
  expect is_pale(print.color) == cell.has_truffle
  expect (print.letter_size else print.size) >= smallest_print

  // In Helvetica, a digit is 0.56 of its size wide and 0.7 high, and most capitals are 0.7 wide.
  letters_width = 0.7 * (print.letter_size else 0.0) * F64(cell.letters.size)
  reach = (0.56 * print.size * F64(cell.labels[0].size) + letters_width) / 2.0
  for x in [print.x - reach, print.x + reach] {
    expect cell.holds((x, print.y)) and cell.holds((x, print.y - 0.7 * print.size))
  }
}

// The key says that the counts are green.
pub fn expect_green_counts(sheet_svg: Str, key_svg: Str) {
  (printed, solved) = (read_cells(sheet_svg, "board"), read_cells(key_svg, "board"))
  is_count = printed.map(cell => not cell.labels.is_empty())
  expect printed.map(cell => is_green(cell.fill)) == is_count
  expect solved.map(cell => is_green(cell.fill)) == is_count
}

// Each corner is rounded to a tenth of a unit, so a length may be off by 0.15.
fn is_square(cell: DrawnCell) -> Bool {
  [0, 1, 2, 3].all(at => (span(cell, at, 1) - span(cell, at, 2) / F64(2).sqrt()).abs() < 0.3)
}

// The distance from a corner to the one that's so many further round.
fn span(cell: DrawnCell, at: Int, further: Int) -> F64 {
  (from, to) = (cell.corners[at], cell.corners[(at + further) % cell.corners.size])
  (to.0 - from.0).hypot(to.1 - from.1)
}

fn channels(color: Str) -> List<Int> {
  [1, 3, 5].map(at => Int(color[at..at + 2].parse_digits(16) else panic("not a color: {color}")))
}

fn is_pale(color: Str) -> Bool { channels(color).sum() / 3 >= 128 }

fn is_green(color: Str) -> Bool {
  [red, green, blue] = channels(color) else panic("a color has three channels")
  green > max(red, blue)
}
