// Plans the key's page: what goes in its guide and its list, how large, and where.
//
// Take care: `Grade.max_steps` is the longest list that this layout has room for, and the search
// passes over any puzzle with more steps. If a change here leaves less room, a test in
// key_page.tests fails. Don't mend it by changing `max_steps`, or some seeds will make different
// puzzles.
import ./drawing { Area, content_width, margin, page_height }
import ./grades { Grade }
import ./key_guide

const guide_top = 112.0

// The board gets this and a row of the list, at least. With less, a large rosette's triangles would
// have no room for 6.5 points, which is 9.2 units.
const min_board_height = 630.0

// All that sets a graded key apart from one with no grade.
pub data Style {
  guide: List<Text>,  // without the line about the total
  guide_size: F64,
  guide_spacing: F64,
  names_kinds: Bool,
  list_gap: F64,  // from the board to the list's first baseline, with room for any tally
  max_short_steps: Int,
  short_list: ListStyle,
  long_list: ListStyle,  // It's set more tightly, to leave room for the board.
}

pub data ListStyle { columns: Int, row_height: F64, font_size: F64 }

pub fn Style.new(grade: Grade?) -> Style {
  match grade {
    none => Style {
      guide: key_guide.basics,
      guide_size: 12.0,
      guide_spacing: 15.0,
      names_kinds: false,
      list_gap: 24.0,
      max_short_steps: 48,
      short_list: ListStyle { columns: 3, row_height: 15.0, font_size: 11.5 },
      long_list: ListStyle { columns: 4, row_height: 12.0, font_size: 10.0 },
    }
    // The guide is longer, and so is each row that names its kind.
    some(shown) => Style {
      guide: key_guide.basics + key_guide.kind_lines(shown),
      guide_size: 10.0,
      guide_spacing: 12.0,
      names_kinds: true,
      list_gap: 32.0,
      max_short_steps: 32,
      short_list: ListStyle { columns: 2, row_height: 15.0, font_size: 11.5 },
      long_list: ListStyle { columns: 3, row_height: 12.5, font_size: 9.5 },
    }
  }
}

pub fn Style.guide_baseline(self, line: Int) -> F64 { guide_top + @guide_spacing * F64(line) }

// Where the board and the list go. The list's last row sits on the margin, and the board gets the
// room between the guide and the list.
pub data Layout { board_top: F64, list_gap: F64, list: ListStyle, rows: Int }

pub fn Layout.new(style: Style, step_count: Int) -> Layout {
  var list = if step_count <= style.max_short_steps { style.short_list } else { style.long_list }
  rows = step_count.ceil_div(list.columns)

  // The guide keeps a line for the total, whether it's used or not.
  board_top = style.guide_baseline(style.guide.size) + 14.0
  max_list_height = page_height - margin - style.list_gap - min_board_height - board_top
  list.row_height = min(list.row_height, max_list_height / F64(rows))
  Layout { board_top, list_gap: style.list_gap, list, rows }
}

pub fn Layout.baseline(self, row: Int) -> F64 {
  page_height - margin - @list.row_height * F64(@rows - 1 - row)
}

pub fn Layout.board_area(self) -> Area {
  height = @baseline(0) - @list_gap - @board_top
  Area { left: margin, top: @board_top, width: content_width, height }
}
