// The selected row's sheet on the screen: how it's laid out for the space, and then how it's drawn.
import extra/term_ui as ui
import extra/tui
import ./arrangement { Arrangement }
import ./ratio { Ratio }
import ./sheet

const title = "Build sheet"

// A border takes this many rows, and as many columns.
const border_size = 2

// A sheet of three stages and its border, without warnings and with all four.
const min_rows = 10
const max_rows = 14

// On a short screen, the sheet gives way to the list.
const min_list_rows = 6

// What the needs, the list and the sheet have between them, and how many rows the needs take.
pub data Space { columns: Size, rows: Size, needs_rows: Size }

// What goes around the sheet's lines. A border has the title in it.
type Trim = border | title_only | bare

data Layout { rows: Size, trim: Trim, margin: Size, lines: List<Text> }

pub fn show(way: Arrangement, target: Ratio, space: Space) {
  if Layout.of(way, target, space) is some(layout) { layout.draw() }
}

// This is none if the screen is too short for a sheet.
fn Layout.of(way: Arrangement, target: Ratio, space: Space) -> Layout? {
  rows = try height_in(space)
  columns = space.columns - border_size
  lines = sheet.lines_within(way, target, columns)
  trim = trim_for(space.needs_rows, rows - lines.size)
  Layout { rows, trim, margin: margin_for(trim, lines, columns), lines }
}

// The height doesn't depend on the selection, so that the list doesn't jump. The needs take their
// rows from the sheet, and not from the list.
fn height_in(space: Space) -> Size? {
  rows = min(space.rows - min_list_rows, max_rows)
  if rows < min_rows { none } else { rows - space.needs_rows }
}

// The sheet makes up for the needs' rows by giving up its border before any of its lines. For their
// second row, it gives up its title too. `spare_rows` is what its lines leave, and may be negative.
table trim_for(needs_rows: Size, spare_rows: Int) -> Trim {
  0 | _   => :border
  _ | 2.. => :border
  1 | _   => :title_only
  _ | 1   => :title_only
  _ | _   => :bare
}

// A long ratio may need the margins inside the border. On 80 columns, so does the warning for a
// part with 1000 teeth or more. Without a border, the margins stand where it would have.
fn margin_for(trim: Trim, lines: [Text], columns: Int) -> Size {
  is_crowded = lines.any(line => tui.display_width(line) > columns - 2 * sheet.margin)
  if trim is :border and is_crowded { 0 } else { sheet.margin }
}

fn Layout.draw(self) {
  height: ui.Length = :fixed(@rows)
  padding = (@margin, 0)
  match @trim {
    :border => ui.panel(title, height: height, padding: padding, () => @draw_lines())
    :title_only => ui.column(height: height, padding: padding, () => {
      ui.label(title, style: tui.Style { bold: true })
      @draw_lines()
    })
    :bare => ui.column(height: height, padding: padding, () => @draw_lines())
  }
}

fn Layout.draw_lines(self) {
  for line in @lines { ui.label(line) }
}
