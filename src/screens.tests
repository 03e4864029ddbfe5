// Helpers for tests of the screen. A Session runs the view with no terminal.
import extra/term_ui as ui
import extra/tui { Frame }
import ./app { App }
import ./inventory { Inventory }
import ./view

pub const up = "\x1b[A"
pub const down = "\x1b[B"
pub const right = "\x1b[C"
pub const left = "\x1b[D"
pub const escape = "\x1b"

pub data Screen { app: App, session: ui.Session }

pub fn Screen.new(inventory: Inventory, size: (Int, Int) = (80, 24)) -> Screen {
  Screen { app: App.new(inventory), session: ui.Session.new(size) }
}

pub fn Screen.press(edit self, keys: Str) -> Frame {
  @session.send_keys(keys, uses_alt: false)
  @session.render((edit provider) => with ui.View = edit provider { view.show(edit @app) })
}

pub fn selected_row(frame: Frame) -> Text { ui.highlighted_text(frame).words().list().join(" ") }

// The lines inside the sheet's border.
pub fn sheet_on(frame: Frame) -> List<Text> {
  text = frame.text()
  below = text.cut_text("Build sheet").1 else panic("the sheet isn't shown")
  below.lines()
    .filter_map(line => line.strip_prefix("│"))
    .map(line => Text(line.trim_suffix("│").trim()))
    .filter(line => not line.is_empty())
}

pub fn Screen.move_to(edit self, row: Str) -> Frame {
  for _ in 0..20 {
    frame = @press("")
    if selected_row(frame).contains(row.replace(",", "")) { return frame }
    _ = @press(down)
  }

  panic("{row} isn't listed")
}
