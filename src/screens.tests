// Helpers for tests of the screen. A Session runs the view with no terminal.
import extra/term_ui as ui
import extra/tui { Frame }
import ./app { App }
import ./fixtures { bin_for, example_inventory, plentiful_inventory, small_inventory }
import ./inventory { Inventory }
import ./needs { Need }
import ./view

pub const up = "\x1b[A"
pub const down = "\x1b[B"
pub const right = "\x1b[C"
pub const left = "\x1b[D"
pub const page_up = "\x1b[5~"
pub const page_down = "\x1b[6~"
pub const home = "\x1b[H"
pub const end = "\x1b[F"
pub const escape = "\x1b"

pub data Screen { app: App, session: ui.Session }

pub fn Screen.new(inventory: Inventory, size: (Int, Int) = (80, 24)) -> Screen {
  Screen { app: App.new(inventory), session: ui.Session.new(size) }
}

pub fn Screen.press(edit self, keys: Str) -> Frame {
  @session.send_keys(keys, uses_alt: false)
  @session.render((edit provider) => with ui.View = edit provider { view.show(edit @app) })
}

// Opens the form, picks choices such as "Turns same" with the arrows, and applies them.
pub fn Screen.ask_for(edit self, choices: [Str]) -> Frame {
  _ = @press("f")
  for need in Need.all {
    if choices.first_where(choice => choice.starts_with(need.title)) is some(wanted) {
      @turn_to(wanted)
    }

    _ = @press(down)
  }

  @press("\r")
}

fn Screen.turn_to(edit self, choice: Str) {
  for _ in 0..10 {
    if selected_row(@press(right)).starts_with("{choice} ") { return }
  }

  panic("{choice} isn't offered")
}

// Reads each row as it's drawn, and leaves the top one selected.
pub fn Screen.rows(edit self) -> List<Text> {
  count = @app.picker?.level.ways.value.size else panic("there's no target")
  var rows = List<Text>()
  for at in 0..count {
    rows.push(selected_row(@press(if at == 0 { home } else { down })))
  }

  _ = @press(home)
  rows
}

fn Screen.move_to(edit self, row: Str) {
  for _ in 0..20 {
    if selected_row(@press("")).contains(row.replace(",", "")) { return }
    _ = @press(down)
  }

  panic("{row} isn't listed")
}

// Presses p, and returns the lines that are then printed.
pub fn Screen.print(edit self) -> List<Text> {
  _ = @press("p")
  @app.chosen_sheet
}

// What the screen shows after these keys, with the small inventory.
pub fn frame_after(keys: Str) -> Frame {
  var screen = Screen.new(small_inventory())
  screen.press(keys)
}

// The example's list for 60.
pub fn example_screen(size: (Int, Int) = (80, 24)) -> Screen {
  var screen = Screen.new(example_inventory(), size)
  _ = screen.press("60\r")
  screen
}

// The same, from the motor's hole to the arm's.
pub fn arm_screen(more: [Str]) -> Screen {
  var screen = example_screen()
  _ = screen.ask_for(["Motor hole 8 mm keyed", "Output hole 1 1/8 round"] + more)
  screen
}

// There are parts enough for four of anything that this lists.
pub fn drivetrain_screen(target: Str, more: [Str]) -> Screen {
  var screen = Screen.new(plentiful_inventory())
  _ = screen.press("{target}\r")
  _ = screen.ask_for(["Motor hole 8 mm keyed"] + more)
  screen
}

// The selected row has all four warnings, which is the longest sheet that there is.
pub fn four_warnings_screen(rows: Int, choices: [Str]) -> Screen {
  row = "10→12 48DP, 11→14 48DP, 13→17 48DP"
  var screen = Screen.new(bin_for(row), (80, rows))
  _ = screen.press("1428:715\r")
  if not choices.is_empty() { _ = screen.ask_for(choices) }
  screen.move_to(row)
  screen
}

pub fn selected_row(frame: Frame) -> Text { ui.highlighted_text(frame).words().list().join(" ") }

// The lines inside the sheet's border.
pub fn sheet_on(frame: Frame) -> List<Text> {
  text = frame.text()
  below = text.cut_text("Build sheet").1 else panic("the sheet isn't shown")
  below.lines()
    .filter_map(line => line.strip_prefix("│"))
    .map(line => Text(line.trim_suffix("│").trim()))
    .filter(line => not line.is_empty())
}

pub fn shown_row_count(frame: Frame) -> Int {
  frame.text().lines().count(line => line.starts_with("│") and line.contains("→"))
}

// The words inside the only panel.
pub fn message_on(frame: Frame) -> Text {
  inside = frame.text().lines().filter(line => line.starts_with("│")).join(" ").replace("│", " ")
  inside.words().list().join(" ")
}

pub fn title_on(frame: Frame) -> Text { frame.text().lines()[0].words().list().join(" ") }

// The two lines below the title.
pub fn needs_on(frame: Frame) -> List<Text> {
  frame.text().lines()[1..3].map(line => Text(line.trim()))
}

// A sheet's line such as "Stage 1    20DP gears: 12T (8 mm) drives 60T (hex), 5:1".
pub data StageLine {
  size: Text,
  kind: Text,
  driver: NamedPart,
  driven: NamedPart,
  // All of the line but its holes' names.
  wording: Text,
}

pub data NamedPart { teeth: Text, hole: Text }

// This is none for a sheet's other lines.
pub fn StageLine.read(line: Str) -> StageLine? {
  if not line.starts_with("Stage") { return none }
  [start, driver_hole, middle, driven_hole, ending] =
    line.split_in(ascii_set("()")).list() else panic("a stage's line has two holes")
  [_, _, size, drive, driver, _, driven] =
    (start + middle).words().list() else panic("that isn't a stage's line")
  StageLine {
    size,
    kind: if drive == "gears:" { "gear" } else { "sprocket" },
    driver: named_part(driver, driver_hole),
    driven: named_part(driven, driven_hole),
    wording: "{start}(){middle}(){ending}",
  }
}

fn named_part(teeth: Str, hole: Str) -> NamedPart {
  NamedPart { teeth: teeth.strip_suffix("T") else panic("that isn't a count of teeth"), hole }
}

pub fn stages_on(lines: [Text]) -> List<StageLine> {
  lines.filter_map(line => StageLine.read(line))
}
