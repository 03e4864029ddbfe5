// What p prints: the selected row's sheet, and the parts list for several gearboxes.
import random
import extra/tui { Frame }
import ./app { App }
import ./fixtures {
  Workshop, inventory_of, inventory_with, metric_lines, parts_for_15, sheet_for_15, small_inventory,
}
import ./screens {
  Screen, arm_screen, down, drivetrain_screen, end, escape, example_screen, left, page_down, right,
  selected_row, sheet_on, stages_on, up,
}

test "p chooses the sheet that's on the screen, however many stages are open" {
  var screen = Screen.new(small_inventory())
  shown = screen.press("60\r" + "{down}\r".repeat(each(0..3)) + down).text()
  _ = screen.press("p")
  expect screen.session.has_quit() and screen.app.chosen_sheet.size >= 4
  expect screen.app.chosen_sheet.all(line => shown.contains(line))
}

test "metric gears and chain are printed in both units" {
  var screen = Screen.new(inventory_of(metric_lines))
  _ = screen.press("15\r")
  expect screen.print().join("\n") == """
    Ratio      15:1, exactly the target
    Direction  the output turns the opposite way to the motor
    Stage 1    M0.8 gears: 20T (6 mm d) drives 100T (8 mm), 5:1
               shafts 1.890 in (48.00 mm) apart
    Stage 2    8mm chain: 10T (8 mm) drives 30T (10 mm), 3:1
               shafts 2.642 in (67.11 mm) apart, with a loop of 38 links
    """
}

table Move  | keys: Str {
  next_row  | down
  next_page | page_down
  last_row  | end
  open      | "\r"
  back      | left
}

test "p prints the row that's highlighted, after any moves" (seed: u64, moves: [Move; 5]) {
  workshop = Workshop.drawn(seed)
  var screen = Screen.new(inventory_with(workshop.pile), (110, 8))
  keys = moves.map(move => move.keys).join("")
  row = selected_row(screen.press("{workshop.target}\r{keys}"))

  printed = screen.print()
  expect row.has('!') == printed.any(line => line.starts_with("Tight"))

  cells = row.words().filter(word => word != "!")  // The motor's hole is two words.
  names = stages_on(printed).map(stage => "{stage.driver.teeth}→{stage.driven.teeth} {stage.size}")
  expect cells[3..cells.size - 2].join(" ") == names.join(" ")
  expect printed[0].cut(',').0.words().any(word => word.trim_chars(ascii_set("()")) == cells[0])
  expect printed[1].contains("turns the {cells[2]} way")
}

test "the printed sheet says nothing of the needs" {
  var screen = arm_screen(["Turns opposite", "Tight parts none"])
  rows = screen.rows()
  expect rows.size == 6 and rows[0].starts_with("63:1 +5% opposite 12→72 20DP 16→48 #25 12→42 #35")

  expect screen.print().join("\n") == """
    Ratio      63:1, +5% from the target of 60:1
    Direction  the output turns the opposite way to the motor
    Stage 1    20DP gears: 12T (8 mm keyed) drives 72T (1/2 hex), 6:1
               shafts 2.100 in (53.34 mm) apart
    Stage 2    #25 chain: 16T (1/2 hex) drives 48T (1/2 hex), 3:1
               shafts 2.973 in (75.51 mm) apart, with a loop of 58 links
    Stage 3    #35 chain: 12T (1/2 hex) drives 42T (1 1/8 round), 7:2
               shafts 3.893 in (98.88 mm) apart, with a loop of 50 links
    """
}

test "a parts list is printed below the sheet, and isn't on the screen" {
  var screen = drivetrain_screen("15", ["Gearboxes 2"])
  expect sheet_on(screen.press("")) == sheet_for_15.lines().map(line => Text(line.trim()))
  expect screen.print().join("\n") == "{sheet_for_15}\n\n{parts_for_15}"
}

test "the parts list follows the warnings, with each kind where it first appears" {
  var screen = drivetrain_screen("25", ["Gearboxes 3"])
  expect screen.rows()[0].contains("12→60 20DP 12→60 20DP")

  ending = """
    Tight      stage 1's 60T is 0.250 in from the center of stage 2's far shaft

    Parts for 3 gearboxes
    3 x 12T 20DP gear (8 mm keyed)
    6 x 60T 20DP gear (1/2 hex)
    3 x 12T 20DP gear (1/2 hex)
    """
  expect screen.print().join("\n").ends_with(ending)
}

test "a stage of two parts that are alike has one line in the parts list" {
  var screen = drivetrain_screen("1", ["Output hole 8 mm keyed", "Gearboxes 2"])
  expect screen.print()
    .join("\n")
    .ends_with("\n\nParts for 2 gearboxes\n4 x 12T 20DP gear (8 mm keyed)")
}

test "nothing is listed or printed that we only have the parts to build once" {
  var screen = example_screen()
  _ = screen.ask_for(["Gearboxes 2"])
  expect not screen.rows().any(row => row.contains("→60"))

  // README.md shows this.
  expect screen.print().join("\n") == """
    Ratio      3:1, -95% from the target of 60:1
    Direction  the output turns the opposite way to the motor
    Stage 1    20DP gears: 12T (8 mm keyed) drives 36T (1/2 hex), 3:1
               shafts 1.200 in (30.48 mm) apart

    Parts for 2 gearboxes
    2 x 12T 20DP gear (8 mm keyed)
    2 x 36T 20DP gear (1/2 hex)
    """
}

test "Gearboxes stays when the target changes, and shows at every level" {
  var screen = drivetrain_screen("15", ["Gearboxes 4"])
  for keys in ["t45\r", "\r", "\r"] {
    expect screen.press(keys).text().lines()[1].trim() == "Motor hole: 8 mm keyed   Gearboxes: 4"
  }

  ending = """
    Parts for 4 gearboxes
    4 x 12T 20DP gear (8 mm keyed)
    4 x 60T 20DP gear (1/2 hex)
    8 x 16T #25 sprocket (1/2 hex)
    8 x 48T #25 sprocket (1/2 hex)
    """
  expect screen.print().join("\n").ends_with(ending)
}

test "nothing is said of Gearboxes once it's discarded, or put back to 1" {
  var screen = drivetrain_screen("15", [])
  before = screen.press("").text()
  if each(true, false) {
    expect selected_row(screen.press("f{up}{right}{right}")) == "Gearboxes 3 3 of 4"
    _ = screen.press(escape)
  } else {
    _ = screen.ask_for(["Gearboxes 2"])
    _ = screen.ask_for(["Gearboxes 1"])
  }

  expect screen.press("").text() == before and not before.contains("Gearboxes")
  expect screen.print().join("\n") == sheet_for_15
}

test "whatever is pressed or clicked, the sheet fits the needs on the screen" (seed: u64) {
  var rng = random.new(seed), screen = example_screen()
  for _ in 0..60 {
    events = screen.session.active_events()
    event = events[rng.below(events.size)]
    if event is :key(:char('p' | 'q'), _) { continue }
    screen.session.send_event(event)
    frame = screen.press("")
    if screen.app.form is none and screen.app.prompt is none { check_sheet_fits(screen.app, frame) }
  }
}

fn check_sheet_fits(take app: App, frame: Frame) {
  shown = frame.text()
  app.choose()
  printed = app.chosen_sheet
  expect printed.is_empty() == shown.contains("Nothing fits")
  if printed.is_empty() { return }

  stages = stages_on(printed)
  (motor, output) = (stages[0].driver.hole, stages[stages.size - 1].driven.hole)
  expect not shown.contains("Motor hole:") or shown.contains("Motor hole: {motor}")
  expect not shown.contains("Output hole:") or shown.contains("Output hole: {output}")
  expect not shown.contains("Turns:") or shown.contains("Turns: {printed[1].words().list()[5]}")
  expect not (shown.contains("Tight parts:") and printed.any(line => line.starts_with("Tight")))
  for fewer in 1..stages.size { expect not shown.contains("Most stages: {fewer}") }
  check_parts_list(app, shown)
}

// A slow model, which works the parts list out from the words on the screen and the sheet.
fn check_parts_list(app: App, shown: Str) {
  printed = app.chosen_sheet
  below = printed[(printed.find("") else printed.size)..]
  after_title = shown.cut_text("Gearboxes: ").1 else {
    expect below.is_empty()
    return
  }

  gearboxes = after_title[..1].to_int() else panic("that isn't a number")
  var wanted = Map<(Text, Text, Text, Text), Int>()
  for stage in stages_on(printed) {
    for part in [stage.driver, stage.driven] {
      wanted.get_or_insert((stage.kind, part.teeth, stage.size, part.hole), 0) += gearboxes
    }
  }

  var expected: List<Text> = ["", "Parts for {gearboxes} gearboxes"]
  for (kind, teeth, size, hole), count in wanted {
    expected.push("{count} x {teeth}T {size} {kind} ({hole})")
    part = inventory_of(["{kind},{teeth},{size},{hole},1"]).counts.keys()[0]
    expect count <= app.catalog.inventory.owned(part)
  }

  expect below == expected
}

test "after any moves, the parts list is for the gearboxes shown, and we own it all" (seed: u64) {
  workshop = Workshop.drawn(seed)
  var rng = random.new(~seed), screen = Screen.new(inventory_with(workshop.pile + workshop.pile))
  moves: List<Text> = [
    down,
    "\r",
    left,
    "t7\r",
    "f{up}{left}\r",
    "f{up}{right}\r",
    "f{up}{right}{escape}",
  ]
  _ = screen.press("{workshop.target}\r")
  for _ in 0..8 {
    frame = screen.press(moves[rng.below(moves.size)])
    check_sheet_fits(screen.app, frame)
  }
}
