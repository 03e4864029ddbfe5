import random
import extra/tui { Frame }
import ./fixtures {
  Workshop, bin_for, example_inventory, inventory_of, inventory_with, metric_lines, parts_for_15,
  sheet_for_15,
}
import ./screens {
  Screen, arm_screen, down, drivetrain_screen, escape, example_screen, left, message_on, needs_on,
  right, selected_row, sheet_on, stages_on, up,
}

test "f opens the form once there's a target, with its keys and each need's first choice" {
  var screen = Screen.new(example_inventory())
  expect not screen.press("f").text().contains("Most stages")
  expect screen.press("\x7f60\r\r").text().contains("f needs")

  expect screen.press("f").text().contains("↑↓ pick a need   ←→ change it   Enter apply")
  for row in [
    "Output hole any 1 of 6",
    "Turns either 1 of 3",
    "Tight parts allowed 1 of 2",
    "Most stages 3 1 of 3",
    "Gearboxes 1 1 of 4",
    "Motor hole any 1 of 6",
  ] {
    expect selected_row(screen.press(down)) == row
  }

  expect selected_row(screen.press(up + left)) == "Gearboxes 4 4 of 4"
  for count in 1..=4 {
    expect selected_row(screen.press(right)) == "Gearboxes {count} {count} of 4"
  }

  expect selected_row(screen.press(up + left)) == "Most stages 1 3 of 3"
}

test "each hole is offered once, in order of name" {
  (keys, title) = each(("", "Motor hole"), (down, "Output hole"))
  var screen = example_screen()
  _ = screen.press("f{keys}{left}")
  for at, name in ["any", "1 1/8 round", "1/2 hex", "3/8 hex", "6 mm d", "8 mm keyed"] {
    expect selected_row(screen.press(right)) == "{title} {name} {at + 1} of 6"
  }
}

test "a hole named any isn't the first choice, and one that we have none of isn't offered" {
  bin = inventory_of(["gear,12,20DP,Any,1", "gear,60,20DP,hex,1", "gear,30,20DP,a,0"])
  var screen = Screen.new(bin)
  expect selected_row(screen.press("5\rf{right}")) == `Motor hole "any" 2 of 3`
  expect screen.press("\r").text().contains(`Motor hole: "any"`)
  expect screen.rows() == ["5:1 exact opposite 12→60 20DP any"]
}

test "the hole of a part that meshes with nothing is offered too, and then blamed" {
  var screen = Screen.new(inventory_of(metric_lines + ["gear,12,32DP,1/4 d,1"]))
  _ = screen.press("15\rf{left}")
  for at, name in ["any", "1/4 d", "10 mm", "6 mm d", "8 mm"] {
    expect selected_row(screen.press(right)) == "Motor hole {name} {at + 1} of 5"
  }

  _ = screen.press(escape)
  expect message_on(screen.ask_for(["Motor hole 1/4 d"]))
    == "Nothing fits. Something would without this need: - Motor hole"
}

test "a motor hole narrows the list, and putting it back widens it again" {
  var screen = example_screen()
  before = screen.rows()
  _ = screen.ask_for(["Motor hole 8 mm keyed"])
  rows = screen.rows()
  expect rows.size == 17 and rows.count(row => row.contains("exact")) == 4

  _ = screen.ask_for(["Motor hole any"])
  expect before.size == 89 and screen.rows() == before
}

test "a row shows the best finish that fits" {
  var screen = arm_screen([])
  rows = screen.rows()
  expect rows.size == 17
  expect rows.any(row => row.starts_with("58.333:1 -2.778% same 12→50 20DP 20→80 32DP 12→42 #35 !"))

  _ = screen.ask_for(["Tight parts none"])
  roomy = screen.rows()
  expect roomy.size == 15 and not roomy.any(row => row.has('!'))
  expect roomy[0].starts_with("60:1 exact same 14→60 20DP 18→72 20DP 12→42 #35")
  expect roomy[1].starts_with("62.5:1 +4.167% same 12→50 20DP 14→60 20DP 12→42 #35")
  expect roomy[2].starts_with("63:1 +5% opposite 12→72 20DP 16→48 #25 12→42 #35")
}

// Opens 12→60 for the arm, with no tight parts.
fn opened_screen() -> Screen {
  var screen = arm_screen(["Tight parts none"])
  at = screen.rows().find_where(row => row.contains("12→60")) else panic("it isn't listed")
  _ = screen.press(down.repeat(at) + "\r")
  screen
}

test "an opened list doesn't stop at stages that don't fit by themselves" {
  var screen = opened_screen()
  selected = selected_row(screen.press(""))
  rows = screen.rows()
  expect rows.size == 8 and rows.all(row => row.contains("12→42 #35")) and selected == rows[0]
  expect rows[0].starts_with("52.5:1 -12.5% opposite 12→60 20DP 16→48 #25 12→42 #35")
  expect rows[1].starts_with("52.5:1 -12.5% same 12→60 20DP 24→72 20DP 12→42 #35")
  expect selected_row(screen.press(down + escape)) == selected
}

test "nothing changes until Enter, and Escape discards the changes" {
  var screen = opened_screen()
  before = screen.press(down.repeat(each(0, 7)))
  picker = screen.app.picker
  expect selected_row(screen.press("f{down}{down}{right}ptq")) == "Turns same 2 of 3"
  expect screen.app.picker == picker and not screen.session.has_quit()

  after = screen.press(escape)
  expect after.text() == before.text() and selected_row(after) == selected_row(before)
  expect selected_row(screen.press("f{down}{down}")) == "Turns either 1 of 3"
}

test "Enter starts again from the top of the first stages, even if nothing was changed" {
  var screen = opened_screen(), fresh = arm_screen(["Tight parts none"])
  expect screen.press("{down}f\r").text() == fresh.press("").text()
  expect screen.app.picker == fresh.app.picker
}

test "the printed sheet says nothing of the needs" {
  var screen = arm_screen(["Turns opposite", "Tight parts none"])
  rows = screen.rows()
  expect rows.size == 6 and rows[0].starts_with("63:1 +5% opposite 12→72 20DP 16→48 #25 12→42 #35")

  expect screen.print().join("\n") == """
    Ratio      63:1, +5% from the target of 60:1
    Direction  the output turns the opposite way to the motor
    Stage 1    20DP gears: 12T (8 mm keyed) drives 72T (1/2 hex), 6:1
               shafts 2.100 in (53.34 mm) apart
    Stage 2    #25 chain: 16T (1/2 hex) drives 48T (1/2 hex), 3:1
               shafts 2.973 in (75.51 mm) apart, with a loop of 58 links
    Stage 3    #35 chain: 12T (1/2 hex) drives 42T (1 1/8 round), 7:2
               shafts 3.893 in (98.88 mm) apart, with a loop of 50 links
    """
}

test "the needs stay when the target changes" {
  var screen = arm_screen(["Most stages 2"])
  rows = screen.rows()
  expect rows.size == 10 and rows[0] == "21:1 -65% opposite 12→72 20DP 12→42 #35 8 mm keyed"

  top = "21:1 +5% opposite 12→72 20DP 12→42 #35 8 mm keyed"
  expect selected_row(screen.press("t20\r")) == top
  for keys in ["", "\r"] {
    expect screen.press(keys).text().lines()[1].trim()
      == "Motor hole: 8 mm keyed   Output hole: 1 1/8 round   Most stages: 2"
  }

  expect screen.rows() == [top]
}

test "the form and the needs can be drawn on a screen of any size" (columns: u8, rows: u8) {
  var screen = Screen.new(example_inventory(), (Int(columns), Int(rows)))
  for keys in ["60\rf", "{left}\r", "f" + "{down}{right}".repeat(5), "\r"] {
    _ = screen.press(keys)
  }
}

test "when nothing fits, it names each need that's enough to give up" {
  var screen = arm_screen(["Turns same", "Tight parts none", "Most stages 2"])
  frame = screen.press("")
  expect message_on(frame)
    == "Nothing fits. Something would without any one of these needs:"
      + " - Motor hole - Output hole - Turns - Most stages"
  expect needs_on(frame) == [
    "Motor hole: 8 mm keyed   Output hole: 1 1/8 round   Turns: same",
    "Tight parts: none   Most stages: 2",
  ]

  expect frame.text().lines()[23].trim() == "f needs  t target  q quit"
  expect screen.press("p\r{right}").text() == frame.text()
  expect screen.app.chosen_sheet.is_empty() and not screen.session.has_quit()
  expect selected_row(screen.press("f")) == "Motor hole 8 mm keyed 6 of 6"

  // Turns goes back to either, and the arrows work the list again.
  _ = screen.press("{down}{down}{left}\r")
  expect selected_row(screen.press(down)) == screen.rows()[1]
}

test "it says so if one need alone is in the way" {
  var screen = Screen.new(inventory_of(["gear,12,20DP,a,1", "gear,60,20DP,b,1"]))
  _ = screen.press("5\r")
  expect message_on(screen.ask_for(["Motor hole a", "Turns same"]))
    == "Nothing fits. Something would without this need: - Turns"
}

test "it says so if more than one need has to go" {
  var screen = example_screen()
  frame = screen.ask_for(["Motor hole 6 mm d", "Output hole 6 mm d", "Turns same", "Most stages 1"])
  expect message_on(frame) == "Nothing fits, and more than one need has to go."
}

test "the needs aren't blamed if the inventory can't make a stage" {
  var screen = Screen.new(inventory_of(["gear,12,20DP,hex,{each(0, 1)}"]))
  before = message_on(screen.press("60\r"))
  after = screen.press("f{right}{up}{right}{up}{right}\r")
  expect after.text().contains("Most stages: 2   Gearboxes: 2")
  expect message_on(after) == before and before.starts_with("A stage needs two parts")
}

test "a parts list is printed below the sheet, and isn't on the screen" {
  var screen = drivetrain_screen("15", ["Gearboxes 2"])
  expect sheet_on(screen.press("")) == sheet_for_15.lines().map(line => Text(line.trim()))
  expect screen.print().join("\n") == "{sheet_for_15}\n\n{parts_for_15}"
}

test "the parts list follows the warnings, with each kind where it first appears" {
  var screen = drivetrain_screen("25", ["Gearboxes 3"])
  expect screen.rows()[0].contains("12→60 20DP 12→60 20DP")

  ending = """
    Tight      stage 1's 60T is 0.250 in from the center of stage 2's far shaft

    Parts for 3 gearboxes
    3 x 12T 20DP gear (8 mm keyed)
    6 x 60T 20DP gear (1/2 hex)
    3 x 12T 20DP gear (1/2 hex)
    """
  expect screen.print().join("\n").ends_with(ending)
}

test "a stage of two parts that are alike has one line in the parts list" {
  var screen = drivetrain_screen("1", ["Output hole 8 mm keyed", "Gearboxes 2"])
  expect screen.print()
    .join("\n")
    .ends_with("\n\nParts for 2 gearboxes\n4 x 12T 20DP gear (8 mm keyed)")
}

test "nothing is listed or printed that we only have the parts to build once" {
  var screen = example_screen()
  _ = screen.ask_for(["Gearboxes 2"])
  expect not screen.rows().any(row => row.contains("→60"))

  ending = """
    Parts for 2 gearboxes
    2 x 12T 20DP gear (8 mm keyed)
    2 x 36T 20DP gear (1/2 hex)
    """
  expect screen.print().join("\n").ends_with(ending)
}

test "Gearboxes stays when the target changes, and shows at every level" {
  var screen = drivetrain_screen("15", ["Gearboxes 4"])
  for keys in ["t45\r", "\r", "\r"] {
    expect screen.press(keys).text().lines()[1].trim() == "Motor hole: 8 mm keyed   Gearboxes: 4"
  }

  ending = """
    Parts for 4 gearboxes
    4 x 12T 20DP gear (8 mm keyed)
    4 x 60T 20DP gear (1/2 hex)
    8 x 16T #25 sprocket (1/2 hex)
    8 x 48T #25 sprocket (1/2 hex)
    """
  expect screen.print().join("\n").ends_with(ending)
}

test "nothing is said of Gearboxes once it's discarded, or put back to 1" {
  var screen = drivetrain_screen("15", [])
  before = screen.press("").text()
  if each(true, false) {
    expect selected_row(screen.press("f{up}{right}{right}")) == "Gearboxes 3 3 of 4"
    _ = screen.press(escape)
  } else {
    _ = screen.ask_for(["Gearboxes 2"])
    _ = screen.ask_for(["Gearboxes 1"])
  }

  expect screen.press("").text() == before and not before.contains("Gearboxes")
  expect screen.print().join("\n") == sheet_for_15
}

test "it names Gearboxes if there are only parts enough for fewer" {
  var screen = Screen.new(bin_for("12→60 20DP", copies: 3))
  _ = screen.press("5\r")
  frame = screen.ask_for(["Motor hole a", "Gearboxes 4"])
  expect message_on(frame)
    == "Nothing fits. Something would without this need:"
      + " - Gearboxes (there aren't enough parts for that many)"

  // The parts are still on hand, and their holes are still offered.
  expect frame.text().contains("2 kinds of part on hand")
  expect selected_row(screen.press("f")) == "Motor hole a 2 of 3"
  expect selected_row(screen.press("{up}{left}\r")) == "5:1 exact opposite 12→60 20DP a"
}

test "whatever is pressed or clicked, the sheet fits the needs on the screen" (seed: u64) {
  var rng = random.new(seed), screen = example_screen()
  for _ in 0..60 {
    events = screen.session.active_events()
    event = events[rng.below(events.size)]
    if event is :key(:char('p' | 'q'), _) { continue }
    screen.session.send_event(event)
    frame = screen.press("")
    if screen.app.form is none and screen.app.prompt is none { check_sheet_fits(screen.app, frame) }
  }
}

fn check_sheet_fits(take app: App, frame: Frame) {
  shown = frame.text()
  app.choose()
  printed = app.chosen_sheet
  expect printed.is_empty() == shown.contains("Nothing fits")
  if printed.is_empty() { return }

  stages = stages_on(printed)
  (motor, output) = (stages[0].driver.hole, stages[stages.size - 1].driven.hole)
  expect not shown.contains("Motor hole:") or shown.contains("Motor hole: {motor}")
  expect not shown.contains("Output hole:") or shown.contains("Output hole: {output}")
  expect not shown.contains("Turns:") or shown.contains("Turns: {printed[1].words().list()[5]}")
  expect not (shown.contains("Tight parts:") and printed.any(line => line.starts_with("Tight")))
  for fewer in 1..stages.size { expect not shown.contains("Most stages: {fewer}") }
  check_parts_list(app, shown)
}

// A slow model, which works the parts list out from the words on the screen and the sheet.
fn check_parts_list(app: App, shown: Str) {
  printed = app.chosen_sheet
  below = printed[(printed.find("") else printed.size)..]
  after_title = shown.cut_text("Gearboxes: ").1 else {
    expect below.is_empty()
    return
  }

  gearboxes = after_title[..1].to_int() else panic("that isn't a number")
  var wanted = Map<(Text, Text, Text, Text), Int>()
  for stage in stages_on(printed) {
    for part in [stage.driver, stage.driven] {
      wanted.get_or_insert((stage.kind, part.teeth, stage.size, part.hole), 0) += gearboxes
    }
  }

  var expected: List<Text> = ["", "Parts for {gearboxes} gearboxes"]
  for (kind, teeth, size, hole), count in wanted {
    expected.push("{count} x {teeth}T {size} {kind} ({hole})")
    part = inventory_of(["{kind},{teeth},{size},{hole},1"]).counts.keys()[0]
    expect count <= app.catalog.inventory.owned(part)
  }

  expect below == expected
}

test "after any moves, the parts list is for the gearboxes shown, and we own it all" (seed: u64) {
  workshop = Workshop.drawn(seed)
  var rng = random.new(~seed), screen = Screen.new(inventory_with(workshop.pile + workshop.pile))
  moves: List<Text> = [
    down,
    "\r",
    left,
    "t7\r",
    "f{up}{left}\r",
    "f{up}{right}\r",
    "f{up}{right}{escape}",
  ]
  _ = screen.press("{workshop.target}\r")
  for _ in 0..8 {
    frame = screen.press(moves[rng.below(moves.size)])
    check_sheet_fits(screen.app, frame)
  }
}
