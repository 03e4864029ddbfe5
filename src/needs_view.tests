import ./fixtures { example_inventory, inventory_of, metric_lines }
import ./screens {
  Screen, arm_screen, down, escape, example_screen, left, message_on, right, selected_row, up,
}

test "f opens the form once there's a target, with its keys and each need's first choice" {
  var screen = Screen.new(example_inventory())
  expect not screen.press("f").text().contains("Most stages")
  expect screen.press("\x7f60\r\r").text().contains("f needs")

  expect screen.press("f").text().contains("↑↓ pick a need   ←→ change it   Enter apply")
  for row in [
    "Output hole any 1 of 6",
    "Turns either 1 of 3",
    "Tight parts allowed 1 of 2",
    "Most stages 3 1 of 3",
    "Gearboxes 1 1 of 4",
    "Motor hole any 1 of 6",
  ] {
    expect selected_row(screen.press(down)) == row
  }

  expect selected_row(screen.press(up + left)) == "Gearboxes 4 4 of 4"
  for count in 1..=4 {
    expect selected_row(screen.press(right)) == "Gearboxes {count} {count} of 4"
  }

  expect selected_row(screen.press(up + left)) == "Most stages 1 3 of 3"
}

test "each hole is offered once, in order of name" {
  (keys, title) = each(("", "Motor hole"), (down, "Output hole"))
  var screen = example_screen()
  _ = screen.press("f{keys}{left}")
  for at, name in ["any", "1 1/8 round", "1/2 hex", "3/8 hex", "6 mm d", "8 mm keyed"] {
    expect selected_row(screen.press(right)) == "{title} {name} {at + 1} of 6"
  }
}

test "a hole named any isn't the first choice, and one that we have none of isn't offered" {
  bin = inventory_of(["gear,12,20DP,Any,1", "gear,60,20DP,hex,1", "gear,30,20DP,a,0"])
  var screen = Screen.new(bin)
  expect selected_row(screen.press("5\rf{right}")) == `Motor hole "any" 2 of 3`
  expect screen.press("\r").text().contains(`Motor hole: "any"`)
  expect screen.rows() == ["5:1 exact opposite 12→60 20DP any"]
}

test "the hole of a part that meshes with nothing is offered too, and then blamed" {
  var screen = Screen.new(inventory_of(metric_lines + ["gear,12,32DP,1/4 d,1"]))
  _ = screen.press("15\rf{left}")
  for at, name in ["any", "1/4 d", "10 mm", "6 mm d", "8 mm"] {
    expect selected_row(screen.press(right)) == "Motor hole {name} {at + 1} of 5"
  }

  _ = screen.press(escape)
  expect message_on(screen.ask_for(["Motor hole 1/4 d"]))
    == "Nothing fits. Something would without this need: - Motor hole"
}

test "a motor hole narrows the list, and putting it back widens it again" {
  var screen = example_screen()
  before = screen.rows()
  _ = screen.ask_for(["Motor hole 8 mm keyed"])
  rows = screen.rows()
  expect rows.size == 17 and rows.count(row => row.contains("exact")) == 4

  _ = screen.ask_for(["Motor hole any"])
  expect before.size == 89 and screen.rows() == before
}

test "a row shows the best finish that fits" {
  var screen = arm_screen([])
  rows = screen.rows()
  expect rows.size == 17
  expect rows.any(row => row.starts_with("58.333:1 -2.778% same 12→50 20DP 20→80 32DP 12→42 #35 !"))

  _ = screen.ask_for(["Tight parts none"])
  roomy = screen.rows()
  expect roomy.size == 15 and not roomy.any(row => row.has('!'))
  expect roomy[0].starts_with("60:1 exact same 14→60 20DP 18→72 20DP 12→42 #35")
  expect roomy[1].starts_with("62.5:1 +4.167% same 12→50 20DP 14→60 20DP 12→42 #35")
  expect roomy[2].starts_with("63:1 +5% opposite 12→72 20DP 16→48 #25 12→42 #35")
}

// Opens 12→60 for the arm, with no tight parts.
fn opened_screen() -> Screen {
  var screen = arm_screen(["Tight parts none"])
  at = screen.rows().find_where(row => row.contains("12→60")) else panic("it isn't listed")
  _ = screen.press(down.repeat(at) + "\r")
  screen
}

test "an opened list doesn't stop at stages that don't fit by themselves" {
  var screen = opened_screen()
  selected = selected_row(screen.press(""))
  rows = screen.rows()
  expect rows.size == 8 and rows.all(row => row.contains("12→42 #35")) and selected == rows[0]
  expect rows[0].starts_with("52.5:1 -12.5% opposite 12→60 20DP 16→48 #25 12→42 #35")
  expect rows[1].starts_with("52.5:1 -12.5% same 12→60 20DP 24→72 20DP 12→42 #35")
  expect selected_row(screen.press(down + escape)) == selected
}

test "nothing changes until Enter, and Escape discards the changes" {
  var screen = opened_screen()
  before = screen.press(down.repeat(each(0, 7)))
  picker = screen.app.picker
  expect selected_row(screen.press("f{down}{down}{right}ptq")) == "Turns same 2 of 3"
  expect screen.app.picker == picker and not screen.session.has_quit()

  after = screen.press(escape)
  expect after.text() == before.text() and selected_row(after) == selected_row(before)
  expect selected_row(screen.press("f{down}{down}")) == "Turns either 1 of 3"
}

test "Enter starts again from the top of the first stages, even if nothing was changed" {
  var screen = opened_screen(), fresh = arm_screen(["Tight parts none"])
  expect screen.press("{down}f\r").text() == fresh.press("").text()
  expect screen.app.picker == fresh.app.picker
}

test "the needs stay when the target changes" {
  var screen = arm_screen(["Most stages 2"])
  rows = screen.rows()
  expect rows.size == 10 and rows[0] == "21:1 -65% opposite 12→72 20DP 12→42 #35 8 mm keyed"

  top = "21:1 +5% opposite 12→72 20DP 12→42 #35 8 mm keyed"
  expect selected_row(screen.press("t20\r")) == top
  for keys in ["", "\r"] {
    expect screen.press(keys).text().lines()[1].trim()
      == "Motor hole: 8 mm keyed   Output hole: 1 1/8 round   Most stages: 2"
  }

  expect screen.rows() == [top]
}

test "the form and the needs can be drawn on a screen of any size" (columns: u8, rows: u8) {
  var screen = Screen.new(example_inventory(), (Int(columns), Int(rows)))
  for keys in ["60\rf", "{left}\r", "f" + "{down}{right}".repeat(5), "\r"] {
    _ = screen.press(keys)
  }
}
