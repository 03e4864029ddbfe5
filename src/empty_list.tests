// What the screen says when a list has no rows.
import ./fixtures { bin_for, inventory_of }
import ./screens {
  Screen, arm_screen, down, example_screen, frame_after, left, message_on, needs_on, right,
  selected_row, up,
}

test "it says why if nothing can be built" {
  var screen = Screen.new(inventory_of(["gear,12,20DP,hex,1", "gear,60,32DP,hex,1"]))
  expect screen.press("60\r").text().contains("needs two parts with the same tooth size")
}

test "when nothing fits, it names each need that's enough to give up" {
  var screen = arm_screen(["Turns same", "Tight parts none", "Most stages 2"])
  frame = screen.press("")
  expect message_on(frame)
    == "Nothing fits. Something would without any one of these needs:"
      + " - Motor hole - Output hole - Turns - Most stages"
  expect needs_on(frame) == [
    "Motor hole: 8 mm keyed   Output hole: 1 1/8 round   Turns: same",
    "Tight parts: none   Most stages: 2",
  ]

  expect frame.text().lines()[23].trim() == "f needs  t target  q quit"
  expect screen.press("p\r{right}").text() == frame.text()
  expect screen.app.chosen_sheet.is_empty() and not screen.session.has_quit()
  expect selected_row(screen.press("f")) == "Motor hole 8 mm keyed 6 of 6"

  // Turns goes back to either, and the arrows work the list again.
  _ = screen.press("{down}{down}{left}\r")
  expect selected_row(screen.press(down)) == screen.rows()[1]
}

test "it says so if one need alone is in the way" {
  var screen = Screen.new(inventory_of(["gear,12,20DP,a,1", "gear,60,20DP,b,1"]))
  _ = screen.press("5\r")
  expect message_on(screen.ask_for(["Motor hole a", "Turns same"]))
    == "Nothing fits. Something would without this need: - Turns"
}

test "it says so if more than one need has to go" {
  var screen = example_screen()
  frame = screen.ask_for(["Motor hole 6 mm d", "Output hole 6 mm d", "Turns same", "Most stages 1"])
  expect message_on(frame) == "Nothing fits, and more than one need has to go."
}

test "the needs aren't blamed if the inventory can't make a stage" {
  var screen = Screen.new(inventory_of(["gear,12,20DP,hex,{each(0, 1)}"]))
  before = message_on(screen.press("60\r"))
  after = screen.press("f{right}{up}{right}{up}{right}\r")
  expect after.text().contains("Most stages: 2   Gearboxes: 2")
  expect message_on(after) == before and before.starts_with("A stage needs two parts")
}

test "one of each part doesn't make four gearboxes" {
  expect frame_after("60\rf{up}{left}\r").text().contains("Nothing fits")
}

test "it names Gearboxes if there are only parts enough for fewer" {
  var screen = Screen.new(bin_for("12→60 20DP", copies: 3))
  _ = screen.press("5\r")
  frame = screen.ask_for(["Motor hole a", "Gearboxes 4"])
  expect message_on(frame)
    == "Nothing fits. Something would without this need:"
      + " - Gearboxes (there aren't enough parts for that many)"

  // The parts are still on hand, and their holes are still offered.
  expect frame.text().contains("2 kinds of part on hand")
  expect selected_row(screen.press("f")) == "Motor hole a 2 of 3"
  expect selected_row(screen.press("{up}{left}\r")) == "5:1 exact opposite 12→60 20DP a"
}
