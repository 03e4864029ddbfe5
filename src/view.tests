import ./fixtures { Workshop, bin_for, inventory_of, inventory_with, metric_lines, small_inventory }
import ./needs { Needs }
import ./parts { Hole, Part }
import ./screens {
  Screen, down, end, escape, example_screen, frame_after, left, page_up, right, selected_row,
  sheet_on, title_on,
}

test "it asks for a target, and then lists the closest arrangement first" {
  expect frame_after("").text().contains("How many times slower")

  frame = frame_after("60\r")
  expect frame.text().contains("Target 60:1") and frame.text().contains("14 first stages")
  expect selected_row(frame) == "60:1 exact same 12→60 20DP 18→72 20DP 16→48 #25 8 mm"
}

test "the arrows move down the ranking" {
  expect selected_row(frame_after("60\r{down}{down}"))
    == "12:1 -80% opposite 16→48 #25 18→72 20DP ! hex"
}

test "End selects the last row, and Page Up goes back a page" {
  var screen = example_screen()
  expect selected_row(screen.press(end)) == "1:5 -99.667% opposite 100→20 M0.8 3/8 hex"
  expect selected_row(screen.press(page_up))
    .starts_with("3.472:1 -94.213% opposite 72→14 20DP 12→50 20DP 14→60 20DP")
}

test "a target below 1 ranks the rows that speed things up first" {
  var screen = Screen.new(inventory_of(metric_lines))
  expect title_on(screen.press("0.2\r")).contains("Target 1:5 ")
  expect screen.rows().map(row => row.words().list()[..2].join(" "))
    == ["1:5 exact", "1:3 +66.667%", "3:1 +1400%", "5:1 +2400%"]
}

test "two spellings of a hole only share a shaft if they differ in capitals and inch marks" {
  (hole, top) = each(
    (`1/2" HEX`, "15:1 exact"),
    ("1/2 in hex", "5:1 -66.667%"),
    ("½ hex", "5:1 -66.667%"),
    ("ditto", "5:1 -66.667%"),
  )
  chain = "sprocket,16,#25,{hole},1"
  bin = inventory_of([
    "gear,12,20DP,8mm,1",
    "gear,60,20DP,1/2 hex,1",
    chain,
    "sprocket,48,#25,round,1",
  ])
  var screen = Screen.new(bin)
  expect selected_row(screen.press("15\r")).starts_with(top)
}

test "a target that's refused stays to be corrected" {
  expect frame_after("6o\r").text().contains("Type a ratio such as")
  expect frame_after("6o\r\x7f0\r").text().contains("Target 60:1")
}

test "t asks for another target, and Escape keeps the old one" {
  expect selected_row(frame_after("60\r{down}t3\r")) == "3:1 exact same 16→48 #25 hex"
  expect frame_after("60\r{down}t3{escape}").text() == frame_after("60\r{down}").text()
}

test "q quits, and so does Escape before there's a target" {
  var screen = Screen.new(small_inventory())
  _ = screen.press(each("60\rq", escape))
  expect screen.session.has_quit() and screen.app.chosen_sheet.is_empty()
}

test "a screen of any size can be drawn" (columns: u8, rows: u8) {
  var screen = Screen.new(small_inventory(), (Int(columns), Int(rows)))
  for keys in ["", "60\r", "\r", "t"] { _ = screen.press(keys) }
}

test "a hole's long name doesn't crowd out the ratio or the stages" {
  hole = "1/2 in thunderhex with set screw"
  var screen = Screen.new(inventory_of(["gear,14,20DP,{hole},3", "gear,100,20DP,{hole},3"]))
  row = selected_row(screen.press("360\r"))
  expect row.starts_with("364.431:1 +1.231% opposite") and row.count("14→100 20DP") == 3
}

test "on 80 columns, a row is whole apart from its hole's name" (seed: u64, extra_letters: u8) {
  workshop = Workshop.drawn(seed)
  suffix = "x".repeat(extra_letters)
  pile = workshop.pile.map(part => Part { ..part, hole: Hole("{part.hole}{suffix}") })
  var screen = Screen.new(inventory_with(pile))
  row = selected_row(screen.press("{workshop.target}\r"))

  way = screen.app.picker?.selection() else return
  expect row.starts_with(way.ratio().rounded_text()) and row.contains(way.direction().name)
  expect row.contains(way.ratio().percent_off(workshop.target) else "exact")
  expect row.contains(way.stages.map(stage => stage_name(stage)).join(" "))
}

test "Enter or Right opens a stage, and Escape or Left goes back" {
  (open, back) = each(("\r", escape), (right, left))
  expect frame_after("60\r{down}{open}").text().contains("Ways to finish 12→72 20DP")
  expect frame_after("60\r{open}{open}")
    .text()
    .contains("Every way to finish 12→60 20DP, 18→72 20DP")
  expect frame_after("60\r{down}{open}{down}{back}").text() == frame_after("60\r{down}").text()
}

test "a new target starts again from the first stage" {
  expect frame_after("60\r\rt20\r").text().contains("14 first stages")
}

test "whatever is pressed or clicked, the selection finishes the open stages" (choices: List<u8>) {
  set_time_limit(120s)
  var screen = Screen.new(small_inventory())
  _ = screen.press("60\r")
  for choice in choices {
    events = screen.session.active_events()
    screen.session.send_event(events[choice % events.size])
    _ = screen.press("")
    picker = screen.app.picker else panic("the picker was lost")

    // The form can ask for what nothing fits, and only then is there no selection.
    catalog = search.Catalog.new(small_inventory()).with_needs(picker.needs())
    fitting = catalog.ways_to_finish(catalog.bare_motor, picker.target)
    expect (picker.selection() is none) == (picker.needs() != Needs {} and fitting.is_empty())

    selection = picker.selection() else continue
    opened = picker.level.opened.stages
    expect selection.stages.first_items(opened.size) == opened
  }
}

test "a row has ! if its sheet has a warning" {
  (row, target, warnings) = each(
    ("12→64 20DP, 18→60 20DP", "160:9", 0),
    ("12→65 20DP, 18→60 20DP", "325:18", 1),
    ("12→76 20DP, 18→60 20DP", "190:9", 1),
    ("12→36 20DP, 22→48 #25", "72:11", 1),
    ("16→48 #25, 18→36 20DP", "6", 1),
  )
  var screen = Screen.new(bin_for(row))
  frame = screen.press("{target}\r" + "\r".repeat(each(0..3)))
  expect selected_row(frame).contains(row.replace(",", ""))
  expect selected_row(frame).count("!") == warnings
  expect sheet_on(frame).count(line => line.starts_with("Tight")) == warnings
}

test "the row that stops before a tight pair of stages has no !" {
  var screen = Screen.new(bin_for("16→48 #25, 18→36 20DP"))
  expect selected_row(screen.press("6\r\r")) == "6:1 exact opposite 16→48 #25 18→36 20DP ! a"
  expect selected_row(screen.press(down)) == "3:1 -50% same 16→48 #25 a"
}

test "a row that only just fits 80 columns has its ! too" {
  var screen = Screen.new(inventory_of(["gear,10,125.125DP,hex,3", "gear,97,125.125DP,hex,3"]))
  expect selected_row(screen.press("800\r"))
    .starts_with("912.673:1 +14.084% opposite {"10→97 125.125DP ".repeat(3)}!")
}

test "a row keeps its ! even if it's too wide for the screen" {
  bin = inventory_of(["gear,3,25.4DP,hex,3", "gear,10000,25.4DP,hex,3"])
  var screen = Screen.new(bin, (each(20..=100), 24))
  expect selected_row(screen.press("1000000000000\r")).has('!')
}
