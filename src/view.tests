import random
import extra/tui { Frame }
import ./fixtures {
  Workshop, bin_for, example_inventory, example_sheet, inventory_of, inventory_with, metric_lines,
  small_inventory,
}
import ./needs { Needs }
import ./parts { Hole, Part }
import ./screens {
  Screen, StageLine, down, end, escape, example_screen, four_warnings_screen, left, page_down,
  page_up, right, selected_row, sheet_on, shown_row_count, stages_on, title_on, up,
}

fn frame_after(keys: Str) -> Frame {
  var screen = Screen.new(small_inventory())
  screen.press(keys)
}

test "it asks for a target, and then lists the closest arrangement first" {
  expect frame_after("").text().contains("How many times slower")

  frame = frame_after("60\r")
  expect frame.text().contains("Target 60:1") and frame.text().contains("14 first stages")
  expect selected_row(frame) == "60:1 exact same 12→60 20DP 18→72 20DP 16→48 #25 8 mm"
}

test "the arrows move down the ranking" {
  expect selected_row(frame_after("60\r{down}{down}"))
    == "12:1 -80% opposite 16→48 #25 18→72 20DP ! hex"
}

test "End selects the last row, and Page Up goes back a page" {
  var screen = example_screen()
  expect selected_row(screen.press(end)) == "1:5 -99.667% opposite 100→20 M0.8 3/8 hex"
  expect selected_row(screen.press(page_up))
    .starts_with("3.472:1 -94.213% opposite 72→14 20DP 12→50 20DP 14→60 20DP")
}

test "a target below 1 ranks the rows that speed things up first" {
  var screen = Screen.new(inventory_of(metric_lines))
  expect title_on(screen.press("0.2\r")).contains("Target 1:5 ")
  expect screen.rows().map(row => row.words().list()[..2].join(" "))
    == ["1:5 exact", "1:3 +66.667%", "3:1 +1400%", "5:1 +2400%"]
}

test "two spellings of a hole only share a shaft if they differ in capitals and inch marks" {
  (hole, top) = each(
    (`1/2" HEX`, "15:1 exact"),
    ("1/2 in hex", "5:1 -66.667%"),
    ("½ hex", "5:1 -66.667%"),
    ("ditto", "5:1 -66.667%"),
  )
  chain = "sprocket,16,#25,{hole},1"
  bin = inventory_of([
    "gear,12,20DP,8mm,1",
    "gear,60,20DP,1/2 hex,1",
    chain,
    "sprocket,48,#25,round,1",
  ])
  var screen = Screen.new(bin)
  expect selected_row(screen.press("15\r")).starts_with(top)
}

test "a target that's refused stays to be corrected" {
  expect frame_after("6o\r").text().contains("Type a ratio such as")
  expect frame_after("6o\r\x7f0\r").text().contains("Target 60:1")
}

test "t asks for another target, and Escape keeps the old one" {
  expect selected_row(frame_after("60\r{down}t3\r")) == "3:1 exact same 16→48 #25 hex"
  expect frame_after("60\r{down}t3{escape}").text() == frame_after("60\r{down}").text()
}

test "it says why if nothing can be built" {
  var screen = Screen.new(inventory_of(["gear,12,20DP,hex,1", "gear,60,32DP,hex,1"]))
  expect screen.press("60\r").text().contains("needs two parts with the same tooth size")
}

test "q quits, and so does Escape before there's a target" {
  var screen = Screen.new(small_inventory())
  _ = screen.press(each("60\rq", escape))
  expect screen.session.has_quit() and screen.app.chosen_sheet.is_empty()
}

test "a screen of any size can be drawn" (columns: u8, rows: u8) {
  var screen = Screen.new(small_inventory(), (Int(columns), Int(rows)))
  for keys in ["", "60\r", "\r", "t"] { _ = screen.press(keys) }
}

test "a hole's long name doesn't crowd out the ratio or the stages" {
  hole = "1/2 in thunderhex with set screw"
  var screen = Screen.new(inventory_of(["gear,14,20DP,{hole},3", "gear,100,20DP,{hole},3"]))
  row = selected_row(screen.press("360\r"))
  expect row.starts_with("364.431:1 +1.231% opposite") and row.count("14→100 20DP") == 3
}

test "on 80 columns, a row is whole apart from its hole's name" (seed: u64, extra_letters: u8) {
  workshop = Workshop.drawn(seed)
  suffix = "x".repeat(extra_letters)
  pile = workshop.pile.map(part => Part { ..part, hole: Hole("{part.hole}{suffix}") })
  var screen = Screen.new(inventory_with(pile))
  row = selected_row(screen.press("{workshop.target}\r"))

  way = screen.app.picker?.selection() else return
  expect row.starts_with(way.ratio().rounded_text()) and row.contains(way.direction().name)
  expect row.contains(way.ratio().percent_off(workshop.target) else "exact")
  expect row.contains(way.stages.map(stage => stage_name(stage)).join(" "))
}

test "long holes' names are shortened on the screen's sheet, and whole on the printed one" {
  (motor, output) = ("8 mm keyed motor shaft", "1/2 rounded hex thunderhex")
  var screen = Screen.new(inventory_of(["gear,12,20DP,{motor},1", "gear,60,20DP,{output},1"]))
  shown = screen.press("5\r").text()
  expect shown.contains("20DP gears: 12T (8 mm keyed mo…) drives 60T (1/2 rounded h…), 5:1")

  expect screen.print()[2] == "Stage 1    20DP gears: 12T ({motor}) drives 60T ({output}), 5:1"
}

test "a stage's line loses only the ends of holes' names, and only if it doesn't fit" (seed: u64) {
  var rng = random.new(~seed), suffixes = Map<Hole, Text>()
  var workshop = Workshop.drawn(seed)
  longest = each(12, 60)
  for edit part in workshop.pile {
    suffix = ["x", "ø", "軸", "x\u{301}", "🔩"][rng.below(5)].repeat(rng.below(longest))
    part.hole = Hole("{part.hole}{suffixes.get_or_insert(part.hole, suffix)}")
  }

  columns = each(80, 66 + rng.below(60))
  var screen = Screen.new(inventory_with(workshop.pile), (columns, 24))
  shown = sheet_on(screen.press("{workshop.target}\r"))
  for at, line in screen.print() {
    whole = StageLine.read(line) else continue

    // The border and its margins take four columns, and half of a wide letter can't be shown.
    expect (shown[at] == line) == (tui.display_width(line) <= columns - 4)
    expect shown[at] == line or tui.display_width(shown[at]) >= columns - 5

    short = StageLine.read(shown[at]) else panic("the lines don't match up")
    expect short.wording == whole.wording
    expect is_short_for(short.driver.hole, whole.driver.hole)
    expect is_short_for(short.driven.hole, whole.driven.hole)
  }
}

fn is_short_for(shown: Str, name: Str) -> Bool {
  shown == name or (shown.strip_suffix("…") is some(start) and name.starts_with(start))
}

test "a target from a calculator is rounded on the screen, and printed exactly" {
  var screen = Screen.new(example_inventory())
  expect not screen.press("200:3\r").text().contains("about")

  frame = screen.press("t66.6666666667\r")
  expect title_on(frame) == "Gearbox From the Bin Target about 66.667:1 18 kinds of part on hand"

  start = "Ratio      200:3 (66.667:1), <0.001% from the target of"
  expect sheet_on(frame)[0] == "{start} about 66.667:1"
  expect screen.print()[0] == "{start} 666666666667:10000000000"
}

test "the arrangement's ratio is only rounded too, if its line still doesn't fit" {
  bin = inventory_with(
    [101, 9949, 9967, 9973].flat_map(teeth => List.filled(3, fixtures.gear(teeth)))
  )
  var screen = Screen.new(bin)
  expect sheet_on(screen.press("999999999989:999999999\r"))[0]
    == "Ratio      99.22:1, -90.078% from the target of about 1000:1"
}

fn drawn_term(edit rng: random.Rng) -> ratio.Term { 1 + rng.below(Int(10).pow(1 + rng.below(12))) }

// It's the first of these that fits, and it's only cut if none does.
fn check_first_to_fit(shown: Str, wordings: [Text], columns: Int) {
  if wordings.first_where(wording => wording.size <= columns) is some(wording) {
    expect shown == wording
  } else {
    expect shown.contains("…")
  }
}

test "the title and the Ratio line are as exact as they have room for" (seed: u64) {
  var rng = random.new(seed), pile = List<Part>()
  for _ in 0..6 {
    pile.push(fixtures.gear(3 + rng.below([100, 9998][rng.below(2)])))
  }

  target = Ratio { motor: drawn_term(edit rng), output: drawn_term(edit rng) }
  columns = each(80, 60 + rng.below(40))
  var screen = Screen.new(inventory_with(pile), (columns, 24))
  frame = screen.press("{target}\r" + ["", "f{right}\r"][rng.below(2)])
  printed = screen.print()

  // A target such as 60:1 would only grow.
  about = "about {target.rounded_text()}"
  brief: Text = if about.size < "{target}".size { about } else { "{target}" }

  // The title's margins and gaps take nine columns more than its single spaces do here.
  targets: List<Text> = ["{target}", brief]
  kinds = "{Set.of(pile).size} kinds of part on hand"
  titles = targets.map(shown => "Gearbox From the Bin Target {shown} {kinds}")
  check_first_to_fit(title_on(frame), titles, columns - 9)

  (value, some(miss)) = printed[0].cut(',') else panic("that isn't a Ratio line")
  rounded = screen.app.picker?.selection()?.ratio().rounded_text() else panic("there's no row")
  brief_miss = miss.replace("of {target}", "of {brief}")
  lines: List<Text> = [
    "{value},{miss}",
    "{value},{brief_miss}",
    "Ratio      {rounded},{brief_miss}",
  ]
  check_first_to_fit(sheet_on(frame)[0], lines, columns - 2)
}

test "the sheet follows the selection, unless the screen is too short for it" {
  expect frame_after("60\r").text().contains("60:1, exactly the target")
  expect frame_after("60\r").text().contains("with a loop of 58 links")
  expect frame_after("60\r{down}{down}").text().contains("12:1, -80% from the target of 60:1")

  var screen = Screen.new(small_inventory(), (80, 12))
  text = screen.press("60\r").text()
  expect text.contains("12→60 20DP") and not text.contains("Build sheet")
}

test "on 80 by 17, the list takes the sheet's rows, and p still prints it" {
  var screen = example_screen((80, 17))
  frame = screen.press("")
  expect shown_row_count(frame) == 12
  expect not frame.text().contains("Build sheet") and not frame.text().contains("Direction")
  expect screen.print().join("\n") == example_sheet
}

test "Enter or Right opens a stage, and Escape or Left goes back" {
  (open, back) = each(("\r", escape), (right, left))
  expect frame_after("60\r{down}{open}").text().contains("Ways to finish 12→72 20DP")
  expect frame_after("60\r{open}{open}")
    .text()
    .contains("Every way to finish 12→60 20DP, 18→72 20DP")
  expect frame_after("60\r{down}{open}{down}{back}").text() == frame_after("60\r{down}").text()
}

test "a new target starts again from the first stage" {
  expect frame_after("60\r\rt20\r").text().contains("14 first stages")
}

test "whatever is pressed or clicked, the selection finishes the open stages" (choices: List<u8>) {
  set_time_limit(120s)
  var screen = Screen.new(small_inventory())
  _ = screen.press("60\r")
  for choice in choices {
    events = screen.session.active_events()
    screen.session.send_event(events[choice % events.size])
    _ = screen.press("")
    picker = screen.app.picker else panic("the picker was lost")

    // The form can ask for what nothing fits, and only then is there no selection.
    catalog = search.Catalog.new(small_inventory()).with_needs(picker.needs())
    fitting = catalog.ways_to_finish(catalog.bare_motor, picker.target)
    expect (picker.selection() is none) == (picker.needs() != Needs {} and fitting.is_empty())

    selection = picker.selection() else continue
    opened = picker.level.opened.stages
    expect selection.stages.first_items(opened.size) == opened
  }
}

test "one of each part doesn't make four gearboxes" {
  expect frame_after("60\rf{up}{left}\r").text().contains("Nothing fits")
}

test "p chooses the sheet that's on the screen, however many stages are open" {
  var screen = Screen.new(small_inventory())
  shown = screen.press("60\r" + "{down}\r".repeat(each(0..3)) + down).text()
  _ = screen.press("p")
  expect screen.session.has_quit() and screen.app.chosen_sheet.size >= 4
  expect screen.app.chosen_sheet.all(line => shown.contains(line))
}

test "metric gears and chain are printed in both units" {
  var screen = Screen.new(inventory_of(metric_lines))
  _ = screen.press("15\r")
  expect screen.print().join("\n") == """
    Ratio      15:1, exactly the target
    Direction  the output turns the opposite way to the motor
    Stage 1    M0.8 gears: 20T (6 mm d) drives 100T (8 mm), 5:1
               shafts 1.890 in (48.00 mm) apart
    Stage 2    8mm chain: 10T (8 mm) drives 30T (10 mm), 3:1
               shafts 2.642 in (67.11 mm) apart, with a loop of 38 links
    """
}

table Move  | keys: Str {
  next_row  | down
  next_page | page_down
  last_row  | end
  open      | "\r"
  back      | left
}

test "p prints the row that's highlighted, after any moves" (seed: u64, moves: [Move; 5]) {
  workshop = Workshop.drawn(seed)
  var screen = Screen.new(inventory_with(workshop.pile), (110, 8))
  keys = moves.map(move => move.keys).join("")
  row = selected_row(screen.press("{workshop.target}\r{keys}"))

  printed = screen.print()
  expect row.has('!') == printed.any(line => line.starts_with("Tight"))

  cells = row.words().filter(word => word != "!")  // The motor's hole is two words.
  names = stages_on(printed).map(stage => "{stage.driver.teeth}→{stage.driven.teeth} {stage.size}")
  expect cells[3..cells.size - 2].join(" ") == names.join(" ")
  expect printed[0].cut(',').0.words().any(word => word.trim_chars(ascii_set("()")) == cells[0])
  expect printed[1].contains("turns the {cells[2]} way")
}

test "all four warnings show on 80 by 24, along with the selected row, and are printed" {
  var screen = four_warnings_screen(24, [])
  shown = sheet_on(screen.press(""))

  printed = screen.print()
  expect shown == printed.map(line => Text(line.trim()))
  expect printed[8..].join("\n") == """
    Tight      stage 1's 12T is 0.115 in from the center of stage 2's far shaft
    Tight      stage 2's 11T is 0.094 in from the center of stage 1's far shaft
    Tight      stage 2's 14T is 0.146 in from the center of stage 3's far shaft
    Tight      stage 3's 13T is 0.104 in from the center of stage 2's far shaft
    """
}

test "the longest warning is whole on 80 columns" {
  var screen = Screen.new(bin_for("1000→10000 20DP, 10→10000 20DP"))
  expect sheet_on(screen.press("10000\r")).last()
    == "Tight      stage 1's 10000T is 0.200 in from the center of stage 2's far shaft"
}

test "on a shorter screen, a sheet that's cut off has an ellipsis in its border" {
  rows = each(18..=22)
  var screen = four_warnings_screen(rows, [])
  frame = screen.press("")
  expect sheet_on(frame).size == rows - 10 and frame.text().contains("…─╯") == (rows < 22)
}

test "a row has ! if its sheet has a warning" {
  (row, target, warnings) = each(
    ("12→64 20DP, 18→60 20DP", "160:9", 0),
    ("12→65 20DP, 18→60 20DP", "325:18", 1),
    ("12→76 20DP, 18→60 20DP", "190:9", 1),
    ("12→36 20DP, 22→48 #25", "72:11", 1),
    ("16→48 #25, 18→36 20DP", "6", 1),
  )
  var screen = Screen.new(bin_for(row))
  frame = screen.press("{target}\r" + "\r".repeat(each(0..3)))
  expect selected_row(frame).contains(row.replace(",", ""))
  expect selected_row(frame).count("!") == warnings
  expect sheet_on(frame).count(line => line.starts_with("Tight")) == warnings
}

test "the row that stops before a tight pair of stages has no !" {
  var screen = Screen.new(bin_for("16→48 #25, 18→36 20DP"))
  expect selected_row(screen.press("6\r\r")) == "6:1 exact opposite 16→48 #25 18→36 20DP ! a"
  expect selected_row(screen.press(down)) == "3:1 -50% same 16→48 #25 a"
}

test "a row that only just fits 80 columns has its ! too" {
  var screen = Screen.new(inventory_of(["gear,10,125.125DP,hex,3", "gear,97,125.125DP,hex,3"]))
  expect selected_row(screen.press("800\r"))
    .starts_with("912.673:1 +14.084% opposite {"10→97 125.125DP ".repeat(3)}!")
}

test "a row keeps its ! even if it's too wide for the screen" {
  bin = inventory_of(["gear,3,25.4DP,hex,3", "gear,10000,25.4DP,hex,3"])
  var screen = Screen.new(bin, (each(20..=100), 24))
  expect selected_row(screen.press("1000000000000\r")).has('!')
}
