import random
import extra/tui { Frame }
import ./app { App }
import ./fixtures {
  Workshop, bin_for, example_inventory, example_sheet, inventory_of, inventory_with, parts_for_15,
  sheet_for_15, small_inventory,
}
import ./inventory_file
import ./needs { Need }
import ./parts { Hole, Part }
import ./screens {
  Screen, StageLine, down, drivetrain_screen, example_screen, four_warnings_screen, frame_after,
  left, needs_on, right, selected_row, sheet_on, shown_row_count, title_on,
}

test "the sheet follows the selection, unless the screen is too short for it" {
  expect frame_after("60\r").text().contains("60:1, exactly the target")
  expect frame_after("60\r").text().contains("with a loop of 58 links")
  expect frame_after("60\r{down}{down}").text().contains("12:1, -80% from the target of 60:1")

  var screen = Screen.new(small_inventory(), (80, 12))
  text = screen.press("60\r").text()
  expect text.contains("12→60 20DP") and not text.contains("Build sheet")
}

test "on 80 by 17, the list takes the sheet's rows, and p still prints it" {
  var screen = example_screen((80, 17))
  frame = screen.press("")
  expect shown_row_count(frame) == 12
  expect not frame.text().contains("Build sheet") and not frame.text().contains("Direction")
  expect screen.print().join("\n") == example_sheet
}

test "all four warnings show on 80 by 24, along with the selected row, and are printed" {
  var screen = four_warnings_screen(24, [])
  shown = sheet_on(screen.press(""))

  printed = screen.print()
  expect shown == printed.map(line => Text(line.trim()))
  expect printed[8..].join("\n") == """
    Tight      stage 1's 12T is 0.115 in from the center of stage 2's far shaft
    Tight      stage 2's 11T is 0.094 in from the center of stage 1's far shaft
    Tight      stage 2's 14T is 0.146 in from the center of stage 3's far shaft
    Tight      stage 3's 13T is 0.104 in from the center of stage 2's far shaft
    """
}

test "the longest warning is whole on 80 columns" {
  var screen = Screen.new(bin_for("1000→10000 20DP, 10→10000 20DP"))
  expect sheet_on(screen.press("10000\r")).last()
    == "Tight      stage 1's 10000T is 0.200 in from the center of stage 2's far shaft"
}

test "on a shorter screen, a sheet that's cut off has an ellipsis in its border" {
  rows = each(18..=22)
  var screen = four_warnings_screen(rows, [])
  frame = screen.press("")
  expect sheet_on(frame).size == rows - 10 and frame.text().contains("…─╯") == (rows < 22)
}

test "on 80 by 24, two rows of needs show with five rows and the whole sheet, at every level" {
  (hole, shown) = each(
    ("1/2 hex", "1/2 hex"),
    ("1/2 in thunderhex with set screw", "1/2 in thunderh…"),
    ("x軸軸軸軸軸軸軸軸軸軸", "x軸軸軸軸軸軸軸…"),
  )
  var file: Text = fixtures.heading
  for teeth in 30..33 {
    file.add("gear,{teeth},20DP,{hole},1\nsprocket,{teeth - 18},#25,{hole},1\n")
  }

  var screen = Screen.new(inventory_file.parse(file))
  first = screen.press("1.2\rf{right}{down}{right}{down}{left}{down}{right}{down}{right}\r")
  second = screen.press("\r")
  for frame in [first, second, screen.press("\r")] {
    expect needs_on(frame) == [
      "Motor hole: {shown}   Output hole: {shown}   Turns: opposite",
      "Tight parts: none   Most stages: 2",
    ]
    expect sheet_on(frame).size == 6
  }

  expect shown_row_count(first) == 5 and shown_row_count(second) == 5
}

test "with needs set, four warnings still show on 80 by 24, along with five rows" {
  var screen = four_warnings_screen(24, ["Turns opposite"])
  frame = screen.press("")
  expect frame.text().contains("Turns: opposite") and shown_row_count(frame) == 5

  printed = screen.print()
  expect printed.size == 12 and printed.all(line => frame.text().contains(line))
}

test "with needs set on a shorter screen, a sheet that's cut off ends in an ellipsis" {
  rows = each(19..=22)
  var screen = four_warnings_screen(rows, ["Turns opposite"])
  text = screen.press("").text()
  expect text.count("Tight  ") == rows - 18 and text.contains("…") == (rows < 22)
}

test "if Gearboxes takes a second row, four warnings still show, along with five rows" {
  hole = "1/2 thunderhex"
  gears = [10, 11, 13].map(teeth => "gear,{teeth},48DP,{hole},6\n")
  var screen = Screen.new(inventory_file.parse(fixtures.heading + gears.join("")))
  _ = screen.press("2.197\r")
  frame = screen.ask_for(["Motor hole 1/2", "Output hole 1/2", "Turns opposite", "Gearboxes 2"])
  expect needs_on(frame)
    == ["Motor hole: {hole}   Output hole: {hole}   Turns: opposite", "Gearboxes: 2"]
  expect shown_row_count(frame) == 5 and frame.text().count("Tight  ") == 4

  expect screen.print()[..12].all(line => frame.text().contains(line.cut('(').0))
}

const other_needs: [Str] = [
  "Output hole 1/2 hex",
  "Turns opposite",
  "Tight parts none",
  "Most stages 2",
]

test "on 80 by 24, Gearboxes shows after the other needs, with five rows and the whole sheet" {
  var screen = drivetrain_screen("15", other_needs + ["Gearboxes 2"])
  expect needs_on(screen.press("")) == [
    "Motor hole: 8 mm keyed   Output hole: 1/2 hex   Turns: opposite",
    "Tight parts: none   Most stages: 2   Gearboxes: 2",
  ]

  // This hole has more than five first stages.
  frame = screen.ask_for(["Motor hole 1/2 hex"])
  expect shown_row_count(frame) == 5 and sheet_on(frame).size == 6

  expect sheet_on(screen.ask_for(["Motor hole 8 mm keyed"])).size == 6
  expect screen.print().join("\n") == "{sheet_for_15}\n\n{parts_for_15}"
}

test "on 80 by 18, a need leaves the sheet and three rows" {
  var screen = example_screen((80, 18))
  frame = screen.ask_for(["Motor hole 8 mm keyed"])
  expect frame.text().contains("Motor hole: 8 mm keyed") and shown_row_count(frame) == 3
  expect frame.text().contains("Ratio      60:1, exactly the target")
}

test "on 18 or 19 rows, two rows of needs leave a sheet of two stages and three rows" {
  var screen = example_screen((80, each(18, 19)))
  frame = screen.ask_for(["Motor hole 8 mm keyed"] + other_needs)
  expect needs_on(frame) == [
    "Motor hole: 8 mm keyed   Output hole: 1/2 hex   Turns: opposite",
    "Tight parts: none   Most stages: 2",
  ]

  expect selected_row(frame).starts_with("18:1 -70% opposite 12→72 20DP 16→48 #25")
  expect shown_row_count(frame) == 3 and sheet_on(frame).size == 6
  expect sheet_on(frame) == screen.print().map(line => Text(line.trim()))
}

test "from 80 by 18 up, the selected row's sheet shows whatever the needs are" (seed: u64) {
  workshop = Workshop.drawn(seed)
  var rng = random.new(~seed)
  size = each((80, 18), (80, 19), (80 + rng.below(60), 18 + rng.below(12)))
  var screen = Screen.new(inventory_with(workshop.pile + workshop.pile), size)
  _ = screen.press("{workshop.target}\rf")
  for _ in Need.all {
    _ = screen.press(right.repeat([0, 1, 1, 2][rng.below(4)]) + down)
  }

  for keys in ["\r", "{down}\r", "{down}\r"] {
    frame = screen.press(keys)
    check_sheet_shows(screen.app, frame)
  }
}

fn check_sheet_shows(app: App, frame: Frame) {
  picker = app.picker else panic("there's no target")
  way = picker.selection() else return
  text = frame.text()
  expect Need.all.all(need => text.contains("{need.title}: ") == picker.needs().has(need))
  expect shown_row_count(frame) >= min(picker.level.ways.value.size, 3)

  // It has at least the lines of three stages. If any others are lost, it ends with an ellipsis.
  printed = sheet.lines(way, picker.target)
  top = text.lines().find_where(line => line.contains(printed[0])) else panic("there's no sheet")
  shown = text.lines()[top..text.lines().size - 1]
  for at, line in printed {
    expect (shown.get(at) is some(row) and row.contains(line))
      or (at >= max(shown.size - 1, 8) and shown[shown.size - 1].contains("…"))
  }
}

test "long holes' names are shortened on the screen's sheet, and whole on the printed one" {
  (motor, output) = ("8 mm keyed motor shaft", "1/2 rounded hex thunderhex")
  var screen = Screen.new(inventory_of(["gear,12,20DP,{motor},1", "gear,60,20DP,{output},1"]))
  shown = screen.press("5\r").text()
  expect shown.contains("20DP gears: 12T (8 mm keyed mo…) drives 60T (1/2 rounded h…), 5:1")

  expect screen.print()[2] == "Stage 1    20DP gears: 12T ({motor}) drives 60T ({output}), 5:1"
}

test "a stage's line loses only the ends of holes' names, and only if it doesn't fit" (seed: u64) {
  var rng = random.new(~seed), suffixes = Map<Hole, Text>()
  var workshop = Workshop.drawn(seed)
  longest = each(12, 60)
  for edit part in workshop.pile {
    suffix = ["x", "ø", "軸", "x\u{301}", "🔩"][rng.below(5)].repeat(rng.below(longest))
    part.hole = Hole("{part.hole}{suffixes.get_or_insert(part.hole, suffix)}")
  }

  columns = each(80, 66 + rng.below(60))
  var screen = Screen.new(inventory_with(workshop.pile), (columns, 24))
  shown = sheet_on(screen.press("{workshop.target}\r"))
  for at, line in screen.print() {
    whole = StageLine.read(line) else continue

    // The border and its margins take four columns, and half of a wide letter can't be shown.
    expect (shown[at] == line) == (tui.display_width(line) <= columns - 4)
    expect shown[at] == line or tui.display_width(shown[at]) >= columns - 5

    short = StageLine.read(shown[at]) else panic("the lines don't match up")
    expect short.wording == whole.wording
    expect is_short_for(short.driver.hole, whole.driver.hole)
    expect is_short_for(short.driven.hole, whole.driven.hole)
  }
}

fn is_short_for(shown: Str, name: Str) -> Bool {
  shown == name or (shown.strip_suffix("…") is some(start) and name.starts_with(start))
}

test "a target from a calculator is rounded on the screen, and printed exactly" {
  var screen = Screen.new(example_inventory())
  expect not screen.press("200:3\r").text().contains("about")

  frame = screen.press("t66.6666666667\r")
  expect title_on(frame) == "Gearbox From the Bin Target about 66.667:1 18 kinds of part on hand"

  start = "Ratio      200:3 (66.667:1), <0.001% from the target of"
  expect sheet_on(frame)[0] == "{start} about 66.667:1"
  expect screen.print()[0] == "{start} 666666666667:10000000000"
}

test "the arrangement's ratio is only rounded too, if its line still doesn't fit" {
  bin = inventory_with(
    [101, 9949, 9967, 9973].flat_map(teeth => List.filled(3, fixtures.gear(teeth)))
  )
  var screen = Screen.new(bin)
  expect sheet_on(screen.press("999999999989:999999999\r"))[0]
    == "Ratio      99.22:1, -90.078% from the target of about 1000:1"
}

fn drawn_term(edit rng: random.Rng) -> ratio.Term { 1 + rng.below(Int(10).pow(1 + rng.below(12))) }

// It's the first of these that fits, and it's only cut if none does.
fn check_first_to_fit(shown: Str, wordings: [Text], columns: Int) {
  if wordings.first_where(wording => wording.size <= columns) is some(wording) {
    expect shown == wording
  } else {
    expect shown.contains("…")
  }
}

test "the title and the Ratio line are as exact as they have room for" (seed: u64) {
  var rng = random.new(seed), pile = List<Part>()
  for _ in 0..6 {
    pile.push(fixtures.gear(3 + rng.below([100, 9998][rng.below(2)])))
  }

  target = Ratio { motor: drawn_term(edit rng), output: drawn_term(edit rng) }
  columns = each(80, 60 + rng.below(40))
  var screen = Screen.new(inventory_with(pile), (columns, 24))
  frame = screen.press("{target}\r" + ["", "f{right}\r"][rng.below(2)])
  printed = screen.print()

  // A target such as 60:1 would only grow.
  about = "about {target.rounded_text()}"
  brief: Text = if about.size < "{target}".size { about } else { "{target}" }

  // The title's margins and gaps take nine columns more than its single spaces do here.
  targets: List<Text> = ["{target}", brief]
  kinds = "{Set.of(pile).size} kinds of part on hand"
  titles = targets.map(shown => "Gearbox From the Bin Target {shown} {kinds}")
  check_first_to_fit(title_on(frame), titles, columns - 9)

  (value, some(miss)) = printed[0].cut(',') else panic("that isn't a Ratio line")
  rounded = screen.app.picker?.selection()?.ratio().rounded_text() else panic("there's no row")
  brief_miss = miss.replace("of {target}", "of {brief}")
  lines: List<Text> = [
    "{value},{miss}",
    "{value},{brief_miss}",
    "Ratio      {rounded},{brief_miss}",
  ]
  check_first_to_fit(sheet_on(frame)[0], lines, columns - 2)
}
