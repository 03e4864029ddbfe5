import random
import ./fixtures { Workshop, gear, heading, inventory_of, inventory_with, sprocket }

test "each line gives a part and how many there are" {
  inventory = inventory_of(["gear,12,20DP,hex,2", "sprocket,48,#25,round,1", "gear,60,20DP,hex,0"])
  expect inventory.owned(gear(12)) == 2 and inventory.owned(sprocket(48, "round")) == 1
  expect inventory.owned(each(gear(60), gear(12, "round"), sprocket(12))) == 0
}

test "a part that's listed twice is added up, however it's spelled" {
  inventory = inventory_of(["gear,12,20DP,hex,2", "Gear, 12, 20 dp, HEX, 3"])
  expect inventory.counts.size == 1 and inventory.owned(gear(12)) == 5
}

test "a spreadsheet's export is read, with its own columns and empty rows" {
  text =
    "\u{feff}Count;Where;Kind;Teeth;Size; Hole\r\n;;;;;\r\n2;\"top; left\";gear;12;20DP;hex\r\n"
  expect parse(text) == inventory_of(["gear,12,20DP,hex,2"])
}

test "an inch mark that's typed by hand needs no quoting" {
  expect inventory_of([`gear,12,20DP,1/2" hex,2`]).owned(gear(12, "1/2 hex")) == 2
}

test "a bad line is refused by its number, and never skipped" {
  (line, problem) = each(
    ("pulley,12,5mm,hex,1", Problem.bad_kind),
    ("gear,2,20DP,hex,1", Problem.bad_teeth),
    ("gear,10001,20DP,hex,1", Problem.bad_teeth),
    ("gear,12.5,20DP,hex,1", Problem.bad_teeth),
    ("gear,12,#25,hex,1", Problem.bad_gear_size),
    ("sprocket,12,20DP,hex,1", Problem.bad_chain_size),
    ("gear,12,20DP,,1", Problem.bad_hole),
    ("gear,12,20DP,hex,-1", Problem.bad_count),
    ("gear,12,20DP,hex,", Problem.bad_count),
    ("gear,60,20DP,hex,72057594037927936", Problem.too_many),
  )
  expect inventory_of(["gear,60,20DP,hex,1", "", line]) fails BadLine { line: 4, problem: found }
    and found == problem
}

test "a file needs its heading, and whole rows" {
  expect parse(each("", "gear,12,20DP,hex,1", "kind,teeth,size,count\n")) fails BadLine {
    line: 1,
    problem: :bad_heading,
  }

  expect parse(heading + "gear,12,20DP") fails BadLine { line: 2, problem: :wrong_cell_count }
}

test "a stray quote can't swallow another part's line" {
  (first, second) = each(
    (`gear,18,20DP,hex,1,"`, `gear,60,20DP,hex,4,"`),
    (`gear,18,20DP,hex,1,"`, "gear,24,20DP,hex,1\n2\""),
    (`gear,18,20DP,",1,`, `gear,60,20DP,",4,`),
    (`gear,18,20DP,"1/2,1,`, `Sprocket ,60,#25,1/2",4,`),
  )
  lines: List<Str> = ["kind,teeth,size,hole,count,note", "gear,12,20DP,hex,1,drawer", first, second]
  text = lines.join(each("\n", "\r\n")).replace(",", each(",", ";"))
  expect parse(text) fails BadLine { line: 3, problem: :joined_lines }
}

test "a stray quote in the heading can't swallow the first part" {
  text = """
    kind,teeth,size,hole,count,"note
    gear,12,20DP,hex,1,fits 2"
    gear,60,20DP,hex,1,
    """
  expect parse(text) fails BadLine { line: 1, problem: :joined_lines }
}

test "a stray quote can't swallow a line whose kind is blank or misspelled" {
  second = each("", "gears") + `,60,20DP,",4`
  expect inventory_of([`gear,12,20DP,",1`, second]) fails BadLine {
    line: 2,
    problem: :joined_lines,
  }
}

test "a note may have several lines, or name a kind of part" {
  note = each("spare\ngear", "a, b, c,\nd, e, f, g", "gear,60,20DP,hex,4,sold")
  expect parse("kind,teeth,size,hole,count,note\ngear,12,20DP,hex,2,\"{note}\"")
    == inventory_of(["gear,12,20DP,hex,2"])
}

const written_columns: [Str] = ["kind", "teeth", "size", "hole", "count", "note"]
const written_separators: [Str] = [",", ";", "\t", "|"]

// Any of the ways that a spreadsheet or a student might lay out the file.
data Writer { rng: random.Rng, order: List<Str>, separator: Str, line_end: Str }

fn Writer.new(seed: u64) -> Writer {
  var rng = random.new(seed), order = copy written_columns
  rng.shuffle(edit order)
  separator = written_separators[rng.below(written_separators.size)]
  line_end = ["\n", "\r\n"][rng.below(2)]
  Writer { rng, order, separator, line_end }
}

fn plain_cell(part: Part, count: Str, column: Str) -> Text {
  match column {
    "kind" => part.tooth_size.kind().name
    "teeth" => "{part.teeth}"
    "size" => "{part.tooth_size}"
    "hole" => "{part.hole}"
    "count" => count
    else => ""
  }
}

fn Writer.line(edit self, part: Part, count: Str) -> Text {
  var cells = List<Text>()
  for column in copy @order {
    if column == "note" {
      cells.push(["", "7", `fits a 2" tube`, "\"top, left;\nworn gear\""][@rng.below(4)])
      continue
    }

    var plain = plain_cell(part, count, column)
    if column == "hole" { plain.add(["", `"`][@rng.below(2)]) }
    cells.push([plain, plain.upper_ascii(), " {plain} "][@rng.below(3)])
  }

  cells.join(@separator) + @line_end
}

// Scatters each part's copies over several lines, among empty rows and counts of 0.
fn Writer.lines(edit self, pile: [Part]) -> List<Text> {
  var lines: List<Text> = [@line_end, @separator.repeat(5) + @line_end]
  for part, owned in inventory_with(pile).counts {
    var left = owned
    while left > 0 {
      count = @rng.below(left + 1)
      lines.push(@line(part, "{count}"))
      left -= count
    }
  }

  @rng.shuffle(edit lines)
  lines.insert(0, @order.join(@separator) + @line_end)
  lines
}

test "any inventory is read back with the counts that were written" (seed: u64) {
  pile = Workshop.drawn(seed).pile
  var writer = Writer.new(~seed)
  text = writer.lines(pile).join("")
  expect parse(text) == inventory_with(pile)
  expect parse(text.trim_suffix(writer.line_end)) == inventory_with(pile)
}

fn Writer.untidy_heading(edit self) -> Text {
  var names = List<Text>()
  for name in copy @order {
    names.push([name, " {name.upper_ascii()}", "\"{name}\""][@rng.below(3)])
  }

  names.join(@separator) + @line_end
}

// Lines that would make a table, if the file had another separator.
fn Writer.rival_table(edit self) -> Text {
  rivals = written_separators.filter(separator => separator != @separator)
  row = List.filled(2 + @rng.below(8), "bin").join(rivals[@rng.below(rivals.size)])
  (row + @line_end).repeat(1 + @rng.below(30))
}

test "nothing below the heading changes the separator" (seed: u64) {
  pile = Workshop.drawn(seed).pile
  var writer = Writer.new(~seed)
  start = ["", "\u{feff}", "\n"][writer.rng.below(3)] + writer.untidy_heading()
  rival = writer.rival_table()
  rows = pile.map(part => writer.order.map(column => {
    if column == "note" { "\"{rival}\"" } else { plain_cell(part, "1", column) }
  }))

  expect parse(start + writer.file(rows)) == inventory_with(pile)
  expect parse(start + rival) fails BadLine { line, problem: :wrong_cell_count }
    and line == start.count("\n") + 1
}

test "if two separators both give the heading its columns, the rows decide" {
  names = "kind,teeth,size,hole,count,note;kind;teeth;size;hole;count\n"
  row = each("gear,12,20DP,hex,2,", ";gear;12;20DP;hex;2")
  expect parse(names + row) == inventory_of(["gear,12,20DP,hex,2"])
}

test "if none does, the heading's mistake is the one that it has with the likeliest" {
  expect parse("\"kind\";\"teeth\"\ngear;12\n") fails BadLine { line: 1, problem: :bad_heading }
}

test "a bad line is refused by its number, wherever it is" (seed: u64) {
  var writer = Writer.new(~seed)
  var lines = writer.lines(Workshop.drawn(seed).pile)
  at = 1 + writer.rng.below(lines.size)
  lines.insert(at, writer.line(gear(12), each("", "two", "1.5")))
  expect parse(lines.join("")) fails BadLine { line, problem: :bad_count }
    and line == lines[..at].join("").count("\n") + 1
}

test "a file is refused by its first line that isn't UTF-8" (seed: u64, byte: u8) {
  var writer = Writer.new(~seed)
  text = writer.lines(Workshop.drawn(seed).pile).join("")
  at = each(0, writer.rng.below(text.size), text.size)
  stray = [byte | 0x80]
  expect parse(concat([text[..at], stray, text[at..], "\n", stray])) fails BadLine {
    line,
    problem: :not_utf8,
  } and line == text[..at].split('\n').count()
}

test "broken CSV is refused by its line's number, wherever it is" (seed: u64) {
  var writer = Writer.new(~seed)
  var lines = writer.lines(Workshop.drawn(seed).pile)
  var cells = writer.order.map(column => plain_cell(gear(12), "1", column))
  (at, column) = (1 + writer.rng.below(lines.size), writer.rng.below(cells.size))
  broken = each("a{writer.separator}b", "a\rb", `"a"b`, ` "a"`, `"a`)
  cells[column] = broken
  lines.insert(at, cells.join(writer.separator) + writer.line_end)

  // A later quote would close this one, which the next test covers.
  if broken == `"a` {
    lines = lines[..at + 1] + lines[at + 1..].filter(line => not line.has('"'))
  }

  expect parse(lines.join("")) fails BadLine { line, .. }
    and line == lines[..at].join("").count("\n") + 1
}

test "any two lines that a stray quote joins are refused" (seed: u64) {
  var writer = Writer.new(~seed)
  var rows: List<List<Text>> = [writer.order.map(column => Text(column))]
  for part in Workshop.drawn(seed).pile[..4] {
    rows.push(writer.order.map(column => plain_cell(part, "1", column)))
  }

  expect parse(writer.file(rows)).counts.size > 0
  for opening in 0..rows.size {
    for closing in opening + 1..rows.size {
      for column in 0..written_columns.size {
        // The second line may have a mistake of its own, or its quote in another column.
        var quoted = copy rows
        quoted[closing][writer.rng.below(6)].add(["", "s"][writer.rng.below(2)])
        quoted[opening][column].insert(0, `"`)
        quoted[closing][[column, writer.rng.below(6)][writer.rng.below(2)]].push('"')
        expect parse(writer.file(quoted)) fails _
      }
    }
  }
}

fn Writer.file(self, rows: [List<Text>]) -> Text {
  rows.map(row => row.join(@separator)).join(@line_end)
}
