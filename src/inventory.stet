// What the team owns, and the CSV file that it's read from.
import csv
import ./needs { GearboxCount }
import ./parts { Kind, Part, Teeth }

pub data Inventory { counts: Map<Part, Size> }

pub fn Inventory.owned(self, part: Part) -> Size { @counts.get(part) else 0 }

// What each of several gearboxes may use, if they're all alike.
pub fn Inventory.share(self, gearboxes: GearboxCount) -> Inventory {
  claim never panics
  claim terminates
  claim result.is_share_of(self, gearboxes)

  var counts = Map<Part, Size>()
  for part, count in @counts { counts[part] = count / gearboxes }
  Inventory { counts }
}

pub spec fn Inventory.is_share_of(self, whole: Inventory, gearboxes: GearboxCount) -> Bool {
  every part: Part {
    (@counts.get(part) else 0) == (whole.counts.get(part) else 0) / gearboxes
  }
}

pub table Problem  | message: LogLine {
  not_utf8         | "the text isn't UTF-8, so save the file as UTF-8"
  lone_cr          | "a line has to end in LF or CR LF, and not CR alone"
  unclosed_quote   | "a quote isn't closed"
  misplaced_quote  | "quotes have to go around the whole cell, with any inside it doubled"
  wrong_cell_count | "the row has to have as many cells as the heading"
  repeated_column  | "two columns have the same name"
  bad_heading      | "the columns have to include kind, teeth, size, hole and count"
  no_parts         | "the file lists no parts below its heading"
  bad_kind         | "the kind has to be gear or sprocket"
  bad_teeth        | "teeth has to be a whole number from 3 to 10000"
  bad_gear_size    | "a gear's size has to be a pitch such as 20DP, or a module such as M0.8"
  bad_chain_size   | "a sprocket's size has to be #25, #35, #40, #41, #50, #60, #80 or such as 8mm"
  bad_hole         | "the hole needs a name in plain text, such as 1/2 hex"
  bad_count        | "the count has to be a whole number, 0 or more"
  too_many         | "the count is too large"
  joined_lines     | "a cell begins with a quote, which joins this line to another part's"
}

pub data BadLine { line: Size, problem: Problem }

pub BadLine is Shown {
  fn text(self) -> LogLine { "line {@line}: {@problem.message}" }
}

const columns: [Str] = ["kind", "teeth", "size", "hole", "count"]
const separators: [csv.Separator] = [',', ';', '\t', '|']

// Lines that describe the same part are added together.
pub fn parse(file: [u8]) -> Inventory fails BadLine {
  claim if succeeds {
    any read_table(_, _, _) returned counted { identical(counted, result) }
  }

  // Whatever became of the file's lines, it's only accepted if a part was read from it.
  claim if succeeds { not result.counts.is_empty() }

  text = decode(file)
  separator = separator_of(text)
  repaired = with_inch_marks_quoted(text, separator)
  var rows: ProofOnly<List<csv.Reader>> = proof_only([])
  read_table(repaired, separator, edit rows) catch csv.ParseError(error) {
    fail BadLine { line: error.line, problem: csv_problem(error.kind) }
  }
}

fn decode(file: [u8]) -> Str {
  if file.find_invalid_utf8() is some(at) {
    fail BadLine { line: file[..at].count(byte => byte == '\n') + 1, problem: :not_utf8 }
  }

  file.utf8() else panic("no byte is invalid")
}

// The rows only have a say if the heading has its columns with no separator, or with several.
fn separator_of(text: Str) -> csv.Separator {
  fitting = separators.filter(separator => has_every_column(heading_of(text, separator)))
  if fitting is [only] { only } else { csv.guess_separator(text) }
}

// There are no names if this separator makes the heading broken CSV.
fn heading_of(text: Str, separator: csv.Separator) -> List<Text> {
  repaired = with_inch_marks_quoted(text, separator)
  var reader = csv.reader(repaired, separator)
  _ = reader.next() catch csv.ParseError(_) { return [] }
  reader.row.map(name => column_name(name))
}

// A quote inside a cell is an inch mark.
fn with_inch_marks_quoted(text: Str, separator: csv.Separator) -> Text {
  csv.repair(text, separator, csv.Leniency { quotes: :allow_bare })
}

fn column_name(written: Str) -> Text { written.trim().lower_ascii() }

fn has_every_column(names: [Text]) -> Bool {
  columns.all(column => names.any(name => name == column))
}

fn csv_problem(kind: csv.ErrorKind) -> Problem {
  match kind {
    :invalid_utf8 => :not_utf8
    :bare_cr => :lone_cr
    :unclosed_quote => :unclosed_quote
    :bare_quote | :text_after_quote => :misplaced_quote
    :wrong_cell_count => :wrong_cell_count
    :duplicate_column => :repeated_column
    :too_many_cells | :row_too_long => panic("the reader has no limits")
  }
}

// `rows` gets the reader as it stood at each row, so that the claims can say what was read.
fn read_table(
  text: Str,
  separator: csv.Separator,
  edit rows: ProofOnly<List<csv.Reader>>,
) -> Inventory {
  proved require rows.is_empty()

  spec whole = csv.table_of(csv.without_bom(text, true), separator)

  // No row below the heading is skipped, and none has a mistake.
  claim if succeeds { rows.size + 1 == whole.size and follow_heading(rows, whole) }
  claim if succeeds {
    every row in rows { read_entry(row, separator) succeeds }
  }

  // The team owns just what the rows add up to.
  claim if succeeds {
    every part: Part {
      result.owned(part) == rows.sum(row => count_on(row, separator, part))
    }
  }

  var reader = csv.named_reader(text, separator)
  proof csv.table_splits_at_first_record(reader.names, csv.without_bom(text, true), separator)
  if joins_lines(reader.names, separator) {
    fail BadLine { line: reader.line, problem: :joined_lines }
  }

  reader.rename_columns(name => column_name(name))
  if not has_every_column(reader.names) {
    fail BadLine { line: reader.line, problem: :bad_heading }
  }

  heading_line = reader.line
  var inventory = Inventory { counts: Map() }
  while reader.next() {
    invariant not reader.is_exact() and reader.separator_byte() == separator
    invariant follow_heading(rows, whole)
    invariant whole[rows.size + 1..] == csv.table_of(reader.remaining(), separator)
    invariant every row in rows { read_entry(row, separator) succeeds }
    invariant every part: Part {
      inventory.owned(part) == rows.sum(row => count_on(row, separator, part))
    }

    rows = proof_only(rows + [reader])
    inventory.add_row(reader, separator) catch problem {
      fail BadLine { line: reader.line, problem }
    }
  }

  // A part whose count is 0 has an entry too.
  if inventory.counts.is_empty() { fail BadLine { line: heading_line, problem: :no_parts } }
  inventory
}

// Says that these rows have the cells of the table's second row, its third, and so on.
spec fn follow_heading(rows: [csv.Reader], whole: [List<List<u8>>]) -> Bool {
  rows.size < whole.size
    and csv.has_same_cells(rows.map(reader => reader.row), whole[1..rows.size + 1])
}

spec fn count_on(row: csv.Reader, separator: csv.Separator, part: Part) -> Int {
  if read_entry(row, separator) returns some(entry) and entry.part == part {
    entry.count
  } else {
    0
  }
}

fn Inventory.add_row(edit self, reader: csv.Reader, separator: csv.Separator) {
  claim if succeeds { read_entry(reader, separator) succeeds }
  claim if succeeds {
    every part: Part {
      @owned(part) == (old self).owned(part) + count_on(reader, separator, part)
    }
  }

  entry = read_entry(reader, separator) else return
  @counts[entry.part] = Size.of(@owned(entry.part) + entry.count) else fail Problem.too_many
}

data Entry { part: Part, count: Size }

// This is none for an empty row, which a spreadsheet writes as a line of commas.
fn read_entry(reader: csv.Reader, separator: csv.Separator) -> Entry? {
  claim if succeeds {
    (result is none) == every value in reader.row { value.is_blank() }
  }

  claim if succeeds and result is some(entry) {
    reader.get("count") is some(written)
      and written.trim().to_u64() is some(count)
      and count == entry.count
  }

  if reader.row.all(value => value.is_blank()) { return none }
  if joins_lines(reader.row, separator) { fail Problem.joined_lines }
  Entry { part: read_part(reader), count: read_count(reader) }
}

// A ditto mark opens a quoted cell, which runs on to the next ditto or inch mark. That's valid CSV,
// but it loses the parts in between. A note that just has several lines is fine.
fn joins_lines(row: [Text], separator: csv.Separator) -> Bool {
  written = row.join("{Char(separator)}")
  whole_rows = written.lines().count(line => line.split(separator).count() >= row.size)
  whole_rows > 1 or row.any(value => hides_a_part(value, separator))
}

// This finds a part's line even if it's too short to be a whole row.
fn hides_a_part(value: Str, separator: csv.Separator) -> Bool {
  pieces = value.lines().flat_map(line => line.split(separator).list())
  value.has('\n')
    and pieces.size > columns.size
    and pieces.any(piece => Kind.from_name(piece.trim().lower_ascii()) is not none)
}

fn read_part(reader: csv.Reader) -> Part {
  kind = Kind.from_name(cell(reader, "kind").lower_ascii()) else fail Problem.bad_kind
  teeth = cell(reader, "teeth").to_int() else fail Problem.bad_teeth
  bad_size: Problem = if kind is :gear { :bad_gear_size } else { :bad_chain_size }
  Part {
    teeth: Teeth.of(teeth) else fail Problem.bad_teeth,
    tooth_size: parts.parse_tooth_size(kind, cell(reader, "size")) else fail bad_size,
    hole: parts.parse_hole(cell(reader, "hole")) else fail Problem.bad_hole,
  }
}

fn read_count(reader: csv.Reader) -> Size {
  count = cell(reader, "count").to_u64() else fail Problem.bad_count
  Size.of(count) else fail Problem.too_many
}

fn cell(reader: csv.Reader, column: Str) -> Text {
  (reader.get(column) else panic("the heading has every column")).trim()
}
