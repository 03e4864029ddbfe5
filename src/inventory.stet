// What the team owns, and the CSV file that it's read from.
import csv
import ./parts { Kind, Part, Teeth }

pub data Inventory { counts: Map<Part, Size> }

pub fn Inventory.owned(self, part: Part) -> Size { @counts.get(part) else 0 }

pub table Problem | message: LogLine {
  bad_heading     | "the columns have to include kind, teeth, size, hole and count"
  bad_kind        | "the kind has to be gear or sprocket"
  bad_teeth       | "teeth has to be a whole number from 3 to 10000"
  bad_gear_size   | "a gear's size has to be a pitch such as 20DP, or a module such as M0.8"
  bad_chain_size  | "a sprocket's size has to be #25, #35, #40, #41, #50, #60, #80 or such as 8mm"
  bad_hole        | "the hole needs a name in plain text, such as 1/2 hex"
  bad_count       | "the count has to be a whole number, 0 or more"
  too_many        | "the count is too large"
}

pub data BadLine { line: Size, problem: Problem }

pub BadLine is Shown {
  fn text(self) -> LogLine { "line {@line}: {@problem.message}" }
}

const columns: [Str] = ["kind", "teeth", "size", "hole", "count"]

// Lines that describe the same part are added together.
pub fn parse(text: Str) -> Inventory {
  separator = csv.guess_separator(text)

  // A quote inside a cell is an inch mark.
  repaired = csv.repair(text, separator, csv.Leniency { quotes: :allow_bare })
  var reader = csv.named_reader(repaired, separator)
  reader.rename_columns(name => name.trim().lower_ascii())
  if not columns.all(column => reader.names.any(name => name == column)) {
    fail BadLine { line: reader.line, problem: :bad_heading }
  }

  var inventory = Inventory { counts: Map() }
  while reader.next() {
    // A spreadsheet writes an empty row as a line of commas.
    if reader.row.all(value => value.is_blank()) { continue }
    inventory.add(read_part(reader), read_count(reader)) catch problem {
      fail BadLine { line: reader.line, problem }
    }
  }

  inventory
}

fn Inventory.add(edit self, part: Part, count: Size) {
  @counts[part] = Size.of(@owned(part) + count) else fail Problem.too_many
}

fn read_part(reader: csv.Reader) -> Part {
  kind = Kind.from_name(cell(reader, "kind").lower_ascii()) else fail Problem.bad_kind
  teeth = cell(reader, "teeth").to_int() else fail Problem.bad_teeth
  bad_size: Problem = if kind is :gear { :bad_gear_size } else { :bad_chain_size }
  Part {
    teeth: Teeth.of(teeth) else fail Problem.bad_teeth,
    tooth_size: parts.parse_tooth_size(kind, cell(reader, "size")) else fail bad_size,
    hole: parts.parse_hole(cell(reader, "hole")) else fail Problem.bad_hole,
  }
}

fn read_count(reader: csv.Reader) -> Size {
  count = cell(reader, "count").to_u64() else fail Problem.bad_count
  Size.of(count) else fail Problem.too_many
}

fn cell(reader: csv.Reader, column: Str) -> Text {
  (reader.get(column) else panic("the heading has every column")).trim()
}
