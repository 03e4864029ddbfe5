// Reads the inventory from its CSV file, or says which line is wrong.
part separator, stray_quotes, inventory_row

import csv
import ./inventory { Inventory }
import ./parts { Kind, Part, Teeth }

pub table Problem  | message: LogLine {
  not_utf8         | "the text isn't UTF-8, so save the file as UTF-8"
  lone_cr          | "a line has to end in LF or CR LF, and not CR alone"
  unclosed_quote   | "a quote isn't closed"
  misplaced_quote  | "quotes have to go around the whole cell, with any inside it doubled"
  wrong_cell_count | "the row has to have as many cells as the heading"
  repeated_column  | "two columns have the same name"
  bad_heading      | "the columns have to include kind, teeth, size, hole and count"
  no_parts         | "the file lists no parts below its heading"
  bad_kind         | "the kind has to be gear or sprocket"
  bad_teeth        | "teeth has to be a whole number from 3 to 10000"
  bad_gear_size    | "a gear's size has to be a pitch such as 20DP, or a module such as M0.8"
  bad_chain_size   | "a sprocket's size has to be #25, #35, #40, #41, #50, #60, #80 or such as 8mm"
  bad_hole         | "the hole needs a name in plain text, such as 1/2 hex"
  bad_count        | "the count has to be a whole number, 0 or more"
  too_many         | "the count is too large"
  joined_lines     | "a cell begins with a quote, which joins this line to another part's"
}

pub data BadLine { line: Size, problem: Problem }

pub BadLine is Shown {
  fn text(self) -> LogLine { "line {@line}: {@problem.message}" }
}

const columns: [Str] = ["kind", "teeth", "size", "hole", "count"]

// Lines that describe the same part are added together.
pub fn parse(file: [u8]) -> Inventory fails BadLine {
  claim if succeeds {
    any read_table(_, _, _) returned counted { identical(counted, result) }
  }

  // Whatever became of the file's lines, it's only accepted if a part was read from it.
  claim if succeeds { not result.counts.is_empty() }

  text = decode(file)
  separator = separator_of(text)
  repaired = with_inch_marks_quoted(text, separator)
  var rows: ProofOnly<List<csv.Reader>> = proof_only([])
  read_table(repaired, separator, edit rows) catch csv.ParseError(error) {
    fail BadLine { line: error.line, problem: csv_problem(error.kind) }
  }
}

fn decode(file: [u8]) -> Str {
  if file.find_invalid_utf8() is some(at) {
    fail BadLine { line: file[..at].count(byte => byte == '\n') + 1, problem: :not_utf8 }
  }

  file.utf8() else panic("no byte is invalid")
}

fn column_name(written: Str) -> Text { written.trim().lower_ascii() }

fn has_every_column(names: [Text]) -> Bool {
  columns.all(column => names.any(name => name == column))
}

fn csv_problem(kind: csv.ErrorKind) -> Problem {
  match kind {
    :invalid_utf8 => :not_utf8
    :bare_cr => :lone_cr
    :unclosed_quote => :unclosed_quote
    :bare_quote | :text_after_quote => :misplaced_quote
    :wrong_cell_count => :wrong_cell_count
    :duplicate_column => :repeated_column
    :too_many_cells | :row_too_long => panic("the reader has no limits")
  }
}

// `rows` gets the reader as it stood at each row, so that the claims can say what was read.
fn read_table(
  text: Str,
  separator: csv.Separator,
  edit rows: ProofOnly<List<csv.Reader>>,
) -> Inventory {
  proved require rows.is_empty()

  spec whole = csv.table_of(csv.without_bom(text, true), separator)

  // No row below the heading is skipped, and none has a mistake.
  claim if succeeds { rows.size + 1 == whole.size and follow_heading(rows, whole) }
  claim if succeeds {
    every row in rows { read_entry(row, separator) succeeds }
  }

  // The team owns just what the rows add up to.
  claim if succeeds {
    every part: Part {
      result.owned(part) == rows.sum(row => count_on(row, separator, part))
    }
  }

  var reader = csv.named_reader(text, separator)
  proof csv.table_splits_at_first_record(reader.names, csv.without_bom(text, true), separator)
  if joins_lines(reader.names, separator) {
    fail BadLine { line: reader.line, problem: :joined_lines }
  }

  reader.rename_columns(name => column_name(name))
  if not has_every_column(reader.names) {
    fail BadLine { line: reader.line, problem: :bad_heading }
  }

  heading_line = reader.line
  var on_hand = Inventory { counts: Map() }
  while reader.next() {
    invariant not reader.is_exact() and reader.separator_byte() == separator
    invariant follow_heading(rows, whole)
    invariant whole[rows.size + 1..] == csv.table_of(reader.remaining(), separator)
    invariant every row in rows { read_entry(row, separator) succeeds }
    invariant every part: Part {
      on_hand.owned(part) == rows.sum(row => count_on(row, separator, part))
    }

    rows = proof_only(rows + [reader])
    add_row(edit on_hand, reader, separator) catch problem {
      fail BadLine { line: reader.line, problem }
    }
  }

  // A part whose count is 0 has an entry too.
  if on_hand.counts.is_empty() { fail BadLine { line: heading_line, problem: :no_parts } }
  on_hand
}

// Says that these rows have the cells of the table's second row, its third, and so on.
spec fn follow_heading(rows: [csv.Reader], whole: [List<List<u8>>]) -> Bool {
  rows.size < whole.size
    and csv.has_same_cells(rows.map(reader => reader.row), whole[1..rows.size + 1])
}

spec fn count_on(row: csv.Reader, separator: csv.Separator, part: Part) -> Int {
  if read_entry(row, separator) returns some(entry) and entry.part == part {
    entry.count
  } else {
    0
  }
}

fn add_row(edit on_hand: Inventory, reader: csv.Reader, separator: csv.Separator) {
  claim if succeeds { read_entry(reader, separator) succeeds }
  claim if succeeds {
    every part: Part {
      on_hand.owned(part) == (old on_hand).owned(part) + count_on(reader, separator, part)
    }
  }

  entry = read_entry(reader, separator) else return
  on_hand.counts[entry.part] =
    Size.of(on_hand.owned(entry.part) + entry.count) else fail Problem.too_many
}
