// Quotes in the inventory file that weren't meant as CSV's: inch marks and ditto marks.
part of inventory_file

// A quote inside a cell is an inch mark.
fn with_inch_marks_quoted(text: Str, separator: csv.Separator) -> Text {
  csv.repair(text, separator, csv.Leniency { quotes: :allow_bare })
}

// A ditto mark opens a quoted cell, which runs on to the next ditto or inch mark. That's valid CSV,
// but it loses the parts in between. A note that just has several lines is fine.
fn joins_lines(row: [Text], separator: csv.Separator) -> Bool {
  written = row.join("{Char(separator)}")
  whole_rows = written.lines().count(line => line.split(separator).count() >= row.size)
  whole_rows > 1 or row.any(value => hides_a_part(value, separator))
}

// This finds a part's line even if it's too short to be a whole row.
fn hides_a_part(value: Str, separator: csv.Separator) -> Bool {
  pieces = value.lines().flat_map(line => line.split(separator).list())
  value.has('\n')
    and pieces.size > columns.size
    and pieces.any(piece => Kind.from_name(piece.trim().lower_ascii()) is not none)
}
