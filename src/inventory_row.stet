// Reads a part and its count from one row of the inventory file.
part of inventory_file

data Entry { part: Part, count: Size }

// This is none for an empty row, which a spreadsheet writes as a line of commas.
fn read_entry(reader: csv.Reader, separator: csv.Separator) -> Entry? {
  claim if succeeds {
    (result is none) == every value in reader.row { value.is_blank() }
  }

  claim if succeeds and result is some(entry) {
    reader.get("count") is some(written)
      and written.trim().to_u64() is some(count)
      and count == entry.count
  }

  if reader.row.all(value => value.is_blank()) { return none }
  if joins_lines(reader.row, separator) { fail Problem.joined_lines }
  Entry { part: read_part(reader), count: read_count(reader) }
}

fn read_part(reader: csv.Reader) -> Part {
  kind = Kind.from_name(cell(reader, "kind").lower_ascii()) else fail Problem.bad_kind
  teeth = cell(reader, "teeth").to_int() else fail Problem.bad_teeth
  bad_size: Problem = if kind is :gear { :bad_gear_size } else { :bad_chain_size }
  Part {
    teeth: Teeth.of(teeth) else fail Problem.bad_teeth,
    tooth_size: parts.parse_tooth_size(kind, cell(reader, "size")) else fail bad_size,
    hole: parts.parse_hole(cell(reader, "hole")) else fail Problem.bad_hole,
  }
}

fn read_count(reader: csv.Reader) -> Size {
  count = cell(reader, "count").to_u64() else fail Problem.bad_count
  Size.of(count) else fail Problem.too_many
}

fn cell(reader: csv.Reader, column: Str) -> Text {
  (reader.get(column) else panic("the heading has every column")).trim()
}
