// Works out what separates the inventory file's cells.
part of inventory_file

const separators: [csv.Separator] = [',', ';', '\t', '|']

// The rows only have a say if the heading has its columns with no separator, or with several.
fn separator_of(text: Str) -> csv.Separator {
  fitting = separators.filter(separator => has_every_column(heading_of(text, separator)))
  if fitting is [only] { only } else { csv.guess_separator(text) }
}

// There are no names if this separator makes the heading broken CSV.
fn heading_of(text: Str, separator: csv.Separator) -> List<Text> {
  repaired = with_inch_marks_quoted(text, separator)
  var reader = csv.reader(repaired, separator)
  _ = reader.next() catch csv.ParseError(_) { return [] }
  reader.row.map(name => column_name(name))
}
