import ./fixtures { gear, heading, inventory_of, sprocket }

test "each line gives a part and how many there are" {
  inventory = inventory_of(["gear,12,20DP,hex,2", "sprocket,48,#25,round,1", "gear,60,20DP,hex,0"])
  expect inventory.owned(gear(12)) == 2 and inventory.owned(sprocket(48, "round")) == 1
  expect inventory.owned(each(gear(60), gear(12, "round"), sprocket(12))) == 0
}

test "a part that's listed twice is added up, however it's spelled" {
  inventory = inventory_of(["gear,12,20DP,hex,2", "Gear, 12, 20 dp, HEX, 3"])
  expect inventory.counts.size == 1 and inventory.owned(gear(12)) == 5
}

test "a spreadsheet's export is read, with its own columns and empty rows" {
  text =
    "\u{feff}Count;Where;Kind;Teeth;Size; Hole\r\n;;;;;\r\n2;\"top; left\";gear;12;20DP;hex\r\n"
  expect parse(text) == inventory_of(["gear,12,20DP,hex,2"])
}

test "an inch mark that's typed by hand needs no quoting" {
  expect inventory_of([`gear,12,20DP,1/2" hex,2`]).owned(gear(12, "1/2 hex")) == 2
}

test "a bad line is refused by its number, and never skipped" {
  (line, problem) = each(
    ("pulley,12,5mm,hex,1", Problem.bad_kind),
    ("gear,2,20DP,hex,1", Problem.bad_teeth),
    ("gear,10001,20DP,hex,1", Problem.bad_teeth),
    ("gear,12.5,20DP,hex,1", Problem.bad_teeth),
    ("gear,12,#25,hex,1", Problem.bad_gear_size),
    ("sprocket,12,20DP,hex,1", Problem.bad_chain_size),
    ("gear,12,20DP,,1", Problem.bad_hole),
    ("gear,12,20DP,hex,-1", Problem.bad_count),
    ("gear,12,20DP,hex,", Problem.bad_count),
    ("gear,60,20DP,hex,72057594037927936", Problem.too_many),
  )
  expect inventory_of(["gear,60,20DP,hex,1", "", line]) fails BadLine { line: 4, problem: found }
    and found == problem
}

test "a file needs its heading, and whole rows" {
  expect parse(each("", "gear,12,20DP,hex,1", "kind,teeth,size,count\n")) fails BadLine {
    line: 1,
    problem: :bad_heading,
  }

  expect parse(heading + "gear,12,20DP") fails csv.ParseError { line: 2, kind: :wrong_cell_count }
}
