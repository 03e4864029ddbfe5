import ./fixtures { Workshop, inventory_of, inventory_with, small_inventory }
import ./inventory { Inventory }

fn picker_for(inventory: Inventory, target: Str) -> Picker {
  Picker.new(Frozen.of(Catalog.new(inventory)), ratio.parse(target))
}

test "opening a stage narrows the list to the ways to finish it" {
  var picker = picker_for(small_inventory(), "60")
  first = picker.stage_to_open()
  picker.open()
  expect picker.level.ways.value.all(way => way.stages.first() == first)
  expect picker.level.ways.value.map(way => "{way.ratio()}")
    == ["60:1", "60:1", "20:3", "5:1", "15:4"]

  picker.open()
  expect picker.level.ways.value.map(way => "{way.ratio()}") == ["60:1", "20:1", "20:3"]
  expect picker.stage_to_open() is none
}

test "going back returns to the row that was opened" {
  var picker = picker_for(small_inventory(), "60")
  picker.select(3)
  before = picker
  picker.open()
  picker.select(0)
  picker.go_back()
  expect picker == before and not picker.can_go_back()
}

test "opening keeps the selection, even among many ties" {
  lines: List<Str> = [
    "gear,10,20DP,a,3", "gear,20,20DP,a,2", "gear,20,20DP,b,2", "gear,10,20DP,b,1",
    "sprocket,10,#25,a,2", "sprocket,20,#25,a,3",
  ]
  check_opening(picker_for(inventory_of(lines), each("1", "3", "4", "6", "8", "1:8")))
}

test "opening any row keeps the selection, whatever the inventory" (seed: u64) {
  workshop = Workshop.drawn(seed)
  check_opening(picker_for(inventory_with(workshop.pile), "{workshop.target}"))
}

fn check_opening(picker: Picker) {
  for row, way in picker.level.ways.value {
    var inner = copy picker
    inner.select(row)
    if inner.stage_to_open() is none { continue }
    inner.open()
    expect inner.selection() == way
    check_opening(inner)
  }
}

test "with nothing to build, there's nothing to select or open" {
  var picker = picker_for(inventory_of(["gear,12,20DP,hex,1"]), "60")
  picker.open()
  picker.go_back()
  expect picker.selection() is none and not picker.can_go_back()
}
