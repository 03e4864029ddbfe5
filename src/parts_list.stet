// What to fetch from the bin for several gearboxes that are all alike.
import ./arrangement { Arrangement, count_uses, times_used }
import ./inventory { GearboxCount }
import ./parts { Part }

// What's printed below the sheet.
pub fn lines(way: Arrangement, gearboxes: GearboxCount) -> List<Text> {
  spec kinds = kinds_in(way)
  claim if gearboxes == 1 {
    result.is_empty()
  } else {
    result.size == 2 + kinds.size
      and result[0] == ""
      and result[1] == "Parts for {gearboxes} gearboxes"
  }

  claim gearboxes == 1 or every at, part in kinds {
    result[2 + at] == line(part, gearboxes * times_used(way.stages, part))
  }

  if gearboxes == 1 { return [] }
  var list: List<Text> = ["", "Parts for {gearboxes} gearboxes"]
  for part in kinds_in(way) {
    list.push(line(part, gearboxes * count_uses(way.stages, part)))
  }

  list
}

fn kinds_in(way: Arrangement) -> List<Part> {
  claim every part: Part { result.has(part) == (times_used(way.stages, part) > 0) }
  claim is_in_order(result, way)

  var kinds = List<Part>()
  for at, stage in way.stages {
    invariant every part: Part { kinds.has(part) == (first_place(way, part) < 2 * at) }

    kinds.push_unique(stage.driver.value)
    kinds.push_unique(stage.driven.value)
  }

  kinds
}

// Says that no kind is there twice, and that they're in the order that they first appear.
spec fn is_in_order(kinds: [Part], way: Arrangement) -> Bool {
  every later in 0..kinds.size {
    every earlier in 0..later {
      first_place(way, kinds[earlier]) < first_place(way, kinds[later])
    }
  }
}

// How many parts come before the first of this kind, from the motor on.
spec fn first_place(way: Arrangement, part: Part) -> Int {
  at = way.stages.find_where(stage => stage.driver.value == part or stage.driven.value == part)
    else return 2 * way.stages.size
  if way.stages[at].driver.value == part { 2 * at } else { 2 * at + 1 }
}

fn line(part: Part, count: Int) -> Text {
  "{count} x {part.teeth}T {part.tooth_size} {part.tooth_size.kind().name} ({part.hole})"
}
