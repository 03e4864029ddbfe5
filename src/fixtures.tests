// Helpers that several modules' tests share.
import ./arrangement { Arrangement, Stage }
import ./inventory { Inventory }
import ./parts { Hole, Part, Teeth }

pub const heading = "kind,teeth,size,hole,count\n"

pub fn inventory_of(lines: [Str]) -> Inventory { inventory.parse(heading + lines.join("\n")) }

pub fn gear(teeth: Teeth, hole: Str = "hex") -> Part {
  Part { teeth, tooth_size: :diametral_pitch(20), hole: Hole(hole) }
}

pub fn sprocket(teeth: Teeth, hole: Str = "hex") -> Part {
  Part { teeth, tooth_size: :numbered_chain(:number_25), hole: Hole(hole) }
}

pub fn stage_of(driver: Part, driven: Part) -> Stage {
  Stage.between(Frozen.of(driver), Frozen.of(driven)) else panic("those parts don't mesh")
}

// Builds from an inventory that has just these parts, which come as a driver and then its driven.
pub fn arrangement_of(used: [Part]) -> Arrangement {
  var counts = Map<Part, Size>()
  for part in used { counts.get_or_insert(part, 0) += 1 }
  var built = Arrangement.bare_motor(Frozen.of(Inventory { counts }))
  for pair in used.chunks(2) {
    built = built.followed_by(stage_of(pair[0], pair[1])) else panic("that can't be built")
  }

  built
}

// Exactly 60:1 takes all six parts.
pub fn small_inventory() -> Inventory {
  inventory_of([
    "gear,12,20DP,8mm,1",
    "gear,60,20DP,hex,1",
    "gear,18,20DP,hex,1",
    "gear,72,20DP,hex,1",
    "sprocket,16,#25,hex,1",
    "sprocket,48,#25,hex,1",
  ])
}
