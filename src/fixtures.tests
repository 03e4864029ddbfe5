// Helpers that several modules' tests share.
import ./inventory { Inventory }
import ./parts { Hole, Part, Teeth }

pub const heading = "kind,teeth,size,hole,count\n"

pub fn inventory_of(lines: [Str]) -> Inventory { inventory.parse(heading + lines.join("\n")) }

pub fn gear(teeth: Teeth, hole: Str = "hex") -> Part {
  Part { teeth, tooth_size: :diametral_pitch(20), hole: Hole(hole) }
}

pub fn sprocket(teeth: Teeth, hole: Str = "hex") -> Part {
  Part { teeth, tooth_size: :numbered_chain(:number_25), hole: Hole(hole) }
}
