// What the team owns, and one gearbox's share of it.
import ./parts { Part }

pub type GearboxCount = Int where 1 <= it <= 4

pub data Inventory { counts: Map<Part, Size> }

pub fn Inventory.owned(self, part: Part) -> Size { @counts.get(part) else 0 }

// What each of several gearboxes may use, if they're all alike.
pub fn Inventory.share(self, gearboxes: GearboxCount) -> Inventory {
  claim never panics
  claim terminates
  claim result.is_share_of(self, gearboxes)

  var counts = Map<Part, Size>()
  for part, count in @counts { counts[part] = count / gearboxes }
  Inventory { counts }
}

pub spec fn Inventory.is_share_of(self, whole: Inventory, gearboxes: GearboxCount) -> Bool {
  every part: Part {
    (@counts.get(part) else 0) == (whole.counts.get(part) else 0) / gearboxes
  }
}
