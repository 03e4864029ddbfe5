// The form in which needs are picked. It knows nothing about the screen.
import ./inventory { Inventory }
import ./needs { Need, Needs }
import ./parts { Hole }

pub type Form {
  holes: List<Hole>,
  // Nothing goes by these until they're applied.
  pub readonly draft: Needs,
  pub readonly selected: Need = :motor_hole,
}

pub fn Form.new(inventory: Inventory, present: Needs) -> Form {
  claim result.draft == present

  Form { holes: holes_on_hand(inventory), draft: present }
}

fn holes_on_hand(inventory: Inventory) -> List<Hole> {
  var holes = Set<Hole>()
  for part, count in inventory.counts {
    if count > 0 { holes.add(part.hole) }
  }

  holes.keys().sorted_by(hole => Str(hole))
}

// Selects another need, going around from either end.
pub fn Form.move(edit self, by: Int) {
  @selected = Need.all[(Int(@selected) + by).floor_mod(Need.all.size)]
}

// The draft, as it would be with each of the selected need's choices.
pub fn Form.choices(self) -> List<Needs> {
  others: List<Needs> = match @selected {
    :motor_hole => @holes.map(hole => Needs { ..@draft, motor_hole: hole })
    :output_hole => @holes.map(hole => Needs { ..@draft, output_hole: hole })
    :turns => [Needs { ..@draft, turns: :same }, Needs { ..@draft, turns: :opposite }]
    :tight_parts => [Needs { ..@draft, allows_tight_parts: false }]
    :most_stages => [Needs { ..@draft, most_stages: 2 }, Needs { ..@draft, most_stages: 1 }]
    :gearboxes => [2, 3, 4].map(count => Needs { ..@draft, gearboxes: count })
  }

  [@draft.without(@selected)] + others
}

pub fn Form.position(self) -> Size {
  @choices().find(@draft) else panic("needs are only ever picked from these choices")
}

// Picks another choice for the selected need, going around from either end.
pub fn Form.change(edit self, by: Int) {
  choices = @choices()
  @draft = choices[(@position() + by).floor_mod(choices.size)]
}
