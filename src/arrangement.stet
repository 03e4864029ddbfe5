// Stages, and arrangements of them. Their rules are claims on their types, so no other module can
// make one that the team couldn't build.
import ./clearance { Outline }
import ./inventory { Inventory }
import ./parts { Kind, Part }
import ./ratio { Ratio }

pub const max_stages = 3

// Two gears in mesh, or two sprockets on a chain. The driver is on the motor's side.
pub type Stage {
  pub readonly driver: Frozen<Part>,
  pub readonly driven: Frozen<Part>,
  pub readonly outline: Frozen<Outline>,
}
  claim @outline.value.is_of(@driver.value, @driven.value)
  claim @driver.tooth_size == @driven.tooth_size
  claim @driver.tooth_size.kind() == @driven.tooth_size.kind()

pub fn Stage.between(driver: Frozen<Part>, driven: Frozen<Part>) -> Stage? {
  claim (result is not none) == (driver.tooth_size == driven.tooth_size)
  claim if result is some(stage) { stage.driver == driver and stage.driven == driven }

  if driver.tooth_size != driven.tooth_size { return none }
  Stage { driver, driven, outline: Frozen.of(Outline.of(driver.value, driven.value)) }
}

pub fn Stage.kind(self) -> Kind { @driver.tooth_size.kind() }

pub fn Stage.ratio(self) -> Ratio { Ratio { motor: @driven.teeth, output: @driver.teeth } }

// Stages in order from the motor. Each one's driven part shares a shaft with the next one's driver.
pub type Arrangement {
  // The parts that it may draw on: one gearbox's share of the inventory.
  pub readonly share: Frozen<Inventory>,
  pub readonly stages: List<Stage>,
}
  claim is_buildable(@stages, @share.value)

pub spec fn is_buildable(stages: [Stage], inventory: Inventory) -> Bool {
  stages.size <= 3
    and (every i in 1..stages.size { stages[i - 1].driven.hole == stages[i].driver.hole })
    and every part: Part {
      times_used(stages, part) <= (inventory.counts.get(part) else 0)
    }
}

pub spec fn times_used(stages: [Stage], part: Part) -> Int {
  stages.count(stage => stage.driver.value == part)
    + stages.count(stage => stage.driven.value == part)
}

// Says that nobody who builds this many would find the bin short of a part.
pub spec fn has_enough(inventory: Inventory, stages: [Stage], gearboxes: Int) -> Bool {
  every part: Part {
    gearboxes * times_used(stages, part) <= (inventory.counts.get(part) else 0)
  }
}

// The motor by itself, which every arrangement starts from.
pub fn Arrangement.bare_motor(share: Frozen<Inventory>) -> Arrangement {
  claim result.stages.is_empty() and identical(result.share, share)

  Arrangement { share, stages: [] }
}

pub spec fn Arrangement.can_take(self, stage: Stage) -> Bool {
  is_buildable(@stages + [stage], @share.value)
}

// Returns none if the result couldn't be built.
pub fn Arrangement.followed_by(self, stage: Stage) -> Arrangement? {
  claim never panics
  claim (result is not none) == @can_take(stage)
  claim if result is some(longer) {
    longer.stages == @stages + [stage] and identical(longer.share, @share)
  }

  if @stages.size == max_stages { return none }
  if @stages.last() is some(last) and last.driven.hole != stage.driver.hole { return none }
  var stages = List<Stage>()
  stages.reserve(max_stages)  // The search builds millions of these, so each allocates just once.
  stages.extend(@stages)
  stages.push(stage)
  if count_uses(stages, stage.driver.value) > @share.owned(stage.driver.value) { return none }
  if count_uses(stages, stage.driven.value) > @share.owned(stage.driven.value) { return none }
  Arrangement { share: @share, stages }
}

pub fn Arrangement.has_spare(self, part: Part) -> Bool {
  count_uses(@stages, part) < @share.owned(part)
}

pub fn count_uses(stages: [Stage], part: Part) -> Int {
  claim result == times_used(stages, part)

  var uses_so_far = 0
  for stage in stages {
    if stage.driver.value == part { uses_so_far += 1 }
    if stage.driven.value == part { uses_so_far += 1 }
  }

  uses_so_far
}

// The product of the driven parts' teeth, and the product of the drivers'.
pub spec fn driven_product(stages: [Stage]) -> Int {
  last = stages.last() else return 1
  driven_product(stages[..stages.size - 1]) * last.driven.teeth
}

pub spec fn driver_product(stages: [Stage]) -> Int {
  last = stages.last() else return 1
  driver_product(stages[..stages.size - 1]) * last.driver.teeth
}

// Says that the terms are no larger than this many stages could make them.
pub spec fn fits_stages(ratio: Ratio, count: Int) -> Bool {
  largest = match count {
    0 => 1
    1 => 10_000
    2 => 100_000_000
    else => 1_000_000_000_000
  }

  ratio.motor <= largest and ratio.output <= largest
}

pub fn Arrangement.ratio(self) -> Ratio {
  claim never panics
  claim result.motor == driven_product(@stages) and result.output == driver_product(@stages)
  claim fits_stages(result, @stages.size)

  var ratio = Ratio { motor: 1, output: 1 }
  for at, stage in @stages {
    invariant fits_stages(ratio, at)

    ratio = ratio.times(stage.ratio())
  }

  ratio
}

// How the output turns compared with the motor, when both are seen from the same side.
pub type Direction = same | opposite

pub table Direction.after(self, kind: Kind) -> Direction {
  :same     | :gear     => :opposite
  :opposite | :gear     => :same
  :same     | :sprocket => :same
  :opposite | :sprocket => :opposite
}

// Follows the motor's turn from shaft to shaft. Gears in mesh turn opposite ways, and sprockets on
// a chain turn the same way.
pub spec fn turns_with_motor(stages: [Stage]) -> Bool {
  last = stages.last() else return true
  driver_does = turns_with_motor(stages[..stages.size - 1])
  match last.driven.tooth_size {
    :diametral_pitch(_) | :metric_module(_) => not driver_does
    :numbered_chain(_) | :metric_chain(_) => driver_does
  }
}

pub fn Arrangement.direction(self) -> Direction {
  claim (result is :same) == turns_with_motor(@stages)

  if @stages.count(stage => stage.kind() is :gear) % 2 == 0 { :same } else { :opposite }
}
