// The stages that an inventory offers, filed so that the search can find what fits a shaft.
part of search

// Every pair of the inventory's parts that makes a stage. Each list is in order of ratio.
pub type Catalog {
  pub readonly bare_motor: Arrangement,
  stages: List<Stage>,
  by_driver_hole: Map<Hole, List<Stage>>,
  // By the driver's hole, and then by the driven part's.
  by_both_holes: Map<Hole, Map<Hole, List<Stage>>>,
}
  claim every stage: Stage {
    @stages.has(stage) == is_on_hand(stage, @bare_motor.inventory.value)
  }
  claim @bare_motor.stages.is_empty() and is_in_order(@stages)
  claim is_grouped(@by_driver_hole, @stages, :driver)
  claim every hole, group in @by_driver_hole {
    @by_both_holes.get(hole) is some(groups) and is_grouped(groups, group, :driven)
  }

spec fn is_on_hand(stage: Stage, inventory: Inventory) -> Bool {
  inventory.owned(stage.driver.value) > 0 and inventory.owned(stage.driven.value) > 0
}

type Side = driver | driven

fn hole_at(side: Side, stage: Stage) -> Hole {
  match side {
    :driver => stage.driver.hole
    :driven => stage.driven.hole
  }
}

spec fn is_in_order(stages: [Stage]) -> Bool {
  every later in 0..stages.size {
    every earlier in 0..later { not stages[later].ratio().is_below(stages[earlier].ratio()) }
  }
}

// Says that each stage is filed under its hole on this side, and that each group is in order.
spec fn is_grouped(groups: Map<Hole, List<Stage>>, stages: [Stage], side: Side) -> Bool {
  (every stage in stages {
    groups.get(hole_at(side, stage)) is some(group) and group.has(stage)
  })
    and every hole, group in groups {
      group.size > 0
        and is_in_order(group)
        and every stage in group { stages.has(stage) and hole_at(side, stage) == hole }
    }
}

pub fn Catalog.new(take inventory: Inventory) -> Catalog {
  claim identical(result.bare_motor.inventory.value, inventory)

  var stages = stages_among(parts_on_hand(inventory))
  stages.sort_with((a, b) => a.ratio().is_below(b.ratio()))
  by_driver_hole = group_by_hole(stages, :driver)
  var by_both_holes = Map<Hole, Map<Hole, List<Stage>>>()
  for hole, group in by_driver_hole { by_both_holes[hole] = group_by_hole(group, :driven) }

  bare_motor = Arrangement.bare_motor(Frozen.of(inventory))
  Catalog { bare_motor, stages, by_driver_hole, by_both_holes }
}

fn parts_on_hand(inventory: Inventory) -> List<Frozen<Part>> {
  claim every part: Frozen<Part> { result.has(part) == (inventory.owned(part.value) > 0) }

  inventory.counts.filter_map((part, count) => if count > 0 { some(Frozen.of(part)) } else { none })
}

fn stages_among(on_hand: [Frozen<Part>]) -> List<Stage> {
  claim every stage: Stage {
    result.has(stage) == (on_hand.has(stage.driver) and on_hand.has(stage.driven))
  }

  on_hand.flat_map(driver => on_hand.filter_map(driven => Stage.between(driver, driven)))
}

fn group_by_hole(stages: [Stage], side: Side) -> Map<Hole, List<Stage>> {
  proved require is_in_order(stages)

  claim is_grouped(result, stages, side)

  groups = stages.group_by(stage => hole_at(side, stage))
  prove every hole, group in groups { is_in_order(group) } by {
    filtering_keeps_order(stages, side, hole)
  }

  groups
}

// The stages whose driver fits this stage's output shaft.
fn Catalog.stages_after(self, stage: Stage) -> [Stage] {
  proved require @bare_motor.inventory.value.owned(stage.driven.value) > 0

  claim never panics
  claim result == @stages_on(stage.driven.hole) and is_in_order(result)
  claim every next in @stages {
    if next.driver.hole == stage.driven.hole { result.has(next) }
  }

  proof driven_part_can_drive(self, stage)
  @by_driver_hole.get(stage.driven.hole) else panic("a part that's driven can also drive")
}
