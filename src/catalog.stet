// The stages that an inventory offers, filed so that the search can find what fits a shaft and
// the needs.
part of search

// Every pair of the inventory's parts that makes a stage. Each list is in order of ratio.
pub type Catalog {
  // All that the team owns.
  pub readonly inventory: Frozen<Inventory>,
  all_stages: Frozen<List<Stage>>,
  // This and the lists below draw only on one gearbox's share of the inventory.
  pub readonly bare_motor: Arrangement,
  pub readonly needs: Needs,
  stages: List<Stage>,
  // By the driver's hole, and then by the driven part's.
  middles: Map<Label, Groups>,
  // Those that could be built and have the right output hole, by the driver's hole.
  lasts: Groups,
}
  claim has_every_stage(@all_stages.value, @inventory.value) and is_in_order(@all_stages.value)
  claim identical(@bare_motor.share.value, @inventory.share(@needs.gearboxes))
  claim @bare_motor.share.is_share_of(@inventory.value, @needs.gearboxes)
  claim has_every_stage(@stages, @bare_motor.share.value)
  claim @bare_motor.stages.is_empty() and is_in_order(@stages)
  claim has_every_middle(@middles, @stages, @needs)
  claim is_grouped(@lasts, last_stages(@stages, @bare_motor, @needs), filing_for(:driver, @needs))

spec fn has_every_stage(stages: [Stage], inventory: Inventory) -> Bool {
  every stage: Stage { stages.has(stage) == is_on_hand(stage, inventory) }
}

spec fn is_on_hand(stage: Stage, inventory: Inventory) -> Bool {
  inventory.owned(stage.driver.value) > 0 and inventory.owned(stage.driven.value) > 0
}

type Side = driver | driven

// Stages are filed by their hole on one side, and perhaps by their kind too.
data Filing { side: Side, is_by_kind: Bool = false }
data Label { hole: Hole, kind: Kind? = none }
type Groups = Map<Label, List<Stage>>

// If the direction matters, gears are kept apart from chains, so that a group all turns one way.
fn filing_for(side: Side, needs: Needs) -> Filing {
  Filing { side, is_by_kind: needs.turns is not none }
}

fn Filing.label(self, stage: Stage) -> Label {
  hole = match @side {
    :driver => stage.driver.hole
    :driven => stage.driven.hole
  }

  Label { hole, kind: if @is_by_kind { stage.kind() } else { none } }
}

spec fn is_in_order(stages: [Stage]) -> Bool {
  every later in 0..stages.size {
    every earlier in 0..later { not stages[later].ratio().is_below(stages[earlier].ratio()) }
  }
}

// Says that each stage is filed under its label, and that each group is in order.
spec fn is_grouped(groups: Groups, stages: [Stage], filing: Filing) -> Bool {
  is_filed(groups, filing) and every stage in stages {
    groups.get(filing.label(stage)) is some(group) and group.has(stage)
  }
}

spec fn is_filed(groups: Groups, filing: Filing) -> Bool {
  every label, group in groups {
    group.size > 0 and is_in_order(group) and every stage in group { filing.label(stage) == label }
  }
}

spec fn has_every_middle(middles: Map<Label, Groups>, stages: [Stage], needs: Needs) -> Bool {
  filing = filing_for(:driven, needs)
  (every _, groups in middles { is_filed(groups, filing) }) and every stage in stages {
    middles.get(Label { hole: stage.driver.hole }) is some(groups)
      and groups.get(filing.label(stage)) is some(group)
      and group.has(stage)
  }
}

pub fn Catalog.new(take inventory: Inventory) -> Catalog {
  claim identical(result.inventory.value, inventory) and result.needs == Needs {}

  var stages = stages_among(parts_on_hand(inventory))
  stages.sort_with((a, b) => a.ratio().is_below(b.ratio()))
  Catalog.filed(Frozen.of(inventory), Frozen.of(stages), Needs {})
}

pub fn Catalog.with_needs(self, needs: Needs) -> Catalog {
  claim identical(result.inventory, @inventory) and result.needs == needs

  Catalog.filed(@inventory, @all_stages, needs)
}

fn Catalog.filed(
  inventory: Frozen<Inventory>,
  all_stages: Frozen<List<Stage>>,
  needs: Needs,
) -> Catalog {
  proved require has_every_stage(all_stages.value, inventory.value)
    and is_in_order(all_stages.value)

  claim identical(result.inventory, inventory) and result.needs == needs

  share = Frozen.of(inventory.share(needs.gearboxes))
  stages = stages_within(all_stages.value, share.value)
  middles = middle_groups(stages, needs)
  bare_motor = Arrangement.bare_motor(share)
  lasts = grouped(last_stages(stages, bare_motor, needs), filing_for(:driver, needs))
  Catalog { inventory, all_stages, bare_motor, needs, stages, middles, lasts }
}

fn stages_within(stages: [Stage], share: Inventory) -> List<Stage> {
  proved require is_in_order(stages)

  claim is_in_order(result)
  claim every stage: Stage {
    result.has(stage) == (stages.has(stage) and is_on_hand(stage, share))
  }

  stages.filter(
    stage => share.owned(stage.driver.value) > 0 and share.owned(stage.driven.value) > 0
  )
}

fn parts_on_hand(inventory: Inventory) -> List<Frozen<Part>> {
  claim every part: Frozen<Part> { result.has(part) == (inventory.owned(part.value) > 0) }

  inventory.counts.filter_map((part, count) => if count > 0 { some(Frozen.of(part)) } else { none })
}

fn stages_among(on_hand: [Frozen<Part>]) -> List<Stage> {
  claim every stage: Stage {
    result.has(stage) == (on_hand.has(stage.driver) and on_hand.has(stage.driven))
  }

  var stages = List<Stage>()
  for at, driver in on_hand {
    invariant every stage: Stage {
      stages.has(stage) == (on_hand[..at].has(stage.driver) and on_hand.has(stage.driven))
    }

    stages.append(on_hand.filter_map(driven => Stage.between(driver, driven)))
  }

  stages
}

fn middle_groups(stages: [Stage], needs: Needs) -> Map<Label, Groups> {
  proved require is_in_order(stages)

  claim has_every_middle(result, stages, needs)

  filing = filing_for(:driven, needs)
  by_driver = grouped(stages, Filing { side: :driver })
  var middles = Map<Label, Groups>()
  for label, group in by_driver {
    invariant every _, groups in middles { is_filed(groups, filing) }
    invariant every shaft, on_shaft in by_driver {
      _rest.has(shaft)
        or (middles.get(shaft) is some(groups) and is_grouped(groups, on_shaft, filing))
    }

    middles[label] = grouped(group, filing)
  }

  prove every stage in stages {
    middles.get(Label { hole: stage.driver.hole }) is some(groups)
      and groups.get(filing.label(stage)) is some(group)
      and group.has(stage)
  } by {
    prove by_driver.get(Label { hole: stage.driver.hole }) is some(on_shaft) and on_shaft.has(stage)
  }

  middles
}

// A part that we have only one of can't mesh with itself. If that stage were kept, the search would
// go on hoping for it after every other.
fn last_stages(stages: [Stage], bare_motor: Arrangement, needs: Needs) -> List<Stage> {
  stages.filter(stage => needs.allow_last(stage) and bare_motor.followed_by(stage) is not none)
}

fn grouped(stages: [Stage], filing: Filing) -> Groups {
  proved require is_in_order(stages)

  claim is_grouped(result, stages, filing)

  groups = stages.group_by(stage => filing.label(stage))
  prove every label, group in groups { is_in_order(group) } by {
    filtering_keeps_order(stages, filing, label)
  }

  groups
}

// The stages that fit a shaft that turns this way, and give the output its hole and direction.
fn Catalog.lasts_on(self, shaft: Hole, so_far: Direction) -> Lasts {
  claim never panics
  claim is_in_order(result.stages)

  stages = @lasts.get(Label { hole: shaft, kind: @needs.last_kind(so_far) }) else []
  Lasts { stages, needs: @needs, share: @bare_motor.share.value }
}

fn Catalog.lasts_after(self, so_far: Direction, middle: Stage) -> Lasts {
  @lasts_on(middle.driven.hole, so_far.after(middle.kind()))
}
