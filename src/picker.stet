// Narrowing stage by stage: which stages are open, and which arrangement is selected.
part proofs/picker

import ./arrangement { Arrangement, Stage, has_enough, max_stages }
import ./inventory { Inventory }
import ./needs { Needs, fits }
import ./ratio { Ratio }
import ./search {
  Catalog, Obstacle, is_best_of_row, is_better, is_complete, is_finish_of, is_fitting_finish,
  is_ranked, share_a_row,
}

// The large values are Frozen because the event loop copies the state for each key.
pub data Level { opened: Arrangement, ways: Frozen<List<Arrangement>>, selected: Size }

pub type Picker {
  catalog: Frozen<Catalog>,
  pub readonly target: Ratio,
  pub readonly level: Level,
  earlier_levels: List<Level>,
  // Why there are no rows, if there aren't.
  pub readonly obstacle: Obstacle?,
}
  claim is_sound(@level, @catalog.value, @target)
  claim every level in @earlier_levels { is_sound(level, @catalog.value, @target) }
  claim every method {
    identical(@catalog, old @catalog) and @obstacle == old @obstacle
  }

// Says that the list is the right one for this inventory, these needs, this target and the open
// stages, and that a row is selected if there is one.
spec fn is_sound(level: Level, catalog: Catalog, target: Ratio) -> Bool {
  ways = level.ways.value
  identical(level.opened.share, catalog.bare_motor.share)
    and level.opened.stages.size < max_stages
    and level.selected < max(ways.size, 1)
    and is_ranked(ways, target)
    and is_complete(ways, level.opened, catalog.needs)
    and every way in ways {
      is_fitting_finish(way, level.opened, catalog.needs)
        and is_best_of_row(way, level.opened, target, catalog.needs)
    }
}

pub fn Picker.new(catalog: Frozen<Catalog>, target: Ratio) -> Picker {
  claim identical(result.level.opened, catalog.bare_motor) and result.target == target
  claim result.level.selected == 0 and result.needs() == catalog.needs
  claim identical(result.inventory(), catalog.inventory)
  claim (result.obstacle is not none) == result.level.ways.value.is_empty()
  claim if result.obstacle is some(reason) { catalog.is_explained_by(reason) }

  opened = catalog.bare_motor
  ways = Frozen.of(catalog.ways_to_finish(opened, target))
  obstacle = if ways.value.is_empty() { some(catalog.obstacle(target)) } else { none }
  level = Level { opened, ways, selected: 0 }
  Picker { catalog, target, level, earlier_levels: [], obstacle }
}

pub fn Picker.needs(self) -> Needs { @catalog.needs }

pub spec fn Picker.inventory(self) -> Frozen<Inventory> { @catalog.inventory }

// This is none if nothing that can be built fits.
pub fn Picker.selection(self) -> Arrangement? {
  claim (result is none) == @level.ways.value.is_empty()
  claim if result is some(way) { identical(way, @level.ways.value[@level.selected]) }
  claim if result is some(way) { fits(way.stages, @needs()) }
  claim if result is some(way) {
    has_enough(@inventory().value, way.stages, @needs().gearboxes)
  }

  selection = try @level.ways.value.get(@level.selected)
  proof search.share_is_exact(@catalog.value, selection.stages)
  selection
}

pub fn Picker.select(edit self, row: Size) {
  proved require row == 0 or row < @level.ways.value.size

  claim identical(self, Picker { ..old self, level: Level { ..old @level, selected: row } })

  @level.selected = row
}

// The selection's first stage that isn't open yet. A third stage has nothing after it to show.
pub fn Picker.stage_to_open(self) -> Stage? {
  open_count = @level.opened.stages.size
  if open_count + 1 == max_stages { return none }
  (try @selection()).stages.get(open_count)
}

// The same arrangement stays selected.
pub fn Picker.open(edit self) {
  claim never panics
  claim identical(@selection(), (old self).selection()) and @target == old @target
  claim if (old self).stage_to_open() is some(stage) {
    @level.opened.stages == old @level.opened.stages + [stage]
      and identical(@earlier_levels, old @earlier_levels + [old @level])
  } else {
    identical(self, old self)
  }

  selection = @selection() else return
  stage = @stage_to_open() else return
  proof search.next_stage_fits(selection, @level.opened)
  opened = @level.opened.followed_by(stage) else panic("the selection begins with these stages")
  proof stays_best_when_opened(selection, @level.opened, opened, @target, @catalog.needs)
  level = Level.showing(selection, opened, @catalog.value, @target)
  @earlier_levels.push(replace(edit @level, level))
}

// Lists the ways to finish `opened`, with `selection` among them and selected.
fn Level.showing(
  selection: Arrangement,
  opened: Arrangement,
  catalog: Catalog,
  target: Ratio,
) -> Level {
  proved require identical(opened.share, catalog.bare_motor.share)
  proved require opened.stages.size < max_stages
  proved require is_fitting_finish(selection, opened, catalog.needs)
  proved require is_best_of_row(selection, opened, target, catalog.needs)

  claim never panics
  claim is_sound(result, catalog, target) and identical(result.opened, opened)
  claim result.ways.value.get(result.selected) is some(way) and identical(way, selection)

  var ways = catalog.ways_to_finish(opened, target)
  next = opened.stages.size
  selected = ways.find_where(way => way.stages.get(next) == selection.stages.get(next))
    else panic("every next stage has a row")

  // The search is free to give any of the finishes that tie, so it may not be the selected one.
  proof a_tie_can_stand_in(ways, selected, selection, opened, target, catalog.needs)
  ways[selected] = selection
  Level { opened, ways: Frozen.of(ways), selected }
}

pub fn Picker.can_go_back(self) -> Bool { not @earlier_levels.is_empty() }

pub fn Picker.go_back(edit self) {
  claim @target == old @target
  claim if (old self).can_go_back() {
    identical(@earlier_levels + [@level], old @earlier_levels)
  } else {
    identical(self, old self)
  }

  if @earlier_levels.pop() is some(level) { @level = level }
}
