// Lets the search step over last stages that can't follow a middle stage, without trying each of
// them again for every row.
part of search

// The stages that could end an arrangement, and what decides whether one can follow another stage.
data Lasts { stages: [Stage], needs: read Needs, share: read Inventory }

// Says that these are in order of ratio, and go by the same share and needs as the search does.
spec fn Lasts.are_for(self, start: Arrangement, goal: Goal) -> Bool {
  is_in_order(@stages) and identical(@share, start.share.value) and @needs == goal.needs
}

// Says that the two stages would have a tight part that isn't allowed, or both need a lone part.
fn Lasts.blocks(self, earlier: Stage, last: Stage) -> Bool {
  not @needs.allow_neighbors(earlier, last)
    or takes_the_only(earlier, last.driver.value, @share)
    or takes_the_only(earlier, last.driven.value, @share)
}

fn takes_the_only(stage: Stage, part: Part, share: Inventory) -> Bool {
  (stage.driver.value == part or stage.driven.value == part) and share.owned(part) == 1
}

// The stages `from..to` of a list of last stages.
data Run { from: Size, to: Size }

fn Run.empty(place: Size) -> Run { Run { from: place, to: place } }

// This run if it reaches `place`, or else an empty one there.
fn Run.at(self, place: Size) -> Run {
  if @from <= place <= @to { self } else { Run.empty(place) }
}

// Says that no stage in this run can follow `earlier`.
spec fn Run.is_blocked(self, earlier: Stage, lasts: Lasts) -> Bool {
  @from <= @to <= lasts.stages.size
    and every at in @from..@to { lasts.blocks(earlier, lasts.stages[at]) }
}

// Takes in the blocked stages on both sides.
fn Run.widened(self, earlier: Stage, lasts: Lasts) -> Run {
  proved require @is_blocked(earlier, lasts)

  claim never panics
  claim result.is_blocked(earlier, lasts) and result.from <= @from and @to <= result.to

  var from = @from, to = @to
  while from > 0 and lasts.blocks(earlier, lasts.stages[from - 1]) { from -= 1 }
  while to < lasts.stages.size and lasts.blocks(earlier, lasts.stages[to]) { to += 1 }
  Run { from, to }
}

// Picks out a group of middle stages, and the last stages that can follow them.
data Route { shaft: Hole, so_far: Direction, group: Label }

// The run that was last found after each middle stage. Rows are searched in order of ratio, so the
// next one usually needs the same run, and none goes back to an earlier one.
type BlockedRuns = Map<Route, List<Run>>

spec fn are_blocked(runs: [Run], middles: [Stage], lasts: Lasts) -> Bool {
  runs.size == middles.size and every at, run in runs { run.is_blocked(middles[at], lasts) }
}

spec fn Catalog.agrees_with(self, blocked_runs: BlockedRuns) -> Bool {
  every route, runs in blocked_runs {
    @middles.get(Label { hole: route.shaft }) is some(groups)
      and groups.get(route.group) is some(middles)
      and middles.size > 0
      and are_blocked(runs, middles, @lasts_after(route.so_far, middles[0]))
  }
}
