// Lets the search step over last stages that are too tight, without trying each of them again for
// every row.
part of search

// The stages `from..to` of a list of last stages.
data Run { from: Size, to: Size }

fn Run.empty(place: Size) -> Run { Run { from: place, to: place } }

// Says that the needs allow none of this run after `earlier`.
spec fn Run.is_tight(self, earlier: Stage, lasts: [Stage], needs: Needs) -> Bool {
  @from <= @to <= lasts.size
    and every at in @from..@to { not needs.allow_neighbors(earlier, lasts[at]) }
}

// This run if it reaches `place`, or else an empty one there.
fn Run.at(self, place: Size) -> Run {
  if @from <= place <= @to { self } else { Run.empty(place) }
}

// Takes in the tight stages on both sides.
fn Run.widened(self, earlier: Stage, lasts: [Stage], needs: Needs) -> Run {
  proved require @is_tight(earlier, lasts, needs)

  claim never panics
  claim result.is_tight(earlier, lasts, needs) and result.from <= @from and @to <= result.to

  var from = @from, to = @to
  while from > 0 and not needs.allow_neighbors(earlier, lasts[from - 1]) { from -= 1 }
  while to < lasts.size and not needs.allow_neighbors(earlier, lasts[to]) { to += 1 }
  Run { from, to }
}

// Picks out a group of middle stages, and the last stages that can follow them.
data Route { shaft: Hole, so_far: Direction, group: Label }

// The run that was last found after each middle stage. Rows are searched in order of ratio, so the
// next one usually needs the same run, and none goes back to an earlier one.
type TightRuns = Map<Route, List<Run>>

spec fn are_tight(runs: [Run], middles: [Stage], lasts: [Stage], needs: Needs) -> Bool {
  runs.size == middles.size and every at, run in runs { run.is_tight(middles[at], lasts, needs) }
}

spec fn Catalog.agrees_with(self, known: TightRuns) -> Bool {
  every route, runs in known {
    @middles.get(Label { hole: route.shaft }) is some(groups)
      and groups.get(route.group) is some(middles)
      and middles.size > 0
      and are_tight(runs, middles, @lasts_after(route.so_far, middles[0]), @needs)
  }
}
