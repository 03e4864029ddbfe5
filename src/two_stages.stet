// Tries the finishes that add a middle stage and a last one, which is most of the search's work.
part of search

// Says that no finish of `start` by `middle` and one of `lasts` beats this score.
spec fn withstands_all(
  score: Score?,
  start: Arrangement,
  middle: Stage,
  lasts: Lasts,
  goal: Goal,
) -> Bool {
  opaque
  longer = start.followed_by(middle) else return true
  every last in lasts.stages { withstands(score, longer, last, goal) }
}

spec fn withstands_pairs(
  score: Score?,
  start: Arrangement,
  middles: [Stage],
  lasts: Lasts,
  goal: Goal,
) -> Bool {
  every middle in middles { withstands_all(score, start, middle, lasts, goal) }
}

// Says that of every middle stage that fits `start`'s output shaft.
spec fn withstands_middles(
  score: Score?,
  start: Arrangement,
  catalog: Catalog,
  goal: Goal,
) -> Bool {
  every middle in catalog.stages {
    if middle.driver.hole == output_hole(start) {
      withstands_all(score, start, middle, catalog.lasts_after(start.direction(), middle), goal)
    }
  }
}

// The middle stages come in groups, each of which the same last stages can follow.
fn Best.try_two_stages(
  edit self,
  catalog: Catalog,
  start: Arrangement,
  goal: Goal,
  edit blocked_runs: BlockedRuns,
) {
  proved require 0 < start.stages.size and start.stages.size + 2 <= max_stages
  proved require identical(start.share, catalog.bare_motor.share) and goal.needs == catalog.needs
  proved require catalog.agrees_with(blocked_runs)

  claim never panics
  claim @follows(old self, start, goal)
  claim withstands_middles(@score, start, catalog, goal)
  claim catalog.agrees_with(blocked_runs)

  shaft = output_hole(start)
  direction = start.direction()
  groups = catalog.middles.get(Label { hole: shaft }) else return
  for filed_as, middles in groups {
    invariant catalog.agrees_with(blocked_runs)
    invariant every label, group in groups {
      _rest.has(label)
        or withstands_pairs(@score, start, group, catalog.lasts_after(direction, group[0]), goal)
    }

    lasts = catalog.lasts_after(direction, middles[0])
    if @is_stranded(start, lasts) {
      proof rule_out_stranded(@score, start, middles, lasts, goal)
      continue
    }

    route = Route { shaft, so_far: direction, group: filed_as }
    edit runs = blocked_runs.get_or_insert_by(route, () => List.filled(middles.size, Run.empty(0)))
    @try_lowest_middle(start, middles, lasts, goal)
    @sweep_middles(start, middles, lasts, goal, edit runs)
  }

  proof groups_have_every_middle(catalog, shaft, groups, @score, start, goal)
}

// Says that `start` has taken the only part with the output's hole. With no best to rule them out,
// a sweep would try every pair of stages in vain.
fn Best.is_stranded(self, start: Arrangement, lasts: Lasts) -> Bool {
  @score is none and not lasts.stages.any(last => start.has_spare(last.driven.value))
}

// The sweep goes down from the highest middle stage. Without this head start, a target that's too
// low to reach would make each of them a new best.
fn Best.try_lowest_middle(
  edit self,
  start: Arrangement,
  middles: [Stage],
  lasts: Lasts,
  goal: Goal,
) {
  proved require start.stages.size + 2 <= max_stages and lasts.are_for(start, goal)

  claim never panics
  claim @follows(old self, start, goal)

  for middle in middles {
    if extended(start, middle, goal.needs) is some(lowest) {
      return @try_last_stages(lowest, lasts, goal)
    }
  }
}

// This is the hot loop. As the middle stages' ratio falls, the crossing only moves up.
fn Best.sweep_middles(
  edit self,
  start: Arrangement,
  middles: [Stage],
  lasts: Lasts,
  goal: Goal,
  edit runs: [Run],
) {
  proved require start.stages.size + 2 <= max_stages and lasts.are_for(start, goal)
  proved require is_in_order(middles) and are_blocked(runs, middles, lasts)

  claim never panics
  claim @follows(old self, start, goal)
  claim withstands_pairs(@score, start, middles, lasts, goal)
  claim are_blocked(runs, middles, lasts)

  start_ratio = start.ratio()
  highest = middles.last() else return
  var crossing = find_crossing(start_ratio.times(highest.ratio()), lasts.stages, goal.target)
  for at, middle in reverse middles {
    // No middle stage that's been passed leads to a better finish.
    invariant every i in at..middles.size { withstands_all(@score, start, middles[i], lasts, goal) }

    invariant @follows(old self, start, goal) and are_blocked(runs, middles, lasts)
    invariant is_below_before(
      crossing,
      start_ratio.times(middles[min(at, middles.size - 1)].ratio()),
      lasts.stages,
      goal.target,
    )

    so_far = start_ratio.times(middle.ratio())
    crossing = crossing_from(crossing, so_far, lasts.stages, goal.target)
    @try_middle(start, middle, so_far, crossing, lasts, goal, edit runs[at])
  }
}

// Says that the last stages before `place` leave this ratio below the target.
spec fn is_below_before(place: Size, so_far: Ratio, lasts: [Stage], target: Ratio) -> Bool {
  place <= lasts.size and (place == 0 or so_far.times(lasts[place - 1].ratio()).is_below(target))
}

// Finds the crossing by stepping up from an earlier one, which is seldom far from it.
inline fn crossing_from(earlier: Size, so_far: Ratio, lasts: [Stage], target: Ratio) -> Size {
  proved require has_small_terms(so_far) and is_in_order(lasts)
  proved require is_below_before(earlier, so_far, lasts, target)

  claim never panics
  claim crosses_in(so_far, lasts, Run.empty(result), target)

  var crossing = earlier
  while crossing < lasts.size and so_far.times(lasts[crossing].ratio()).is_below(target) {
    invariant is_below_before(crossing, so_far, lasts, target)

    crossing += 1
  }

  crossing
}

// This rules out most middle stages without building anything. For the others, it keeps the blocked
// run that it finds, for the next row to use.
inline fn Best.try_middle(
  edit self,
  start: Arrangement,
  middle: Stage,
  so_far: Ratio,
  crossing: Size,
  lasts: Lasts,
  goal: Goal,
  edit kept_run: Run,
) {
  proved require start.stages.size + 2 <= max_stages and lasts.are_for(start, goal)
  proved require so_far == start.ratio().times(middle.ratio())
  proved require crosses_in(so_far, lasts.stages, Run.empty(crossing), goal.target)
  proved require kept_run.is_blocked(middle, lasts)

  claim never panics
  claim @follows(old self, start, goal)
  claim withstands_all(@score, start, middle, lasts, goal)
  claim kept_run.is_blocked(middle, lasts)

  run = kept_run.at(crossing)
  proof crosses_in_any_run_around(crossing, run, so_far, lasts.stages, goal.target)
  if @is_closer_than_both_sides(run, so_far, lasts.stages, goal.target) {
    proof rule_out_middle(@score, start, middle, lasts, run, goal)
    return
  }

  longer = extended(start, middle, goal.needs) else return
  kept_run = run.widened(middle, lasts)
  proof crosses_in_any_run_around(crossing, kept_run, so_far, lasts.stages, goal.target)
  proof scores_add_up(longer, start, middle)
  @try_around(longer, lasts, kept_run, goal)
}

// Says that the last stage on each side of the run, if there is one, is too far from the target.
inline fn Best.is_closer_than_both_sides(
  self,
  run: Run,
  so_far: Ratio,
  lasts: [Stage],
  target: Ratio,
) -> Bool {
  (run.from == 0 or @is_closer_than(so_far.times(lasts[run.from - 1].ratio()), target))
    and (run.to == lasts.size or @is_closer_than(so_far.times(lasts[run.to].ratio()), target))
}
