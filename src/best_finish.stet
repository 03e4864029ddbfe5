// Finds one row's best finish, without trying most of them.
part of search

data Goal { target: Ratio, needs: Needs }

// The best finish that fits, if one's been found so far.
type Best { arrangement: Arrangement? = none, score: Score? = none }
  claim if @arrangement is some(way) { @score == Score.of(way) } else { @score is none }

// Any score is better than having none.
fn Score.improves_on(self, best: Score?, target: Ratio) -> Bool {
  if best is some(other) { @beats(other, target) } else { true }
}

spec fn is_no_worse(later: Score?, earlier: Score?, goal: Goal) -> Bool {
  opaque
  not (earlier is some(score) and score.improves_on(later, goal.target))
}

// Says that `start` and `last` can't be built, don't fit, or don't beat this score.
spec fn withstands(score: Score?, start: Arrangement, last: Stage, goal: Goal) -> Bool {
  opaque
  start.stages.size == max_stages
    or not start.can_take(last)
    or not fits(start.stages + [last], goal.needs)
    or not Score.of(start).plus(last).improves_on(score, goal.target)
}

// The same of `start`, `middle` and each of `lasts`.
spec fn withstands_all(
  score: Score?,
  start: Arrangement,
  middle: Stage,
  lasts: Lasts,
  goal: Goal,
) -> Bool {
  opaque
  longer = start.followed_by(middle) else return true
  every last in lasts.stages { withstands(score, longer, last, goal) }
}

spec fn withstands_pairs(
  score: Score?,
  start: Arrangement,
  middles: [Stage],
  lasts: Lasts,
  goal: Goal,
) -> Bool {
  every middle in middles { withstands_all(score, start, middle, lasts, goal) }
}

spec fn Best.finishes(self, start: Arrangement, goal: Goal) -> Bool {
  if @arrangement is some(way) { is_fitting_finish(way, start, goal.needs) } else { true }
}

// Says that this is still `earlier`, or else a finish of `start` that's at least as good.
spec fn Best.follows(self, earlier: Best, start: Arrangement, goal: Goal) -> Bool {
  (identical(self, earlier) or @finishes(start, goal)) and is_no_worse(@score, earlier.score, goal)
}

// Says that no finish of `start` that fits is better than `best`, or that without one, none fits.
spec fn is_unbeaten(best: Arrangement?, start: Arrangement, goal: Goal) -> Bool {
  every finish: Arrangement {
    if is_fitting_finish(finish, start, goal.needs) {
      best is some(way) and not is_better(finish, way, goal.target)
    }
  }
}

// Returns the best arrangement that begins with `start` and fits, which may be `start` itself.
fn Catalog.best_finish(
  self,
  start: Arrangement,
  target: Ratio,
  edit blocked_runs: BlockedRuns,
) -> Arrangement? {
  require not start.stages.is_empty()
  proved require identical(start.share, @bare_motor.share) and @agrees_with(blocked_runs)

  claim never panics
  claim @agrees_with(blocked_runs)
  claim if result is some(way) { is_fitting_finish(way, start, @needs) }
  claim is_unbeaten(result, start, Goal { target, needs: @needs })

  if not @needs.allow_first(start.stages[0]) { return none }
  goal = Goal { target, needs: @needs }
  var best = Best {}
  if @needs.are_met_by(start) { best = Best { arrangement: start, score: Score.of(start) } }

  shaft = start.stages[start.stages.size - 1].driven.hole
  direction = start.direction()
  if start.stages.size + 1 <= @needs.most_stages {
    best.try_last_stages(start, @lasts_on(shaft, direction), goal)
  }

  spec after_one = best.score
  if start.stages.size + 2 <= @needs.most_stages
      and @middles.get(Label { hole: shaft }) is some(groups) {
    for filed_as, middles in groups {
      invariant @agrees_with(blocked_runs)
      invariant best.finishes(start, goal) and is_no_worse(best.score, after_one, goal)
      invariant every label, group in groups {
        _rest.has(label)
          or withstands_pairs(best.score, start, group, @lasts_after(direction, group[0]), goal)
      }

      route = Route { shaft, so_far: direction, group: filed_as }
      edit runs =
        blocked_runs.get_or_insert_by(route, () => List.filled(middles.size, Run.empty(0)))
      best.try_two_stages(start, middles, @lasts_after(direction, middles[0]), goal, edit runs)
    }

    proof groups_have_every_middle(self, shaft, groups, best.score, start, goal)
  }

  proof no_finish_is_better(self, best, start, goal)
  best.arrangement
}

// Returns none if the result couldn't be built, or if it gains a tight part that isn't allowed.
fn extended(start: Arrangement, next: Stage, needs: Needs) -> Arrangement? {
  if start.stages.last() is some(end) and not needs.allow_neighbors(end, next) { return none }
  start.followed_by(next)
}

// This is the hot loop, so it rules out most middle stages without building anything. As their
// ratio falls, the place where the last stages cross the target only moves up.
fn Best.try_two_stages(
  edit self,
  start: Arrangement,
  middles: [Stage],
  lasts: Lasts,
  goal: Goal,
  edit runs: [Run],
) {
  proved require start.stages.size + 2 <= max_stages
    and is_in_order(middles)
    and lasts.are_for(start, goal)
  proved require are_blocked(runs, middles, lasts)

  claim never panics
  claim @follows(old self, start, goal)
  claim withstands_pairs(@score, start, middles, lasts, goal)
  claim are_blocked(runs, middles, lasts)

  // Nothing here could beat a shorter finish that's exact.
  if @score is some(score)
      and score.stage_count < start.stages.size + 2
      and goal.target.closeness(score.ratio, goal.target) is :tied {
    return
  }

  // If `start` has taken the only part with the output's hole, no best would ever rule any out.
  if @score is none and not lasts.stages.any(last => start.has_spare(last.driven.value)) { return }

  // Without this, a target that's too low to reach would make every middle stage a new best.
  for middle in middles {
    lowest = extended(start, middle, goal.needs) else continue
    @try_last_stages(lowest, lasts, goal)
    break
  }

  start_ratio = start.ratio()
  highest = middles.last() else return
  var crossing = lasts.stages.partition_point(last => {
    start_ratio.times(highest.ratio()).times(last.ratio()).is_below(goal.target)
  })

  for at, middle in reverse middles {
    // No middle stage that's been passed leads to a better finish.
    invariant every i in at..middles.size { withstands_all(@score, start, middles[i], lasts, goal) }

    invariant are_blocked(runs, middles, lasts)
    invariant 0 <= crossing <= lasts.stages.size
    invariant crossing == 0
      or start_ratio
        .times(middles[min(at, middles.size - 1)].ratio())
        .times(lasts.stages[crossing - 1].ratio())
        .is_below(goal.target)

    so_far = start_ratio.times(middle.ratio())
    while crossing < lasts.stages.size
        and so_far.times(lasts.stages[crossing].ratio()).is_below(goal.target) {
      invariant crossing == 0
        or so_far.times(lasts.stages[crossing - 1].ratio()).is_below(goal.target)

      crossing += 1
    }

    run = runs[at].at(crossing)
    proof crosses_in_any_run_around(crossing, run, so_far, lasts.stages, goal.target)
    if @is_closer_than_both_sides(run, so_far, lasts, goal.target) {
      proof rule_out_middle(@score, start, middle, lasts, run, goal)
      continue
    }

    longer = extended(start, middle, goal.needs) else continue
    runs[at] = run.widened(middle, lasts)
    proof crosses_in_any_run_around(crossing, runs[at], so_far, lasts.stages, goal.target)
    proof scores_add_up(longer, start, middle)
    @try_around(longer, lasts, runs[at], goal)
  }
}

fn Best.try_last_stages(edit self, start: Arrangement, lasts: Lasts, goal: Goal) {
  proved require 0 < start.stages.size < max_stages and lasts.are_for(start, goal)

  claim never panics
  claim @follows(old self, start, goal)
  claim every last in lasts.stages { withstands(@score, start, last, goal) }

  so_far = Score.of(start)
  crossing = lasts.stages.partition_point(stage => so_far.plus(stage).ratio.is_below(goal.target))
  end = start.stages[start.stages.size - 1]
  run = Run.empty(crossing).widened(end, lasts)
  proof crosses_in_any_run_around(crossing, run, so_far.ratio, lasts.stages, goal.target)
  @try_around(start, lasts, run, goal)
}

// The last stages are in order of ratio, so this starts from the blocked run where they cross the
// target, and works outward until they're too far from it. It can't stop at the nearest, whose
// parts may be in use.
fn Best.try_around(edit self, start: Arrangement, lasts: Lasts, run: Run, goal: Goal) {
  proved require 0 < start.stages.size < max_stages and lasts.are_for(start, goal)
  proved require crosses_in(start.ratio(), lasts.stages, run, goal.target)
  proved require run.is_blocked(start.stages[start.stages.size - 1], lasts)

  claim never panics
  claim @follows(old self, start, goal)
  claim every last in lasts.stages { withstands(@score, start, last, goal) }

  so_far = Score.of(start)

  // Nothing inside the run can follow `start`.
  proof rule_out_blocked(@score, start, lasts, run, goal)
  for at in run.to..lasts.stages.size {
    invariant every i in run.from..at { withstands(@score, start, lasts.stages[i], goal) }

    if not @offer(start, lasts.stages[at], so_far.plus(lasts.stages[at]), goal) {
      proof rule_out_higher(@score, start, lasts.stages, run, at, goal)
      break
    }
  }

  for at in reverse 0..run.from {
    invariant @follows(old self, start, goal)

    // Everything above has been tried or ruled out.
    invariant every i in at..lasts.stages.size { withstands(@score, start, lasts.stages[i], goal) }

    if not @offer(start, lasts.stages[at], so_far.plus(lasts.stages[at]), goal) {
      proof rule_out_lower(@score, start, lasts.stages, run, at, goal)
      break
    }
  }
}

// Keeps `start` and `last` if they're better, can be built and fit. Returns false if they're
// farther from the target than the best is.
fn Best.offer(edit self, start: Arrangement, last: Stage, score: Score, goal: Goal) -> Bool {
  proved require start.stages.size < max_stages and score == Score.of(start).plus(last)

  claim never panics
  claim @follows(old self, start, goal)
  claim withstands(@score, start, last, goal)
  claim result or is_too_far(score.ratio, @score, goal)

  if @is_closer_than(score.ratio, goal.target) { return false }
  if score.improves_on(@score, goal.target)
      and extended(start, last, goal.needs) is some(arrangement)
      and goal.needs.are_met_by(arrangement) {
    proof scores_add_up(arrangement, start, last)
    self = Best { arrangement, score }
  }

  true
}

fn Best.is_closer_than(self, ratio: Ratio, target: Ratio) -> Bool {
  @score is some(score) and score.ratio.closeness(ratio, target) is :closer
}

// Says that the last stage on each side of the run, if there is one, is too far from the target.
inline fn Best.is_closer_than_both_sides(
  self,
  run: Run,
  so_far: Ratio,
  lasts: Lasts,
  target: Ratio,
) -> Bool {
  (run.from == 0 or @is_closer_than(so_far.times(lasts.stages[run.from - 1].ratio()), target))
    and (run.to == lasts.stages.size
      or @is_closer_than(so_far.times(lasts.stages[run.to].ratio()), target))
}
