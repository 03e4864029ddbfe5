// Finds one row's best finish, without trying most of them.
//
// The last stages are in order of ratio, so only those near where they cross the target can beat
// the best so far. src/two_stages.stet does that for each middle stage.
part of search

data Goal { target: Ratio, needs: Needs }

// The best finish that fits, if one's been found so far.
type Best { arrangement: Arrangement? = none, score: Score? = none }
  claim if @arrangement is some(way) { @score == Score.of(way) } else { @score is none }

// Any score is better than having none.
fn Score.improves_on(self, best: Score?, target: Ratio) -> Bool {
  if best is some(other) { @beats(other, target) } else { true }
}

spec fn is_no_worse(later: Score?, earlier: Score?, goal: Goal) -> Bool {
  opaque
  not (earlier is some(score) and score.improves_on(later, goal.target))
}

// Says that `start` and `last` can't be built, don't fit, or don't beat this score.
spec fn withstands(score: Score?, start: Arrangement, last: Stage, goal: Goal) -> Bool {
  opaque
  start.stages.size == max_stages
    or not start.can_take(last)
    or not fits(start.stages + [last], goal.needs)
    or not Score.of(start).plus(last).improves_on(score, goal.target)
}

spec fn Best.finishes(self, start: Arrangement, goal: Goal) -> Bool {
  if @arrangement is some(way) { is_fitting_finish(way, start, goal.needs) } else { true }
}

// Says that this is still `earlier`, or else a finish of `start` that's at least as good.
spec fn Best.follows(self, earlier: Best, start: Arrangement, goal: Goal) -> Bool {
  (identical(self, earlier) or @finishes(start, goal)) and is_no_worse(@score, earlier.score, goal)
}

// Says that no finish of `start` that fits is better than `best`, or that without one, none fits.
spec fn is_unbeaten(best: Arrangement?, start: Arrangement, goal: Goal) -> Bool {
  every finish: Arrangement {
    if is_fitting_finish(finish, start, goal.needs) {
      best is some(way) and not is_better(finish, way, goal.target)
    }
  }
}

// Returns the best arrangement that begins with `start` and fits, which may be `start` itself.
fn Catalog.best_finish(
  self,
  start: Arrangement,
  target: Ratio,
  edit blocked_runs: BlockedRuns,
) -> Arrangement? {
  require not start.stages.is_empty()
  proved require identical(start.share, @bare_motor.share) and @agrees_with(blocked_runs)

  claim never panics
  claim @agrees_with(blocked_runs)
  claim if result is some(way) { is_fitting_finish(way, start, @needs) }
  claim is_unbeaten(result, start, Goal { target, needs: @needs })

  if not @needs.allow_first(start.stages[0]) { return none }
  goal = Goal { target, needs: @needs }
  var best = Best {}
  if @needs.are_met_by(start) { best = Best { arrangement: start, score: Score.of(start) } }

  if start.stages.size + 1 <= @needs.most_stages {
    best.try_last_stages(start, @lasts_on(output_hole(start), start.direction()), goal)
  }

  // Two more stages couldn't beat a shorter finish that's exact.
  if start.stages.size + 2 <= @needs.most_stages
      and not best.is_exact_within(start.stages.size + 1, target) {
    best.try_two_stages(self, start, goal, edit blocked_runs)
  }

  proof no_finish_is_better(self, best, start, goal)
  best.arrangement
}

fn output_hole(start: Arrangement) -> read Hole {
  require not start.stages.is_empty()

  start.stages[start.stages.size - 1].driven.hole
}

// Returns none if the result couldn't be built, or if it gains a tight part that isn't allowed.
fn extended(start: Arrangement, next: Stage, needs: Needs) -> Arrangement? {
  if start.stages.last() is some(end) and not needs.allow_neighbors(end, next) { return none }
  start.followed_by(next)
}

// The crossing is the first of `lasts` that wouldn't leave the ratio so far below the target.
fn find_crossing(so_far: Ratio, lasts: [Stage], target: Ratio) -> Size {
  proved require has_small_terms(so_far) and is_in_order(lasts)

  claim never panics
  claim crosses_in(so_far, lasts, Run.empty(result), target)

  lasts.partition_point(last => so_far.times(last.ratio()).is_below(target))
}

// Tries the finishes that add one stage to `start`.
fn Best.try_last_stages(edit self, start: Arrangement, lasts: Lasts, goal: Goal) {
  proved require 0 < start.stages.size < max_stages and lasts.are_for(start, goal)

  claim never panics
  claim @follows(old self, start, goal)
  claim every last in lasts.stages { withstands(@score, start, last, goal) }

  so_far = start.ratio()
  crossing = find_crossing(so_far, lasts.stages, goal.target)
  end = start.stages[start.stages.size - 1]
  run = Run.empty(crossing).widened(end, lasts)
  @try_around(start, lasts, run, goal)
}

// The last stages are in order of ratio, so this starts from the blocked run where they cross the
// target, and works outward until they're too far from it. It can't stop at the nearest, whose
// parts may be in use.
fn Best.try_around(edit self, start: Arrangement, lasts: Lasts, run: Run, goal: Goal) {
  proved require 0 < start.stages.size < max_stages and lasts.are_for(start, goal)
  proved require crosses_in(start.ratio(), lasts.stages, run, goal.target)
  proved require run.is_blocked(start.stages[start.stages.size - 1], lasts)

  claim never panics
  claim @follows(old self, start, goal)
  claim every last in lasts.stages { withstands(@score, start, last, goal) }

  so_far = Score.of(start)

  // Nothing inside the run can follow `start`.
  proof rule_out_blocked(@score, start, lasts, run, goal)
  for at in run.to..lasts.stages.size {
    invariant every i in run.from..at { withstands(@score, start, lasts.stages[i], goal) }

    if not @offer(start, lasts.stages[at], so_far.plus(lasts.stages[at]), goal) {
      proof rule_out_higher(@score, start, lasts.stages, run, at, goal)
      break
    }
  }

  for at in reverse 0..run.from {
    invariant @follows(old self, start, goal)

    // Everything above has been tried or ruled out.
    invariant every i in at..lasts.stages.size { withstands(@score, start, lasts.stages[i], goal) }

    if not @offer(start, lasts.stages[at], so_far.plus(lasts.stages[at]), goal) {
      proof rule_out_lower(@score, start, lasts.stages, run, at, goal)
      break
    }
  }
}

// Keeps `start` and `last` if they're better, can be built and fit. Returns false if they're
// farther from the target than the best is.
fn Best.offer(edit self, start: Arrangement, last: Stage, score: Score, goal: Goal) -> Bool {
  proved require start.stages.size < max_stages and score == Score.of(start).plus(last)

  claim never panics
  claim @follows(old self, start, goal)
  claim withstands(@score, start, last, goal)
  claim result or is_too_far(score.ratio, @score, goal)

  if @is_closer_than(score.ratio, goal.target) { return false }
  if score.improves_on(@score, goal.target)
      and extended(start, last, goal.needs) is some(arrangement)
      and goal.needs.are_met_by(arrangement) {
    proof scores_add_up(arrangement, start, last)
    self = Best { arrangement, score }
  }

  true
}

fn Best.is_closer_than(self, ratio: Ratio, target: Ratio) -> Bool {
  @score is some(score) and score.ratio.closeness(ratio, target) is :closer
}

fn Best.is_exact_within(self, stage_count: Int, target: Ratio) -> Bool {
  @score is some(score)
    and score.stage_count <= stage_count
    and target.closeness(score.ratio, target) is :tied
}
