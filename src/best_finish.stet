// Finds one row's best finish, without trying most of them.
part of search

// The best finish that's been found so far.
type Best { arrangement: Arrangement, score: Score }
  claim @score == Score.of(@arrangement)

spec fn is_no_worse(later: Score, earlier: Score, target: Ratio) -> Bool {
  opaque
  not earlier.beats(later, target)
}

// Says that `start` and `last` can't be built, or don't beat this score.
spec fn withstands(score: Score, start: Arrangement, last: Stage, target: Ratio) -> Bool {
  opaque
  start.stages.size == max_stages
    or not start.can_take(last)
    or not Score.of(start).plus(last).beats(score, target)
}

// The same of `start`, `middle` and each of `lasts`.
spec fn withstands_all(
  score: Score,
  start: Arrangement,
  middle: Stage,
  lasts: [Stage],
  target: Ratio,
) -> Bool {
  opaque
  longer = start.followed_by(middle) else return true
  every last in lasts { withstands(score, longer, last, target) }
}

spec fn withstands_pairs(
  score: Score,
  start: Arrangement,
  middles: [Stage],
  lasts: [Stage],
  target: Ratio,
) -> Bool {
  every middle in middles { withstands_all(score, start, middle, lasts, target) }
}

// Says that this is still `earlier`, or else a finish of `start` that's at least as good.
spec fn Best.follows(self, earlier: Best, start: Arrangement, target: Ratio) -> Bool {
  (identical(self, earlier) or is_finish_of(@arrangement, start))
    and is_no_worse(@score, earlier.score, target)
}

// Says that nothing that could be built from `start` is better than `way`.
spec fn is_unbeaten(way: Arrangement, start: Arrangement, target: Ratio) -> Bool {
  every finish: Arrangement {
    if is_finish_of(finish, start) { not is_better(finish, way, target) }
  }
}

// Returns the best arrangement that begins with `start`, which may be `start` itself.
fn Catalog.best_finish(self, start: Arrangement, target: Ratio) -> Arrangement {
  require not start.stages.is_empty()
  proved require identical(start.inventory, @bare_motor.inventory)

  claim never panics
  claim is_finish_of(result, start)
  claim is_unbeaten(result, start, target)

  if start.stages.size == max_stages {
    prove every finish: Arrangement {
      if is_finish_of(finish, start) { finish.stages == start.stages }
    }

    return start
  }

  var best = Best { arrangement: start, score: Score.of(start) }
  end = start.stages[start.stages.size - 1]
  proof used_parts_are_on_hand(start)
  proof driven_part_can_drive(self, end)
  best.try_last_stages(start, @stages_after(end), target)
  spec after_one = best.score
  if start.stages.size + 2 <= max_stages {
    groups = @by_both_holes.get(end.driven.hole) else panic("a part that's driven can also drive")
    for _, middles in groups {
      invariant is_finish_of(best.arrangement, start) and is_no_worse(best.score, after_one, target)
      invariant every hole, group in groups {
        _rest.has(hole) or withstands_pairs(best.score, start, group, @stages_on(hole), target)
      }

      prove @stages.has(middles[0])
      best.try_two_stages(start, middles, @stages_after(middles[0]), target)
    }

    proof groups_have_every_middle(self, end.driven.hole, groups, best.score, start, target)
  }

  proof no_finish_is_better(self, best, start, target)
  best.arrangement
}

// This is the hot loop, so it rules out most middle stages without building anything. As their
// ratio falls, the place where the last stages cross the target only moves up.
fn Best.try_two_stages(
  edit self,
  start: Arrangement,
  middles: [Stage],
  lasts: [Stage],
  target: Ratio,
) {
  proved require start.stages.size + 2 <= max_stages and is_in_order(middles) and is_in_order(lasts)

  claim never panics
  claim @follows(old self, start, target)
  claim withstands_pairs(@score, start, middles, lasts, target)

  // Without this, a target that's too low to reach would make every middle stage a new best.
  for middle in middles {
    lowest = start.followed_by(middle) else continue
    @try_last_stages(lowest, lasts, target)
    break
  }

  start_ratio = start.ratio()
  var crossing = 0
  for at, middle in reverse middles {
    // No middle stage that's been passed leads to a better finish.
    invariant every i in at..middles.size {
      withstands_all(@score, start, middles[i], lasts, target)
    }

    invariant 0 <= crossing <= lasts.size
    invariant crossing == 0
      or (at < middles.size
        and start_ratio
          .times(middles[at].ratio())
          .times(lasts[crossing - 1].ratio())
          .is_below(target))

    so_far = start_ratio.times(middle.ratio())
    while crossing < lasts.size and so_far.times(lasts[crossing].ratio()).is_below(target) {
      invariant crossing == 0 or so_far.times(lasts[crossing - 1].ratio()).is_below(target)

      crossing += 1
    }

    nearest = lasts[max(crossing - 1, 0)..min(crossing + 1, lasts.size)]
    if nearest.all(last => @is_closer_than(so_far.times(last.ratio()), target)) {
      proof rule_out_middle(@score, start, middle, lasts, crossing, target)
      continue
    }

    if start.followed_by(middle) is some(longer) { @try_last_stages(longer, lasts, target) }
  }
}

// The candidates are in order of ratio, so this starts where they cross the target, and works
// outward until they're too far from it. It can't stop at the nearest, whose parts may be in use.
fn Best.try_last_stages(edit self, start: Arrangement, candidates: [Stage], target: Ratio) {
  proved require start.stages.size < max_stages and is_in_order(candidates)

  claim never panics
  claim @follows(old self, start, target)
  claim every last in candidates { withstands(@score, start, last, target) }

  so_far = Score.of(start)
  crossing = candidates.partition_point(stage => so_far.plus(stage).ratio.is_below(target))
  prove crosses_at(so_far.ratio, candidates, crossing, target)
  for at in crossing..candidates.size {
    invariant @follows(old self, start, target)
    invariant every i in crossing..at { withstands(@score, start, candidates[i], target) }

    if not @offer(start, candidates[at], so_far.plus(candidates[at]), target) {
      proof rule_out_higher(@score, start, candidates, crossing, at, target)
      break
    }
  }

  for at in reverse 0..crossing {
    invariant @follows(old self, start, target)
    invariant every i in at..candidates.size { withstands(@score, start, candidates[i], target) }

    if not @offer(start, candidates[at], so_far.plus(candidates[at]), target) {
      proof rule_out_lower(@score, start, candidates, crossing, at, target)
      break
    }
  }
}

// Keeps `start` and `last` if they're better and can be built. Returns false if they're farther
// from the target than the best is.
fn Best.offer(edit self, start: Arrangement, last: Stage, score: Score, target: Ratio) -> Bool {
  proved require start.stages.size < max_stages and score == Score.of(start).plus(last)

  claim never panics
  claim @follows(old self, start, target)
  claim withstands(@score, start, last, target)
  claim result or is_closer(@score.ratio, score.ratio, target)

  if @is_closer_than(score.ratio, target) { return false }
  if score.beats(@score, target) and start.followed_by(last) is some(arrangement) {
    proof scores_add_up(arrangement, start, last)
    self = Best { arrangement, score }
  }

  true
}

fn Best.is_closer_than(self, ratio: Ratio, target: Ratio) -> Bool {
  @score.ratio.closeness(ratio, target) is :closer
}
