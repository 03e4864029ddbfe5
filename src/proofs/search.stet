// The lemmas that the search's claims rest on.
part of search

proof fn filtering_keeps_order(stages: [Stage], side: Side, hole: Hole) {
  require is_in_order(stages)

  claim is_in_order(stages.filter(stage => hole_at(side, stage) == hole))
}

pub proof fn next_stage_fits(finish: Arrangement, opened: Arrangement) {
  require is_finish_of(finish, opened), finish.stages.size > opened.stages.size

  claim opened.can_take(finish.stages[opened.stages.size])

  prove opened.stages + [finish.stages[opened.stages.size]]
    == finish.stages[..opened.stages.size + 1]
}

proof fn beating_is_an_order(a: Score, b: Score, c: Score, target: Ratio) {
  claim if a.beats(c, target) { a.beats(b, target) or b.beats(c, target) }
}

proof fn no_worse_carries_on(last: Score, middle: Score, first: Score, target: Ratio) {
  about is_no_worse(last, middle, target), is_no_worse(middle, first, target)

  claim if is_no_worse(last, middle, target) and is_no_worse(middle, first, target) {
    is_no_worse(last, first, target)
  }
}

proof fn still_withstands(
  later: Score,
  earlier: Score,
  start: Arrangement,
  last: Stage,
  target: Ratio,
) {
  about is_no_worse(later, earlier, target), withstands(earlier, start, last, target)

  claim if is_no_worse(later, earlier, target) and withstands(earlier, start, last, target) {
    withstands(later, start, last, target)
  }
}

proof fn still_withstands_all(
  later: Score,
  earlier: Score,
  start: Arrangement,
  middle: Stage,
  lasts: [Stage],
  target: Ratio,
) {
  about is_no_worse(later, earlier, target), withstands_all(earlier, start, middle, lasts, target)

  claim if is_no_worse(later, earlier, target)
      and withstands_all(earlier, start, middle, lasts, target) {
    withstands_all(later, start, middle, lasts, target)
  }
}

proof fn scores_add_up(longer: Arrangement, start: Arrangement, last: Stage) {
  require longer.stages == start.stages + [last]

  claim Score.of(longer) == Score.of(start).plus(last)

  prove longer.stages[..longer.stages.size - 1] == start.stages
}

// Says that one more stage can't take this ratio's terms out of range.
spec fn has_room(ratio: Ratio) -> Bool { max(ratio.motor, ratio.output) <= 100_000_000 }

proof fn times_keeps_order(so_far: Ratio, low: Stage, high: Stage) {
  require has_room(so_far), not high.ratio().is_below(low.ratio())

  claim not so_far.times(high.ratio()).is_below(so_far.times(low.ratio()))
}

proof fn below_is_an_order(a: Ratio, b: Ratio, c: Ratio) {
  claim if a.is_below(c) { a.is_below(b) or b.is_below(c) }
}

proof fn closer_is_an_order(a: Ratio, b: Ratio, c: Ratio, target: Ratio) {
  claim if is_closer(a, c, target) { is_closer(a, b, target) or is_closer(b, c, target) }
}

proof fn outer_is_no_closer(low: Ratio, high: Ratio, target: Ratio) {
  require not high.is_below(low)

  claim if high.is_below(target) { not is_closer(low, high, target) }
  claim if not low.is_below(target) { not is_closer(high, low, target) }

  below_is_an_order(high, low, target)
}

// Says that `lasts` leave this ratio below the target before `crossing`, and not from there on.
spec fn crosses_at(so_far: Ratio, lasts: [Stage], crossing: Int, target: Ratio) -> Bool {
  has_room(so_far)
    and is_in_order(lasts)
    and 0 <= crossing <= lasts.size
    and (crossing == 0 or so_far.times(lasts[crossing - 1].ratio()).is_below(target))
    and (crossing == lasts.size or not so_far.times(lasts[crossing].ratio()).is_below(target))
}

proof fn rule_out_higher(
  best: Score,
  start: Arrangement,
  lasts: [Stage],
  crossing: Int,
  at: Int,
  target: Ratio,
) {
  require start.stages.size < max_stages, crosses_at(start.ratio(), lasts, crossing, target)
  require crossing <= at < lasts.size
  require is_closer(best.ratio, start.ratio().times(lasts[at].ratio()), target)

  claim every i in at..lasts.size { withstands(best, start, lasts[i], target) }

  so_far = start.ratio()
  near = so_far.times(lasts[at].ratio())
  below_is_an_order(near, so_far.times(lasts[crossing].ratio()), target)
  prove every i in at..lasts.size { withstands(best, start, lasts[i], target) } by {
    spec far = so_far.times(lasts[i].ratio())
    outer_is_no_closer(near, far, target)
    closer_is_an_order(best.ratio, far, near, target)
  }
}

proof fn rule_out_lower(
  best: Score,
  start: Arrangement,
  lasts: [Stage],
  crossing: Int,
  at: Int,
  target: Ratio,
) {
  require start.stages.size < max_stages, crosses_at(start.ratio(), lasts, crossing, target)
  require 0 <= at < crossing
  require is_closer(best.ratio, start.ratio().times(lasts[at].ratio()), target)

  claim every i in 0..=at { withstands(best, start, lasts[i], target) }

  so_far = start.ratio()
  near = so_far.times(lasts[at].ratio())
  times_keeps_order(so_far, lasts[at], lasts[crossing - 1])
  below_is_an_order(so_far.times(lasts[crossing - 1].ratio()), near, target)
  prove every i in 0..=at { withstands(best, start, lasts[i], target) } by {
    spec far = so_far.times(lasts[i].ratio())
    outer_is_no_closer(far, near, target)
    closer_is_an_order(best.ratio, far, near, target)
  }
}

// If the last stages on both sides of the crossing are too far from the target, they all are.
proof fn rule_out_middle(
  best: Score,
  start: Arrangement,
  middle: Stage,
  lasts: [Stage],
  crossing: Int,
  target: Ratio,
) {
  require start.stages.size + 2 <= max_stages

  spec so_far = start.ratio().times(middle.ratio())

  require crosses_at(so_far, lasts, crossing, target)
  require crossing == 0 or is_closer(best.ratio, so_far.times(lasts[crossing - 1].ratio()), target)
  require crossing == lasts.size
    or is_closer(best.ratio, so_far.times(lasts[crossing].ratio()), target)

  claim withstands_all(best, start, middle, lasts, target)

  if start.followed_by(middle) is some(longer) {
    scores_add_up(longer, start, middle)
    if crossing > 0 {
      rule_out_lower(best, longer, lasts, crossing, crossing - 1, target)
    }

    if crossing < lasts.size {
      rule_out_higher(best, longer, lasts, crossing, crossing, target)
    }
  }
}

spec fn Catalog.stages_on(self, hole: Hole) -> [Stage] { @by_driver_hole.get(hole) else [] }

proof fn used_parts_are_on_hand(arrangement: Arrangement) {
  claim every stage in arrangement.stages { is_on_hand(stage, arrangement.inventory.value) }
}

// The catalog pairs each part with itself, even if there's only one.
proof fn driven_part_can_drive(catalog: Catalog, stage: Stage) {
  require catalog.bare_motor.inventory.value.owned(stage.driven.value) > 0

  claim catalog.by_driver_hole.has(stage.driven.hole)
    and catalog.by_both_holes.has(stage.driven.hole)

  prove Stage.between(stage.driven, stage.driven) is some(pair) and catalog.stages.has(pair)
}

proof fn next_stage_is_listed(catalog: Catalog, start: Arrangement, next: Stage) {
  require identical(start.inventory, catalog.bare_motor.inventory), start.can_take(next)

  claim catalog.stages.has(next)
  claim if start.stages.last() is some(end) { catalog.stages_on(end.driven.hole).has(next) }
}

proof fn groups_have_every_middle(
  catalog: Catalog,
  shaft: Hole,
  groups: Map<Hole, List<Stage>>,
  score: Score,
  start: Arrangement,
  target: Ratio,
) {
  require catalog.by_both_holes.get(shaft) is some(found) and identical(found, groups)
  require every hole, group in groups {
    withstands_pairs(score, start, group, catalog.stages_on(hole), target)
  }

  claim every middle in catalog.stages_on(shaft) {
    withstands_all(score, start, middle, catalog.stages_on(middle.driven.hole), target)
  } by {
    prove is_grouped(groups, catalog.stages_on(shaft), :driven)
    prove groups.get(middle.driven.hole) is some(group) and group.has(middle)
  }
}

proof fn better_is_beating(a: Arrangement, b: Arrangement, target: Ratio) {
  claim is_better(a, b, target) == Score.of(a).beats(Score.of(b), target)
}

// Each finish adds no stage, one or two, and the search has covered all three.
proof fn no_finish_is_better(catalog: Catalog, best: Best, start: Arrangement, target: Ratio) {
  require start.stages.size > 0, identical(start.inventory, catalog.bare_motor.inventory)

  spec next_stages = catalog.stages_on(start.stages[start.stages.size - 1].driven.hole)

  require is_no_worse(best.score, Score.of(start), target)
  require every last in next_stages { withstands(best.score, start, last, target) }
  require start.stages.size + 2 > max_stages or every middle in next_stages {
    withstands_all(best.score, start, middle, catalog.stages_on(middle.driven.hole), target)
  }

  claim is_unbeaten(best.arrangement, start, target)

  size = start.stages.size
  prove every finish: Arrangement {
    if is_finish_of(finish, start) { not is_better(finish, best.arrangement, target) }
  } by {
    better_is_beating(finish, best.arrangement, target)
    if finish.stages.size > size {
      spec next = finish.stages[size]
      next_stage_fits(finish, start)
      next_stage_is_listed(catalog, start, next)
      if finish.stages.size == size + 1 {
        scores_add_up(finish, start, next)
      } else if start.followed_by(next) is some(longer) {
        spec last = finish.stages[size + 1]
        next_stage_is_listed(catalog, longer, last)
        scores_add_up(finish, longer, last)
        prove withstands_all(best.score, start, next, catalog.stages_on(next.driven.hole), target)
      }
    }
  }
}
