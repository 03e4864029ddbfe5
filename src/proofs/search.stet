// The lemmas that the search's claims rest on.
part of search

proof fn filtering_keeps_order(stages: [Stage], filing: Filing, label: Label) {
  require is_in_order(stages)

  claim is_in_order(stages.filter(stage => filing.label(stage) == label))
}

pub proof fn next_stage_fits(finish: Arrangement, opened: Arrangement) {
  require is_finish_of(finish, opened), finish.stages.size > opened.stages.size

  claim opened.can_take(finish.stages[opened.stages.size])

  prove opened.stages + [finish.stages[opened.stages.size]]
    == finish.stages[..opened.stages.size + 1]
}

proof fn beating_is_an_order(a: Score, b: Score, c: Score, target: Ratio) {
  claim if a.beats(c, target) { a.beats(b, target) or b.beats(c, target) }
}

proof fn no_worse_carries_on(last: Score?, middle: Score?, first: Score?, goal: Goal) {
  about is_no_worse(last, middle, goal), is_no_worse(middle, first, goal)

  claim if is_no_worse(last, middle, goal) and is_no_worse(middle, first, goal) {
    is_no_worse(last, first, goal)
  }
}

proof fn still_withstands(
  later: Score?,
  earlier: Score?,
  start: Arrangement,
  last: Stage,
  goal: Goal,
) {
  about is_no_worse(later, earlier, goal), withstands(earlier, start, last, goal)

  claim if is_no_worse(later, earlier, goal) and withstands(earlier, start, last, goal) {
    withstands(later, start, last, goal)
  }
}

proof fn still_withstands_all(
  later: Score?,
  earlier: Score?,
  start: Arrangement,
  middle: Stage,
  lasts: Lasts,
  goal: Goal,
) {
  about is_no_worse(later, earlier, goal), withstands_all(earlier, start, middle, lasts, goal)

  claim if is_no_worse(later, earlier, goal)
      and withstands_all(earlier, start, middle, lasts, goal) {
    withstands_all(later, start, middle, lasts, goal)
  }
}

proof fn scores_add_up(longer: Arrangement, start: Arrangement, last: Stage) {
  require longer.stages == start.stages + [last]

  claim Score.of(longer) == Score.of(start).plus(last)

  prove longer.stages[..longer.stages.size - 1] == start.stages
}

// Says that one more stage can't take this ratio's terms out of range.
spec fn has_small_terms(ratio: Ratio) -> Bool { max(ratio.motor, ratio.output) <= 100_000_000 }

// This is why last stages that are in order give whole ratios that are in order.
proof fn times_keeps_order(so_far: Ratio, low: Stage, high: Stage) {
  require has_small_terms(so_far), not high.ratio().is_below(low.ratio())

  claim not so_far.times(high.ratio()).is_below(so_far.times(low.ratio()))
}

proof fn below_is_an_order(a: Ratio, b: Ratio, c: Ratio) {
  claim if a.is_below(c) { a.is_below(b) or b.is_below(c) }
}

proof fn closer_is_an_order(a: Ratio, b: Ratio, c: Ratio, target: Ratio) {
  claim if is_closer(a, c, target) { is_closer(a, b, target) or is_closer(b, c, target) }
}

proof fn outer_is_no_closer(low: Ratio, high: Ratio, target: Ratio) {
  require not high.is_below(low)

  claim if high.is_below(target) { not is_closer(low, high, target) }
  claim if not low.is_below(target) { not is_closer(high, low, target) }

  below_is_an_order(high, low, target)
}

// Says that `lasts` leave this ratio below the target before the run, and not after it.
spec fn crosses_in(so_far: Ratio, lasts: [Stage], run: Run, target: Ratio) -> Bool {
  has_small_terms(so_far)
    and is_in_order(lasts)
    and run.from <= run.to <= lasts.size
    and (run.from == 0 or so_far.times(lasts[run.from - 1].ratio()).is_below(target))
    and (run.to == lasts.size or not so_far.times(lasts[run.to].ratio()).is_below(target))
}

proof fn crosses_in_any_run_around(
  crossing: Size,
  run: Run,
  so_far: Ratio,
  lasts: [Stage],
  target: Ratio,
) {
  require crosses_in(so_far, lasts, Run.empty(crossing), target)
  require run.from <= crossing <= run.to <= lasts.size

  claim crosses_in(so_far, lasts, run, target)

  if run.from > 0 {
    times_keeps_order(so_far, lasts[run.from - 1], lasts[crossing - 1])
  }
}

proof fn rule_out_blocked(best: Score?, start: Arrangement, lasts: Lasts, run: Run, goal: Goal) {
  require start.stages.size > 0, lasts.are_for(start, goal)
  require run.is_blocked(start.stages[start.stages.size - 1], lasts)

  claim every i in run.from..run.to { withstands(best, start, lasts.stages[i], goal) }
}

proof fn rule_out_stranded(
  best: Score?,
  start: Arrangement,
  middles: [Stage],
  lasts: Lasts,
  goal: Goal,
) {
  require every last in lasts.stages { not start.has_spare(last.driven.value) }

  claim withstands_pairs(best, start, middles, lasts, goal)

  prove every middle in middles { withstands_all(best, start, middle, lasts, goal) } by {
    if start.followed_by(middle) is some(longer) {
      prove every last in lasts.stages { not longer.can_take(last) } by {
        spec part = last.driven.value
        prove times_used(longer.stages + [last], part) > times_used(start.stages, part)
      }
    }
  }
}

spec fn is_too_far(ratio: Ratio, best: Score?, goal: Goal) -> Bool {
  best is some(score) and is_closer(score.ratio, ratio, goal.target)
}

proof fn rule_out_higher(
  best: Score?,
  start: Arrangement,
  lasts: [Stage],
  run: Run,
  at: Int,
  goal: Goal,
) {
  require start.stages.size < max_stages, crosses_in(start.ratio(), lasts, run, goal.target)
  require run.to <= at < lasts.size
  require is_too_far(start.ratio().times(lasts[at].ratio()), best, goal)

  claim every i in at..lasts.size { withstands(best, start, lasts[i], goal) }

  so_far = start.ratio()
  near = so_far.times(lasts[at].ratio())

  // `near` is past the run, so it isn't below the target.
  below_is_an_order(near, so_far.times(lasts[run.to].ratio()), goal.target)
  prove every i in at..lasts.size { withstands(best, start, lasts[i], goal) } by {
    spec far = so_far.times(lasts[i].ratio())
    times_keeps_order(so_far, lasts[at], lasts[i])
    outer_is_no_closer(near, far, goal.target)
    if best is some(score) { closer_is_an_order(score.ratio, far, near, goal.target) }
  }
}

proof fn rule_out_lower(
  best: Score?,
  start: Arrangement,
  lasts: [Stage],
  run: Run,
  at: Int,
  goal: Goal,
) {
  require start.stages.size < max_stages, crosses_in(start.ratio(), lasts, run, goal.target)
  require 0 <= at < run.from
  require is_too_far(start.ratio().times(lasts[at].ratio()), best, goal)

  claim every i in 0..=at { withstands(best, start, lasts[i], goal) }

  so_far = start.ratio()
  near = so_far.times(lasts[at].ratio())

  // `near` is before the run, so it's below the target.
  times_keeps_order(so_far, lasts[at], lasts[run.from - 1])
  below_is_an_order(so_far.times(lasts[run.from - 1].ratio()), near, goal.target)
  prove every i in 0..=at { withstands(best, start, lasts[i], goal) } by {
    spec far = so_far.times(lasts[i].ratio())
    outer_is_no_closer(far, near, goal.target)
    if best is some(score) { closer_is_an_order(score.ratio, far, near, goal.target) }
  }
}

// If the last stages on both sides of the blocked run are too far from the target, none will do.
proof fn rule_out_middle(
  best: Score?,
  start: Arrangement,
  middle: Stage,
  lasts: Lasts,
  run: Run,
  goal: Goal,
) {
  require start.stages.size + 2 <= max_stages, lasts.are_for(start, goal)

  spec so_far = start.ratio().times(middle.ratio())

  require crosses_in(so_far, lasts.stages, run, goal.target)
  require run.is_blocked(middle, lasts)
  require run.from == 0 or is_too_far(so_far.times(lasts.stages[run.from - 1].ratio()), best, goal)
  require run.to == lasts.stages.size
    or is_too_far(so_far.times(lasts.stages[run.to].ratio()), best, goal)

  claim withstands_all(best, start, middle, lasts, goal)

  if start.followed_by(middle) is some(longer) {
    scores_add_up(longer, start, middle)
    rule_out_blocked(best, longer, lasts, run, goal)
    if run.from > 0 {
      rule_out_lower(best, longer, lasts.stages, run, run.from - 1, goal)
    }

    if run.to < lasts.stages.size {
      rule_out_higher(best, longer, lasts.stages, run, run.to, goal)
    }
  }
}

proof fn next_stage_is_listed(catalog: Catalog, start: Arrangement, next: Stage) {
  require identical(start.share, catalog.bare_motor.share), start.can_take(next)

  claim catalog.stages.has(next)
  claim if start.stages.last() is some(end) { next.driver.hole == end.driven.hole }
}

proof fn every_next_stage_is_listed(catalog: Catalog, opened: Arrangement) {
  require identical(opened.share, catalog.bare_motor.share)

  claim every finish: Arrangement {
    if is_finish_of(finish, opened) and finish.stages.get(opened.stages.size) is some(next) {
      catalog.stages.has(next) and opened.can_take(next)
    }
  } by {
    next_stage_fits(finish, opened)
  }
}

proof fn last_stage_is_listed(catalog: Catalog, start: Arrangement, last: Stage) {
  require catalog.stages.has(last), fits(start.stages + [last], catalog.needs)
  require identical(start.share, catalog.bare_motor.share), start.can_take(last)

  claim catalog.lasts_on(last.driver.hole, start.direction()).stages.has(last)

  spec stages = start.stages + [last]
  spec label = filing_for(:driver, catalog.needs).label(last)
  prove stages[..stages.size - 1] == start.stages
  prove turns_with_motor(stages) == (turns_with_motor(start.stages) == (last.kind() is :sprocket))
  prove catalog.needs.last_kind(start.direction()) == label.kind
  prove last_stages(catalog.stages, catalog.bare_motor, catalog.needs).has(last)
}

proof fn groups_have_every_middle(
  catalog: Catalog,
  shaft: Hole,
  groups: Groups,
  score: Score?,
  start: Arrangement,
  goal: Goal,
) {
  require catalog.middles.get(Label { hole: shaft }) is some(found) and identical(found, groups)
  require every _, group in groups {
    withstands_pairs(score, start, group, catalog.lasts_after(start.direction(), group[0]), goal)
  }

  claim every middle in catalog.stages {
    if middle.driver.hole == shaft {
      withstands_all(score, start, middle, catalog.lasts_after(start.direction(), middle), goal)
    }
  } by {
    spec filing = filing_for(:driven, catalog.needs)
    if groups.get(filing.label(middle)) is some(group) {
      prove group.has(middle) and filing.label(group[0]) == filing.label(middle)
      prove catalog.lasts_after(start.direction(), group[0])
        == catalog.lasts_after(start.direction(), middle)
    }
  }
}

proof fn better_is_beating(a: Arrangement, b: Arrangement, target: Ratio) {
  claim is_better(a, b, target) == Score.of(a).beats(Score.of(b), target)
}

// Each finish adds no stage, one or two, and the search has covered all three.
proof fn no_finish_is_better(catalog: Catalog, best: Best, start: Arrangement, goal: Goal) {
  require start.stages.size > 0, identical(start.share, catalog.bare_motor.share)
  require goal.needs == catalog.needs

  spec size = start.stages.size

  require not fits(start.stages, goal.needs) or is_no_worse(best.score, Score.of(start), goal)
  require size + 1 > goal.needs.most_stages
    or every last in catalog.lasts_on(output_hole(start), start.direction()).stages {
      withstands(best.score, start, last, goal)
    }

  require size + 2 > goal.needs.most_stages
    or best.is_exact_within(size + 1, goal.target)
    or withstands_middles(best.score, start, catalog, goal)

  claim is_unbeaten(best.arrangement, start, goal)

  prove every finish: Arrangement {
    if is_fitting_finish(finish, start, goal.needs) {
      best.arrangement is some(way) and not is_better(finish, way, goal.target)
    }
  } by {
    if best.arrangement is some(found) { better_is_beating(finish, found, goal.target) }
    if finish.stages.size > size {
      spec next = finish.stages[size]
      next_stage_fits(finish, start)
      next_stage_is_listed(catalog, start, next)
      if finish.stages.size == size + 1 {
        scores_add_up(finish, start, next)
        last_stage_is_listed(catalog, start, next)
      } else if start.followed_by(next) is some(longer) {
        spec last = finish.stages[size + 1]
        next_stage_is_listed(catalog, longer, last)
        scores_add_up(finish, longer, last)
        last_stage_is_listed(catalog, longer, last)
        prove best.is_exact_within(size + 1, goal.target)
          or withstands_all(
            best.score,
            start,
            next,
            catalog.lasts_after(start.direction(), next),
            goal,
          )
      }
    }
  }
}

// Keeping to one gearbox's share rules out just what we haven't the parts to build that many times.
pub proof fn share_is_exact(catalog: Catalog, stages: [Stage]) {
  spec inventory = catalog.inventory.value
  spec share = catalog.bare_motor.share.value
  spec gearboxes = catalog.needs.gearboxes
  claim is_buildable(stages, share)
    == (is_buildable(stages, inventory) and has_enough(inventory, stages, gearboxes))
}
