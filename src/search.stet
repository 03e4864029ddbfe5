// Finds the ways to finish an arrangement, and ranks them.
//
// A hundred parts make billions of arrangements, so they're never all listed. A list has one for
// each stage that could come next: the best that goes through that stage.
part proofs/search

import ./arrangement { Arrangement, Stage, fits_stages, max_stages }
import ./inventory { Inventory }
import ./parts { Hole, Part }
import ./ratio { Ratio, is_closer }

// Every pair of the inventory's parts that makes a stage. Each list is in order of ratio.
pub type Catalog {
  pub readonly bare_motor: Arrangement,
  stages: List<Stage>,
  by_driver_hole: Map<Hole, List<Stage>>,
  // By the driver's hole, and then by the driven part's.
  by_both_holes: Map<Hole, Map<Hole, List<Stage>>>,
}
  claim every stage: Stage {
    @stages.has(stage) == is_on_hand(stage, @bare_motor.inventory.value)
  }
  claim @bare_motor.stages.is_empty() and is_in_order(@stages)
  claim is_grouped(@by_driver_hole, @stages, :driver)
  claim every hole, group in @by_driver_hole {
    @by_both_holes.get(hole) is some(groups) and is_grouped(groups, group, :driven)
  }

spec fn is_on_hand(stage: Stage, inventory: Inventory) -> Bool {
  inventory.owned(stage.driver.value) > 0 and inventory.owned(stage.driven.value) > 0
}

type Side = driver | driven

fn hole_at(side: Side, stage: Stage) -> Hole {
  match side {
    :driver => stage.driver.hole
    :driven => stage.driven.hole
  }
}

spec fn is_in_order(stages: [Stage]) -> Bool {
  every later in 0..stages.size {
    every earlier in 0..later { not stages[later].ratio().is_below(stages[earlier].ratio()) }
  }
}

// Says that each stage is filed under its hole on this side, and that each group is in order.
spec fn is_grouped(groups: Map<Hole, List<Stage>>, stages: [Stage], side: Side) -> Bool {
  (every stage in stages {
    groups.get(hole_at(side, stage)) is some(group) and group.has(stage)
  })
    and every hole, group in groups {
      group.size > 0
        and is_in_order(group)
        and every stage in group { stages.has(stage) and hole_at(side, stage) == hole }
    }
}

pub fn Catalog.new(take inventory: Inventory) -> Catalog {
  claim identical(result.bare_motor.inventory.value, inventory)

  var stages = stages_among(parts_on_hand(inventory))
  stages.sort_with((a, b) => a.ratio().is_below(b.ratio()))
  by_driver_hole = group_by_hole(stages, :driver)
  var by_both_holes = Map<Hole, Map<Hole, List<Stage>>>()
  for hole, group in by_driver_hole { by_both_holes[hole] = group_by_hole(group, :driven) }

  bare_motor = Arrangement.bare_motor(Frozen.of(inventory))
  Catalog { bare_motor, stages, by_driver_hole, by_both_holes }
}

fn parts_on_hand(inventory: Inventory) -> List<Frozen<Part>> {
  claim every part: Frozen<Part> { result.has(part) == (inventory.owned(part.value) > 0) }

  inventory.counts.filter_map((part, count) => if count > 0 { some(Frozen.of(part)) } else { none })
}

fn stages_among(on_hand: [Frozen<Part>]) -> List<Stage> {
  claim every stage: Stage {
    result.has(stage) == (on_hand.has(stage.driver) and on_hand.has(stage.driven))
  }

  on_hand.flat_map(driver => on_hand.filter_map(driven => Stage.between(driver, driven)))
}

fn group_by_hole(stages: [Stage], side: Side) -> Map<Hole, List<Stage>> {
  proved require is_in_order(stages)

  claim is_grouped(result, stages, side)

  groups = stages.group_by(stage => hole_at(side, stage))
  prove every hole, group in groups { is_in_order(group) } by {
    filtering_keeps_order(stages, side, hole)
  }

  groups
}

// Says that `way` begins with the opened stages, and draws on the same inventory.
pub spec fn is_finish_of(way: Arrangement, opened: Arrangement) -> Bool {
  identical(way.inventory, opened.inventory)
    and way.stages.size >= max(opened.stages.size, 1)
    and every i in 0..opened.stages.size { way.stages[i] == opened.stages[i] }
}

// Two finishes of `opened` belong to one row if they have the same next stage, or both stop there.
pub spec fn share_a_row(a: Arrangement, b: Arrangement, opened: Arrangement) -> Bool {
  a.stages.get(opened.stages.size) == b.stages.get(opened.stages.size)
}

// Says that whatever could be built from `opened` has a row.
pub spec fn is_complete(ways: [Arrangement], opened: Arrangement) -> Bool {
  every finish: Arrangement {
    if is_finish_of(finish, opened) {
      any way in ways { share_a_row(way, finish, opened) }
    }
  }
}

// A tie in distance goes to fewer stages, and then to fewer teeth.
pub spec fn is_better(a: Arrangement, b: Arrangement, target: Ratio) -> Bool {
  if is_closer(a.ratio(), b.ratio(), target) { return true }
  if is_closer(b.ratio(), a.ratio(), target) { return false }
  if a.stages.size != b.stages.size { return a.stages.size < b.stages.size }
  teeth_in(a.stages) < teeth_in(b.stages)
}

spec fn teeth_in(stages: [Stage]) -> Int {
  stages.sum(stage => stage.driver.teeth + stage.driven.teeth)
}

// Says that nothing that could be built from `start` is better than `way`.
spec fn is_unbeaten(way: Arrangement, start: Arrangement, target: Ratio) -> Bool {
  every finish: Arrangement {
    if is_finish_of(finish, start) { not is_better(finish, way, target) }
  }
}

// Says that this row of `opened`'s list hides no better finish than the one that it shows.
pub spec fn is_best_of_row(way: Arrangement, opened: Arrangement, target: Ratio) -> Bool {
  every finish: Arrangement {
    if is_finish_of(finish, opened) and share_a_row(way, finish, opened) {
      not is_better(finish, way, target)
    }
  }
}

pub spec fn is_ranked(ways: [Arrangement], target: Ratio) -> Bool {
  every later in 0..ways.size {
    every earlier in 0..later { not is_better(ways[later], ways[earlier], target) }
  }
}

// Lists `opened` itself, and its best finish through each stage that can follow it, closest first.
pub fn Catalog.ways_to_finish(self, opened: Arrangement, target: Ratio) -> List<Arrangement> {
  proved require identical(opened.inventory, @bare_motor.inventory)

  claim never panics
  claim every way in result { is_finish_of(way, opened) }
  claim is_ranked(result, target)
  claim is_complete(result, opened)
  claim every way in result { is_best_of_row(way, opened, target) }

  var ways = List<Arrangement>()
  if not opened.stages.is_empty() { ways.push(opened) }

  next_stages = if opened.stages.last() is some(last) { @stages_after(last) } else { @stages[..] }
  prove every next: Stage {
    if opened.can_take(next) { next_stages.has(next) }
  } by {
    prove is_on_hand(next, opened.inventory.value)
  }

  prove every finish: Arrangement {
    if is_finish_of(finish, opened) and finish.stages.get(opened.stages.size) is some(next) {
      next_stages.has(next) and opened.can_take(next)
    }
  } by {
    next_stage_fits(finish, opened)
  }

  for at, stage in next_stages {
    invariant every way in ways { is_best_of_row(way, opened, target) }
    invariant opened.stages.is_empty()
      or (ways.size > 0 and ways[0].stages.size == opened.stages.size)
    invariant every i in 0..at {
      if opened.can_take(next_stages[i]) {
        any way in ways { way.stages.get(opened.stages.size) == next_stages[i] }
      }
    }

    if opened.followed_by(stage) is some(start) { ways.push(@best_finish(start, target)) }
  }

  rank(edit ways, target)
  ways
}

fn rank(edit ways: [Arrangement], target: Ratio) {
  claim is_permutation(ways, old ways) and is_ranked(ways, target)

  prove every a: Score, b: Score, c: Score {
    if a.beats(c, target) { a.beats(b, target) or b.beats(c, target) }
  } by {
    beating_is_an_order(a, b, c, target)
  }

  ways.sort_with((a, b) => Score.of(a).beats(Score.of(b), target))
}

// The stages whose driver fits this stage's output shaft.
fn Catalog.stages_after(self, stage: Stage) -> [Stage] {
  proved require @bare_motor.inventory.value.owned(stage.driven.value) > 0

  claim never panics
  claim result == @stages_on(stage.driven.hole) and is_in_order(result)
  claim every next in @stages {
    if next.driver.hole == stage.driven.hole { result.has(next) }
  }

  proof driven_part_can_drive(self, stage)
  @by_driver_hole.get(stage.driven.hole) else panic("a part that's driven can also drive")
}

// What arrangements are ranked by, in order.
type Score { ratio: Ratio, stage_count: Int, teeth: Int }
  claim 0 <= @stage_count <= max_stages and 0 <= @teeth <= 20_000 * @stage_count
  claim fits_stages(@ratio, @stage_count)

fn Score.of(arrangement: Arrangement) -> Score {
  claim never panics
  claim result.ratio == arrangement.ratio()
  claim result.stage_count == arrangement.stages.size
    and result.teeth == teeth_in(arrangement.stages)

  Score {
    ratio: arrangement.ratio(),
    stage_count: arrangement.stages.size,
    teeth: arrangement.stages.sum(stage => stage.driver.teeth + stage.driven.teeth),
  }
}

fn Score.plus(self, stage: Stage) -> Score {
  proved require @stage_count < max_stages

  claim never panics
  claim result.ratio == @ratio.times(stage.ratio())

  Score {
    ratio: @ratio.times(stage.ratio()),
    stage_count: @stage_count + 1,
    teeth: @teeth + stage.driver.teeth + stage.driven.teeth,
  }
}

fn Score.beats(self, other: Score, target: Ratio) -> Bool {
  match @ratio.closeness(other.ratio, target) {
    :closer => true
    :tied => (@stage_count, @teeth) < (other.stage_count, other.teeth)
    :farther => false
  }
}

// The best finish that's been found so far.
type Best { arrangement: Arrangement, score: Score }
  claim @score == Score.of(@arrangement)

spec fn is_no_worse(later: Score, earlier: Score, target: Ratio) -> Bool {
  opaque
  not earlier.beats(later, target)
}

// Says that `start` and `last` can't be built, or don't beat this score.
spec fn withstands(score: Score, start: Arrangement, last: Stage, target: Ratio) -> Bool {
  opaque
  start.stages.size == max_stages
    or not start.can_take(last)
    or not Score.of(start).plus(last).beats(score, target)
}

// The same of `start`, `middle` and each of `lasts`.
spec fn withstands_all(
  score: Score,
  start: Arrangement,
  middle: Stage,
  lasts: [Stage],
  target: Ratio,
) -> Bool {
  opaque
  longer = start.followed_by(middle) else return true
  every last in lasts { withstands(score, longer, last, target) }
}

spec fn withstands_pairs(
  score: Score,
  start: Arrangement,
  middles: [Stage],
  lasts: [Stage],
  target: Ratio,
) -> Bool {
  every middle in middles { withstands_all(score, start, middle, lasts, target) }
}

// Says that this is still `earlier`, or else a finish of `start` that's at least as good.
spec fn Best.follows(self, earlier: Best, start: Arrangement, target: Ratio) -> Bool {
  (identical(self, earlier) or is_finish_of(@arrangement, start))
    and is_no_worse(@score, earlier.score, target)
}

// Returns the best arrangement that begins with `start`, which may be `start` itself.
fn Catalog.best_finish(self, start: Arrangement, target: Ratio) -> Arrangement {
  require not start.stages.is_empty()
  proved require identical(start.inventory, @bare_motor.inventory)

  claim never panics
  claim is_finish_of(result, start)
  claim is_unbeaten(result, start, target)

  if start.stages.size == max_stages {
    prove every finish: Arrangement {
      if is_finish_of(finish, start) { finish.stages == start.stages }
    }

    return start
  }

  var best = Best { arrangement: start, score: Score.of(start) }
  end = start.stages[start.stages.size - 1]
  proof used_parts_are_on_hand(start)
  proof driven_part_can_drive(self, end)
  best.try_last_stages(start, @stages_after(end), target)
  spec after_one = best.score
  if start.stages.size + 2 <= max_stages {
    groups = @by_both_holes.get(end.driven.hole) else panic("a part that's driven can also drive")
    for _, middles in groups {
      invariant is_finish_of(best.arrangement, start) and is_no_worse(best.score, after_one, target)
      invariant every hole, group in groups {
        _rest.has(hole) or withstands_pairs(best.score, start, group, @stages_on(hole), target)
      }

      prove @stages.has(middles[0])
      best.try_two_stages(start, middles, @stages_after(middles[0]), target)
    }

    proof groups_have_every_middle(self, end.driven.hole, groups, best.score, start, target)
  }

  proof no_finish_is_better(self, best, start, target)
  best.arrangement
}

// This is the hot loop, so it rules out most middle stages without building anything. As their
// ratio falls, the place where the last stages cross the target only moves up.
fn Best.try_two_stages(
  edit self,
  start: Arrangement,
  middles: [Stage],
  lasts: [Stage],
  target: Ratio,
) {
  proved require start.stages.size + 2 <= max_stages and is_in_order(middles) and is_in_order(lasts)

  claim never panics
  claim @follows(old self, start, target)
  claim withstands_pairs(@score, start, middles, lasts, target)

  // Without this, a target that's too low to reach would make every middle stage a new best.
  for middle in middles {
    lowest = start.followed_by(middle) else continue
    @try_last_stages(lowest, lasts, target)
    break
  }

  start_ratio = start.ratio()
  var crossing = 0
  for at, middle in reverse middles {
    // No middle stage that's been passed leads to a better finish.
    invariant every i in at..middles.size {
      withstands_all(@score, start, middles[i], lasts, target)
    }

    invariant 0 <= crossing <= lasts.size
    invariant crossing == 0
      or (at < middles.size
        and start_ratio
          .times(middles[at].ratio())
          .times(lasts[crossing - 1].ratio())
          .is_below(target))

    so_far = start_ratio.times(middle.ratio())
    while crossing < lasts.size and so_far.times(lasts[crossing].ratio()).is_below(target) {
      invariant crossing == 0 or so_far.times(lasts[crossing - 1].ratio()).is_below(target)

      crossing += 1
    }

    nearest = lasts[max(crossing - 1, 0)..min(crossing + 1, lasts.size)]
    if nearest.all(last => @is_closer_than(so_far.times(last.ratio()), target)) {
      proof rule_out_middle(@score, start, middle, lasts, crossing, target)
      continue
    }

    if start.followed_by(middle) is some(longer) { @try_last_stages(longer, lasts, target) }
  }
}

// The candidates are in order of ratio, so this starts where they cross the target, and works
// outward until they're too far from it. It can't stop at the nearest, whose parts may be in use.
fn Best.try_last_stages(edit self, start: Arrangement, candidates: [Stage], target: Ratio) {
  proved require start.stages.size < max_stages and is_in_order(candidates)

  claim never panics
  claim @follows(old self, start, target)
  claim every last in candidates { withstands(@score, start, last, target) }

  so_far = Score.of(start)
  crossing = candidates.partition_point(stage => so_far.plus(stage).ratio.is_below(target))
  prove crosses_at(so_far.ratio, candidates, crossing, target)
  for at in crossing..candidates.size {
    invariant @follows(old self, start, target)
    invariant every i in crossing..at { withstands(@score, start, candidates[i], target) }

    if not @offer(start, candidates[at], so_far.plus(candidates[at]), target) {
      proof rule_out_higher(@score, start, candidates, crossing, at, target)
      break
    }
  }

  for at in reverse 0..crossing {
    invariant @follows(old self, start, target)
    invariant every i in at..candidates.size { withstands(@score, start, candidates[i], target) }

    if not @offer(start, candidates[at], so_far.plus(candidates[at]), target) {
      proof rule_out_lower(@score, start, candidates, crossing, at, target)
      break
    }
  }
}

// Keeps `start` and `last` if they're better and can be built. Returns false if they're farther
// from the target than the best is.
fn Best.offer(edit self, start: Arrangement, last: Stage, score: Score, target: Ratio) -> Bool {
  proved require start.stages.size < max_stages and score == Score.of(start).plus(last)

  claim never panics
  claim @follows(old self, start, target)
  claim withstands(@score, start, last, target)
  claim result or is_closer(@score.ratio, score.ratio, target)

  if @is_closer_than(score.ratio, target) { return false }
  if score.beats(@score, target) and start.followed_by(last) is some(arrangement) {
    proof scores_add_up(arrangement, start, last)
    self = Best { arrangement, score }
  }

  true
}

fn Best.is_closer_than(self, ratio: Ratio, target: Ratio) -> Bool {
  @score.ratio.closeness(ratio, target) is :closer
}
