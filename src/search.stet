// Finds the ways to finish an arrangement, and ranks them.
//
// A hundred parts make billions of arrangements, so they're never all listed. A list has one for
// each stage that could come next: the best that goes through that stage and fits the needs.
part catalog, best_finish, two_stages, blocked_runs, obstacle, proofs/search

import ./arrangement {
  Arrangement, Direction, Stage, fits_stages, has_enough, is_buildable, max_stages, times_used,
  turns_with_motor,
}
import ./inventory { Inventory }
import ./needs { Need, Needs, fits }
import ./parts { Hole, Kind, Part }
import ./ratio { Ratio, is_closer }

// Says that `way` begins with the opened stages, and draws on the same share.
pub spec fn is_finish_of(way: Arrangement, opened: Arrangement) -> Bool {
  identical(way.share, opened.share)
    and way.stages.size >= max(opened.stages.size, 1)
    and every i in 0..opened.stages.size { way.stages[i] == opened.stages[i] }
}

pub spec fn is_fitting_finish(way: Arrangement, opened: Arrangement, needs: Needs) -> Bool {
  is_finish_of(way, opened) and fits(way.stages, needs)
}

// Two finishes of `opened` belong to one row if they have the same next stage, or both stop there.
pub spec fn share_a_row(a: Arrangement, b: Arrangement, opened: Arrangement) -> Bool {
  a.stages.get(opened.stages.size) == b.stages.get(opened.stages.size)
}

// Says that whatever could be built from `opened`, and fits, has a row.
pub spec fn is_complete(ways: [Arrangement], opened: Arrangement, needs: Needs) -> Bool {
  every finish: Arrangement {
    if is_fitting_finish(finish, opened, needs) {
      any way in ways { share_a_row(way, finish, opened) }
    }
  }
}

// A tie in distance goes to fewer stages, and then to fewer teeth.
pub spec fn is_better(a: Arrangement, b: Arrangement, target: Ratio) -> Bool {
  if is_closer(a.ratio(), b.ratio(), target) { return true }
  if is_closer(b.ratio(), a.ratio(), target) { return false }
  if a.stages.size != b.stages.size { return a.stages.size < b.stages.size }
  teeth_in(a.stages) < teeth_in(b.stages)
}

spec fn teeth_in(stages: [Stage]) -> Int {
  stages.sum(stage => stage.driver.teeth + stage.driven.teeth)
}

// Says that this row of `opened`'s list hides no finish that fits and is better than its own.
pub spec fn is_best_of_row(
  way: Arrangement,
  opened: Arrangement,
  target: Ratio,
  needs: Needs,
) -> Bool {
  every finish: Arrangement {
    if is_fitting_finish(finish, opened, needs) and share_a_row(way, finish, opened) {
      not is_better(finish, way, target)
    }
  }
}

pub spec fn is_ranked(ways: [Arrangement], target: Ratio) -> Bool {
  every later in 0..ways.size {
    every earlier in 0..later { not is_better(ways[later], ways[earlier], target) }
  }
}

// Lists `opened` itself, and its best finish through each stage that can follow it, closest first.
// Only what fits the needs counts.
pub fn Catalog.ways_to_finish(self, opened: Arrangement, target: Ratio) -> List<Arrangement> {
  proved require identical(opened.share, @bare_motor.share)

  claim never panics
  claim every way in result { is_fitting_finish(way, opened, @needs) }
  claim is_ranked(result, target)
  claim is_complete(result, opened, @needs)
  claim every way in result { is_best_of_row(way, opened, target, @needs) }

  var ways = List<Arrangement>()
  var blocked_runs: BlockedRuns = Map()
  if @needs.are_met_by(opened) { ways.push(opened) }

  proof every_next_stage_is_listed(self, opened)
  for at, stage in @stages {
    invariant every finish: Arrangement {
      if is_fitting_finish(finish, opened, @needs)
          and finish.stages.get(opened.stages.size) is some(next)
          and @stages[..at].has(next) {
        any way in ways { share_a_row(way, finish, opened) }
      }
    }

    if @best_through(opened, stage, target, edit blocked_runs) is some(way) { ways.push(way) }
  }

  rank(edit ways, target)
  ways
}

// What the row for this next stage shows, if it has one.
fn Catalog.best_through(
  self,
  opened: Arrangement,
  next: Stage,
  target: Ratio,
  edit blocked_runs: BlockedRuns,
) -> Arrangement? {
  proved require identical(opened.share, @bare_motor.share) and @agrees_with(blocked_runs)

  claim never panics
  claim @agrees_with(blocked_runs)
  claim if result is some(way) {
    is_fitting_finish(way, opened, @needs)
      and way.stages.get(opened.stages.size) == next
      and is_best_of_row(way, opened, target, @needs)
  } else {
    every finish: Arrangement {
      if is_fitting_finish(finish, opened, @needs) { finish.stages.get(opened.stages.size) != next }
    }
  }

  proof every_next_stage_is_listed(self, opened)
  @best_finish(try extended(opened, next, @needs), target, edit blocked_runs)
}

fn rank(edit ways: [Arrangement], target: Ratio) {
  claim is_permutation(ways, old ways) and is_ranked(ways, target)

  prove every a: Score, b: Score, c: Score {
    if a.beats(c, target) { a.beats(b, target) or b.beats(c, target) }
  } by {
    beating_is_an_order(a, b, c, target)
  }

  ways.sort_with((a, b) => Score.of(a).beats(Score.of(b), target))
}

// What arrangements are ranked by, in order.
type Score { ratio: Ratio, stage_count: Int, teeth: Int }
  claim 0 <= @stage_count <= max_stages and 0 <= @teeth <= 20_000 * @stage_count
  claim fits_stages(@ratio, @stage_count)

fn Score.of(arrangement: Arrangement) -> Score {
  claim never panics
  claim result.ratio == arrangement.ratio()
  claim result.stage_count == arrangement.stages.size
    and result.teeth == teeth_in(arrangement.stages)

  Score {
    ratio: arrangement.ratio(),
    stage_count: arrangement.stages.size,
    teeth: arrangement.stages.sum(stage => stage.driver.teeth + stage.driven.teeth),
  }
}

fn Score.plus(self, stage: Stage) -> Score {
  proved require @stage_count < max_stages

  claim never panics
  claim result.ratio == @ratio.times(stage.ratio())

  Score {
    ratio: @ratio.times(stage.ratio()),
    stage_count: @stage_count + 1,
    teeth: @teeth + stage.driver.teeth + stage.driven.teeth,
  }
}

fn Score.beats(self, other: Score, target: Ratio) -> Bool {
  match @ratio.closeness(other.ratio, target) {
    :closer => true
    :tied => (@stage_count, @teeth) < (other.stage_count, other.teeth)
    :farther => false
  }
}
