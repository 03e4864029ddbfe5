// Finds the ways to finish an arrangement, and ranks them.
//
// A hundred parts make billions of arrangements, so they're never all listed. A list has one for
// each stage that could come next: the best that goes through that stage.
import ./arrangement { Arrangement, Stage, max_stages }
import ./inventory { Inventory }
import ./parts { Hole }
import ./ratio { Ratio, is_closer }

// Every pair of the inventory's parts that makes a stage. Each list is in order of ratio.
pub type Catalog {
  pub readonly bare_motor: Arrangement,
  stages: List<Stage>,
  by_driver_hole: Map<Hole, List<Stage>>,
}

pub fn Catalog.new(take inventory: Inventory) -> Catalog {
  claim identical(result.bare_motor.inventory.value, inventory)

  on_hand = inventory.counts.filter_map((part, count) => if count > 0 {
    some(Frozen.of(part))
  } else {
    none
  })

  var stages =
    on_hand.flat_map(driver => on_hand.filter_map(driven => Stage.between(driver, driven)))
  stages.sort_with((a, b) => a.ratio().is_below(b.ratio()))
  by_driver_hole = stages.group_by(stage => stage.driver.hole)
  Catalog { bare_motor: Arrangement.bare_motor(Frozen.of(inventory)), stages, by_driver_hole }
}

// Lists `opened` itself, and its best finish through each stage that can follow it, closest first.
pub fn Catalog.ways_to_finish(self, opened: Arrangement, target: Ratio) -> List<Arrangement> {
  var ways = List<Arrangement>()
  if not opened.stages.is_empty() { ways.push(opened) }

  next_stages = if opened.stages.last() is some(last) { @stages_after(last) } else { @stages[..] }
  for stage in next_stages {
    if opened.followed_by(stage) is some(start) { ways.push(@best_finish(start, target)) }
  }

  ways.sort_with((a, b) => Score.of(a).beats(Score.of(b), target))
  ways
}

// The stages whose driver fits this stage's output shaft.
fn Catalog.stages_after(self, stage: Stage) -> [Stage] {
  @by_driver_hole.get(stage.driven.hole) else panic("a part that's driven can also drive")
}

// What arrangements are ranked by, in order.
type Score { ratio: Ratio, stage_count: Int, teeth: Int }

fn Score.of(arrangement: Arrangement) -> Score {
  Score {
    ratio: arrangement.ratio(),
    stage_count: arrangement.stages.size,
    teeth: arrangement.stages.sum(stage => stage.driver.teeth + stage.driven.teeth),
  }
}

fn Score.plus(self, stage: Stage) -> Score {
  Score {
    ratio: @ratio.times(stage.ratio()),
    stage_count: @stage_count + 1,
    teeth: @teeth + stage.driver.teeth + stage.driven.teeth,
  }
}

fn Score.beats(self, other: Score, target: Ratio) -> Bool {
  match @ratio.closeness(other.ratio, target) {
    :closer => true
    :tied => (@stage_count, @teeth) < (other.stage_count, other.teeth)
    :farther => false
  }
}

// The best finish that's been found so far.
type Best { arrangement: Arrangement, score: Score }

// Returns the best arrangement that begins with `start`, which may be `start` itself.
fn Catalog.best_finish(self, start: Arrangement, target: Ratio) -> Arrangement {
  if start.stages.size == max_stages { return start }

  var best = Best { arrangement: start, score: Score.of(start) }
  next_stages = @stages_after(start.stages[start.stages.size - 1])
  best.try_last_stages(start, next_stages, target)
  if start.stages.size + 2 <= max_stages {
    for middle in next_stages {
      if start.followed_by(middle) is some(longer) {
        best.try_last_stages(longer, @stages_after(middle), target)
      }
    }
  }

  best.arrangement
}

// The candidates are in order of ratio, so this starts where they cross the target, and works
// outward until they're too far from it. It can't stop at the nearest, whose parts may be in use.
fn Best.try_last_stages(edit self, start: Arrangement, candidates: [Stage], target: Ratio) {
  so_far = Score.of(start)
  crossing = candidates.partition_point(stage => so_far.plus(stage).ratio.is_below(target))
  for stage in candidates[crossing..] {
    if not @offer(start, stage, so_far.plus(stage), target) { break }
  }

  for stage in reverse candidates[..crossing] {
    if not @offer(start, stage, so_far.plus(stage), target) { break }
  }
}

// Keeps `start` and `last` if they're better and can be built. Returns false if they're farther
// from the target than the best is.
fn Best.offer(edit self, start: Arrangement, last: Stage, score: Score, target: Ratio) -> Bool {
  if score.ratio.closeness(@score.ratio, target) is :farther { return false }
  if score.beats(@score, target) and start.followed_by(last) is some(arrangement) {
    self = Best { arrangement, score }
  }

  true
}
