// Which parts come too close to the far shaft of the stage that they share a shaft with.
// The measuring is done in src/lengths.stet.
part outline, proofs/outline

import big { Integer }
import ./arrangement { Arrangement, Stage }
import ./lengths { Fraction, outside_radius, shaft_spacing }
import ./parts { Part, Teeth, Thousandths }

// About what a half-inch hex shaft needs, in inches.
const min_room: Thousandths = 0.3

// How far a tight part's teeth are from the center of the far shaft.
pub type Room = inches(Thousandths) | covers_center

// `stage` is the part's own, and `neighbor` has the far shaft. Both count from 0.
pub data TightPart { stage: Size, neighbor: Size, teeth: Teeth, room: Room }

// The part of a stage that's on a shaft with its neighbor, if those two stages share one.
spec fn shared_part(stages: [Stage], stage: Int, neighbor: Int) -> Part? {
  own = try stages.get(stage)
  if neighbor == stage + 1 { return own.driven.value }
  if neighbor == stage - 1 { own.driver.value } else { none }
}

pub spec fn is_tight(stages: [Stage], stage: Int, neighbor: Int) -> Bool {
  shared_part(stages, stage, neighbor) is some(part)
    and stages.get(neighbor) is some(other)
    and tight_room(part, other) is not none
}

// Says that this has every part that's tight among the first `count` stages.
spec fn has_all_tight(listed: [TightPart], stages: [Stage], count: Int) -> Bool {
  every stage in 0..count {
    every neighbor in 0..count {
      if is_tight(stages, stage, neighbor) {
        any tight in listed { tight.stage == stage and tight.neighbor == neighbor }
      }
    }
  }
}

// Says that these go outward from the motor, and that none is repeated.
spec fn is_in_order(listed: [TightPart]) -> Bool {
  every at in 1..listed.size {
    (listed[at - 1].stage, listed[at - 1].neighbor) < (listed[at].stage, listed[at].neighbor)
  }
}

pub fn tight_parts(arrangement: Arrangement) -> List<TightPart> {
  claim has_all_tight(result, arrangement.stages, arrangement.stages.size) and is_in_order(result)

  // Each one is tight, and has its own teeth and room.
  claim every tight in result {
    shared_part(arrangement.stages, tight.stage, tight.neighbor) is some(part)
      and arrangement.stages.get(tight.neighbor) is some(other)
      and tight.teeth == part.teeth
      and tight_room(part, other) == tight.room
  }

  stages = arrangement.stages
  var found = List<TightPart>()
  for later in 1..stages.size {
    invariant has_all_tight(found, stages, later) and is_in_order(found)
    invariant every tight in found { tight.stage < later and tight.neighbor < later }

    earlier = later - 1
    (driven, driver) = (stages[earlier].driven, stages[later].driver)
    if tight_room(driven.value, stages[later]) is some(room) {
      found.push(TightPart { stage: earlier, neighbor: later, teeth: driven.teeth, room })
    }

    if tight_room(driver.value, stages[earlier]) is some(room) {
      found.push(TightPart { stage: later, neighbor: earlier, teeth: driver.teeth, room })
    }
  }

  found
}

// This is none if the part has enough room beside the other stage.
fn tight_room(part: Part, other: Stage) -> Room? {
  // The room is `left / whole` inches.
  spec span = shaft_spacing(other.driver.value, other.driven.value)
  spec reach = outside_radius(part)
  spec left = span.numerator * reach.denominator - reach.numerator * span.denominator
  spec whole = span.denominator * reach.denominator
  claim (result is not none) == (10 * left < 3 * whole)
  claim (result is some(:covers_center)) == (left <= 0)
  claim if result is some(:inches(shown)) {
    -whole < 2 * (shown.units * whole - 1000 * left) <= whole
  }

  (apart, radius) = (shaft_spacing(other.driver.value, other.driven.value), outside_radius(part))
  divisor = product(apart.denominator, radius.denominator)
  thousandths = product(apart.numerator, radius.denominator)
    .sub(product(radius.numerator, apart.denominator))
    .mul_int(1000)
  if thousandths.compare(divisor.mul_int(min_room.units)) >= 0 { return none }
  if thousandths.sign() <= 0 { return :covers_center }

  rounded = thousandths.div_rounded(divisor, :half_up)?.to_int() else panic("it's under an inch")
  :inches(Thousandths.units(rounded))
}

fn product(a: i128, b: i128) -> Integer { Integer.from_i128(a).mul(Integer.from_i128(b)) }
