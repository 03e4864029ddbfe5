// Which parts come too close to the far shaft of the stage that they share a shaft with.
//
// Lengths are fractions, because common gears have exactly 0.3 in of room, or exactly none, and a
// float could land on either side of that.
part outline, proofs/outline

import big { Integer }
import ./arrangement { Arrangement, Stage }
import ./chain_loop
import ./parts { Part, Teeth, Thousandths, ToothSize }

// About what a half-inch hex shaft needs, in inches.
const min_room: Thousandths = 0.3

// How far a tight part's teeth are from the center of the far shaft.
pub type Room = inches(Thousandths) | covers_center

// `stage` is the part's own, and `neighbor` has the far shaft. Both count from 0.
pub data TightPart { stage: Size, neighbor: Size, teeth: Teeth, room: Room }

// The part of a stage that's on a shaft with its neighbor, if those two stages share one.
spec fn shared_part(stages: [Stage], stage: Int, neighbor: Int) -> Part? {
  own = try stages.get(stage)
  if neighbor == stage + 1 { return own.driven.value }
  if neighbor == stage - 1 { own.driver.value } else { none }
}

pub spec fn is_tight(stages: [Stage], stage: Int, neighbor: Int) -> Bool {
  shared_part(stages, stage, neighbor) is some(part)
    and stages.get(neighbor) is some(other)
    and tight_room(part, other) is not none
}

// Says that this has every part that's tight among the first `count` stages.
spec fn has_all_tight(listed: [TightPart], stages: [Stage], count: Int) -> Bool {
  every stage in 0..count {
    every neighbor in 0..count {
      if is_tight(stages, stage, neighbor) {
        any tight in listed { tight.stage == stage and tight.neighbor == neighbor }
      }
    }
  }
}

// Says that these go outward from the motor, and that none is repeated.
spec fn is_in_order(listed: [TightPart]) -> Bool {
  every at in 1..listed.size {
    (listed[at - 1].stage, listed[at - 1].neighbor) < (listed[at].stage, listed[at].neighbor)
  }
}

pub fn tight_parts(arrangement: Arrangement) -> List<TightPart> {
  claim has_all_tight(result, arrangement.stages, arrangement.stages.size) and is_in_order(result)

  // Each one is tight, and has its own teeth and room.
  claim every tight in result {
    shared_part(arrangement.stages, tight.stage, tight.neighbor) is some(part)
      and arrangement.stages.get(tight.neighbor) is some(other)
      and tight.teeth == part.teeth
      and tight_room(part, other) == tight.room
  }

  stages = arrangement.stages
  var found = List<TightPart>()
  for later in 1..stages.size {
    invariant has_all_tight(found, stages, later) and is_in_order(found)
    invariant every tight in found { tight.stage < later and tight.neighbor < later }

    earlier = later - 1
    (driven, driver) = (stages[earlier].driven, stages[later].driver)
    if tight_room(driven.value, stages[later]) is some(room) {
      found.push(TightPart { stage: earlier, neighbor: later, teeth: driven.teeth, room })
    }

    if tight_room(driver.value, stages[earlier]) is some(room) {
      found.push(TightPart { stage: later, neighbor: earlier, teeth: driver.teeth, room })
    }
  }

  found
}

// This is none if the part has enough room beside the other stage.
fn tight_room(part: Part, other: Stage) -> Room? {
  // The room is `left / whole` inches.
  spec span = shaft_spacing(other.driver.value, other.driven.value)
  spec reach = outside_radius(part)
  spec left = span.numerator * reach.denominator - reach.numerator * span.denominator
  spec whole = span.denominator * reach.denominator
  claim (result is not none) == (10 * left < 3 * whole)
  claim (result is some(:covers_center)) == (left <= 0)
  claim if result is some(:inches(shown)) {
    -whole < 2 * (shown.units * whole - 1000 * left) <= whole
  }

  (apart, radius) = (shaft_spacing(other.driver.value, other.driven.value), outside_radius(part))
  divisor = product(apart.denominator, radius.denominator)
  thousandths = product(apart.numerator, radius.denominator)
    .sub(product(radius.numerator, apart.denominator))
    .mul_int(1000)
  if thousandths.compare(divisor.mul_int(min_room.units)) >= 0 { return none }
  if thousandths.sign() <= 0 { return :covers_center }

  rounded = thousandths.div_rounded(divisor, :half_up)?.to_int() else panic("it's under an inch")
  :inches(Thousandths.units(rounded))
}

fn product(a: i128, b: i128) -> Integer { Integer.from_i128(a).mul(Integer.from_i128(b)) }

type Positive = i128 where it > 0

data Fraction { numerator: Positive, denominator: Positive }

// Says that this many inches is the pitch radius of a gear with these teeth.
spec fn is_pitch_radius(length: Fraction, teeth: Int, size: ToothSize) -> Bool {
  match size {
    :diametral_pitch(pitch) =>
      2 * length.numerator * pitch.units == teeth * 1000 * length.denominator
    :metric_module(mm) => 2 * length.numerator * 25_400 == teeth * mm.units * length.denominator
    :numbered_chain(_) | :metric_chain(_) => false
  }
}

fn shaft_spacing(driver: Part, driven: Part) -> Fraction {
  require driver.tooth_size == driven.tooth_size

  claim if driver.tooth_size.kind() is :gear {
    is_pitch_radius(result, driver.teeth + driven.teeth, driven.tooth_size)
  }

  length = match driver.tooth_size.kind() {
    :gear => half(driver.teeth + driven.teeth)
    :sprocket => to_twelve_places(chain_loop.shortest(driver.teeth, driven.teeth).shaft_spacing)
  }

  in_inches(length, driver.tooth_size)
}

fn outside_radius(part: Part) -> Fraction {
  claim if part.tooth_size.kind() is :gear {
    is_pitch_radius(result, part.teeth + 2, part.tooth_size)
  }

  length = match part.tooth_size.kind() {
    :gear => half(part.teeth + 2)
    :sprocket => to_twelve_places(chain_loop.outside_diameter(F64(part.teeth)) / 2.0)
  }

  in_inches(length, part.tooth_size)
}

fn half(count: Int) -> Fraction { Fraction { numerator: count, denominator: 2 } }

// This drops only a float's error. Then the lengths that aren't irrational are exact: the spacing
// of two equal sprockets, and the radius of one with four teeth.
fn to_twelve_places(pitches: F64) -> Fraction {
  numerator = (pitches * 1e12).round().to_int() else panic("tooth counts are small")
  Fraction { numerator, denominator: 1_000_000_000_000 }
}

// A sprocket's lengths come in pitches, and a gear's in the diameter that each tooth adds.
fn in_inches(length: Fraction, size: ToothSize) -> Fraction {
  (times, per) = match size {
    :diametral_pitch(pitch) => (1000, pitch.units)
    :metric_module(mm) | :metric_chain(mm) => (mm.units, 25_400)
    :numbered_chain(chain) => (chain.pitch_eighths, 8)
  }

  Fraction { numerator: length.numerator * times, denominator: length.denominator * per }
}
