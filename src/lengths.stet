// A stage's shaft spacing and a part's outside radius, as exact fractions of an inch.
//
// Every length is a count of some unit that the tooth size gives. A gear's count comes from its
// teeth, and a sprocket's is a number of pitches from src/chain_loop.stet. Lengths have three
// shapes, for three jobs:
// - Floats, in src/spacing.stet, are the spacing that the sheet prints. They come from the same
//   counts as the fractions, and not from the fractions, which could round a last digit the other
//   way. src/clearance.tests checks that the two agree.
// - Fractions, here, decide which parts are tight. Common gears have exactly 0.3 in of room, or
//   exactly none, and a float could land on either side of that.
// - Huge integers, in src/outline.stet, are these fractions rounded to one tiny unit, so that the
//   search can compare them without multiplying. src/proofs/outline.stet proves that they give the
//   same answers.
import ./chain_loop
import ./parts { Part, ToothSize }

pub type Positive = i128 where it > 0

pub data Fraction { numerator: Positive, denominator: Positive }

// Says that this many inches is the pitch radius of a gear with these teeth.
spec fn is_pitch_radius(length: Fraction, teeth: Int, size: ToothSize) -> Bool {
  match size {
    :diametral_pitch(pitch) =>
      2 * length.numerator * pitch.units == teeth * 1000 * length.denominator
    :metric_module(mm) => 2 * length.numerator * 25_400 == teeth * mm.units * length.denominator
    :numbered_chain(_) | :metric_chain(_) => false
  }
}

// In inches, from center to center.
pub fn shaft_spacing(driver: Part, driven: Part) -> Fraction {
  require driver.tooth_size == driven.tooth_size

  claim if driver.tooth_size.kind() is :gear {
    is_pitch_radius(result, driver.teeth + driven.teeth, driven.tooth_size)
  }

  length = match driver.tooth_size.kind() {
    :gear => half(driver.teeth + driven.teeth)
    :sprocket => to_twelve_places(chain_loop.shortest(driver.teeth, driven.teeth).shaft_spacing)
  }

  in_inches(length, driver.tooth_size)
}

// In inches, to the tips of the teeth.
pub fn outside_radius(part: Part) -> Fraction {
  claim if part.tooth_size.kind() is :gear {
    is_pitch_radius(result, part.teeth + 2, part.tooth_size)
  }

  length = match part.tooth_size.kind() {
    :gear => half(part.teeth + 2)
    :sprocket => to_twelve_places(chain_loop.outside_diameter(F64(part.teeth)) / 2.0)
  }

  in_inches(length, part.tooth_size)
}

fn half(count: Int) -> Fraction { Fraction { numerator: count, denominator: 2 } }

// This drops only a float's error. Then the lengths that aren't irrational are exact: the spacing
// of two equal sprockets, and the radius of one with four teeth.
fn to_twelve_places(pitches: F64) -> Fraction {
  numerator = (pitches * 1e12).round().to_int() else panic("tooth counts are small")
  Fraction { numerator, denominator: 1_000_000_000_000 }
}

// A sprocket's lengths come in pitches, and a gear's in the diameter that each tooth adds.
fn in_inches(length: Fraction, size: ToothSize) -> Fraction {
  (times, per) = match size {
    :diametral_pitch(pitch) => (1000, pitch.units)
    :metric_module(mm) | :metric_chain(mm) => (mm.units, 25_400)
    :numbered_chain(chain) => (chain.pitch_eighths, 8)
  }

  Fraction { numerator: length.numerator * times, denominator: length.denominator * per }
}
