// A stage's lengths, in a form that the search can compare millions of times. They're whole numbers
// of a unit so small that two different Fractions never round to the same number.
part of clearance

// A part's reach is the least spacing at which it isn't tight.
pub type Outline { spacing: Integer, driver_reach: Integer, driven_reach: Integer }

pub fn Outline.of(driver: Part, driven: Part) -> Outline {
  spec least_room = 300 * i128.max_value() * i128.max_value()
  claim is_rounded_down(result.spacing.value(), shaft_spacing(driver, driven))
  claim is_rounded_down(result.driver_reach.value() - least_room, outside_radius(driver))
  claim is_rounded_down(result.driven_reach.value() - least_room, outside_radius(driven))

  margin = units_per_thousandth().mul_int(min_room.units)
  Outline {
    spacing: in_units(shaft_spacing(driver, driven)),
    driver_reach: in_units(outside_radius(driver)).add(margin),
    driven_reach: in_units(outside_radius(driven)).add(margin),
  }
}

pub spec fn Outline.is_of(self, driver: Part, driven: Part) -> Bool {
  opaque
  Outline.of(driver, driven) returns _ and self == Outline.of(driver, driven)
}

spec fn is_rounded_down(units: Int, inches: Fraction) -> Bool {
  opaque
  exact = inches.numerator * 1000 * i128.max_value() * i128.max_value()
  0 <= exact - units * inches.denominator < inches.denominator
}

// No two denominators have a larger product.
fn units_per_thousandth() -> Integer { product(i128.max_value(), i128.max_value()) }

fn in_units(inches: Fraction) -> Integer {
  claim is_rounded_down(result.value(), inches)

  scaled = units_per_thousandth().mul(product(inches.numerator, 1000))
  scaled.div_rem_floor(Integer.from_i128(inches.denominator))?.quotient
    else panic("a denominator is positive")
}

// Says that neither part on the shaft between these stages is tight.
pub fn leave_room(earlier: Stage, later: Stage) -> Bool {
  later.outline.spacing.compare(earlier.outline.driven_reach) >= 0
    and earlier.outline.spacing.compare(later.outline.driver_reach) >= 0
}

pub spec fn has_no_tight_part(stages: [Stage]) -> Bool {
  every later in 1..stages.size { leave_room(stages[later - 1], stages[later]) }
}
