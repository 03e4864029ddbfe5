// A stage's Fractions from src/lengths.stet, in a form that the search can compare millions of
// times. They're whole numbers of a unit so small that two different Fractions never round to the
// same one.
part of clearance

// The thousandths of an inch settle nearly every comparison, and are much quicker to read.
type Length { thousandths: i128, units: Integer }
  claim is_in_thousandth(@units.value(), @thousandths)

spec fn is_in_thousandth(units: Int, thousandths: Int) -> Bool {
  one = i128.max_value() * i128.max_value()
  0 <= units - thousandths * one < one
}

fn Length.of(take units: Integer) -> Length {
  claim result.units == units

  thousandths = units.div_rem_floor(units_per_thousandth())?.quotient.to_i128()
    else panic("a size fits an Int, and tooth counts are small")
  Length { thousandths, units }
}

fn Length.is_at_least(self, other: Length) -> Bool {
  claim result == (@units.value() >= other.units.value())

  if @thousandths != other.thousandths { return @thousandths > other.thousandths }
  @units.compare(other.units) >= 0
}

// A part's reach is the least spacing at which it isn't tight.
pub type Outline { spacing: Length, driver_reach: Length, driven_reach: Length }

pub fn Outline.of(driver: Part, driven: Part) -> Outline {
  spec least_room = 300 * i128.max_value() * i128.max_value()
  claim is_rounded_down(result.spacing.units.value(), shaft_spacing(driver, driven))
  claim is_rounded_down(result.driver_reach.units.value() - least_room, outside_radius(driver))
  claim is_rounded_down(result.driven_reach.units.value() - least_room, outside_radius(driven))

  margin = units_per_thousandth().mul_int(min_room.units)
  Outline {
    spacing: Length.of(in_units(shaft_spacing(driver, driven))),
    driver_reach: Length.of(in_units(outside_radius(driver)).add(margin)),
    driven_reach: Length.of(in_units(outside_radius(driven)).add(margin)),
  }
}

pub spec fn Outline.is_of(self, driver: Part, driven: Part) -> Bool {
  opaque
  Outline.of(driver, driven) returns _ and self == Outline.of(driver, driven)
}

spec fn is_rounded_down(units: Int, inches: Fraction) -> Bool {
  opaque
  exact = inches.numerator * 1000 * i128.max_value() * i128.max_value()
  0 <= exact - units * inches.denominator < inches.denominator
}

// No two denominators have a larger product.
fn units_per_thousandth() -> Integer { product(i128.max_value(), i128.max_value()) }

fn in_units(inches: Fraction) -> Integer {
  claim is_rounded_down(result.value(), inches)

  scaled = units_per_thousandth().mul(product(inches.numerator, 1000))
  scaled.div_rem_floor(Integer.from_i128(inches.denominator))?.quotient
    else panic("a denominator is positive")
}

// Says that neither part on the shaft between these stages is tight.
pub fn leave_room(earlier: Stage, later: Stage) -> Bool {
  later.outline.spacing.is_at_least(earlier.outline.driven_reach)
    and earlier.outline.spacing.is_at_least(later.outline.driver_reach)
}

pub spec fn has_no_tight_part(stages: [Stage]) -> Bool {
  every later in 1..stages.size { leave_room(stages[later - 1], stages[later]) }
}
