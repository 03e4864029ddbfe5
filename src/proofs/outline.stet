// The proof that comparing outlines finds the same tight parts as working out the room.
part of clearance

// Says that the other stage's spacing, less the part's radius, is at least 0.3 in.
spec fn has_room(part: Part, other: Stage) -> Bool {
  span = shaft_spacing(other.driver.value, other.driven.value)
  radius = outside_radius(part)
  left = span.numerator * radius.denominator - radius.numerator * span.denominator
  10 * left >= 3 * span.denominator * radius.denominator
}

pub proof fn outlines_are_exact(earlier: Stage, later: Stage) {
  claim leave_room(earlier, later)
    == (has_room(earlier.driven.value, later) and has_room(later.driver.value, earlier))

  reaches_give_the_room(earlier, later)
  reaches_give_the_room(later, earlier)
}

// A student who asks for no tight parts never gets a mark or a warning.
pub proof fn what_fits_has_no_warning(way: Arrangement) {
  require has_no_tight_part(way.stages)

  claim every stage in 0..way.stages.size {
    every neighbor in 0..way.stages.size { not is_tight(way.stages, stage, neighbor) }
  } by {
    reaches_give_the_room(way.stages[stage], way.stages[neighbor])
  }
}

proof fn reaches_give_the_room(own: Stage, other: Stage) {
  spec apart = other.outline.spacing.units.value()
  spec driver_reach = own.outline.driver_reach.units.value()
  spec driven_reach = own.outline.driven_reach.units.value()
  claim has_room(own.driver.value, other) == (apart >= driver_reach)
  claim has_room(own.driven.value, other) == (apart >= driven_reach)

  prove Outline.of(own.driver.value, own.driven.value) returns _
  prove Outline.of(other.driver.value, other.driven.value) returns _
  spec span = shaft_spacing(other.driver.value, other.driven.value)
  spec own_outline = Outline.of(own.driver.value, own.driven.value)
  spec other_outline = Outline.of(other.driver.value, other.driven.value)
  prove own.outline.value == own_outline and other.outline.value == other_outline
  rounding_keeps_order(
    span,
    outside_radius(own.driver.value),
    other.outline.spacing.units,
    own.outline.driver_reach.units,
  )
  rounding_keeps_order(
    span,
    outside_radius(own.driven.value),
    other.outline.spacing.units,
    own.outline.driven_reach.units,
  )
}

proof fn rounding_keeps_order(
  span: Fraction,
  radius: Fraction,
  span_units: Integer,
  reach_units: Integer,
) {
  spec apart = span_units.value()
  spec reach = reach_units.value()
  spec thousandth = i128.max_value() * i128.max_value()

  require is_rounded_down(apart, span), is_rounded_down(reach - 300 * thousandth, radius)

  spec left = span.numerator * radius.denominator - radius.numerator * span.denominator
  spec whole = span.denominator * radius.denominator
  claim (apart < reach) == (10 * left < 3 * whole)

  // Rounding moves the difference by less than one unit, and any true shortfall is at least one.
  prove 0 < whole <= thousandth
  prove -whole < (apart - reach) * whole - 100 * thousandth * (10 * left - 3 * whole) < whole
}
