import ./fixtures { gear, stage_of }
import ./spacing

test "any two equal sprockets are exactly as far apart as a straight run is long" {
  for teeth in 3..=10_000 {
    part = Part { ..gear(teeth), tooth_size: :numbered_chain(:number_80) }
    stage = stage_of(part, part)
    links = spacing.for_stage(stage).links else panic("a chain has links")
    apart = shaft_spacing(part, part)
    expect 2 * apart.numerator == (links - teeth) * apart.denominator
  }
}
