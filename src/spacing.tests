import ./fixtures { gear, stage_of }
import ./parts { Part, Teeth, ToothSize }

fn spacing_of(tooth_size: ToothSize, driver: Teeth, driven: Teeth) -> Spacing {
  for_stage(stage_of(Part { ..gear(driver), tooth_size }, Part { ..gear(driven), tooth_size }))
}

test "gears go where their pitch circles touch" {
  expect spacing_of(:diametral_pitch(20), 12, 60) == Spacing { inches: 1.8 }
  expect spacing_of(:diametral_pitch(32), 80, 20) == Spacing { inches: 1.5625 }
  expect spacing_of(:metric_module(0.8), 20, 100).mm().to_fixed(6) == "48.000000"
}

// They're 5.63 pitches across, so 6 apart is too close. At 7, the loop is 7 + 7 + 16 links.
test "equal sprockets go a whole number of pitches apart" {
  expect spacing_of(:numbered_chain(:number_25), 16, 16) == Spacing { inches: 1.75, links: 30 }
  expect spacing_of(:numbered_chain(:number_35), 16, 16) == Spacing { inches: 2.625, links: 30 }
  expect spacing_of(:metric_chain(8), 16, 16).mm().to_fixed(6) == "56.000000"
}

test "a chain's number begins with its pitch in eighths of an inch" {
  chain = each(parts.Chain.all)
  expect chain.pitch_inches == F64(chain.number / 10) / 8.0
}

// This measures the loop by its tangents and arcs, and not by the formula. #80's pitch is an inch.
test "a chain closes, clears and wraps at its spacing" (driver: Teeth, driven: Teeth) {
  spacing = spacing_of(:numbered_chain(:number_80), driver, driven)
  links = spacing.links else panic("a chain has links")
  (small, large) = (F64(min(driver, driven)), F64(max(driver, driven)))
  (small_radius, large_radius) = (small / (2.0 * pi), large / (2.0 * pi))
  tilt = ((large_radius - small_radius) / spacing.inches).asin()
  length = 2.0 * spacing.inches * tilt.cos()
    + small_radius * (pi - 2.0 * tilt)
    + large_radius * (pi + 2.0 * tilt)

  expect links % 2 == 0 and (length / F64(links) - 1.0).abs() < 0.0015
  expect spacing.inches > small_radius + large_radius + 1.0
  expect pi - 2.0 * tilt >= F64(120).to_radians()
}
