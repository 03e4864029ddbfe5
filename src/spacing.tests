import math { pi }
import ./fixtures { gear, stage_of }
import ./parts { Part, Teeth, ToothSize }

fn spacing_of(tooth_size: ToothSize, driver: Teeth, driven: Teeth) -> Spacing {
  for_stage(stage_of(Part { ..gear(driver), tooth_size }, Part { ..gear(driven), tooth_size }))
}

test "gears go where their pitch circles touch" {
  expect spacing_of(:diametral_pitch(20), 12, 60) == Spacing { inches: 1.8 }
  expect spacing_of(:diametral_pitch(32), 80, 20) == Spacing { inches: 1.5625 }
  expect spacing_of(:metric_module(0.8), 20, 100).mm().to_fixed(6) == "48.000000"
}

// They're 5.63 pitches across, so 6 apart is too close. At 7, the loop is 7 + 7 + 16 links.
test "equal sprockets go a whole number of pitches apart" {
  expect spacing_of(:numbered_chain(:number_25), 16, 16) == Spacing { inches: 1.75, links: 30 }
  expect spacing_of(:numbered_chain(:number_35), 16, 16) == Spacing { inches: 2.625, links: 30 }
  expect spacing_of(:metric_chain(8), 16, 16).mm().to_fixed(6) == "56.000000"
}

test "a short chain reaches around sprockets of very different sizes" {
  spacing = spacing_of(:numbered_chain(:number_35), 9, 72)
  expect spacing.links == 86 and spacing.inches.to_fixed(3) == "7.578"
}

test "a chain's number begins with its pitch in eighths of an inch" {
  chain = each(parts.Chain.all)
  expect chain.pitch_inches() == F64(chain.number / 10) / 8.0
}

// Two sprockets with their shafts some pitches apart.
data Layout { small: Teeth, large: Teeth, apart: F64 }

// That of the circle whose length is one pitch for each tooth.
fn radius(teeth: Teeth) -> F64 { F64(teeth) / (2.0 * pi) }

// The rollers sit at a polygon's corners.
fn roller_radius(teeth: Teeth) -> F64 { 0.5 / (pi / F64(teeth)).sin() }

// A standard tooth stands 0.3 above the middle of that polygon's side.
fn tip_radius(teeth: Teeth) -> F64 { (roller_radius(teeth).powi(2) - 0.25).sqrt() + 0.3 }

// The angle between a straight run of chain and the line through the shafts.
fn Layout.tilt(self) -> F64 { ((radius(@large) - radius(@small)) / @apart).asin() }

fn Layout.wrap(self) -> F64 { pi - 2.0 * @tilt() }

fn Layout.length(self) -> F64 {
  2.0 * @apart * @tilt().cos() + radius(@small) * @wrap() + radius(@large) * (2.0 * pi - @wrap())
}

// Lays the chain roller by roller, which shares no formula with the program. The length varies a
// little as the sprockets turn, so this is the mean of sixteen positions.
fn Layout.length_by_rollers(self) -> F64 {
  turns = [0.0, 0.25, 0.5, 0.75]
  var total = 0.0
  for small_turn in turns {
    for large_turn in turns { total += 2.0 * @upper_half(small_turn, large_turn) }
  }

  total / 16.0
}

// The chain above the line through the shafts, with each sprocket turned by part of a tooth. It's
// pulled straight a few times, to find the last roller that each sprocket holds.
fn Layout.upper_half(self, small_turn: F64, large_turn: F64) -> F64 {
  var tilt = 0.0, length = 0.0
  for _ in 0..8 {
    left = roller_near(@small, small_turn, pi / 2.0 - tilt)
    right = roller_near(@large, large_turn, pi / 2.0 + tilt)
    (across, up) = (left.outward + @apart + right.outward, right.up - left.up)
    tilt = up.atan2(across)
    length = left.links + across.hypot(up) + right.links
  }

  length
}

// A roller's place from its shaft, and how much chain there is from it to the loop's end.
data Roller { outward: F64, up: F64, links: F64 }

fn roller_near(teeth: Teeth, turn: F64, wanted_angle: F64) -> Roller {
  tooth_angle = 2.0 * pi / F64(teeth)
  links = (wanted_angle / tooth_angle - turn).round() + turn
  (reach, angle) = (roller_radius(teeth), links * tooth_angle)
  Roller { outward: reach * angle.cos(), up: reach * angle.sin(), links }
}

// The closest layout that leaves a pitch between the tips, and wraps 120°, which is a tilt of 30°.
fn Layout.tightest(small: Teeth, large: Teeth) -> Layout {
  to_clear = tip_radius(small) + 1.0 + tip_radius(large)
  to_wrap = (radius(large) - radius(small)) / F64(30).to_radians().sin()
  Layout { small, large, apart: max(to_clear, to_wrap) }
}

// #80's pitch is an inch.
fn check_loop(driver: Teeth, driven: Teeth) {
  spacing = spacing_of(:numbered_chain(:number_80), driver, driven)
  links = spacing.links else panic("a chain has links")
  (small, large) = (min(driver, driven), max(driver, driven))
  layout = Layout { small, large, apart: spacing.inches }

  expect links % 2 == 0 and is_about(layout.length(), F64(links))
  expect (layout.length_by_rollers() - F64(links)).abs() < if small < 7 { 0.01 } else { 0.001 }
  expect layout.apart > radius(small) + radius(large) + 1.0
  expect layout.apart - tip_radius(small) - tip_radius(large) >= 1.0
  expect layout.wrap() >= F64(120).to_radians()
  expect F64(links - 2) < Layout.tightest(small, large).length()
}

test "a chain closes, clears and wraps, and no shorter one would" (driver: Teeth, driven: Teeth) {
  check_loop(driver, driven)
}

test "that holds for every pair up to 300 teeth, and for any sprocket with the extreme ones" {
  for driver in 3..=300 {
    for driven in 3..=300 { check_loop(driver, driven) }
  }

  for teeth in 3..=10_000 {
    for other in [3, teeth, 10_000] { check_loop(teeth, other) }
  }
}

test "every size of chain has the same loop, scaled by its pitch" (
  driver: Teeth,
  driven: Teeth,
  chain: parts.Chain,
  pitch: parts.Measure,
) {
  unit = spacing_of(:numbered_chain(:number_80), driver, driven)
  numbered = spacing_of(:numbered_chain(chain), driver, driven)
  metric = spacing_of(:metric_chain(pitch), driver, driven)
  expect numbered.links == unit.links
    and is_about(numbered.inches, unit.inches * chain.pitch_inches())
  expect metric.links == unit.links and is_about(metric.mm(), unit.inches * F64(pitch))
}

test "any two gears are as far apart as their pitch radii add up to" (
  driver: Teeth,
  driven: Teeth,
  size: parts.Measure,
) {
  inch = spacing_of(:diametral_pitch(size), driver, driven)
  metric = spacing_of(:metric_module(size), driver, driven)
  expect inch.links is none and is_about(2.0 * inch.inches * F64(size), F64(driver + driven))
  expect metric.links is none and is_about(2.0 * metric.mm() / F64(size), F64(driver + driven))
}

fn is_about(found: F64, wanted: F64) -> Bool { (found / wanted - 1.0).abs() < 1e-12 }
