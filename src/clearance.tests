import random
import ./fixtures { arrangement_of, gear, sprocket, stage_of }
import ./parts { Chain, Measure, ToothSize }
import ./spacing

fn part_of(teeth: Teeth, tooth_size: ToothSize) -> Part { Part { ..gear(teeth), tooth_size } }

fn room_beside(part: Part, driver: Teeth, driven: Teeth, size: ToothSize) -> Room? {
  tight_room(part, stage_of(part_of(driver, size), part_of(driven, size)))
}

test "a gear is tight below exactly 0.3 in, and covers the center from exactly 0" {
  // At 20DP, each tooth takes 0.025 in of room.
  for driven in 20..=9000 {
    other = stage_of(gear(18), gear(driven))
    expect tight_room(gear(driven + 4), other) is none
    expect tight_room(gear(driven + 5), other) == :inches(0.275)
    expect tight_room(gear(driven + 15), other) == :inches(0.025)
    expect tight_room(gear(driven + 16), other) == :covers_center
  }
}

test "the limits are exact across units, and for chains" {
  // The shafts are 1.8 in apart, and the gears are 3 and 3.6 in across.
  expect room_beside(part_of(58, :metric_module(1.27)), 12, 60, :diametral_pitch(20)) is none
  expect room_beside(gear(70), 12, 60, :metric_module(1.27)) == :covers_center

  // These shafts are 1.75 in apart.
  chain = each(ToothSize.numbered_chain(:number_25), ToothSize.metric_chain(6.35))
  expect room_beside(gear(56), 16, 16, chain) is none
  expect room_beside(gear(68), 16, 16, chain) == :covers_center

  // This sprocket is 0.4 in across.
  expect room_beside(part_of(4, chain), 10, 10, :diametral_pitch(20)) is none
  expect room_beside(part_of(4, chain), 4, 4, :diametral_pitch(20)) == :covers_center
}

test "room is judged before it's rounded" {
  expect room_beside(gear(64), 18, 60, :diametral_pitch(20.001)) == :inches(0.3)
  expect room_beside(gear(76), 18, 60, :diametral_pitch(19.999)) == :inches(0)
}

test "no size is too large or too small to measure" {
  measure: Measure = each(0.001, Thousandths.units(Int.max_value()))
  size = each(ToothSize.diametral_pitch(measure), :metric_module(measure), :metric_chain(measure))
  expect room_beside(part_of(10_000, size), 3, 3, size) == :covers_center
  expect room_beside(part_of(10_000, size), 10_000, 10_000, size) != :covers_center
}

// The rule as NOTES.md words it, in floats, and with the spacing that the sheet gives.
fn modeled_room(part: Part, other: Stage) -> F64 {
  teeth = F64(part.teeth)
  angle = (180.0 / teeth).to_radians()
  pitches = 0.6 + angle.cos() / angle.sin()
  diameter = match part.tooth_size {
    :diametral_pitch(pitch) => (teeth + 2.0) / F64(pitch)
    :metric_module(mm) => (teeth + 2.0) * F64(mm) / 25.4
    :numbered_chain(chain) => chain.pitch_inches() * pitches
    :metric_chain(mm) => F64(mm) / 25.4 * pitches
  }

  spacing.for_stage(other).inches - diameter / 2.0
}

fn drawn_size(edit rng: random.Rng) -> ToothSize {
  match rng.below(4) {
    0 => :diametral_pitch(Thousandths.units(10_000 + 200 * rng.below(200)))
    1 => :metric_module(Thousandths.units(400 + 50 * rng.below(40)))
    2 => :metric_chain(Thousandths.units(4000 + 50 * rng.below(200)))
    else => :numbered_chain(Chain.all[rng.below(Chain.all.size)])
  }
}

test "the tight parts are those that a plain model finds" (seed: u64) {
  float_error = 1e-10

  var rng = random.new(seed)
  for _ in 0..50 {
    var used = List<Part>()
    for _ in 0..=rng.below(3) {
      size = drawn_size(edit rng)
      for _ in 0..2 { used.push(part_of(3 + rng.below(70), size)) }
    }

    built = arrangement_of(used)
    var found = tight_parts(built)

    // All but the first part and the last share a shaft.
    for at in 1..used.size - 1 {
      neighbor = if at % 2 == 1 { at / 2 + 1 } else { at / 2 - 1 }
      room = modeled_room(used[at], built.stages[neighbor])
      if room > 0.3 - float_error { continue }

      tight = found.remove(0)
      expect tight.stage == at / 2 and tight.neighbor == neighbor and tight.teeth == used[at].teeth
      expect (tight.room is :covers_center) == (room < float_error)
      if tight.room is :inches(shown) { expect (F64(shown) - room).abs() < 0.0005 + float_error }
    }

    expect found.is_empty()
  }
}

test "outlines agree with the tight parts, at exactly 0.3 in and at the extremes of size" {
  largest: Measure = Thousandths.units(Int.max_value())
  sizes: [ToothSize] = [
    :diametral_pitch(20),
    :diametral_pitch(20.001),
    :metric_module(1.27),
    :metric_chain(6.35),
    :numbered_chain(:number_25),
    :diametral_pitch(30),
    :diametral_pitch(largest),
    :metric_chain(largest),
  ]
  (size, other_size) = (each(sizes), each(sizes))
  other = part_of(each(16, 36), other_size)
  for teeth in 3..=70 {
    used: List<Part> = [part_of(10_000, size), part_of(teeth, size), other, other]
    for built in [arrangement_of(used), arrangement_of(used.reversed())] {
      expect leave_room(built.stages[0], built.stages[1]) == tight_parts(built).is_empty()
    }
  }
}
