// The geometry of two sprockets and their chain. Lengths are in pitches, so it holds for any size.
import math { pi }
import ./parts { Teeth }

pub data Loop { links: Int, shaft_spacing: F64 }

// The shortest loop that works, pulled just taut.
pub fn shortest(driver: Teeth, driven: Teeth) -> Loop {
  claim result.links % 2 == 0

  (small, large) = (F64(min(driver, driven)), F64(max(driver, driven)))
  tightest = loop_length(small, large, closest_spacing(small, large))
  needed = tightest.ceil().to_int() else panic("tooth counts are small")

  // An odd number would need a half link.
  links = needed.round_up(2)
  Loop { links, shaft_spacing: taut_spacing(small, large, F64(links)) }
}

// Two straight runs and two arcs. The usual handbook formula comes out too short for a tight loop.
fn loop_length(small: F64, large: F64, apart: F64) -> F64 {
  angle = run_angle(small, large, apart)
  2.0 * apart * angle.cos() + (small + large) / 2.0 + (large - small) * angle / pi
}

// The angle between a straight run of chain and the line through the shafts.
fn run_angle(small: F64, large: F64, apart: F64) -> F64 {
  ((large - small) / (2.0 * pi * apart)).asin()
}

// Solves `loop_length` for the spacing, by Newton's method. It starts from too far apart, and the
// length is convex, so no step overshoots.
fn taut_spacing(small: F64, large: F64, links: F64) -> F64 {
  var apart = links / 2.0
  for _ in 0..6 {
    slope = 2.0 * run_angle(small, large, apart).cos()
    apart -= (loop_length(small, large, apart) - links) / slope
  }

  apart
}

// Leaves a pitch between the tips of the teeth, and wraps the chain a third of the way around the
// small sprocket, so that it doesn't skip.
fn closest_spacing(small: F64, large: F64) -> F64 {
  to_clear = (outside_diameter(small) + outside_diameter(large)) / 2.0 + 1.0
  to_wrap = (large - small) / pi  // The difference between their diameters.
  max(to_clear, to_wrap)
}

pub fn outside_diameter(teeth: F64) -> F64 { 0.6 + 1.0 / (pi / teeth).tan() }
