// How far apart a stage's two shafts go, from center to center.
import math { pi }
import ./arrangement { Stage }
import ./parts { Teeth }

const mm_per_inch = 25.4

// `links` is the length of the chain, if the stage has one.
pub data Spacing { inches: F64, links: Int? = none }

pub fn Spacing.mm(self) -> F64 { @inches * mm_per_inch }

pub fn for_stage(stage: Stage) -> Spacing {
  // Each chain has a loop, and it never needs a half link.
  claim if result.links is some(links) {
    stage.kind() is :sprocket and links % 2 == 0
  } else {
    stage.kind() is :gear
  }

  (small, large) = teeth_in_order(stage.driver.teeth, stage.driven.teeth)
  match stage.driver.tooth_size {
    :diametral_pitch(pitch) => Spacing { inches: (small + large) / 2.0 / F64(pitch) }
    :metric_module(size) => Spacing { inches: (small + large) / 2.0 * F64(size) / mm_per_inch }
    :numbered_chain(chain) => shortest_loop(small, large, chain.pitch_inches)
    :metric_chain(pitch) => shortest_loop(small, large, F64(pitch) / mm_per_inch)
  }
}

fn teeth_in_order(driver: Teeth, driven: Teeth) -> (F64, F64) {
  (F64(min(driver, driven)), F64(max(driver, driven)))
}

// A chain's spacing, whatever its size.
pub fn pitches_apart(driver: Teeth, driven: Teeth) -> F64 {
  (small, large) = teeth_in_order(driver, driven)
  shortest_loop(small, large, 1.0).inches
}

// From here down, lengths are in pitches.
fn shortest_loop(small: F64, large: F64, pitch_inches: F64) -> Spacing {
  tightest = loop_length(small, large, closest_spacing(small, large))
  needed = tightest.ceil().to_int() else panic("tooth counts are small")

  // An odd number would need a half link.
  links = needed.round_up(2)
  Spacing { inches: taut_spacing(small, large, F64(links)) * pitch_inches, links }
}

// Two straight runs and two arcs. The usual handbook formula comes out too short for a tight loop.
fn loop_length(small: F64, large: F64, apart: F64) -> F64 {
  angle = run_angle(small, large, apart)
  2.0 * apart * angle.cos() + (small + large) / 2.0 + (large - small) * angle / pi
}

// The angle between a straight run of chain and the line through the shafts.
fn run_angle(small: F64, large: F64, apart: F64) -> F64 {
  ((large - small) / (2.0 * pi * apart)).asin()
}

// Solves `loop_length` for the spacing, by Newton's method. It starts from too far apart, and the
// length is convex, so no step overshoots.
fn taut_spacing(small: F64, large: F64, links: F64) -> F64 {
  var apart = links / 2.0
  for _ in 0..6 {
    slope = 2.0 * run_angle(small, large, apart).cos()
    apart -= (loop_length(small, large, apart) - links) / slope
  }

  apart
}

// Leaves a pitch between the tips of the teeth, and wraps the chain a third of the way around the
// small sprocket, so that it doesn't skip.
fn closest_spacing(small: F64, large: F64) -> F64 {
  to_clear = (outside_diameter(small) + outside_diameter(large)) / 2.0 + 1.0
  to_wrap = (large - small) / pi  // The difference between their diameters.
  max(to_clear, to_wrap)
}

pub fn outside_diameter(teeth: F64) -> F64 { 0.6 + 1.0 / (pi / teeth).tan() }
