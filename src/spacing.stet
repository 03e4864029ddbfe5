// How far apart a stage's two shafts go, from center to center, as the sheet prints it. These
// floats decide nothing, and src/lengths.stet says how they relate to the exact lengths that do.
import ./arrangement { Stage }
import ./chain_loop

const mm_per_inch = 25.4

// `links` is the length of the chain, if the stage has one.
pub data Spacing { inches: F64, links: Int? = none }

pub fn Spacing.mm(self) -> F64 { @inches * mm_per_inch }

pub fn for_stage(stage: Stage) -> Spacing {
  // Each chain has a loop, and it never needs a half link.
  claim if result.links is some(links) {
    stage.kind() is :sprocket and links % 2 == 0
  } else {
    stage.kind() is :gear
  }

  mean_teeth = F64(stage.driver.teeth + stage.driven.teeth) / 2.0
  match stage.driver.tooth_size {
    :diametral_pitch(pitch) => Spacing { inches: mean_teeth / F64(pitch) }
    :metric_module(size) => Spacing { inches: mean_teeth * F64(size) / mm_per_inch }
    :numbered_chain(chain) => for_chain(stage, chain.pitch_inches())
    :metric_chain(pitch) => for_chain(stage, F64(pitch) / mm_per_inch)
  }
}

fn for_chain(stage: Stage, pitch_inches: F64) -> Spacing {
  chain = chain_loop.shortest(stage.driver.teeth, stage.driven.teeth)
  Spacing { inches: chain.shaft_spacing * pitch_inches, links: chain.links }
}
