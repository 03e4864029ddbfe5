// What a finished gearbox has to fit.
import ./arrangement { Arrangement, Direction, Stage, max_stages, turns_with_motor }
import ./clearance { has_no_tight_part, leave_room }
import ./inventory { GearboxCount }
import ./parts { Hole, Kind }

pub type StageCount = Int where 1 <= it <= max_stages

// Each default asks for nothing.
pub data Needs {
  motor_hole: Hole? = none,
  output_hole: Hole? = none,
  turns: Direction? = none,
  allows_tight_parts: Bool = true,
  most_stages: StageCount = max_stages,
  // This limits the parts that each one may use, so it's the Catalog that goes by it, and not
  // `fits`.
  gearboxes: GearboxCount = 1,
}

pub table Need | title: Str {
  motor_hole   | "Motor hole"
  output_hole  | "Output hole"
  turns        | "Turns"
  tight_parts  | "Tight parts"
  most_stages  | "Most stages"
  gearboxes    | "Gearboxes"
}

// Puts one need back to its first choice.
pub fn Needs.without(self, need: Need) -> Needs {
  match need {
    :motor_hole => Needs { ..self, motor_hole: none }
    :output_hole => Needs { ..self, output_hole: none }
    :turns => Needs { ..self, turns: none }
    :tight_parts => Needs { ..self, allows_tight_parts: true }
    :most_stages => Needs { ..self, most_stages: max_stages }
    :gearboxes => Needs { ..self, gearboxes: 1 }
  }
}

pub fn Needs.has(self, need: Need) -> Bool { @without(need) != self }

pub spec fn fits(stages: [Stage], needs: Needs) -> Bool {
  1 <= stages.size <= needs.most_stages
    and (needs.motor_hole is none or needs.motor_hole == stages[0].driver.hole)
    and (needs.output_hole is none or needs.output_hole == stages[stages.size - 1].driven.hole)
    and (needs.turns is none or (needs.turns == :same) == turns_with_motor(stages))
    and (needs.allows_tight_parts or has_no_tight_part(stages))
}

pub fn Needs.are_met_by(self, way: Arrangement) -> Bool {
  claim result == fits(way.stages, self)

  stages = way.stages
  if not 1 <= stages.size <= @most_stages { return false }
  for later in 1..stages.size {
    if not @allow_neighbors(stages[later - 1], stages[later]) { return false }
  }

  @allow_first(stages[0])
    and @allow_last(stages[stages.size - 1])
    and (@turns is none or @turns == way.direction())
}

pub fn Needs.allow_first(self, stage: Stage) -> Bool {
  @motor_hole is none or @motor_hole == stage.driver.hole
}

pub fn Needs.allow_last(self, stage: Stage) -> Bool {
  @output_hole is none or @output_hole == stage.driven.hole
}

pub fn Needs.allow_neighbors(self, earlier: Stage, later: Stage) -> Bool {
  @allows_tight_parts or leave_room(earlier, later)
}

// The kind of last stage that would make the output turn the right way, if that matters.
pub fn Needs.last_kind(self, so_far: Direction) -> Kind? {
  if (try @turns) == so_far { :sprocket } else { :gear }
}
