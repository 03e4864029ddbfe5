// The build sheet: all that a student needs to put an arrangement together.
import unicode
import ./arrangement { Arrangement, Direction, Stage, turns_with_motor }
import ./clearance { TightPart, tight_parts }
import ./parts { Kind }
import ./ratio { Ratio }
import ./shorten
import ./spacing

pub fn lines(arrangement: Arrangement, target: Ratio) -> List<Text> {
  spec warnings = tight_parts(arrangement)
  spec first_warning = 2 + 2 * arrangement.stages.size
  claim result.size == first_warning + warnings.size
  claim result[0] == entry("Ratio", ratio_text(arrangement.ratio(), target))
  claim result[1]
    == if turns_with_motor(arrangement.stages) {
      entry("Direction", "the output turns the same way as the motor")
    } else {
      entry("Direction", "the output turns the opposite way to the motor")
    }

  claim every index, stage in arrangement.stages {
    result[2 + 2 * index].ends_with(stage_text(stage))
      and result[3 + 2 * index] == entry("", spacing_text(stage))
  }

  claim every index, tight in warnings {
    result[first_warning + index] == entry("Tight", tight_text(tight))
  }

  stages = arrangement.stages.map(stage => stage_text(stage))
  lines_with(arrangement, entry("Ratio", ratio_text(arrangement.ratio(), target)), stages)
}

// The blank columns on each side of a sheet on the screen.
pub const margin = 1

// The sheet for a space that's this wide. A stage's line has its holes' names shortened to stay
// inside the margins, but the Ratio line takes the margins before anything in it is rounded.
pub fn lines_within(arrangement: Arrangement, target: Ratio, columns: Int) -> List<Text> {
  claim if lines(arrangement, target) returns printed {
    result.size == printed.size and every at, line in printed {
      result[at] == line
        or (at == 0 and line.size > columns)
        or (at % 2 == 0 and 2 <= at <= 2 * arrangement.stages.size)
    }
  }

  stage_columns = columns - 2 * margin - heading_width
  stages = arrangement.stages.map(stage => stage_text_within(stage, stage_columns))
  exact = entry("Ratio", ratio_text(arrangement.ratio(), target))
  ratio_line = if exact.size <= columns {
    exact
  } else {
    brief_ratio_line(arrangement.ratio(), target, columns)
  }

  lines_with(arrangement, ratio_line, stages)
}

// The ratio and the stages come already worded, since only they may differ on the screen.
fn lines_with(arrangement: Arrangement, ratio_line: Str, stage_texts: [Text]) -> List<Text> {
  require stage_texts.size == arrangement.stages.size

  spec warnings = tight_parts(arrangement)
  spec first_warning = 2 + 2 * arrangement.stages.size
  claim result.size == first_warning + warnings.size
  claim result[0] == ratio_line
  claim result[1] == entry("Direction", direction_text(arrangement.direction()))
  claim every index, stage in arrangement.stages {
    result[2 + 2 * index].ends_with(stage_texts[index])
      and result[3 + 2 * index] == entry("", spacing_text(stage))
  }

  claim every index, tight in warnings {
    result[first_warning + index] == entry("Tight", tight_text(tight))
  }

  var sheet: List<Text> = [ratio_line, entry("Direction", direction_text(arrangement.direction()))]
  for index, stage in arrangement.stages {
    sheet.push(entry("Stage {index + 1}", stage_texts[index]))
    sheet.push(entry("", spacing_text(stage)))
  }

  for tight in tight_parts(arrangement) { sheet.push(entry("Tight", tight_text(tight))) }
  sheet
}

const heading_width = 11

fn entry(heading: Str, text: Str) -> Text { heading.pad_end(heading_width) + text }

fn ratio_text(ratio: Ratio, target: Ratio) -> Text {
  "{exact_text(ratio)}, {miss_text(ratio, target, target.text())}"
}

// The target is rounded first. The arrangement only loses its exact ratio if that isn't enough.
fn brief_ratio_line(ratio: Ratio, target: Ratio, columns: Int) -> Text {
  miss = miss_text(ratio, target, target.brief_text())
  with_exact_ratio = entry("Ratio", "{exact_text(ratio)}, {miss}")
  if with_exact_ratio.size <= columns { return with_exact_ratio }
  entry("Ratio", "{ratio.rounded_text()}, {miss}")
}

fn exact_text(ratio: Ratio) -> Text {
  exact = ratio.text()
  rounded = ratio.rounded_text()
  if rounded == exact { exact } else { "{exact} ({rounded})" }
}

fn miss_text(ratio: Ratio, target: Ratio, shown_target: Str) -> Text {
  percent = ratio.percent_off(target) else return "exactly the target"
  "{percent} from the target of {shown_target}"
}

table direction_text(direction: Direction) -> Str {
  :same     => "the output turns the same way as the motor"
  :opposite => "the output turns the opposite way to the motor"
}

table drive_text(kind: Kind) -> Str {
  :gear     => "gears"
  :sprocket => "chain"
}

fn stage_text(stage: Stage) -> Text {
  stage_text_with(stage, Str(stage.driver.hole), Str(stage.driven.hole))
}

fn stage_text_within(stage: Stage, columns: Int) -> Text {
  spare = columns - unicode.display_width(stage_text_with(stage, "", ""))
  (driver_hole, driven_hole) = shorten.both(Str(stage.driver.hole), Str(stage.driven.hole), spare)
  stage_text_with(stage, driver_hole, driven_hole)
}

fn stage_text_with(stage: Stage, driver_hole: Str, driven_hole: Str) -> Text {
  drive = "{stage.driver.tooth_size} {drive_text(stage.kind())}"
  driver = "{stage.driver.teeth}T ({driver_hole})"
  driven = "{stage.driven.teeth}T ({driven_hole})"
  "{drive}: {driver} drives {driven}, {stage.ratio()}"
}

fn spacing_text(stage: Stage) -> Text {
  gap = spacing.for_stage(stage)
  chain = if gap.links is some(links) { ", with a loop of {links} links" } else { "" }
  "shafts {gap.inches.to_fixed(3)} in ({gap.mm().to_fixed(2)} mm) apart{chain}"
}

fn tight_text(tight: TightPart) -> Text {
  reach = match tight.room {
    :inches(room) => "is {room} in from"
    :covers_center => "covers"
  }

  shaft = "stage {tight.neighbor + 1}'s far shaft"
  "stage {tight.stage + 1}'s {tight.teeth}T {reach} the center of {shaft}"
}
