// The build sheet: all that a student needs to put an arrangement together.
import unicode
import ./arrangement { Arrangement, Direction, Stage, turns_with_motor }
import ./clearance { TightPart, tight_parts }
import ./parts { Kind }
import ./ratio { Ratio }
import ./spacing

pub fn lines(arrangement: Arrangement, target: Ratio) -> List<Text> {
  spec warnings = tight_parts(arrangement)
  spec first_warning = 2 + 2 * arrangement.stages.size
  claim result.size == first_warning + warnings.size
  claim result[0] == entry("Ratio", ratio_text(arrangement.ratio(), target))
  claim result[1]
    == if turns_with_motor(arrangement.stages) {
      entry("Direction", "the output turns the same way as the motor")
    } else {
      entry("Direction", "the output turns the opposite way to the motor")
    }

  claim every index, stage in arrangement.stages {
    result[2 + 2 * index].ends_with(stage_text(stage))
      and result[3 + 2 * index].ends_with(spacing_text(stage))
  }

  claim every index, tight in warnings {
    result[first_warning + index] == entry("Tight", tight_text(tight))
  }

  var sheet: List<Text> = [
    entry("Ratio", ratio_text(arrangement.ratio(), target)),
    entry("Direction", direction_text(arrangement.direction())),
  ]
  for index, stage in arrangement.stages {
    sheet.push(stage_entry(index, stage_text(stage)))
    sheet.push(entry("", spacing_text(stage)))
  }

  for tight in tight_parts(arrangement) { sheet.push(entry("Tight", tight_text(tight))) }
  sheet
}

// The sheet for a screen. A stage's line that's wider than `columns` has its holes' names
// shortened, and a ratio's line that's wider than `ratio_columns` is rounded.
pub fn lines_within(
  arrangement: Arrangement,
  target: Ratio,
  columns: Int,
  ratio_columns: Int,
) -> List<Text> {
  spec printed = lines(arrangement, target)
  claim result.size == printed.size
  claim every at, line in printed {
    result[at] == line
      or (at == 0 and line.size > ratio_columns)
      or (at % 2 == 0 and 2 <= at <= 2 * arrangement.stages.size)
  }

  var sheet = lines(arrangement, target)
  if sheet[0].size > ratio_columns {
    sheet[0] =
      entry("Ratio", brief_ratio_text(arrangement.ratio(), target, ratio_columns - heading_width))
  }

  for index, stage in arrangement.stages {
    sheet[2 + 2 * index] = stage_entry(index, stage_text_within(stage, columns - heading_width))
  }

  sheet
}

const heading_width = 11

fn entry(heading: Str, text: Str) -> Text { heading.pad_end(heading_width) + text }

fn stage_entry(index: Size, text: Str) -> Text { entry("Stage {index + 1}", text) }

fn ratio_text(ratio: Ratio, target: Ratio) -> Text {
  "{exact_text(ratio)}, {miss_text(ratio, target, target.text())}"
}

// The target is rounded first. The arrangement only loses its exact ratio if that isn't enough.
fn brief_ratio_text(ratio: Ratio, target: Ratio, columns: Int) -> Text {
  miss = miss_text(ratio, target, target.brief_text())
  with_exact_ratio = "{exact_text(ratio)}, {miss}"
  if with_exact_ratio.size <= columns { with_exact_ratio } else { "{ratio.rounded_text()}, {miss}" }
}

fn exact_text(ratio: Ratio) -> Text {
  exact = ratio.text()
  rounded = ratio.rounded_text()
  if rounded == exact { exact } else { "{exact} ({rounded})" }
}

fn miss_text(ratio: Ratio, target: Ratio, shown_target: Str) -> Text {
  percent = ratio.percent_off(target) else return "exactly the target"
  "{percent} from the target of {shown_target}"
}

table direction_text(direction: Direction) -> Str {
  :same     => "the output turns the same way as the motor"
  :opposite => "the output turns the opposite way to the motor"
}

table drive_text(kind: Kind) -> Str {
  :gear     => "gears"
  :sprocket => "chain"
}

fn stage_text(stage: Stage) -> Text {
  stage_text_with(stage, Str(stage.driver.hole), Str(stage.driven.hole))
}

fn stage_text_within(stage: Stage, columns: Int) -> Text {
  spare = columns - unicode.display_width(stage_text_with(stage, "", ""))
  (driver_hole, driven_hole) = names_within(Str(stage.driver.hole), Str(stage.driven.hole), spare)
  stage_text_with(stage, driver_hole, driven_hole)
}

// Each name gets half of the columns, and any that the other doesn't need.
pub fn names_within(first: Str, second: Str, columns: Int) -> (Text, Text) {
  shown_first = shortened(first, max(columns / 2, columns - unicode.display_width(second)))
  (shown_first, shortened(second, columns - unicode.display_width(shown_first)))
}

// At least the ellipsis is left.
fn shortened(name: Str, columns: Int) -> Text { unicode.truncate(name, max(columns, 1)) }

fn stage_text_with(stage: Stage, driver_hole: Str, driven_hole: Str) -> Text {
  drive = "{stage.driver.tooth_size} {drive_text(stage.kind())}"
  driver = "{stage.driver.teeth}T ({driver_hole})"
  driven = "{stage.driven.teeth}T ({driven_hole})"
  "{drive}: {driver} drives {driven}, {stage.ratio()}"
}

fn spacing_text(stage: Stage) -> Text {
  gap = spacing.for_stage(stage)
  chain = if gap.links is some(links) { ", with a loop of {links} links" } else { "" }
  "shafts {gap.inches.to_fixed(3)} in ({gap.mm().to_fixed(2)} mm) apart{chain}"
}

fn tight_text(tight: TightPart) -> Text {
  reach = match tight.room {
    :inches(room) => "is {room} in from"
    :covers_center => "covers"
  }

  shaft = "stage {tight.neighbor + 1}'s far shaft"
  "stage {tight.stage + 1}'s {tight.teeth}T {reach} the center of {shaft}"
}
