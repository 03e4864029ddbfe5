// The build sheet: all that a student needs to put an arrangement together.
import ./arrangement { Arrangement, Direction, Stage, turns_with_motor }
import ./parts { Kind, Part }
import ./ratio { Ratio }
import ./spacing

pub fn lines(arrangement: Arrangement, target: Ratio) -> List<Text> {
  claim result.size == 2 + 2 * arrangement.stages.size
  claim result[0] == entry("Ratio", ratio_text(arrangement.ratio(), target))
  claim result[1]
    == if turns_with_motor(arrangement.stages) {
      entry("Direction", "the output turns the same way as the motor")
    } else {
      entry("Direction", "the output turns the opposite way to the motor")
    }

  claim every index, stage in arrangement.stages {
    result[2 + 2 * index].ends_with(stage_text(stage))
      and result[3 + 2 * index].ends_with(spacing_text(stage))
  }

  var sheet: List<Text> = [
    entry("Ratio", ratio_text(arrangement.ratio(), target)),
    entry("Direction", direction_text(arrangement.direction())),
  ]
  for index, stage in arrangement.stages {
    sheet.push(entry("Stage {index + 1}", stage_text(stage)))
    sheet.push(entry("", spacing_text(stage)))
  }

  sheet
}

fn entry(heading: Str, text: Str) -> Text { heading.pad_end(11) + text }

fn ratio_text(ratio: Ratio, target: Ratio) -> Text {
  exact = ratio.text()
  rounded = ratio.rounded_text()
  value = if rounded == exact { exact } else { "{exact} ({rounded})" }
  percent = ratio.percent_off(target) else return "{value}, exactly the target"
  "{value}, {percent} from the target of {target}"
}

table direction_text(direction: Direction) -> Str {
  :same     => "the output turns the same way as the motor"
  :opposite => "the output turns the opposite way to the motor"
}

table drive_text(kind: Kind) -> Str {
  :gear     => "gears"
  :sprocket => "chain"
}

fn stage_text(stage: Stage) -> Text {
  drive = "{stage.driver.tooth_size} {drive_text(stage.kind())}"
  "{drive}: {part_text(stage.driver.value)} drives {part_text(stage.driven.value)}, {stage.ratio()}"
}

fn part_text(part: Part) -> Text { "{part.teeth}T ({part.hole})" }

fn spacing_text(stage: Stage) -> Text {
  gap = spacing.for_stage(stage)
  chain = if gap.links is some(links) { ", with a loop of {links} links" } else { "" }
  "shafts {gap.inches.to_fixed(3)} in ({gap.mm().to_fixed(2)} mm) apart{chain}"
}
