// How the needs are shown, and the form's keys.
import extra/term_ui as ui
import extra/tui
import ./app { App }
import ./form { Form }
import ./needs { Need, Needs }
import ./parts { Hole }
import ./shorten

const gap = "   "

// The needs that are set, on at most two lines, since a small screen has no room for more.
pub fn summary(needs: Needs, columns: Int) -> List<Text> {
  first = holes_and_turns(needs, columns)
  second = entries(needs, [
    chosen(needs, :tight_parts),
    chosen(needs, :most_stages),
    chosen(needs, :gearboxes),
  ])
  lines = [first, second].filter(line => not line.is_empty())
  joined = lines.join(gap)
  if lines.size == 2 and tui.display_width(joined) <= columns { [joined] } else { lines }
}

fn holes_and_turns(needs: Needs, columns: Int) -> Text {
  motor = if needs.has(:motor_hole) { choice_text(needs, :motor_hole) } else { "" }
  output = if needs.has(:output_hole) { choice_text(needs, :output_hole) } else { "" }
  spare = columns - tui.display_width(holes_and_turns_with(needs, "", ""))
  (short_motor, short_output) = shorten.both(motor, output, spare)
  holes_and_turns_with(needs, short_motor, short_output)
}

fn holes_and_turns_with(needs: Needs, motor: Str, output: Str) -> Text {
  entries(needs, [(:motor_hole, motor), (:output_hole, output), chosen(needs, :turns)])
}

fn chosen(needs: Needs, need: Need) -> (Need, Text) { (need, choice_text(needs, need)) }

fn entries(needs: Needs, choices: [(Need, Text)]) -> Text {
  choices
    .filter(((need, _)) => needs.has(need))
    .map(((need, choice)) => "{need.title}: {choice}")
    .join(gap)
}

pub fn dialog(edit app: App) {
  ui.dialog("form", "What the gearbox has to fit", width: :fixed(66), gap: 1, () => {
    edit form = app.form else return
    ui.column(() => {
      for need in Need.all { form_row(form, need) }
    })

    ui.text("↑↓ pick a need   ←→ change it   Enter apply   Esc cancel", style: ui.theme().muted)
    if ui.is_pressed(:up) { form.move(-1) }
    if ui.is_pressed(:down) { form.move(1) }
    if ui.is_pressed(:left) { form.change(-1) }
    if ui.is_pressed(:right) { form.change(1) }
    if ui.is_pressed(:enter, help: "apply") { app.apply_needs() }
    if ui.is_pressed(:escape, help: "cancel") { app.form = none }
  })
}

fn form_row(form: Form, need: Need) {
  is_selected = need == form.selected
  style = if is_selected { ui.theme().selection } else { tui.Style {} }
  ui.row(gap: 1, padding: (1, 0), style: style, () => {
    ui.label(need.title, width: :fixed(13))

    // A long name wraps, since two holes may differ only at their ends.
    ui.text(choice_text(form.draft, need), width: :fill)
    place = if is_selected { "{form.position() + 1} of {form.choices().size}" } else { "" }
    ui.label(place, align: :right, width: :fixed(10))
  })
}

fn choice_text(needs: Needs, need: Need) -> Text {
  match need {
    :motor_hole => hole_text(needs.motor_hole)
    :output_hole => hole_text(needs.output_hole)
    :turns => needs.turns?.name else "either"
    :tight_parts => if needs.allows_tight_parts { "allowed" } else { "none" }
    :most_stages => "{needs.most_stages}"
    :gearboxes => "{needs.gearboxes}"
  }
}

// No hole has quotes in its name, since they're dropped as inch marks.
fn hole_text(choice: Hole?) -> Text {
  hole = choice else return "any"
  if Str(hole) == "any" { `"any"` } else { Str(hole) }
}
