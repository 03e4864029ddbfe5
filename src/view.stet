// What the screen shows, and what each key does.
import extra/term_ui as ui
import extra/tui { Style }
import ./app { App, Prompt }
import ./arrangement { Arrangement, Stage }
import ./clearance { is_tight, tight_parts }
import ./needs { Need }
import ./needs_view
import ./picker { Picker }
import ./ratio { Ratio }
import ./search { Obstacle }
import ./sheet_view { Space }

const muted = Style { dim: true }
const title_gap = 3

// A hole's name may be of any length, so it gets the room that the others leave.
table Column | title: Str     | align: ui.Align | width: ui.Length {
  ratio      | "Ratio"        | :right          | :fit
  miss       | "Off by"       | :right          | :fit
  direction  | "Turns"        | :left           | :fit
  first      | "Stage 1"      | :left           | :fit
  second     | "Stage 2"      | :left           | :fit
  third      | "Stage 3"      | :left           | :fit
  motor_hole | "  Motor hole" | :left           | :fill
}

pub fn show(edit app: App) {
  claim never uses App.choose except [picker_keys]

  title_bar(app)
  if edit app.picker is some(picker) { picker_panels(edit picker) } else { ui.spacer() }

  picker_keys(edit app)
  if app.picker is not none and ui.is_pressed(:char('f'), help: "needs") { app.open_form() }
  if ui.is_pressed(:char('t'), help: "target") { app.prompt = Prompt {} }
  if ui.is_pressed(:char('q'), help: "quit") { ui.quit() }
  ui.key_help()
  if app.prompt is not none { target_dialog(edit app) }
  if app.form is not none { needs_view.dialog(edit app) }
}

fn picker_keys(edit app: App) {
  // A sheet is only chosen for the selected row, and the screen then closes.
  claim app.chosen_sheet == old app.chosen_sheet or (app.has_chosen_selection() and ui.quit called)

  edit picker = app.picker else return
  if picker.stage_to_open() is not none {
    help = "open stage {picker.level.opened.stages.size + 1}"
    if ui.is_pressed(:enter, help: help) or ui.is_pressed(:right) { picker.open() }
  }

  if picker.can_go_back() and (ui.is_pressed(:escape, help: "back") or ui.is_pressed(:left)) {
    picker.go_back()
  }

  if picker.selection() is not none and ui.is_pressed(:char('p'), help: "print and quit") {
    app.choose()
    ui.quit()
  }
}

fn title_bar(app: App) {
  name = "Gearbox From the Bin"
  kinds = app.catalog.inventory.counts.count((_, count) => count > 0)
  on_hand = "{kinds.with_noun("kind", "kinds")} of part on hand"
  ui.with_size(height: :fixed(1), (columns, _) => ui.row(gap: title_gap, padding: (1, 0), () => {
    // There's a margin at each end, and the spacer has a gap on each side.
    spare = columns - 2 - 3 * title_gap - name.size - on_hand.size
    ui.label(name, style: Style { bold: true })
    if app.picker is some(picker) { ui.label(target_title(picker.target, spare)) }
    ui.spacer()
    ui.label(on_hand, style: muted)
  }))
}

fn target_title(target: Ratio, columns: Int) -> Text {
  exact = "Target {target}"
  if exact.size <= columns { exact } else { "Target {target.brief_text()}" }
}

fn target_dialog(edit app: App) {
  ui.dialog("prompt", "Target", width: :fixed(60), () => {
    edit prompt = app.prompt else return
    ui.text("How many times slower than the motor?")
    is_entered = ui.text_input("target", edit prompt.typed, placeholder: "type a number")
    if prompt.problem is some(problem) {
      ui.text(problem.message, style: ui.theme().error)
    } else {
      ui.text("Such as 60, 62.5 or 200:3, or two speeds, as in 5880:98.", style: muted)
    }

    if is_entered { app.enter_target() }
    if app.picker is none and ui.is_pressed(:escape, help: "quit") { ui.quit() }
    if app.picker is not none and ui.is_pressed(:escape, help: "cancel") { app.prompt = none }
  })
}

fn picker_panels(edit picker: Picker) {
  ui.with_size((columns, rows) => {
    summary = needs_view.summary(picker.needs(), columns - 2)
    for line in summary { ui.label(" {line}", style: Style { color: :cyan }) }
    if picker.obstacle is some(obstacle) {
      return ui.panel("No arrangements", height: :fill, () => ui.text(obstacle_text(obstacle)))
    }

    way_list(edit picker)
    if picker.selection() is some(way) {
      sheet_view.show(way, picker.target, Space { columns, rows, needs_rows: summary.size })
    }
  })
}

fn obstacle_text(obstacle: Obstacle) -> Text {
  :needs(named) = obstacle
    else return "A stage needs two parts with the same tooth size, and the inventory has no such pair."

  if named.is_empty() { return "Nothing fits, and more than one need has to go." }
  which = if named.size == 1 { "this need" } else { "any one of these needs" }
  titles = named.map(need => "\n- {obstacle_title(need)}").join("")
  "Nothing fits. Something would without {which}:{titles}"
}

fn obstacle_title(need: Need) -> Text {
  if need is :gearboxes {
    "{need.title} (there aren't enough parts for that many)"
  } else {
    need.title
  }
}

fn way_list(edit picker: Picker) {
  ways = picker.level.ways
  columns = Column.all.map(column => ui.TableColumn {
    title: column.title,
    width: column.width,
    align: column.align,
  })

  ui.panel(list_title(picker), () => {
    selected = ui.table_list(
      "ways",
      columns,
      ways.value.size,
      picker.level.selected,
      (row, column) => { cell(ways.value[row], Column.all[column], picker) },
    )
    picker.select(selected)
  })
}

fn list_title(picker: Picker) -> Text {
  count = picker.level.ways.value.size
  opened = picker.level.opened.stages.map(stage => stage_name(stage))
  match opened {
    [] => "{count.with_noun("first stage", "first stages")}, each with its best finish"
    [first] => "Ways to finish {first}: the best for each second stage"
    else => "Every way to finish {opened.join(", ")}"
  }
}

fn cell(way: Arrangement, column: Column, picker: Picker) {
  match column {
    :ratio => ui.label(way.ratio().rounded_text(), align: :right)
    :miss => miss_cell(way.ratio(), picker.target)
    :direction => ui.label(way.direction().name)
    :first => stage_cell(way, 0, picker)
    :second => stage_cell(way, 1, picker)
    :third => stage_cell(way, 2, picker)
    :motor_hole => mark_and_hole_cell(way)
  }
}

fn miss_cell(ratio: Ratio, target: Ratio) {
  if ratio.percent_off(target) is some(percent) { return ui.label(percent, align: :right) }
  ui.label("exact", style: Style { color: :green }, align: :right)
}

fn stage_cell(way: Arrangement, index: Size, picker: Picker) {
  stage = way.stages.get(index) else return ui.label("")
  is_open = index < picker.level.opened.stages.size
  ui.label(stage_name(stage), style: Style { color: if is_open { :cyan } else { :usual } })
}

// With a column of its own, the mark would take room from a wide row's stages, and not just from
// the hole's name.
fn mark_and_hole_cell(way: Arrangement) {
  ui.row(() => {
    ui.label(tight_mark(way), style: Style { color: :yellow, bold: true })

    // Unlike a bare label, this can shrink to nothing, so its ellipsis never covers the mark.
    ui.with_size(height: :fixed(1), (_, _) => ui.label(" {way.stages[0].driver.hole}"))
  })
}

fn tight_mark(way: Arrangement) -> Str {
  spec count = way.stages.size
  claim (result == "!") == any stage in 0..count {
    any neighbor in 0..count { is_tight(way.stages, stage, neighbor) }
  }

  if tight_parts(way).is_empty() { " " } else { "!" }
}

fn stage_name(stage: Stage) -> Text {
  "{stage.driver.teeth}→{stage.driven.teeth} {stage.driver.tooth_size}"
}
