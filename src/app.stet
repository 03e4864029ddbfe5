// The program's state, and what the user can do to it. It knows nothing about the screen.
import ./arrangement { has_enough }
import ./form { Form }
import ./inventory { Inventory }
import ./needs { fits }
import ./parts_list
import ./picker { Picker }
import ./ratio
import ./search { Catalog }
import ./sheet

// A target that's being typed, and why it was last refused.
pub data Prompt { typed: Text = "", problem: ratio.Problem? = none }

pub type App {
  pub readonly catalog: Frozen<Catalog>,
  pub prompt: Prompt? = Prompt {},
  pub form: Form? = none,
  // There's none until the first target is entered.
  pub picker: Picker? = none,
  // This is printed once the screen has closed. It ends with the parts list, if there is one.
  pub readonly chosen_sheet: List<Text> = [],
}
  claim every method except [choose] { @chosen_sheet == old @chosen_sheet }
  claim every method except [apply_needs] { identical(@catalog, old @catalog) }
  claim every method { identical(@catalog.inventory, old @catalog.inventory) }

pub fn App.new(take inventory: Inventory) -> App {
  claim identical(result.catalog.inventory.value, inventory)
  claim result.chosen_sheet.is_empty()

  App { catalog: Frozen.of(Catalog.new(inventory)) }
}

pub fn App.enter_target(edit self) {
  // The list is for the target that was typed, the needs and the parts on hand. No stage is open.
  claim if old @prompt is some(asked) and ratio.parse(asked.typed) returns wanted {
    @picker is some(picker)
      and picker.target == wanted
      and picker.needs() == @catalog.needs
      and identical(picker.inventory(), @catalog.inventory)
      and identical(picker.level.opened, (old self).catalog.bare_motor)
  } else {
    identical(@picker, old @picker)
  }

  edit prompt = @prompt else return
  target = ratio.parse(prompt.typed) catch problem {
    prompt.problem = problem
    return
  }

  @picker = Picker.new(@catalog, target)
  @prompt = none
}

pub fn App.open_form(edit self) {
  claim identical(@picker, old @picker)

  @form = Form.new(@catalog.inventory.value, @catalog.needs)
}

pub fn App.apply_needs(edit self) {
  // The list is for the form's needs and the same target. No stage is open, and it's at the top.
  claim if old @form is some(form) and old @picker is some(earlier) {
    @picker is some(picker)
      and picker.needs() == form.draft
      and @catalog.needs == form.draft
      and picker.target == earlier.target
      and identical(picker.inventory(), @catalog.inventory)
      and identical(picker.level.opened, @catalog.bare_motor)
      and picker.level.selected == 0
  }

  form = @form.take() else return
  target = @picker?.target else return
  @catalog = Frozen.of(@catalog.with_needs(form.draft))
  @picker = Picker.new(@catalog, target)
}

// Says that the chosen sheet is the one for the selected row, the list's target and its number of
// gearboxes, that the row fits the needs, and that we own the parts for them all.
pub spec fn App.has_chosen_selection(self) -> Bool {
  @picker is some(picker)
    and picker.level.ways.value.get(picker.level.selected) is some(way)
    and fits(way.stages, picker.needs())
    and has_enough(picker.inventory().value, way.stages, picker.needs().gearboxes)
    and @chosen_sheet
      == sheet.lines(way, picker.target) + parts_list.lines(way, picker.needs().gearboxes)
}

pub fn App.choose(edit self) {
  claim identical(@picker, old @picker)
  claim if @picker is some(picker) and not picker.level.ways.value.is_empty() {
    @has_chosen_selection()
  }

  picker = @picker else return
  selection = picker.selection() else return
  @chosen_sheet =
    sheet.lines(selection, picker.target) + parts_list.lines(selection, picker.needs().gearboxes)
}
