// The program's state, and what the user can do to it. It knows nothing about the screen.
import ./inventory { Inventory }
import ./picker { Picker }
import ./ratio
import ./search { Catalog }
import ./sheet

// A target that's being typed, and why it was last refused.
pub data Prompt { typed: Text = "", problem: ratio.Problem? = none }

pub data App {
  catalog: Frozen<Catalog>,
  prompt: Prompt? = Prompt {},
  // There's none until the first target is entered.
  picker: Picker? = none,
  // This is printed once the screen has closed.
  chosen_sheet: List<Text> = [],
}

pub fn App.new(take inventory: Inventory) -> App {
  App { catalog: Frozen.of(Catalog.new(inventory)) }
}

pub fn App.enter_target(edit self) {
  edit prompt = @prompt else return
  target = ratio.parse(prompt.typed) catch problem {
    prompt.problem = problem
    return
  }

  @picker = Picker.new(@catalog, target)
  @prompt = none
}

pub fn App.choose(edit self) {
  picker = @picker else return
  selection = picker.selection() else return
  @chosen_sheet = sheet.lines(selection, picker.target)
}
