// gearbox INVENTORY
//
// Picks a gear and chain reduction from the parts that INVENTORY lists, and prints it.
import cli
import io
import screen_io { ScreenIo }
import terminal
import extra/term_ui as ui
import ./app { App }
import ./inventory_file
import ./view

// Lists the gear and chain reductions that can be built from the parts on hand.
data Options {
  inventory: cli.File,  // a CSV file with the columns kind, teeth, size, hole and count
}

Options is cli.Cli { inventory as "INVENTORY" }

// How long the program has to finish after a signal such as SIGTERM.
const time_to_stop = 5s

fn run_view(edit app: App, screen: terminal.Screen) -> ui.Ending {
  // No key uses Alt, so a quick Escape and a letter are two keys.
  options = ui.Options { uses_alt: false }
  with ScreenIo = screen.io() {
    ui.run(edit app, options, (edit draft, edit provider) => with ui.View = edit provider {
      view.show(edit draft)
    })
  }
}

// Takes over the terminal, even if the output goes to a file, and puts it back when the view ends.
fn run_on_screen(edit app: App) -> ui.Ending {
  (ending, received) = terminal.take_over_output(() => {
    terminal.full_screen(time_to_stop, screen => run_view(edit app, screen))
  })

  // If a signal stopped the program, it exits by that signal once main has returned.
  if received is some(signal) { Signals.exit_with_signal(signal) }
  ending
}

fn main() -> u8 {
  options = cli.read<Options>("gearbox") catch e { return cli.report(e) }
  on_hand = inventory_file.parse(io.read(options.inventory.path())) catch e {
    return io.report(1, "gearbox: can't read the inventory: {e}")
  }

  var app = App.new(on_hand)
  pick_and_print(edit app)
}

fn pick_and_print(edit app: App) -> u8 {
  claim (result == 0) == (run_on_screen returned :quit)
  claim if result == 0 {
    Console.print.calls.map(call => call.args.t) == app.chosen_sheet
  } else {
    Console.print never called
  }

  ending = run_on_screen(edit app) catch e {
    return io.report(1, "gearbox: can't use the terminal: {e}")
  }

  if ending is :interrupted { return 130 }  // as a shell reports Ctrl-C
  for line in app.chosen_sheet { Console.print(line) }
  0
}
