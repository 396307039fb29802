// recite [FILE] [--town NUMBER]
//
// A route memory trainer for drivers.
import cli
import io
import screen_io { ScreenIo }
import system
import terminal
import extra/term_ui as ui
import ./app { App }
import ./invent
import ./street_file
import ./town { Town }
import ./view

// Study a town, and then recite the way between its landmarks. The town is read from a street
// FILE, or else invented.
data Options {
  file: cli.File?,
  number: Int?,  // go back to the invented town with this number
} where file is none or number is none, "give a FILE or --town, but not both"

Options is cli.Cli { file as "FILE", number as "--town NUMBER" }

// How long the program has to finish after a signal such as SIGTERM.
const time_to_stop = 5s

// A new town's number is short enough to remember.
const town_numbers = 100_000

fn choose_town(options: Options) -> Town {
  if options.file is some(file) { return street_file.parse(io.read_text(file.path())) }
  number = options.number else Random.below(town_numbers)
  town = invent.town_from(number)
  Town { ..town, name: "{town.name} (town {number})" }
}

// Takes over the terminal, runs the view until it ends, and then puts the terminal back.
fn run_on_screen(edit app: App) -> ui.Ending {
  (ending, received) = terminal.full_screen(time_to_stop, screen => with ScreenIo = screen.io() {
    options = ui.Options { uses_mouse: false }
    ui.run(edit app, options, (edit draft, edit provider) => with ui.View = edit provider {
      view.show(edit draft)
    })
  })

  // If a signal stopped the program, it exits by that signal once main has returned.
  if received is some(signal) { Signals.exit_with_signal(signal) }
  ending
}

fn main() -> u8 {
  options = cli.read<Options>("recite") catch e { return cli.report(e) }
  town = choose_town(options) catch e {
    return match e {
      io.Error(reason) => io.report(2, "recite: {reason}")
      street_file.Invalid(invalid) =>
        io.report(2, "recite: {system.unquoted_line(invalid.message())}")
    }
  }

  var app = App(town, Random.below(Int.max_value()))
  ending = run_on_screen(edit app) catch e {
    return io.report(1, "recite: can't use the terminal: {e}")
  }

  match ending {
    :quit => 0
    :interrupted => 130  // as a shell reports Ctrl-C
  }
}
