// recite [FILE] [--town NUMBER] [--log LOGBOOK]
//
// A route memory trainer for drivers.
import cli
import io
import screen_io { ScreenIo }
import system
import terminal
import extra/term_ui as ui
import ./app { App }
import ./invent
import ./journal
import ./logbook { Logbook }
import ./logbook_file { LogbookFile, Origin }
import ./street_file { StreetFile }
import ./town { Town }
import ./view

// Study a town, and then recite the way between its landmarks. The town is read from a street
// FILE, or else invented.
data Options {
  file: cli.File?,
  number: Int?,    // go back to the invented town with this number
  log: cli.File?,  // keep your progress in this file, from one evening to the next
} where file is none or number is none, "give a FILE or --town, but not both"

Options is cli.Cli {
  file as "FILE", number as "--town NUMBER", log as "--log LOGBOOK"
}

// How long the program has to finish after a signal such as SIGTERM.
const time_to_stop = 5s

// A new town's number is short enough to remember.
const town_numbers = 100_000

data LogbookRefused { reason: Text }

fn invented_town(number: Int) -> Town {
  town = invent.town_from(number)
  Town { ..town, name: "{town.name} (town {number})" }
}

fn set_up(options: Options, seed: Int) -> (App, LogbookFile?) {
  match options.file {
    some(file) => set_up_street_file(file.path(), options.log?.path(), seed)
    none => set_up_invented_town(options.number, options.log?.path(), seed)
  }
}

fn set_up_street_file(path: Path, log: Path?, seed: Int) -> (App, LogbookFile?) {
  StreetFile { town, has_town_line } = street_file.parse(io.read_text(path))
  log_path = log else return (App(town, seed), none)
  if not has_town_line {
    fail LogbookRefused { reason: "the street file needs a `town:` line" }
  }

  origin = Origin.street_file(town.name)
  (file, logbook) = open_logbook(log_path, origin)
  if file.origin != origin { fail wrong_town(file.origin) }
  (App(town, seed, logbook), file)
}

// If she hasn't asked for a number, a logbook that has been begun chooses the town.
fn set_up_invented_town(asked_for: Int?, log: Path?, seed: Int) -> (App, LogbookFile?) {
  new_number = asked_for else Random.below(town_numbers)
  log_path = log else return (App(invented_town(new_number), seed), none)

  (file, logbook) = open_logbook(log_path, :invented(new_number))
  :invented(number) = file.origin else fail wrong_town(file.origin)
  if asked_for is not none and asked_for != number { fail wrong_town(file.origin) }
  (App(invented_town(number), seed, logbook), file)
}

fn open_logbook(path: Path, origin: Origin) -> (LogbookFile, Logbook) {
  logbook_file.open(path, origin) catch e {
    fail LogbookRefused {
      reason: match e {
        io.Error(error) => error.unquoted()
        journal.Unusable(problem) => problem.reason
      },
    }
  }
}

fn wrong_town(origin: Origin) -> LogbookRefused {
  LogbookRefused {
    reason: match origin {
      :invented(number) => "it's for {invented_town(number).name}"
      :street_file(name) => "it's for {name}, and needs that town's street file"
    },
  }
}

// With no file there's nothing to write, so the save is done at once.
fn save(edit app: App, file: LogbookFile?) {
  app.saving = :done
  opened = file else return
  opened.save(app.logbook) catch e {
    app.saving = :failed(match e {
      io.Error(error) => "{error.reason}"
      journal.Unusable(problem) => "the logbook can't be used, as {problem.reason}"
    })
  }
}

// Takes over the terminal, runs the view until it ends, and then puts the terminal back.
fn run_on_screen(edit app: App, file: LogbookFile?) -> ui.Ending {
  (ending, received) = terminal.full_screen(time_to_stop, screen => with ScreenIo = screen.io() {
    options = ui.Options { uses_mouse: false }
    ui.run(edit app, options, (edit draft, edit provider) => with ui.View = edit provider {
      view.show(edit draft)

      // This is still the pass that took the key, so the review hasn't been painted yet.
      if draft.saving is :due { save(edit draft, file) }
    })
  })

  // There may be room by now, and no later save will make up for it.
  if app.saving is not :done {
    save(edit app, file)
    if app.saving is :failed(reason) { io.print_error("recite: Not saved: {reason}") }
  }

  // If a signal stopped the program, it exits by that signal once main has returned.
  if received is some(signal) { Signals.exit_with_signal(signal) }
  ending
}

// The seed chooses the trips and the vans.
pub fn run(seed: Int) -> u8 {
  options = cli.read<Options>("recite") catch e { return cli.report(e) }
  var (app, file) = set_up(options, seed) catch e {
    return match e {
      io.Error(reason) => io.report(2, "recite: {reason}")
      street_file.Invalid(invalid) =>
        io.report(2, "recite: {system.unquoted_line(invalid.message())}")
      LogbookRefused(refused) =>
        io.report(2, "recite: can't use the logbook: {system.unquoted_line(refused.reason)}")
    }
  }

  ending = run_on_screen(edit app, file) catch e {
    return io.report(1, "recite: can't use the terminal: {e}")
  }

  match ending {
    :quit => 0
    :interrupted => 130  // as a shell reports Ctrl-C
  }
}

fn main() -> u8 { run(Random.below(Int.max_value())) }
