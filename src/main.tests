// These tests run the real main on a fake terminal. Time is simulated, so waiting takes no time.
import sockets { FakeSignals }
import system { FakeDisk, FakeEnv, FakeLog, FakeStdin, FakeStdout }
import unix { FakeTerminal }
import ./towns { saltmarket, saltmarket_file }

with Env = FakeEnv.new(),
  Fs, Disk, FileInfo, FileControl = FakeDisk.new(),
  Log = FakeLog.new(),
  Signals = FakeSignals.new(),
  Stdin = FakeStdin { input: [], stays_open: true },
  Stdout, Console = FakeStdout.new(),
  Terminal = FakeTerminal.new()

test "q quits, and the terminal is put back" {
  // If the q were lost, the program would rightly keep running.
  run_as_written()
  Stdin.after(2s, "q")
  expect main() == 0 and Terminal.mode is :normal
  expect Stdout.out.contains("Study the map")
}

test "Ctrl-C isn't a success" {
  run_as_written()
  Stdin.after(1s, "\x03")
  expect main() == 130
}

test "the terminal is put back after SIGTERM" {
  run_as_written()  // If the signal were lost, the program would rightly keep running.
  Signals.after(1s, :term)
  _ = main()
  expect Terminal.mode is :normal and Signals.exit_signal == :term
}

test "with no terminal, the program says so and exits with 1" {
  Terminal.attached = false
  expect main() == 1 and Log.lines.any(line => line.contains("can't use the terminal"))
}

fn run_with(arguments: Str) -> u8 {
  run_as_written()
  Env.arguments = arguments.words().map(word => "{word}")
  Stdin.after(1s, "q")
  main()
}

test "a town is read from a street file" {
  Fs.files["home.streets"] = copy saltmarket_file.bytes
  expect run_with("home.streets") == 0 and Stdout.out.contains("Saltmarket")
}

test "an invented town shows the number that brings it back" {
  expect run_with("--town 7") == 0
  expect Stdout.out.contains("{invent.town_from(7).name} (town 7)")
}

test "a mistake in a street file is reported with its line" {
  Fs.files["home.streets"] = copy "town: Home\nstreet High Street: a b\n".bytes
  expect run_with("home.streets") == 2
  expect Log.lines == ["recite: line 2: there's no junction a above this line"]
}

test "a missing file or a wrong option is refused before the screen opens" {
  expect run_with(each("missing.streets", "--town x", "home.streets --town 7")) == 2
  expect Stdout.out.is_empty()
}

test "with no logbook, a save doesn't stay due" {
  run_as_written()
  var app = App(saltmarket(), 1)
  for (delay, keys) in [(1s, "\r"), (2s, "\x1b"), (3s, "q")] { Stdin.after(delay, keys) }
  expect run_on_screen(edit app, none) is :quit
  expect app.logbook.trips().size == 1 and app.saving is :done
}

// Starts a trip, types the keys, and returns whether that ended it.
fn gives_up_at(keys: Str) -> Bool {
  run_as_written()
  Stdin.after(1s, "\r")
  Stdin.after(2s, keys)
  Stdin.after(3s, "\x03")
  _ = main()
  Stdout.out.contains("Your route")
}

test "Esc gives up a trip" { expect gives_up_at("\x1b") }

// A terminal sends Alt and a key as Esc and that key.
test "Alt-B, which moves the cursor back a word, doesn't give up a trip" {
  expect not gives_up_at("east abbey\x1bb")
}

test "no key but Esc gives up, with Alt or without" {
  alt = each("", "\x1b")
  key = each(
    List.filled_by(128, code => "{Char(u8(code))}").filter(text => text != "\x1b")
      + ["é", "\x1b[A", "\x1b[D", "\x1b[1;3D", "\x1b[3~", "\x1bOP"]
  )

  expect not gives_up_at("east abbey{alt}{key}")
}
