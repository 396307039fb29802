// These tests run the whole program on a simulated machine, again and again with one logbook.
import extra/tui
import server/scenarios { HostProcess, becomes_true, read_file, start_command, write_file }
import ./invent
import ./main

const squareham = """
  town: Squareham
  junction a: 0 0
  junction b: 200 0
  junction c: 200 200
  junction d: 0 250
  street High Street: a b
  street Mill Lane: b c
  street Kiln Hill: a d
  street Park Road: d c
  landmark Station: a
  landmark Ferry: c
  """

// With this seed, the first trip is from the Station to the Ferry, and no trip here has a van.
fn in_scene(scene: fn()) {
  scenarios.run(
    () => main.run(seed: 4),
    autostart: false,
    files: [("square", squareham)],
    scene: scene,
  )
}

data Running { process: HostProcess }

fn Running.screen(self) -> Text {
  var pane = tui.Pane.new(80, 24, 0)
  _ = pane.push(@process.terminal_output().bytes)
  pane.frame(0).text()
}

// Types the keys, and waits for the screen to show the text.
fn Running.press(self, keys: Str, expected: Str) {
  @process.type_text(keys)
  expect becomes_true(2s, () => @screen().contains(expected))
}

fn Running.quit(self) {
  @process.type_text("q")
  expect @process.wait_for_exit(2s) == 0
}

fn Running.kill(self) {
  @process.signal(:kill)
  expect @process.wait_for_exit(2s) is not none
}

fn start(arguments: Str) -> Running {
  program = Running { process: start_command(arguments, has_terminal: true) }
  program.press("", "Study the map")
  program
}

// Returns what it says as it exits with 2, having changed no file and never opened the screen.
fn refusal(arguments: Str) -> Text {
  before = scenarios.main_host().edit_disk(disk => copy disk.files)
  program = start_command(arguments, has_terminal: true)
  expect program.wait_for_exit(2s) == 2 and not program.terminal_output().contains("\x1b")
  expect scenarios.main_host().edit_disk(disk => copy disk.files) == before
  program.terminal_output().trim().trim_prefix("recite: can't use the logbook: ")
}

test "a new logbook goes back to the town that was invented for it" with scenarios {
  in_scene(() => {
    if each(false, true) { write_file("new", "") }
    first = start("--log new")
    map = first.screen()
    first.quit()
    expect start("--log new").screen() == map
  })
}

test "a logbook is refused in another town, and its own is named" with scenarios {
  in_scene(() => {
    start("--town 8 --log bob").quit()
    start("square --log ann").quit()
    name = "{invent.town_from(8).name} (town 8)"
    write_file("namesake", squareham.replace("Squareham", name))
    for town in ["--town 9", "square", "namesake"] {
      expect refusal("{town} --log bob") == "it's for {name}"
    }

    for town in ["", "--town 8", "namesake"] {
      expect refusal("{town} --log ann") == "it's for Squareham, and needs that town's street file"
    }
  })
}

test "a logbook that's damaged, isn't one or can't be made is refused" with scenarios {
  in_scene(() => {
    expect refusal("square --log square") == "it isn't a logbook"
    expect refusal("square --log nowhere/ann") == "nowhere/ann: no such file or folder"
    start("square --log ann").quit()
    write_file("ann", (read_file("ann") else panic("it wasn't made")).replace("ham", "hum"))
    expect refusal("square --log ann") == "it's damaged"
    scenarios.set_disk_fault(:full)
    expect refusal("square --log bob").contains("the disk is full")
  })
}

test "a logbook is refused while another copy has it open, and opens once that's killed"
    with scenarios {
  in_scene(() => {
    first = start("square --log ann")
    expect refusal("square --log ann") == "it's in use by another running copy"
    start("square --log bob").quit()
    first.kill()
    start("square --log ann").quit()
  })
}

test "of three copies that begin a logbook at once, just one gets it" with scenarios {
  in_scene(() => {
    copies = simulate(only: [], () => {
      started = [1, 2, 3].map(town => start_command("--town {town} --log new", has_terminal: true))
      scenarios.wait(10s)
      started
    })

    expect copies.count(process => process.exit_code() == 2) == 2
    expect copies.count(process => Running { process }.screen().contains("Study the map")) == 1
  })
}
