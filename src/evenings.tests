// These tests run the whole program on a simulated machine, again and again with one logbook.
import extra/tui
import server/scenarios {
  HostProcess, becomes_true, read_file, set_disk_fault, start_command, write_file,
}
import ./invent
import ./learners { escape }
import ./main
import ./towns { squareham, straight_street }

// With this seed, the first trip is from the Station to the Ferry, and no trip here has a van.
fn in_scene(scene: fn()) {
  scenarios.run(
    () => main.run(seed: 4),
    autostart: false,
    files: [("square", squareham())],
    scene: scene,
  )
}

data Running { process: HostProcess }

fn Running.screen(self) -> Text {
  var pane = tui.Pane.new(80, 24, 0)
  _ = pane.push(@process.terminal_output().bytes)
  pane.frame(0).text()
}

// Types the keys, and waits for the screen to show the text.
fn Running.press(self, keys: Str, expected: Str) {
  @process.type_text(keys)
  expect becomes_true(2s, () => @screen().contains(expected))
}

fn Running.quit(self) {
  @process.type_text("q")
  expect @process.wait_for_exit(2s) == 0
}

fn Running.kill(self) {
  @process.signal(:kill)
  expect @process.wait_for_exit(2s) is not none
}

fn start(arguments: Str) -> Running {
  program = Running { process: start_command(arguments, has_terminal: true) }
  program.press("", "Study the map")
  program
}

// Returns what it says as it exits with 2, having changed no file and never opened the screen.
fn refusal(arguments: Str) -> Text {
  before = scenarios.main_host().edit_disk(disk => copy disk.files)
  program = start_command(arguments, has_terminal: true)
  expect program.wait_for_exit(2s) == 2 and not program.terminal_output().contains("\x1b")
  expect scenarios.main_host().edit_disk(disk => copy disk.files) == before
  program.terminal_output().trim().trim_prefix("recite: can't use the logbook: ")
}

test "q quits from her progress, with exit code 0" with scenarios {
  in_scene(() => {
    program = start("square")
    program.press("p", "Your progress")
    program.quit()
  })
}

test "a new logbook goes back to the town that was invented for it" with scenarios {
  in_scene(() => {
    if each(false, true) { write_file("new", "") }
    first = start("--log new")
    map = first.screen()
    first.quit()
    expect start("--log new").screen() == map
  })
}

test "a logbook is refused in another town, and its own is named" with scenarios {
  in_scene(() => {
    start("--town 8 --log bob").quit()
    start("square --log ann").quit()
    name = "{invent.town_from(8).name} (town 8)"
    write_file("namesake", squareham().replace("Squareham", name))
    for town in ["--town 9", "square", "namesake"] {
      expect refusal("{town} --log bob") == "it's for {name}"
    }

    for town in ["", "--town 8", "namesake"] {
      expect refusal("{town} --log ann") == "it's for Squareham, and needs that town's street file"
    }
  })
}

const nameless = squareham().replace("town: Squareham\n", "")
const needs_a_name = "the street file needs a `town:` line"

test "a street file with no town line can't begin a logbook, but works without one" with scenarios {
  in_scene(() => {
    write_file("square", nameless)
    if each(false, true) { write_file("new", "") }
    expect refusal("square --log new") == needs_a_name
    expect start("square").screen().contains("Unnamed town")
  })
}

test "a logbook that was begun with no town line opens once the street file has one"
    with scenarios {
  in_scene(() => {
    // Earlier versions wrote the same logbook with this line as without it.
    named = "town: Unnamed town\n{nameless}"
    write_file("square", named)
    slip_at_b_and_be_killed()

    write_file("square", nameless)
    expect refusal("square --log ann") == needs_a_name
    write_file("square", named)
    with_logbook().press("w", only_b_is_weak)
  })
}

test "a logbook that's damaged, isn't one or can't be made is refused" with scenarios {
  in_scene(() => {
    expect refusal("square --log square") == "it isn't a logbook"
    expect refusal("square --log nowhere/ann") == "nowhere/ann: no such file or folder"
    start("square --log ann").quit()
    write_file("ann", (read_file("ann") else panic("it wasn't made")).replace("ham", "hum"))
    expect refusal("square --log ann") == "it's damaged"
    set_disk_fault(:full)
    expect refusal("square --log bob").contains("the disk is full")
  })
}

test "a logbook is refused while another copy has it open, and opens once that's killed"
    with scenarios {
  in_scene(() => {
    first = start("square --log ann")
    expect refusal("square --log ann") == "it's in use by another running copy"
    start("square --log bob").quit()
    first.kill()
    start("square --log ann").quit()
  })
}

test "of three copies that begin a logbook at once, just one gets it" with scenarios {
  in_scene(() => {
    copies = simulate(only: [], () => {
      started = [1, 2, 3].map(town => start_command("--town {town} --log new", has_terminal: true))
      scenarios.wait(10s)
      started
    })

    expect copies.count(process => process.exit_code() == 2) == 2
    expect copies.count(process => Running { process }.screen().contains("Study the map")) == 1
  })
}

const outward = "Station → Ferry"
const homeward = "Ferry → Station"
const nothing_weak = "There are no weak junctions to show."
const only_b_is_weak = "1/1  You've slipped at the corner of High Street and Mill Lane."

// Starts a trip, makes the calls, and stops at its review.
fn Running.drive(self, title: Str, calls: [Str]) {
  @press("\r", title)
  @press(calls.join("\r") + "\r", "You've arrived")
  @press("\r", "Route accepted.")
}

fn Running.give_up_a_trip(self) {
  @press("\r", "Call each turn.")
  @press(escape, "You gave up")
}

// Returns the lines of her progress, with single spaces.
fn Running.progress(self) -> List<Text> {
  @press("p", "Your progress")
  lines = @screen().lines().map(line => line.words().list().join(" "))
  @press(escape, "p progress")
  lines[1..23].filter(line => not line.is_empty())
}

fn with_logbook() -> Running { start("square --log ann") }

fn slip_at_b_and_be_killed() {
  program = with_logbook()
  program.drive(outward, ["east High Street", "right Mill Lane", "left Mill Lane"])
  program.kill()
}

test "killed at a review, she goes on with her weak junction and the next trip" with scenarios {
  in_scene(() => {
    slip_at_b_and_be_killed()
    program = with_logbook()
    program.press("w", only_b_is_weak)
    program.press("\r", homeward)
    expect program.screen().contains("Trip 2,")
  })
}

test "two clean passes mend a junction, on different evenings" with scenarios {
  in_scene(() => {
    slip_at_b_and_be_killed()
    second = with_logbook()
    second.drive(homeward, ["south Mill Lane", "right High Street"])
    second.quit()

    third = with_logbook()
    third.press("w", only_b_is_weak)
    third.drive(outward, ["east High Street", "left Mill Lane"])
    expect third.screen().contains("Trip 3")
    third.quit()

    fourth = with_logbook()
    fourth.press("w", nothing_weak)
    expect fourth.progress()[..4] == [
      "3 trips, 3 arrived, 2 faultless",
      "Knows 2 of 2 trips",
      "Extra distance, last ten arrivals: 0%",
      "Extra distance, the ten before: -",
    ]
  })
}

test "a trip that she gives up is kept, and one that Ctrl-C cuts short isn't" with scenarios {
  in_scene(() => {
    program = with_logbook()
    program.drive(outward, ["north Kiln Hill", "right Park Road"])
    program.drive(outward, ["east High Street", "left Mill Lane"])
    program.give_up_a_trip()
    saved = read_file("ann")
    program.press("\r?", "Try “")
    program.process.type_text("\x03")
    expect program.process.wait_for_exit(2s) == 130 and read_file("ann") == saved
    expect with_logbook().progress() == [
      "3 trips, 2 arrived, 1 faultless",
      "Knows 0 of 2 trips",
      "Extra distance, last ten arrivals: 7%",
      "Extra distance, the ten before: -",
      "Trip 3 Station → Ferry gave up 0 m extra 1 slip",
      "Trip 2 Station → Ferry arrived 0 m extra no slips",
      "Trip 1 Station → Ferry arrived 56 m extra 1 slip",
    ]
  })
}

// Drives the next two trips without a fault, whichever comes first. She's then at the map.
fn Running.drive_there_and_back(self, between: fn()) {
  for trip in 0..2 {
    @press("\r", "Call each turn.")
    calls = if @screen().contains(outward) { "e high\rl mill\r" } else { "s mill\rr high\r" }
    @press(calls + "\r", "Route accepted. No extra distance.")
    @press("m", "Study the map")
    if trip == 0 { between() }
  }
}

test "a mark follows its junction's name, and waits while that's gone" with scenarios {
  in_scene(() => {
    slip_at_b_and_be_killed()
    lines = squareham().replace("b: 200 0", "b: 210 0").lines().map(line => "{line}\n")
    corrected = (lines[..1] + lines[1..5].reversed() + lines[5..]).join("")
    write_file("square", corrected)
    moved = with_logbook()
    moved.press("w", only_b_is_weak)
    moved.quit()

    write_file("square", corrected.replace(" b", " z"))
    renamed = with_logbook()
    renamed.press("w", nothing_weak)
    renamed.drive_there_and_back(() => {})
    renamed.quit()

    write_file("square", corrected)
    restored = with_logbook()
    restored.press("w", only_b_is_weak)
    restored.drive_there_and_back(() => restored.press("w", only_b_is_weak))
    restored.press("w", nothing_weak)
  })
}

test "an invented town's logbook goes back to that town, and its weak junction" with scenarios {
  in_scene(() => {
    first = start("--town 8 --log bob")
    first.give_up_a_trip()
    first.press("mw", "1/1  You've slipped at")
    map = first.screen()
    first.quit()

    second = start(each("--log bob", "--town 8 --log bob"))
    second.press("w", "1/1  You've slipped at")
    expect second.screen() == map and map.contains("(town 8)")
  })
}

test "a cleared mark is saved at once, and changes no past trip" with scenarios {
  in_scene(() => {
    slip_at_b_and_be_killed()
    saved = read_file("ann")
    program = with_logbook()
    program.press("xw", only_b_is_weak)
    expect read_file("ann") == saved
    program.press("x", "You've cleared")
    program.kill()

    later = with_logbook()
    later.press("w", nothing_weak)
    expect later.progress()[4..] == ["Trip 1 Station → Ferry arrived 0 m extra 1 slip"]
  })
}

fn logged_trips() -> List<Text> { with_logbook().progress()[4..].map(line => copy line[..6]) }

test "a save that fails says why, and the next one makes up for it" with scenarios {
  in_scene(() => {
    program = with_logbook()
    set_disk_fault(:full)
    program.give_up_a_trip()
    expect program.screen().contains("Not saved: the disk is full")
    expect program.screen().contains("q quit")
    set_disk_fault(:ok)
    program.give_up_a_trip()
    expect not program.screen().contains("Not saved")
    program.kill()
    expect logged_trips() == ["Trip 2", "Trip 1"]
  })
}

test "a save that failed is tried again as she quits" with scenarios {
  in_scene(() => {
    program = with_logbook()
    set_disk_fault(:full)
    program.give_up_a_trip()
    has_room = each(false, true)
    if has_room { set_disk_fault(:ok) }
    program.quit()
    expect program.process.terminal_output().contains("recite: Not saved:") == not has_room
    set_disk_fault(:ok)
    expect logged_trips().size == if has_room { 1 } else { 0 }
  })
}

test "a file that takes the logbook's place is left alone, and she's told why" with scenarios {
  in_scene(() => {
    start("--town 8 --log bob").quit()
    (contents, reason) = each(
      (read_file("bob") else panic("it wasn't made"), "something else has changed it"),
      ("hello\n", "it isn't a logbook"),
    )

    program = with_logbook()
    write_file("ann", contents)
    program.give_up_a_trip()
    warning = "Not saved: the logbook can't be used, as {reason}"
    expect program.screen().contains(warning)
    program.quit()
    expect program.process.terminal_output().contains("recite: {warning}")
    expect read_file("ann") == contents
  })
}

test "a review waits for a slow disk" with scenarios {
  in_scene(() => {
    program = with_logbook()
    program.press("\r", outward)
    set_disk_fault(:slow(1s))
    program.process.type_text(escape)
    expect becomes_true(10s, () => program.screen().contains("You gave up"))
    scenarios.power_loss()
    set_disk_fault(:ok)
    expect logged_trips() == ["Trip 1"]
  })
}

test "without a logbook, nothing is written" with scenarios {
  in_scene(() => {
    program = start("square")
    program.give_up_a_trip()
    program.press("mwx", "You've cleared")
    program.quit()
    expect scenarios.main_host().edit_disk(disk => disk.changes_tried) == 0
  })
}

test "whatever fails, a trip whose review she saw with no warning is kept once" with scenarios {
  in_scene(() => {
    program = with_logbook()
    var seen = 0
    simulate(
      () => for number in 1..=2 {
        for keys in ["\r", escape] {
          program.process.type_text(keys)
          scenarios.wait(1s)
        }

        screen = program.screen()
        is_review = screen.contains("You gave up") and screen.contains("Trip {number}")
        if is_review and not screen.contains("Not saved") { seen = number }
      }
    )

    scenarios.power_loss()
    expect seen <= logged_trips().size <= 2
  })
}

// Drives the next trip along Long Road without a fault, and returns the numbers of its stops.
fn Running.drive_between_stops(self) -> (Int, Int) {
  @press("\r", "Call each turn.")
  words = @screen().words().map(word => "{word}")
  arrow = words.find("→") else panic("the trip has no title")
  from = words[arrow - 1].to_int() else panic("it isn't from a stop")
  to = words[arrow + 2].to_int() else panic("it isn't to a stop")
  direction = if from < to { "east" } else { "west" }
  rest = if (from - to).abs() > 1 { "stop\r" } else { "" }
  @press("{direction} Long Road\r{rest}\r", "Route accepted. No extra distance.")
  (from, to)
}

test "from one evening to the next, she's set every trip once before any again" with scenarios {
  in_scene(() => {
    write_file("long", straight_street(4))
    var driven = Set<(Int, Int)>()
    for count in [5, 6, 1] {
      program = start("long --log ann")
      for _ in 0..count { expect driven.add(program.drive_between_stops()) }
      expect program.progress()[1] == "Knows {driven.size} of 12 trips"
      program.quit()
    }
  })
}
