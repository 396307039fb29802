// Types into the built program, PROGRAM, on a terminal of its own. It drives whole trips by the
// hints, in an invented town and in a street file of 10,000 junctions, with a logbook of 10,000
// trips, then with 1,000 landmarks, and last down long roads with no way round.
import exec
import io
import net
import tasks
import extra/tui
import /src/logbook { Entry, PastTrip, Place }
import /src/logbook_file

const large_town_side = 100
const past_trips = 10_000

type Player { terminal: net.ConnId, screen: tui.Pane = tui.Pane.new(120, 40, 0) }

// Plays the program's output on a terminal emulator, until the screen passes the test.
fn Player.wait_until(edit self, is_ready: fn(Str) -> Bool) -> Text {
  loop {
    text = @screen.frame(0).text()
    if not @screen.is_updating() and is_ready(text) { return text }
    output = tasks.limit_waits(30s, () => @terminal.next()) catch _ { none }
    _ = @screen.push(output else panic("it's stuck on this screen: {text}"))
  }
}

// Types the keys, and returns the screen once it has changed.
fn Player.press(edit self, keys: Str) -> ignorable Text {
  before = @screen.frame(0).text()
  @terminal.add(keys.bytes)
  @wait_until(text => text != before)
}

// Presses Enter, and returns the screen and how long it took to come.
fn Player.enter(edit self) -> (Text, Duration) {
  start = Clock.monotonic()
  screen = @press("\r")
  (screen, Clock.monotonic() - start)
}

fn Player.drive_a_trip(edit self) {
  var (screen, setting) = @enter()
  while not screen.contains("You've arrived") {
    hint = @press("?").split_text("Try “").last() else panic("there's no hint")
    call = hint.cut_text("”").0
    @terminal.add(call.bytes)
    _ = @wait_until(text => text.contains("> {call}"))
    (reply, waited) = @enter()

    // A reply may take a few times as long as setting the trip. The second is for a busy machine.
    if waited > setting * 4 + 1s {
      panic("“{call}” took {waited}, and setting the trip {setting}")
    }

    screen = reply
  }

  review = @press("\r")
  is_perfect = review.contains("No extra distance") or review.contains("all of it forced by a van")
  if not review.contains("Route accepted") or not is_perfect { panic("bad review: {review}") }
}

// `trips_before` is how many trips she has driven on other evenings.
fn play(command: exec.Command, trips_before: Int = 0, trips: Int = 3) {
  options = exec.Start {
    input: :terminal,
    output: :terminal,
    rows: 40,
    columns: 120,
    input_permit: exec.any_input(),
  }

  :started(child) = exec.start(command, options) else panic("it didn't start")
  terminal = Exec.stream(child, :input) else panic("it has no terminal")
  var player = Player { terminal }
  _ = player.wait_until(text => text.contains("Study the map"))
  for _ in 0..trips { player.drive_a_trip() }
  progress = player.press("p")
  total = (trips_before + trips).with_commas()
  if not progress.contains("{total} trips, {total} arrived") { panic("bad progress: {progress}") }
  player.terminal.add("q".bytes)

  // Read to the end, since it can't end while the terminal's buffer is full.
  while tasks.limit_waits(30s, () => player.terminal.next()) is not none {}
  if not exec.wait_for_end(child) is :exited(0) { panic("it didn't end cleanly") }
}

// A grid in which every third street is one-way.
fn large_town() -> Text {
  side = large_town_side
  var text = "town: Gridley\n"
  for x in 0..side {
    for y in 0..side { text.add("junction {x},{y}: {x * 110} {y * 90}\n") }
  }

  for i in 0..side {
    kind = if i % 3 == 1 { "one-way" } else { "street" }
    text.add("{kind} Row {i} Street: {List.filled_by(side, x => "{x},{i}").join(" ")}\n")
    text.add("{kind} Column {i} Avenue: {List.filled_by(side, y => "{i},{y}").join(" ")}\n")
    text.add("landmark Stop {i}: {i},{i * 37 % side}\n")
  }

  text
}

// These bring the large town's landmarks to 1,000.
fn more_landmarks() -> Text {
  var text = ""
  for x in 0..large_town_side {
    for i in 1..10 {
      text.add("landmark Shop {x} by {i}: {x},{(x * 37 + i * 10) % large_town_side}\n")
    }
  }

  text
}

// A two-way grid, with Airport Road running west from the Station at its corner. That's a dead end,
// or else it's one-way, with one road back.
fn airport_town(side: Size, roads: Size, is_one_way: Bool) -> Text {
  var text = ""
  for x in 0..side {
    for y in 0..side { text.add("junction {x},{y}: {x * 100} {y * 100}\n") }
  }

  for i in 0..side {
    text.add("street Street {i}: {List.filled_by(side, x => "{x},{i}").join(" ")}\n")
    text.add("street Avenue {i}: {List.filled_by(side, y => "{i},{y}").join(" ")}\n")
  }

  for i in 1..=roads { text.add("junction w{i}: {-20 * i} 0\n") }
  kind = if is_one_way { "one-way" } else { "street" }
  text.add("{kind} Airport Road: 0,0 {List.filled_by(roads, i => "w{i + 1}").join(" ")}\n")
  if is_one_way { text.add("one-way Return Road: w{roads} 0,{side - 1}\n") }
  text + "landmark Station: 0,0\nlandmark Airport: w{roads}\n"
}

fn write_long_logbook(path: Path) {
  var (file, logbook) = logbook_file.open(path, :street_file("Gridley"))
  for i in 0..past_trips {
    trip = PastTrip {
      from: stop(i % large_town_side),
      to: stop((i + 1) % large_town_side),
      has_arrived: true,
      shortest_metres: 5000,
      own_extra_metres: 200,
      slip_count: 1,
    }

    slip = "{i % large_town_side},{i / large_town_side}"
    logbook.entries.push(Entry { trip, passes_owed: Map.of_pairs([(slip, Size(2))]) })
  }

  // A missing logbook is written whole, which saves two syncs for each trip.
  io.remove(path)
  file.save(logbook)
}

fn stop(i: Int) -> Place {
  Place { landmark: "Stop {i}", junction: "{i},{i * 37 % large_town_side}" }
}

fn main() {
  program = Env.get("PROGRAM") else panic("PROGRAM isn't set")
  play("{program}")
  io.save("large.streets", large_town())
  play("{program} large.streets")
  write_long_logbook("large.log")
  for evening in 0..2 {
    play("{program} large.streets --log large.log", past_trips + 3 * evening)
  }

  io.save("large.streets", large_town() + more_landmarks())
  play("{program} large.streets --log large.log", past_trips + 6)

  // About half of these trips have a van due, which can't be parked anywhere on Airport Road.
  for (side, roads, is_one_way) in [(100, 2000, false), (100, 2000, true), (316, 300, false)] {
    io.save("airport.streets", airport_town(side, roads, is_one_way))
    play("{program} airport.streets", trips: 12)
  }
}
