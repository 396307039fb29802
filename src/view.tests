import extra/tui { Color, Frame }
import ./invent
import ./learners {
  Learner, down, escape, halves, in_saltmarket, in_town, left, plain_lines, right, setting_off,
  setting_off_in, shows_map, up,
}
import ./towns { saltmarket, squareham }

test "the program opens on the map" {
  var learner = in_saltmarket()
  expect learner.press("").contains(each("Saltmarket", "Abbey Rd", "Hospital", "q quit"))
}

test "a letter steps on through its topic, and its capital steps back" {
  var learner = in_saltmarket()
  expect learner.press("sss").contains("3/8  High Street is two-way.")
  expect learner.press("S").contains("2/8  Fish Street is one-way")
  expect learner.press("b").contains("no left turn into Fish Street")
}

test "the learner can zoom in and move about" {
  var learner = in_saltmarket()
  expect not learner.press("++").contains("Hospital")
  expect learner.press(right.repeat(9) + up.repeat(9)).contains("Hospital")
  expect learner.press("--").contains("Station")
}

test "a call is read as it's typed, and driven at Enter" {
  var learner = setting_off()
  expect learner.press("e ab").contains("= east Abbey Road")
  screen = learner.press("\r")
  expect screen.contains("You reach the corner of Abbey Road and Mill Lane.")
  expect screen.contains("300 m so far") and learner.app.draft == ""
}

test "a slip of the finger stays to be corrected" {
  var learner = setting_off()
  expect learner.press("e abq\r").contains("The town has no such street.")
  expect learner.press("\x7f\r").contains("You reach")
}

test "an arrow types a compass point at first, and then a turn" {
  var learner = setting_off()
  expect learner.press(up + right + "ab").contains("= east Abbey Road")
  expect learner.press("\r" + right + "mil").contains("= right Mill Lane")
  expect learner.press(left + "x").contains("> right mixl")
}

fn draft_after(keys: Str) -> Text {
  var learner = setting_off()
  learner.press(keys)
  learner.app.draft
}

test "each arrow types its own direction" {
  arrows = [up, right, down, left]
  expect arrows.map(arrow => draft_after(arrow)).join("") == "north east south west "
  expect arrows.map(arrow => draft_after("e abbey\r{arrow}")).join("") == "ahead right back left "
}

test "until the review, she's told how far she has driven, and no other distance" {
  var learner = setting_off()
  for (keys, so_far) in [("e abbey\rr kiln\r", "1,080"), ("r rope\r", "1,429")] {
    screen = learner.press(keys)
    expect screen.words().filter(word => word[0].is_digit()).join(" ") == "1, {so_far}"
  }
}

test "? gives a hint, and keeps the draft" {
  var learner = setting_off()
  expect learner.press("e?").contains("Try “east Abbey Road”.") and learner.app.draft == "e"
}

type Typing = List<u8> where it.size <= 30

test "whatever is typed, the map is hidden until the trip ends" (choices: Typing) {
  var learner = setting_off()
  keys = [
    "e abbey\r",
    "r mill\r",
    "l high\r",
    "a\r",
    "b\r",
    "?",
    "m",
    "p",
    "s",
    "q",
    "+",
    "\t",
    "\r",
    up,
  ]
  for choice in choices {
    screen = learner.press(keys[Int(choice) % keys.size])
    if learner.app.screen is not :reciting(_) { break }
    expect not shows_map(screen) and not learner.session.has_quit()
  }
}

test "on arrival, stray keys do nothing until Enter shows both routes" {
  var learner = setting_off()
  expect learner.press("e abbey\rr kiln\rr rope\rleft quay").contains("You've arrived at Ferry.")
  screen = learner.press("\r")
  expect screen.lines()
    .any(line => line.contains("Your route: 1,429 m") and line.contains("Shortest: 960 m"))
  expect screen.contains("Route accepted. Extra distance: 469 m.")
  expect screen.contains("east Abbey Road, right Kiln Hill,") and screen.contains("Rope Walk")
  expect screen.contains("! Practise the corner of Abbey Road and Mill Lane.")
}

test "each half of the review draws and lists its own route" {
  var learner = setting_off()
  (hers, shortest) = halves(learner.press("e abbey\rr kiln\rr rope\r\r"))

  // A map abbreviates a street's name, and names only the streets on its route.
  for text in ["Your route", "Rope Walk", "right Kiln Hill"] {
    expect hers.contains(text) and not shortest.contains(text)
  }

  for text in ["Shortest", "Mill Ln", "right Mill Lane"] {
    expect shortest.contains(text) and not hers.contains(text)
  }
}

test "giving up shows the way, even before the car has moved" {
  var learner = setting_off()
  screen = learner.press(escape)
  expect shows_map(screen) and screen.contains("You gave up with 960 m to go.")
}

test "the review leads to the next trip, or back to the map" {
  var learner = setting_off()
  learner.press(escape)
  expect learner.press("\r").contains("Trip 2, 0 m so far")
  learner.press(escape)
  expect learner.press("m").contains("Study the map")
}

test "a van is met, driven round and drawn" {
  var learner = in_saltmarket()
  for _ in 0..20 {
    var screen = learner.press("\r")
    while not screen.contains("You've arrived") {
      hint = learner.press("?").split_text("Try “").last() else panic("no hint")
      screen = learner.press(hint.cut_text("”").0 + "\r")
    }

    review = learner.press("\r")
    if screen.contains("A badly parked van") {
      expect review.contains("■") and review.contains("Route accepted.")
      return
    }
  }

  panic("twenty trips had no van")
}

test "every screen can be drawn on a terminal of any size" (columns: u8, rows: u8) {
  var learner = in_saltmarket()
  learner.session.resize((Int(columns), Int(rows)))
  for keys in ["s+", "\r", "e abbey\r?", escape, "p", escape] { learner.press(keys) }
  expect learner.app.screen is :reviewing(_)
}

test "a long review scrolls" {
  var learner = setting_off()
  learner.press("e abbey\r" + "b\r".repeat(40))
  expect not learner.press(escape).contains("! Practise")
  expect learner.press(down.repeat(20)).contains("! Practise")
}

test "the help for calls still fits when the conversation gets a scroll bar" {
  var learner = setting_off()
  screen = learner.press("?".repeat(11))
  expect screen.contains("┃") and screen.contains("So do right and ahead")
}

fn squareham_with_ban() -> Text { squareham() + "no-turn: a b c" }

test "the map keeps the ban that caught her out, with the weak junction's mark beside it" {
  var learner = setting_off_in(squareham_with_ban())
  expect learner.press("east High Street\rleft Mill Lane\r").contains("A sign bans that turn")
  learner.press(escape)
  expect learner.press("m").contains("─⊘!")
}

// Returns each colour that any of these texts has on the screen, in the order of first use.
fn colors_of(frame: Frame, texts: [Str]) -> List<Color> {
  var colors = List<Color>()
  for row in frame.runs() {
    for run in row {
      if texts.any(text => run.text.contains(text)) { colors.push_unique(run.style.color) }
    }
  }

  colors
}

const heavy_marks: [Str; 3] = ["━", "┃", "●"]

test "a banned turn is drawn in red, and a landmark's ways out in green" {
  var learner = in_town(squareham_with_ban())
  ban = learner.frame_after("b")
  for mark in ["━", "━►", "┃", "▲", "High St━", "Mill Ln"] {
    expect colors_of(ban, [mark]) == [:red]
  }

  ways_out = learner.frame_after("l")
  expect ways_out.text().contains("Station is at")
  for mark in ["━", "━►", "┃", "▲", "High St━"] { expect colors_of(ways_out, [mark]) == [:green] }
}

test "every ban that she steps through is red, and every road that she may drive is green" {
  var learner = Learner { app: App(each(saltmarket(), invent.town_from(8)), 1) }
  learner.press("\r")
  learner.press(escape)
  learner.press("m")
  for key in "s s s l l l b b b w B L".words() {
    color: Color = if key is "b" | "B" { :red } else { :green }
    expect colors_of(learner.frame_after(key), heavy_marks) == [color]
  }
}

test "a mark on the map has the colour that the legend gives it, beside a ban too" {
  var learner = setting_off_in(squareham_with_ban())
  learner.press("east High Street\rleft Mill Lane\r")
  learner.press(escape)
  frame = learner.frame_after("m")
  expect colors_of(frame, ["⊘"]) == [:red] and colors_of(frame, ["!"]) == [:magenta]
  expect colors_of(frame, ["◆"]) == [:yellow]
}

test "the map and the review name every key, within 80 columns" {
  var learner = in_saltmarket()
  expect plain_lines(learner.press("")).last()
    == "Enter drive s street l landmark b ban w weak +-←→ view p progress q quit"
  expect plain_lines(learner.press("\r" + escape)).last()
    == "Enter next trip m map p progress ↑↓ scroll q quit"
}

test "Esc goes back from her progress to the screen that she came from, as it was" {
  var learner = in_saltmarket()
  before = learner.press(each("ss+", "\r" + escape))
  expect learner.press("p").contains("Esc back")
  expect learner.press(escape) == before
}

test "before any trip, her progress is noughts and dashes" {
  var learner = in_town(squareham(d: "0 200"))
  expect plain_lines(learner.press("p"))[2..6] == [
    "0 trips, 0 arrived, 0 faultless",
    "Knows 0 of 2 trips",
    "Extra distance, last ten arrivals: -",
    "Extra distance, the ten before: -",
  ]
}

test "her progress lists her trips, newest first" {
  var learner = setting_off_in(squareham())
  learner.press("n kiln\rr park\r\r\re high\rl mill\r\r\r" + escape)
  expect plain_lines(learner.press("p"))[2..10] == [
    "3 trips, 2 arrived, 1 faultless",
    "Knows 0 of 2 trips",
    "Extra distance, last ten arrivals: 7%",
    "Extra distance, the ten before: -",
    "",
    "Trip 3 Station → Ferry gave up 0 m extra 1 slip",
    "Trip 2 Station → Ferry arrived 0 m extra no slips",
    "Trip 1 Station → Ferry arrived 56 m extra 1 slip",
  ]
}

test "a long list of trips scrolls, and long names are shown whole" {
  name = "The Old Corn Exchange and Assembly Rooms"
  var learner = in_town(squareham(d: "0 200").replace("Station", name), seed: 4)

  for _ in 0..30 { learner.press("\r" + escape) }
  screen = learner.press("p")
  expect screen.contains("Trip 30 ") and not screen.contains("Trip 1 ")
  expect screen.contains("Rooms") and screen.contains("Ferry") and not screen.contains("…")
  expect learner.press(down.repeat(60)).contains("Trip 1 ")
}
