import extra/tui { Color, Frame }
import ./invent
import ./learners { Learner, down, escape, in_saltmarket, in_town, left, right, setting_off_in, up }
import ./pictures { Picture, arrows_in }
import ./towns { saltmarket, squareham }

test "a letter steps on through its topic, and its capital steps back" {
  var learner = in_saltmarket()
  expect learner.press("sss").contains("3/8  High Street is two-way.")
  expect learner.press("S").contains("2/8  Fish Street is one-way")
  expect learner.press("b").contains("no left turn into Fish Street")
}

// A caption has the two lines between the legend and the keys.
fn caption(screen: Str) -> Text { screen.lines()[21..23].join(" ").trim() }

test "a caption says when there are no bans, and names no meeting for a street that has none" {
  var learner = in_town(squareham())
  expect caption(learner.press("b")) == "There are no bans to show."

  learner = in_town("""
    junction a: 0 0
    junction b: 200 0
    street High Street: a b
    landmark Station: a
    landmark Ferry: b
    """)
  expect caption(learner.press("s")) == "1/1  High Street is two-way."
}

test "a ban on a very sharp turn is called turning back" {
  var learner = in_town("""
    junction a: 0 0
    junction b: 200 0
    junction c: 0 50
    street High Street: a b
    street Mill Lane: b c
    street Kiln Hill: a c
    no-turn: a b c
    landmark Station: a
    landmark Ferry: c
    """)
  expect caption(learner.press("b"))
    == "1/1  Heading east on High Street, there's no turning back into Mill Lane."
}

test "the learner can zoom in and move about" {
  var learner = in_saltmarket()
  expect not learner.press("++").contains("Hospital")
  expect learner.press(right.repeat(9) + up.repeat(9)).contains("Hospital")
  expect learner.press("--").contains("Station")
}

test "= zooms in as + does, and Left, Up and Down move about" {
  var learner = in_saltmarket(), other = in_saltmarket()
  zoomed = learner.press("==")
  expect zoomed == other.press("++")
  expect learner.app.town.landmarks.all(landmark => not zoomed.contains(landmark.name))
  expect learner.press(left.repeat(9) + up.repeat(9)).contains("Station")
  screen = learner.press(down.repeat(9))
  expect not screen.contains("Station") and screen.contains("West Wall")
}

test "ways out point the way that the car goes, and a chosen two-way street points both ways" {
  var learner = setting_off_in(squareham())
  learner.press("east High Street\rleft Mill Lane\r\rm")
  ways_out = learner.frame_after("l")
  expect Picture(ways_out).arrows(:green) == "▲►" and arrows_in(ways_out.text()) == "▲►"
  street = learner.frame_after("s")
  expect caption(street.text()).starts_with("1/4  High Street")
  expect Picture(street).arrows(:green) == "►◄"
}

fn squareham_with_ban() -> Text { squareham() + "no-turn: a b c" }

test "the map keeps the ban that caught her out, with the weak junction's mark beside it" {
  var learner = setting_off_in(squareham_with_ban())
  expect learner.press("east High Street\rleft Mill Lane\r").contains("A sign bans that turn")
  learner.press(escape)
  expect learner.press("m").contains("─⊘!")
}

// Returns each colour that any of these texts has on the screen, in the order of first use.
fn colors_of(frame: Frame, texts: [Str]) -> List<Color> {
  var colors = List<Color>()
  for row in frame.runs() {
    for run in row {
      if texts.any(text => run.text.contains(text)) { colors.push_unique(run.style.color) }
    }
  }

  colors
}

const heavy_marks: [Str; 3] = ["━", "┃", "●"]

test "a banned turn is drawn in red, and a landmark's ways out in green" {
  var learner = in_town(squareham_with_ban())
  ban = learner.frame_after("b")
  for mark in ["━", "━►", "┃", "▲", "High St━", "Mill Ln"] {
    expect colors_of(ban, [mark]) == [:red]
  }

  ways_out = learner.frame_after("l")
  expect ways_out.text().contains("Station is at")
  for mark in ["━", "━►", "┃", "▲", "High St━"] { expect colors_of(ways_out, [mark]) == [:green] }
}

test "every ban that she steps through is red, and every road that she may drive is green" {
  var learner = Learner { app: App(each(saltmarket(), invent.town_from(8)), 1) }
  learner.press("\r")
  learner.press(escape)
  learner.press("m")
  for key in "s s s l l l b b b w B L".words() {
    color: Color = if key is "b" | "B" { :red } else { :green }
    expect colors_of(learner.frame_after(key), heavy_marks) == [color]
  }
}

test "the legend names each symbol of the study map" {
  var learner = in_saltmarket()
  expect learner.press("").lines()[20].trim()
    == "◆ landmark   ─► one-way   ⊘ banned turn   ! weak junction   ↑ north"
}

test "a mark on the map has the colour that the legend gives it, beside a ban too" {
  var learner = setting_off_in(squareham_with_ban())
  learner.press("east High Street\rleft Mill Lane\r")
  learner.press(escape)
  frame = learner.frame_after("m")
  expect colors_of(frame, ["⊘"]) == [:red] and colors_of(frame, ["!"]) == [:magenta]
  expect colors_of(frame, ["◆"]) == [:yellow]
}
