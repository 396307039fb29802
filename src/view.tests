// A Session runs the view with no terminal.
import extra/term_ui as ui
import ./street_file

const saltmarket: Str = embed "../towns/saltmarket.streets"

const right = "\x1b[C"

type Learner { app: App, session: ui.Session = ui.Session.new((80, 24)) }

fn in_saltmarket() -> Learner { Learner { app: App(street_file.parse(saltmarket)) } }

// Types the keys, and returns the text on the screen.
fn Learner.press(edit self, keys: Str) -> ignorable Text {
  @session.send_keys(keys)
  @session.render((edit provider) => with ui.View = edit provider { show(edit @app) }).text()
}

test "the program opens on the map" {
  var learner = in_saltmarket()
  expect learner.press("").contains(each("Saltmarket", "Abbey Rd", "Hospital", "q quit"))
}

test "a letter steps on through its topic, and its capital steps back" {
  var learner = in_saltmarket()
  expect learner.press("sss").contains("3/8  High Street is two-way.")
  expect learner.press("S").contains("2/8  Fish Street is one-way")
  expect learner.press("b").contains("no left turn into Fish Street")
}

test "the learner can zoom in and move about" {
  var learner = in_saltmarket()
  expect not learner.press("++").contains("Hospital")
  expect learner.press(right.repeat(9) + "\x1b[A".repeat(9)).contains("Hospital")
  expect learner.press("--").contains("Station")
}
