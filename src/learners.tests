// A learner at the keyboard, for tests of the screens. A Session runs the view with no terminal.
import extra/term_ui as ui
import extra/tui { Frame }
import ./app { App }
import ./recital { Recital }
import ./street_file
import ./towns { saltmarket }
import ./view

pub const up = "\x1b[A"
pub const down = "\x1b[B"
pub const right = "\x1b[C"
pub const left = "\x1b[D"
pub const escape = "\x1b"

pub data Learner { app: App, session: ui.Session = ui.Session.new((80, 24)) }

pub fn in_town(file: Str, seed: Int = 1) -> Learner {
  Learner { app: App(street_file.parse(file).town, seed) }
}

pub fn in_saltmarket() -> Learner { Learner { app: App(saltmarket(), 1) } }

// With this seed, the first trip is from the Station to the Ferry.
pub fn setting_off() -> Learner {
  var learner = in_saltmarket()
  expect learner.press("\r").contains("Station → Ferry")
  learner
}

// With this seed, the first trip is from the Station to the Ferry, and the first three have no van.
pub fn setting_off_in(file: Str) -> Learner {
  var learner = in_town(file, seed: 4)
  expect learner.press("\r").contains("Station → Ferry")
  learner
}

pub fn Learner.frame_after(edit self, keys: Str) -> Frame {
  @session.send_keys(keys)
  @session.render((edit provider) => with ui.View = edit provider { view.show(edit @app) })
}

// Types the keys, and returns the text on the screen.
pub fn Learner.press(edit self, keys: Str) -> ignorable Text { @frame_after(keys).text() }

pub fn Learner.recital(self) -> Recital {
  :reciting(recital) = @app.screen else panic("there's no trip")
  recital
}

pub fn shows_map(screen: Str) -> Bool {
  ["─", "│", "━", "•", "◆"].any(mark => screen.contains(mark))
}

// Returns the left and the right half of a screen.
pub fn halves(screen: Str) -> (Text, Text) {
  var left_half = "", right_half = ""
  for line in screen.lines() {
    for column, char in line.char_list() {
      if column < 40 { left_half.push_char(char) } else { right_half.push_char(char) }
    }
  }

  (left_half, right_half)
}

// Returns each line with single spaces, and no scroll bar.
pub fn plain_lines(screen: Str) -> List<Text> {
  screen.lines().map(line => line.words().filter(word => word is not "┃" | "│").join(" "))
}
