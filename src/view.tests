// The rules that cover several screens. Each screen has its own tests too.
import ./learners { escape, in_saltmarket, plain_lines, setting_off, shows_map, up }

test "the program opens on the map" {
  var learner = in_saltmarket()
  expect learner.press("").contains(each("Saltmarket", "Abbey Rd", "Hospital", "q quit"))
}

type Typing = List<u8> where it.size <= 30

test "whatever is typed, the map is hidden until the trip ends" (choices: Typing) {
  var learner = setting_off()
  keys = [
    "e abbey\r",
    "r mill\r",
    "l high\r",
    "a\r",
    "b\r",
    "?",
    "m",
    "p",
    "s",
    "q",
    "+",
    "\t",
    "\r",
    up,
  ]
  for choice in choices {
    screen = learner.press(keys[Int(choice) % keys.size])
    if learner.app.screen is not :reciting(_) { break }
    expect not shows_map(screen) and not learner.session.has_quit()
  }
}

test "every screen can be drawn on a terminal of any size" (columns: u8, rows: u8) {
  var learner = in_saltmarket()
  learner.session.resize((Int(columns), Int(rows)))
  for keys in ["s+", "\r", "e abbey\r?", escape, "p", escape] { learner.press(keys) }
  expect learner.app.screen is :reviewing(_)
}

test "the map and the review name every key, within 80 columns" {
  var learner = in_saltmarket()
  expect plain_lines(learner.press("")).last()
    == "Enter drive s street l landmark b ban w weak +-←→ view p progress q quit"
  expect plain_lines(learner.press("\r" + escape)).last()
    == "Enter next trip m map p progress ↑↓ scroll q quit"
}

const readme: Str = embed "../README.md"

fn unindented(lines: [Str]) -> Text { lines.map(line => line.trim()).join("\n") }

test "README.md's first trip runs as it's shown" {
  var learner = setting_off()
  replies = learner.press("east Abbey Road\rright Kiln Hill\rright Rope Walk\r").lines()[10..15]
  review = learner.press("\r").lines()[..20]
  shown = unindented(readme.lines())
  for lines in [replies, review] { expect shown.contains(unindented(lines)) }
}
