import ./learners { down, left, right, setting_off, setting_off_in, up }
import ./towns { squareham }

test "a call is read as it's typed, and driven at Enter" {
  var learner = setting_off()
  expect learner.press("e ab").contains("= east Abbey Road")
  screen = learner.press("\r")
  expect screen.contains("You reach the corner of Abbey Road and Mill Lane.")
  expect screen.contains("300 m so far") and learner.app.draft == ""
}

test "the line under her call asks for whatever the call still lacks" {
  var learner = setting_off_in(squareham().replace("Park Road", "Mill Road"))
  expect learner.press("").contains("North, east, south or west?")
  expect learner.press("east High Street\r").contains("Left, right, ahead, back or stop?")
  expect learner.press("left").contains("Which street?")
  expect learner.press(" mi").contains("Which one? Mill Lane, Mill Road")
  expect learner.press("ll r").contains("= left Mill Road")
}

test "a slip of the finger stays to be corrected" {
  var learner = setting_off()
  expect learner.press("e abq\r").contains("The town has no such street.")
  expect learner.press("\x7f\r").contains("You reach")
}

test "an arrow types a compass point at first, and then a turn" {
  var learner = setting_off()
  expect learner.press(up + right + "ab").contains("= east Abbey Road")
  expect learner.press("\r" + right + "mil").contains("= right Mill Lane")
  expect learner.press(left + "x").contains("> right mixl")
}

fn draft_after(keys: Str) -> Text {
  var learner = setting_off()
  learner.press(keys)
  learner.app.draft
}

test "each arrow types its own direction" {
  arrows = [up, right, down, left]
  expect arrows.map(arrow => draft_after(arrow)).join("") == "north east south west "
  expect arrows.map(arrow => draft_after("e abbey\r{arrow}")).join("") == "ahead right back left "
}

test "? gives a hint, and keeps the draft" {
  var learner = setting_off()
  expect learner.press("e?").contains("Try “east Abbey Road”.") and learner.app.draft == "e"
}

test "until the review, she's told how far she has driven, and no other distance" {
  var learner = setting_off()
  for (keys, so_far) in [("e abbey\rr kiln\r", "1,080"), ("r rope\r", "1,429")] {
    screen = learner.press(keys)
    expect screen.words().filter(word => word[0].is_digit()).join(" ") == "1, {so_far}"
  }
}

test "the help for calls still fits when the conversation gets a scroll bar" {
  var learner = setting_off()
  screen = learner.press("?".repeat(11))
  expect screen.contains("┃") and screen.contains("So do right and ahead")
}

test "on arrival, stray keys do nothing until Enter shows both routes" {
  var learner = setting_off()
  expect learner.press("e abbey\rr kiln\rr rope\rleft quay").contains("You've arrived at Ferry.")
  screen = learner.press("\r")
  expect screen.lines()
    .any(line => line.contains("Your route: 1,429 m") and line.contains("Shortest: 960 m"))
  expect screen.contains("Route accepted. Extra distance: 469 m.")
  expect screen.contains("east Abbey Road, right Kiln Hill,") and screen.contains("Rope Walk")
  expect screen.contains("! Practise the corner of Abbey Road and Mill Lane.")
}
