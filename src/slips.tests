// What counts as a slip, and how its mark is shown, mended and cleared.
import ./learners { Learner, escape, halves, plain_lines, setting_off, setting_off_in }
import ./towns { squareham }

fn review_by_way_of(d: Str) -> Text {
  var learner = setting_off_in(squareham(d))
  learner.press("north Kiln Hill\rright Park Road\r\r")
}

test "up to 20 m out of her way is reported, but isn't a slip" {
  (d, metres) = each(("0 202", 2), ("0 220", 20))
  review = review_by_way_of(d)
  expect review.contains("Route accepted. Extra distance: {metres} m.")
  expect not review.contains("Practise")
}

test "21 m out of her way is a slip" {
  review = review_by_way_of("1 221")
  expect review.contains("Route accepted. Extra distance: 21 m.")
  expect review.contains("! Practise the corner of High Street and Kiln Hill.")
}

// The turn into Mill Lane is banned from the west, so the best way turns round at c.
const u_turn_town = """
  junction a: 0 0
  junction p: 100 0
  junction b: 200 0
  junction c: 400 0
  junction d: 200 200
  street High Street: a p b c
  street Mill Lane: b d
  no-turn: p b d
  landmark Station: a
  landmark Ferry: d
  """

test "when the next turn is a U-turn further on, the slip is where the best way turns round" {
  (keys, reply) = each(
    ("", "You reach a point on High Street."),
    ("ahead\r", "You reach the corner of High Street and Mill Lane."),
    ("stop\r", "Ferry isn't ahead of you on High Street."),
    ("?", "Try “ahead”."),
  )

  var learner = setting_off_in(u_turn_town)
  expect learner.press("east High Street\r{keys}").contains(reply)
  expect learner.press(escape).contains("! Practise the end of High Street.")
  expect learner.app.coach.weakest_first() == [3]
}

test "a slip is marked on the map, and the next trip goes through it" {
  var learner = setting_off()
  learner.press("e abbey\rr fish\rr mill\rl quay\r\r")
  screen = learner.press("mw")
  expect screen.contains("━!━") and screen.contains("q quit")
  expect screen.contains("1/1  You've slipped at the corner of Abbey Road and Fish Street.")

  learner.press("\r")
  :reciting(recital) = learner.app.screen else panic("no trip began")
  expect recital.trip.shortest_route().has(2)
}

// She's at the review of her first trip, with b as her only weak junction.
fn after_a_slip_in_the_square() -> Learner {
  var learner = setting_off_in(squareham(d: "0 200"))
  learner.press("east High Street\rright Mill Lane\rleft Mill Lane\r\r")
  expect learner.app.coach.weakest_first() == [1]
  learner
}

// Drives the next trip by way of d, after these keys, and stops at its review.
fn Learner.go_round_the_block(edit self, first_keys: Str = "") {
  is_outward = @press("\r").contains("Station → Ferry")
  calls = if is_outward { "n kiln\rr park\r" } else { "w park\rl kiln\r" }
  review = @press("{first_keys}{calls}\r")
  expect review.contains("Route accepted. No extra distance.")
  expect halves(review).1.contains("Mill Lane")
}

test "two faultless trips mend a weak junction, though she takes an equally short route" {
  var learner = after_a_slip_in_the_square()
  learner.go_round_the_block()
  expect learner.app.coach.weakest_first() == [1]
  learner.go_round_the_block()
  expect learner.press("mw").contains("There are no weak junctions to show.")
}

test "a trip with a hint doesn't mend a junction that she went round" {
  var learner = after_a_slip_in_the_square()
  learner.go_round_the_block("?")
  learner.go_round_the_block()
  expect learner.app.coach.weakest_first().has(1)
}

test "x does nothing unless a weak junction is chosen on the map" {
  var learner = after_a_slip_in_the_square()
  before = learner.press(each("", "m", "ml", "mws", "mwp"))
  expect learner.press("x") == before and learner.app.coach.weakest_first() == [1]
}

test "x clears the chosen mark and no other, and changes no past trip" {
  var learner = setting_off_in(squareham(d: "0 200"))
  learner.press("?east High Street\rright Mill Lane\rleft Mill Lane\r\r")
  progress = learner.press("mp")
  learner.press(escape)
  expect learner.app.coach.weakest_first() == [0, 1]
  expect plain_lines(learner.press("ww")).last()
    == "Enter drive w next weak x clear its mark +-←→ view p progress q quit"

  screen = learner.press("xx")
  expect screen.contains("You've cleared the mark at the corner of High Street and Mill Lane.")
  expect learner.app.coach.weakest_first() == [0]
  expect learner.press("p") == progress
}
