import ./learners { down, escape, halves, in_saltmarket, setting_off, setting_off_in, shows_map }
import ./pictures { arrows_in }
import ./towns { squareham }

test "each half of the review draws and lists its own route" {
  var learner = setting_off()
  (hers, shortest) = halves(learner.press("e abbey\rr kiln\rr rope\r\r"))

  // A map abbreviates a street's name, and names only the streets on its route.
  for text in ["Your route", "Rope Walk", "right Kiln Hill"] {
    expect hers.contains(text) and not shortest.contains(text)
  }

  for text in ["Shortest", "Mill Ln", "right Mill Lane"] {
    expect shortest.contains(text) and not hers.contains(text)
  }
}

test "each card's arrows point the way that the car goes, on two-way streets too" {
  var learner = setting_off_in(squareham())
  (hers, shortest) = halves(learner.press("east High Street\rleft Mill Lane\r\r"))
  expect arrows_in(hers) == "▲►" and arrows_in(shortest) == "▲►"
}

test "giving up shows the way, even before the car has moved" {
  var learner = setting_off()
  screen = learner.press(escape)
  expect shows_map(screen) and screen.contains("You gave up with 960 m to go.")
}

test "a van is met, driven round and drawn" {
  var learner = in_saltmarket()
  for _ in 0..20 {
    var screen = learner.press("\r")
    while not screen.contains("You've arrived") {
      hint = learner.press("?").split_text("Try “").last() else panic("no hint")
      screen = learner.press(hint.cut_text("”").0 + "\r")
    }

    review = learner.press("\r")
    if screen.contains("A badly parked van") {
      expect review.contains("■") and review.contains("Route accepted.")
      return
    }
  }

  panic("twenty trips had no van")
}

test "a long review scrolls" {
  var learner = setting_off()
  learner.press("e abbey\r" + "b\r".repeat(40))
  expect not learner.press(escape).contains("! Practise")
  expect learner.press(down.repeat(20)).contains("! Practise")
}

test "the review leads to the next trip, or back to the map" {
  var learner = setting_off()
  learner.press(escape)
  expect learner.press("\r").contains("Trip 2, 0 m so far")
  learner.press(escape)
  expect learner.press("m").contains("Study the map")
}
