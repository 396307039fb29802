import ./learners { down, escape, in_saltmarket, in_town, plain_lines, setting_off_in }
import ./towns { squareham }

test "before any trip, her progress is noughts and dashes" {
  var learner = in_town(squareham(d: "0 200"))
  expect plain_lines(learner.press("p"))[2..6] == [
    "0 trips, 0 arrived, 0 faultless",
    "Knows 0 of 2 trips",
    "Extra distance, last ten arrivals: -",
    "Extra distance, the ten before: -",
  ]
}

test "her progress lists her trips, newest first" {
  var learner = setting_off_in(squareham())
  learner.press("n kiln\rr park\r\r\re high\rl mill\r\r\r" + escape)
  expect plain_lines(learner.press("p"))[2..10] == [
    "3 trips, 2 arrived, 1 faultless",
    "Knows 0 of 2 trips",
    "Extra distance, last ten arrivals: 7%",
    "Extra distance, the ten before: -",
    "",
    "Trip 3 Station → Ferry gave up 0 m extra 1 slip",
    "Trip 2 Station → Ferry arrived 0 m extra no slips",
    "Trip 1 Station → Ferry arrived 56 m extra 1 slip",
  ]
}

test "a long list of trips scrolls, and long names are shown whole" {
  name = "The Old Corn Exchange and Assembly Rooms"
  var learner = in_town(squareham(d: "0 200").replace("Station", name), seed: 4)

  for _ in 0..30 { learner.press("\r" + escape) }
  screen = learner.press("p")
  expect screen.contains("Trip 30 ") and not screen.contains("Trip 1 ")
  expect screen.contains("Rooms") and screen.contains("Ferry") and not screen.contains("…")
  expect learner.press(down.repeat(60)).contains("Trip 1 ")
}

const page_up = "\x1b[5~"
const page_down = "\x1b[6~"

// Returns the numbers of the first and the last trip in the list.
fn trips_shown(screen: Str) -> (Int?, Int?) {
  numbers = screen.lines().filter_map(line => {
    ["Trip", number, ..] = line.words().list() else return none
    number.to_int()
  })

  (numbers.first(), numbers.last())
}

test "Page Down and Page Up move through her trips a page at a time" {
  var learner = in_town(squareham())
  for _ in 0..40 { learner.press("\r" + escape) }
  expect trips_shown(learner.press("p")) == (40, 26)
  expect trips_shown(learner.press(page_down)) == (26, 12)
  expect trips_shown(learner.press(page_down.repeat(4))) == (15, 1)
  expect trips_shown(learner.press(page_up.repeat(5))) == (40, 26)
}

test "Esc goes back from her progress to the screen that she came from, as it was" {
  var learner = in_saltmarket()
  before = learner.press(each("ss+", "\r" + escape))
  expect learner.press("p").contains("Esc back")
  expect learner.press(escape) == before
}
