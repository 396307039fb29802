import extra/tui { Color, Frame }
import ./area { Cell }
import ./invent
import ./learners {
  Learner, down, escape, halves, in_saltmarket, in_town, left, plain_lines, right, setting_off,
  setting_off_in, shows_map, up,
}
import ./pictures { Picture }
import ./towns { fork_town, grid, loop_town, saltmarket, squareham }

test "the program opens on the map" {
  var learner = in_saltmarket()
  expect learner.press("").contains(each("Saltmarket", "Abbey Rd", "Hospital", "q quit"))
}

test "a letter steps on through its topic, and its capital steps back" {
  var learner = in_saltmarket()
  expect learner.press("sss").contains("3/8  High Street is two-way.")
  expect learner.press("S").contains("2/8  Fish Street is one-way")
  expect learner.press("b").contains("no left turn into Fish Street")
}

test "the learner can zoom in and move about" {
  var learner = in_saltmarket()
  expect not learner.press("++").contains("Hospital")
  expect learner.press(right.repeat(9) + up.repeat(9)).contains("Hospital")
  expect learner.press("--").contains("Station")
}

test "a call is read as it's typed, and driven at Enter" {
  var learner = setting_off()
  expect learner.press("e ab").contains("= east Abbey Road")
  screen = learner.press("\r")
  expect screen.contains("You reach the corner of Abbey Road and Mill Lane.")
  expect screen.contains("300 m so far") and learner.app.draft == ""
}

test "a slip of the finger stays to be corrected" {
  var learner = setting_off()
  expect learner.press("e abq\r").contains("The town has no such street.")
  expect learner.press("\x7f\r").contains("You reach")
}

test "an arrow types a compass point at first, and then a turn" {
  var learner = setting_off()
  expect learner.press(up + right + "ab").contains("= east Abbey Road")
  expect learner.press("\r" + right + "mil").contains("= right Mill Lane")
  expect learner.press(left + "x").contains("> right mixl")
}

fn draft_after(keys: Str) -> Text {
  var learner = setting_off()
  learner.press(keys)
  learner.app.draft
}

test "each arrow types its own direction" {
  arrows = [up, right, down, left]
  expect arrows.map(arrow => draft_after(arrow)).join("") == "north east south west "
  expect arrows.map(arrow => draft_after("e abbey\r{arrow}")).join("") == "ahead right back left "
}

test "until the review, she's told how far she has driven, and no other distance" {
  var learner = setting_off()
  for (keys, so_far) in [("e abbey\rr kiln\r", "1,080"), ("r rope\r", "1,429")] {
    screen = learner.press(keys)
    expect screen.words().filter(word => word[0].is_digit()).join(" ") == "1, {so_far}"
  }
}

test "? gives a hint, and keeps the draft" {
  var learner = setting_off()
  expect learner.press("e?").contains("Try “east Abbey Road”.") and learner.app.draft == "e"
}

type Typing = List<u8> where it.size <= 30

test "whatever is typed, the map is hidden until the trip ends" (choices: Typing) {
  var learner = setting_off()
  keys = [
    "e abbey\r",
    "r mill\r",
    "l high\r",
    "a\r",
    "b\r",
    "?",
    "m",
    "p",
    "s",
    "q",
    "+",
    "\t",
    "\r",
    up,
  ]
  for choice in choices {
    screen = learner.press(keys[Int(choice) % keys.size])
    if learner.app.screen is not :reciting(_) { break }
    expect not shows_map(screen) and not learner.session.has_quit()
  }
}

test "on arrival, stray keys do nothing until Enter shows both routes" {
  var learner = setting_off()
  expect learner.press("e abbey\rr kiln\rr rope\rleft quay").contains("You've arrived at Ferry.")
  screen = learner.press("\r")
  expect screen.lines()
    .any(line => line.contains("Your route: 1,429 m") and line.contains("Shortest: 960 m"))
  expect screen.contains("Route accepted. Extra distance: 469 m.")
  expect screen.contains("east Abbey Road, right Kiln Hill,") and screen.contains("Rope Walk")
  expect screen.contains("! Practise the corner of Abbey Road and Mill Lane.")
}

test "each half of the review draws and lists its own route" {
  var learner = setting_off()
  (hers, shortest) = halves(learner.press("e abbey\rr kiln\rr rope\r\r"))

  // A map abbreviates a street's name, and names only the streets on its route.
  for text in ["Your route", "Rope Walk", "right Kiln Hill"] {
    expect hers.contains(text) and not shortest.contains(text)
  }

  for text in ["Shortest", "Mill Ln", "right Mill Lane"] {
    expect shortest.contains(text) and not hers.contains(text)
  }
}

test "giving up shows the way, even before the car has moved" {
  var learner = setting_off()
  screen = learner.press(escape)
  expect shows_map(screen) and screen.contains("You gave up with 960 m to go.")
}

test "the review leads to the next trip, or back to the map" {
  var learner = setting_off()
  learner.press(escape)
  expect learner.press("\r").contains("Trip 2, 0 m so far")
  learner.press(escape)
  expect learner.press("m").contains("Study the map")
}

test "a van is met, driven round and drawn" {
  var learner = in_saltmarket()
  for _ in 0..20 {
    var screen = learner.press("\r")
    while not screen.contains("You've arrived") {
      hint = learner.press("?").split_text("Try “").last() else panic("no hint")
      screen = learner.press(hint.cut_text("”").0 + "\r")
    }

    review = learner.press("\r")
    if screen.contains("A badly parked van") {
      expect review.contains("■") and review.contains("Route accepted.")
      return
    }
  }

  panic("twenty trips had no van")
}

test "every screen can be drawn on a terminal of any size" (columns: u8, rows: u8) {
  var learner = in_saltmarket()
  learner.session.resize((Int(columns), Int(rows)))
  for keys in ["s+", "\r", "e abbey\r?", escape, "p", escape] { learner.press(keys) }
  expect learner.app.screen is :reviewing(_)
}

test "a slip is marked on the map, and the next trip goes through it" {
  var learner = setting_off()
  learner.press("e abbey\rr fish\rr mill\rl quay\r\r")
  screen = learner.press("mw")
  expect screen.contains("━!━") and screen.contains("q quit")
  expect screen.contains("1/1  You've slipped at the corner of Abbey Road and Fish Street.")

  learner.press("\r")
  :reciting(recital) = learner.app.screen else panic("no trip began")
  expect recital.trip.shortest_route().has(2)
}

test "a long review scrolls" {
  var learner = setting_off()
  learner.press("e abbey\r" + "b\r".repeat(40))
  expect not learner.press(escape).contains("! Practise")
  expect learner.press(down.repeat(20)).contains("! Practise")
}

test "the help for calls still fits when the conversation gets a scroll bar" {
  var learner = setting_off()
  screen = learner.press("?".repeat(11))
  expect screen.contains("┃") and screen.contains("So do right and ahead")
}

// She's at the review of her first trip, with b as her only weak junction.
fn after_a_slip_in_the_square() -> Learner {
  var learner = setting_off_in(squareham(d: "0 200"))
  learner.press("east High Street\rright Mill Lane\rleft Mill Lane\r\r")
  expect learner.app.coach.weakest_first() == [1]
  learner
}

// Drives the next trip by way of d, after these keys, and stops at its review.
fn Learner.go_round_the_block(edit self, first_keys: Str = "") {
  is_outward = @press("\r").contains("Station → Ferry")
  calls = if is_outward { "n kiln\rr park\r" } else { "w park\rl kiln\r" }
  review = @press("{first_keys}{calls}\r")
  expect review.contains("Route accepted. No extra distance.")
  expect halves(review).1.contains("Mill Lane")
}

test "two faultless trips mend a weak junction, though she takes an equally short route" {
  var learner = after_a_slip_in_the_square()
  learner.go_round_the_block()
  expect learner.app.coach.weakest_first() == [1]
  learner.go_round_the_block()
  expect learner.press("mw").contains("There are no weak junctions to show.")
}

test "a trip with a hint doesn't mend a junction that she went round" {
  var learner = after_a_slip_in_the_square()
  learner.go_round_the_block("?")
  learner.go_round_the_block()
  expect learner.app.coach.weakest_first().has(1)
}

fn review_by_way_of(d: Str) -> Text {
  var learner = setting_off_in(squareham(d))
  learner.press("north Kiln Hill\rright Park Road\r\r")
}

test "up to 20 m out of her way is reported, but isn't a slip" {
  (d, metres) = each(("0 202", 2), ("0 220", 20))
  review = review_by_way_of(d)
  expect review.contains("Route accepted. Extra distance: {metres} m.")
  expect not review.contains("Practise")
}

test "21 m out of her way is a slip" {
  review = review_by_way_of("1 221")
  expect review.contains("Route accepted. Extra distance: 21 m.")
  expect review.contains("! Practise the corner of High Street and Kiln Hill.")
}

test "a gentle fork to the left can be called left, and so can one that doubles back" {
  var learner = setting_off_in(fork_town(each("-70 400", "-70 0")))
  review = learner.press("north High Street\rleft Mill Lane\r\r")
  expect review.contains("Route accepted. No extra distance.") and not review.contains("Practise")
}

test "neither can be called right" {
  var learner = setting_off_in(fork_town(each("-70 400", "-70 0")))
  screen = learner.press("north High Street\rright Mill Lane\r")
  expect screen.contains("Mill Lane doesn't go right from there.")
  expect learner.recital().slips.keys() == [1]
}

test "a sign bans a gentle fork like any other turning" {
  var learner = setting_off_in(fork_town() + "no-turn: a b d")
  screen = learner.press("north High Street\rleft Mill Lane\r")
  expect screen.contains("A sign bans that turn into Mill Lane.")
  expect learner.recital().trip.route == [1]
}

test "a gentle fork is passed for a plain left turn into the same street" {
  var learner = setting_off_in(
    fork_town() + """
      junction e: 0 600
      junction f: -200 600
      street High Street: c e
      street Mill Lane: e f
      """
  )
  expect learner.press("north High Street\rleft Mill Lane\r").contains("800 m so far")
  expect learner.recital().trip.route == [1, 2, 4, 5]
}

fn squareham_with_ban() -> Text { squareham() + "no-turn: a b c" }

test "the map keeps the ban that caught her out, with the weak junction's mark beside it" {
  var learner = setting_off_in(squareham_with_ban())
  expect learner.press("east High Street\rleft Mill Lane\r").contains("A sign bans that turn")
  learner.press(escape)
  expect learner.press("m").contains("─⊘!")
}

// Returns each colour that any of these texts has on the screen, in the order of first use.
fn colors_of(frame: Frame, texts: [Str]) -> List<Color> {
  var colors = List<Color>()
  for row in frame.runs() {
    for run in row {
      if texts.any(text => run.text.contains(text)) { colors.push_unique(run.style.color) }
    }
  }

  colors
}

const heavy_marks: [Str; 3] = ["━", "┃", "●"]

test "a banned turn is drawn in red, and a landmark's ways out in green" {
  var learner = in_town(squareham_with_ban())
  ban = learner.frame_after("b")
  for mark in ["━", "━►", "┃", "▲", "High St━", "Mill Ln"] {
    expect colors_of(ban, [mark]) == [:red]
  }

  ways_out = learner.frame_after("l")
  expect ways_out.text().contains("Station is at")
  for mark in ["━", "━►", "┃", "▲", "High St━"] { expect colors_of(ways_out, [mark]) == [:green] }
}

test "every ban that she steps through is red, and every road that she may drive is green" {
  var learner = Learner { app: App(each(saltmarket(), invent.town_from(8)), 1) }
  learner.press("\r")
  learner.press(escape)
  learner.press("m")
  for key in "s s s l l l b b b w B L".words() {
    color: Color = if key is "b" | "B" { :red } else { :green }
    expect colors_of(learner.frame_after(key), heavy_marks) == [color]
  }
}

test "a mark on the map has the colour that the legend gives it, beside a ban too" {
  var learner = setting_off_in(squareham_with_ban())
  learner.press("east High Street\rleft Mill Lane\r")
  learner.press(escape)
  frame = learner.frame_after("m")
  expect colors_of(frame, ["⊘"]) == [:red] and colors_of(frame, ["!"]) == [:magenta]
  expect colors_of(frame, ["◆"]) == [:yellow]
}

test "the map and the review name every key, within 80 columns" {
  var learner = in_saltmarket()
  expect plain_lines(learner.press("")).last()
    == "Enter drive s street l landmark b ban w weak +-←→ view p progress q quit"
  expect plain_lines(learner.press("\r" + escape)).last()
    == "Enter next trip m map p progress ↑↓ scroll q quit"
}

test "Esc goes back from her progress to the screen that she came from, as it was" {
  var learner = in_saltmarket()
  before = learner.press(each("ss+", "\r" + escape))
  expect learner.press("p").contains("Esc back")
  expect learner.press(escape) == before
}

test "before any trip, her progress is noughts and dashes" {
  var learner = in_town(squareham(d: "0 200"))
  expect plain_lines(learner.press("p"))[2..6] == [
    "0 trips, 0 arrived, 0 faultless",
    "Knows 0 of 2 trips",
    "Extra distance, last ten arrivals: -",
    "Extra distance, the ten before: -",
  ]
}

test "her progress lists her trips, newest first" {
  var learner = setting_off_in(squareham())
  learner.press("n kiln\rr park\r\r\re high\rl mill\r\r\r" + escape)
  expect plain_lines(learner.press("p"))[2..10] == [
    "3 trips, 2 arrived, 1 faultless",
    "Knows 0 of 2 trips",
    "Extra distance, last ten arrivals: 7%",
    "Extra distance, the ten before: -",
    "",
    "Trip 3 Station → Ferry gave up 0 m extra 1 slip",
    "Trip 2 Station → Ferry arrived 0 m extra no slips",
    "Trip 1 Station → Ferry arrived 56 m extra 1 slip",
  ]
}

test "a long list of trips scrolls, and long names are shown whole" {
  name = "The Old Corn Exchange and Assembly Rooms"
  var learner = in_town(squareham(d: "0 200").replace("Station", name), seed: 4)

  for _ in 0..30 { learner.press("\r" + escape) }
  screen = learner.press("p")
  expect screen.contains("Trip 30 ") and not screen.contains("Trip 1 ")
  expect screen.contains("Rooms") and screen.contains("Ferry") and not screen.contains("…")
  expect learner.press(down.repeat(60)).contains("Trip 1 ")
}

test "x does nothing unless a weak junction is chosen on the map" {
  var learner = after_a_slip_in_the_square()
  before = learner.press(each("", "m", "ml", "mws", "mwp"))
  expect learner.press("x") == before and learner.app.coach.weakest_first() == [1]
}

test "x clears the chosen mark and no other, and changes no past trip" {
  var learner = setting_off_in(squareham(d: "0 200"))
  learner.press("?east High Street\rright Mill Lane\rleft Mill Lane\r\r")
  progress = learner.press("mp")
  learner.press(escape)
  expect learner.app.coach.weakest_first() == [0, 1]
  expect plain_lines(learner.press("ww")).last()
    == "Enter drive w next weak x clear its mark +-←→ view p progress q quit"

  screen = learner.press("xx")
  expect screen.contains("You've cleared the mark at the corner of High Street and Mill Lane.")
  expect learner.app.coach.weakest_first() == [0]
  expect learner.press("p") == progress
}

fn grid_town(columns: Size, rows: Size, station: Str, ferry: Str) -> Text {
  grid(columns, rows) + "landmark Station: {station}\nlandmark Ferry: {ferry}\n"
}

// Returns the cells of A and B on the review's left card, and then on its right.
fn trip_ends(review: Picture) -> List<(Cell, Cell)> {
  (starts, ends) =
    (review.cells_of('A', Style { bold: true }), review.cells_of('B', Style { bold: true }))
  List.filled_by(2, card => (starts[card], ends[card]))
}

fn cells_north_of(start: Cell, count: Size) -> List<Cell> {
  List.filled_by(count, i => Cell { ..start, row: start.row - 1 - i })
}

fn cells_between(west: Cell, east_column: Int) -> List<Cell> {
  List.filled_by(east_column - west.column, i => Cell { ..west, column: west.column + 1 + i })
}

fn review_of_narrow_grid(keys: Str) -> Picture {
  var learner = setting_off_in(grid_town(6, 11, "2,0", "2,10"))
  Picture(learner.frame_after(keys))
}

test "both cards show a route due north, where each row of the screen has a street" {
  review = review_of_narrow_grid("north Avenue 2\rstop\r\r")
  for card, (a, b) in trip_ends(review) {
    expect b == Cell { ..a, row: a.row - 10 }
    expect review.picked_out([Color.yellow, :green][card]) == Set.of(cells_north_of(a, 9))
  }
}

test "her card shows a way round by the next avenue, joined to both ends" {
  review = review_of_narrow_grid("east Street 0\rleft Avenue 3\rleft Street 10\r\r")
  [(a, b), (shortest_a, _)] = trip_ends(review) else panic("there are two cards")
  corner = Cell { ..a, column: a.column + 3 }
  expect review.picked_out(:yellow) == Set.of(
    cells_between(a, corner.column) + cells_north_of(corner, 9) + cells_between(b, corner.column)
  )
  expect review.picked_out(:green) == Set.of(cells_north_of(shortest_a, 9))
}

test "her card shows a route that she gave up as far as she got, and no further" {
  review = review_of_narrow_grid("north Avenue 2\rahead\rahead\r" + escape)
  driven = cells_north_of(trip_ends(review)[0].0, 3)
  expect review.picked_out(:yellow) == Set.of(driven[..2]) and review.char_at(driven[2]) == '!'
}

// Returns whether a line leads from one cell to the other, by steps to the north and east.
fn is_joined(picture: Picture, from: Cell, to: Cell, color: Color) -> Bool {
  var reached = Set.of([from])
  for row in reverse to.row..=from.row {
    for column in from.column..=to.column {
      is_next =
        reached.has(Cell { column: column - 1, row }) or reached.has(Cell { column, row: row + 1 })
      if is_next and picture.has_line_at(Cell { column, row }, color) {
        reached.add(Cell { column, row })
      }
    }
  }

  reached.has(to)
}

test "each card has an unbroken route across a grid of 27 by 27" {
  var learner = setting_off_in(grid_town(27, 27, "0,0", "26,26"))
  learner.session.resize(each((120, 40), (80, 24)))
  review = Picture(learner.frame_after("east Street 0\rleft Avenue 26\rstop\r\r"))
  for card, (a, b) in trip_ends(review) {
    expect is_joined(review, a, b, [Color.yellow, :green][card])
  }

  // Several junctions share a row, and a road between them mustn't break the line with a crossbar.
  (a, b) = trip_ends(review)[0]
  northward = cells_north_of(Cell { ..a, column: b.column }, a.row - b.row - 1)
  expect northward.all(cell => review.has_line_at(cell, :yellow) and review.char_at(cell) != '━')
}

test "a chosen street is picked out in every row of a crowded grid" {
  var learner = in_town(grid_town(6, 17, "0,0", "5,16"))
  frame = learner.frame_after("ss")
  expect frame.text().contains("Avenue 1 is two-way.")
  picture = Picture(frame)
  top = picture.picked_out(:green).keys().first() else panic("none of the street is picked out")
  expect picture.picked_out(:green).all(cell => cell.column == top.column)
  expect cells_north_of(Cell { ..top, row: 19 }, 17).all(cell => picture.has_line_at(cell, :green))
}

test "a gentle fork is taken when a sign forbids the plain left turn further on" {
  mill_lane = each("one-way Mill Lane: b d c", "street Mill Lane: b d c\nno-turn: b c d")
  var learner = setting_off_in(loop_town(mill_lane))
  expect learner.press("east High Street\rleft Mill Lane\r").contains("You've arrived")
  review = learner.press("\r")
  expect review.contains("Your route: 627 m") and review.contains("No extra distance.")
  expect not review.contains("Practise")
  expect halves(review).1.contains("east High Street, ahead Mill Lane")
}

test "with no legal turning on that side, the sign at the plain one refuses her" {
  (ban, keys, at) = each(("", "ahead\r", 2), ("\nno-turn: a b d", "", 1))
  var learner = setting_off_in(loop_town("one-way Mill Lane: b d c{ban}"))
  screen = learner.press("east High Street\r{keys}left Mill Lane\r")
  expect screen.contains("No entry: Mill Lane is one-way against you.")
  expect learner.recital().trip.position.at == at and learner.recital().slips.has(2)
}

test "a plain left turn that's legal still comes before the gentle fork" {
  var learner = setting_off_in(loop_town("street Mill Lane: b d c"))
  learner.press("east High Street\rleft Mill Lane\r")
  expect learner.recital().trip.route == [1, 2, 3]
  expect learner.press("\r").contains("Extra distance: 123 m.")
}

test "a two-way street has no arrows where there's room for only one, and a one-way street has its own" {
  file = grid_town(6, 9, "0,0", "5,8").replace("street Avenue 2", "one-way Avenue 2")
  var learner = in_town(file)
  two_way = learner.frame_after("ss")
  picture = Picture(two_way)
  expect two_way.text().contains("Avenue 1 is two-way.") and picture.arrows(:green) == ""
  top = picture.picked_out(:green).keys()[0]
  expect cells_north_of(Cell { ..top, row: 19 }, 17).all(cell => picture.has_line_at(cell, :green))

  one_way = learner.frame_after("s")
  expect one_way.text().contains("Avenue 2 is one-way, heading north.")
  expect Picture(one_way).arrows(:green) == "▲"
}

// The turn into Mill Lane is banned from the west, so the best way turns round at c.
const u_turn_town = """
  junction a: 0 0
  junction p: 100 0
  junction b: 200 0
  junction c: 400 0
  junction d: 200 200
  street High Street: a p b c
  street Mill Lane: b d
  no-turn: p b d
  landmark Station: a
  landmark Ferry: d
  """

test "when the next turn is a U-turn further on, the slip is where the best way turns round" {
  (keys, reply) = each(
    ("", "You reach a point on High Street."),
    ("ahead\r", "You reach the corner of High Street and Mill Lane."),
    ("stop\r", "Ferry isn't ahead of you on High Street."),
    ("?", "Try “ahead”."),
  )

  var learner = setting_off_in(u_turn_town)
  expect learner.press("east High Street\r{keys}").contains(reply)
  expect learner.press(escape).contains("! Practise the end of High Street.")
  expect learner.app.coach.weakest_first() == [3]
}
