import ./calls { StreetIndex }
import ./models
import ./street_file

const saltmarket: Str = embed "../towns/saltmarket.streets"

// The Crescent leaves Main Road at b, and joins it again at c. Slip Road leaves at 45 degrees.
const crescent = """
  junction a: 0 0
  junction b: 100 0
  junction c: 200 0
  junction d: 300 0
  junction e: 100 100
  junction f: 200 100
  junction g: 400 -100
  street Main Road: a b c d
  street Crescent: b e f c
  street Slip Road: d g
  landmark Inn: a
  landmark Pier: d
  """

const letters = "abcdefghijk"

fn id(letter: Str) -> JunctionId { letters.find_bytes(letter) else panic("no such junction") }

// Returns the junctions that a call drives to. The destination is d, and `car` is the junction
// where the car is, after the one that it came from.
fn roads(file: Str, car: Str, typed: Str) -> Text {
  town = street_file.parse(file)
  position = Position {
    at: id(car[car.size - 1..]),
    came_from: if car.size > 1 { id(car[..1]) } else { none },
  }

  way = way_for(town, position, id("d"), calls.parse(typed, StreetIndex(town)))
  way.map(to => letters[to..to + 1]).join("")
}

test roads {
  saltmarket, "a", "east abbey"       => "b"
  saltmarket, "ab", "right mill"      => "f"
  saltmarket, "ab", "right kiln"      => "cdh"
  saltmarket, "ab", "south kiln"      => "cdh"
  saltmarket, "ab", "ahead"           => "c"
  saltmarket, "ab", "ahead abbey"     => "c"
  saltmarket, "ab", "back"            => "a"
  saltmarket, "ab", "stop"            => "cd"
  saltmarket, "hg", "right fish"      => "c"
  crescent, "ab", "left crescent"     => "e"
  crescent, "ab", "2nd left crescent" => "cf"
  crescent, "be", "ahead"             => "f"
  crescent, "be", "left main"         => "fcd"
  crescent, "ab", "right slip"        => "cdg"
  crescent, "ab", "ahead slip"        => "cdg"
}

test "a turning that's forbidden isn't counted" {
  expect roads(crescent + "\nno-turn: a b e", "ab", "left crescent") == "cf"
}

test "a mistake says what's wrong, and where" {
  expect roads(saltmarket, "a", each("left abbey", "ahead", "back", "stop")) fails Mistake {
    problem: :needs_compass,
    ..,
  }

  expect roads(saltmarket, "ab", "left quay") fails Mistake {
    problem: :street_not_met("The Quay"),
    at: none,
  }

  expect roads(saltmarket, "ab", "left kiln") fails Mistake {
    problem: :other_direction(_),
    at: some(3),
  }

  expect roads(saltmarket, "ab", "2nd right kiln") fails Mistake { problem: :too_few(_), .. }
  expect roads(saltmarket, "ab", "right fish") fails Mistake {
    problem: :sign(:no_entry, "Fish Street"),
    at: some(2),
  }

  expect roads(saltmarket, "ef", "left fish") fails Mistake {
    problem: :sign(:banned_turn, "Fish Street"),
    at: some(6),
  }

  expect roads(saltmarket, "bf", "back") fails Mistake { problem: :sign(:no_entry, _), .. }
  expect roads(saltmarket, "ba", "ahead") fails Mistake { problem: :street_ends, at: some(0) }
  expect roads(saltmarket, "ef", "stop") fails Mistake { problem: :destination_not_ahead, .. }
}

test "a sign on the way to a turning stops the call there" {
  expect roads(crescent + "\nno-turn: b c d", "ab", each("right slip", "stop")) fails Mistake {
    problem: :sign(:banned_turn, "Main Road"),
    at: some(2),
  }
}

test "directions name only the turns" {
  town = street_file.parse(saltmarket)
  way = "f g h g c d".words().map(letter => id(letter))
  expect directions(town, Position { at: id("e") }, id("d"), way)
      .map(call => call.text())
      .join(", ")
    == "east High Street, ahead, ahead, back, right Fish Street, right Abbey Road"
}

type Choices = List<u8> where it.size <= 25

test "every legal route can be typed" (seed: Int, choices: Choices) {
  town = models.tangle(seed)
  var route: List<JunctionId> = [0]
  for choice in choices {
    options = List
      .filled_by(town.junctions.size, to => to)
      .filter(to => models.legal_length(town, route + [to]) is not none)
    if not options.is_empty() { route.push(options[Int(choice) % options.size]) }
  }

  var driven: List<JunctionId> = [0], position = Position { at: 0 }
  for call in directions(town, position, 1, route[1..]) {
    for to in way_for(town, position, 1, calls.parse(call.text(), StreetIndex(town))) {
      driven.push(to)
      position = position.moved_to(to)
    }
  }

  expect driven == route
}

test "no call leads to an illegal move" (seed: Int, direction: Direction, is_second: Bool) {
  town = models.tangle(seed)
  nth = if is_second { 2 } else { 1 }
  turns = town.street_names().map(street => Call.turn(Turning { direction, street, nth }))
  for route in models.beginnings(town) {
    position = Position { at: route[route.size - 1], came_from: route.get(route.size - 2) }
    for call in turns + [:carry_on, :turn_round, :stop] {
      way = way_for(town, position, 1, call) catch _ { continue }
      expect models.legal_length(town, route + way) is not none
    }
  }
}
