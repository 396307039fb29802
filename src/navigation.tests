import ./calls { StreetIndex }
import ./invent
import ./models
import ./street_file
import ./town { Point }
import ./towns { id, letters, saltmarket, saltmarket_file }

// The Crescent leaves Main Road at b, and joins it again at c. Slip Road leaves at 45 degrees.
const crescent = """
  junction a: 0 0
  junction b: 100 0
  junction c: 200 0
  junction d: 300 0
  junction e: 100 100
  junction f: 200 100
  junction g: 400 -100
  street Main Road: a b c d
  street Crescent: b e f c
  street Slip Road: d g
  landmark Inn: a
  landmark Pier: d
  """

// Returns the junctions that a call drives to. The destination is d, and `car` is the junction
// where the car is, after the one that it came from.
fn roads(file: Str, car: Str, typed: Str) -> Text {
  town = street_file.parse(file).town
  position = Position {
    at: id(car[car.size - 1..]),
    came_from: if car.size > 1 { id(car[..1]) } else { none },
  }

  way = way_for(town, position, id("d"), calls.parse(typed, StreetIndex(town)))
  letters(way)
}

test roads {
  saltmarket_file, "a", "east abbey"   => "b"
  saltmarket_file, "ab", "right mill"  => "f"
  saltmarket_file, "ab", "right kiln"  => "cdh"
  saltmarket_file, "ab", "south kiln"  => "cdh"
  saltmarket_file, "ab", "ahead"       => "c"
  saltmarket_file, "ab", "ahead abbey" => "c"
  saltmarket_file, "ab", "back"        => "a"
  saltmarket_file, "ab", "stop"        => "cd"
  saltmarket_file, "hg", "right fish"  => "c"
  crescent, "ab", "left crescent"      => "e"
  crescent, "ab", "2nd left crescent"  => "cf"
  crescent, "be", "ahead"              => "f"
  crescent, "be", "left main"          => "fcd"
  crescent, "ab", "right slip"         => "cdg"
  crescent, "ab", "ahead slip"         => "cdg"
}

test "a turning that's forbidden isn't counted" {
  expect roads(crescent + "\nno-turn: a b e", "ab", "left crescent") == "cf"
}

// Main Road forks at b, where it bends to c and more sharply to d. Side Road leaves twice at c.
const fork = """
  junction a: 0 0
  junction b: 100 0
  junction c: 200 20
  junction d: 200 -70
  junction e: 280 120
  junction f: 190 120
  street Main Road: a b d
  street Main Road: b c
  street Side Road: e c f
  landmark Inn: a
  landmark Pier: d
  """

test "a street that forks goes on along its straightest legal branch" {
  expect roads(fork, "ab", "ahead") == "c"
  expect roads(fork + "\nno-turn: a b c", "ab", "ahead") == "d"
}

test "of two turnings at one junction, the first is the one that fits better" {
  expect roads(fork, "bc", "north side") == "f" and roads(fork, "bc", "2nd north side") == "e"
}

fn point_towards(degrees: F64) -> Point {
  (east, north) = (degrees.to_radians().sin(), degrees.to_radians().cos())
  Point {
    east: (east * 10_000.0).to_int_clamped(-10_000, 10_000),
    north: (north * 10_000.0).to_int_clamped(-10_000, 10_000),
  }
}

// Where each word points, clockwise from north, for a car that has this heading.
fn bearing_of(direction: Direction, heading: Int) -> Int {
  match direction {
    :ahead => heading
    :right => heading + 90
    :back => heading + 180
    :left => heading - 90
    :north => 0
    :east => 90
    :south => 180
    :west => 270
  }
}

test "a direction fits a lone road within 60 degrees, and left and right anywhere on their side" {
  (heading, direction) = (each(0, 37, 135, 180, 250, 359), each(Direction.all))
  for degrees in -180..180 {
    // The half keeps the road clear of the limit itself.
    off_by = F64(degrees) + 0.5
    var town = Town { name: "Corner" }
    from = town.add_junction(point_towards(F64(heading + 180)))
    at = town.add_junction(Point { east: 0, north: 0 })
    to = town.add_junction(point_towards(F64(bearing_of(direction, heading)) + off_by))
    town.add_road("Main Road", from, at, is_one_way: false)
    town.add_road("Side Road", at, to, is_one_way: false)

    position = Position { at, came_from: from }
    call = Call.turn(Turning { direction, street: "Side Road" })
    if off_by.abs() < if direction is :left | :right { 90.0 } else { 60.0 } {
      expect way_for(town, position, to, call) == [to]
    } else {
      expect way_for(town, position, to, call) fails Mistake { problem: :other_direction(_), .. }
    }

    if direction.is_relative {
      expect (direction_of(town, position, to) == direction) == (off_by.abs() < 45.0)
    }

    // Beside a road that goes exactly that way, it counts only if it's within 60 degrees.
    plain = town.add_junction(point_towards(F64(bearing_of(direction, heading))))
    town.add_road("Side Road", at, plain, is_one_way: false)
    second = Call.turn(Turning { direction, street: "Side Road", nth: 2 })
    if off_by.abs() < 60.0 {
      expect way_for(town, position, to, second) == [to]
    } else {
      expect way_for(town, position, to, second) fails Mistake { problem: :too_few(_), .. }
    }
  }
}

// The car has driven from a to b, along a street that's as long and awkward as a file allows.
fn long_fork(c: Str) -> Text {
  """
    junction a: 0 0
    junction b: 4999999 5000000
    junction c: {c}
    street Main Road: a b
    street Side Road: b c
    landmark Inn: a
    landmark Pier: c
    """
}

test "dead ahead and dead back are on neither side, and any other road is on one" {
  (c, side) = each(
    ("9999998 10000000", ""),
    ("9999997 9999999", "left"),
    ("9999999 10000000", "right"),
    ("-4999999 -5000000", ""),
    ("-1 -1", "left"),
    ("1 1", "right"),
  )

  word = each("left", "right")
  if word == side {
    expect roads(long_fork(c), "ab", "{word} side") == "c"
  } else {
    expect roads(long_fork(c), "ab", "{word} side") fails Mistake {
      problem: :other_direction(_),
      ..,
    }
  }
}

test "a short cut in an invented town can be called as a left turn" {
  // She's heading east on Pound Way, and Forge Street goes off to the north-west.
  call = Call.turn(Turning { direction: :left, street: "Forge Street" })
  expect way_for(invent.town_from(8), Position { at: 20, came_from: 19 }, 0, call) == [25]
}

// Returns every word that's at all true of the last road of a route, which has one road or two.
fn true_directions(town: Town, route: [JunctionId]) -> List<Direction> {
  points = route.map(at => town.junctions[at].point)
  [.., at, to] = points else panic("a route has a road")
  (east, north) = (to.east - at.east, to.north - at.north)
  (facing_east, facing_north) = (at.east - points[0].east, at.north - points[0].north)
  forward = east * facing_east + north * facing_north
  rightward = east * facing_north - north * facing_east
  Direction.all.filter(direction => match direction {
    :ahead => forward > 0
    :right => rightward > 0
    :back => forward < 0
    :left => rightward < 0
    :north => north > 0
    :east => east > 0
    :south => north < 0
    :west => east < 0
  })
}

test "in an invented town, any direction that's true of a turning takes it" (seed: Int) {
  town = invent.town_from(seed)
  for route in models.beginnings(town) {
    position = Position { at: route[route.size - 1], came_from: route.get(route.size - 2) }
    for to in models.ways_on(town, route) {
      street = town.junctions[position.at].roads[to].street
      for direction in true_directions(town, route + [to]) {
        expect way_for(town, position, 0, :turn(Turning { direction, street })) == [to]
      }
    }
  }
}

// Returns whether the last turn of a route is within 60 degrees of a right angle.
fn ends_in_plain_turn(town: Town, route: [JunctionId]) -> Bool {
  [.., from, at, to] =
    route.map(junction => town.junctions[junction].point) else panic("there's no turn")
  (east, north) = (to.east - at.east, to.north - at.north)
  (facing_east, facing_north) = (at.east - from.east, at.north - from.north)
  forward = east * facing_east + north * facing_north
  sideways = east * facing_north - north * facing_east
  3 * sideways * sideways >= forward * forward
}

// Returns each way along her street and into another that's on one side, legal or not.
fn ways_on_side(
  town: Town,
  route: [JunctionId],
  side: Direction,
  street: Str,
) -> List<List<JunctionId>> {
  ahead = Stretch(town, Position { at: route[1], came_from: route[0] }).positions
  var ways = List<List<JunctionId>>()
  for i, position in ahead {
    for to, road in town.junctions[position.at].roads {
      way = ahead[1..i + 1].map(later => later.at) + [to]
      if road.street == street and true_directions(town, (route + way).last_items(3)).has(side) {
        ways.push(way)
      }
    }
  }

  ways
}

test "left and right take the legal plain turnings on their side, or else any that's legal" (
  seed: Int,
) {
  (town, direction) = (models.tangle(seed), each(Direction.left, Direction.right))
  for route in models.beginnings(town).filter(route => route.size == 2) {
    position = Position { at: route[1], came_from: route[0] }
    for street in town.street_names() {
      on_side = ways_on_side(town, route, direction, street)
      plain = on_side.filter(way => ends_in_plain_turn(town, route + way))
      allowed = on_side.filter(way => models.legal_length(town, route + way) is not none)
      legal = if plain.any(way => allowed.has(way)) {
        plain.filter(way => allowed.has(way))
      } else {
        allowed
      }

      taken = List.filled_by(legal.size, i => {
        way_for(town, position, 1, :turn(Turning { direction, street, nth: i + 1 }))
      })

      expect taken.sorted() == legal.sorted()

      // A refusal is about the plain turnings, if there are any.
      meant = if plain.is_empty() { on_side } else { plain }
      one_too_many = Call.turn(Turning { direction, street, nth: legal.size + 1 })
      _ = way_for(town, position, 1, one_too_many) catch mistake {
        expect (mistake.problem is :sign(_, _)) == meant.any(way => not allowed.has(way))
        expect (mistake.problem is :other_direction(_) | :street_not_met(_)) == meant.is_empty()
        continue
      }

      panic("a turning was taken that the call can't mean")
    }
  }
}

test "a mistake says what's wrong, and where" {
  expect roads(saltmarket_file, "a", each("left abbey", "ahead", "back", "stop")) fails Mistake {
    problem: :needs_compass,
    ..,
  }

  expect roads(saltmarket_file, "ab", "left quay") fails Mistake {
    problem: :street_not_met("The Quay"),
    at: none,
  }

  expect roads(saltmarket_file, "ab", "left kiln") fails Mistake {
    problem: :other_direction(_),
    at: some(3),
  }

  expect roads(saltmarket_file, "ab", "2nd right kiln") fails Mistake { problem: :too_few(_), .. }
  expect roads(saltmarket_file, "ab", "right fish") fails Mistake {
    problem: :sign(:no_entry, "Fish Street"),
    at: some(2),
  }

  expect roads(saltmarket_file, "ef", "left fish") fails Mistake {
    problem: :sign(:banned_turn, "Fish Street"),
    at: some(6),
  }

  expect roads(saltmarket_file, "bf", "back") fails Mistake { problem: :sign(:no_entry, _), .. }
  expect roads(saltmarket_file, "ba", "ahead") fails Mistake { problem: :street_ends, at: some(0) }
  expect roads(saltmarket_file, "ef", "stop") fails Mistake { problem: :destination_not_ahead, .. }
}

test "a sign on the way to a turning stops the call there" {
  expect roads(crescent + "\nno-turn: b c d", "ab", each("right slip", "stop")) fails Mistake {
    problem: :sign(:banned_turn, "Main Road"),
    at: some(2),
  }
}

test "directions name only the turns" {
  town = saltmarket()
  way = "f g h g c d".words().map(letter => id(letter))
  expect directions(town, Position { at: id("e") }, id("d"), way)
      .map(call => call.text())
      .join(", ")
    == "east High Street, ahead, ahead, back, right Fish Street, right Abbey Road"
}

type Choices = List<u8> where it.size <= 25

test "every legal route can be typed" (seed: Int, choices: Choices) {
  town = models.tangle(seed)
  var route: List<JunctionId> = [0]
  for choice in choices {
    options = List
      .filled_by(town.junctions.size, to => to)
      .filter(to => models.legal_length(town, route + [to]) is not none)
    if not options.is_empty() { route.push(options[Int(choice) % options.size]) }
  }

  var driven: List<JunctionId> = [0], position = Position { at: 0 }
  for call in directions(town, position, 1, route[1..]) {
    for to in way_for(town, position, 1, calls.parse(call.text(), StreetIndex(town))) {
      driven.push(to)
      position = position.moved_to(to)
    }
  }

  expect driven == route
}

test "no call leads to an illegal move" (seed: Int, direction: Direction, is_second: Bool) {
  town = models.tangle(seed)
  nth = if is_second { 2 } else { 1 }
  turns = town.street_names().map(street => Call.turn(Turning { direction, street, nth }))
  for route in models.beginnings(town) {
    position = Position { at: route[route.size - 1], came_from: route.get(route.size - 2) }
    for call in turns + [:carry_on, :turn_round, :stop] {
      way = way_for(town, position, 1, call) catch _ { continue }
      expect models.legal_length(town, route + way) is not none
    }
  }
}

test "turnings are counted in order, with no gap for one that's forbidden" (seed: Int) {
  town = models.tangle(seed)
  for route in models.beginnings(town) {
    position = Position { at: route[route.size - 1], came_from: route.get(route.size - 2) }
    for street in town.street_names() {
      for direction in Direction.all {
        var ways = List<List<JunctionId>>()
        for nth in 1..=4 {
          call = Call.turn(Turning { direction, street, nth })
          way = way_for(town, position, 1, call) catch _ { continue }
          expect ways.size == nth - 1 and not ways.has(way)
          expect ways.all(earlier => earlier.size <= way.size)
          ways.push(way)
        }
      }
    }
  }
}
