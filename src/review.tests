import random
import ./drivers { Moves, type_calls }
import ./invent
import ./models
import ./town { Town }
import ./towns { letters, saltmarket }

fn from_station_to_ferry(typed: Str) -> Review {
  town = Frozen.of(saltmarket())
  var recital = Recital(town, town.landmarks[0], town.landmarks[3])
  type_calls(edit recital, typed)
  if not recital.is_over() { recital.give_up() }
  Review(recital)
}

test "after an arrival, one card has her route and the other has the shortest" {
  review = from_station_to_ferry("east abbey, right kiln, right rope")
  expect review.hers.title == "Your route: 1,429 m" and review.shortest.title == "Shortest: 960 m"
  expect letters(review.hers.overlay.legs.map(leg => leg.to)) == "bcdhk"
  expect letters(review.shortest.overlay.legs.map(leg => leg.to)) == "bfjk"
  expect review.hers.directions == "east Abbey Road, right Kiln Hill, right Rope Walk"
  expect review.shortest.directions == "east Abbey Road, right Mill Lane, left The Quay"
}

fn pins_on(card: RouteCard) -> Text {
  card.overlay.pins.map(pin => "{letters([pin.at])}:{pin.mark.symbol}{pin.label}").join(" ")
}

test "both cards mark the ends of the trip, and hers marks her slips" {
  review = from_station_to_ferry("east abbey, right kiln, right rope")
  expect pins_on(review.hers) == "b:! a:AStation k:BFerry"
  expect pins_on(review.shortest) == "a:AStation k:BFerry"
}

test "giving up says how far was left, and what she had wasted by then" {
  expect from_station_to_ferry("east abbey, right kiln").verdict
    == "You gave up with 349 m to go. Extra distance: 469 m."
}

// Returns the junctions on a card's line, which has to be unbroken.
fn line_on(card: RouteCard, start: JunctionId) -> List<JunctionId> {
  var line: List<JunctionId> = [start]
  for leg in card.overlay.legs {
    expect line.last() == leg.from
    line.push(leg.to)
  }

  line
}

fn best_finish(recital: Recital, vans: [(JunctionId, JunctionId)]) -> Int {
  models.shortest_finish(recital.town(), drivers.route_of(recital), recital.to.at, vans)
    else panic("she's cut off")
}

fn check_review(town: Frozen<Town>, seed: u32, moves: Moves, arrives: Bool) {
  fresh = Recital(town, town.landmarks[0], town.landmarks[1])
  var recital = copy fresh, rng = random.new(seed), van_share = 0
  for _ in 0..4 { recital.plan_vans(edit rng) }
  var turn = 0
  while not recital.is_over() and (arrives or turn < moves.size) {
    vans_before = drivers.vans_of(recital)
    recital.call(drivers.call_for(recital, moves.get(turn) else :best))
    turn += 1

    // A new van stops the car, so she's still where she met it.
    van_share += best_finish(recital, drivers.vans_of(recital)) - best_finish(recital, vans_before)
  }

  if not recital.is_over() { recital.give_up() }
  review = Review(recital)
  (start, route, vans) = (recital.from.at, drivers.route_of(recital), drivers.vans_of(recital))
  driven = models.legal_length(town, route) else panic("her route is illegal")
  (shortest, left) = (best_finish(fresh, []), best_finish(recital, vans))

  shortest_line = line_on(review.shortest, start)
  expect shortest_line.last() == recital.to.at
  expect models.legal_length(town, shortest_line) == shortest
  expect review.shortest.title == "Shortest: {shortest.with_commas()} m"
  expect line_on(review.hers, start) == route
  expect review.hers.title == "Your route: {driven.with_commas()} m"
  expect review.hers.overlay.vans.map(leg => (leg.from, leg.to)) == vans

  outcome = if left == 0 {
    "Route accepted."
  } else {
    "You gave up with {left.with_commas()} m to go."
  }

  own_share = driven + left - shortest - van_share
  expect review.verdict == "{outcome} {extra_distance(own_share, van_share)}"

  for card in [review.hers, review.shortest] {
    var replay = copy fresh
    type_calls(edit replay, card.directions)
    expect drivers.route_of(replay) == line_on(card, start)
  }

  for at in route + shortest_line + vans.map(van => van.1) {
    point = town.junctions[at].point
    expect (F64(point.east) - review.area.east).abs() <= review.area.width / 2.0
    expect (F64(point.north) - review.area.north).abs() <= review.area.height / 2.0
  }
}

test "a review of any drive in a tangle agrees with a slow search" (
  seed: u32,
  moves: Moves,
  arrives: Bool,
) {
  check_review(Frozen.of(models.drivable_tangle(seed)), seed, moves, arrives)
}

test "a review of any drive in an invented town agrees with a slow search" (
  seed: u32,
  moves: Moves,
  arrives: Bool,
) {
  check_review(Frozen.of(invent.town_from(seed)), seed, moves, arrives)
}
