import ./drivers { Moves, type_calls }
import ./invent
import ./models
import ./street_file
import ./towns { fork_town, letters, loop_town, saltmarket }

// Begins the trip from a town's first landmark to its second.
fn first_trip(town: Frozen<Town>, take vans_due: List<RoadCount> = []) -> Recital {
  Recital { ..Recital(town, town.landmarks[0], town.landmarks[1]), vans_due }
}

// Recites a trip across Saltmarket, from the Station, at a, to another landmark.
fn recite(destination: Str, typed: Str, vans_due: List<RoadCount> = []) -> Recital {
  town = Frozen.of(saltmarket())
  to = town.landmarks.first_where(landmark => landmark.name == destination)
    else panic("no such landmark")
  var recital = Recital { ..Recital(town, town.landmarks[0], to), vans_due }
  type_calls(edit recital, typed)
  recital
}

fn last_reply(typed: Str) -> Text { recite("Ferry", typed).exchanges.last()?.reply else "" }

test "a perfect recital has no slips" {
  recital = recite("Ferry", "east abbey,right mill,left quay")
  expect recital.is_over() and letters(recital.trip.route) == "bfjk" and recital.slips.is_empty()
}

test "the trip ends at the destination, even on the way to a turning" {
  recital = recite("Ferry", "east abbey,right kiln,right rope")
  expect recital.is_over() and letters(recital.trip.route) == "bcdhk"
  passing = recite("Market", "east abbey,right kiln,right high,right west")
  expect passing.is_over() and letters(passing.trip.route) == "bcdhgf"
}

test last_reply {
  "east abbey"                     => "You reach the corner of Abbey Road and Mill Lane."
  "east abbey,right kiln"          => "You reach the corner of High Street, Kiln Hill and Rope Walk."
  "left abbey"                     => "Set off with north, east, south or west, and a street."
  "south mill"                     => "Mill Lane isn't at Station."
  "east abbey,left quay"           => "The Quay isn't ahead of you on Abbey Road."
  "east abbey,left mill"           => "Mill Lane doesn't go left from there."
  "east abbey,2nd right mill"      => "There aren't that many turnings into Mill Lane."
  "east abbey,right fish"          => "No entry: Fish Street is one-way against you."
  "south west,left high,left fish" => "A sign bans that turn into Fish Street."
  "east abbey,back,ahead"          => "This street ends here. Name the next one."
  "east abbey,stop"                => "Ferry isn't ahead of you on Abbey Road."
  "east abbey,?"                   => "Try “right Mill Lane”."
}

fn slips(typed: Str) -> Text { letters(recite("Ferry", typed).slips.keys()) }

test slips {
  "left abbey"            => ""
  "east abbey,right fish" => "c"
  "east abbey,left quay"  => "b"
  "east abbey,?"          => "b"
  "east abbey,right kiln" => "b"
}

test "a hint or a vague mistake counts against the next turn, which may be further on" {
  typed = "east abbey,right mill,{each("?", "left kiln", "stop")}"
  expect slips(typed) == "j"
}

test "only the junctions that she drove on from are passed" {
  expect letters(recite("Ferry", "east abbey,right mill,left quay").junctions_passed().keys())
    == "abfj"
  expect recite("Ferry", "?").junctions_passed().is_empty()
}

// Returns a call for one road, or for a legal way of several.
fn call_for_roads(recital: Recital, move: drivers.Move, further: [u8]) -> Call {
  route = drivers.route_of(recital)
  var way: List<JunctionId> = [drivers.next_junction(recital, move)]
  for choice in further {
    options = models.ways_on(recital.town(), route + way)
    way.push(options[Int(choice) % options.size])
  }

  drivers.call_along(recital, way)
}

type Further = List<u8> where it.size <= 3
type LongMoves = List<(drivers.Move, Further)> where it.size <= 20

test "a call is a slip exactly where it has first made her trip over 20 m longer" (
  seed: u32,
  moves: LongMoves,
) {
  // Among the smaller blocks, it can take several roads to lose 20 m.
  town = Frozen.of(models.drivable_tangle(seed, width: each(4, 10, 100)))
  var recital = first_trip(town, vans_due: [1, 2])
  var expected = Set<JunctionId>()
  for (move, further) in moves {
    if recital.is_over() { break }

    // A new van stops the car, so only these ones matter to the roads that the call drives.
    (before, vans) = (drivers.route_of(recital), drivers.vans_of(recital))
    recital.call(call_for_roads(recital, move, further))
    route = drivers.route_of(recital)
    for i in before.size..route.size {
      if best_total(town, route[..i + 1], vans) - best_total(town, before, vans) > 20 {
        expected.add(route[i - 1])
        break
      }
    }

    expect recital.slips == expected
  }
}

// The Lane leaves the Bypass and joins it again four times, and is 10 m longer each time.
fn beside_a_bypass(typed: Str) -> Recital {
  var text = "junction s: -100 0\njunction j0: 0 0\nstreet Lane: s j0\n"
  for i in 1..=4 {
    text.add("junction bend{i}: {i * 240 - 120} 35\njunction j{i}: {i * 240} 0\n")
    text.add("street Lane: j{i - 1} bend{i} j{i}\nstreet Bypass: j{i - 1} j{i}\n")
  }

  town = Frozen.of(street_file.parse(text + "landmark Inn: s\nlandmark Pier: j4").town)
  var recital = first_trip(town)
  type_calls(edit recital, typed)
  recital
}

test "small detours add up within a call, but not from one call to the next" {
  in_one_call = beside_a_bypass("east lane,stop")
  third_fork = in_one_call.trip.route[4]
  expect in_one_call.trip.own_extra_metres == 40 and in_one_call.slips.keys() == [third_fork]

  in_several = beside_a_bypass("east lane,ahead,ahead,ahead,ahead,stop")
  expect in_several.trip.own_extra_metres == 40 and in_several.slips.is_empty()
}

// Returns the length of a tangle's trip, if it begins with this route and goes on by the best way.
fn best_total(town: Town, route: [JunctionId], vans: [(JunctionId, JunctionId)]) -> Int {
  driven = models.legal_length(town, route) else panic("the route is illegal")
  driven + (models.shortest_finish(town, route, 1, vans) else panic("she's cut off"))
}

test "a refused call doesn't move the car" {
  expect letters(recite("Ferry", "east abbey,right fish").trip.route) == "b"
}

test "giving up counts against the turn that she couldn't find" {
  var recital = recite("Ferry", "east abbey,right mill")
  recital.give_up()
  expect recital.is_over() and letters(recital.slips.keys()) == "j"
}

test "a van stops a call part of the way, and isn't a slip" {
  recital = recite("Hospital", "east abbey,stop", vans_due: [2])
  expect letters(recital.trip.route) == "bc" and recital.slips.is_empty()
  expect recital.exchanges[1].reply
    == "A badly parked van blocks Abbey Road, just east of you! "
      + "You wait on Abbey Road, at the corner of Abbey Road and Fish Street."
}

test "a van stays where it is, and a second can't close the only other way in" {
  typed = "east abbey,stop,stop,back,left mill,left high,left kiln"
  recital = recite("Hospital", typed, vans_due: [2, 6])
  expect letters(recital.trip.route) == "bcbfghd" and recital.trip.guide.vans.size == 1
  expect recital.exchanges[2].tone == :blocked and recital.slips.is_empty()
}

test "no van is parked on a road that she has driven" {
  recital = recite("Hospital", "east abbey,back", vans_due: [1])
  expect letters(recital.trip.route) == "ba" and recital.trip.guide.vans.is_empty()
}

test "a van that would cut her off waits for a later road" {
  // The only way on from a is to b, where the van can block one side of a loop.
  town = Frozen.of(
    street_file.parse("""
      junction s: 0 0
      junction a: 100 0
      junction b: 200 0
      junction c: 300 0
      junction d: 250 100
      street Main Road: s a b c
      street Loop Lane: b d c
      landmark Inn: s
      landmark Pier: c
      """).town
  )
  var recital = first_trip(town, vans_due: [1])
  follow_hints(edit recital)
  expect drivers.vans_of(recital) == [(2, 3)] and recital.trip.route == [1, 2, 4, 3]
}

test "half of all trips plan a van, and a quarter of those a second, on any road but the first" {
  town = Frozen.of(saltmarket())
  station_to_ferry = Recital(town, town.landmarks[0], town.landmarks[3])
  var rng = random.new(1), trips_with = [0; 3], roads = Set<Int>()
  for _ in 0..4000 {
    var recital = copy station_to_ferry
    recital.plan_vans(edit rng)
    trips_with[recital.vans_due.size] += 1
    for due in recital.vans_due { roads.add(due) }
  }

  // The margins are at least three standard deviations.
  expect 1900 <= trips_with[0] <= 2100 and 1400 <= trips_with[1] <= 1600
  expect 430 <= trips_with[2] <= 570
  expect roads.keys().sorted() == [1, 2, 3]
}

type VansDue = List<u8> where it.size <= 4

test "a van comes on the first road that it may, once it's due" (
  seed: u32,
  plan: VansDue,
  moves: Moves,
) {
  town = Frozen.of(models.drivable_tangle(seed))
  vans_due = plan.map(roads => RoadCount(1 + Int(roads) % 3))
  var recital = first_trip(town, vans_due)
  var route: List<JunctionId> = [0], vans = List<(JunctionId, JunctionId)>()
  for move in moves {
    if recital.is_over() { break }
    at = route[route.size - 1]
    to = drivers.next_junction(recital, move)
    is_due = vans_due.count(roads => roads < route.size) > vans.size
    driven = List.filled_by(route.size - 1, i => (route[i], route[i + 1]))
    if is_due
        and not models.joins(driven + vans, at, to)
        and not models.could_strand(town, route, 1, vans + [(at, to)]) {
      vans.push((at, to))
    }

    is_blocked = models.joins(vans, at, to)
    if not is_blocked { route.push(to) }
    recital.call(drivers.call_along(recital, [to]))
    expect drivers.route_of(recital) == route and drivers.vans_of(recital) == vans
    expect recital.exchanges.last()?.tone == if is_blocked { :blocked } else { :accepted }
    expect recital.is_over() == (route.last() == 1)
  }
}

fn follow_hints(edit recital: Recital) {
  while not recital.is_over() { recital.call(recital.best_instruction().call) }
}

test "about half of all trips meet a van" {
  var rng = random.new(1), with_vans = 0
  for seed in 0..100 {
    town = Frozen.of(invent.town_from(seed))
    var recital = first_trip(town)
    recital.plan_vans(edit rng)
    follow_hints(edit recital)
    if not recital.trip.guide.vans.is_empty() { with_vans += 1 }
  }

  expect 30 <= with_vans <= 60
}

type Guesses = List<(calls.Direction, u8)> where it.size <= 20

test "after any guesses among many vans, the hints lead her home" (seed: Int, guesses: Guesses) {
  town = Frozen.of(models.tangle(seed))
  if not models.can_always_reach(town, 1) { return }
  streets = town.street_names()
  var recital = first_trip(town, vans_due: [1, 1, 2, 2, 3, 5])
  for (direction, choice) in guesses {
    if recital.is_over() { break }
    recital.call(:turn(calls.Turning { direction, street: streets[Int(choice) % streets.size] }))
  }

  (slips, own_extra) = (copy recital.slips, recital.trip.own_extra_metres)
  follow_hints(edit recital)
  expect recital.trip.route.last() == 1
  expect recital.slips == slips and recital.trip.own_extra_metres == own_extra
}

test "a van blocks a gentle fork like any other turning" {
  town = Frozen.of(street_file.parse(fork_town() + "street Park Road: c d").town)
  var recital = first_trip(town, vans_due: [1])
  type_calls(edit recital, "north high,left mill,left mill")
  expect recital.exchanges.map(exchange => exchange.tone) == [:accepted, :blocked, :blocked]
  expect recital.trip.route == [1] and recital.slips.is_empty()
}

test "a van blocks a gentle fork when a sign forbids the plain turning further on" {
  file = loop_town("street Mill Lane: b d c") + "street Park Road: a d\nno-turn: b c d"
  town = Frozen.of(street_file.parse(file).town)
  var recital = first_trip(town, vans_due: [1])
  type_calls(edit recital, "east high,left mill,left mill")
  expect recital.exchanges.map(exchange => exchange.tone) == [:accepted, :blocked, :blocked]
  expect recital.trip.route == [1] and recital.slips.is_empty()
}

// Main Road runs east from the Inn to the Pier. The only way round any of it is Loop Lane, which
// leaves after this many roads, and joins it again at the next junction.
fn along_main_road(roads_before_loop: Size, vans_due: List<RoadCount>) -> Recital {
  loop_end = roads_before_loop + 1
  var text = "junction bend: {loop_end * 100 - 50} 100\n"
  for i in 0..=loop_end + 1 { text.add("junction j{i}: {i * 100} 0\n") }
  text.add("street Main Road: {List.filled_by(loop_end + 2, i => "j{i}").join(" ")}\n")
  text.add("street Loop Lane: j{roads_before_loop} bend j{loop_end}\n")
  town =
    Frozen.of(street_file.parse(text + "landmark Inn: j0\nlandmark Pier: j{loop_end + 1}").town)
  first_trip(town, vans_due)
}

test "a call tries a van on five roads, counted from where it falls due" {
  (due, roads_before_loop) = (each(1, 2, 9), each(9..16))
  var recital = along_main_road(roads_before_loop, [due])
  type_calls(edit recital, "east main,stop")
  expect recital.trip.has_arrived() == (roads_before_loop >= due + 5)
  expect recital.trip.guide.vans.is_empty() == recital.trip.has_arrived()
}

test "a van that has been put off comes in a later call" {
  var recital = along_main_road(12, [1])
  type_calls(edit recital, "east main,left loop,ahead")
  expect recital.exchanges.map(exchange => exchange.tone) == [:accepted, :accepted, :blocked]
}

// A call drives the rest of the street that she's on, and at most one road more.
test "no street in an invented town or Saltmarket is long enough for a van to be put off" (
  seed: Int,
) {
  for town in [invent.town_from(seed), saltmarket()] {
    for street in town.street_names() {
      ends =
        town.junctions.sum(junction => junction.roads.count((_, road) => road.street == street))
      expect ends / 2 <= van_tries_per_call
    }
  }
}

// Returns the first junction on the best way where `ahead` would leave it. If there's none, this
// returns where she is.
fn next_turn(recital: Recital) -> JunctionId {
  var position = recital.trip.position
  for to in recital.trip.way_on() {
    ahead = navigation.way_for(recital.town(), position, recital.to.at, :carry_on) catch _ {
      return position.at
    }

    if ahead != [to] { return position.at }
    position = position.moved_to(to)
  }

  recital.trip.position.at
}

// Checks each way of being lost that doesn't point to a junction of its own.
fn check_slips_when_lost(recital: Recital) {
  unmarked = Recital { ..recital, slips: Set() }
  var hinted = copy unmarked
  var given_up = copy unmarked
  var misnamed = copy unmarked
  var stopped = copy unmarked
  hinted.ask_for_hint()
  given_up.give_up()
  misnamed.call(:turn(calls.Turning { direction: :north, street: "Nowhere Lane" }))
  for lost in [hinted, given_up, misnamed] { expect lost.slips.keys() == [next_turn(recital)] }

  stopped.call(:stop)
  if stopped.exchanges.last() is some(last) and last.reply.contains("isn't ahead") {
    expect stopped.slips.keys() == [next_turn(recital)]
  }
}

test "wherever she's lost, the slip is at the next turn on the best way" (seed: u32, steps: Moves) {
  town = Frozen.of(models.drivable_tangle(seed))
  for from in 0..town.junctions.size {
    start = Landmark { name: "Rank", at: from }
    var recital = Recital { ..Recital(town, start, town.landmarks[1]), vans_due: [2] }
    for move in steps {
      if recital.is_over() { break }
      check_slips_when_lost(recital)
      recital.call(drivers.call_for(recital, move))
    }
  }
}
