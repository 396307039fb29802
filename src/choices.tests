// These set trips in towns with more landmarks than a shortlist holds.
import ./coach { Weakness }
import ./dispatcher { Dispatcher }
import ./drivers { junctions_on }
import ./fare { Ends }
import ./invent
import ./models
import ./pupils { Lessons, Slips, all_trips, pupil_in }
import ./street_file
import ./town { Point }
import ./towns { ribbon }

test "a large town offers the eight landmarks nearest the weakest junction, and the last two" (
  seed: Int,
) {
  town = ribbon(40)
  var coach = Coach(last_fare: Fare { from: town.landmarks[20], to: town.landmarks[30] })
  var rng = random.new(seed)
  coach.record(Set(), Set.of([0, 39]))
  coach.record(Set(), Set.of([0]))
  expect shortlist(town, coach, Survey(), edit rng).map(landmark => landmark.at).sorted()
    == [0, 1, 2, 3, 4, 5, 6, 7, 20, 30]
}

test "among many landmarks, the next trip goes through a weak junction" (seed: Int, choice: u8) {
  town = ribbon(40)
  weak = Int(choice) % 40
  var dispatcher = Dispatcher(town), coach = Coach(), rng = random.new(seed)
  coach.record(Set(), Set.of([weak]))
  expect junctions_on(town, dispatcher.next_fare(edit coach, edit rng).ends()).has(weak)
}

const middle_of_bypass = 1

// The Depot and the Pier are the ends of a bypass, whose middle is just beside ten shops.
fn bypass_beside_shops() -> Frozen<Town> {
  var text = "junction d: -5000 0\njunction m: 0 0\njunction p: 5000 0\nstreet Bypass: d m p\n"
  for i in 0..10 {
    text.add("junction s{i}: {i * 10} 10\nlandmark Shop {i}: s{i}\n")
  }

  text.add("street Parade: d {List.filled_by(10, i => "s{i}").join(" ")}\n")
  Frozen.of(street_file.parse(text + "landmark Depot: d\nlandmark Pier: p").town)
}

test "a slip on the last trip is practised, though the landmarks near it all lead elsewhere" (
  seed: Int,
) {
  town = bypass_beside_shops()
  (depot, pier) = (town.landmarks[10], town.landmarks[11])
  var dispatcher = Dispatcher(town), rng = random.new(seed)
  var coach = Coach(last_fare: each(Fare { from: depot, to: pier }, Fare { from: pier, to: depot }))
  coach.record(Set(), Set.of([middle_of_bypass]))
  expect junctions_on(town, dispatcher.next_fare(edit coach, edit rng).ends()).has(middle_of_bypass)
}

// A ribbon of 40 landmarks, with a dead end beside the first. No trip goes down that.
fn ribbon_with_dead_end() -> (Frozen<Town>, JunctionId) {
  var town = copy ribbon(40).value
  dead_end = town.add_junction(Point { east: 0, north: 100 })
  town.add_road("Blind Alley", 0, dead_end, is_one_way: false)
  (Frozen.of(town), dead_end)
}

test "a slip in a dead end doesn't keep her from a weak junction across town" {
  (town, dead_end) = ribbon_with_dead_end()
  var dispatcher = Dispatcher(town), coach = Coach(), rng = random.new(1)
  coach.record(Set(), Set.of([dead_end, 30]))
  coach.record(Set(), Set.of([dead_end]))
  expect junctions_on(town, dispatcher.next_fare(edit coach, edit rng).ends()).has(30)
}

test "a slip in a dead end doesn't keep every later trip in that corner of the town" {
  (town, dead_end) = ribbon_with_dead_end()
  var dispatcher = Dispatcher(town), coach = Coach(), rng = random.new(1)
  coach.record(Set(), Set.of([dead_end]))
  expect Set.of(List.filled_by(100, _ => dispatcher.next_fare(edit coach, edit rng).to.at)).size
    >= 30
}

// An invented town has dead ends, signs and many routes of equal length. This one also has a road
// of shops, which fill the shortlist for a slip in the yard at its far end.
fn town_with_many_landmarks(seed: u32) -> Frozen<Town> {
  var town = invent.town_from(seed), end: JunctionId = 0
  for i in 1..=shortlist_size + 1 {
    at = town.add_junction(Point { east: i * -100, north: 0 })
    town.add_road("Parade", end, at, is_one_way: false)
    if i <= shortlist_size { town.landmarks.push(Landmark { name: "Shop {i}", at }) }
    end = at
  }

  Frozen.of(town)
}

fn junctions_on_some_trip(town: Frozen<Town>) -> Set<JunctionId> {
  Set.of(all_trips(town).values().flat_map(junctions => copy junctions))
}

test "in a large town, a trip goes through a weak junction exactly if any trip can" (
  seed: u32,
  lessons: Lessons,
  is_yard_weakest: Bool,
) {
  town = town_with_many_landmarks(seed)
  on_some_trip = junctions_on_some_trip(town)
  var dispatcher = Dispatcher(town), coach = Coach(), rng = random.new(seed)
  for lesson in lessons {
    slips = Set.of(lesson.first_items(2).map(at => JunctionId(Int(at) % town.junctions.size)))
    coach.record(Set(), slips)
    if is_yard_weakest {
      for _ in 0..2 { coach.record(Set(), Set.of([town.junctions.size - 1])) }
    }

    weak = coach.weakest_first()
    passed = junctions_on(town, dispatcher.next_fare(edit coach, edit rng).ends())
    expect weak.any(at => passed.has(at)) == weak.any(at => on_some_trip.has(at))
    coach.record(Set.of(passed), Set())
  }
}

test "the search of the whole town agrees with the route that each trip shows" (
  seed: u32,
  is_tangle: Bool,
) {
  town = if is_tangle {
    Frozen.of(models.drivable_tangle(seed))
  } else {
    town_with_many_landmarks(seed)
  }

  var survey = Survey()
  survey.cover_town(town)
  trips = survey.trips_through else panic("the town wasn't covered")
  expect Set.of(trips.keys()) == junctions_on_some_trip(town)
  for at, fare in trips { expect junctions_on(town, fare.ends()).has(at) }
}

test "a trip is found for a weak junction that no landmark near it leads through" (seed: Int) {
  town = bypass_beside_shops()
  var dispatcher = Dispatcher(town), coach = Coach(), rng = random.new(seed)
  coach.record(Set(), Set.of([middle_of_bypass]))
  expect junctions_on(town, dispatcher.next_fare(edit coach, edit rng).ends()).has(middle_of_bypass)
}

test "the last trip that she doesn't know is found among many landmarks" (seed: Int) {
  town = ribbon(40)
  var dispatcher = Dispatcher(town)
  var rng = random.new(seed)
  var pupil = pupil_in(town, 1, edit rng)
  var coach = Coach(known: pupil.known)
  expect not pupil.known.has(dispatcher.next_fare(edit coach, edit rng).ends())
}

test "whatever she knows, the choice in a large town is one that the slow model allows" (
  seed: u32,
  unknown_count: u8,
  slips: Slips,
) {
  town = town_with_many_landmarks(seed)
  var dispatcher = Dispatcher(town)
  var rng = random.new(seed)
  var pupil = pupil_in(town, unknown_count % 24, edit rng)
  var coach = Coach(known: pupil.known)
  for slip in slips {
    ends = dispatcher.next_fare(edit coach, edit rng).ends()
    expect pupil.allowed(coach.weakness).has(ends)
    pupil.drive(edit coach, ends, slip.map(at => JunctionId(Int(at) % town.junctions.size)))
  }
}

// She knows every trip along a ribbon of 40 but these, and junction 5 needs many passes.
fn coach_on_ribbon(town: Frozen<Town>, unknown: [Ends]) -> Coach {
  Coach(
    Map.of_pairs([(JunctionId(5), Weakness(99))]),
    Set.of(all_trips(town).keys()).difference(Set.of(unknown)),
  )
}

test "a trip that she doesn't know is found through a weak junction, far from both its ends" (
  seed: Int,
) {
  town = ribbon(40)
  var dispatcher = Dispatcher(town)
  var coach = coach_on_ribbon(town, [(0, 35), (20, 30), (3, 2)])
  var rng = random.new(seed)
  expect dispatcher.next_fare(edit coach, edit rng).ends() == (0, 35)
}

test "a trip that she slips on after the town was searched is found through a weak junction" (
  seed: Int,
) {
  town = ribbon(40)
  var dispatcher = Dispatcher(town)
  var coach = coach_on_ribbon(town, [(20, 30)])
  var rng = random.new(seed)
  expect junctions_on(town, dispatcher.next_fare(edit coach, edit rng).ends()).has(5)
  coach.record_attempt((0, 35), is_faultless: false)
  expect dispatcher.next_fare(edit coach, edit rng).ends() == (0, 35)
}

test "a trip that she had just driven when the town was searched is found later" (seed: Int) {
  town = ribbon(40)
  var dispatcher = Dispatcher(town)
  var coach = coach_on_ribbon(town, [(0, 35), (2, 3), (3, 2)])
  var rng = random.new(seed)
  for _ in 0..2 {
    expect dispatcher.next_fare(edit coach, edit rng).ends() == (0, 35)
  }

  coach.clear(5)
  expect dispatcher.next_fare(edit coach, edit rng).ends() is (2, 3) | (3, 2)
  coach.record(Set(), Set.of([5]))
  expect dispatcher.next_fare(edit coach, edit rng).ends() == (0, 35)
}
