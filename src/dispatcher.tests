import ./drivers { junctions_on }
import ./invent
import ./models
import ./pupils { Lessons, Slips, pupil_in }
import ./street_file
import ./town { JunctionId, Landmark }
import ./towns { ribbon }

test "the next trip goes through a weak junction, if any trip does" (seed: Int, choice: u8) {
  town = Frozen.of(invent.town_from(seed))
  weak = Int(choice) % town.junctions.size
  var dispatcher = Dispatcher(town), coach = Coach(), rng = random.new(seed)
  _ = dispatcher.next_fare(edit coach, edit rng)
  coach.record(Set(), Set.of([weak]))
  is_possible = town.landmarks.any(from => {
    town.landmarks.any(to => junctions_on(town, (from.at, to.at)).has(weak))
  })

  expect junctions_on(town, dispatcher.next_fare(edit coach, edit rng).ends()).has(weak)
    == is_possible
}

test "with nothing weak, trips vary and are worth reciting" {
  town = Frozen.of(invent.town_from(1))
  var dispatcher = Dispatcher(town), coach = Coach(), rng = random.new(1)
  fares = List.filled_by(20, _ => dispatcher.next_fare(edit coach, edit rng))
  expect Set.of(fares).size >= 10
  expect fares.all(fare => junctions_on(town, fare.ends()).size >= worthwhile_roads)
  for i in 1..fares.size { expect fares[i] != fares[i - 1] }
}

test "a trip is repeated if it's the only one through a weak junction" {
  town = ribbon(2)
  var dispatcher = Dispatcher(town), coach = Coach(), rng = random.new(1)
  first = dispatcher.next_fare(edit coach, edit rng)
  coach.record(Set(), Set.of([first.from.at]))
  expect dispatcher.next_fare(edit coach, edit rng) == first
}

test "a trip isn't set again under the name of another landmark at the same junction" (seed: Int) {
  town = Frozen.of(
    street_file.parse("""
      junction a: 0 0
      junction b: 100 0
      street High Street: a b
      landmark Inn: a
      landmark Bank: a
      landmark Pier: b
      """).town
  )
  var dispatcher = Dispatcher(town), coach = Coach(), rng = random.new(seed)
  fares = List.filled_by(10, _ => dispatcher.next_fare(edit coach, edit rng))
  for i in 1..fares.size { expect fares[i].from.at != fares[i - 1].from.at }
}

test "the trip with the most weakness comes first, and then it takes turns with the next best" (
  seed: Int,
) {
  town = ribbon(5)
  var dispatcher = Dispatcher(town), coach = Coach(), rng = random.new(seed)
  coach.record(Set(), Set.of([0, 1, 2, 3]))
  coach.record(Set(), Set.of([0, 1]))
  coach.record(Set(), Set.of([0]))
  fares = List.filled_by(3, _ => dispatcher.next_fare(edit coach, edit rng))
  expect fares.map(fare => (fare.from.at, fare.to.at)) == [(0, 4), (0, 3), (0, 4)]
}

test "trip after trip, the choice follows the rules" (seed: u32, lessons: Lessons) {
  var plan = models.drivable_tangle(seed)
  for at in 1..plan.junctions.size {
    if models.can_always_reach(plan, at) { plan.landmarks.push(Landmark { name: "Stop {at}", at }) }
  }

  town = Frozen.of(plan)
  trips = town.landmarks
    .flat_map(from => town.landmarks.map(to => Fare { from, to }))
    .filter(fare => fare.from.at != fare.to.at)
    .map(fare => ((fare.from.at, fare.to.at), junctions_on(town, fare.ends())))

  var dispatcher = Dispatcher(town)
  var coach = Coach()
  var rng = random.new(seed)
  var owed = List.filled(town.junctions.size, 0)
  var last: (JunctionId, JunctionId)? = none
  for lesson in lessons {
    fare = dispatcher.next_fare(edit coach, edit rng)
    ends = (fare.from.at, fare.to.at)
    passed = junctions_on(town, fare.ends())
    most_on_another = trips
        .filter(trip => last != trip.0)
        .map(trip => trip.1.sum(at => owed[at]))
        .max()
      else panic("every trip can be driven the other way")

    is_only_practice = most_on_another == 0 and trips.any(trip => trip.1.any(at => owed[at] > 0))
    expect fare.from.at != fare.to.at and (last == ends) == is_only_practice
    expect is_only_practice or passed.sum(at => owed[at]) == most_on_another

    slips = Set.of(lesson.first_items(2).map(choice => JunctionId(Int(choice) % owed.size)))
    coach.record(Set.of(passed), slips)
    for at in 0..owed.size {
      if slips.has(at) { owed[at] += 2 } else if passed.has(at) and owed[at] > 0 { owed[at] -= 1 }
    }

    last = ends
  }
}

test "whatever she knows, the choice in a small town is the slow model's" (
  seed: u32,
  unknown_count: u8,
  slips: Slips,
) {
  town = Frozen.of(invent.town_from(seed))
  var dispatcher = Dispatcher(town)
  var rng = random.new(seed)
  var pupil = pupil_in(town, unknown_count % 12, edit rng)
  var coach = Coach(known: pupil.known)
  for slip in slips {
    ends = dispatcher.next_fare(edit coach, edit rng).ends()
    expect pupil.best(coach.weakness).has(ends)
    pupil.drive(edit coach, ends, slip.map(at => JunctionId(Int(at) % town.junctions.size)))
  }
}
