import ./invent
import ./street_file
import ./trip { Trip }

// Returns the junctions that a perfect driver drives on from.
fn junctions_on(town: Frozen<Town>, fare: Fare) -> List<JunctionId> {
  trip = Trip.begin(town, fare.from.at, fare.to.at) else panic("a trap")
  ([fare.from.at] + trip.shortest_route()).filter(at => at != fare.to.at)
}

// One street, with a landmark at each of its junctions.
fn ribbon(length: Int) -> Frozen<Town> {
  var text = ""
  for i in 0..length {
    text.add("junction j{i}: {i * 100} 0\nlandmark Stop {i}: j{i}\n")
    if i > 0 { text.add("street Long Road: j{i - 1} j{i}\n") }
  }

  Frozen.of(street_file.parse(text))
}

test "a slip takes two clean passes to mend, and a pass with a slip isn't clean" {
  var coach = Coach()
  coach.record(Set.of([1, 2, 3]), Set.of([2, 3]))
  coach.record(Set.of([2, 3]), Set.of([3]))
  expect coach.weakest_first() == [3, 2] and coach.weakness[3] == 4
  coach.record(Set.of([1, 2]), Set())
  expect coach.weakest_first() == [3]
}

test "the next trip goes through a weak junction, if any trip does" (seed: Int, choice: u8) {
  town = Frozen.of(invent.town_from(seed))
  weak = Int(choice) % town.junctions.size
  var coach = Coach(), rng = random.new(seed)
  _ = coach.next_fare(town, edit rng)
  coach.record(Set(), Set.of([weak]))
  is_possible = town.landmarks.any(from => {
    town.landmarks.any(to => junctions_on(town, Fare { from, to }).has(weak))
  })

  expect junctions_on(town, coach.next_fare(town, edit rng)).has(weak) == is_possible
}

test "that holds in a town with many landmarks" (seed: Int, choice: u8) {
  town = ribbon(40)
  weak = Int(choice) % 40
  var coach = Coach(), rng = random.new(seed)
  coach.record(Set(), Set.of([weak]))
  expect junctions_on(town, coach.next_fare(town, edit rng)).has(weak)
}

test "with nothing weak, trips vary and are worth reciting" {
  town = Frozen.of(invent.town_from(1))
  var coach = Coach(), rng = random.new(1)
  fares = List.filled_by(20, _ => coach.next_fare(town, edit rng))
  expect Set.of(fares).size >= 10
  expect fares.all(fare => junctions_on(town, fare).size >= worthwhile_roads)
  for i in 1..fares.size { expect fares[i] != fares[i - 1] }
}

test "a trip is repeated if it's the only one through a weak junction" {
  town = ribbon(2)
  var coach = Coach(), rng = random.new(1)
  first = coach.next_fare(town, edit rng)
  coach.record(Set(), Set.of([first.from.at]))
  expect coach.next_fare(town, edit rng) == first
}

test "a trip isn't set again under the name of another landmark at the same junction" (seed: Int) {
  town = Frozen.of(street_file.parse("""
    junction a: 0 0
    junction b: 100 0
    street High Street: a b
    landmark Inn: a
    landmark Bank: a
    landmark Pier: b
    """))
  var coach = Coach(), rng = random.new(seed)
  fares = List.filled_by(10, _ => coach.next_fare(town, edit rng))
  for i in 1..fares.size { expect fares[i].from.at != fares[i - 1].from.at }
}
