import ./models
import ./street_file
import ./town { Point }
import ./towns { id, saltmarket }

fn trip_across_saltmarket(from: Str, to: Str) -> Trip {
  Trip.begin(Frozen.of(saltmarket()), id(from), id(to)) else panic("a trap")
}

fn Trip.drive_through(edit self, route: Str) {
  for letter in route.words() { @drive(id(letter)) }
}

test "a roundabout route is accepted, and its extra distance is the driver's" {
  var trip = trip_across_saltmarket("a", "d")
  trip.drive_through("e i j k g c d")
  expect trip.has_arrived() and trip.shortest_route() == [id("b"), id("c"), id("d")]
  expect (trip.driven_metres, trip.shortest_metres()) == (1620, 900)
  expect (trip.own_extra_metres, trip.van_extra_metres) == (720, 0)
}

test "signs and vans stop the car" {
  var trip = trip_across_saltmarket("f", "d")
  expect trip.drive(id("b")) fails Obstacle.sign(:no_entry)
  expect trip.drive(id("d")) fails Obstacle.sign(:no_road)
  trip.drive(id("g"))
  expect trip.drive(id("c")) fails Obstacle.sign(:banned_turn)
  expect trip.park_van(id("h"))
  expect trip.drive(id("h")) fails Obstacle.van
}

test "the best way round a van costs the driver nothing" {
  var trip = trip_across_saltmarket("a", "d")
  trip.drive_through("b")
  expect trip.park_van(id("c"))
  trip.drive_through("f g h d")
  expect (trip.own_extra_metres, trip.van_extra_metres) == (0, 360)
}

test "a van can't take the last way in" {
  var trip = trip_across_saltmarket("c", "d")
  expect trip.park_van(id("d"))
  trip.drive_through("b f g h")
  expect not trip.park_van(id("d"))
}

test "a van can't leave a one-way street to be driven into with no way out" {
  town = street_file.parse("""
    junction a: 0 0
    junction b: 100 0
    junction c: 0 100
    junction d: 100 100
    street Main Road: a b
    street Side Road: a c
    street Back Lane: c b
    one-way Chute: c d a
    landmark Inn: a
    landmark Pier: b
    """).town
  var trip = Trip.begin(Frozen.of(town), 0, 1) else panic("a trap")
  expect not trip.park_van(3)
  expect trip.park_van(1)
}

test "a trip can be longer than 32 bits of metres" {
  var town = Town { name: "Zigzag" }
  for i in 0..=250 {
    _ = town.add_junction(Point {
      east: i,
      north: if i % 2 == 0 { -10_000_000 } else { 10_000_000 },
    })

    if i > 0 { town.add_road("Long Road", i - 1, i, is_one_way: false) }
  }

  trip = Trip.begin(Frozen.of(town), 0, 250) else panic("a trap")
  expect trip.shortest_metres() == 5_000_000_000 and trip.shortest_route().size == 250
}

test "no trip begins from a junction that can't reach the destination" {
  var town = Town { name: "Slope" }
  for east in [0, 100] { _ = town.add_junction(Point { east, north: 0 }) }
  town.add_road("Chute", 0, 1, is_one_way: true)
  expect Trip.begin(Frozen.of(town), 1, 0) is none
}

type Step = drive(u8) | park(u8) | take_best_road
type Steps = List<Step> where it.size <= 30

test "any drive among any vans agrees with the spec" (seed: Int, steps: Steps) {
  town = models.tangle(seed)
  if not models.can_always_reach(town, 1) { return }
  var trip = Trip.begin(Frozen.of(town), 0, 1) else panic("a town without traps was refused")
  var route: List<JunctionId> = [0], vans = List<(JunctionId, JunctionId)>()
  expect models.legal_length(town, route + trip.shortest_route())
    == models.shortest_finish(town, route, 1)

  for step in steps {
    at = route[route.size - 1]
    match step {
      :drive(choice) => {
        to = Int(choice) % town.junctions.size
        if models.legal_length(town, route + [to]) is none
            or vans.has((at, to))
            or vans.has((to, at)) {
          expect trip.drive(to) fails _
        } else {
          trip.drive(to)
          route.push(to)
        }
      }
      :park(choice) => {
        far = Int(choice) % town.junctions.size
        is_safe = not models.could_strand(town, route, 1, vans + [(at, far)])
        expect trip.park_van(far) == is_safe
        if is_safe { vans.push((at, far)) }
      }
      :take_best_road => if trip.way_on().first() is some(to) {
        own_extra = trip.own_extra_metres
        trip.drive(to)
        route.push(to)
        expect trip.own_extra_metres == own_extra
      }
    }

    expect models.shortest_finish(town, route, 1, vans) is not none
    expect models.legal_length(town, route) == trip.driven_metres
  }
}
