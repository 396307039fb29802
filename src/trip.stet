// One drive from a junction to a destination: the route so far, the vans and the distances.
import ./guide { Guide, Van, is_drivable, length, position_after }
import ./town { JunctionId, Position, Refusal, Town }

pub type Obstacle = sign(Refusal) | van

pub type Trip {
  pub readonly start: Position,
  // The junctions that the car has driven to, in order.
  pub readonly route: List<JunctionId> = [],
  pub readonly position: Position,
  pub readonly driven_metres: Int = 0,
  // How much longer the trip has become through the driver's own choices, and through vans.
  pub readonly own_extra_metres: Int = 0,
  pub readonly van_extra_metres: Int = 0,
  // The guide as it was before any van, and as it is now.
  pub readonly first_guide: Frozen<Guide>,
  pub readonly guide: Frozen<Guide>,
}
  claim @first_guide.vans.is_empty() and @first_guide.distances.has(@start)
  claim identical(@guide.town, @first_guide.town) and @guide.destination == @first_guide.destination
  // The route is connected, and obeys one-way streets and banned turns.
  claim is_drivable(@guide.town, [], @start, @route)
  claim @position == position_after(@start, @route, @route.size)
  // There's a way on from where the car is. `way_on` returns it.
  claim @guide.distances.has(@position)
  // Every metre is accounted for.
  claim @driven_metres == length(@guide.town, @start, @route)
  claim @own_extra_metres >= 0 and @van_extra_metres >= 0
  claim @driven_metres + @guide.distances[@position]
    == @first_guide.distances[@start] + @own_extra_metres + @van_extra_metres

// Returns none if the town has a trap on the way to the destination.
pub fn Trip.begin(town: Frozen<Town>, from: JunctionId, to: JunctionId) -> Trip? {
  claim if result is some(trip) {
    identical(trip.guide.town, town)
      and trip.guide.destination == to
      and trip.guide.vans.is_empty()
      and trip.start == Position { at: from }
      and trip.route.is_empty()
  }

  start = Position { at: from }
  first_guide = Frozen.of(try Guide.find(town, to, []))
  if not first_guide.distances.has(start) { return none }
  Trip { start, position: start, first_guide, guide: first_guide }
}

pub fn Trip.has_arrived(self) -> Bool { @position.at == @guide.destination }

pub fn Trip.shortest_metres(self) -> Int { @first_guide.distances[@start] }

// Returns the shortest route for the whole trip, with no vans about.
pub fn Trip.shortest_route(self) -> List<JunctionId> {
  claim @first_guide.leads_there(@start, result)
  claim length(@guide.town, @start, result) == @shortest_metres()
  claim every other: List<JunctionId> {
    if @first_guide.leads_there(@start, other) {
      length(@guide.town, @start, other) >= length(@guide.town, @start, result)
    }
  } by {
    guide.no_way_is_shorter(@first_guide, @start, other)
  }

  @first_guide.shortest_way(@start)
}

// Returns the shortest way on from where the car is. Every Trip has one, whatever vans there are.
pub fn Trip.way_on(self) -> List<JunctionId> {
  claim terminates
  claim @guide.leads_there(@position, result)
  claim length(@guide.town, @position, result) == @guide.distances[@position]
  claim every other: List<JunctionId> {
    if @guide.leads_there(@position, other) {
      length(@guide.town, @position, other) >= length(@guide.town, @position, result)
    }
  } by {
    guide.no_way_is_shorter(@guide, @position, other)
  }

  // So `drive` adds nothing to her extra distance for its first road.
  claim if result.first() is some(to) { @guide.is_step(@position, to) }

  @guide.shortest_way(@position)
}

// Drives along one road, to the junction `to`.
pub fn Trip.drive(edit self, to: JunctionId) {
  // A legal move is accepted, however far out of the way it leads, and no other is.
  claim succeeds == guide.may_drive(@guide.town, @guide.vans, old @position, to)
  claim if succeeds { @route == old @route + [to] } else { identical(self, old self) }
  claim identical(@guide, old @guide) and @start == old @start
  claim @van_extra_metres == old @van_extra_metres

  // She's blamed only for leaving the best way on, and that goes round the vans.
  claim @own_extra_metres >= old @own_extra_metres
  claim if succeeds {
    (@own_extra_metres == old @own_extra_metres) == @guide.is_step(old @position, to)
  }

  if @guide.town.refusal(@position, to) is some(refusal) { fail Obstacle.sign(refusal) }
  if guide.is_blocked(@guide.vans, @position.at, to) { fail Obstacle.van }

  metres = @guide.town.junctions[@position.at].roads[to].metres
  next = @position.moved_to(to)
  progress = @guide.distances[@position] - @guide.distances[next]
  @own_extra_metres += metres - progress
  @driven_metres += metres
  @route.push(to)
  @position = next
}

// Blocks the road from the car to the junction `far`. Returns false, and parks nothing, if that
// could cut the driver off, either now or after any turns that she may take.
pub fn Trip.park_van(edit self, far: JunctionId) -> Bool {
  claim if result {
    @guide.vans == old @guide.vans + [Van { near: @position.at, far }]
  } else {
    identical(self, old self)
  }

  claim identical(@first_guide, old @first_guide) and @start == old @start and @route == old @route

  // The driver isn't blamed for it.
  claim @own_extra_metres == old @own_extra_metres

  vans = @guide.vans + [Van { near: @position.at, far }]
  detour = Guide.find(@guide.town, @guide.destination, vans) else return false
  metres = detour.distances.get(@position) else return false
  proof guide.more_vans_never_help(@guide, detour, @position)
  @van_extra_metres += metres - @guide.distances[@position]
  @guide = Frozen.of(detour)
  true
}
