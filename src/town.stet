// A town's streets and signs, and the rule for where a car may go next.

// Metres from the town's origin. The range holds any national grid reference.
pub type Coordinate = Int where -10_000_000 <= it <= 10_000_000

// The top of this range is a little more than the distance between the two farthest points.
pub type RoadLength = Int where 1 <= it <= 30_000_000

// A position in `Town.junctions`.
pub type JunctionId = Size

pub data Point { east: Coordinate, north: Coordinate }

// The straight piece of a street that leads from one junction to the next. Both junctions list it,
// and if it's one-way, then one of them has it as no entry.
pub data Road { street: Text, metres: RoadLength, is_no_entry: Bool }

// `roads` is keyed by the junction at each road's far end. Only a street file gives a `name`.
pub data Junction { point: Point, name: Text? = none, roads: Map<JunctionId, Road> = Map() }

pub data Landmark { name: Text, at: JunctionId }
pub data Turn { from: JunctionId, via: JunctionId, to: JunctionId }

// Where a car is. Banned turns depend on where it came from, which is none until it has moved.
pub data Position { at: JunctionId, came_from: JunctionId? = none }

pub type Refusal = no_road | no_entry | banned_turn

pub data Town {
  name: Text,
  junctions: List<Junction> = [],
  landmarks: List<Landmark> = [],
  banned_turns: Set<Turn> = Set(),
}

pub fn Position.moved_to(self, to: JunctionId) -> Position { Position { at: to, came_from: @at } }

// Returns the straight-line distance, rounded down.
pub fn Point.metres_to(self, other: Point) -> Int {
  (east, north) = (other.east - @east, other.north - @north)
  (east * east + north * north).isqrt()
}

pub fn Town.add_junction(edit self, point: Point, take name: Text? = none) -> JunctionId {
  @junctions.push(Junction { point, name })
  @junctions.size - 1
}

// A junction keeps this name when its street file is corrected, though its id may change. An
// invented town never changes, so its ids will do.
pub fn Town.junction_name(self, at: JunctionId) -> Text { @junctions[at].name else "{at}" }

// Joins two junctions, which have to be at different points. One-way traffic runs from `from`.
pub fn Town.add_road(edit self, street: Str, from: JunctionId, to: JunctionId, is_one_way: Bool) {
  metres = @junctions[from].point.metres_to(@junctions[to].point)
  @junctions[from].roads[to] = Road { street, metres, is_no_entry: false }
  @junctions[to].roads[from] = Road { street, metres, is_no_entry: is_one_way }
}

pub fn Town.road(self, from: JunctionId, to: JunctionId) -> read Road? {
  (try @junctions.get(from)).roads.get(to)
}

// Returns whether a car could be there.
pub fn Town.has_position(self, position: Position) -> Bool {
  if position.came_from is some(from) { return @road(from, position.at) is not none }
  position.at < @junctions.size
}

// Returns the direction from one junction to another, in degrees clockwise from north.
pub fn Town.bearing(self, from: JunctionId, to: JunctionId) -> F64 {
  (a, b) = (@junctions[from].point, @junctions[to].point)
  F64(b.east - a.east).atan2(F64(b.north - a.north)).to_degrees()
}

// Returns the street that the car is on, or none if it hasn't moved yet.
pub fn Town.street_at(self, position: Position) -> Str? {
  (try @road(try position.came_from, position.at)).street
}

// Returns each street's name once, in order.
pub fn Town.street_names(self) -> List<Text> {
  var names = Set<Text>()
  for junction in @junctions {
    for _, road in junction.roads { names.add(road.street) }
  }

  names.keys().sorted()
}

// Returns why a car can't drive from `position` to the junction `to`, or none if it can.
pub fn Town.refusal(self, position: Position, to: JunctionId) -> Refusal? {
  claim (result is none) == @allows(position, to)

  road = @road(position.at, to) else return :no_road
  if road.is_no_entry { return :no_entry }
  from = try position.came_from
  if @banned_turns.has(Turn { from, via: position.at, to }) { :banned_turn } else { none }
}

// A move is connected, and obeys one-way streets and banned turns.
pub spec fn Town.allows(self, position: Position, to: JunctionId) -> Bool {
  position.at < @junctions.size
    and @junctions[position.at].roads.get(to) is some(road)
    and not road.is_no_entry
    and not (position.came_from is some(from)
      and @banned_turns.has(Turn { from, via: position.at, to }))
}
