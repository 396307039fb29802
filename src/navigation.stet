// Works out which roads a call means, and which calls describe a route.
//
// A call takes the car along its street to the turning, and one road down that. So a driver only
// has to name the junctions where she turns.
import ./calls { Call, Direction, Turning }
import ./town { JunctionId, Position, Refusal, Town }

// This is wider than 45 degrees, so that a turning that's halfway between ahead and left can be
// called either.
const tolerance_degrees = 60.0

// `at` is the junction that the driver has misremembered, if the call points to one.
pub data Mistake { problem: Problem, at: JunctionId? = none }

pub type Problem =
  | needs_compass  // The car hasn't moved, so it has no left or right.
  | street_not_met(street: Text)
  | other_direction(Turning)
  | too_few(Turning)
  | sign(Refusal, street: Text)
  | street_ends
  | destination_not_ahead

// One line of a route's directions, and the junction of the route's next turn, which may be a
// U-turn. If there's no turn left, that's where the car is.
pub data Instruction { call: Call, at: JunctionId }

// The street in front of the car, whatever its signs say. `positions` begins with the car's own,
// and the car can legally get to the first `legal_count` of them.
data Stretch { positions: List<Position>, legal_count: Size }

// A way to go: along a Stretch as far as `positions[along]`, and then to the junction `to`.
data Exit { along: Size, to: JunctionId }

// Returns how many degrees the road to `to` is from this direction.
fn deviation(town: Town, position: Position, to: JunctionId, direction: Direction) -> F64 {
  facing = match position.came_from {
    some(from) if direction.is_relative => town.bearing(from, position.at)
    else => 0.0
  }

  difference = town.bearing(position.at, to) - facing - direction.degrees
  (difference - 360.0 * (difference / 360.0).round()).abs()
}

// Returns left or right, or none if the road to `to` is dead ahead or dead back, or the car hasn't
// moved. This works in whole metres, since rounding an angle could give a straight road a side.
fn side_of(town: Town, position: Position, to: JunctionId) -> Direction? {
  behind = town.junctions[try position.came_from].point
  (here, next) = (town.junctions[position.at].point, town.junctions[to].point)
  rightward = (next.east - here.east) * (here.north - behind.north)
    - (next.north - here.north) * (here.east - behind.east)
  match rightward.sign() {
    1 => :right
    -1 => :left
    else => none
  }
}

// Returns the best word for the road to `to`. It's a compass point if the car hasn't moved.
pub fn direction_of(town: Town, position: Position, to: JunctionId) -> Direction {
  words = Direction.all.filter(each => each.is_relative == (position.came_from is not none))
  words.min_by(each => deviation(town, position, to, each)) else panic("there are directions")
}

fn roads_into(town: Town, at: JunctionId, street: Str) -> List<JunctionId> {
  town.junctions[at].roads.filter_map((to, road) => if road.street == street { to } else { none })
}

// Where a street forks, it goes on along the straightest branch that's legal.
fn continuation(town: Town, position: Position) -> JunctionId? {
  roads_into(town, position.at, try town.street_at(position))
    .filter(to => position.came_from != to)
    .min_by(to => (town.refusal(position, to) is not none, deviation(town, position, to, :ahead)))
}

fn Stretch.new(town: Town, start: Position) -> Stretch {
  var seen = Set.of([start]), position = start, legal_count = 1
  while continuation(town, position) is some(to) {
    is_legal = legal_count == seen.size and town.refusal(position, to) is none
    position = position.moved_to(to)
    if not seen.add(position) { break }  // The street is a ring.
    if is_legal { legal_count += 1 }
  }

  Stretch { positions: seen.keys(), legal_count }
}

// Returns those of the exits that fit a direction. If none is within the tolerance, left and right
// take any on that side, however gentle or sharp.
fn Stretch.fitting(self, town: Town, direction: Direction, exits: [Exit]) -> List<Exit> {
  close = exits.filter(exit => {
    deviation(town, @positions[exit.along], exit.to, direction) <= tolerance_degrees
  })

  if not close.is_empty() { return close }
  exits.filter(exit => side_of(town, @positions[exit.along], exit.to) == direction)
}

// Returns every exit into a street, in the order that the car would meet them. At each junction,
// the nearest to the direction comes first.
fn Stretch.exits_into(self, town: Town, direction: Direction, street: Str) -> List<Exit> {
  claim @lists_exits(town, street, result, @positions.size)

  var exits = List<Exit>()
  for along, position in @positions {
    invariant @lists_exits(town, street, exits, along)

    roads = roads_into(town, position.at, street)
      .sorted_by(to => deviation(town, position, to, direction))
    exits.append(roads.map(to => Exit { along, to }))
  }

  exits
}

// The list has every exit into the street from the first `count` positions.
spec fn Stretch.lists_exits(self, town: Town, street: Str, exits: [Exit], count: Int) -> Bool {
  every along, position in @positions {
    every to: JunctionId {
      if along < count and town.road(position.at, to) is some(road) and road.street == street {
        exits.has(Exit { along, to })
      }
    }
  }
}

// Returns the first sign that forbids the way to an exit, or none if it's legal.
fn Stretch.sign_before(self, town: Town, exit: Exit) -> Mistake? {
  (position, to) = if exit.along < @legal_count {
    (@positions[exit.along], exit.to)
  } else {
    (@positions[@legal_count - 1], @positions[@legal_count].at)
  }

  refusal = try town.refusal(position, to)
  street = town.junctions[position.at].roads[to].street
  Mistake { problem: :sign(refusal, street), at: position.at }
}

fn Stretch.way_to(self, town: Town, exit: Exit) -> List<JunctionId> {
  if @sign_before(town, exit) is some(mistake) { fail mistake }
  @positions[1..exit.along + 1].map(position => position.at) + [exit.to]
}

// Returns the exits that a turning can take. A driver doesn't count those that she isn't allowed to
// take, so they're left out first, and can't stand in the way of one that fits less well.
fn Stretch.legal_exits(self, town: Town, direction: Direction, street: Str) -> List<Exit> {
  claim if @has_legal_turning(town, direction, street) { not result.is_empty() }

  legal = @exits_into(town, direction, street).filter(exit => @sign_before(town, exit) is none)
  @fitting(town, direction, legal)
}

// The car can legally get to a turning into the street, on that side, that no sign forbids.
spec fn Stretch.has_legal_turning(self, town: Town, side: Direction, street: Str) -> Bool {
  any along, position in @positions {
    along < @legal_count
      and position.at < town.junctions.size
      and any to, road in town.junctions[position.at].roads {
        road.street == street and town.allows(position, to) and side_of(town, position, to) == side
      }
  }
}

fn Stretch.find_exit(self, town: Town, turning: Turning) -> Exit {
  // A plain left or right is never refused while a legal turning on that side would do.
  claim if turning.nth == 1 and @has_legal_turning(town, turning.direction, turning.street) {
    succeeds
  }

  (direction, street) = (turning.direction, turning.street)
  if @legal_exits(town, direction, street).get(turning.nth - 1) is some(exit) { return exit }

  exits = @fitting(town, direction, @exits_into(town, direction, street))
  if exits.filter_map(exit => @sign_before(town, exit)).first() is some(mistake) { fail mistake }
  if not exits.is_empty() { fail Mistake { problem: :too_few(turning) } }

  meeting = @positions.first_where(position => {
    not roads_into(town, position.at, street).is_empty()
  }) else fail Mistake { problem: :street_not_met(street) }

  fail Mistake { problem: :other_direction(turning), at: meeting.at }
}

// Returns the junctions that a call drives the car to. It knows the signs, but not the vans.
pub fn way_for(
  town: Town,
  position: Position,
  destination: JunctionId,
  call: Call,
) -> List<JunctionId> {
  require town.has_position(position)

  stretch = Stretch(town, position)
  exit = match (call, position.came_from) {
    (:turn(turning), from) if from is not none or not turning.direction.is_relative => {
      stretch.find_exit(town, turning)
    }
    (:turn(_), _) | (_, none) => fail Mistake { problem: :needs_compass }
    (:turn_round, some(from)) => Exit { along: 0, to: from }
    (:carry_on, _) => {
      to = continuation(town, position) else fail Mistake { problem: :street_ends, at: position.at }
      Exit { along: 0, to }
    }
    (:stop, _) => {
      along = stretch.positions[1..].find_where(later => later.at == destination)
        else fail Mistake { problem: :destination_not_ahead }
      Exit { along, to: destination }
    }
  }

  stretch.way_to(town, exit)
}

// Returns the first instruction for a legal way that isn't empty, and how many roads it covers.
pub fn first_instruction(
  town: Town,
  position: Position,
  destination: JunctionId,
  way: [JunctionId],
) -> (Instruction, Size) {
  stretch = Stretch(town, position)
  var along = 0
  while along < way.size and stretch.positions.get(along + 1)?.at == way[along] { along += 1 }

  if along == way.size and way.find(destination) == way.size - 1 {
    return (Instruction { call: :stop, at: position.at }, along)
  }

  // No call drives to the end of an unfinished route, so the car goes there a road at a time.
  if along == way.size { return (Instruction { call: :carry_on, at: position.at }, 1) }

  // "back" turns the car where it stands, so it's "ahead" until it gets to a U-turn further on.
  corner = stretch.positions[along]
  if corner.came_from == way[along] {
    call: Call = if along == 0 { :turn_round } else { :carry_on }
    return (Instruction { call, at: corner.at }, 1)
  }

  exit = Exit { along, to: way[along] }
  street = town.junctions[corner.at].roads[exit.to].street
  direction = direction_of(town, corner, exit.to)
  index = stretch.legal_exits(town, direction, street).find(exit) else panic("the way is legal")
  turning = Turning { direction, street, nth: index + 1 }
  (Instruction { call: :turn(turning), at: corner.at }, along + 1)
}

// Returns the calls that drive a car along a legal way.
pub fn directions(
  town: Town,
  start: Position,
  destination: JunctionId,
  way: [JunctionId],
) -> List<Call> {
  var result = List<Call>(), position = start, done = 0
  while done < way.size {
    (instruction, roads) = first_instruction(town, position, destination, way[done..])
    result.push(instruction.call)
    for to in way[done..done + roads] { position = position.moved_to(to) }
    done += roads
  }

  result
}
