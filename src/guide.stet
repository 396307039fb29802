// The shortest way to one destination from anywhere in a town, round any vans.
//
// A search proposes the distances, and a Guide is made only if they pass a check. All that's
// claimed here follows from that check, and not from the search.
import ./moves
import ./town { JunctionId, Position, Town }

// A van blocks the road between two junctions, in both directions.
pub data Van { near: JunctionId, far: JunctionId }

pub type Guide {
  pub readonly town: Frozen<Town>,
  pub readonly destination: JunctionId,
  pub readonly vans: List<Van>,
  pub readonly distances: Map<Position, Int>,
}
  claim every position, metres in @distances {
    is_sound_at(@town, @destination, @vans, @distances, position, metres)
  }

pub fn is_blocked(vans: [Van], from: JunctionId, to: JunctionId) -> Bool {
  claim result == van_is_between(vans, from, to)

  vans.has(Van { near: from, far: to }) or vans.has(Van { near: to, far: from })
}

pub spec fn van_is_between(vans: [Van], a: JunctionId, b: JunctionId) -> Bool {
  any van in vans {
    (van.near == a and van.far == b) or (van.near == b and van.far == a)
  }
}

pub spec fn may_drive(town: Town, vans: [Van], position: Position, to: JunctionId) -> Bool {
  town.allows(position, to) and not van_is_between(vans, position.at, to)
}

// Every move from here leads to a position that has a distance too, and none is a short cut. Unless
// this is the destination, one of them covers exactly the difference.
spec fn is_sound_at(
  town: Town,
  destination: JunctionId,
  vans: [Van],
  distances: Map<Position, Int>,
  position: Position,
  metres: Int,
) -> Bool {
  position.at < town.junctions.size
    and metres >= 0
    and (every to, road in town.junctions[position.at].roads {
      if may_drive(town, vans, position, to) {
        distances.get(position.moved_to(to)) is some(rest) and metres <= road.metres + rest
      }
    })
    and if position.at == destination {
      metres == 0
    } else {
      any to, road in town.junctions[position.at].roads {
        may_drive(town, vans, position, to)
          and distances.get(position.moved_to(to)) is some(rest)
          and metres == road.metres + rest
      }
    }
}

fn passes_check(
  town: Town,
  destination: JunctionId,
  vans: [Van],
  distances: Map<Position, Int>,
  position: Position,
  metres: Int,
) -> Bool {
  claim if result {
    is_sound_at(town, destination, vans, distances, position, metres)
  }

  if position.at >= town.junctions.size or metres < 0 { return false }
  var has_way_on = false
  for to, road in town.junctions[position.at].roads {
    if town.refusal(position, to) is not none or is_blocked(vans, position.at, to) { continue }
    rest = distances.get(position.moved_to(to)) else return false
    if metres > road.metres + rest { return false }
    if metres == road.metres + rest { has_way_on = true }
  }

  if position.at == destination { metres == 0 } else { has_way_on }
}

// Returns none if a car that can reach the destination could take a legal turn after which it
// can't.
pub fn Guide.find(
  take town: Frozen<Town>,
  destination: JunctionId,
  take vans: List<Van>,
) -> Guide? {
  claim if result is some(guide) {
    identical(guide.town, town) and guide.destination == destination and guide.vans == vans
  }

  distances = moves.distances_to(town, destination, (from, to) => not is_blocked(vans, from, to))
  for position, metres in distances {
    if not passes_check(town, destination, vans, distances, position, metres) { return none }
  }

  Guide { town, destination, vans, distances }
}

// A way is the junctions that a car at `start` drives to, in order. This is where the first `count`
// of them leave it.
pub spec fn position_after(start: Position, way: [JunctionId], count: Int) -> Position {
  if count <= 0 or count > way.size { return start }
  Position { at: way[count - 1], came_from: if count == 1 { start.at } else { way[count - 2] } }
}

pub spec fn drives_on_from(start: Position, way: [JunctionId], at: JunctionId) -> Bool {
  any i in 0..way.size { position_after(start, way, i).at == at }
}

pub spec fn is_drivable(town: Town, vans: [Van], start: Position, way: [JunctionId]) -> Bool {
  every i in 0..way.size { may_drive(town, vans, position_after(start, way, i), way[i]) }
}

pub spec fn length(town: Town, start: Position, way: [JunctionId]) -> Int {
  to = way.last() else return 0
  from = position_after(start, way, way.size - 1).at
  length(town, start, way[..way.size - 1]) + (town.road(from, to)?.metres else 0)
}

pub spec fn Guide.leads_there(self, start: Position, way: [JunctionId]) -> Bool {
  is_drivable(@town, @vans, start, way) and position_after(start, way, way.size).at == @destination
}

// Returns the first junction on the shortest way.
fn Guide.next_step(self, position: Position) -> JunctionId {
  proved require @distances.has(position) and position.at != @destination
  claim never panics
  claim @is_step(position, result)

  roads = @town.junctions[position.at].roads
  roads.keys().first_where(to => {
    @town.refusal(position, to) is none
      and not is_blocked(@vans, position.at, to)
      and @distances[position.moved_to(to)] == @distances[position] - roads[to].metres
  }) else panic("a sound guide has a way on")
}

// The road to `to` may be driven, and brings the car nearer by its whole length.
pub spec fn Guide.is_step(self, position: Position, to: JunctionId) -> Bool {
  may_drive(@town, @vans, position, to)
    and @town.road(position.at, to) is some(road)
    and @distances.get(position.moved_to(to)) is some(rest)
    and @distances.get(position) == road.metres + rest
}

pub fn Guide.shortest_way(self, start: Position) -> List<JunctionId> {
  proved require @distances.has(start)
  claim terminates
  claim @leads_there(start, result)
  claim length(@town, start, result) == @distances[start]
  claim if result.first() is some(to) { @is_step(start, to) }

  var way = List<JunctionId>(), position = start
  while position.at != @destination {
    invariant @distances.has(position) and position == position_after(start, way, way.size)
    invariant is_drivable(@town, @vans, start, way)
    invariant length(@town, start, way) + @distances[position] == @distances[start]
    decreases @distances[position]

    to = @next_step(position)
    way.push(to)
    position = position.moved_to(to)
  }

  way
}

// Wherever a car drives, the guide still covers it, and it has got no nearer than it has driven.
proof fn no_short_cut(guide: Guide, start: Position, way: [JunctionId]) {
  require guide.distances.has(start) and is_drivable(guide.town, guide.vans, start, way)
  claim guide.distances.get(position_after(start, way, way.size)) is some(rest)
    and guide.distances[start] <= length(guide.town, start, way) + rest

  if way.size > 0 { no_short_cut(guide, start, way[..way.size - 1]) }
}

pub proof fn no_way_is_shorter(guide: Guide, start: Position, way: [JunctionId]) {
  require guide.distances.has(start) and guide.leads_there(start, way)
  claim length(guide.town, start, way) >= guide.distances[start]

  no_short_cut(guide, start, way)
}

pub proof fn more_vans_never_help(before: Guide, after: Guide, start: Position) {
  require identical(before.town, after.town) and before.destination == after.destination
  require every van in before.vans { after.vans.has(van) }
  require before.distances.has(start) and after.distances.has(start)
  claim before.distances[start] <= after.distances[start]
  decreases after.distances[start]

  if start.at != after.destination {
    neighbors = after.town.junctions[start.at].roads.keys()
    to = neighbors.first_where(each => after.is_step(start, each)) else return
    prove may_drive(before.town, before.vans, start, to)
    prove before.distances.has(start.moved_to(to))
    more_vans_never_help(before, after, start.moved_to(to))
  }
}
