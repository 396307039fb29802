// Small, awkward towns, and slow answers about them that are worked out from the spec's words. The
// answers use only a town's data, and none of the program's functions.
import random
import ./town { JunctionId, Landmark, Point, Town, Turn }

// Returns a tangle in which streets fork, loop, overlap and meet each other more than once. It may
// have traps. Its junctions are on a grid whose blocks are `width` metres wide.
pub fn tangle(seed: Int, width: Int = 100) -> Town {
  var rng = random.new(seed), town = Town { name: "Tangle" }
  for cell in rng.sample(List.filled_by(16, i => i), rng.between(2, 7)) {
    _ = town.add_junction(Point { east: cell % 4 * width, north: cell / 4 * width * 7 / 10 })
  }

  size = town.junctions.size
  for from in 0..size {
    for to in 0..size {
      if from != to and town.road(from, to) is none and rng.chance(0.4) {
        street = ["Ash Road", "Ash Road East", "North Street"][rng.below(3)]
        town.add_road(street, from, to, is_one_way: rng.chance(0.3))
      }
    }
  }

  for _ in 0..size * 4 {
    town.banned_turns.add(Turn { from: rng.below(size), via: rng.below(size), to: rng.below(size) })
  }

  town.landmarks = [Landmark { name: "Inn", at: 0 }, Landmark { name: "Pier", at: 1 }]
  town
}

// Returns the first tangle from this seed on that has no traps.
pub fn drivable_tangle(seed: u32, width: Int = 100) -> Town {
  var next = Int(seed)
  loop {
    town = tangle(next, width)
    if town.landmarks.all(landmark => can_always_reach(town, landmark.at)) { return town }
    next += 1
  }
}

// Returns the route's length, or none if it isn't connected or disobeys a sign.
pub fn legal_length(town: Town, route: [JunctionId]) -> Int? {
  var metres = 0
  for i in 1..route.size {
    road = try town.junctions[route[i - 1]].roads.get(route[i])
    if road.is_no_entry { return none }
    if i >= 2
        and town.banned_turns.has(Turn { from: route[i - 2], via: route[i - 1], to: route[i] }) {
      return none
    }

    metres += road.metres
  }

  metres
}

// Returns each junction that could legally come next on the route.
pub fn ways_on(town: Town, route: [JunctionId]) -> List<JunctionId> {
  List
    .filled_by(town.junctions.size, to => JunctionId(to))
    .filter(to => legal_length(town, route + [to]) is not none)
}

// Returns the length of the shortest legal way to finish `route` at `destination`, without driving
// between the two junctions of any pair in `vans`.
pub fn shortest_finish(
  town: Town,
  route: [JunctionId],
  destination: JunctionId,
  vans: [(JunctionId, JunctionId)] = [],
) -> Int? {
  // Only a route's last two junctions affect how it can go on.
  var best = Map<List<JunctionId>, Int>()
  best[copy route.last_items(2)] = 0
  loop {
    before = copy best
    for ending, metres in before {
      at = ending[ending.size - 1]
      for to, road in town.junctions[at].roads {
        if vans.has((at, to)) or vans.has((to, at)) { continue }
        if legal_length(town, ending + [to]) is none { continue }
        edit known = best.get_or_insert([at, to], metres + road.metres)
        known = min(known, metres + road.metres)
      }
    }

    if best == before { break }
  }

  best
    .filter_map((ending, metres) => if ending.last() == destination { metres } else { none })
    .min()
}

// Returns every legal route of no roads or one road.
pub fn beginnings(town: Town) -> List<List<JunctionId>> {
  var routes = List<List<JunctionId>>()
  for from in 0..town.junctions.size {
    routes.push([from])
    for to in 0..town.junctions.size {
      if legal_length(town, [from, to]) is not none { routes.push([from, to]) }
    }
  }

  routes
}

pub fn can_always_reach(town: Town, destination: JunctionId) -> Bool {
  beginnings(town).all(route => shortest_finish(town, route, destination) is not none)
}

// Returns whether one of the roads runs between a and b, either way round.
pub fn joins(roads: [(JunctionId, JunctionId)], a: JunctionId, b: JunctionId) -> Bool {
  roads.has((a, b)) or roads.has((b, a))
}

// Returns whether the vans cut this route off, or let a car anywhere take a turn that cuts it off.
pub fn could_strand(
  town: Town,
  route: [JunctionId],
  destination: JunctionId,
  vans: [(JunctionId, JunctionId)],
) -> Bool {
  if shortest_finish(town, route, destination, vans) is none { return true }
  beginnings(town).any(other => {
    shortest_finish(town, other, destination, vans) is not none and ways_on(town, other).any(to => {
      not joins(vans, other[other.size - 1], to)
        and shortest_finish(town, other + [to], destination, vans) is none
    })
  })
}
