// Searches a town. Banned turns make it matter how a car reached a junction, so the graph's nodes
// are positions, and its edges are the legal moves between them.
import graph
import ./town { JunctionId, Landmark, Position, Town }

// A car that gets to `position` can never reach `landmark`.
pub data Trap { position: Position, landmark: Landmark }

type MoveGraph { positions: List<Position>, network: graph.Network, costs: List<u32> }

// Returns everywhere that a car can be: parked at a junction, or just arrived at one. The parked
// ones come first, so each has its junction's number.
fn all_positions(town: Town) -> List<Position> {
  var positions = List.filled_by(town.junctions.size, at => Position { at })
  for came_from, junction in town.junctions {
    for at, road in junction.roads {
      if not road.is_no_entry { positions.push(Position { at, came_from }) }
    }
  }

  positions
}

fn MoveGraph.new(town: Town, is_open: fn(JunctionId, JunctionId) -> Bool) -> MoveGraph {
  positions = all_positions(town)
  var nodes = Map<Position, Int>(), edges = List<(Int, Int)>(), costs = List<u32>()
  for node, position in positions { nodes[position] = node }
  for node, position in positions {
    for to, road in town.junctions[position.at].roads {
      if town.refusal(position, to) is none and is_open(position.at, to) {
        edges.push((node, nodes[position.moved_to(to)]))
        costs.push(u32(road.metres))
      }
    }
  }

  network = graph.Network.from_edges(positions.size, edges) else panic("over 2^30 moves")
  MoveGraph { positions, network, costs }
}

fn MoveGraph.nodes_at(self, at: JunctionId) -> List<Int> {
  var nodes = List<Int>()
  for node, position in @positions {
    if position.at == at { nodes.push(node) }
  }

  nodes
}

// Returns the metres to `destination` from each position that can reach it along open roads.
pub fn distances_to(
  town: Town,
  destination: JunctionId,
  is_open: fn(JunctionId, JunctionId) -> Bool,
) -> Map<Position, Int> {
  moves = MoveGraph.new(town, is_open)
  var distances = Map<Position, Int>()

  // allow(slow-guard): one pass over the arrivals is nothing beside the search.
  paths = moves.network.reversed().shortest_paths(moves.nodes_at(destination), moves.costs)
  for node, position in moves.positions {
    if paths.cost(node) is some(metres) { distances[position] = metres }
  }

  distances
}

// Follows the shown routes of many trips, in a town with no trap. A Guide for each destination
// would say the same, but far more slowly.
pub type Router { moves: MoveGraph, backwards: graph.Network }

pub fn Router.new(town: Town) -> Router {
  moves = MoveGraph.new(town, (_, _) => true)
  Router { backwards: moves.network.reversed(), moves }
}

// Calls `visit` with each junction that a route to `to` drives on from, and that route's start.
// Once two routes have met they go on together, so only the earlier start is given.
pub fn Router.follow(self, starts: [Landmark], to: JunctionId, visit: fn(JunctionId, Landmark)) {
  // allow(slow-guard): one pass over the arrivals is nothing beside the search.
  paths = @backwards.shortest_paths(@moves.nodes_at(to), @moves.costs)
  var is_followed = List.filled(@moves.positions.size, false)
  for from in starts {
    var node = from.at
    while @moves.positions[node].at != to and not is_followed[node] {
      is_followed[node] = true
      visit(@moves.positions[node].at, from)
      node = @moves.next_node(paths, node)
    }
  }
}

// Where several roads are equally good, this takes the junction's first, as `Guide.next_step` does.
fn MoveGraph.next_node(self, paths: graph.ShortestPaths, node: Size) -> Size {
  edges = @network.out_edges(node)
  for i, next in @network.successors(node) {
    if paths.cost(next) is some(rest) and paths.cost(node) == rest + @costs[edges[i]] {
      return next
    }
  }

  panic("a town with a trap is never loaded")
}

// Returns a place where a legal drive could strand a car, or none if every landmark can be reached
// from everywhere.
pub fn find_trap(town: Town) -> Trap? {
  moves = MoveGraph.new(town, (_, _) => true)
  components = moves.network.graph.strongly_connected_components()

  // Any car can end up in a component that has no way out, so each of those needs every landmark.
  for label, members in components.to_lists() {
    has_way_out = members.any(node => {
      moves.network.successors(node).any(next => components.labels[next] != label)
    })

    if has_way_out { continue }

    junctions = Set.of(members.map(node => moves.positions[node].at))
    if town.landmarks.first_where(landmark => not junctions.has(landmark.at)) is some(landmark) {
      return Trap { position: moves.positions[members[0]], landmark }
    }
  }

  none
}
