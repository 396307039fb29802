import ./models
import ./towns { letters, saltmarket }

fn way_across_saltmarket(start: Position, destination: JunctionId, vans: List<Van> = []) -> Text? {
  guide = try Guide.find(Frozen.of(saltmarket()), destination, vans)
  if not guide.distances.has(start) { return none }
  letters(guide.shortest_way(start))
}

test "the shortest way goes round one-way streets, banned turns and vans" {
  (b, c, f, g, h, j) = (1, 2, 5, 6, 7, 9)
  expect way_across_saltmarket(Position { at: b }, j) == "fj"
  expect way_across_saltmarket(Position { at: f }, b) == "eab"
  expect way_across_saltmarket(Position { at: g }, c) == "c"
  expect way_across_saltmarket(Position { at: g, came_from: f }, c) == "hgc"
  expect way_across_saltmarket(Position { at: g }, h, [Van { near: h, far: g }]) == "cdh"
  expect way_across_saltmarket(Position { at: c }, c) == ""
}

test "the check refuses distances that are too long, too short or incomplete" {
  town = saltmarket()
  right = moves.distances_to(town, 0, (_, _) => true)
  start = Position { at: 10 }
  expect passes_check(town, 0, [], right, start, right[start])
  expect not passes_check(town, 0, [], right, start, right[start] + each(-1, 1))

  var incomplete = copy right
  _ = incomplete.swap_remove(start.moved_to(7))
  expect not passes_check(town, 0, [], incomplete, start, right[start])
}

test "a town without traps has a guide, which agrees with a slow search" (seed: Int) {
  town = models.tangle(seed)
  guide = Guide.find(Frozen.of(town), 1, []) else {
    expect not models.can_always_reach(town, 1)
    return
  }

  for route in models.beginnings(town) {
    start = Position { at: route[route.size - 1], came_from: route.get(route.size - 2) }
    expect guide.distances.get(start) == models.shortest_finish(town, route, 1)
  }
}
