// Three junctions in an L: 0 to 1 is two-way, and 1 to 2 is one-way.
fn corner() -> Town {
  var town = Town { name: "Corner" }
  for (east, north) in [(0, 0), (300, 0), (600, 400)] {
    _ = town.add_junction(Point { east, north })
  }

  town.add_road("High Street", 0, 1, is_one_way: false)
  town.add_road("Mill Lane", 1, 2, is_one_way: true)
  town
}

test "a road is as long as the straight line between its junctions" {
  expect corner().road(1, 0)?.metres == 300 and corner().road(1, 2)?.metres == 500
}

test "a road can join the two farthest points" {
  var town = Town { name: "Vast" }
  _ = town.add_junction(Point { east: -10_000_000, north: -10_000_000 })
  _ = town.add_junction(Point { east: 10_000_000, north: 10_000_000 })
  town.add_road("Long Road", 0, 1, is_one_way: false)
  expect town.road(0, 1)?.metres == 28_284_271
}

test "a car needs a road, and can't go against a one-way street" {
  expect corner().refusal(Position { at: 1 }, 2) is none
  expect corner().refusal(Position { at: 2 }, 1) == :no_entry
  expect corner().refusal(Position { at: 0 }, 2) == :no_road
}

test "a banned turn only stops a car that comes from that side" {
  var town = corner()
  town.banned_turns.add(Turn { from: 0, via: 1, to: 2 })
  expect town.refusal(Position { at: 1, came_from: 0 }, 2) == :banned_turn
  expect town.refusal(Position { at: 1 }, 2) is none
}

test "a U-turn is legal unless it's banned" {
  var town = corner()
  expect town.refusal(Position { at: 1, came_from: 0 }, 0) is none
  town.banned_turns.add(Turn { from: 0, via: 1, to: 0 })
  expect town.refusal(Position { at: 1, came_from: 0 }, 0) == :banned_turn
}
