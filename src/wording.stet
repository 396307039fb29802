// Puts places and distances into a driver's words.
import ./navigation
import ./town { JunctionId, Position, Town, Turn }

pub fn distance(metres: Int) -> Text { "{metres.with_commas()} m" }

// Returns "A", "A and B" or "A, B and C".
pub fn listed(items: [Text]) -> Text {
  [.., _, last] = items else return items.join("")
  "{items[..items.size - 1].join(", ")} and {last}"
}

pub fn streets_at(town: Town, at: JunctionId) -> List<Text> {
  Set.of(town.junctions[at].roads.map((_, road) => copy road.street)).keys()
}

pub fn junction(town: Town, at: JunctionId) -> Text {
  streets = streets_at(town, at)
  [street] = streets else return "the corner of {listed(streets)}"
  if town.junctions[at].roads.size == 1 { "the end of {street}" } else { "a point on {street}" }
}

pub fn heading(town: Town, from: JunctionId, to: JunctionId) -> Text {
  navigation.direction_of(town, Position { at: from }, to).name
}

pub fn banned_turn(town: Town, turn: Turn) -> Text {
  roads = town.junctions[turn.via].roads
  into = roads[turn.to].street
  move = match navigation.direction_of(
    town,
    Position { at: turn.via, came_from: turn.from },
    turn.to,
  ) {
    _ if turn.from == turn.to => "U-turn at {junction(town, turn.via)}"
    :left => "left turn into {into}"
    :right => "right turn into {into}"
    :back => "turning back into {into}"
    else => "going ahead into {into}"
  }

  "Heading {heading(town, turn.from, turn.via)} on {roads[turn.from].street}, there's no {move}."
}

test listed {
  []              => ""
  ["A"]           => "A"
  ["A", "B"]      => "A and B"
  ["A", "B", "C"] => "A, B and C"
}
