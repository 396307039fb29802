import ./models

test "the same seed gives the same town, and the next gives another" {
  expect town_from(7) == town_from(7) and town_from(7) != town_from(8)
}

test "three letters tell any two streets apart" {
  words = street_words.words().list()
  expect Set.of(words.map(word => "{word[..3]}")).size == words.size
}

test "an invented town has signs to learn, and no traps" (seed: Int) {
  town = town_from(seed)
  expect town.junctions.any(junction => junction.roads.any((_, road) => road.is_no_entry))
  expect not town.banned_turns.is_empty()
  expect Set.of(town.landmarks.map(landmark => landmark.at)).size == landmark_count
  expect moves.find_trap(town) is none
  expect town.landmarks.all(landmark => models.shortest_finish(town, [0], landmark.at) is not none)
}
