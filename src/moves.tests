import ./models

test "a trap is found exactly when some legal drive can't go on to a landmark" (seed: Int) {
  town = models.tangle(seed)
  match find_trap(town) {
    none => {
      expect town.landmarks.all(landmark => models.can_always_reach(town, landmark.at))
    }
    some(Trap { position, landmark }) => {
      route: List<JunctionId> = if position.came_from is some(from) {
        [from, position.at]
      } else {
        [position.at]
      }

      expect models.shortest_finish(town, route, landmark.at) is none
    }
  }
}
