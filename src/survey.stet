// Searches a whole town for trips through junctions. That takes a search for each destination, so
// it remembers which junctions are on the way to each.
import bitset { BitSet }
import ./fare { Ends, Fare }
import ./moves { Router }
import ./town { JunctionId, Landmark, Town }

// A destination that has been searched has at least the junctions that its wanted trips drive on
// from. Whoever comes to want another trip has to `forget` its destination.
pub type Survey { on_way_to: Map<JunctionId, BitSet> = Map() }

pub fn Survey.new() -> Survey { Survey {} }

pub fn Survey.forget(edit self, destination: JunctionId) { _ = @on_way_to.swap_remove(destination) }

// Returns a trip through each junction that any trip's shortest route drives on from.
pub fn Survey.trips_through(edit self, town: Town) -> Map<JunctionId, Fare> {
  router = Router(town)
  var trips = Map<JunctionId, Fare>()
  for to in town.landmarks {
    var passed = BitSet.new()
    router.follow(town.landmarks, to.at, (at, from) => {
      passed.add(at)
      if not trips.has(at) { trips[at] = Fare { from, to } }
    })

    @on_way_to[to.at] = passed
  }

  trips
}

// Returns a wanted trip between two of the landmarks that drives on from one of the junctions, if
// there's any. Earlier landmarks are tried first.
pub fn Survey.find_trip(
  edit self,
  town: Town,
  landmarks: [Landmark],
  junctions: BitSet,
  is_wanted: fn(Ends) -> Bool,
) -> Fare? {
  router = Router(town)
  for to in landmarks {
    if @on_way_to.get(to.at) is some(on_way) and not on_way.has_any(junctions) { continue }

    var passed = BitSet.new(), start: Landmark? = none
    router.follow(landmarks.filter(from => is_wanted((from.at, to.at))), to.at, (at, from) => {
      passed.add(at)
      if start is none and junctions.has(at) { start = from }
    })

    @on_way_to[to.at] = passed
    if start is some(from) { return Fare { from, to } }
  }

  none
}
