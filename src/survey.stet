// Searches a whole town for trips through junctions. That takes a search for each destination, so
// it remembers what it has found. All that it remembers is true of the town, whatever the learner
// goes on to do, so nobody has to keep it up to date.
import bitset { BitSet }
import ./fare { Ends, Fare }
import ./moves { Router }
import ./town { JunctionId, Landmark, Town }

// The junctions that the trips to one destination drive on from, apart from the trips that were
// left out.
data Search { passed: BitSet, left_out: List<Ends> = [] }

// The program's state is copied at every key, so both fields are Frozen.
pub type Survey {
  // The latest search for each destination that has had one.
  searches: Frozen<Map<JunctionId, Search>> = Frozen.of(Map()),
  // A trip through each junction that has one. It's none until `cover_town` has been called.
  pub readonly trips_through: Frozen<Map<JunctionId, Fare>>? = none,
}

pub fn Survey.new() -> Survey { Survey {} }

// Searches every trip in town. With 1,000 landmarks, that takes seconds or even minutes.
pub fn Survey.cover_town(edit self, town: Town) {
  router = Router(town)
  var searches = Map<JunctionId, Search>(), trips = Map<JunctionId, Fare>()
  for to in town.landmarks {
    var passed = BitSet.new()
    router.follow(town.landmarks, to.at, (at, from) => {
      passed.add(at)
      if not trips.has(at) { trips[at] = Fare { from, to } }
    })

    searches[to.at] = Search { passed }
  }

  @searches = Frozen.of(searches)
  @trips_through = Frozen.of(trips)
}

// Returns a wanted trip that drives on from one of the junctions, if there's any. `landmarks` has
// one at each junction that has any, and earlier ones are tried first.
pub fn Survey.find_trip(
  edit self,
  town: Town,
  landmarks: [Landmark],
  junctions: BitSet,
  is_wanted: fn(Ends) -> Bool,
) -> Fare? {
  router = Router(town)
  for to in landmarks {
    if @searches.get(to.at) is some(earlier) and earlier.rules_out(junctions, is_wanted) {
      continue
    }

    var passed = BitSet.new(), start: Landmark? = none
    router.follow(landmarks.filter(from => is_wanted((from.at, to.at))), to.at, (at, from) => {
      passed.add(at)
      if start is none and junctions.has(at) { start = from }
    })

    left_out = landmarks.map(from => (from.at, to.at)).filter(ends => not is_wanted(ends))
    @searches.edit_value(searches => searches[to.at] = Search { passed, left_out })
    if start is some(from) { return Fare { from, to } }
  }

  none
}

// Returns whether this shows that no wanted trip to its destination drives on from the junctions.
fn Search.rules_out(self, junctions: BitSet, is_wanted: fn(Ends) -> Bool) -> Bool {
  not @passed.has_any(junctions) and not @left_out.any(is_wanted)
}
