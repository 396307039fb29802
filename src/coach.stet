// Remembers a learner's weak junctions, and sets trips that go through them.
import random { Rng }
import ./guide { Guide }
import ./town { JunctionId, Landmark, Position, Town }

// How many more times she has to get through a junction cleanly before it's no longer weak.
type Weakness = Int where it >= 1

pub data Fare { from: Landmark, to: Landmark }

pub type Coach { pub readonly weakness: Map<JunctionId, Weakness> = Map(), last_fare: Fare? = none }

const passes_per_slip = 2

// Comparing trips takes a search for each destination, so a large town offers only this many.
const shortlist_size = 8

// A trip with fewer roads than this is set only if there's no better one.
const worthwhile_roads = 4

pub fn Coach.new() -> Coach { Coach {} }

// `passed` has the junctions that she drove on from, with or without a slip.
pub fn Coach.record(edit self, passed: Set<JunctionId>, slips: Set<JunctionId>) {
  for at in passed.difference(slips) {
    weakness = @weakness.get(at) else continue
    if weakness > 1 { @weakness[at] = weakness - 1 } else { _ = @weakness.swap_remove(at) }
  }

  for at in slips { @weakness[at] = (@weakness.get(at) else 0) + passes_per_slip }
}

pub fn Coach.weakest_first(self) -> List<JunctionId> {
  @weakness.keys().sorted_by(at => (-@weakness[at], at))
}

// Landmarks can share a junction, and another name for one end doesn't make a new trip.
fn Coach.has_just_set(self, fare: Fare) -> Bool {
  @last_fare is some(last) and last.from.at == fare.from.at and last.to.at == fare.to.at
}

// Prefers a trip whose shortest route has a weak junction, then one that she hasn't just driven,
// then the one with the most weakness, and then one that's long enough to be worth reciting.
pub fn Coach.next_fare(edit self, town: Frozen<Town>, edit rng: Rng) -> Fare {
  landmarks = @shortlist(town, edit rng)
  var options = List<(Fare, List<JunctionId>)>()
  for to in landmarks {
    guide = Guide.find(town, to.at, []) else panic("a town with a trap is never loaded")
    for from in landmarks {
      start = Position { at: from.at }
      if from.at == to.at { continue }
      if not guide.distances.has(start) { panic("a town with a trap is never loaded") }
      way = guide.shortest_way(start)
      options.push((Fare { from, to }, [from.at] + way[..way.size - 1]))
    }
  }

  rng.shuffle(edit options)
  (best, _) = options.max_by(((fare, junctions)) => {
    practice = junctions.sum(at => @weakness.get(at) else 0)
    (practice > 0, not @has_just_set(fare), practice, junctions.size >= worthwhile_roads)
  }) else panic("a town has landmarks at two junctions")

  @last_fare = best
  best
}

// Returns the landmarks that are nearest to the weakest junction, or else any. The last trip's are
// always there, since that's a trip that's known to pass where she slipped.
fn Coach.shortlist(self, town: Town, edit rng: Rng) -> List<Landmark> {
  shuffled = rng.sample(town.landmarks, town.landmarks.size)
  var landmarks = Map.of(shuffled, landmark => (landmark.at, copy landmark)).values()
  if @weakest_first().first() is some(weakest) {
    centre = town.junctions[weakest].point
    landmarks.sort_by(landmark => town.junctions[landmark.at].point.metres_to(centre))
  }

  landmarks.truncate(shortlist_size)
  if @last_fare is some(fare) {
    for landmark in [fare.from, fare.to] { landmarks.push_unique(landmark) }
  }

  landmarks
}
