// Gathers the trips that the next one is chosen among. In a small town, that's all of them. A large
// town offers a shortlist, and then makes sure that the dispatcher's first two steps miss nothing.
import bitset { BitSet }
import random { Rng }
import ./coach { Coach }
import ./fare { Fare }
import ./guide { Guide }
import ./survey { Survey }
import ./town { JunctionId, Landmark, Position, Town }

// A trip that could be set, and the junctions that its shortest route drives on from.
pub data Candidate { fare: Fare, junctions: List<JunctionId> }

// Comparing trips takes a search for each destination, so a large town offers only this many.
const shortlist_size = 8

pub fn gather(
  town: Frozen<Town>,
  coach: Coach,
  edit survey: Survey,
  edit rng: Rng,
) -> List<Candidate> {
  options = shortlisted_trips(town, coach, edit survey, edit rng)
  if offers_trip_to_learn(coach, options) { return options }
  fare = find_trip_to_learn(town, coach, edit survey, options, edit rng) else return options
  options + candidates(town, [fare.from, fare.to])
}

// This is for step 1. One of these goes through a weak junction if any trip in town does.
fn shortlisted_trips(
  town: Frozen<Town>,
  coach: Coach,
  edit survey: Survey,
  edit rng: Rng,
) -> List<Candidate> {
  options = candidates(town, shortlist(town, coach, survey, edit rng))
  misses_weakness = not coach.weakness.is_empty() and practice_among(coach, options).is_empty()
  if not misses_weakness or survey.trips_through is not none { return options }

  // Covering the town is slow, so it waits until a shortlist has missed. No later one can miss.
  survey.cover_town(town)
  candidates(town, shortlist(town, coach, survey, edit rng))
}

// Returns the trips that go through a weak junction.
fn practice_among(coach: Coach, options: [Candidate]) -> List<Fare> {
  options
    .filter(trip => trip.junctions.any(at => coach.weakness.has(at)))
    .map(trip => copy trip.fare)
}

// Returns whether step 2 would find a trip to learn among those that step 1 leaves.
fn offers_trip_to_learn(coach: Coach, options: [Candidate]) -> Bool {
  practice = practice_among(coach, options)
  left = if practice.is_empty() { options.map(trip => copy trip.fare) } else { practice }
  left.any(fare => coach.is_to_learn(fare.ends()))
}

// This is for step 2. Returns a trip that she has yet to learn, from anywhere in town, and one
// through a weak junction if there's any. One that misses them all still shows the dispatcher that
// she has more to learn.
fn find_trip_to_learn(
  town: Town,
  coach: Coach,
  edit survey: Survey,
  options: [Candidate],
  edit rng: Rng,
) -> Fare? {
  landmarks = nearest_first(town, coach, survey, edit rng)
  first = try first_to_learn(coach, landmarks)

  // If no option goes through a weak junction, then no trip in town does.
  practice = practice_among(coach, options)
  if practice.is_empty() { return first }

  // Other trips to the same places are likely to go the same way.
  likeliest_first = practice.map(fare => copy fare.to) + landmarks
  weak = BitSet.of(coach.weakness.keys())
  survey.find_trip(town, likeliest_first, weak, ends => coach.is_to_learn(ends)) else first
}

// This passes over no more trips than she knows, and one more, however many landmarks there are.
fn first_to_learn(coach: Coach, landmarks: [Landmark]) -> Fare? {
  claim (result is not none) == coach.has_more_to_learn_among(landmarks)
  claim if result is some(fare) {
    fare.from.at != fare.to.at and coach.is_to_learn(fare.ends())
  }

  for to in landmarks {
    for from in landmarks {
      if from.at != to.at and coach.is_to_learn((from.at, to.at)) { return Fare { from, to } }
    }
  }

  none
}

// Returns the landmarks that are nearest to the junction to practise, and those of a trip through
// it if one is known. The last trip's are always there, since it's likely to pass where she
// slipped.
fn shortlist(town: Town, coach: Coach, survey: Survey, edit rng: Rng) -> List<Landmark> {
  claim if coach.last_fare is some(fare) { result.has(fare.from) and result.has(fare.to) }

  var landmarks = nearest_first(town, coach, survey, edit rng)
  landmarks.truncate(shortlist_size)
  if junction_to_practise(coach, survey) is some(at) and survey.trips_through is some(trips) {
    for landmark in [trips[at].from, trips[at].to] { landmarks.push_unique(landmark) }
  }

  if coach.last_fare is some(fare) {
    for landmark in [fare.from, fare.to] { landmarks.push_unique(landmark) }
  }

  landmarks
}

// Returns one landmark for each junction that has any. Those nearest to the junction to practise
// come first, and otherwise the order is random.
fn nearest_first(town: Town, coach: Coach, survey: Survey, edit rng: Rng) -> List<Landmark> {
  claim every landmark in town.landmarks {
    any listed in result { listed.at == landmark.at }
  }

  // Sampling positions, which all differ, lets the proof see that none is left out.
  count = town.landmarks.size
  order = rng.sample(List.filled_by(count, i => i), count)
  proof pigeonhole_in_range(order, i => i, 0, count)
  shuffled = order.map(i => copy town.landmarks[i])
  prove every i in 0..count { shuffled.has(town.landmarks[i]) }
  var landmarks = Map.of(shuffled, landmark => (landmark.at, copy landmark)).values()
  if junction_to_practise(coach, survey) is some(at) {
    centre = town.junctions[at].point
    landmarks.sort_by(landmark => town.junctions[landmark.at].point.metres_to(centre))
  }

  landmarks
}

// Returns the weakest junction, leaving out any that are known to be on no trip.
fn junction_to_practise(coach: Coach, survey: Survey) -> JunctionId? {
  coach.weakest_first().first_where(at => survey.trips_through?.has(at) else true)
}

// Returns every trip between two of the landmarks.
fn candidates(town: Frozen<Town>, landmarks: [Landmark]) -> List<Candidate> {
  claim every to in landmarks {
    every from in landmarks {
      from.at == to.at or any trip in result { trip.fare == Fare { from, to } }
    }
  }

  var options = List<Candidate>()
  for to in landmarks {
    guide = Guide.find(town, to.at, []) else panic("a town with a trap is never loaded")
    for from in landmarks {
      start = Position { at: from.at }
      if from.at == to.at { continue }
      if not guide.distances.has(start) { panic("a town with a trap is never loaded") }
      way = guide.shortest_way(start)
      options.push(Candidate {
        fare: Fare { from, to },
        junctions: [from.at] + way[..way.size - 1],
      })
    }
  }

  options
}
