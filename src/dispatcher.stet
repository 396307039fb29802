// Sets the next trip, by the five steps in README.md.
import bitset { BitSet }
import random { Rng }
import ./coach { Coach }
import ./fare { Fare }
import ./guide { Guide }
import ./survey { Survey }
import ./town { JunctionId, Landmark, Position, Town }

pub type Dispatcher { town: Frozen<Town>, survey: Survey = Survey() }

// A trip that could be set, and the junctions that its shortest route drives on from.
data Candidate { fare: Fare, junctions: List<JunctionId> }

// Comparing trips takes a search for each destination, so a large town offers only this many.
const shortlist_size = 8

// A trip with fewer roads than this is set only if there's no better one.
const worthwhile_roads = 4

pub fn Dispatcher.new(take town: Frozen<Town>) -> Dispatcher { Dispatcher { town } }

// The options are shuffled, so that chance chooses among trips that are equally good.
pub fn Dispatcher.next_fare(edit self, edit coach: Coach, edit rng: Rng) -> Fare {
  claim coach.last_fare == result and identical(coach.weakness, old coach.weakness)
  claim identical(coach.known, old coach.known)

  // With no weak junction, nothing that she knows comes round again while she has more to learn.
  claim if coach.weakness.is_empty() and (old coach).has_more_to_learn_among(@town.landmarks) {
    not coach.known.has((result.from.at, result.to.at))
  }

  var options = candidates(@town, shortlist(@town, coach, @survey, edit rng))
  if @survey.trips_through is none and misses_every_weak_junction(coach, options) {
    @survey.cover_town(@town)
    options = candidates(@town, shortlist(@town, coach, @survey, edit rng))
  }

  if missing_trip(@town, coach, edit @survey, options, edit rng) is some(fare) {
    options.append(candidates(@town, [fare.from, fare.to]))
  }

  rng.shuffle(edit options)
  best = best_of(coach, options) else panic("a town has landmarks at two junctions")
  coach.record_fare(best.fare)
  best.fare
}

fn misses_every_weak_junction(coach: Coach, options: [Candidate]) -> Bool {
  not coach.weakness.is_empty()
    and not options.any(trip => trip.junctions.any(at => coach.weakness.has(at)))
}

// A shortlist can miss all that she has left to learn, or all of that which goes through a weak
// junction. This returns such a trip if it does.
fn missing_trip(
  town: Town,
  coach: Coach,
  edit survey: Survey,
  options: [Candidate],
  edit rng: Rng,
) -> Fare? {
  weak = BitSet.of(coach.weakness.keys())
  practice =
    options.filter(trip => trip.junctions.any(at => weak.has(at))).map(trip => copy trip.fare)
  if practice.any(fare => coach.is_to_learn(fare.ends())) { return none }
  if practice.is_empty() and options.any(trip => coach.is_to_learn(trip.fare.ends())) {
    return none
  }

  landmarks = nearest_first(town, coach, survey, edit rng)
  fallback = try first_to_learn(coach, landmarks)

  // By now the options go through a weak junction if any trip does.
  if practice.is_empty() { return fallback }

  // Other trips to the same places are likely to go the same way.
  likeliest_first = practice.map(fare => copy fare.to) + landmarks
  survey.find_trip(town, likeliest_first, weak, ends => coach.is_to_learn(ends)) else fallback
}

// This passes over no more trips than she knows, and one more, however many landmarks there are.
fn first_to_learn(coach: Coach, landmarks: [Landmark]) -> Fare? {
  claim (result is not none) == coach.has_more_to_learn_among(landmarks)
  claim if result is some(fare) {
    fare.from.at != fare.to.at and coach.is_to_learn(fare.ends())
  }

  for to in landmarks {
    for from in landmarks {
      if from.at != to.at and coach.is_to_learn((from.at, to.at)) { return Fare { from, to } }
    }
  }

  none
}

// Returns every trip between two of the landmarks.
fn candidates(town: Frozen<Town>, landmarks: [Landmark]) -> List<Candidate> {
  claim every to in landmarks {
    every from in landmarks {
      from.at == to.at or any trip in result { trip.fare == Fare { from, to } }
    }
  }

  var options = List<Candidate>()
  for to in landmarks {
    guide = Guide.find(town, to.at, []) else panic("a town with a trap is never loaded")
    for from in landmarks {
      start = Position { at: from.at }
      if from.at == to.at { continue }
      if not guide.distances.has(start) { panic("a town with a trap is never loaded") }
      way = guide.shortest_way(start)
      options.push(Candidate {
        fare: Fare { from, to },
        junctions: [from.at] + way[..way.size - 1],
      })
    }
  }

  options
}

spec fn is_practice(coach: Coach, trip: Candidate) -> Bool {
  any at in trip.junctions { coach.weakness.has(at) }
}

spec fn is_repeat(coach: Coach, trip: Candidate) -> Bool {
  coach.last_fare is some(last)
    and (last.from.at, last.to.at) == (trip.fare.from.at, trip.fare.to.at)
}

spec fn passes_owed_on(coach: Coach, trip: Candidate) -> Int {
  trip.junctions.sum(at => coach.passes_owed(at))
}

spec fn knows(coach: Coach, trip: Candidate) -> Bool {
  coach.known.has((trip.fare.from.at, trip.fare.to.at))
}

// There's a trip that she doesn't know, besides the one that she has just driven.
spec fn has_more_to_learn(coach: Coach, options: [Candidate]) -> Bool {
  any trip in options { not knows(coach, trip) and not is_repeat(coach, trip) }
}

// `other` has to wait, because she knows it and doesn't know `best`.
spec fn must_wait(coach: Coach, other: Candidate, best: Candidate, options: [Candidate]) -> Bool {
  has_more_to_learn(coach, options) and knows(coach, other) and not knows(coach, best)
}

// Prefers a trip whose shortest route has a weak junction, then one that she doesn't know while she
// has more to learn, then one that she hasn't just driven, then the one with the most weakness, and
// then one that's long enough to be worth reciting.
fn best_of(coach: Coach, options: [Candidate]) -> Candidate? {
  claim (result is none) == options.is_empty()
  claim if result is some(best) { options.has(best) }

  // She's taken through a weak junction if any trip goes through one.
  claim if result is some(best) {
    every other in options {
      if is_practice(coach, other) { is_practice(coach, best) }
    }
  }

  // While she has more to learn, she's set a trip that she knows only for a weak junction, and only
  // if no trip that she doesn't know goes through one.
  claim if result is some(best) and knows(coach, best) and has_more_to_learn(coach, options) {
    is_practice(coach, best)
      and every other in options { knows(coach, other) or not is_practice(coach, other) }
  }

  // A trip is repeated only if no other would do.
  claim if result is some(best) and is_repeat(coach, best) {
    every other in options {
      is_repeat(coach, other)
        or (is_practice(coach, best)
          and (not is_practice(coach, other) or must_wait(coach, other, best, options)))
    }
  }

  // No new trip has more weakness, unless it has to wait.
  claim if result is some(best) {
    every other in options {
      is_repeat(coach, other)
        or must_wait(coach, other, best, options)
        or passes_owed_on(coach, other) <= passes_owed_on(coach, best)
    }
  }

  is_learning = options.any(trip => coach.is_to_learn(trip.fare.ends()))
  options.max_by(trip => {
    practice = trip.junctions.sum(at => coach.weakness.get(at) else 0)
    (
      practice > 0,
      is_learning and not coach.known.has(trip.fare.ends()),
      not coach.has_just_set(trip.fare.ends()),
      practice,
      trip.junctions.size >= worthwhile_roads,
    )
  })
}

// Returns the weakest junction, leaving out any that are known to be on no trip.
fn junction_to_practise(coach: Coach, survey: Survey) -> JunctionId? {
  coach.weakest_first().first_where(at => survey.trips_through?.has(at) else true)
}

// Returns one landmark for each junction that has any. Those nearest to the junction to practise
// come first, and otherwise the order is random.
fn nearest_first(town: Town, coach: Coach, survey: Survey, edit rng: Rng) -> List<Landmark> {
  claim every landmark in town.landmarks {
    any listed in result { listed.at == landmark.at }
  }

  // Sampling positions, which all differ, lets the proof see that none is left out.
  count = town.landmarks.size
  order = rng.sample(List.filled_by(count, i => i), count)
  proof pigeonhole_in_range(order, i => i, 0, count)
  shuffled = order.map(i => copy town.landmarks[i])
  prove every i in 0..count { shuffled.has(town.landmarks[i]) }
  var landmarks = Map.of(shuffled, landmark => (landmark.at, copy landmark)).values()
  if junction_to_practise(coach, survey) is some(at) {
    centre = town.junctions[at].point
    landmarks.sort_by(landmark => town.junctions[landmark.at].point.metres_to(centre))
  }

  landmarks
}

// Returns the landmarks that are nearest to the junction to practise, and those of a trip through
// it if one is known. The last trip's are always there, since it's likely to pass where she
// slipped.
fn shortlist(town: Town, coach: Coach, survey: Survey, edit rng: Rng) -> List<Landmark> {
  claim if coach.last_fare is some(fare) { result.has(fare.from) and result.has(fare.to) }

  var landmarks = nearest_first(town, coach, survey, edit rng)
  landmarks.truncate(shortlist_size)
  if junction_to_practise(coach, survey) is some(at) and survey.trips_through is some(trips) {
    for landmark in [trips[at].from, trips[at].to] { landmarks.push_unique(landmark) }
  }

  if coach.last_fare is some(fare) {
    for landmark in [fare.from, fare.to] { landmarks.push_unique(landmark) }
  }

  landmarks
}
