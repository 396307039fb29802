// Remembers a learner's weak junctions, and sets trips that go through them.
import bitset { BitSet }
import random { Rng }
import ./fare { Ends, Fare }
import ./guide { Guide }
import ./survey { Survey }
import ./town { JunctionId, Landmark, Position, Town }

// How many more times she has to get through a junction cleanly before it's no longer weak.
pub type Weakness = Int where it >= 1

// A trip that could be set, and the junctions that its shortest route drives on from.
data Candidate { fare: Fare, junctions: List<JunctionId> }

pub type Coach {
  pub readonly weakness: Map<JunctionId, Weakness> = Map(),
  // The trips whose latest attempt was faultless.
  pub readonly known: Frozen<Set<Ends>> = Frozen.of(Set()),
  last_fare: Fare? = none,
  survey: Survey = Survey(),
}

const passes_per_slip = 2

// Comparing trips takes a search for each destination, so a large town offers only this many.
const shortlist_size = 8

// A trip with fewer roads than this is set only if there's no better one.
const worthwhile_roads = 4

pub fn Coach.new(
  take weakness: Map<JunctionId, Weakness> = Map(),
  take known: Set<Ends> = Set(),
  take last_fare: Fare? = none,
) -> Coach {
  Coach { weakness, known: Frozen.of(known), last_fare }
}

pub spec fn Coach.passes_owed(self, at: JunctionId) -> Int { @weakness.get(at) else 0 }

// A slip takes two clean passes to mend, and nothing else changes a junction's weakness.
pub spec fn Coach.has_learnt(
  self,
  before: Coach,
  passed: Set<JunctionId>,
  slips: Set<JunctionId>,
) -> Bool {
  every at: JunctionId {
    @passes_owed(at)
      == if slips.has(at) {
        before.passes_owed(at) + 2
      } else if passed.has(at) {
        max(before.passes_owed(at) - 1, 0)
      } else {
        before.passes_owed(at)
      }
  }
}

// `passed` has the junctions that the trip counts towards, with or without a slip.
pub fn Coach.record(edit self, passed: Set<JunctionId>, slips: Set<JunctionId>) {
  claim @has_learnt(old self, passed, slips)

  for at in passed {
    invariant every other: JunctionId {
      @passes_owed(other)
        == if passed.has(other) and not slips.has(other) and not _rest.has(other) {
          max((old self).passes_owed(other) - 1, 0)
        } else {
          (old self).passes_owed(other)
        }
    }

    if slips.has(at) { continue }
    weakness = @weakness.get(at) else continue
    if weakness > 1 { @weakness[at] = weakness - 1 } else { _ = @weakness.swap_remove(at) }
  }

  spec mended = self
  for at in slips {
    invariant every other: JunctionId {
      @passes_owed(other)
        == mended.passes_owed(other) + if slips.has(other) and not _rest.has(other) { 2 } else { 0 }
    }

    @weakness[at] = (@weakness.get(at) else 0) + passes_per_slip
  }
}

pub fn Coach.record_attempt(edit self, ends: Ends, is_faultless: Bool) {
  claim every other: Ends {
    @known.has(other) == if other == ends { is_faultless } else { (old @known).has(other) }
  }

  if is_faultless {
    _ = @known.edit_value(known => known.add(ends))
  } else if @known.has(ends) {
    _ = @known.edit_value(known => known.swap_remove(ends))
  }
}

pub fn Coach.clear(edit self, at: JunctionId) {
  claim every other: JunctionId {
    @passes_owed(other) == if other == at { 0 } else { (old self).passes_owed(other) }
  }

  _ = @weakness.swap_remove(at)
}

pub fn Coach.weakest_first(self) -> List<JunctionId> {
  @weakness.keys().sorted_by(at => (-@weakness[at], at))
}

fn Coach.has_just_set(self, ends: Ends) -> Bool { @last_fare?.ends() == ends }

fn Coach.is_to_learn(self, ends: Ends) -> Bool { not @known.has(ends) and not @has_just_set(ends) }

spec fn Coach.has_more_to_learn_among(self, landmarks: [Landmark]) -> Bool {
  any from in landmarks {
    any to in landmarks {
      from.at != to.at
        and not @known.has((from.at, to.at))
        and not (@last_fare is some(last) and (last.from.at, last.to.at) == (from.at, to.at))
    }
  }
}

// The options are shuffled, so that chance chooses among trips that are equally good.
pub fn Coach.next_fare(edit self, town: Frozen<Town>, edit rng: Rng) -> Fare {
  claim @last_fare == result and identical(@weakness, old @weakness)
  claim identical(@known, old @known)

  // With no weak junction, nothing that she knows comes round again while she has more to learn.
  claim if @weakness.is_empty() and (old self).has_more_to_learn_among(town.landmarks) {
    not @known.has((result.from.at, result.to.at))
  }

  var options = candidates(town, @shortlist(town, edit rng))
  if @survey.trips_through is none and @misses_every_weak_junction(options) {
    @survey.cover_town(town)
    options = candidates(town, @shortlist(town, edit rng))
  }

  if @missing_trip(town, options, edit rng) is some(fare) {
    options.append(candidates(town, [fare.from, fare.to]))
  }

  rng.shuffle(edit options)
  best = @best_of(options) else panic("a town has landmarks at two junctions")
  @last_fare = best.fare
  best.fare
}

fn Coach.misses_every_weak_junction(self, options: [Candidate]) -> Bool {
  not @weakness.is_empty() and not options.any(trip => trip.junctions.any(at => @weakness.has(at)))
}

// A shortlist can miss all that she has left to learn, or all of that which goes through a weak
// junction. This returns such a trip if it does.
fn Coach.missing_trip(edit self, town: Town, options: [Candidate], edit rng: Rng) -> Fare? {
  weak = BitSet.of(@weakness.keys())
  practice =
    options.filter(trip => trip.junctions.any(at => weak.has(at))).map(trip => copy trip.fare)
  if practice.any(fare => @is_to_learn(fare.ends())) { return none }
  if practice.is_empty() and options.any(trip => @is_to_learn(trip.fare.ends())) { return none }

  landmarks = @nearest_first(town, edit rng)
  fallback = try @first_to_learn(landmarks)

  // By now the options go through a weak junction if any trip does.
  if practice.is_empty() { return fallback }

  // Other trips to the same places are likely to go the same way.
  likeliest_first = practice.map(fare => copy fare.to) + landmarks

  // This is a copy, since the search reads the rest of the coach while it edits the survey.
  var survey = copy @survey
  found = survey.find_trip(town, likeliest_first, weak, ends => @is_to_learn(ends))
  @survey = survey
  found else fallback
}

// This passes over no more trips than she knows, and one more, however many landmarks there are.
fn Coach.first_to_learn(self, landmarks: [Landmark]) -> Fare? {
  claim (result is not none) == @has_more_to_learn_among(landmarks)
  claim if result is some(fare) { fare.from.at != fare.to.at and @is_to_learn(fare.ends()) }

  for to in landmarks {
    for from in landmarks {
      if from.at != to.at and @is_to_learn((from.at, to.at)) { return Fare { from, to } }
    }
  }

  none
}

// Returns every trip between two of the landmarks.
fn candidates(town: Frozen<Town>, landmarks: [Landmark]) -> List<Candidate> {
  claim every to in landmarks {
    every from in landmarks {
      from.at == to.at or any trip in result { trip.fare == Fare { from, to } }
    }
  }

  var options = List<Candidate>()
  for to in landmarks {
    guide = Guide.find(town, to.at, []) else panic("a town with a trap is never loaded")
    for from in landmarks {
      start = Position { at: from.at }
      if from.at == to.at { continue }
      if not guide.distances.has(start) { panic("a town with a trap is never loaded") }
      way = guide.shortest_way(start)
      options.push(Candidate {
        fare: Fare { from, to },
        junctions: [from.at] + way[..way.size - 1],
      })
    }
  }

  options
}

spec fn Coach.is_practice(self, trip: Candidate) -> Bool {
  any at in trip.junctions { @weakness.has(at) }
}

spec fn Coach.is_repeat(self, trip: Candidate) -> Bool {
  @last_fare is some(last) and (last.from.at, last.to.at) == (trip.fare.from.at, trip.fare.to.at)
}

spec fn Coach.passes_owed_on(self, trip: Candidate) -> Int {
  trip.junctions.sum(at => @passes_owed(at))
}

spec fn Coach.knows(self, trip: Candidate) -> Bool {
  @known.has((trip.fare.from.at, trip.fare.to.at))
}

// There's a trip that she doesn't know, besides the one that she has just driven.
spec fn Coach.has_more_to_learn(self, options: [Candidate]) -> Bool {
  any trip in options { not @knows(trip) and not @is_repeat(trip) }
}

// `other` has to wait, because she knows it and doesn't know `best`.
spec fn Coach.must_wait(self, other: Candidate, best: Candidate, options: [Candidate]) -> Bool {
  @has_more_to_learn(options) and @knows(other) and not @knows(best)
}

// Prefers a trip whose shortest route has a weak junction, then one that she doesn't know while she
// has more to learn, then one that she hasn't just driven, then the one with the most weakness, and
// then one that's long enough to be worth reciting.
fn Coach.best_of(self, options: [Candidate]) -> Candidate? {
  claim (result is none) == options.is_empty()
  claim if result is some(best) { options.has(best) }

  // She's taken through a weak junction if any trip goes through one.
  claim if result is some(best) {
    every other in options {
      if @is_practice(other) { @is_practice(best) }
    }
  }

  // While she has more to learn, she's set a trip that she knows only for a weak junction, and only
  // if no trip that she doesn't know goes through one.
  claim if result is some(best) and @knows(best) and @has_more_to_learn(options) {
    @is_practice(best) and every other in options { @knows(other) or not @is_practice(other) }
  }

  // A trip is repeated only if no other would do.
  claim if result is some(best) and @is_repeat(best) {
    every other in options {
      @is_repeat(other)
        or (@is_practice(best) and (not @is_practice(other) or @must_wait(other, best, options)))
    }
  }

  // No new trip has more weakness, unless it has to wait.
  claim if result is some(best) {
    every other in options {
      @is_repeat(other)
        or @must_wait(other, best, options)
        or @passes_owed_on(other) <= @passes_owed_on(best)
    }
  }

  is_learning = options.any(trip => @is_to_learn(trip.fare.ends()))
  options.max_by(trip => {
    practice = trip.junctions.sum(at => @weakness.get(at) else 0)
    (
      practice > 0,
      is_learning and not @known.has(trip.fare.ends()),
      not @has_just_set(trip.fare.ends()),
      practice,
      trip.junctions.size >= worthwhile_roads,
    )
  })
}

// Returns the weakest junction, leaving out any that are known to be on no trip.
fn Coach.junction_to_practise(self) -> JunctionId? {
  @weakest_first().first_where(at => @survey.trips_through?.has(at) else true)
}

// Returns one landmark for each junction that has any. Those nearest to the junction to practise
// come first, and otherwise the order is random.
fn Coach.nearest_first(self, town: Town, edit rng: Rng) -> List<Landmark> {
  claim every landmark in town.landmarks {
    any listed in result { listed.at == landmark.at }
  }

  // Sampling positions, which all differ, lets the proof see that none is left out.
  count = town.landmarks.size
  order = rng.sample(List.filled_by(count, i => i), count)
  proof pigeonhole_in_range(order, i => i, 0, count)
  shuffled = order.map(i => copy town.landmarks[i])
  prove every i in 0..count { shuffled.has(town.landmarks[i]) }
  var landmarks = Map.of(shuffled, landmark => (landmark.at, copy landmark)).values()
  if @junction_to_practise() is some(at) {
    centre = town.junctions[at].point
    landmarks.sort_by(landmark => town.junctions[landmark.at].point.metres_to(centre))
  }

  landmarks
}

// Returns the landmarks that are nearest to the junction to practise, and those of a trip through
// it if one is known. The last trip's are always there, since it's likely to pass where she
// slipped.
fn Coach.shortlist(self, town: Town, edit rng: Rng) -> List<Landmark> {
  claim if @last_fare is some(fare) { result.has(fare.from) and result.has(fare.to) }

  var landmarks = @nearest_first(town, edit rng)
  landmarks.truncate(shortlist_size)
  if @junction_to_practise() is some(at) and @survey.trips_through is some(trips) {
    for landmark in [trips[at].from, trips[at].to] { landmarks.push_unique(landmark) }
  }

  if @last_fare is some(fare) {
    for landmark in [fare.from, fare.to] { landmarks.push_unique(landmark) }
  }

  landmarks
}
