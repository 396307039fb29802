// A slow model of the choice of the next trip, and what its tests share.
import random { Rng }
import ./coach { Coach, Weakness }
import ./fare { Ends }
import ./guide { Guide }
import ./town { JunctionId, Position, Town }

// Returns each trip in town, and the junctions that its shown route drives on from.
pub fn all_trips(town: Frozen<Town>) -> Map<Ends, List<JunctionId>> {
  var trips = Map<Ends, List<JunctionId>>()
  for to in town.landmarks {
    guide = Guide.find(town, to.at, []) else panic("a trap")
    for from in town.landmarks {
      route = [from.at] + guide.shortest_way(Position { at: from.at })
      if from.at != to.at { trips[(from.at, to.at)] = route[..route.size - 1] }
    }
  }

  trips
}

// A slow model of a learner's record, and of the trips that she may be set.
pub data Pupil { trips: Map<Ends, List<JunctionId>>, known: Set<Ends>, last: Ends? = none }

// Keeps the trips that pass the test, unless none does.
fn preferring(trips: [Ends], is_better: fn(Ends) -> Bool) -> List<Ends> {
  if trips.any(is_better) { trips.filter(is_better) } else { copy trips }
}

fn Pupil.has_more_to_learn(self) -> Bool {
  @trips.keys().any(ends => not @known.has(ends) and @last != ends)
}

// Returns the trips that the rules allow in a town of any size.
pub fn Pupil.allowed(self, weakness: Map<JunctionId, Weakness>) -> List<Ends> {
  practice = preferring(@trips.keys(), ends => @trips[ends].any(at => weakness.has(at)))
  if not @has_more_to_learn() { return practice }
  preferring(preferring(practice, ends => not @known.has(ends)), ends => @last != ends)
}

// Returns the best of those, which is what she's set in a town of eight landmarks or fewer.
pub fn Pupil.best(self, weakness: Map<JunctionId, Weakness>) -> List<Ends> {
  fresh = preferring(@allowed(weakness), ends => @last != ends)
  owed = Map.of(fresh, ends => (ends, @trips[ends].sum(at => weakness.get(at) else 0)))
  most = owed.values().max()
  preferring(fresh.filter(ends => owed[ends] == most), ends => @trips[ends].size >= 4)
}

pub fn Pupil.drive(edit self, edit coach: Coach, ends: Ends, slip: JunctionId?) {
  coach.record(Set.of(@trips[ends]), if slip is some(at) { Set.of([at]) } else { Set() })
  coach.record_attempt(ends, slip is none)
  if slip is none { @known.add(ends) } else { @known.swap_remove(ends) }
  @last = ends
}

// A pupil who knows all but this many of the town's trips.
pub fn pupil_in(town: Frozen<Town>, unknown_count: Size, edit rng: Rng) -> Pupil {
  trips = all_trips(town)
  Pupil { known: Set.of(rng.sample(trips.keys(), max(trips.size - unknown_count, 0))), trips }
}

// Where she slips on each of several trips, if she does.
pub type Slips = List<u8?> where it.size <= 12

// The slips on each of several trips.
pub type Lessons = List<List<u8>> where it.size <= 8
