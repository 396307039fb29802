// What a learner has done in one town. It knows junctions by name and holds no ids, so that it
// stays true when she corrects her street file.
import json { Json }
import ./coach { Coach, Weakness }
import ./fare { Ends, Fare }
import ./progress
import ./recital { Recital }
import ./town { JunctionId, Landmark, Town }

// One end of a trip, by the names that it had then.
pub data Place { landmark: Text, junction: Text }

type RouteLength = Size where it >= 1

pub data PastTrip {
  from: Place,
  to: Place,
  has_arrived: Bool,
  shortest_metres: RouteLength,
  own_extra_metres: Size,
  slip_count: Size,
}

// A trip that has ended, or with no trip, a mark that she cleared. `passes_owed` has only the
// junctions that this changed, so one that has gone from the street file keeps its mark.
pub data Entry { trip: PastTrip?, passes_owed: Map<Text, Size> }

pub Entry is Json { is_saved = true }

// The oldest entry comes first.
pub data Logbook { entries: List<Entry> = [] }

fn Place.new(town: Town, landmark: Landmark) -> Place {
  Place { landmark: landmark.name, junction: town.junction_name(landmark.at) }
}

pub fn PastTrip.new(recital: Recital) -> PastTrip {
  PastTrip {
    from: Place(recital.town(), recital.from),
    to: Place(recital.town(), recital.to),
    has_arrived: recital.trip.has_arrived(),
    shortest_metres: recital.trip.shortest_metres(),
    own_extra_metres: recital.trip.own_extra_metres,
    slip_count: recital.slips.size,
  }
}

pub fn PastTrip.is_faultless(self) -> Bool { @has_arrived and @slip_count == 0 }

pub fn Entry.new(town: Town, take trip: PastTrip?, before: Coach, after: Coach) -> Entry {
  var passes_owed = Map<Text, Size>()
  for at in before.weakness.keys() + after.weakness.keys() {
    owed = after.weakness.get(at)
    if owed != before.weakness.get(at) { passes_owed[town.junction_name(at)] = owed else 0 }
  }

  Entry { trip, passes_owed }
}

pub fn Logbook.trips(self) -> List<PastTrip> { @entries.filter_map(entry => copy entry.trip) }

// Returns the coach as she left it, for the part of the town that's still there.
pub fn Logbook.coach(self, town: Town) -> Coach {
  Coach(@weakness(town), @known(town), @last_fare(town))
}

fn Logbook.weakness(self, town: Town) -> Map<JunctionId, Weakness> {
  var latest = Map<Text, Size>(), weakness = Map<JunctionId, Weakness>()
  for entry in @entries {
    for name, owed in entry.passes_owed { latest[name] = owed }
  }

  for at in 0..town.junctions.size {
    if latest.get(town.junction_name(at)) is some(owed) and owed > 0 { weakness[at] = owed }
  }

  weakness
}

fn Logbook.known(self, town: Town) -> Set<Ends> {
  ids = Map.of(town.landmarks, landmark => (town.junction_name(landmark.at), landmark.at))
  by_name = progress.known_trips(Set.of(ids.keys()), @trips())
  Set.of(by_name.map(((from, to)) => (ids[from], ids[to])))
}

// Returns none if today's town doesn't have her last trip.
fn Logbook.last_fare(self, town: Town) -> Fare? {
  trip = try (try @entries.last_where(entry => entry.trip is not none)).trip
  Fare { from: try trip.from.landmark_in(town), to: try trip.to.landmark_in(town) }
}

fn Place.landmark_in(self, town: Town) -> Landmark? {
  town.landmarks.first_where(landmark => town.junction_name(landmark.at) == @junction)
}
