// What a learner has done in one town. It knows junctions by name and holds no ids, so that it
// stays true when she corrects her street file.
import ./recital { Recital }
import ./town { Landmark, Town }

// One end of a trip, by the names that it had then.
pub data Place { landmark: Text, junction: Text }

type RouteLength = Size where it >= 1

pub data PastTrip {
  from: Place,
  to: Place,
  has_arrived: Bool,
  shortest_metres: RouteLength,
  own_extra_metres: Size,
  slip_count: Size,
}

// The oldest trip comes first.
pub data Logbook { trips: List<PastTrip> = [] }

fn Place.new(town: Town, landmark: Landmark) -> Place {
  Place { landmark: landmark.name, junction: town.junction_name(landmark.at) }
}

pub fn PastTrip.new(recital: Recital) -> PastTrip {
  PastTrip {
    from: Place(recital.town(), recital.from),
    to: Place(recital.town(), recital.to),
    has_arrived: recital.trip.has_arrived(),
    shortest_metres: recital.trip.shortest_metres(),
    own_extra_metres: recital.trip.own_extra_metres,
    slip_count: recital.slips.size,
  }
}

pub fn PastTrip.is_faultless(self) -> Bool { @has_arrived and @slip_count == 0 }
