// The figures that tell a learner whether she's improving.
import ./logbook { PastTrip }
import ./town { Town }

pub data Progress {
  // The oldest comes first.
  trips: List<PastTrip>,
  arrived: Size,
  faultless: Size,
  known: Size,
  trips_in_town: Int,
  // Her own extra distance over her latest arrivals, and those before. It's none if there are none.
  recent_percent: Int?,
  earlier_percent: Int?,
}

const arrivals_compared = 10

pub fn Progress.new(town: Town, take trips: List<PastTrip>) -> Progress {
  ends = Set.of(town.landmarks.map(landmark => town.junction_name(landmark.at)))
  arrivals = trips.filter(trip => trip.has_arrived)
  recent = arrivals.last_items(arrivals_compared)
  earlier = arrivals[..arrivals.size - recent.size].last_items(arrivals_compared)
  Progress {
    arrived: arrivals.size,
    faultless: trips.count(trip => trip.is_faultless()),
    known: known_trips(ends, trips).size,
    trips_in_town: ends.size * (ends.size - 1),
    recent_percent: extra_percent(recent),
    earlier_percent: extra_percent(earlier),
    trips,
  }
}

// Returns each trip between two of these junctions whose latest attempt was faultless.
fn known_trips(ends: Set<Text>, trips: [PastTrip]) -> Set<(Text, Text)> {
  var known = Set<(Text, Text)>()
  for trip in trips {
    way = (copy trip.from.junction, copy trip.to.junction)
    if not ends.has(way.0) or not ends.has(way.1) { continue }
    if trip.is_faultless() { known.add(way) } else { known.swap_remove(way) }
  }

  known
}

fn extra_percent(arrivals: [PastTrip]) -> Int? {
  if arrivals.is_empty() { return none }
  extra = arrivals.sum(trip => trip.own_extra_metres)
  shortest = arrivals.sum(trip => trip.shortest_metres)
  extra.mul_div(100, shortest, :half_up) else panic("no route is that long")
}
