// The figures that tell a learner whether she's improving.
import ./logbook { PastTrip }
import ./town { Town }

pub data Progress {
  // The oldest comes first.
  trips: List<PastTrip>,
  arrived: Size,
  faultless: Size,
  known: Size,
  trips_in_town: Int,
  // Her own extra distance over her latest arrivals, and those before. It's none if there are none.
  recent_percent: Int?,
  earlier_percent: Int?,
}

const arrivals_compared = 10

pub fn Progress.new(town: Town, take trips: List<PastTrip>) -> Progress {
  ends = Set.of(town.landmarks.map(landmark => town.junction_name(landmark.at)))
  arrivals = trips.filter(trip => trip.has_arrived)
  recent = arrivals.last_items(arrivals_compared)
  earlier = arrivals[..arrivals.size - recent.size].last_items(arrivals_compared)
  Progress {
    arrived: arrivals.size,
    faultless: trips.count(trip => trip.is_faultless()),
    known: known_trips(ends, trips).size,
    trips_in_town: ends.size * (ends.size - 1),
    recent_percent: extra_percent(recent),
    earlier_percent: extra_percent(earlier),
    trips,
  }
}

spec fn was_last_faultless(trips: [PastTrip], way: (Text, Text)) -> Bool {
  last = trips.last() else return false
  if last.from.junction == way.0 and last.to.junction == way.1 {
    return last.has_arrived and last.slip_count == 0
  }

  was_last_faultless(trips[..trips.size - 1], way)
}

// Returns each trip between two of these junctions whose latest attempt was faultless.
pub fn known_trips(ends: Set<Text>, trips: [PastTrip]) -> Set<(Text, Text)> {
  claim every way: (Text, Text) {
    result.has(way) == (ends.has(way.0) and ends.has(way.1) and was_last_faultless(trips, way))
  }

  var known = Set<(Text, Text)>()
  for i, trip in trips {
    invariant every other: (Text, Text) {
      known.has(other)
        == (ends.has(other.0) and ends.has(other.1) and was_last_faultless(trips[..i], other))
    }

    way = (copy trip.from.junction, copy trip.to.junction)
    if not ends.has(way.0) or not ends.has(way.1) { continue }
    if trip.is_faultless() { known.add(way) } else { known.swap_remove(way) }
  }

  known
}

fn extra_percent(arrivals: [PastTrip]) -> Int? {
  claim (result is none) == arrivals.is_empty()

  // It's the nearest whole percent, and a half goes up.
  claim if result is some(percent) {
    (2 * percent - 1) * arrivals.sum(trip => trip.shortest_metres)
      <= 200 * arrivals.sum(trip => trip.own_extra_metres)
      < (2 * percent + 1) * arrivals.sum(trip => trip.shortest_metres)
  }

  if arrivals.is_empty() { return none }
  extra = arrivals.sum(trip => trip.own_extra_metres)
  shortest = arrivals.sum(trip => trip.shortest_metres)
  extra.mul_div(100, shortest, :half_up) else panic("no route is that long")
}
