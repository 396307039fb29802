import ./logbook { Place }
import ./street_file

// Two landmarks share a, and there's none at d.
fn terrace() -> Town {
  street_file.parse("""
    junction a: 0 0
    junction b: 100 0
    junction c: 200 0
    junction d: 300 0
    street High Street: a b c d
    landmark Inn: a
    landmark Bank: a
    landmark Pier: b
    landmark Zoo: c
    """).town
}

fn faultless(from: Str = "a", to: Str = "b") -> PastTrip {
  PastTrip {
    from: Place { landmark: "Old {from}", junction: from },
    to: Place { landmark: "Old {to}", junction: to },
    has_arrived: true,
    shortest_metres: 1000,
    own_extra_metres: 0,
    slip_count: 0,
  }
}

fn astray(metres: Size) -> PastTrip { PastTrip { ..faultless(), own_extra_metres: metres } }

fn given_up() -> PastTrip {
  PastTrip { ..astray(900), has_arrived: false, slip_count: 1 }
}

test "a town's trips count each way, and once however many landmarks share an end" {
  expect Progress(terrace(), []).trips_in_town == 6
}

test "she knows a trip if her latest attempt at it, in that direction, was faultless" {
  slipped = PastTrip { ..faultless(), slip_count: 1 }
  expect Progress(terrace(), [slipped, faultless(), faultless()]).known == 1
  expect Progress(terrace(), [faultless(), each(slipped, given_up())]).known == 0
  expect Progress(terrace(), [faultless("b", "a"), slipped]).known == 1
}

test "a trip that today's town doesn't have is still driven, but isn't known" {
  progress = Progress(terrace(), [each(faultless("a", "d"), faultless("gone", "a"))])
  expect (progress.trips.size, progress.faultless, progress.known) == (1, 1, 0)
}

test "a share is rounded to a whole percent, with halves up" {
  (metres, percent) = each((0, 0), (4, 0), (5, 1), (25, 3), (2504, 250))
  expect extra_percent([astray(metres)]) == percent
}

test "the last ten arrivals are compared with the ten before" {
  trips = [astray(9000)] + List.filled(10, astray(200)) + List.filled(10, astray(100))
  progress = Progress(terrace(), trips + [given_up()])
  expect progress.recent_percent == 10 and progress.earlier_percent == 20
  expect Progress(terrace(), trips[..10]).earlier_percent is none
  expect Progress(terrace(), trips[..11]).earlier_percent == 900
  expect Progress(terrace(), [given_up()]).recent_percent is none
}

data Attempt { from: u8, step: u8, has_arrived: Bool, has_slip: Bool, metres: u8, extra: u8 }

// Counts up until the share is less than half a percent above.
fn slow_percent(trips: [PastTrip]) -> Int? {
  if trips.is_empty() { return none }
  var percent = 0, extra = 0, shortest = 0
  for trip in trips {
    extra += trip.own_extra_metres
    shortest += trip.shortest_metres
  }

  while (2 * percent + 1) * shortest <= 200 * extra { percent += 1 }
  percent
}

test "the figures match a slow count, for any history" (attempts: List<Attempt>) {
  names = ["a", "b", "c", "d"]
  trips = attempts.map(attempt => PastTrip {
    ..faultless(names[attempt.from % 4], names[(attempt.from % 4 + 1 + attempt.step % 3) % 4]),
    has_arrived: attempt.has_arrived,
    shortest_metres: Int(attempt.metres) + 1,
    own_extra_metres: attempt.extra,
    slip_count: if attempt.has_slip { 2 } else { 0 },
  })

  var known = 0
  for (from, to) in [("a", "b"), ("b", "a"), ("a", "c"), ("c", "a"), ("b", "c"), ("c", "b")] {
    latest = trips.last_where(trip => trip.from.junction == from and trip.to.junction == to)
    if latest is some(trip) and trip.has_arrived and trip.slip_count == 0 { known += 1 }
  }

  newest = trips.reversed().filter(trip => trip.has_arrived)
  expect Progress(terrace(), trips) == Progress {
    trips,
    arrived: attempts.count(attempt => attempt.has_arrived),
    faultless: attempts.count(attempt => attempt.has_arrived and not attempt.has_slip),
    known,
    trips_in_town: 6,
    recent_percent: slow_percent(newest.first_items(10)),
    earlier_percent: slow_percent(newest[min(10, newest.size)..min(20, newest.size)]),
  }
}
