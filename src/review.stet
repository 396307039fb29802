// What the learner is shown after a trip: her route beside the shortest, and the difference.
import extra/tui { Color }
import ./area { Area }
import ./guide { position_after }
import ./map { Leg, Overlay, Pin }
import ./navigation
import ./recital { Recital }
import ./town { JunctionId, Position }
import ./wording

pub data RouteCard { title: Text, overlay: Overlay, directions: Text }

// Both routes are drawn on the same area, so that they can be compared by eye.
pub data Review {
  title: Text,
  area: Area,
  hers: RouteCard,
  shortest: RouteCard,
  verdict: Text,
  slips: List<Text>,
}

// The card's line is unbroken, and goes from `start` along exactly this route.
spec fn RouteCard.draws(self, start: Position, route: [JunctionId]) -> Bool {
  @overlay.legs.size == route.size and every i, leg in @overlay.legs {
    leg.from == position_after(start, route, i).at and leg.to == route[i]
  }
}

pub fn Review.new(recital: Recital) -> Review {
  claim result.hers.draws(recital.trip.start, recital.trip.route)

  // `Trip.shortest_route` claims that this route is legal, and that no legal route is shorter.
  claim result.shortest.draws(recital.trip.start, recital.trip.shortest_route())

  trip = recital.trip
  shortest_route = trip.shortest_route()
  vans = trip.guide.vans.map(van => Leg { from: van.near, to: van.far })
  shown = [trip.start.at] + trip.route + shortest_route + vans.map(van => van.to)

  var hers = card(recital, "Your route", trip.route, trip.driven_metres, :yellow)
  hers.overlay.vans = vans
  hers.overlay.pins = recital.slips.map(at => Pin { at, mark: :weak_junction }) + hers.overlay.pins
  Review {
    title: "{recital.from.name} → {recital.to.name}",
    area: Area.around(shown.map(at => recital.town().junctions[at].point)),
    hers,
    shortest: card(recital, "Shortest", shortest_route, trip.shortest_metres(), :green),
    verdict: verdict(recital),
    slips: recital.slips.map(at => wording.junction(recital.town(), at)),
  }
}

fn card(recital: Recital, name: Str, route: [JunctionId], metres: Int, color: Color) -> RouteCard {
  start = recital.trip.start
  legs = List.filled_by(route.size, i => Leg {
    from: if i == 0 { start.at } else { route[i - 1] },
    to: route[i],
  })

  pins: List<Pin> = [
    Pin { at: recital.from.at, mark: :start, label: recital.from.name },
    Pin { at: recital.to.at, mark: :destination, label: recital.to.name },
  ]

  calls = navigation.directions(recital.town(), start, recital.to.at, route)
  RouteCard {
    title: "{name}: {wording.distance(metres)}",
    overlay: Overlay { legs, leg_color: color, pins, fades_streets: true },
    directions: calls.map(call => call.text()).join(", "),
  }
}

fn verdict(recital: Recital) -> Text {
  trip = recital.trip
  outcome = if recital.has_given_up {
    "You gave up with {wording.distance(trip.guide.distances[trip.position])} to go."
  } else {
    "Route accepted."
  }

  "{outcome} {extra_distance(trip.own_extra_metres, trip.van_extra_metres)}"
}

fn extra_distance(own: Int, vans: Int) -> Text {
  total = "Extra distance: {wording.distance(own + vans)}"
  match (own, vans) {
    (0, 0) => "No extra distance."
    (_, 0) => "{total}."
    (0, _) => "{total}, all of it forced by a van."
    else => "{total}, of which a van forced {wording.distance(vans)}."
  }
}

test extra_distance {
  0, 0     => "No extra distance."
  1200, 0  => "Extra distance: 1,200 m."
  0, 360   => "Extra distance: 360 m, all of it forced by a van."
  100, 360 => "Extra distance: 460 m, of which a van forced 360 m."
}
