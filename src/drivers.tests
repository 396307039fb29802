// Learners for tests to send on a trip.
import ./calls { Call, StreetIndex }
import ./fare { Ends }
import ./models
import ./navigation
import ./recital { Recital }
import ./town { JunctionId, Town }
import ./trip { Trip }

// What a learner does next. A choice picks among the roads that the signs allow.
pub type Move = best | wander(u8)
pub type Moves = List<Move> where it.size <= 20

// Returns every junction that she has been to, in order, beginning with the first.
pub fn route_of(recital: Recital) -> List<JunctionId> { [recital.from.at] + recital.trip.route }

pub fn vans_of(recital: Recital) -> List<(JunctionId, JunctionId)> {
  recital.trip.guide.vans.map(van => (van.near, van.far))
}

// Returns the first call for a legal way on.
pub fn call_along(recital: Recital, way: [JunctionId]) -> Call {
  navigation.first_instruction(recital.town(), recital.trip.position, recital.to.at, way).0.call
}

pub fn next_junction(recital: Recital, move: Move) -> JunctionId {
  :wander(choice) = move else return recital.trip.way_on()[0]
  options = models.ways_on(recital.town(), route_of(recital))
  options[Int(choice) % options.size]
}

// The best call may cover several roads, and any other covers one.
pub fn call_for(recital: Recital, move: Move) -> Call {
  call_along(
    recital,
    if move is :best { recital.trip.way_on() } else { [next_junction(recital, move)] },
  )
}

// Makes each call in a list such as "east abbey, right mill". "?" asks for a hint. It panics if the
// trip is over before the list is.
pub fn type_calls(edit recital: Recital, typed: Str) {
  for part in typed.split(',') {
    if part.trim() == "?" {
      recital.ask_for_hint()
    } else if not part.is_blank() {
      recital.call(calls.parse(part, StreetIndex(recital.town())))
    }
  }
}

// Returns the junctions that a perfect driver drives on from.
pub fn junctions_on(town: Frozen<Town>, ends: Ends) -> List<JunctionId> {
  (from, to) = ends
  trip = Trip.begin(town, from, to) else panic("a trap")
  ([from] + trip.shortest_route()).filter(at => at != to)
}
