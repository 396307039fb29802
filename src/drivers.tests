// Learners for tests to send on a trip.
import ./calls { Call }
import ./models
import ./navigation
import ./recital { Recital }
import ./town { JunctionId }

// What a learner does next. A choice picks among the roads that the signs allow.
pub type Move = best | wander(u8)
pub type Moves = List<Move> where it.size <= 20

// Returns every junction that she has been to, in order, beginning with the first.
pub fn route_of(recital: Recital) -> List<JunctionId> { [recital.from.at] + recital.trip.route }

pub fn vans_of(recital: Recital) -> List<(JunctionId, JunctionId)> {
  recital.trip.guide.vans.map(van => (van.near, van.far))
}

// Returns the first call for a legal way on.
pub fn call_along(recital: Recital, way: [JunctionId]) -> Call {
  navigation.first_instruction(recital.town(), recital.trip.position, recital.to.at, way).0.call
}

pub fn call_for(recital: Recital, move: Move) -> Call {
  :wander(choice) = move else return call_along(recital, recital.trip.way_on())
  options = models.ways_on(recital.town(), route_of(recital))
  call_along(recital, [options[Int(choice) % options.size]])
}

pub fn take_the_best_way(edit recital: Recital) {
  while not recital.is_over() { recital.call(call_for(recital, :best)) }
}
