// A trip that a learner can be set, from one landmark to another.
import ./town { JunctionId, Landmark }

pub data Fare { from: Landmark, to: Landmark }

// The junctions at a trip's start and finish. Landmarks can share a junction, and another name for
// one end doesn't make a new trip.
pub type Ends = (JunctionId, JunctionId)

pub fn Fare.ends(self) -> Ends { (@from.at, @to.at) }
