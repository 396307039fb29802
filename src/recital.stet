// A learner's attempt at one trip: her calls, the replies to them, and where she went wrong.
import random { Rng }
import ./calls { Call }
import ./guide { drives_on_from, is_drivable, position_after }
import ./moves
import ./navigation { Instruction, Problem }
import ./town { JunctionId, Landmark, Position, Town }
import ./trip { Trip }
import ./wording

pub type Tone = accepted | refused | blocked | hint

// One line of the conversation.
pub data Exchange { said: Text, reply: Text, tone: Tone }

// How many roads she drives before a van is due. None comes before her first.
type RoadCount = Int where it >= 1

pub type Recital {
  pub readonly from: Landmark,
  pub readonly to: Landmark,
  pub readonly trip: Trip,
  pub readonly exchanges: List<Exchange> = [],
  // Where she was refused, needed help or went well out of her way.
  pub readonly slips: Set<JunctionId> = Set(),
  pub readonly has_given_up: Bool = false,
  vans_due: List<RoadCount> = [],
}
  claim @trip.start.at == @from.at and @trip.guide.destination == @to.at
  // No van is on any road of her route, whether it was parked before she drove there or after.
  claim is_drivable(@trip.guide.town, @trip.guide.vans, @trip.start, @trip.route)

// The chance that a trip has a van, and then that it has a second.
const van_chances = [0.5, 0.25]

// Each try to park a van can take a search of the whole town, so a call makes only this many. No
// call in an invented town drives more roads than this.
const van_tries_per_call = 5

// A call may add this much to her extra distance and not be a slip, since nobody can judge so
// little from memory.
const forgiven_metres = 20

pub fn Recital.new(town: Frozen<Town>, take from: Landmark, take to: Landmark) -> Recital {
  trip = Trip.begin(town, from.at, to.at) else panic("a town with a trap is never loaded")
  Recital { from, to, trip }
}

pub fn Recital.plan_vans(edit self, edit rng: Rng) {
  roads = @trip.shortest_route().size
  for chance in van_chances {
    if not rng.chance(chance) { break }
    @vans_due.push(rng.between(1, max(roads - 1, 1)))
  }
}

pub fn Recital.town(self) -> read Town { @trip.guide.town.value }

pub fn Recital.is_over(self) -> Bool { @has_given_up or @trip.has_arrived() }

// Returns the junctions that she drove on from. She can't know which shortest route will be shown,
// so if she arrives with no slip and meets no van, that route's junctions count too.
pub fn Recital.junctions_passed(self) -> Set<JunctionId> {
  claim every at: JunctionId {
    result.has(at)
      == (drives_on_from(@trip.start, @trip.route, at)
        or (@trip.has_arrived()
          and @slips.is_empty()
          and @trip.guide.vans.is_empty()
          and drives_on_from(@trip.start, @trip.shortest_route(), at)))
  }

  driven = departures(@trip.start, @trip.route)
  if not (@trip.has_arrived() and @slips.is_empty() and @trip.guide.vans.is_empty()) {
    return driven
  }

  driven.union(departures(@trip.start, @trip.shortest_route()))
}

fn departures(start: Position, way: [JunctionId]) -> Set<JunctionId> {
  claim every at: JunctionId { result.has(at) == drives_on_from(start, way, at) }

  Set.of(([start.at] + way)[..way.size])
}

// A call that's refused leaves the car where it was.
pub fn Recital.call(edit self, call: Call) {
  require not @is_over()
  claim @exchanges.size == old @exchanges.size + 1
  claim if @exchanges.last()?.tone == :refused { identical(@trip, old @trip) }

  // Meeting a van is never a slip, and nor is a legal call that costs her 20 m or less.
  claim if @exchanges.last()?.tone != :refused
      and @trip.own_extra_metres <= old @trip.own_extra_metres + 20 {
    identical(@slips, old @slips)
  }

  // One that costs her more is a slip at a junction on her route.
  claim if @trip.own_extra_metres > old @trip.own_extra_metres + 20 { @has_slip_on_route() }

  // However many roads it drives, it goes over the whole town, or her whole route, only a few
  // times.
  claim moves.distances_to.calls.size <= 5 and Recital.has_driven_between.calls.size <= 5

  way = navigation.way_for(@town(), @trip.position, @to.at, call) catch mistake {
    if mistake.problem is not :needs_compass { @slips.add(mistake.at else @best_instruction().at) }
    @exchanges.push(Exchange {
      said: call.text(),
      reply: @explain(mistake.problem),
      tone: :refused,
    })

    return
  }

  drive = @drive_along(way)
  if drive.straying_point() is some(at) { @slips.add(at) }
  (reply, tone): (Text, Tone) = match drive.van_before {
    some(beyond) => (@describe_van(beyond), :blocked)
    none => ("You reach {wording.junction(@town(), @trip.position.at)}.", :accepted)
  }

  @exchanges.push(Exchange { said: call.text(), reply, tone })
}

spec fn Recital.has_slip_on_route(self) -> Bool {
  any i in 0..@trip.route.size { @slips.has(position_after(@trip.start, @trip.route, i).at) }
}

// A road that a call drove, and how much the call had added to her extra distance by its far end.
data Step { from: JunctionId, added_metres: Int }

// What came of one call. If a van stopped the car, `van_before` is the junction beyond it.
data Drive { steps: List<Step>, van_before: JunctionId? = none }

// Returns the junction where the call had first cost her more than is forgiven. One call is one
// decision, so no later junction counts against her.
fn Drive.straying_point(self) -> JunctionId? {
  @steps.first_where(step => step.added_metres > forgiven_metres)?.from
}

// The trip ends as soon as the car gets to the destination, even on the way to a later turning.
fn Recital.drive_along(edit self, way: [JunctionId]) -> Drive {
  claim identical(@slips, old @slips)
  claim @accounts_for(result.steps, old @trip.own_extra_metres)

  extra_before = @trip.own_extra_metres
  var steps = List<Step>(), van_tries = 0
  for to in way {
    invariant @accounts_for(steps, extra_before)

    from = @trip.position.at
    @try_due_van(to, edit van_tries)
    @trip.drive(to) catch obstacle {
      match obstacle {
        :van => return Drive { steps, van_before: to }
        :sign(_) => panic("a call's way obeys the signs")
      }
    }

    steps.push(Step { from, added_metres: @trip.own_extra_metres - extra_before })
    if @trip.has_arrived() { break }
  }

  Drive { steps }
}

// The steps are on her route, and the last has all that she has added to her extra distance.
spec fn Recital.accounts_for(self, steps: [Step], extra_before: Int) -> Bool {
  @trip.own_extra_metres - extra_before == (steps.last()?.added_metres else 0)
    and every step in steps {
      step.added_metres <= @trip.own_extra_metres - extra_before
        and drives_on_from(@trip.start, @trip.route, step.from)
    }
}

// If a van is due, and this call has a try left, this tries it on the road to `to`. A van stays due
// until it has been parked.
fn Recital.try_due_van(edit self, to: JunctionId, edit tries: Int) {
  if tries >= van_tries_per_call { return }
  index = @vans_due.find_where(roads => roads <= @trip.route.size) else return
  tries += 1
  if @try_to_park_van(to) { @vans_due.remove(index) }
}

// A van is never on a road that she has driven, or the review would show her driving through it.
fn Recital.try_to_park_van(edit self, to: JunctionId) -> Bool {
  at = @trip.position.at
  if guide.is_blocked(@trip.guide.vans, at, to) or @has_driven_between(at, to) { return false }
  @trip.park_van(to)
}

fn Recital.has_driven_between(self, a: JunctionId, b: JunctionId) -> Bool {
  claim result == any i, to in @trip.route {
    (position_after(@trip.start, @trip.route, i).at == a and to == b)
      or (position_after(@trip.start, @trip.route, i).at == b and to == a)
  }

  var from = @trip.start.at
  for to in @trip.route {
    if (from, to) == (a, b) or (from, to) == (b, a) { return true }
    from = to
  }

  false
}

fn Recital.describe_van(self, to: JunctionId) -> Text {
  at = @trip.position.at
  road = "{@town().junctions[at].roads[to].street}, just {wording.heading(@town(), at, to)} of you"
  place = wording.junction(@town(), at)
  street = @town().street_at(@trip.position) else panic("no van comes before the first road")
  "A badly parked van blocks {road}! You wait on {street}, at {place}."
}

fn Recital.best_instruction(self) -> Instruction {
  navigation.first_instruction(@town(), @trip.position, @to.at, @trip.way_on()).0
}

pub fn Recital.ask_for_hint(edit self) {
  require not @is_over()

  instruction = @best_instruction()
  @slips.add(instruction.at)
  @exchanges.push(Exchange { said: "?", reply: "Try “{instruction.call.text()}”.", tone: :hint })
}

pub fn Recital.give_up(edit self) {
  require not @is_over()

  @slips.add(@best_instruction().at)
  @has_given_up = true
}

fn Recital.explain(self, problem: Problem) -> Text {
  current = @town().street_at(@trip.position)
  place = if current is some(street) { "ahead of you on {street}" } else { "at {@from.name}" }
  match problem {
    :needs_compass => "Set off with north, east, south or west, and a street."
    :street_not_met(street) => "{street} isn't {place}."
    :other_direction(turning) => "{turning.street} doesn't go {turning.direction.name} from there."
    :too_few(turning) => "There aren't that many turnings into {turning.street}."
    :sign(:no_entry, street) => "No entry: {street} is one-way against you."
    :sign(:banned_turn, street) => "A sign bans that turn into {street}."
    :sign(:no_road, _) => panic("a call only finds roads that exist")
    :street_ends => "This street ends here. Name the next one."
    :destination_not_ahead => "{@to.name} isn't {place}."
  }
}
