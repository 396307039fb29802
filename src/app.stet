// The whole program's state, and the moves between its screens. It knows nothing about keys.
import random { Rng }
import ./calls { StreetIndex }
import ./coach { Coach }
import ./dispatcher { Dispatcher }
import ./fare { Ends }
import ./guide
import ./logbook { Entry, Logbook, PastTrip }
import ./progress { Progress }
import ./recital { Recital }
import ./review { Review }
import ./study { Study }
import ./town { JunctionId, Town }

pub type Screen =
  | studying
  | reciting(Recital)
  | reviewing(Frozen<Review>)
  // She goes back to this review, or else to the map.
  | progress(Frozen<Progress>, Frozen<Review>?)

// A save is due from when the logbook has a new entry until main has dealt with it.
pub type Saving = done | due | failed(reason: Text)

// The state is copied at every key, so whatever grows with the town or the logbook is Frozen.
pub type App {
  pub readonly town: Frozen<Town>,
  pub readonly streets: Frozen<StreetIndex>,
  pub readonly screen: Screen = :studying,
  pub readonly coach: Coach,
  pub readonly logbook: Frozen<Logbook>,
  pub readonly trip_count: Int,
  pub saving: Saving = :done,
  pub study: Study,
  // What the learner has typed of her next call.
  pub draft: Text = "",
  dispatcher: Dispatcher,
  rng: Rng,
}

// The seed chooses the trips and the vans. She goes on from where the logbook ends.
pub fn App.new(take town: Town, seed: Int, take logbook: Logbook = Logbook {}) -> App {
  shared_town = Frozen.of(town)
  App {
    coach: logbook.coach(shared_town),
    trip_count: logbook.entries.count(entry => entry.trip is not none),
    logbook: Frozen.of(logbook),
    study: Study(shared_town),
    streets: Frozen.of(StreetIndex(shared_town)),
    town: shared_town,
    dispatcher: Dispatcher(shared_town),
    rng: random.new(seed),
  }
}

pub fn App.start_trip(edit self) {
  fare = @dispatcher.next_fare(edit @coach, edit @rng)
  var recital = Recital(@town, fare.from, fare.to)
  recital.plan_vans(edit @rng)
  @screen = :reciting(recital)
  @draft = ""
  @trip_count += 1
}

// A draft that can't be understood is left to be corrected, and doesn't count as a slip.
pub fn App.submit_draft(edit self) {
  call = calls.parse(@draft, @streets) catch _ { return }
  if edit @screen is :reciting(recital) and not recital.is_over() { recital.call(call) }
  @draft = ""
}

pub fn App.ask_for_hint(edit self) {
  if edit @screen is :reciting(recital) and not recital.is_over() { recital.ask_for_hint() }
}

// If the car hasn't arrived, this gives up.
pub fn App.end_trip(edit self) {
  claim if old @screen is :reciting(recital) and recital.trip.has_arrived() {
    @coach.has_learnt(old @coach, recital.junctions_passed(), recital.slips)
  }

  // A faultless trip with no van counts towards every weak junction that it was set for.
  claim if old @screen is :reciting(recital)
      and recital.trip.has_arrived()
      and recital.slips.is_empty()
      and recital.trip.guide.vans.is_empty() {
    every at: JunctionId {
      if guide.drives_on_from(recital.trip.start, recital.trip.shortest_route(), at) {
        @coach.passes_owed(at) == max((old @coach).passes_owed(at) - 1, 0)
      }
    }
  }

  // She then knows this trip exactly if she arrived with no slip, and the others as she did.
  claim if old @screen is :reciting(recital) {
    every ends: Ends {
      @coach.known.has(ends)
        == if ends == (recital.from.at, recital.to.at) {
          recital.trip.has_arrived() and recital.slips.is_empty()
        } else {
          (old @coach).known.has(ends)
        }
    }
  }

  // The trip is logged once, after those before it, and a save falls due.
  claim if old @screen is :reciting(_) {
    @logbook.entries.size == old @logbook.entries.size + 1
      and identical(@logbook.entries[..@logbook.entries.size - 1], old @logbook.entries[..])
      and @logbook.entries.last()?.trip is not none
      and @saving is :due
  }

  if edit @screen is :reciting(recital) {
    if not recital.is_over() { recital.give_up() }
    before = copy @coach
    trip = PastTrip(recital)
    @coach.record(recital.junctions_passed(), recital.slips)
    @coach.record_attempt((recital.from.at, recital.to.at), trip.is_faultless())
    entry = Entry(@town, trip, before, @coach)
    @screen = :reviewing(Frozen.of(Review(recital)))
    @log(entry)
  }
}

pub fn App.return_to_map(edit self) {
  if @screen is :reviewing(_) {
    @screen = :studying
    @study.clear_selection()
  }
}

pub fn App.clear_mark(edit self) {
  claim every at: JunctionId {
    @coach.passes_owed(at)
      == if (old @study).chosen_weak_junction() == at { 0 } else { (old @coach).passes_owed(at) }
  }

  // It changes no past trip, and adds none.
  claim @logbook.entries.size >= old @logbook.entries.size
    and every i, entry in @logbook.entries { entry.trip == (old @logbook.entries).get(i)?.trip }

  at = @study.chosen_weak_junction() else return
  before = copy @coach
  @coach.clear(at)
  @log(Entry(@town, none, before, @coach))
  @study.report_cleared(@town, at)
}

pub fn App.show_progress(edit self) {
  review: Frozen<Review>? = match @screen {
    :studying => none
    :reviewing(shown) => shown
    :reciting(_) | :progress(_, _) => return
  }

  @screen = :progress(Frozen.of(Progress(@town, @logbook.trips())), review)
}

pub fn App.leave_progress(edit self) {
  :progress(_, review) = @screen else return
  @screen = if review is some(shown) { :reviewing(shown) } else { :studying }
}

fn App.log(edit self, take entry: Entry) {
  @logbook.edit_value(book => book.entries.push(entry))
  @saving = :due
}
