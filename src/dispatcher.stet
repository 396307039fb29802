// Sets the next trip. `best_of` has the five steps that README.md gives under "The next trip".
import random { Rng }
import ./choices { Candidate }
import ./coach { Coach }
import ./fare { Fare }
import ./survey { Survey }
import ./town { Town }

pub type Dispatcher { town: Frozen<Town>, survey: Survey = Survey() }

// A trip with fewer roads than this is set only if there's no better one.
const worthwhile_roads = 4

pub fn Dispatcher.new(take town: Frozen<Town>) -> Dispatcher { Dispatcher { town } }

// The options are shuffled, so that chance chooses among trips that are equally good.
pub fn Dispatcher.next_fare(edit self, edit coach: Coach, edit rng: Rng) -> Fare {
  claim coach.last_fare == result and identical(coach.weakness, old coach.weakness)
  claim identical(coach.known, old coach.known)

  // With no weak junction, nothing that she knows comes round again while she has more to learn.
  claim if coach.weakness.is_empty() and (old coach).has_more_to_learn_among(old @town.landmarks) {
    not coach.known.has((result.from.at, result.to.at))
  }

  var options = choices.gather(@town, coach, edit @survey, edit rng)
  rng.shuffle(edit options)
  best = best_of(coach, options) else panic("a town has landmarks at two junctions")
  coach.record_fare(best.fare)
  best.fare
}

// Each step narrows the choice, unless it would leave no trip.
fn best_of(coach: Coach, options: [Candidate]) -> Candidate? {
  claim (result is none) == options.is_empty()
  claim if result is some(best) { options.has(best) }

  // She's taken through a weak junction if any trip goes through one.
  claim if result is some(best) {
    every other in options {
      if is_practice(coach, other) { is_practice(coach, best) }
    }
  }

  // While she has more to learn, she's set a trip that she knows only for a weak junction, and only
  // if no trip that she doesn't know goes through one.
  claim if result is some(best) and knows(coach, best) and has_more_to_learn(coach, options) {
    is_practice(coach, best)
      and every other in options { knows(coach, other) or not is_practice(coach, other) }
  }

  // A trip is repeated only if no other would do.
  claim if result is some(best) and is_repeat(coach, best) {
    every other in options {
      is_repeat(coach, other)
        or (is_practice(coach, best)
          and (not is_practice(coach, other) or must_wait(coach, other, best, options)))
    }
  }

  // No new trip has more weakness, unless it has to wait.
  claim if result is some(best) {
    every other in options {
      is_repeat(coach, other)
        or must_wait(coach, other, best, options)
        or passes_owed_on(coach, other) <= passes_owed_on(coach, best)
    }
  }

  is_learning = options.any(trip => coach.is_to_learn(trip.fare.ends()))
  options.max_by(trip => {
    passes_owed = trip.junctions.sum(at => coach.weakness.get(at) else 0)
    (
      // 1. It goes through a weak junction.
      passes_owed > 0,
      // 2. She doesn't know it, and has more to learn than her last trip.
      is_learning and not coach.known.has(trip.fare.ends()),
      // 3. She hasn't just driven it.
      not coach.has_just_set(trip.fare.ends()),
      // 4. Its junctions need the most clean passes. One that it passes twice counts twice.
      passes_owed,
      // 5. It's long enough to be worth reciting.
      trip.junctions.size >= worthwhile_roads,
    )
  })
}

spec fn is_practice(coach: Coach, trip: Candidate) -> Bool {
  any at in trip.junctions { coach.weakness.has(at) }
}

spec fn is_repeat(coach: Coach, trip: Candidate) -> Bool {
  coach.last_fare is some(last)
    and (last.from.at, last.to.at) == (trip.fare.from.at, trip.fare.to.at)
}

spec fn passes_owed_on(coach: Coach, trip: Candidate) -> Int {
  trip.junctions.sum(at => coach.passes_owed(at))
}

spec fn knows(coach: Coach, trip: Candidate) -> Bool {
  coach.known.has((trip.fare.from.at, trip.fare.to.at))
}

// There's a trip that she doesn't know, besides the one that she has just driven.
spec fn has_more_to_learn(coach: Coach, options: [Candidate]) -> Bool {
  any trip in options { not knows(coach, trip) and not is_repeat(coach, trip) }
}

// `other` has to wait, because she knows it and doesn't know `best`.
spec fn must_wait(coach: Coach, other: Candidate, best: Candidate, options: [Candidate]) -> Bool {
  has_more_to_learn(coach, options) and knows(coach, other) and not knows(coach, best)
}
