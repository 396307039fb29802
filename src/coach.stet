// A learner's record: her weak junctions, the trips that she knows, and the last that she was set.
import ./fare { Ends, Fare }
import ./town { JunctionId, Landmark }

// How many more times she has to get through a junction cleanly before it's no longer weak.
pub type Weakness = Int where it >= 1

pub type Coach {
  pub readonly weakness: Map<JunctionId, Weakness> = Map(),
  // The trips whose latest attempt was faultless.
  pub readonly known: Frozen<Set<Ends>> = Frozen.of(Set()),
  pub readonly last_fare: Fare? = none,
}

const passes_per_slip = 2

pub fn Coach.new(
  take weakness: Map<JunctionId, Weakness> = Map(),
  take known: Set<Ends> = Set(),
  take last_fare: Fare? = none,
) -> Coach {
  Coach { weakness, known: Frozen.of(known), last_fare }
}

pub spec fn Coach.passes_owed(self, at: JunctionId) -> Int { @weakness.get(at) else 0 }

// A slip takes two clean passes to mend, and nothing else changes a junction's weakness.
pub spec fn Coach.has_learnt(
  self,
  before: Coach,
  passed: Set<JunctionId>,
  slips: Set<JunctionId>,
) -> Bool {
  every at: JunctionId {
    @passes_owed(at)
      == if slips.has(at) {
        before.passes_owed(at) + 2
      } else if passed.has(at) {
        max(before.passes_owed(at) - 1, 0)
      } else {
        before.passes_owed(at)
      }
  }
}

// `passed` has the junctions that the trip counts towards, with or without a slip.
pub fn Coach.record(edit self, passed: Set<JunctionId>, slips: Set<JunctionId>) {
  claim @has_learnt(old self, passed, slips)

  for at in passed {
    invariant every other: JunctionId {
      @passes_owed(other)
        == if passed.has(other) and not slips.has(other) and not _rest.has(other) {
          max((old self).passes_owed(other) - 1, 0)
        } else {
          (old self).passes_owed(other)
        }
    }

    if slips.has(at) { continue }
    weakness = @weakness.get(at) else continue
    if weakness > 1 { @weakness[at] = weakness - 1 } else { _ = @weakness.swap_remove(at) }
  }

  spec mended = self
  for at in slips {
    invariant every other: JunctionId {
      @passes_owed(other)
        == mended.passes_owed(other) + if slips.has(other) and not _rest.has(other) { 2 } else { 0 }
    }

    @weakness[at] = (@weakness.get(at) else 0) + passes_per_slip
  }
}

pub fn Coach.record_attempt(edit self, ends: Ends, is_faultless: Bool) {
  claim every other: Ends {
    @known.has(other) == if other == ends { is_faultless } else { (old @known).has(other) }
  }

  if is_faultless {
    _ = @known.edit_value(known => known.add(ends))
  } else if @known.has(ends) {
    _ = @known.edit_value(known => known.swap_remove(ends))
  }
}

pub fn Coach.clear(edit self, at: JunctionId) {
  claim every other: JunctionId {
    @passes_owed(other) == if other == at { 0 } else { (old self).passes_owed(other) }
  }

  _ = @weakness.swap_remove(at)
}

pub fn Coach.weakest_first(self) -> List<JunctionId> {
  @weakness.keys().sorted_by(at => (-@weakness[at], at))
}

pub fn Coach.record_fare(edit self, take fare: Fare) { @last_fare = fare }

pub fn Coach.has_just_set(self, ends: Ends) -> Bool { @last_fare?.ends() == ends }

pub fn Coach.is_to_learn(self, ends: Ends) -> Bool {
  not @known.has(ends) and not @has_just_set(ends)
}

pub spec fn Coach.has_more_to_learn_among(self, landmarks: [Landmark]) -> Bool {
  any from in landmarks {
    any to in landmarks {
      from.at != to.at
        and not @known.has((from.at, to.at))
        and not (@last_fare is some(last) and (last.from.at, last.to.at) == (from.at, to.at))
    }
  }
}
