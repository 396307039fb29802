import ./towns { ribbon }

// No town here has this junction. A search replaces the one before it, and so loses this mark.
const mark = 99

// Only trips eastwards from `first_start` on are wanted. Returns the ends of one through `at`, and
// how many destinations had to be searched.
fn Survey.look_for(edit self, town: Town, at: JunctionId, first_start: Int = 20) -> (Ends?, Int) {
  @searches.edit_value(searches => for _, edit search in searches { search.passed.add(mark) })
  found =
    @find_trip(town, town.landmarks, BitSet.of([at]), ((from, to)) => first_start <= from < to)
  (found?.ends(), @searches.count((_, search) => not search.passed.has(mark)))
}

test "a search stops at the first trip, and doesn't go over the same ground again" {
  town = ribbon(40)
  var survey = Survey()
  expect survey.look_for(town, 25) == ((20, 26), 27)
  expect survey.look_for(town, 5) == (none, 13)
  expect survey.look_for(town, 6) == (none, 0)
  expect survey.look_for(town, 30) == ((20, 31), 1)
}

test "a search doesn't go over what covering the whole town has ruled out" {
  town = ribbon(40)
  var survey = Survey()
  survey.cover_town(town)
  expect survey.look_for(town, 0) == (none, 39)
}

test "a search goes back to just the destinations of trips that have become wanted" {
  town = ribbon(40)
  var survey = Survey()
  expect survey.look_for(town, 5) == (none, 40)
  expect survey.look_for(town, 5, first_start: 19) == (none, 20)
  expect survey.look_for(town, 5, first_start: 5) == ((5, 6), 1)
}
