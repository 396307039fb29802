import ./models
import ./street_file

// Only trips eastwards from junction 20 on are wanted. Returns the ends of one through `at`, and
// how many destinations had to be searched.
fn Survey.look_for(edit self, town: Town, at: JunctionId) -> (Ends?, Int) {
  var searched = Set<JunctionId>()
  found = @find_trip(town, town.landmarks, BitSet.of([at]), ((from, to)) => {
    searched.add(to)
    20 <= from < to
  })

  (found?.ends(), searched.size)
}

test "a search stops at the first trip, and doesn't go over the same ground again" {
  town = street_file.parse(models.straight_street(40))
  var survey = Survey()
  expect survey.look_for(town, 25) == ((20, 26), 27)
  expect survey.look_for(town, 5) == (none, 13)
  expect survey.look_for(town, 6) == (none, 0)
  expect survey.look_for(town, 30) == ((20, 31), 1)
}

test "nor over what the search for a trip through each junction ruled out" {
  town = street_file.parse(models.straight_street(40))
  var survey = Survey()
  _ = survey.trips_through(town)
  expect survey.look_for(town, 0) == (none, 39)
}
