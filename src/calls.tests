import ./town { Point }

const streets: List<Text> = [
  "5th Avenue",
  "High Street",
  "High Street East",
  "Into Town",
  "Mill Lane",
  "Mill Road",
  "North Street",
  "Rue de l'Église",
  "St John's Road",
  "The Quay",
]

fn index() -> StreetIndex { index_of(streets) }

fn index_of(street_names: [Text]) -> StreetIndex {
  var town = Town { name: "Star" }
  centre = town.add_junction(Point { east: 0, north: 0 })
  for i, street in street_names {
    end = town.add_junction(Point { east: i, north: 100 })
    town.add_road(street, centre, end, is_one_way: false)
  }

  StreetIndex(town)
}

fn reading(typed: Str) -> Text { parse(typed, index()).text() }

test reading {
  "left Mill Lane"      => "left Mill Lane"
  "  L  mill ln "       => "left Mill Lane"
  "turn right into m r" => "right Mill Road"
  "r high st"           => "right High Street"
  "r high st e"         => "right High Street East"
  "north north"         => "north North Street"
  "s quay"              => "south The Quay"
  "w st johns rd"       => "west St John's Road"
  "e rue de leglise"    => "east Rue de l'Église"
  "left into town"      => "left Into Town"
  "second left 5th ave" => "2nd left 5th Avenue"
  "12 left 5"           => "12th left 5th Avenue"
  "go third b mill r"   => "3rd back Mill Road"
  "n mill l"            => "north Mill Lane"
  "a"                   => "ahead"
  "straight on"         => "ahead"
  "U-turn"              => "back"
  "Stop."               => "stop"
}

test "a call that's unclear says what it lacks" {
  expect reading(each("", "Mill Lane", "0th left Mill Lane", "2nd")) fails :no_direction
  expect reading(each("left", "north into", "2nd ahead")) fails :no_street
  expect reading(each("left Mall Lane", "left Mill Lane West")) fails :unknown_street
  expect reading("left mill") fails :several_streets(["Mill Lane", "Mill Road"])
}

test "every call reads back from its text" (direction: Direction, nth: Ordinal, choice: u8) {
  call = Call.turn(Turning { direction, nth, street: streets[Int(choice) % streets.size] })
  expect parse(call.text(), index()) == call
}

test "a street can be called by its full name, whatever that is" (name: Text, rival: Text) {
  if names.key(name).is_empty() or names.key(name) == names.key(rival) { return }
  call = Call.turn(Turning { direction: :left, street: name })
  expect parse(call.text(), index_of([name, rival])) == call
}

test "a street whose name is in quotation marks can be called without them" {
  expect parse("left mira", index_of(["«Mira» Road"])).text() == "left «Mira» Road"
}

test "a street that was pasted into its file with an invisible character can be called without it" {
  expect parse("left mill lane", index_of(["\u{200b}Mill Lane"])) is :turn(_)
}

test "a very long call is read at once" {
  expect reading("left {"on ".repeat(20_000)}mill lane") == "left Mill Lane"
}

// A slow reading would run past the test's time limit.
test "no word makes a call slow to read, however often it's repeated" {
  word = each("into onto on along ahead turn go left 2nd stop the mill rd".words().list())
  words = "{word} ".repeat(20_000)
  expect reading("left {words}nowhere") fails :unknown_street
}
