import ./calls { StreetIndex }
import ./invent
import ./models
import ./street_file

const saltmarket: Str = embed "../towns/saltmarket.streets"

// Recites a trip from the Station, at a, to another landmark. "?" asks for a hint.
fn recite(destination: Str, typed: Str, vans_due: List<Size> = []) -> Recital {
  town = Frozen.of(street_file.parse(saltmarket))
  to = town.landmarks.first_where(landmark => landmark.name == destination) else fail BadScript {}
  var recital = Recital { ..Recital(town, town.landmarks[0], to), vans_due }
  for part in typed.split(',') {
    if recital.is_over() { fail BadScript {} }
    if part == "?" {
      recital.ask_for_hint()
    } else {
      recital.call(calls.parse(part, StreetIndex(town)))
    }
  }

  recital
}

data BadScript {}

fn letters(junctions: [JunctionId]) -> Text {
  junctions.map(id => "abcdefghijk"[id..id + 1]).join("")
}

fn last_reply(typed: Str) -> Text { recite("Ferry", typed).exchanges.last()?.reply else "" }

test "a perfect recital has no slips" {
  recital = recite("Ferry", "east abbey,right mill,left quay")
  expect recital.is_over() and letters(recital.trip.route) == "bfjk" and recital.slips.is_empty()
}

test "the trip ends at the destination, even on the way to a turning" {
  recital = recite("Ferry", "east abbey,right kiln,right rope")
  expect recital.is_over() and letters(recital.trip.route) == "bcdhk"
  passing = recite("Market", "east abbey,right kiln,right high,right west")
  expect passing.is_over() and letters(passing.trip.route) == "bcdhgf"
}

test last_reply {
  "east abbey"                     => "You reach the corner of Abbey Road and Mill Lane."
  "left abbey"                     => "Set off with north, east, south or west, and a street."
  "south mill"                     => "Mill Lane isn't at Station."
  "east abbey,left quay"           => "The Quay isn't ahead of you on Abbey Road."
  "east abbey,left mill"           => "Mill Lane doesn't go left from there."
  "east abbey,2nd right mill"      => "There aren't that many turnings into Mill Lane."
  "east abbey,right fish"          => "No entry: Fish Street is one-way against you."
  "south west,left high,left fish" => "A sign bans that turn into Fish Street."
  "east abbey,back,ahead"          => "This street ends here. Name the next one."
  "east abbey,stop"                => "Ferry isn't ahead of you on Abbey Road."
  "east abbey,?"                   => "Try “right Mill Lane”."
}

fn slips(typed: Str) -> Text { letters(recite("Ferry", typed).slips.keys()) }

test slips {
  "left abbey"            => ""
  "east abbey,right fish" => "c"
  "east abbey,left quay"  => "b"
  "east abbey,?"          => "b"
  "east abbey,right kiln" => "b"
}

test "a refused call doesn't move the car" {
  expect letters(recite("Ferry", "east abbey,right fish").trip.route) == "b"
}

test "giving up counts against the turn that she couldn't find" {
  var recital = recite("Ferry", "east abbey,right mill")
  recital.give_up()
  expect recital.is_over() and letters(recital.slips.keys()) == "j"
}

test "a van stops a call part of the way, and isn't a slip" {
  recital = recite("Hospital", "east abbey,stop", vans_due: [2])
  expect letters(recital.trip.route) == "bc" and recital.slips.is_empty()
  expect recital.exchanges[1].reply
    == "A badly parked van blocks Abbey Road, just east of you! "
      + "You wait on Abbey Road, at the corner of Abbey Road and Fish Street."
}

test "a van stays where it is, and a second can't close the only other way in" {
  typed = "east abbey,stop,stop,back,left mill,left high,left kiln"
  recital = recite("Hospital", typed, vans_due: [2, 6])
  expect letters(recital.trip.route) == "bcbfghd" and recital.trip.guide.vans.size == 1
  expect recital.exchanges[2].tone == :blocked and recital.slips.is_empty()
}

test "no van is parked on a road that she has driven" {
  recital = recite("Hospital", "east abbey,back", vans_due: [1])
  expect letters(recital.trip.route) == "ba" and recital.trip.guide.vans.is_empty()
}

fn follow_hints(edit recital: Recital) {
  while not recital.is_over() { recital.call(recital.best_instruction().call) }
}

test "about half of all trips meet a van" {
  var rng = random.new(1), with_vans = 0
  for seed in 0..100 {
    town = Frozen.of(invent.town_from(seed))
    var recital = Recital(town, town.landmarks[0], town.landmarks[1])
    recital.plan_vans(edit rng)
    follow_hints(edit recital)
    if not recital.trip.guide.vans.is_empty() { with_vans += 1 }
  }

  expect 30 <= with_vans <= 60
}

type Guesses = List<(calls.Direction, u8)> where it.size <= 20

test "after any guesses among many vans, the hints lead her home" (seed: Int, guesses: Guesses) {
  town = Frozen.of(models.tangle(seed))
  if not models.can_always_reach(town, 1) { return }
  streets = town.street_names()
  var recital = Recital(town, town.landmarks[0], town.landmarks[1])
  recital.vans_due = [1, 1, 2, 2, 3, 5]
  for (direction, choice) in guesses {
    if recital.is_over() { break }
    recital.call(:turn(calls.Turning { direction, street: streets[Int(choice) % streets.size] }))
  }

  (slips, own_extra) = (copy recital.slips, recital.trip.own_extra_metres)
  follow_hints(edit recital)
  expect recital.trip.route.last() == 1
  expect recital.slips == slips and recital.trip.own_extra_metres == own_extra
}
