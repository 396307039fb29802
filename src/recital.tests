import ./calls { StreetIndex }
import ./street_file

const saltmarket: Str = embed "../towns/saltmarket.streets"

// Recites a trip from the Station, at a, to another landmark. "?" asks for a hint.
fn recite(destination: Str, typed: Str) -> Recital {
  town = Frozen.of(street_file.parse(saltmarket))
  to = town.landmarks.first_where(landmark => landmark.name == destination) else fail BadScript {}
  var recital = Recital(town, town.landmarks[0], to)
  for part in typed.split(',') {
    if recital.is_over() { fail BadScript {} }
    if part == "?" {
      recital.ask_for_hint()
    } else {
      recital.call(calls.parse(part, StreetIndex(town)))
    }
  }

  recital
}

data BadScript {}

fn letters(junctions: [JunctionId]) -> Text {
  junctions.map(id => "abcdefghijk"[id..id + 1]).join("")
}

fn last_reply(typed: Str) -> Text { recite("Ferry", typed).exchanges.last()?.reply else "" }

test "a perfect recital has no slips" {
  recital = recite("Ferry", "east abbey,right mill,left quay")
  expect recital.is_over() and letters(recital.trip.route) == "bfjk" and recital.slips.is_empty()
}

test "the trip ends at the destination, even on the way to a turning" {
  recital = recite("Ferry", "east abbey,right kiln,right rope")
  expect recital.is_over() and letters(recital.trip.route) == "bcdhk"
  passing = recite("Market", "east abbey,right kiln,right high,right west")
  expect passing.is_over() and letters(passing.trip.route) == "bcdhgf"
}

test last_reply {
  "east abbey"                     => "You reach the corner of Abbey Road and Mill Lane."
  "left abbey"                     => "Set off with north, east, south or west, and a street."
  "south mill"                     => "Mill Lane isn't at Station."
  "east abbey,left quay"           => "The Quay isn't ahead of you on Abbey Road."
  "east abbey,left mill"           => "Mill Lane doesn't go left from there."
  "east abbey,2nd right mill"      => "There aren't that many turnings into Mill Lane."
  "east abbey,right fish"          => "No entry: Fish Street is one-way against you."
  "south west,left high,left fish" => "A sign bans that turn into Fish Street."
  "east abbey,back,ahead"          => "This street ends here. Name the next one."
  "east abbey,stop"                => "Ferry isn't ahead of you on Abbey Road."
  "east abbey,?"                   => "Try “right Mill Lane”."
}

fn slips(typed: Str) -> Text { letters(recite("Ferry", typed).slips.keys()) }

test slips {
  "left abbey"            => ""
  "east abbey,right fish" => "c"
  "east abbey,left quay"  => "b"
  "east abbey,?"          => "b"
  "east abbey,right kiln" => "b"
}

test "a refused call doesn't move the car" {
  expect letters(recite("Ferry", "east abbey,right fish").trip.route) == "b"
}

test "giving up counts against the turn that she couldn't find" {
  var recital = recite("Ferry", "east abbey,right mill")
  recital.give_up()
  expect recital.is_over() and letters(recital.slips.keys()) == "j"
}
