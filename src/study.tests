import ./models
import ./street_file

const saltmarket: Str = embed "../towns/saltmarket.streets"

fn caption_after(topic: Topic, steps: [Int]) -> Text {
  town = street_file.parse(saltmarket)
  var study = Study(town)
  for step in steps { study.step(town, [], topic, step) }
  study.caption
}

test caption_after {
  :weak_junction, [1] => "There are no weak junctions to show."
  :street, [1]        => "1/8  Abbey Road is two-way. It meets West Wall, Mill Lane, Fish Street and Kiln Hill."
  :street, [1, 1]     => "2/8  Fish Street is one-way, heading north. It meets Abbey Road, High Street, The Quay and Rope Walk."
  :landmark, [-1]     => "4/4  Ferry is at the corner of The Quay, Fish Street and Rope Walk."
  :landmark, [-1, 1]  => "1/4  Station is at the corner of Abbey Road and West Wall."
  :banned_turn, [1]   => "1/1  Heading east on High Street, there's no left turn into Fish Street."
}

// Returns the roads that are picked out, as in "ab bc". The weak junctions are c and f.
fn roads_after(topic: Topic, steps: [Int]) -> Text {
  town = street_file.parse(saltmarket)
  var study = Study(town)
  for step in steps { study.step(town, [2, 5], topic, step) }
  letters = "abcdefghijk".char_list()
  study.overlay(town, [2, 5]).legs.map(leg => "{letters[leg.from]}{letters[leg.to]}").join(" ")
}

test roads_after {
  :street, [1, 1]        => "gc kg"
  :banned_turn, [1]      => "fg gc"
  :landmark, [-1]        => "kj kg kh"
  :weak_junction, [1]    => "cb cd"
  :weak_junction, [1, 1] => "fe fg fj"
}

test "a street that's one-way only in part says so" {
  town = street_file.parse(
    "{saltmarket}\njunction l: 900 0\none-way The Quay: k l\nstreet Dock Road: l h"
  )
  expect street_lesson(town, "The Quay").text
    .starts_with("The Quay is partly one-way, heading east.")
}

type Move = zoom_in | zoom_out | north_east | west

test "the view never leaves the town, and zooming out shows all of it" (
  seed: Int,
  moves: List<Move>,
) {
  var study = Study(models.tangle(seed))
  whole = study.whole_town
  for move in moves {
    match move {
      :zoom_in => study.zoom_in()
      :zoom_out => study.zoom_out()
      :north_east => study.pan(1.0, 1.0)
      :west => study.pan(-1.0, 0.0)
    }

    expect (study.area.east - whole.east).abs() + study.area.width / 2.0 <= whole.width / 2.0
    expect (study.area.north - whole.north).abs() + study.area.height / 2.0 <= whole.height / 2.0
  }

  for _ in moves { study.zoom_out() }
  expect study.area == whole
}
