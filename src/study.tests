import ./area { Cell, Projection }
import ./invent
import ./models
import ./pictures { Glyph, Picture, is_arrow }
import ./street_file
import ./towns { letters, saltmarket, saltmarket_file }

fn caption_after(topic: Topic, steps: [Int]) -> Text {
  town = saltmarket()
  var study = Study(town)
  for step in steps { study.step(town, [], topic, step) }
  study.caption
}

test caption_after {
  :weak_junction, [1] => "There are no weak junctions to show."
  :street, [1]        => "1/8  Abbey Road is two-way. It meets West Wall, Mill Lane, Fish Street and Kiln Hill."
  :street, [1, 1]     => "2/8  Fish Street is one-way, heading north. It meets Abbey Road, High Street, The Quay and Rope Walk."
  :landmark, [-1]     => "4/4  Ferry is at the corner of The Quay, Fish Street and Rope Walk."
  :landmark, [-1, 1]  => "1/4  Station is at the corner of Abbey Road and West Wall."
  :banned_turn, [1]   => "1/1  Heading east on High Street, there's no left turn into Fish Street."
}

// Returns the roads that are picked out, as in "ab bc". The weak junctions are c and f.
fn roads_after(topic: Topic, steps: [Int]) -> Text {
  town = saltmarket()
  var study = Study(town)
  for step in steps { study.step(town, [2, 5], topic, step) }
  study.overlay(town, [2, 5]).legs.map(leg => letters([leg.from, leg.to])).join(" ")
}

test roads_after {
  :street, [1, 1]        => "gc kg"
  :banned_turn, [1]      => "fg gc"
  :landmark, [-1]        => "kj kg kh"
  :weak_junction, [1]    => "cb cd"
  :weak_junction, [1, 1] => "fe fg fj"
}

test "a street that's one-way only in part says so" {
  town = street_file.parse(
    "{saltmarket_file}\njunction l: 900 0\none-way The Quay: k l\nstreet Dock Road: l h"
  ).town
  expect street_lesson(town, "The Quay").text
    .starts_with("The Quay is partly one-way, heading east.")
}

type Move = zoom_in | zoom_out | north_east | west

test "the view never leaves the town, and zooming out shows all of it" (
  seed: Int,
  moves: List<Move>,
) {
  var study = Study(models.tangle(seed))
  whole = study.whole_town
  for move in moves {
    match move {
      :zoom_in => study.zoom_in()
      :zoom_out => study.zoom_out()
      :north_east => study.pan(1.0, 1.0)
      :west => study.pan(-1.0, 0.0)
    }

    expect (study.area.east - whole.east).abs() + study.area.width / 2.0 <= whole.width / 2.0
    expect (study.area.north - whole.north).abs() + study.area.height / 2.0 <= whole.height / 2.0
  }

  for _ in moves { study.zoom_out() }
  expect study.area == whole
}

fn cells_round(cell: Cell) -> List<Cell> {
  List
    .filled_by(9, i => Cell { column: cell.column + i % 3 - 1, row: cell.row + i / 3 - 1 })
    .filter(other => other != cell)
}

fn is_symbol(char: Char) -> Bool { char is '⊘' | '◆' | '•' or is_arrow(char) }

// On a small map, several junctions share a cell.
test "at any size, each weak junction is marked, and no mark hides a ban" (
  seed: Int,
  choices: List<u8>,
  is_zoomed: Bool,
) {
  town = models.tangle(seed)
  weak = Set.of(choices.map(choice => JunctionId(Int(choice) % town.junctions.size))).keys()
  var study = Study(town)
  if is_zoomed { study.zoom_in() }
  for (columns, rows) in [(1, 1), (3, 2), (5, 5), (9, 6), (20, 9), (80, 19)] {
    plain = Picture(map.draw(town, study.area, study.overlay(town, []), columns, rows))
    marked = Picture(map.draw(town, study.area, study.overlay(town, weak), columns, rows))
    projection = Projection(study.area, columns, rows)
    cells = weak
      .map(at => projection.cell(town.junctions[at].point))
      .filter(cell => { 0 <= cell.column < columns and 0 <= cell.row < rows })

    for cell, Glyph { char, .. } in plain.glyphs {
      if char == '⊘' or (is_symbol(char) and not cells.has(cell)) {
        expect marked.char_at(cell) == char
      }
    }

    for cell in cells {
      if plain.char_at(cell) != '⊘' {
        expect marked.char_at(cell) == '!'
        continue
      }

      round =
        cells_round(cell).filter(other => 0 <= other.column < columns and 0 <= other.row < rows)
      expect round.any(other => marked.char_at(other) == '!')
        or round.all(other => is_symbol(plain.char_at(other)))
    }

    for cell, Glyph { char, .. } in marked.glyphs {
      if char == '!' and not cells.has(cell) {
        expect cells_round(cell).any(other => cells.has(other) and marked.char_at(other) == '⊘')
      }
    }
  }
}

test "at 80 by 24, an invented town has room for a mark beside every ban, and for every name" (
  seed: Int,
) {
  town = invent.town_from(seed)
  (study, weak) = (Study(town), Set.of(town.banned_turns.map(turn => turn.via)).keys())
  picture = map.draw(town, study.area, study.overlay(town, weak), 80, 19).text()
  expect picture.count("⊘") == weak.size and picture.count("!") == weak.size
  for street in town.street_names() { expect picture.contains(street.cut(' ').0) }
  for landmark in town.landmarks { expect picture.contains(landmark.name) }
}
