import ./invent
import ./models
import ./pictures { Picture, arrows_in, compass }
import ./study { Study }
import ./town { Point }
import ./towns { saltmarket }

fn study_map(town: Town, columns: Size, rows: Size) -> Text {
  draw(town, whole_town(town), Overlay { pins: signs_and_landmarks(town) }, columns, rows).text()
}

test "the map shows names, one-way streets, banned turns and landmarks" {
  expect study_map(saltmarket(), 60, 13).lines() == [
    "     Station                                  Hospital",
    "    ◆────────────────•────Abbey Rd────•───────────────◆",
    "    │                │                ▲               │",
    "    │                │                │           Kiln Hill",
    "    │                │                │               │",
    "    │                ▼Market          │               │",
    "    •────────────────◆────High St─────⊘───────────────•",
    "    │                │                ▲          ⣀⠔⠊",
    "West Wall         Mill Ln             │   Rope Walk",
    "    │                │             Fish St⢀⡠⠒⠉",
    "    │                ▼                │⢀⡠⠒⠁",
    "    •────────────────•────The Quay────◆⠁",
    "                                       Ferry",
  ]
}

test "any town can be drawn at any size" (seed: Int, columns: u8, rows: u8) {
  town = models.tangle(seed)
  frame = draw(town, whole_town(town), Overlay { pins: signs_and_landmarks(town) }, columns, rows)
  expect frame.columns == columns and frame.rows == rows
}

test "every place in an invented town is named on an 80 by 24 terminal" (seed: Int) {
  town = invent.town_from(seed)
  picture = study_map(town, 80, 19)
  for street in town.street_names() { expect picture.contains(street.cut(' ').0) }
  for landmark in town.landmarks { expect picture.contains(landmark.name) }
}

test "where junctions are crowded, a route is drawn as a plain line by itself" {
  var town = Town { name: "Ribbon" }
  for i in 0..40 { _ = town.add_junction(Point { east: i * 100, north: 0 }) }
  for i in 1..40 { town.add_road("Long Road", i - 1, i, is_one_way: false) }
  legs = List.filled_by(20, i => Leg { from: i, to: i + 1 })
  frame = draw(town, whole_town(town), Overlay { legs, fades_streets: true }, 30, 1)
  expect frame.text().trim() == "━━━━Long Rd━━━━"
}

// Draws a road from junction 0, at the origin, to junction 1.
fn picture_of_road(east: Int, north: Int, is_one_way: Bool, overlay: Overlay) -> Text {
  var town = Town { name: "Spur" }
  _ = town.add_junction(Point { east: 0, north: 0 })
  _ = town.add_junction(Point { east, north })
  town.add_road("X", 0, 1, is_one_way)
  draw(town, whole_town(town), overlay, 31, 13).text()
}

test "a one-way street and a route each point the way that they're driven" {
  (pointing, across, down) = each(compass)
  (east, north, expected) = (across * 100, down * -100, "{pointing}")
  route = Overlay { legs: [Leg { from: 0, to: 1 }] }
  expect arrows_in(picture_of_road(east, north, true, Overlay {})) == expected
  expect arrows_in(picture_of_road(east, north, false, route)) == expected
  expect arrows_in(picture_of_road(east, north, false, Overlay {})) == ""
}

test "a van is drawn halfway along its road" {
  picture = picture_of_road(100, 0, false, Overlay { vans: [Leg { from: 0, to: 1 }] })
  expect picture.contains("•────────────■X────────────•")
}

// Draws two streets that run east, the second above the first.
fn picture_of_streets(lower: Str, upper: Str, columns: Size) -> Text {
  var town = Town { name: "Comb" }
  for (east, north) in [(0, 0), (1000, 0), (0, 1000), (1000, 1000)] {
    _ = town.add_junction(Point { east, north })
  }

  town.add_road(lower, 0, 1, is_one_way: false)
  town.add_road(upper, 2, 3, is_one_way: false)
  study_map(town, columns, 9)
}

test "High Street East isn't labelled as High Street where its name doesn't fit" {
  picture = picture_of_streets("High Street", "High Street East", 15)
  expect picture.count("High St") == 1
}

const similar_names: List<Text> = [
  "Quay",
  "Quay Road",
  "QUAY RD North",
  "Quay Road North Parade",
  "Quay Lane",
]

test "however narrow the map is, no street is labelled with the name of another" {
  (lower, upper) = (each(similar_names), each(similar_names))
  if lower == upper { return }
  for columns in 8..40 {
    picture = picture_of_streets(lower, upper, columns)
    labels = picture.lines().map(line => names.key(line.replace("─", " ").replace("•", " ")))

    // Row 4 is halfway between the two streets.
    for i, label in labels {
      expect label != names.key(if i < 4 { lower } else { upper })
    }
  }
}

// On the smaller of these, junctions share cells, and roads lie on top of each other.
const map_sizes: List<(Size, Size)> = [(6, 4), (9, 6), (14, 7), (24, 10), (38, 13), (80, 19)]

// Returns the cell that's this far along the straight line from one cell to another.
fn part_way(from: Cell, to: Cell, part: Int, whole: Int) -> Cell {
  Cell {
    column: from.column + (2 * (to.column - from.column) * part + whole).floor_div(2 * whole),
    row: from.row + (2 * (to.row - from.row) * part + whole).floor_div(2 * whole),
  }
}

// Checks that the overlay's line has no gap, and goes nowhere else. Its pins are taken off first.
fn check_line(town: Town, area: Area, overlay: Overlay, columns: Size, rows: Size) {
  picture = Picture(draw(town, area, Overlay { ..overlay, pins: [] }, columns, rows))
  projection = Projection(area, columns, rows)
  var allowed = Set<Cell>()
  for leg in overlay.legs {
    (from, to) = (
      projection.cell(town.junctions[leg.from].point),
      projection.cell(town.junctions[leg.to].point),
    )
    (across, down) = ((to.column - from.column).abs(), (to.row - from.row).abs())
    steps = max(max(across, down), 1)
    for step in 0..=steps {
      // Between its ends, a slanted line may pass a cell to either side.
      cell = part_way(from, to, step, steps)
      sides: List<Int> = if across > 0 and down > 0 { [-1, 0, 1] } else { [0] }
      near = sides.map(side => if across > down {
        Cell { ..cell, row: cell.row + side }
      } else {
        Cell { ..cell, column: cell.column + side }
      })

      allowed.extend(near)
      expect (if cell == from or cell == to { [cell] } else { near }).any(place => {
        picture.has_line_at(place, overlay.leg_color)
          or not (0 <= place.column < columns and 0 <= place.row < rows)
      })
    }
  }

  expect allowed.has_all(picture.picked_out(overlay.leg_color))
}

type Choices = List<u8> where it.size <= 12

test "at any size, a route is drawn whole, over whatever shares its cells" (
  seed: u32,
  choices: Choices,
) {
  town = models.drivable_tangle(seed)
  var route: List<JunctionId> = [0]
  for choice in choices {
    options = models.ways_on(town, route)
    if not options.is_empty() { route.push(options[Int(choice) % options.size]) }
  }

  legs = List.filled_by(route.size - 1, i => Leg { from: route[i], to: route[i + 1] })
  overlay = Overlay { legs, leg_color: :yellow, fades_streets: true }
  for (columns, rows) in map_sizes { check_line(town, whole_town(town), overlay, columns, rows) }
}

// Returns the study map with each street chosen in turn, at each of the first three zooms.
fn chosen_streets(town: Town) -> List<Study> {
  var studies = List<Study>(), study = Study(town)
  for _ in 0..3 {
    for _ in town.street_names() {
      study.step(town, [], :street, 1)
      studies.push(study)
    }

    study.zoom_in()
  }

  studies
}

test "at any size and zoom, a chosen street is drawn whole, over whatever shares its cells" (
  seed: Int,
) {
  town = models.tangle(seed)
  for study in chosen_streets(town) {
    for (columns, rows) in map_sizes {
      check_line(town, study.area, study.overlay(town, []), columns, rows)
    }
  }
}

// Returns the green arrows that point from one cell towards the other, and lie between them.
fn arrows_along(picture: Picture, from: Cell, to: Cell) -> List<Cell> {
  heading = ((to.column - from.column).sign(), (to.row - from.row).sign())
  (arrow, _, _) =
    compass.first_where(((_, across, down)) => (across, down) == heading) else return []
  picture.cells_of(arrow, green).filter(cell => {
    min(from.column, to.column) <= cell.column <= max(from.column, to.column)
      and min(from.row, to.row) <= cell.row <= max(from.row, to.row)
  })
}

const green = Style { color: :green, bold: true }

// Checks that each of the street's arrows is on a one-way road and points its way, or is on a road
// that has an arrow the other way too.
fn check_arrows(town: Town, area: Area, overlay: Overlay, columns: Size, rows: Size) {
  picture = Picture(draw(town, area, overlay, columns, rows))
  projection = Projection(area, columns, rows)
  var true_arrows = Set<Cell>(), is_two_way = true
  for leg in overlay.legs {
    [from, to] = [leg.from, leg.to].map(at => projection.cell(town.junctions[at].point))
      else panic("a leg has two ends")
    is_one_way = models.legal_length(town, [leg.to, leg.from]) is none
    if is_one_way { is_two_way = false }
    if is_one_way or not arrows_along(picture, to, from).is_empty() {
      true_arrows.extend(arrows_along(picture, from, to))
    }
  }

  arrows = compass.map(((arrow, _, _)) => picture.cells_of(arrow, green))
  expect arrows.all(cells => true_arrows.has_all(Set.of(cells)))

  // Roads can overlap, so this makes sure that no two have shared an arrow.
  if is_two_way {
    expect arrows[..4].map(cells => cells.size) == arrows[4..].map(cells => cells.size)
  }
}

test "at any size and zoom, and under any marks, no two-way road of a chosen street points one way" (
  seed: Int,
  choices: Choices,
) {
  town = models.tangle(seed)
  weak = Set.of(choices.map(choice => JunctionId(Int(choice) % town.junctions.size))).keys()
  for study in chosen_streets(town) {
    for (columns, rows) in map_sizes {
      check_arrows(town, study.area, study.overlay(town, weak), columns, rows)
    }
  }
}

test "at 80 by 24, a chosen street in an invented town has an arrow for each way that it's driven" (
  seed: Int,
) {
  town = invent.town_from(seed)
  var study = Study(town)
  projection = Projection(study.area, 80, 19)
  cells = town.junctions.map(junction => projection.cell(junction.point))
  for _ in town.street_names() {
    study.step(town, [], :street, 1)
    overlay = study.overlay(town, [])
    picture = Picture(draw(town, study.area, overlay, 80, 19))
    expect overlay.legs.all(leg => arrows_along(picture, cells[leg.from], cells[leg.to]).size == 1)
  }
}
