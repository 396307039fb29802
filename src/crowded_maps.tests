// Routes and chosen streets on maps where junctions and roads share cells.
import extra/tui { Color, Style }
import ./area { Cell }
import ./learners { escape, in_town, setting_off_in }
import ./pictures { Picture }
import ./towns { grid }

fn grid_town(columns: Size, rows: Size, station: Str, ferry: Str) -> Text {
  grid(columns, rows) + "landmark Station: {station}\nlandmark Ferry: {ferry}\n"
}

// Returns the cells of A and B on the review's left card, and then on its right.
fn trip_ends(review: Picture) -> List<(Cell, Cell)> {
  (starts, ends) =
    (review.cells_of('A', Style { bold: true }), review.cells_of('B', Style { bold: true }))
  List.filled_by(2, card => (starts[card], ends[card]))
}

fn cells_north_of(start: Cell, count: Size) -> List<Cell> {
  List.filled_by(count, i => Cell { ..start, row: start.row - 1 - i })
}

fn cells_between(west: Cell, east_column: Int) -> List<Cell> {
  List.filled_by(east_column - west.column, i => Cell { ..west, column: west.column + 1 + i })
}

fn review_of_narrow_grid(keys: Str) -> Picture {
  var learner = setting_off_in(grid_town(6, 11, "2,0", "2,10"))
  Picture(learner.frame_after(keys))
}

test "both cards show a route due north, where each row of the screen has a street" {
  review = review_of_narrow_grid("north Avenue 2\rstop\r\r")
  for card, (a, b) in trip_ends(review) {
    expect b == Cell { ..a, row: a.row - 10 }
    expect review.picked_out([Color.yellow, :green][card]) == Set.of(cells_north_of(a, 9))
  }
}

test "her card shows a way round by the next avenue, joined to both ends" {
  review = review_of_narrow_grid("east Street 0\rleft Avenue 3\rleft Street 10\r\r")
  [(a, b), (shortest_a, _)] = trip_ends(review) else panic("there are two cards")
  corner = Cell { ..a, column: a.column + 3 }
  expect review.picked_out(:yellow) == Set.of(
    cells_between(a, corner.column) + cells_north_of(corner, 9) + cells_between(b, corner.column)
  )
  expect review.picked_out(:green) == Set.of(cells_north_of(shortest_a, 9))
}

test "her card shows a route that she gave up as far as she got, and no further" {
  review = review_of_narrow_grid("north Avenue 2\rahead\rahead\r" + escape)
  driven = cells_north_of(trip_ends(review)[0].0, 3)
  expect review.picked_out(:yellow) == Set.of(driven[..2]) and review.char_at(driven[2]) == '!'
}

// Returns whether a line leads from one cell to the other, by steps to the north and east.
fn is_joined(picture: Picture, from: Cell, to: Cell, color: Color) -> Bool {
  var reached = Set.of([from])
  for row in reverse to.row..=from.row {
    for column in from.column..=to.column {
      is_next =
        reached.has(Cell { column: column - 1, row }) or reached.has(Cell { column, row: row + 1 })
      if is_next and picture.has_line_at(Cell { column, row }, color) {
        reached.add(Cell { column, row })
      }
    }
  }

  reached.has(to)
}

test "each card has an unbroken route across a grid of 27 by 27" {
  var learner = setting_off_in(grid_town(27, 27, "0,0", "26,26"))
  learner.session.resize(each((120, 40), (80, 24)))
  review = Picture(learner.frame_after("east Street 0\rleft Avenue 26\rstop\r\r"))
  for card, (a, b) in trip_ends(review) {
    expect is_joined(review, a, b, [Color.yellow, :green][card])
  }

  // Several junctions share a row, and a road between them mustn't break the line with a crossbar.
  (a, b) = trip_ends(review)[0]
  northward = cells_north_of(Cell { ..a, column: b.column }, a.row - b.row - 1)
  expect northward.all(cell => review.has_line_at(cell, :yellow) and review.char_at(cell) != '━')
}

test "a chosen street is picked out in every row of a crowded grid" {
  var learner = in_town(grid_town(6, 17, "0,0", "5,16"))
  frame = learner.frame_after("ss")
  expect frame.text().contains("Avenue 1 is two-way.")
  picture = Picture(frame)
  top = picture.picked_out(:green).keys().first() else panic("none of the street is picked out")
  expect picture.picked_out(:green).all(cell => cell.column == top.column)
  expect cells_north_of(Cell { ..top, row: 19 }, 17).all(cell => picture.has_line_at(cell, :green))
}

test "a two-way street has no arrows where there's room for only one, and a one-way street has its own" {
  file = grid_town(6, 9, "0,0", "5,8").replace("street Avenue 2", "one-way Avenue 2")
  var learner = in_town(file)
  two_way = learner.frame_after("ss")
  picture = Picture(two_way)
  expect two_way.text().contains("Avenue 1 is two-way.") and picture.arrows(:green) == ""
  top = picture.picked_out(:green).keys()[0]
  expect cells_north_of(Cell { ..top, row: 19 }, 17).all(cell => picture.has_line_at(cell, :green))

  one_way = learner.frame_after("s")
  expect one_way.text().contains("Avenue 2 is one-way, heading north.")
  expect Picture(one_way).arrows(:green) == "▲"
}
