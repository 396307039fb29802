// A rectangle of the town, and how it's laid over a terminal's cells.
import ./town { Point }

// The centre and size are in metres.
pub data Area { east: F64, north: F64, width: F64, height: F64 }

pub data Cell { column: Int, row: Int }

pub type Projection {
  area: Area,
  columns: Size,
  rows: Size,
  columns_per_metre: F64,
  rows_per_metre: F64,
}

// A map may be stretched this much in one direction, to use more of the screen.
const max_stretch = 1.5
const cell_height_over_width = 2.0

// Returns the smallest area that holds the points. It's at least a metre each way.
pub fn Area.around(points: [Point]) -> Area {
  require not points.is_empty()

  var west = points[0].east, east = west, south = points[0].north, north = south
  for point in points {
    (west, east) = (min(west, point.east), max(east, point.east))
    (south, north) = (min(south, point.north), max(north, point.north))
  }

  Area {
    east: F64(west + east) / 2.0,
    north: F64(south + north) / 2.0,
    width: F64(max(east - west, 1)),
    height: F64(max(north - south, 1)),
  }
}

// Returns the area moved by these metres, or as far as it can go inside `bounds`.
pub fn Area.moved(self, east: F64, north: F64, bounds: Area) -> Area {
  (spare_width, spare_height) = ((bounds.width - @width) / 2.0, (bounds.height - @height) / 2.0)
  Area {
    ..self,
    east: (@east + east).clamp(bounds.east - spare_width, bounds.east + spare_width),
    north: (@north + north).clamp(bounds.north - spare_height, bounds.north + spare_height),
  }
}

// Centres the area on a frame. The margins leave room for the names at its edges.
pub fn Projection.new(area: Area, columns: Size, rows: Size) -> Projection {
  margin = (columns / 12).clamp(1, 5)
  across = F64(max(columns - 2 * margin, 1)) / area.width
  down = F64(max(rows - 3, 1)) / area.height
  Projection {
    area,
    columns,
    rows,
    columns_per_metre: min(across, down * cell_height_over_width * max_stretch),
    rows_per_metre: min(down, across / cell_height_over_width * max_stretch),
  }
}

// The cell may be far outside the frame.
pub fn Projection.cell(self, point: Point) -> Cell {
  column = F64(@columns - 1) / 2.0 + (F64(point.east) - @area.east) * @columns_per_metre
  row = F64(@rows - 1) / 2.0 - (F64(point.north) - @area.north) * @rows_per_metre
  Cell { column: nearest(column), row: nearest(row) }
}

// Halves go down, even after a rounding error, so that evenly spaced streets stay evenly spaced.
fn nearest(x: F64) -> Int {
  (x + 0.499).floor().to_int() else panic("an area has a size")
}

test "north is up, and the area's corners are inside the margins" {
  corners = [Point { east: 0, north: 0 }, Point { east: 1050, north: 480 }]
  projection = Projection(Area.around(corners), 80, 19)
  expect projection.cell(corners[0]) == Cell { column: 4, row: 17 }
  expect projection.cell(corners[1]) == Cell { column: 74, row: 1 }
}
