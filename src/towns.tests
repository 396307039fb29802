// The towns that several files of tests share.
import ./street_file
import ./town { JunctionId, Town }

pub const saltmarket_file: Str = embed "../towns/saltmarket.streets"

pub fn saltmarket() -> Town { street_file.parse(saltmarket_file).town }

// Saltmarket's junctions have these names, in this order, and so do those of most small towns.
const junction_names = "abcdefghijk"

pub fn id(letter: Str) -> JunctionId {
  junction_names.find_bytes(letter) else panic("no such junction")
}

pub fn letters(junctions: [JunctionId]) -> Text {
  junctions.map(at => junction_names[at..at + 1]).join("")
}

// Returns the street file of one block. The shortest route that's shown goes by b, and the other
// side of the block is by d. With d at 0 200, that's just as short.
pub fn squareham(d: Str = "0 250") -> Text {
  """
    town: Squareham
    junction a: 0 0
    junction b: 200 0
    junction c: 200 200
    junction d: {d}
    street High Street: a b
    street Mill Lane: b c
    street Kiln Hill: a d
    street Park Road: d c
    landmark Station: a
    landmark Ferry: c

    """
}

// High Street runs north through b, where Mill Lane leaves it for the Ferry at d.
pub fn fork_town(d: Str = "-70 400") -> Text {
  """
    junction a: 0 0
    junction b: 0 200
    junction c: 0 400
    junction d: {d}
    street High Street: a b c
    street Mill Lane: b d
    landmark Station: a
    landmark Ferry: d

    """
}

// Mill Lane forks gently to the left at b, and comes back into High Street at c, by way of d.
pub fn loop_town(mill_lane: Str) -> Text {
  """
    junction a: 0 0
    junction b: 200 0
    junction c: 600 0
    junction d: 600 150
    street High Street: a b c
    {mill_lane}
    landmark Station: a
    landmark Ferry: d

    """
}

// Returns the street file of one two-way street, with a landmark at each of its junctions.
pub fn straight_street(length: Int) -> Text {
  var text = "town: Longton\n"
  for i in 0..length {
    text.add("junction j{i}: {i * 100} 0\nlandmark Stop {i}: j{i}\n")
    if i > 0 { text.add("street Long Road: j{i - 1} j{i}\n") }
  }

  text
}

pub fn ribbon(length: Int) -> Frozen<Town> {
  Frozen.of(street_file.parse(straight_street(length)).town)
}

// Returns the streets of a street file, with junctions `x,y` that are 100 m apart, and `0,0` in the
// south-west. Each column is a two-way Avenue, and each row a two-way Street.
pub fn grid(columns: Size, rows: Size) -> Text {
  var text = ""
  for x in 0..columns {
    for y in 0..rows { text.add("junction {x},{y}: {x * 100} {y * 100}\n") }
    text.add("street Avenue {x}: {List.filled_by(rows, y => "{x},{y}").join(" ")}\n")
  }

  for y in 0..rows {
    text.add("street Street {y}: {List.filled_by(columns, x => "{x},{y}").join(" ")}\n")
  }

  text
}
