import ./street_file

// Junction 0 is a crossroads, and 1 to 4 are north, east, south and west of it.
const crossroads = """
  junction o: 0 0
  junction n: 0 100
  junction e: 100 0
  junction s: 0 -100
  junction w: -100 0
  junction far: 200 50
  street High Street: w o e far
  street Mill Lane: n o s
  landmark Inn: n
  landmark Pier: s
  """

fn ban_from_south(to: JunctionId) -> Text {
  banned_turn(street_file.parse(crossroads).town, Turn { from: 3, via: 0, to })
}

test ban_from_south {
  1 => "Heading north on Mill Lane, there's no going ahead into Mill Lane."
  2 => "Heading north on Mill Lane, there's no right turn into High Street."
  3 => "Heading north on Mill Lane, there's no U-turn at the corner of High Street and Mill Lane."
  4 => "Heading north on Mill Lane, there's no left turn into High Street."
}

fn place(at: JunctionId) -> Text { junction(street_file.parse(crossroads).town, at) }

test place {
  0 => "the corner of High Street and Mill Lane"
  1 => "the end of Mill Lane"
  2 => "a point on High Street"
}
