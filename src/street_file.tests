import ./town { Position }
import ./towns { saltmarket_file }

// A valid file of five lines.
const small = """
  junction a: 0 0
  junction b: 100 0
  street High Street: a b
  landmark Inn: a
  landmark Pier: b
  """

fn complaint(text: Str) -> Text {
  _ = parse(text) catch e {
    return if e.line is some(line) { "{line}: {e.reason}" } else { e.reason }
  }

  "accepted"
}

fn complaint_after_adding(lines: Str) -> Text { complaint("{small}\n{lines}") }

test "the sample town has its streets, signs and landmarks" {
  town = parse(saltmarket_file).town
  (b, c, f, g) = (1, 2, 5, 6)
  expect town.name == "Saltmarket" and town.junctions.size == 11
  expect town.road(b, f)?.street == "Mill Lane" and town.road(b, f)?.metres == 180
  expect town.refusal(Position { at: b }, f) is none
  expect town.refusal(Position { at: f }, b) == :no_entry
  expect town.refusal(Position { at: g, came_from: f }, c) == :banned_turn
  expect town.landmarks[2] == Landmark { name: "Market", at: f }
}

test "a file may come from a Windows editor" {
  expect parse("\u{feff}" + saltmarket_file.replace("\n", "\r\n")) == parse(saltmarket_file)
}

test "a street can take several lines, and keeps its first spelling" {
  town = parse("{small}\njunction c: 200 0\nstreet high st: b c").town
  expect town.road(1, 2)?.street == "High Street"
}

test complaint_after_adding {
  "  # a comment"                   => "accepted"
  "landmark Bank: a"                => "accepted"
  "High Street"                     => "6: expected a colon"
  "road Low Road: a b"              => "6: expected town, junction, street, one-way, landmark or no-turn"
  "town:"                           => "6: expected `town: NAME`"
  "junction c: 1"                   => "6: expected `junction NAME: EAST NORTH`"
  "junction c d: 1 1"               => "6: a junction's name has to be one word"
  "junction a: 1 1"                 => "6: there's already a junction a"
  "junction c: 1.5 1"               => "6: 1.5 isn't a whole number of metres from -10000000 to 10000000"
  "junction c: 1 10000001"          => "6: 10000001 isn't a whole number of metres from -10000000 to 10000000"
  "street ?: a b"                   => "6: expected a name before the colon"
  "street Low Road: a"              => "6: a street needs at least two junctions"
  "street Low Road: a z"            => "6: there's no junction z above this line"
  "street Low Road: a a"            => "6: a and a are at the same place"
  "one-way Low Road: b a"           => "6: High Street already joins b and a"
  "landmark Bank: a b"              => "6: expected `landmark NAME: JUNCTION`"
  "landmark INN: b"                 => "6: there's already a landmark INN"
  "no-turn: a b"                    => "6: expected `no-turn: FROM VIA TO`"
  "junction c: 5 5\nno-turn: a b c" => "7: no street above this line joins b and c"
  "junction c: 5 5\nno-turn: c b a" => "7: no street above this line joins b and c"
  "junction c: 5 5"                 => "junction c isn't on any street"
}

test "a street file needs landmarks at two junctions" {
  for text in ["", small.replace("Pier: b", "Pier: a")] {
    expect complaint(text) == "a trip needs two landmarks at different junctions"
  }
}

test "a town that could strand a driver is refused" {
  expect complaint_after_adding("junction c: 200 0\none-way Slipway: b c")
    == "a car at junction c, coming from b, can never reach Inn"
  expect complaint_after_adding("no-turn: a b a")
    == "a car at junction b, coming from a, can never reach Inn"
  expect complaint_after_adding("junction c: 200 0\none-way Bypass: c b") == "accepted"
}
