// What a driver types for each turn, such as "left Mill Lane" or "2nd right high st".
import ./names
import ./town { Town }

// `degrees` go clockwise, from the way that the car faces or else from north.
pub table Direction | degrees: F64 | is_relative: Bool {
  ahead             | 0.0          | true
  right             | 90.0         | true
  back              | 180.0        | true
  left              | 270.0        | true
  north             | 0.0          | false
  east              | 90.0         | false
  south             | 180.0        | false
  west              | 270.0        | false
}

pub type Ordinal = Int where it >= 1

// `nth` picks among several turnings that lead the same way into the same street.
pub data Turning { direction: Direction, street: Text, nth: Ordinal = 1 }

pub type Call =
  | turn(Turning)
  | carry_on  // along this street, to its next junction
  | turn_round
  | stop  // along this street, to the destination

pub type Unclear = no_direction | no_street | unknown_street | several_streets(List<Text>)

data Street { name: Text, words: List<Text> }

// The town's street names, by their keys, and how many words the longest has.
pub type StreetIndex { streets: Map<Text, Street>, most_words: Size }

pub fn StreetIndex.new(town: Town) -> StreetIndex {
  streets = Map.of(
    town.street_names(),
    name => (names.key(name), Street { name, words: names.words(name) }),
  )
  StreetIndex { streets, most_words: streets.map((_, street) => street.words.size).max() else 0 }
}

pub table direction_named(word: Str) -> Direction? {
  "ahead" or "a" or "forward" or "f" or "straight" => :ahead
  "right" or "r"       => :right
  "back" or "b" or "u" => :back
  "left" or "l"        => :left
  "north" or "n"       => :north
  "east" or "e"        => :east
  "south" or "s"       => :south
  "west" or "w"        => :west
  else                 => none
}

fn ordinal_named(word: Str) -> Ordinal? {
  if ["first", "second", "third"].find(word) is some(index) { return index + 1 }
  digits =
    ["st", "nd", "rd", "th"].filter_map(suffix => word.strip_suffix(suffix)).first() else word
  Ordinal.of(try digits.parse_digits(10))
}

fn ordinal_text(nth: Ordinal) -> Text {
  has_own_suffix = 1 <= nth % 10 <= 3 and not 11 <= nth % 100 <= 13
  "{nth}{if has_own_suffix { ["st", "nd", "rd"][nth % 10 - 1] } else { "th" }}"
}

pub fn parse(text: Str, index: StreetIndex) -> Call {
  words = names.words(text)
  if words == ["stop"] { return :stop }

  var at = if words.first() is some("turn" | "go") { 1 } else { 0 }
  nth = ordinal_named(words.get(at) else "")
  if nth is not none { at += 1 }
  direction = direction_named(words.get(at) else "") else fail Unclear.no_direction
  match index.find(words[at + 1..]) {
    some(street) => :turn(Turning { direction, street, nth: nth else 1 })
    none if direction is :ahead and nth is none => :carry_on
    none if direction is :back and nth is none => :turn_round
    none => fail Unclear.no_street
  }
}

// Returns none if the words are only filler, as in "straight on".
fn StreetIndex.find(self, words: [Text]) -> Text? {
  var rest = words
  loop {
    // A name may itself begin with filler, as Into Town does.
    if rest.size <= @most_words and @streets.get(names.key(rest.join(" "))) is some(street) {
      return street.name
    }

    if (try rest.first()) is not ("into" | "onto" | "on" | "along" | "ahead" | "turn") { break }
    rest = rest[1..]
  }

  matches = @streets.filter_map((_, street) => {
    if names.begins(rest, street.words) { copy street.name } else { none }
  })

  if matches.size > 1 { fail Unclear.several_streets(matches) }
  matches.first() else fail Unclear.unknown_street
}

// Returns the call as it could be typed.
pub fn Call.text(self) -> Text {
  match self {
    :turn(Turning { direction, street, nth }) => {
      "{if nth > 1 { ordinal_text(nth) + " " } else { "" }}{direction.name} {street}"
    }
    :carry_on => "ahead"
    :turn_round => "back"
    :stop => "stop"
  }
}
