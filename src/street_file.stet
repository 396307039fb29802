// Reads a town from a street file. README.md describes the format.
import unicode
import ./moves
import ./names
import ./town { Coordinate, JunctionId, Landmark, Point, Town, Turn }

// With no `town:` line, the town's name is only a stand-in.
pub data StreetFile { town: Town, has_town_line: Bool }

// `line` counts from 1, and is none if the file as a whole is at fault.
pub data Invalid { line: Int?, reason: Text }

pub fn Invalid.message(self) -> Text {
  if @line is some(number) { "line {number}: {@reason}" } else { @reason }
}

type Reader {
  town: Town = Town { name: "Unnamed town" },
  has_town_line: Bool = false,
  line: Int = 0,
  // The file's own names for its junctions, in the order of their ids.
  junctions: Map<Text, JunctionId> = Map(),
  // The first spelling of each street, by its key.
  streets: Map<Text, Text> = Map(),
  landmark_keys: Set<Text> = Set(),
}

pub fn parse(text: Str) -> StreetFile {
  var reader = Reader {}
  for index, line in text.trim_prefix("\u{feff}").lines() {
    reader.line = index + 1
    if not (line.is_blank() or line.trim_start().starts_with("#")) { reader.read_line(line) }
  }

  reader.check_whole_town()
  StreetFile { town: reader.town, has_town_line: reader.has_town_line }
}

fn Reader.invalid(self, reason: Str) -> Invalid { Invalid { line: @line, reason } }

fn Reader.read_line(edit self, line: Str) {
  (head, some(tail)) = line.cut_last(':') else fail @invalid("expected a colon")
  (kind, rest) = head.trim().cut(' ')
  name = unicode.trim(rest else "")
  values = tail.words().list()
  match kind {
    "town" if name.is_empty() and not values.is_empty() => {
      @town.name = values.join(" ")
      @has_town_line = true
    }
    "town" => fail @invalid("expected `town: NAME`")
    "junction" => @read_junction(name, values)
    "street" => @read_street(name, values, is_one_way: false)
    "one-way" => @read_street(name, values, is_one_way: true)
    "landmark" => @read_landmark(name, values)
    "no-turn" => @read_banned_turn(values)
    else => fail @invalid("expected town, junction, street, one-way, landmark or no-turn")
  }
}

fn Reader.read_junction(edit self, name: Str, values: [Str]) {
  [east, north] = values else fail @invalid("expected `junction NAME: EAST NORTH`")
  if name.words().count() != 1 { fail @invalid("a junction's name has to be one word") }
  if @junctions.has(name) { fail @invalid("there's already a junction {name}") }

  point = Point { east: @coordinate(east), north: @coordinate(north) }
  @junctions[name] = @town.add_junction(point, name)
}

fn Reader.coordinate(self, word: Str) -> Coordinate {
  if word.to_int() is some(metres) and Coordinate.of(metres) is some(valid) { return valid }
  fail @invalid("{word} isn't a whole number of metres from -10000000 to 10000000")
}

fn Reader.junction(self, name: Str) -> JunctionId {
  @junctions.get(name) else fail @invalid("there's no junction {name} above this line")
}

fn Reader.name_key(self, name: Str) -> Text {
  key = names.key(name)
  if key.is_empty() { fail @invalid("expected a name before the colon") }
  key
}

fn Reader.read_street(edit self, name: Str, stops: [Str], is_one_way: Bool) {
  key = @name_key(name)
  street = copy @streets.get_or_insert(key, name)
  if stops.size < 2 { fail @invalid("a street needs at least two junctions") }

  for i in 1..stops.size {
    (from, to) = (@junction(stops[i - 1]), @junction(stops[i]))
    if @town.junctions[from].point == @town.junctions[to].point {
      fail @invalid("{stops[i - 1]} and {stops[i]} are at the same place")
    }

    if @town.road(from, to) is some(road) {
      fail @invalid("{road.street} already joins {stops[i - 1]} and {stops[i]}")
    }

    @town.add_road(street, from, to, is_one_way)
  }
}

fn Reader.read_landmark(edit self, name: Str, values: [Str]) {
  [junction] = values else fail @invalid("expected `landmark NAME: JUNCTION`")
  key = @name_key(name)
  if not @landmark_keys.add(key) { fail @invalid("there's already a landmark {name}") }
  @town.landmarks.push(Landmark { name, at: @junction(junction) })
}

fn Reader.read_banned_turn(edit self, values: [Str]) {
  [from, via, to] = values else fail @invalid("expected `no-turn: FROM VIA TO`")
  for end in [from, to] {
    if @town.road(@junction(via), @junction(end)) is none {
      fail @invalid("no street above this line joins {via} and {end}")
    }
  }

  @town.banned_turns.add(Turn { from: @junction(from), via: @junction(via), to: @junction(to) })
}

fn Reader.check_whole_town(self) {
  for name, id in @junctions {
    if @town.junctions[id].roads.is_empty() {
      fail Invalid { line: none, reason: "junction {name} isn't on any street" }
    }
  }

  if Set.of(@town.landmarks.map(landmark => landmark.at)).size < 2 {
    fail Invalid { line: none, reason: "a trip needs two landmarks at different junctions" }
  }

  if moves.find_trap(@town) is some(trap) {
    labels = @junctions.keys()
    side = if trap.position.came_from is some(from) { ", coming from {labels[from]}," } else { "" }
    place = "junction {labels[trap.position.at]}{side}"
    fail Invalid { line: none, reason: "a car at {place} can never reach {trap.landmark.name}" }
  }
}
