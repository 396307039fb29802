// Invents a town: a grid with gaps, short cuts, one-way streets and banned turns.
import random { Rng }
import ./moves
import ./town { JunctionId, Landmark, Point, Town, Turn }

// A town of this shape fills an 80 by 24 terminal, with room for every name.
const columns = 6
const rows = 5

// A diagonal has to be within 60 degrees of both sides of its block, so that either can name it.
const block_width = 200
const block_height = 120

const gap_count = 9
const short_cut_count = 2
const one_way_count = 4
const banned_turn_count = 3
const landmark_count = 7

// No two begin with the same three letters, so those are all that a driver has to type.
const street_words = """
  Abbey Ash Baker Birch Bridge Canal Castle Chapel Cherry Cooper Crown Dock Dyers Elm Fern Fish
  Forge Glebe Green Hazel High Ivy Kiln King Lark Lime Maple Mill Monk Nettle Oak Park Pound Queen
  Rope Rose Salt Sheep Silver Swan Tanner Union Vine Water Well Willow Wool Yew
  """
const street_kinds = "Street Street Road Road Lane Lane Row Way"
const landmark_names = """
  Station Hospital Market Library Stadium Museum Theatre College Cinema Depot Baths Court Hotel Zoo
  """

const town_beginnings =
  "Alder Bram Cold Dun Fair Hather Lang Marl Nether Oster Raven Stan Thorn Wick"

const town_endings = "bury by combe ford ham minster stead ton wick worth"

// A street, before it has a name: its junctions, in order.
type Line = List<JunctionId>

// The same seed always gives the same town.
pub fn town_from(seed: Int) -> Town {
  var rng = random.new(seed)
  var town = Town { name: pick(edit rng, town_beginnings) + pick(edit rng, town_endings) }
  for row in 0..rows {
    for column in 0..columns {
      at = town.add_junction(Point { east: column * block_width, north: row * block_height })

      // While the streets are laid out, every junction is a landmark, so that none is cut off.
      town.landmarks.push(Landmark { name: "", at })
    }
  }

  lines = with_gaps(edit rng, town, grid_lines()) + short_cuts(edit rng)
  for i, word in rng.sample(street_words.words().list(), lines.size) {
    lay(edit town, "{word} {pick(edit rng, street_kinds)}", lines[i], is_one_way: false)
  }

  make_one_way(edit rng, edit town, lines)
  ban_turns(edit rng, edit town)
  town.landmarks = landmarks(edit rng)
  town
}

fn pick(edit rng: Rng, words: Str) -> Text {
  rng.choice(words.words().list()) else panic("there are no words")
}

fn junction_at(column: Int, row: Int) -> JunctionId { row * columns + column }

fn grid_lines() -> List<Line> {
  across = List.filled_by(rows, row => List.filled_by(columns, column => junction_at(column, row)))
  up = List.filled_by(columns, column => List.filled_by(rows, row => junction_at(column, row)))
  across + up
}

fn lay(edit town: Town, street: Str, line: Line, is_one_way: Bool) {
  for i in 1..line.size { town.add_road(street, line[i - 1], line[i], is_one_way) }
}

// Each gap removes one block, which shortens a street or splits it in two.
fn with_gaps(edit rng: Rng, bare_town: Town, take lines: List<Line>) -> List<Line> {
  for _ in 0..gap_count {
    var proposed = copy lines, town = copy bare_town
    line = proposed.remove(rng.below(proposed.size))
    cut = rng.between(1, line.size - 1)
    for part in [line[..cut], line[cut..]] {
      if part.size > 1 { proposed.push(part) }
    }

    for each in proposed { lay(edit town, "", each, is_one_way: false) }
    if moves.find_trap(town) is none { lines = proposed }
  }

  lines
}

// Each is a diagonal across one block. They're in different rows and columns, so they never cross.
fn short_cuts(edit rng: Rng) -> List<Line> {
  lefts = rng.sample(List.filled_by(columns - 1, column => column), short_cut_count)
  bottoms = rng.sample(List.filled_by(rows - 1, row => row), short_cut_count)
  List.filled_by(short_cut_count, i => {
    rise = rng.below(2)
    [junction_at(lefts[i], bottoms[i] + rise), junction_at(lefts[i] + 1, bottoms[i] + 1 - rise)]
  })
}

fn make_one_way(edit rng: Rng, edit town: Town, lines: [Line]) {
  var count = 0
  for line in rng.sample(lines, lines.size) {
    if count == one_way_count { break }
    street = town.junctions[line[0]].roads[line[1]].street
    var proposed = copy town
    lay(
      edit proposed,
      street,
      if rng.chance(0.5) { line.reversed() } else { line },
      is_one_way: true,
    )
    if moves.find_trap(proposed) is none { (town, count) = (proposed, count + 1) }
  }
}

fn ban_turns(edit rng: Rng, edit town: Town) {
  for via in rng.sample(List.filled_by(town.junctions.size, id => id), town.junctions.size) {
    if town.banned_turns.size == banned_turn_count { break }
    roads = copy town.junctions[via].roads
    [from, to] = rng.sample(roads.keys(), min(roads.size, 2)) else continue
    is_possible = not town.junctions[from].roads[via].is_no_entry and not roads[to].is_no_entry
    if roads.size < 3 or roads[from].street == roads[to].street or not is_possible { continue }

    var proposed = copy town
    proposed.banned_turns.add(Turn { from, via, to })
    if moves.find_trap(proposed) is none { town = proposed }
  }
}

// Landmarks go on the black squares of a chessboard, so that no trip is a single straight block.
fn landmarks(edit rng: Rng) -> List<Landmark> {
  squares =
    List.filled_by(rows * columns, id => id).filter(id => (id / columns + id % columns) % 2 == 0)
  places = rng.sample(squares, landmark_count)
  names = rng.sample(landmark_names.words().list(), landmark_count)
  List.filled_by(landmark_count, i => Landmark { name: names[i], at: places[i] })
}
