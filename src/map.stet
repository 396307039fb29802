// Draws a town's map.
import extra/tui { Color, Frame, Style }
import ./area { Area, Cell, Projection }
import ./names
import ./sheet { Pen, Sheet }
import ./town { JunctionId, Town }

const one_way_style = Style { color: :cyan }
const van_style = Style { color: :red, bold: true }
const faint = Style { dim: true }

const street_dot = "•"
const leg_dot = "●"

// What a pin on a junction stands for, and how that looks.
pub table Mark  | symbol: Str | color: Color {
  landmark      | "◆"         | :yellow
  ban           | "⊘"         | :red
  weak_junction | "!"         | :magenta
  start         | "A"         | :usual
  destination   | "B"         | :usual
}

pub fn Mark.style(self) -> Style { Style { color: @color, bold: true } }

// Its label may be empty.
pub data Pin { at: JunctionId, mark: Mark, label: Text = "" }

pub data Leg { from: JunctionId, to: JunctionId }

// What's drawn over the streets. Where two pins share a junction, the later one's symbol shows,
// except that a weak junction's never hides a ban's.
pub data Overlay {
  legs: List<Leg> = [],
  leg_color: Color = :green,
  pins: List<Pin> = [],
  vans: List<Leg> = [],
  // The streets under the legs are faint and have no names, and are left out where they're crowded.
  fades_streets: Bool = false,
}

// What a stroke stands for. A leg may be driven only one way even though its road is two-way.
type Kind = two_way_road | one_way_road | leg_driven_one_way | leg_driven_both_ways

// A road on the sheet, in a direction that it may be driven.
data Stroke { kind: Kind, street: Text, from: Cell, to: Cell, style: Style }

pub fn draw(town: Town, area: Area, overlay: Overlay, columns: Size, rows: Size) -> Frame {
  projection = Projection(area, columns, rows)
  cells = town.junctions.map(junction => projection.cell(junction.point))
  streets = street_strokes(town, cells, overlay.fades_streets)
  legs = leg_strokes(town, cells, overlay)
  var sheet = Sheet(columns, rows), owners = Map<Text, Int>()

  // The legs come after all of the streets' lines, arrows and dots, so that none can hide them.
  draw_streets(edit sheet, streets, overlay.fades_streets, edit owners)
  draw_legs(edit sheet, legs, edit owners)
  weak_bans = draw_pins(edit sheet, cells, overlay.pins)
  for van in overlay.vans { draw_van(edit sheet, cells[van.from], cells[van.to]) }

  // Nothing from here on covers a symbol, so an arrow can't lose its partner.
  for leg in legs {
    if leg.kind is :leg_driven_both_ways { draw_both_arrows(edit sheet, leg) }
  }

  for cell in weak_bans {
    sheet.symbol_beside(cell, Mark.weak_junction.symbol, Mark.weak_junction.style())
  }

  named = if overlay.fades_streets { legs } else { streets + legs }
  draw_labels(edit sheet, town, cells, overlay.pins, named, owners)
  sheet.frame
}

fn street_strokes(town: Town, cells: [Cell], is_faint: Bool) -> List<Stroke> {
  var result = List<Stroke>()
  for from, junction in town.junctions {
    for to, road in junction.roads {
      is_one_way = town.junctions[to].roads[from].is_no_entry
      if road.is_no_entry or (from > to and not is_one_way) { continue }
      style = if is_faint { faint } else if is_one_way { one_way_style } else { Style {} }
      kind: Kind = if is_one_way { :one_way_road } else { :two_way_road }
      result.push(Stroke { kind, street: road.street, from: cells[from], to: cells[to], style })
    }
  }

  if is_faint { result.retain(stroke => not stroke.is_crowded()) }
  result
}

fn leg_strokes(town: Town, cells: [Cell], overlay: Overlay) -> List<Stroke> {
  all = Set.of(overlay.legs)
  overlay.legs.map(leg => Stroke {
    kind: if all.has(Leg { from: leg.to, to: leg.from }) {
      :leg_driven_both_ways
    } else {
      :leg_driven_one_way
    },
    street: town.junctions[leg.from].roads[leg.to].street,
    from: cells[leg.from],
    to: cells[leg.to],
    style: Style { color: overlay.leg_color, bold: true },
  })
}

fn draw_streets(edit sheet: Sheet, roads: [Stroke], is_faint: Bool, edit owners: Map<Text, Int>) {
  for road in roads {
    owner = owners.get_or_insert(road.street, owners.size)
    sheet.line(road.from, road.to, Pen { owner, style: road.style })
  }

  for road in roads {
    if road.kind is :one_way_road { draw_arrow(edit sheet, road) }
  }

  // A junction doesn't take a one-way road's colour, since other roads meet there too.
  for road in roads {
    draw_dots(edit sheet, road, street_dot, if is_faint { faint } else { Style {} })
  }
}

// A leg that's driven both ways gets its arrows later, from `draw_both_arrows`.
fn draw_legs(edit sheet: Sheet, legs: [Stroke], edit owners: Map<Text, Int>) {
  // A leg within one cell has no direction, so it gives way to any line through that cell.
  for leg in legs {
    if leg.from == leg.to { sheet.symbol(leg.from, leg_dot, leg.style) }
  }

  for leg in legs {
    owner = owners.get_or_insert(leg.street, owners.size)
    if leg.from != leg.to {
      sheet.line(leg.from, leg.to, Pen { owner, style: leg.style, is_heavy: true })
    }
  }

  for leg in legs {
    if leg.kind is :leg_driven_one_way { draw_arrow(edit sheet, leg) }
  }

  for leg in legs { draw_dots(edit sheet, leg, leg_dot, leg.style) }
}

fn draw_dots(edit sheet: Sheet, stroke: Stroke, dot: Str, style: Style) {
  if stroke.is_crowded() { return }
  for cell in [stroke.from, stroke.to] { sheet.symbol(cell, dot, style) }
}

// Returns how many cells a stroke steps through.
fn Stroke.steps(self) -> Int {
  max((@to.column - @from.column).abs(), (@to.row - @from.row).abs())
}

// There's no cell between its junctions, so dots for them would hide the road.
fn Stroke.is_crowded(self) -> Bool { @steps() < 2 }

fn Stroke.is_slanted(self) -> Bool { @from.column != @to.column and @from.row != @to.row }

fn Stroke.cell_at(self, part: Int, whole: Int) -> Cell {
  Cell {
    column: @from.column + sheet.share(@to.column - @from.column, part, whole),
    row: @from.row + sheet.share(@to.row - @from.row, part, whole),
  }
}

table arrow(across: Int, down: Int) -> Str {
  1  | 0 => "►"
  -1 | 0 => "◄"
  0  | 1 => "▼"
  0  | _ => "▲"
  1  | 1 => "↘"
  1  | _ => "↗"
  _  | 1 => "↙"
  _  | _ => "↖"
}

// An arrow goes near the end of its road, which leaves the middle for a name.
fn Stroke.arrow_cell(self) -> Cell {
  if @is_slanted() { @cell_at(3, 4) } else { @cell_at(@steps() - 1, @steps()) }
}

fn draw_arrow(edit sheet: Sheet, stroke: Stroke) {
  if stroke.is_crowded() { return }
  (across, down) = (stroke.to.column - stroke.from.column, stroke.to.row - stroke.from.row)
  sheet.symbol(stroke.arrow_cell(), arrow(across.sign(), down.sign()), stroke.style)
}

// One arrow by itself would say that the road is one-way, so this draws both or neither.
fn draw_both_arrows(edit sheet: Sheet, stroke: Stroke) {
  if stroke.is_crowded() { return }
  back = Stroke { ..stroke, from: stroke.to, to: stroke.from }
  (first, second) = (stroke.arrow_cell(), back.arrow_cell())
  if first != second and sheet.has_room_for_symbol(first) and sheet.has_room_for_symbol(second) {
    draw_arrow(edit sheet, stroke)
    draw_arrow(edit sheet, back)
  }
}

// Returns the cells where a weak junction's mark is left out, to go beside a ban.
fn draw_pins(edit sheet: Sheet, cells: [Cell], pins: [Pin]) -> Set<Cell> {
  bans = Set.of(pins.filter(pin => pin.mark is :ban).map(pin => cells[pin.at]))
  var weak_bans = Set<Cell>()
  for pin in pins {
    cell = cells[pin.at]
    if pin.mark is :weak_junction and bans.has(cell) {
      weak_bans.add(cell)
    } else {
      sheet.symbol(cell, pin.mark.symbol, pin.mark.style())
    }
  }

  weak_bans
}

fn draw_van(edit sheet: Sheet, from: Cell, to: Cell) {
  middle = Cell { column: (from.column + to.column) / 2, row: (from.row + to.row) / 2 }
  sheet.symbol(middle, "■", van_style)
  sheet.label("van", places_beside(middle, 3), van_style)
}

fn draw_labels(
  edit sheet: Sheet,
  town: Town,
  cells: [Cell],
  pins: [Pin],
  strokes: [Stroke],
  owners: Map<Text, Int>,
) {
  for pin in pins {
    if not pin.label.is_empty() and sheet.shows(cells[pin.at]) {
      sheet.label(
        pin.label,
        places_beside(cells[pin.at], tui.display_width(pin.label)),
        pin.mark.style(),
      )
    }
  }

  var by_street = Map<Text, List<Stroke>>()
  for stroke in strokes {
    if sheet.shows(stroke.cell_at(1, 2)) { by_street.get_or_insert(stroke.street, []).push(stroke) }
  }

  // Slanted streets and short ones have the fewest places for a name, so they choose first.
  order =
    by_street.entry_list().sorted_by(entry => (not entry.value[0].is_slanted(), entry.value.size))
  street_keys = Set.of(town.street_names().map(street => names.key(street)))
  for MapEntry { key: street, value: visible } in order {
    if label_street(edit sheet, names.short(street), visible, owners[street]) { continue }

    // In a tight spot, "Chapel" is better than no name for Chapel Way, unless a street is called
    // that.
    front = street.cut_last(' ').0
    if not street_keys.has(names.key(front)) {
      _ = label_street(edit sheet, front, visible, owners[street])
    }
  }
}

fn label_street(edit sheet: Sheet, label: Str, strokes: [Stroke], owner: Int) -> Bool {
  width = tui.display_width(label)
  middle_first = strokes[strokes.size / 2..] + strokes[..strokes.size / 2]
  places = middle_first.flat_map(stroke => places_on(stroke, width, sheet.frame.columns))
    + middle_first.flat_map(stroke => places_beside(stroke.cell_at(1, 2), width))
  sheet.label(label, places, strokes[strokes.size - 1].style, owner)
}

// Returns where a label can begin so that it lies across a stroke, the best place first.
fn places_on(stroke: Stroke, width: Int, columns: Int) -> List<Cell> {
  var places = List<Cell>()
  for quarters in [2, 1, 3] {
    cell = stroke.cell_at(quarters, 4)
    centred = max(min(cell.column - (width - 1) / 2, columns - width), 0)
    for nudge in [0, -1, 1, -2, 2] { places.push(Cell { ..cell, column: centred + nudge }) }
  }

  places
}

fn places_beside(cell: Cell, width: Int) -> List<Cell> {
  var places = List<Cell>()
  for column in [cell.column + 1, cell.column - width, cell.column - width / 2] {
    for row in [cell.row - 1, cell.row + 1, cell.row] { places.push(Cell { column, row }) }
  }

  places
}

pub fn whole_town(town: Town) -> Area {
  Area.around(town.junctions.map(junction => junction.point))
}

// Returns a pin for each landmark, and for each junction that has a banned turn.
pub fn signs_and_landmarks(town: Town) -> List<Pin> {
  town.landmarks.map(landmark => Pin { at: landmark.at, mark: :landmark, label: landmark.name })
    + town.banned_turns.map(turn => Pin { at: turn.via, mark: :ban })
}

pub data LegendEntry { symbol: Text, style: Style, meaning: Text }

// Returns what the study map's symbols mean.
pub fn legend() -> List<LegendEntry> {
  [
    Mark.landmark.legend_entry("landmark"),
    LegendEntry { symbol: "─{arrow(1, 0)}", style: one_way_style, meaning: "one-way" },
    Mark.ban.legend_entry("banned turn"),
    Mark.weak_junction.legend_entry("weak junction"),
    LegendEntry { symbol: "↑", style: Style {}, meaning: "north" },
  ]
}

fn Mark.legend_entry(self, meaning: Str) -> LegendEntry {
  LegendEntry { symbol: @symbol, style: @style(), meaning }
}
