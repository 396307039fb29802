// Draws lines and labels on a frame, and remembers what's where, so that a label hides nothing.
import extra/tui { Frame, Style }
import ./area { Cell }

// A line belongs to a numbered owner, whose label may be written over it.
type Content = empty | line(owner: Int, dots: u8, is_heavy: Bool) | symbol | label

pub type Sheet { pub readonly frame: Frame, contents: List<Content> }

pub data Pen { owner: Int, style: Style, is_heavy: Bool = false }

// The bit for each dot of a Braille character, by its column and row.
const braille_bits: [[u8; 4]; 2] = [[1, 2, 4, 64], [8, 16, 32, 128]]

pub fn Sheet.new(columns: Size, rows: Size) -> Sheet {
  Sheet { frame: Frame.new((columns, rows)), contents: List.filled(columns * rows, Content.empty) }
}

fn Sheet.index(self, cell: Cell) -> Size? {
  if not (0 <= cell.column < @frame.columns and 0 <= cell.row < @frame.rows) { return none }
  cell.row * @frame.columns + cell.column
}

pub fn Sheet.shows(self, cell: Cell) -> Bool { @index(cell) is not none }

fn Sheet.put(edit self, cell: Cell, text: Str, style: Style, content: Content) {
  index = @index(cell) else return
  @contents[index] = content
  @frame.put(cell.column, cell.row, text, style)
}

pub fn Sheet.symbol(edit self, cell: Cell, text: Str, style: Style) {
  @put(cell, text, style, :symbol)
}

// A symbol there would be on the sheet, and would hide nothing but a line.
pub fn Sheet.has_room_for_symbol(self, cell: Cell) -> Bool {
  @index(cell) is some(index) and @contents[index] is :empty | :line(_, _, _)
}

// Puts a symbol next to a cell that's on the sheet, in the same row if it can. It may cover a line,
// but it's left out if the cell has other symbols all round it.
pub fn Sheet.symbol_beside(edit self, cell: Cell, text: Str, style: Style) {
  if not @shows(cell) { return }
  for (across, down) in [(1, 0), (-1, 0), (1, -1), (-1, -1), (1, 1), (-1, 1), (0, -1), (0, 1)] {
    place = Cell { column: cell.column + across, row: cell.row + down }
    if @has_room_for_symbol(place) {
      @symbol(place, text, style)
      return
    }
  }
}

// Returns the part of the range between `a` and `b` that's within `0..size`.
fn visible_range(a: Int, b: Int, size: Int) -> (Int, Int) {
  (max(min(a, b), 0), min(max(a, b) + 1, size))
}

pub fn Sheet.line(edit self, from: Cell, to: Cell, pen: Pen) {
  content = Content.line(owner: pen.owner, dots: 0, is_heavy: pen.is_heavy)
  if from.row == to.row {
    (first, end) = visible_range(from.column, to.column, @frame.columns)
    for column in first..end {
      @put(Cell { column, row: from.row }, if pen.is_heavy { "━" } else { "─" }, pen.style, content)
    }
  } else if from.column == to.column {
    (first, end) = visible_range(from.row, to.row, @frame.rows)
    for row in first..end {
      @put(
        Cell { column: from.column, row },
        if pen.is_heavy { "┃" } else { "│" },
        pen.style,
        content,
      )
    }
  } else {
    @slanted_line(from, to, pen)
  }
}

// Braille has 2 by 4 dots in a cell, which is fine enough to show any angle.
fn Sheet.slanted_line(edit self, from: Cell, to: Cell, pen: Pen) {
  (x, y) = (from.column * 2, from.row * 4 + 1)
  (width, height) = ((to.column - from.column) * 2, (to.row - from.row) * 4)
  thickness = if pen.is_heavy { 2 } else { 1 }
  if width.abs() >= height.abs() {
    (first, end) = visible_range(x, x + width, @frame.columns * 2)
    for each in first..end {
      for extra in 0..thickness { @dot(each, y + share(height, each - x, width) + extra, pen) }
    }
  } else {
    (first, end) = visible_range(y, y + height, @frame.rows * 4)
    for each in first..end {
      for extra in 0..thickness { @dot(x + share(width, each - y, height) + extra, each, pen) }
    }
  }
}

// Returns `amount * part / whole`, rounded. The part is no larger than the whole.
pub fn share(amount: Int, part: Int, whole: Int) -> Int {
  amount.mul_div(part, whole, :half_even) else panic("a share fits where the amount does")
}

fn Sheet.dot(edit self, x: Int, y: Int, pen: Pen) {
  cell = Cell { column: x.floor_div(2), row: y.floor_div(4) }
  index = @index(cell) else return
  before: u8 = match @contents[index] {
    :line(_, _, false) if pen.is_heavy => 0  // A heavy line has the cell to itself.
    :line(_, 0, _) => return  // A straight line isn't broken where a slanted one touches it.
    :line(_, dots, _) => dots
    else => 0
  }

  dots = before | braille_bits[x.floor_mod(2)][y.floor_mod(4)]
  char = Char.of(0x2800 + u32(dots)) else panic("Braille is in Unicode")
  @put(cell, "{char}", pen.style, :line(owner: pen.owner, dots: dots, is_heavy: pen.is_heavy))
}

// Writes the text at the first of these places where it fits. Returns false if there's none.
pub fn Sheet.label(
  edit self,
  text: Str,
  places: [Cell],
  style: Style,
  owner: Int? = none,
) -> ignorable Bool {
  width = tui.display_width(text)
  start = places.first_where(place => @has_room(place, width, owner)) else return false
  for offset in 0..width {
    @contents[start.row * @frame.columns + start.column + offset] = :label
  }

  @frame.put(start.column, start.row, text, style)
  true
}

fn Sheet.has_room(self, start: Cell, width: Size, owner: Int?) -> Bool {
  for offset in 0..width {
    match @contents[@index(Cell { ..start, column: start.column + offset }) else return false] {
      :empty => {}
      :line(lines_owner, _, _) if owner == lines_owner => {}
      else => return false
    }
  }

  // Two labels that touched would read as one.
  [start.column - 1, start.column + width].all(column => {
    not (@index(Cell { ..start, column }) is some(index) and @contents[index] is :label)
  })
}
