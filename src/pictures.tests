// Reads back what has been drawn, cell by cell.
import extra/tui { Color, Frame, Style }
import ./area { Cell }

pub data Glyph { char: Char, style: Style }
pub data Picture { glyphs: Map<Cell, Glyph> }

// Each arrow, and the way that it points, across and down.
pub const compass: List<(Char, Int, Int)> = [
  ('▲', 0, -1),
  ('↗', 1, -1),
  ('►', 1, 0),
  ('↘', 1, 1),
  ('▼', 0, 1),
  ('↙', -1, 1),
  ('◄', -1, 0),
  ('↖', -1, -1),
]

pub fn is_arrow(char: Char) -> Bool { compass.any(((arrow, _, _)) => arrow == char) }

// Returns each arrow that's in the text once, clockwise from north.
pub fn arrows_in(text: Str) -> Text {
  compass.map(((arrow, _, _)) => "{arrow}").filter(arrow => text.contains(arrow)).join("")
}

pub fn Picture.new(frame: Frame) -> Picture {
  var glyphs = Map<Cell, Glyph>()
  for row, runs in frame.runs() {
    var column = 0
    for run in runs {
      for char in run.text.chars {
        glyphs[Cell { column, row }] = Glyph { char, style: run.style }
        column += 1
      }
    }
  }

  Picture { glyphs }
}

// A heavy line, one of its junctions or one of its arrows, which stand out without their colour.
fn Glyph.is_picked_out(self, color: Color) -> Bool {
  is_braille = 0x2800 < Int(@char) <= 0x28ff
  @style == Style { color, bold: true }
    and (is_braille or is_arrow(@char) or @char is '━' | '┃' | '●')
}

pub fn Picture.picked_out(self, color: Color) -> Set<Cell> {
  Set.of(@glyphs.filter_map((cell, glyph) => if glyph.is_picked_out(color) { cell } else { none }))
}

pub fn Picture.char_at(self, cell: Cell) -> Char { @glyphs.get(cell)?.char else ' ' }

// Returns each arrow that's picked out in this colour once, clockwise from north.
pub fn Picture.arrows(self, color: Color) -> Text {
  arrows_in(@picked_out(color).map(cell => "{@char_at(cell)}").join(""))
}

// Returns the cells that have this character in this style, in reading order.
pub fn Picture.cells_of(self, char: Char, style: Style) -> List<Cell> {
  @glyphs.filter_map((cell, glyph) => if glyph == Glyph { char, style } { cell } else { none })
}

// Returns whether a line of this colour goes through the cell. Its name or a mark may stand on it.
pub fn Picture.has_line_at(self, cell: Cell, color: Color) -> Bool {
  glyph = @glyphs.get(cell) else return false
  is_name = glyph.style == Style { color, bold: true }
    and glyph.char is 'A'..='Z' | 'a'..='z' | '0'..='9' | ' '
  glyph.is_picked_out(color)
    or is_name
    or (glyph.style.bold and glyph.char is 'A' | 'B' | '!' | '◆' | '⊘')
}
