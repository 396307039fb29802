const pen = Pen { owner: 1, style: Style {} }

fn at(column: Int, row: Int) -> Cell { Cell { column, row } }

test "a line whose ends are far off the sheet is drawn where it crosses" {
  var sheet = Sheet(4, 2)
  sheet.line(at(-4_000_000_000, 0), at(4_000_000_000, 0), pen)
  sheet.line(at(-4_000_000_000, -3_999_999_999), at(4_000_000_000, 4_000_000_001), pen)
  expect sheet.frame.text().lines() == ["────", "⢇"]
}

test "a label may cover its own line, but not another's, a symbol or the edge" {
  var sheet = Sheet(7, 3)
  sheet.line(at(0, 0), at(6, 0), Pen { ..pen, owner: 2 })
  sheet.line(at(0, 2), at(6, 2), pen)
  sheet.symbol(at(2, 1), "o", Style {})
  sheet.label("Ash", [at(1, 0), at(1, 1), at(5, 2), at(1, 2)], Style {}, owner: 1)
  expect sheet.frame.text().lines() == ["───────", "  o", "─Ash───"]
}

test "two labels keep a space between them" {
  var sheet = Sheet(8, 1)
  sheet.label("Ash", [at(0, 0)], Style {})
  sheet.label("Elm", [at(3, 0), at(4, 0)], Style {})
  expect sheet.frame.text().lines() == ["Ash Elm"]
}
