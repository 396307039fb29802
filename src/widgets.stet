// The parts that the screens share.
import extra/term_ui as ui
import extra/tui { Run, Style }
import ./area { Area }
import ./map { Overlay }
import ./town { Town }

pub fn title_bar(left: Str, right: Str) {
  ui.row(gap: 1, padding: (1, 0), style: Style { reverse: true }, () => {
    ui.label(left, style: Style { bold: true }, width: :fill)
    ui.label(right)
  })
}

// Each pair is a key and what it does.
pub fn key_bar(keys: [(Str, Str)]) {
  var runs = List<Run>()
  for (key, action) in keys {
    gap = if runs.is_empty() { " " } else { "  " }
    runs.push(Run { text: "{gap}{key}", style: Style { bold: true } })
    runs.push(Run { text: " {action}", style: Style { dim: true } })
  }

  ui.styled_text(runs, wraps: false)
}

pub fn town_map(town: Town, area: Area, overlay: Overlay) {
  ui.canvas((edit frame) => frame = map.draw(town, area, overlay, frame.columns, frame.rows))
}
