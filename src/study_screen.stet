// The map, for the learner to study.
import extra/term_ui as ui
import extra/tui { Run, Style }
import ./app { App }
import ./map
import ./study { Topic }
import ./widgets

pub fn show(edit app: App) {
  widgets.title_bar(app.town.name, "Study the map")
  widgets.town_map(app.town, app.study.area, app.study.overlay(app.town, app.coach.weakest_first()))
  ui.column(height: :fixed(3), padding: (1, 0), () => {
    legend()
    ui.text(app.study.caption, style: Style { bold: true })
  })

  // There isn't room for every key, so x takes the place of the other topics while it has a use.
  topics: List<(Str, Str)> = if app.study.chosen_weak_junction() is none {
    [("s", "street"), ("l", "landmark"), ("b", "ban"), ("w", "weak")]
  } else {
    [("w", "next weak"), ("x", "clear its mark")]
  }

  widgets.key_bar(
    [("Enter", "drive")] + topics + [("+-←→", "view"), ("p", "progress"), ("q", "quit")]
  )
  handle_keys(edit app)
}

fn legend() {
  var runs = List<Run>()
  for entry in map.legend() {
    runs.push(Run { text: entry.symbol, style: entry.style })
    runs.push(Run { text: " {entry.meaning}   ", style: Style { dim: true } })
  }

  ui.styled_text(runs, wraps: false)
}

fn handle_keys(edit app: App) {
  for topic in Topic.all {
    if ui.is_pressed(:char(topic.key)) {
      app.study.step(app.town, app.coach.weakest_first(), topic, 1)
    }

    if ui.is_pressed(:char(topic.key.upper_ascii())) {
      app.study.step(app.town, app.coach.weakest_first(), topic, -1)
    }
  }

  if ui.is_pressed(:char('+')) or ui.is_pressed(:char('=')) { app.study.zoom_in() }
  if ui.is_pressed(:char('-')) { app.study.zoom_out() }
  if ui.is_pressed(:left) { app.study.pan(-1.0, 0.0) }
  if ui.is_pressed(:right) { app.study.pan(1.0, 0.0) }
  if ui.is_pressed(:up) { app.study.pan(0.0, 1.0) }
  if ui.is_pressed(:down) { app.study.pan(0.0, -1.0) }
  if ui.is_pressed(:enter) { app.start_trip() }
  if ui.is_pressed(:char('x')) { app.clear_mark() }
  if ui.is_pressed(:char('p')) { app.show_progress() }
  if ui.is_pressed(:char('q')) { ui.quit() }
}
