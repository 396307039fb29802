// The learner's route, drawn beside the shortest.
import extra/term_ui as ui
import extra/tui { Style }
import ./app { App }
import ./map { Mark }
import ./review { Review }
import ./widgets

pub fn show(edit app: App, review: Review) {
  widgets.title_bar(review.title, "Trip {app.trip_count}")
  ui.row(height: :fill, () => {
    for card in [review.hers, review.shortest] {
      ui.panel(
        card.title,
        width: :fill,
        () => widgets.town_map(app.town, review.area, card.overlay),
      )
    }
  })

  ui.column(height: :fixed(7), padding: (1, 0), () => ui.scroll("findings", () => {
    ui.text(review.verdict, style: Style { bold: true })
    ui.row(gap: 2, () => {
      for card in [review.hers, review.shortest] {
        ui.text(card.directions, style: Style { color: card.overlay.leg_color }, width: :fill)
      }
    })

    weak = Mark.weak_junction
    for place in review.slips {
      ui.text("{weak.symbol} Practise {place}.", style: weak.style())
    }
  }))

  widgets.key_bar([
    ("Enter", "next trip"),
    ("m", "map"),
    ("p", "progress"),
    ("↑↓", "scroll"),
    ("q", "quit"),
  ])
  if ui.is_pressed(:enter) { app.start_trip() }
  if ui.is_pressed(:char('m')) { app.return_to_map() }
  if ui.is_pressed(:char('p')) { app.show_progress() }
  if ui.is_pressed(:char('q')) { ui.quit() }
}
