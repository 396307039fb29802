// The learner's progress, and every trip that she has driven.
import extra/term_ui as ui
import extra/tui { Style }
import ./app { App }
import ./logbook { PastTrip }
import ./progress { Progress }
import ./widgets
import ./wording

pub fn show(edit app: App, progress: Progress) {
  widgets.title_bar(app.town.name, "Your progress")
  ui.column(height: :fill, gap: 1, padding: (1, 1), () => {
    ui.text(summary(progress), style: Style { bold: true })
    trips = progress.trips
    ui.scroll_list("trips", trips.size, i => {
      number = trips.size - i
      trip_row(number, trips[number - 1])
    })
  })

  widgets.key_bar([("Esc", "back"), ("↑↓", "scroll"), ("q", "quit")])
  if ui.is_pressed(:escape) { app.leave_progress() }
  if ui.is_pressed(:char('q')) { ui.quit() }
}

fn summary(progress: Progress) -> Text {
  (arrived, faultless) = (progress.arrived.with_commas(), progress.faultless.with_commas())
  """
    {progress.trips.size.with_noun("trip")}, {arrived} arrived, {faultless} faultless
    Knows {progress.known.with_commas()} of {progress.trips_in_town.with_noun("trip")}
    Extra distance, last ten arrivals: {share(progress.recent_percent)}
    Extra distance, the ten before:    {share(progress.earlier_percent)}
    """
}

fn share(percent: Int?) -> Text {
  if percent is some(whole) { "{whole.with_commas()}%" } else { "-" }
}

fn trip_row(number: Int, trip: PastTrip) {
  ui.row(gap: 2, () => {
    ui.label("Trip {number}".pad_end(10))
    ui.text("{trip.from.landmark} → {trip.to.landmark}", width: :fill)
    ui.label(if trip.has_arrived { "arrived" } else { "gave up" })
    ui.label("{wording.distance(trip.own_extra_metres)} extra".pad_start(13))
    slips = if trip.slip_count == 0 { "no slips" } else { trip.slip_count.with_noun("slip") }
    ui.label(slips.pad_end(8))
  })
}
