// Chooses the screen to show.
import extra/term_ui as ui
import extra/tui { Style }
import ./app { App }
import ./map
import ./progress_screen
import ./recital_screen
import ./review_screen
import ./study_screen

// This runs again after every key, so a screen changes the state only inside a key's handler.
pub fn show(edit app: App) {
  // The map stays hidden while she recites.
  claim if old app.screen is :reciting(_) { map.draw never called }

  match copy app.screen {
    :studying => study_screen.show(edit app)
    :reciting(recital) => recital_screen.show(edit app, recital)
    :reviewing(review) => review_screen.show(edit app, review)
    :progress(progress, _) => progress_screen.show(edit app, progress)
  }

  if app.saving is :failed(reason) {
    ui.text(" Not saved: {reason}", style: Style { color: :red, bold: true })
  }
}
