// Chooses the screen to show.
import ./app { App }
import ./study_screen

// This runs again after every key, so a screen changes the state only inside a key's handler.
pub fn show(edit app: App) { study_screen.show(edit app) }
