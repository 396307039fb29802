// The whole program's state. This module knows nothing about keys or the terminal.
import ./study { Study }
import ./town { Town }

// The state is copied at every key, so whatever grows with the town is Frozen.
pub type App { pub readonly town: Frozen<Town>, pub study: Study }

pub fn App.new(take town: Town) -> App { App { study: Study(town), town: Frozen.of(town) } }
