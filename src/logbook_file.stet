// Keeps a logbook in a journal. The first record names its town, and each later one is an entry.
import json { Json }
import ./journal { Journal, Record, Unusable }
import ./logbook { Entry, Logbook }

// Which town it is, by its number or by the name that its street file gives it.
pub type Origin = invented(Int) | street_file(Text)

Origin is Json { is_saved = true }

pub type LogbookFile { journal: Journal, pub readonly origin: Origin }

// A new logbook belongs to `origin`. An old one keeps its own, which may be another.
pub fn open(path: Path, origin: Origin) -> (LogbookFile, Logbook) {
  opened = journal.open(path, json.encode(origin))
  records = opened.first_records
  first = records.first() else fail Unusable.damaged
  owner = json.decode_saved<Origin>(first) catch _ { fail Unusable.damaged }
  entries = records[1..].map(record => json.decode_saved<Entry>(record)) catch _ {
    fail Unusable.damaged
  }

  (LogbookFile { journal: opened, origin: owner }, Logbook { entries })
}

// `logbook` is the one that was opened, with whatever has been added since.
pub fn LogbookFile.save(self, logbook: Logbook) {
  added = logbook.entries[@journal.first_records.size - 1..]
  @journal.save(added.map(entry => Record(json.encode(entry))))
}
