import io
import system { FakeDisk }
import ./logbook { PastTrip, Place }

with Fs, Disk, FileInfo, FileControl = FakeDisk.new()

type Entries = List<Entry> where it.size <= 4

test "any town and entries are read back, over two evenings" (
  origin: Origin,
  first: Entries,
  second: Entries,
) {
  for entries in [first, second] {
    (file, logbook) = open("book", origin)
    file.save(Logbook { entries: logbook.entries + entries })
  }

  (file, logbook) = open("book", :invented(1))
  expect file.origin == origin and logbook.entries == first + second
}

test "a record that isn't an entry is damage, even with the right checksum" {
  journal.open("book", `{"invented":8}`).save([each("", `{"trip":1}`, `{"passes_owed":{"a":-1}}`)])
  before = io.read("book")
  expect open("book", :invented(8)) fails Unusable.damaged
  expect io.read("book") == before
}

test "records stay as they are, so that old logbooks open" {
  record = concat([
    `{"trip":{"from":{"landmark":"Inn","junction":"a"},"to":{"landmark":"Pier","junction":"b"},`,
    `"has_arrived":true,"shortest_metres":400,"own_extra_metres":56,"slip_count":1},`,
    `"passes_owed":{"a":2}}`,
  ]).utf8_lossy()
  journal.open("book", `{"street_file":"Home"}`).save([record])

  trip = PastTrip {
    from: Place { landmark: "Inn", junction: "a" },
    to: Place { landmark: "Pier", junction: "b" },
    has_arrived: true,
    shortest_metres: 400,
    own_extra_metres: 56,
    slip_count: 1,
  }

  (file, logbook) = open("book", :invented(8))
  expect file.origin == :street_file("Home")
  expect logbook.entries == [Entry { trip, passes_owed: Map.of_pairs([("a", 2)]) }]
}
