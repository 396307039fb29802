// A file of one-line records, which can grow in place, and in which any damage shows.
//
//     Recite logbook 1
//     00000000 first record
//     2b3f09c1 second record
//     77d0e4a5.
//
// Each line has the checksum of the records above it, and then a mark. The mark is a single byte,
// which a crash can't tear, so changing it is what adds a record.
import crc
import io

const title = "Recite logbook 1\n"

const has_record = " "
const is_end = "."

// A save is under way, or was cut short. Whatever follows doesn't count.
const is_unfinished = "~"

pub table Unusable | reason: Str {
  not_a_logbook    | "it isn't a logbook"
  damaged          | "it's damaged"
  in_use           | "it's in use by another running copy"
  changed          | "something else has changed it"
}

pub type Record = Text where not it.has('\n')

// Where the last mark is, and the checksum before it.
data End { at: Size, checksum: u32 }

data Contents { records: List<Record>, end: End }

fn digits(checksum: u32) -> Text { Int(checksum).hex(8) }

const first_line = title + digits(0)

// Returns what comes between this mark and the next, and the end that the file then has.
fn End.followed_by(self, record: Str) -> (Text, End) {
  line = "{record}\n"
  checksum = crc.crc32(@checksum, line)
  text = line + digits(checksum)
  (text, End { at: @at + 1 + text.size, checksum })
}

fn encode(records: [Record]) -> Text {
  var text = copy first_line, end = End { at: first_line.size, checksum: 0 }
  for record in records {
    (added, next) = end.followed_by(record)
    text.add(has_record + added)
    end = next
  }

  text + is_end
}

fn decode(file: [u8]) -> Contents {
  if not file.starts_with(title) { fail Unusable.not_a_logbook }
  if not file.starts_with(first_line) { fail Unusable.damaged }

  var records = List<Record>(), end = End { at: first_line.size, checksum: 0 }
  while file[end.at..].starts_with(has_record) {
    (record, next) = record_after(file, end) else fail Unusable.damaged
    records.push(record)
    end = next
  }

  if file[end.at..] != is_end.bytes and not ends_in_unfinished_save(file, end) {
    fail Unusable.damaged
  }

  Contents { records, end }
}

// Returns none unless the record is whole and matches its checksum.
fn record_after(file: [u8], end: End) -> (Record, End)? {
  rest = file[end.at + 1..]
  record = try rest.cut('\n').0.utf8()
  (text, next) = end.followed_by(record)
  if rest.starts_with(text) { (record, next) } else { none }
}

// A mark that was damaged into this one mustn't hide the saves that came after it.
fn ends_in_unfinished_save(file: [u8], end: End) -> Bool {
  if not file[end.at..].starts_with(is_unfinished) { return false }
  (_, next) = record_after(file, end) else return true
  not file[next.at..].starts_with(has_record)
}

// Other copies of the program are kept out until this is dropped.
pub type Journal { path: Path, lock: io.File, pub readonly first_records: List<Record> }

// A missing or empty file is begun with `first`. Any other is only read.
pub fn open(path: Path, first: Record) -> Journal {
  begin_if_empty(path, [first])
  lock = io.open_to_write(path, create: false)
  take_lock(lock)
  Journal { path, first_records: read_contents(lock).records, lock }
}

fn begin_if_empty(path: Path, records: [Record]) {
  if io.stat(path) is some(found) and (found.kind is not :file or found.size > 0) { return }

  // Another copy may have begun it since.
  io.update(path, had => {
    if had is some(bytes) and not bytes.is_empty() { bytes } else { encode(records).into_bytes() }
  })
}

fn take_lock(file: io.File) {
  file.lock(0s) catch io.Error { reason: :busy, .. } { fail Unusable.in_use }
}

fn read_contents(file: io.File) -> Contents {
  // Another kind of file may be far too large to read whole.
  if file.read_exact(0, title.size) != title.bytes { fail Unusable.not_a_logbook }
  decode(file.read_all())
}

// `added` has every record since the journal was opened. This writes those that the file lacks, so
// it can be called again after any failure, and none is ever written twice.
pub fn Journal.save(self, added: [Record]) {
  // A save that succeeds has synced all that it wrote.
  claim if succeeds {
    after io.File.write_at(_, _, _) returned _ { io.File.sync returned _ }
  }

  records = @first_records + added
  begin_if_empty(@path, records)

  // A handle is no use after a failed sync, so each save has its own. The name may also have been
  // given to another file, as when she restores a backup.
  file = io.open_to_write(@path)
  if not file.stat().is_same_file(@lock.stat()) { take_lock(file) }
  saved = read_contents(file)
  if records.first_items(saved.records.size) != saved.records { fail Unusable.changed }

  // If the last save failed at its final sync, its mark reads back but may not be on the disk.
  var end = saved.end
  if saved.records.last() is some(last) {
    file.write_at(end.at - end.followed_by(last).0.size - 1, has_record)
  }

  for record in records[saved.records.size..] { end = append(file, end, record) }
  file.sync()
}

// Returns the new end. The record is safe after one more sync.
fn append(file: io.File, end: End, record: Record) -> End {
  file.write_at(end.at, is_unfinished)
  file.sync()

  (text, next) = end.followed_by(record)
  file.resize(end.at + 1)
  file.write_at(end.at + 1, text + is_end)
  file.sync()

  file.write_at(end.at, has_record)
  next
}
