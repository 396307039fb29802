// A file of one-line records, which can grow in place, and in which any damage shows.
//
//     Recite logbook 1
//     00000000 first record
//     2b3f09c1 second record
//     77d0e4a5.
//
// Each line has the checksum of the records above it, and then a mark. The mark is a single byte,
// which a crash can't tear, so changing it is what adds a record.
import crc

const title = "Recite logbook 1\n"

const has_record = " "
const is_end = "."

// A save is under way, or was cut short. Whatever follows doesn't count.
const is_unfinished = "~"

pub type Unreadable = not_a_logbook | damaged

type Record = Text where not it.has('\n')

// Where the last mark is, and the checksum before it.
data End { at: Size, checksum: u32 }

data Contents { records: List<Record>, end: End }

fn digits(checksum: u32) -> Text { Int(checksum).hex(8) }

const first_line = title + digits(0)

// Returns what comes between this mark and the next, and the end that the file then has.
fn End.followed_by(self, record: Str) -> (Text, End) {
  line = "{record}\n"
  checksum = crc.crc32(@checksum, line)
  text = line + digits(checksum)
  (text, End { at: @at + 1 + text.size, checksum })
}

fn encode(records: [Record]) -> Text {
  var text = copy first_line, end = End { at: first_line.size, checksum: 0 }
  for record in records {
    (added, next) = end.followed_by(record)
    text.add(has_record + added)
    end = next
  }

  text + is_end
}

fn decode(file: [u8]) -> Contents {
  if not file.starts_with(title) { fail Unreadable.not_a_logbook }
  if not file.starts_with(first_line) { fail Unreadable.damaged }

  var records = List<Record>(), end = End { at: first_line.size, checksum: 0 }
  while file[end.at..].starts_with(has_record) {
    (record, next) = record_after(file, end) else fail Unreadable.damaged
    records.push(record)
    end = next
  }

  if file[end.at..] != is_end.bytes and not ends_in_unfinished_save(file, end) {
    fail Unreadable.damaged
  }

  Contents { records, end }
}

// Returns none unless the record is whole and matches its checksum.
fn record_after(file: [u8], end: End) -> (Record, End)? {
  rest = file[end.at + 1..]
  record = try rest.cut('\n').0.utf8()
  (text, next) = end.followed_by(record)
  if rest.starts_with(text) { (record, next) } else { none }
}

// A mark that was damaged into this one mustn't hide the saves that came after it.
fn ends_in_unfinished_save(file: [u8], end: End) -> Bool {
  if not file[end.at..].starts_with(is_unfinished) { return false }
  (_, next) = record_after(file, end) else return true
  not file[next.at..].starts_with(has_record)
}
