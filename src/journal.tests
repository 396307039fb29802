import system { FakeDisk }

with Fs, Disk, FileInfo, FileControl = FakeDisk.new()

fn as_records(texts: [Text]) -> List<Record> { texts.map(text => Record(text.replace("\n", ""))) }

const sample: List<Record> = ["one", "", "thrée"]

test "the format stays as it is, so that old logbooks open" {
  expect encode(["one", "two"]) == "Recite logbook 1\n00000000 one\nf817a89f two\n12ba0be6."
}

test "any records read back as they were written" (texts: List<Text>) {
  expect decode(encode(as_records(texts))).records == as_records(texts)
}

test "another kind of file isn't a logbook" {
  expect decode(each("town: Home\n", "\n", "Recite logbook 2\n00000000.")) fails :not_a_logbook
}

test "a file that's cut short anywhere, or has anything added, is refused" {
  file = encode(sample).into_bytes()
  for size in 0..file.size { expect decode(file[..size]) fails Unusable(_) }
  for extra in ["\n", ".", encode(sample)] { expect decode(concat([file, extra])) fails :damaged }
}

test "a file with a line left out or repeated is refused" {
  lines = encode(sample).lines()
  for i in 0..lines.size {
    expect decode((lines[..i] + lines[i + 1..]).join("\n")) fails Unusable(_)
    expect decode((lines[..i + 1] + lines[i..]).join("\n")) fails Unusable(_)
  }
}

test "any change to a byte is refused, unless a crash in a save leaves just that" {
  whole = encode(sample).into_bytes()
  last_marks = [encode(sample[..2]).size - 1, whole.size - 1]
  for at in 0..whole.size {
    for byte in 0..256 {
      if byte == whole[at] or (byte == '~' and last_marks.has(at)) { continue }
      var file = copy whole
      file[at] = u8(byte)
      expect decode(file) fails Unusable(_)
    }
  }
}

test "whatever an unfinished save has left is ignored" (leftovers: List<u8>) {
  file = encode(sample).trim_suffix(".") + "~"
  expect decode(concat([file, leftovers])).records == sample
}

fn records_in_book() -> List<Record> { decode(io.read("book")).records }

test "a missing or empty file is begun, and then grows" {
  if each(false, true) { Fs.files["book"] = [] }
  journal = open("book", "town")
  expect journal.first_records == ["town"]
  journal.save(["one"])
  journal.save(["one", "two", "two"])
  expect io.read_text("book") == encode(["town", "one", "two", "two"])
}

test "a journal can be opened again only once it's dropped" {
  journal = open("book", "town")
  journal.save(["one"])
  expect open("book", "town") fails Unusable.in_use
  _ = take journal
  expect open("book", "other").first_records == ["town", "one"]
}

test "a file that's refused is never changed" (contents: List<u8>, has_title: Bool) {
  file = concat([if has_title { title } else { "x" }, contents])
  Fs.files["book"] = file
  expect open("book", "town") fails Unusable(_)
  expect Fs.files.keys() == ["book"] and Fs.files["book"] == file
}

test "a logbook that has gone, or been put back as it was, is made up again" {
  journal = open("book", "town")
  backup = io.read("book")
  journal.save(["one"])
  if each(false, true) { io.remove("book") } else { io.save("book", backup) }
  journal.save(["one", "two"])
  expect records_in_book() == ["town", "one", "two"]
}

test "a save leaves alone any other file that has taken the logbook's place" {
  journal = open("book", "town")
  other =
    each("town: Home", encode(["other"]), encode(["town", "two"]), encode(["town", "one", "two"]))
  io.save("book", other)
  expect journal.save(["one"]) fails Unusable(_)
  expect io.read_text("book") == other
}

test "a save fails if another copy has opened the file in its place" {
  journal = open("book", "town")
  io.remove("book")
  other = open("book", "town")
  expect journal.save(["one"]) fails Unusable.in_use
  other.save(["two"])
  expect records_in_book() == ["town", "two"]
}

// These are long enough for each mark to be in a block of the disk by itself.
const long_records: List<Record> = ["a".repeat(5000), "b".repeat(5000), "c".repeat(5000)]

test "a power cut at any step loses nothing that was saved, and the next run goes on" {
  Fs.garbles_torn_writes = each(false, true)
  Disk.power_loss_after = each(0..36)
  var saved = 0
  {
    journal = open("book", "town")
    for count in [1, 3] {
      journal.save(long_records[..count])
      saved = count
    }
  } catch io.Error(_) {}

  Disk.restart(each(0..10))
  Disk.power_loss_after = -1
  journal = open("book", "town")
  kept = journal.first_records[1..]
  expect kept.size >= saved and kept == long_records[..kept.size]
  journal.save(["d"])
  expect records_in_book() == journal.first_records + ["d"]
}

test "a save that works makes up for one that failed at any step, even if the power then fails" {
  journal = open("book", "town")
  Fs.failing_changes = [each(0..16)]
  journal.save(long_records[..2]) catch io.Error(_) {}
  Fs.failing_changes = []
  count = each(2, 3)
  journal.save(long_records[..count])
  Disk.restart(each(0..10))
  expect records_in_book() == journal.first_records + long_records[..count]
}
