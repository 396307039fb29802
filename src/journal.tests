fn as_records(texts: [Text]) -> List<Record> { texts.map(text => Record(text.replace("\n", ""))) }

const sample: List<Record> = ["one", "", "thrée"]

test "the format stays as it is, so that old logbooks open" {
  expect encode(["one", "two"]) == "Recite logbook 1\n00000000 one\nf817a89f two\n12ba0be6."
}

test "any records read back as they were written" (texts: List<Text>) {
  expect decode(encode(as_records(texts))).records == as_records(texts)
}

test "another kind of file isn't a logbook" {
  expect decode(each("town: Home\n", "\n", "Recite logbook 2\n00000000.")) fails :not_a_logbook
}

test "a file that's cut short anywhere, or has anything added, is refused" {
  file = encode(sample).into_bytes()
  for size in 0..file.size { expect decode(file[..size]) fails Unreadable(_) }
  for extra in ["\n", ".", encode(sample)] { expect decode(concat([file, extra])) fails :damaged }
}

test "a file with a line left out or repeated is refused" {
  lines = encode(sample).lines()
  for i in 0..lines.size {
    expect decode((lines[..i] + lines[i + 1..]).join("\n")) fails Unreadable(_)
    expect decode((lines[..i + 1] + lines[i..]).join("\n")) fails Unreadable(_)
  }
}

test "any change to a byte is refused, unless a crash in a save leaves just that" {
  whole = encode(sample).into_bytes()
  last_marks = [encode(sample[..2]).size - 1, whole.size - 1]
  for at in 0..whole.size {
    for byte in 0..256 {
      if byte == whole[at] or (byte == '~' and last_marks.has(at)) { continue }
      var file = copy whole
      file[at] = u8(byte)
      expect decode(file) fails Unreadable(_)
    }
  }
}

test "whatever an unfinished save has left is ignored" (leftovers: List<u8>) {
  file = encode(sample).trim_suffix(".") + "~"
  expect decode(concat([file, leftovers])).records == sample
}
