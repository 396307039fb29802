// The towns that several files of tests share.
import ./street_file
import ./town { JunctionId, Town }

pub const saltmarket_file: Str = embed "../towns/saltmarket.streets"

pub fn saltmarket() -> Town { street_file.parse(saltmarket_file) }

// Saltmarket's junctions have these names, in this order, and so do those of most small towns.
const junction_names = "abcdefghijk"

pub fn id(letter: Str) -> JunctionId {
  junction_names.find_bytes(letter) else panic("no such junction")
}

pub fn letters(junctions: [JunctionId]) -> Text {
  junctions.map(at => junction_names[at..at + 1]).join("")
}
