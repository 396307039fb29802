// Compares street names as a driver would, ignoring case, accents, punctuation and abbreviations.
import text_search
import unicode

const abbreviations: List<(Text, Text)> = [
  ("Street", "St"),
  ("Road", "Rd"),
  ("Lane", "Ln"),
  ("Avenue", "Ave"),
  ("Drive", "Dr"),
  ("Crescent", "Cres"),
  ("Square", "Sq"),
  ("Place", "Pl"),
  ("Terrace", "Ter"),
]

// Outside ASCII, combining marks count, so that no script loses its vowels. A modifier symbol is an
// accent by itself, which people type for an apostrophe.
fn is_part_of_word(char: Char) -> Bool {
  if Int(char) <= 127 { return char is 'a'..='z' | '0'..='9' }
  category = unicode.category(char)
  is_punctuation = category.label.starts_with("P") or category is :modifier_symbol
  not is_punctuation and not unicode.is_default_ignorable(char)
}

// Returns the words in lower case, without accents or punctuation.
pub fn words(text: Str) -> List<Text> {
  var plain = ""
  for char in text_search.fold(text).chars {
    if char.is_space() or unicode.category(char) is :dash_punctuation {
      plain.push(' ')
    } else if is_part_of_word(char) {
      plain.push_char(char)
    }
  }

  plain.words().map(word => "{word}")
}

fn in_full(word: Str) -> Text {
  (long, _) =
    abbreviations.first_where(((_, brief)) => brief.equals_no_case_ascii(word)) else return word
  long.lower_ascii()
}

// Two names with the same key are the same name. It's empty if the name can't be typed.
pub fn key(name: Str) -> Text { words(name).map(word => in_full(word)).join(" ") }

test key {
  "  St. John’s   RD"    => "street johns road"
  "Rue de l'Église"      => "rue de leglise"
  "Stratford-on-Avon"    => "stratford on avon"
  "5th Ave"              => "5th avenue"
  "Ln Dr Cres Sq Pl Ter" => "lane drive crescent square place terrace"
  "Улица Мира"           => "улица мира"
  "?!"                   => ""
}

// Returns whether each typed word begins, or abbreviates, the same word of the name. The name may
// have more words, and its "The" may be left out.
pub fn begins(typed: [Text], name: [Text]) -> Bool {
  skipped = if name.first() == "the" and typed.first() != "the" { 1 } else { 0 }
  for i, word in typed {
    whole = name.get(skipped + i) else return false
    if not whole.starts_with(word) and in_full(whole) != in_full(word) { return false }
  }

  true
}

// Returns the name as a map prints it, with its last word abbreviated.
pub fn short(name: Str) -> Text {
  (front, some(last)) = name.cut_last(' ') else return name
  (_, abbreviation) = abbreviations.first_where(((long, _)) => long == last) else return name
  "{front} {abbreviation}"
}

test short {
  "Mill Lane" => "Mill Ln"
  "Lane End"  => "Lane End"
  "Crescent"  => "Crescent"
}
