import unicode

// Returns the characters that have this Unicode category or property.
fn chars_in(ranges: List<Int>?) -> List<Char> {
  bounds = ranges else panic("there's no such category")
  var chars = List<Char>()
  for i in 0..bounds.size by 2 {
    for code in bounds[i]..=bounds[i + 1] {
      chars.push(Char.of(u32(code)) else panic("a surrogate"))
    }
  }

  chars
}

test "no punctuation, loose accent or invisible character changes a name" {
  ranges = each(
    unicode.category_ranges("P"),
    unicode.category_ranges("Sk"),
    unicode.property_ranges("Default_Ignorable_Code_Point"),
  )

  for mark in chars_in(ranges) { expect key("{mark}Mill{mark} Lane{mark}") == "mill lane" }
}

test "any dash parts two words" {
  for dash in chars_in(unicode.category_ranges("Pd")) {
    expect key("Mill{dash}Lane") == "mill lane"
  }
}

test "the vowel marks of other scripts still tell names apart" { expect key("कमल") != key("कमाल") }
