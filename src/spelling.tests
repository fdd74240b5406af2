test "invisible characters are dropped first, so the spaces around one are a single run" {
  name = each("st\u{a0}ives", "St \u{200b} Ives", "\u{feff} St I\u{ad}ves \u{2060}", "St\r\n\tIves")
  expect key(name) == key("St Ives")
}

test "an accent joins its letter across an invisible character" {
  expect key("Ble\u{200b}\u{301}") == key("BL\u{c9}")
}

test "any other difference makes another name" {
  name = each("StIves", "St\u{200b}Ives", "St-Ives", "St. Ives", "St I\u{200d}ves", "St \u{cd}ves")
  expect key(name) != key("St Ives")
}

test "every character is the same name as its capital, its small letter and their other forms" {
  for code in 0..=0x10ffff {
    char = Char.of(u32(code)) else continue
    (upper, lower) = (unicode.upper_char(char), unicode.lower_char(char))
    if upper == char and lower == char { continue }
    for other in ["{upper}", "{lower}", unicode.upper("{char}"), unicode.nfd("{char}")] {
      expect (char, key(other)) == (char, key("{char}"))
    }
  }
}

// Letters with and without a dot, and marks that go on, below and above a letter.
const tricky = "iIıİíịįïjzżﬁ \u{ad}\u{301}\u{307}\u{31b}\u{323}\u{328}\u{345}\u{34f}\u{35c}"

fn spelled(choices: [u8]) -> Text {
  chars = tricky.char_list()
  choices.map(choice => "{chars[Int(choice) % chars.size]}").join("")
}

test "i, I, ı and İ are one letter, whatever is around them" (before: [u8], after: [u8]) {
  keys = ["i", "I", "ı", "İ"].map(letter => key("{spelled(before)}{letter}{spelled(after)}"))
  expect keys == List.filled(4, keys[0])
}

test "names still match if Unicode's default rules say so" (choices: [u8]) {
  name = spelled(choices).replace("\u{ad}", "")
  for other in [unicode.nfd(name), unicode.nfc(name), unicode.name_key(name)] {
    expect key(other) == key(name)
  }
}

test "only an i's own dot is ignored" {
  expect key("İ\u{323}") == key("ị") and key("İ\u{301}") == key("í")

  (name, other) = each(
    ("ż", "z"),
    ("iż", "iz"),
    ("İ\u{301}", "i"),
    ("İ\u{323}", "i"),
    ("í\u{307}", "í"),
    ("i \u{307}", "i"),
  )
  expect key(name) != key(other)
}
