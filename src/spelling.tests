test "invisible characters are dropped first, so the spaces around one are a single run" {
  name = each("st\u{a0}ives", "St \u{200b} Ives", "\u{feff} St I\u{ad}ves \u{2060}", "St\r\n\tIves")
  expect key(name) == key("St Ives")
}

test "an accent joins its letter across an invisible character" {
  expect key("Ble\u{200b}\u{301}") == key("BL\u{c9}")
}

test "any other difference makes another name" {
  name = each("StIves", "St\u{200b}Ives", "St-Ives", "St. Ives", "St I\u{200d}ves", "St \u{cd}ves")
  expect key(name) != key("St Ives")
}
