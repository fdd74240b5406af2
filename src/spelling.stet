// Says which names of communities, or of criteria, count as the same. They're often pasted from
// elsewhere, and a difference that nobody can see mustn't make two towns of one.
import unicode

// Whether nothing is left of a name to compare.
pub fn is_blank(name: Str) -> Bool { tidied(name).is_blank() }

// Two names are the same if they have the same key.
pub fn key(name: Str) -> Text { unicode.name_key(tidied(unicode.trim(name))) }

// Drops invisible characters, and then makes each run of white space one space.
fn tidied(name: Str) -> Text {
  var text = ""
  for char in name.chars {
    if char is '\u{ad}' | '\u{200b}' | '\u{2060}' | '\u{feff}' { continue }
    if not char.is_space() {
      text.push_char(char)
    } else if not text.ends_with(" ") {
      text.push(' ')
    }
  }

  text
}
