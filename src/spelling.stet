// Says which names of communities, or of criteria, count as the same. They're often pasted from
// elsewhere, and a difference that nobody can see mustn't make two towns of one.
import unicode

// Whether nothing is left of a name to compare.
pub fn is_blank(name: Str) -> Bool { tidied(name).is_blank() }

// Two names are the same if they have the same key.
pub fn key(name: Str) -> Text { with_one_i(unicode.name_key(tidied(unicode.trim(name)))) }

// Drops invisible characters, and then makes each run of white space one space.
fn tidied(name: Str) -> Text {
  var text = ""
  for char in name.chars {
    if char is '\u{ad}' | '\u{200b}' | '\u{2060}' | '\u{feff}' { continue }
    if not char.is_space() {
      text.push_char(char)
    } else if not text.ends_with(" ") {
      text.push(' ')
    }
  }

  text
}

const dot_above = '\u{307}'

// Turkish pairs i with İ and ı with I, where other languages pair i with I, so all four are one
// letter. In small letters, İ is an i followed by a dot above.
fn with_one_i(take small: Text) -> Text {
  if small.is_ascii() { return small }

  var text = "", is_on_i = false
  for char in unicode.nfd(small).chars {
    if is_on_i and char == dot_above { continue }
    is_on_i = char is 'i' | 'ı' or is_on_i and goes_before_dot(char)
    text.push_char(if char == 'ı' { 'i' } else { char })
  }

  text
}

// Whether it's a mark, such as one below, that NFD puts between a letter and its dot.
fn goes_before_dot(char: Char) -> Bool {
  not unicode.nfd("{dot_above}{char}").starts_with("{dot_above}")
}
