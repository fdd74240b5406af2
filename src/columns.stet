// Lines up the columns of a table. Any cell may hold a name that came from the public.
import printf
import unicode { Align }

// Every cell is cleaned as a line of a report is, so that a name looks the same in both. Left to
// itself, format_table would drop the direction marks that a report replaces. No line ends with a
// space, even if a name does.
pub fn line_up(take rows: List<List<Text>>, alignments: [Align] = []) -> Text {
  for edit row in rows {
    for edit cell in row {
      // Most cells are figures, and copying them all would slow a long table down.
      if cell.bytes.all(byte => byte is ' '..='~') { continue }
      cell = printf.replace_control_chars(cell)
    }

    if edit row.last() is some(last) { last.truncate(last.trim_end().size) }
  }

  unicode.format_table(rows, alignments)
}

test "a cell in any column is cleaned, and only a line's last spaces are dropped" {
  table = line_up([["a\u{200e}", "b ", "c\n  "], ["d", "\u{61c}\u{1b}e", "\u{200f}"]])
  expect table.replace("\u{fffd}", "?") == "a?  b    c?\nd   ??e  ?\n"
}
