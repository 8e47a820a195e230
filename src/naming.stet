// How the names of lots and customers are shown and compared, so that two which differ only in
// their spacing are the same.
import unicode

// Drops zero-width characters and the white space at either end, and has one space between words.
pub fn tidy(name: Str) -> Text {
  if is_plain(name) { name } else { unicode.words(visible(name)).join(" ") }
}

// Two names are the same if they have the same key, which also ignores case.
pub fn key(name: Str) -> Text {
  if is_plain(name) { unicode.name_key(name) } else { unicode.name_key(tidy(name)) }
}

// A line break or a tab counts, unless it's at either end.
pub fn has_control_character(name: Str) -> Bool {
  not is_plain(name) and unicode.trim(visible(name)).chars.any(char => char.is_unsafe_to_print())
}

// Most names are ASCII words with single spaces, and loading is quicker for not rebuilding those.
fn is_plain(name: Str) -> Bool {
  var previous: u8 = ' '
  for byte in name.bytes {
    if byte is not ' '..='~' or (byte == ' ' and previous == ' ') { return false }
    previous = byte
  }

  previous != ' '
}

fn visible(name: Str) -> Text {
  unicode.split_where(name, char => char is '\u{200b}' | '\u{2060}' | '\u{feff}').join("")
}
