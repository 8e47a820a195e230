const pieces: List<Char> = ['a', 'Z', 'é', ' ', '\t', '\u{7f}', '\u{a0}', '\u{200b}']

test "the shortcut for plain names changes no answer" {
  for choices in 0..pieces.size.pow(4) {
    var name = ""
    for at in 0..4 {
      name.push_char(pieces[choices / pieces.size.pow(at) % pieces.size])
    }

    // No name with a zero-width character takes the shortcut.
    unusual = "{name}\u{feff}"
    expect tidy(name) == tidy(unusual) and key(name) == key(unusual)
    expect has_control_character(name) == has_control_character(unusual)
  }
}
