// Which names a reader could take for each other. What's invisible depends on the font, so this
// lists the characters that are drawn, and trusts no other.
import calls
import unicode
import ./state { name_key }

fn is_drawn(c: Char) -> Bool {
  unicode.is_printable(c)
    and unicode.category(c) is not :other_symbol | :space_separator
    and not unicode.is_default_ignorable(c)
}

// A name's drawn characters, with no case and no spaces.
pub fn outline(name: Str) -> Text {
  unicode.name_key(unicode.split_where(name, c => not is_drawn(c)).join(""))
}

// A character that isn't drawn may look like a space or like nothing. So spaces tell two names
// apart only if neither has one.
pub fn are_alike(name: Str, other: Str) -> Bool {
  if is_plain(name) and is_plain(other) {
    name_key(name) == name_key(other)
  } else {
    outline(name) == outline(other)
  }
}

fn is_plain(name: Str) -> Bool { name.chars.all(c => c == ' ' or is_drawn(c)) }

pub fn is_readable(name: Str) -> Bool { not outline(name).is_empty() }

pub fn check_is_readable(name: Str, field: Str = "name") {
  if not is_readable(name) {
    fail calls.invalid("Enter a name that has a letter or a digit.", field: field)
  }
}
