// Which names a reader could take for each other. `are_alike` decides that, and `namesake` applies
// it to a table of institutes, posts or people.
import calls
import unicode
import server/store

// A character that isn't drawn may look like a space or like nothing. So spaces tell two names
// apart only if neither has one.
fn are_alike(name: Str, other: Str) -> Bool {
  if is_plain(name) and is_plain(other) {
    spelling(name) == spelling(other)
  } else {
    outline(name) == outline(other)
  }
}

// What's invisible depends on the font, so this lists the characters that are drawn, and trusts no
// other.
fn is_drawn(c: Char) -> Bool {
  unicode.is_printable(c)
    and unicode.category(c) is not :other_symbol | :space_separator
    and not unicode.is_default_ignorable(c)
}

fn is_plain(name: Str) -> Bool { name.chars.all(c => c == ' ' or is_drawn(c)) }

// A name's words, with no case and one space between them.
pub fn spelling(name: Str) -> Text {
  drawn = unicode.split_where(name, unicode.is_default_ignorable).join("")
  unicode.words(unicode.name_key(drawn)).join(" ")
}

// A name's drawn characters, with no case and no spaces.
fn outline(name: Str) -> Text {
  unicode.name_key(unicode.split_where(name, c => not is_drawn(c)).join(""))
}

pub fn is_readable(name: Str) -> Bool { not outline(name).is_empty() }

pub fn check_is_readable(name: Str, field: Str = "name") {
  if not is_readable(name) {
    fail calls.invalid("Enter a name that has a letter or a digit.", field: field)
  }
}

// ## Tables of names

// A row with a name that mustn't be like another's in its table.
pub trait Named: Copy + Owned { unique_name(self) -> Str uses nothing }

pub type NamedRows<T: Named> = store.Table<Text, T, store.InMemory, NameIndexes<T>>

pub data NameIndexes<T> { outline: store.Index<Text>, spelling: store.Index<Text> }

pub NameIndexes<T: Named> is store.Indexes<Text, T> {
  fn add_keys(edit self, _id: Text, row: T) {
    // Names that are alike have the same outline, so this narrows the search for one.
    @outline.add(outline(row.unique_name()))

    // This is only a backstop, which keeps the server from starting on data that has a name twice.
    // It can't be as strict as `are_alike`, since older data has names that are alike.
    @spelling.add_unique(spelling(row.unique_name()))
  }
}

// Finds a row, other than the one with this id, whose name is like this.
pub fn namesake<T: Named>(rows: NamedRows<T>, id: Str, name: Str) -> T? {
  near = rows.all_with_key(it => it.outline, outline(name)).to_list()
  near.first_where(((other_id, it)) => other_id != id and are_alike(name, it.unique_name()))?.1
}
