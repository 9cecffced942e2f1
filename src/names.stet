// Keeps one piece or sensor from being taken for two, because its name was typed in two ways that a
// reader can't tell apart.
import unicode
import ./sheet { Sheet }

// The names so far, by how they look.
pub type Names { by_look: Map<Text, Text> = Map() }

pub fn Names.new() -> Names { Names {} }

// Adds the name in a row's column, and fails if it only looks like an earlier one.
pub fn Names.add(edit self, row: Sheet, column: Str) {
  name = row.name(column)
  if @by_look.get_or_insert(look(name), name) != name {
    fail row.invalid(
      "{column} \"{name}\" looks like an earlier one, but differs in its spaces, accents or invisible characters"
    )
  }
}

fn look(name: Str) -> Text {
  var visible = ""
  for char in name.chars {
    if not unicode.is_default_ignorable(char) { visible.push_char(char) }
  }

  unicode.nfc(unicode.words(visible).join(" "))
}
