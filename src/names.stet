// All the rules for a name. They keep one piece or sensor from being taken for two, because its
// name was typed in two ways, or a ditto mark stood in for it.
import unicode
import ./sheet { Sheet }

// The names so far. `repeated` is only for speed: working out a look is slow, and a few sensors may
// be named in a million rows. It leaves out names that came once, so that it stays small.
pub type Names { by_key: Map<Text, List<Spelling>> = Map(), repeated: Set<Text> = Set() }

data Spelling { name: Text, look: Text }

pub fn Names.new() -> Names { Names {} }

// Adds the name in a row's column, and fails if it's no name, or an earlier one, retyped.
pub fn Names.add(edit self, row: Sheet, column: Str) {
  name = written_in(row, column)
  if @repeated.has(name) { return }

  if not name.chars.any(char => is_visible_letter_or_digit(char)) {
    fail row.expected(column, "a name with a visible letter or digit")
  }

  look = look_of(name)
  edit alike = @by_key.get_or_insert(key_of(look), [])
  if alike.any(other => other.name == name) {
    _ = @repeated.add(name)
    return
  }

  if alike.any(other => is_same_look(look, other.look)) {
    fail row.invalid(
      "{column} \"{name}\" looks like an earlier one, but differs in its spaces, accents or invisible characters, or in its case or quotes"
    )
  }

  alike.push(Spelling { name, look })
}

// Returns the name in a row's column, which can't be blank. That's enough to look one up.
pub fn written_in(row: Sheet, column: Str) -> Str {
  claim if row.row().text(column) == "" {
    fails
  } else {
    succeeds and result == row.row().text(column)
  }

  name = row.cell(column)
  if name.is_empty() { fail row.invalid("{column} is blank") }
  name
}

// Makes every kind of i the same, so that looks which may match have one key.
fn key_of(look: Str) -> Text {
  var key = ""
  for char in look.chars {
    key.push_char(if char is 'I' | 'İ' | 'ı' { 'i' } else { char })
  }

  key
}

fn is_same_look(a: Str, b: Str) -> Bool {
  require a.char_count() == b.char_count()

  others = b.char_list()
  for index, char in a.char_list() {
    if char != others[index] and not differ_in_case(char, others[index]) { return false }
  }

  true
}

// I is the capital of i, but in Turkish it's the capital of ı, and İ is that of i. Since i and ı
// are different letters, no one folding can stand for all three pairs.
table differ_in_case(a: Char, b: Char) -> Bool {
  'I' | 'i' or 'ı' => true
  'i' | 'I' or 'İ' => true
  'ı' | 'I'        => true
  'İ' | 'i'        => true
  _   | _          => false
}

// Leaves out what retyping may change, apart from the case of an i.
fn look_of(name: Str) -> Text {
  var visible = ""
  for char in name.chars {
    if not is_invisible(char) { visible.push_char(char) }
  }

  // Accents have to be in one form both before and after folding, which can change them.
  decomposed = unicode.nfd(unicode.words(visible).join(" "))
  folded = unicode.nfd(decomposed.split('I').map(part => unicode.fold_full(part)).join("I"))
  var straight = ""
  for char in folded.chars { straight.push_char(straighten(char)) }

  // İ has come apart into I and a dot, or was typed as i and a dot, its small form outside Turkish.
  straight.replace("I\u{307}", "İ").replace("i\u{307}", "İ")
}

// Some scripts' digits aren't decimal. Unicode has letters that are blank, and an apostrophe.
fn is_visible_letter_or_digit(char: Char) -> Bool {
  is_digit = unicode.category(char) is :decimal_number | :letter_number | :other_number
  (unicode.is_letter(straighten(char)) or is_digit) and not is_invisible(char)
}

// A control character that's a space, such as a tab, shows as a gap. U+FFFC stands for an object
// that was lost in pasting, and U+2800 is a blank in Braille.
fn is_invisible(char: Char) -> Bool {
  unicode.is_default_ignorable(char)
    or (unicode.category(char) == :control and not char.is_space())
    or char is '\u{fffc}' | '\u{2800}'
}

fn straighten(char: Char) -> Char {
  match char {
    '\u{2018}'..='\u{201b}' | '\u{2bc}' => '\''
    '\u{201c}'..='\u{201f}' => '"'
    else => char
  }
}
