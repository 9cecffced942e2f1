// Which names are accepted, and which are too close to another.
import server/scenarios { run_command, write_file }
import ./artworks_file { artworks_in }
import ./harness {
  artworks_header, file_of, print_until_noon, readings_header, refusal, run_rows, with_command,
}
import ./readings_file { sensors_in }

fn quoted(name: Str) -> Text { "\"{name.replace("\"", "\"\"")}\"" }

// These count what a file with a row for each name has, or return none if it's refused.

fn count_pieces(names: [Str]) -> Int? {
  rows = List.filled_by(names.size, at => {
    "{quoted(names[at])},hall,2027-03-0{at + 1}T00:00:00Z,2027-03-0{at + 2}T00:00:00Z,1,1"
  })

  artworks_in(file_of(artworks_header, rows.map(row => row[..])), none)?.size
}

fn count_sensors(names: [Str]) -> Int? {
  rows = names.map(name => "2027-03-01T00:00:00Z,{quoted(name)},1")
  sensors_in(file_of(readings_header, rows.map(row => row[..])), none)?.size
}

fn chars_with(property: Str) -> List<Char> {
  ranges = unicode.property_ranges(property) else panic("it's a property")
  var chars = List<Char>()
  for range in ranges.chunks(2) {
    for code in range[0]..=range[1] {
      chars.push(Char.of(u32(code)) else panic("it's a character"))
    }
  }

  chars
}

fn invisible_chars() -> List<Char> {
  controls = chars_with("Cc").filter(char => char is not '\t'..='\r' | '\u{85}')
  controls + chars_with("Default_Ignorable_Code_Point") + ['\u{fffc}', '\u{2800}']
}

// What makes a name.

fn check_accepted(name: Str, is_accepted: Bool) {
  expected: Int? = if is_accepted { 1 } else { none }
  expect count_pieces([name]) == expected and count_sensors([name]) == expected
}

// Unicode calls Hangul's blank fillers letters, and the apostrophe U+02BC too.
test "any visible letter or digit makes a name, in any script" {
  not_letters = Set.of(invisible_chars() + ['\u{2bc}'])
  for char in chars_with(each("L", "N")) { check_accepted("{char}", not not_letters.has(char)) }
}

test "no other character makes a name, though a name may have it" {
  for char in chars_with(each("M", "P", "S", "Z", "Cc", "Cf")) {
    check_accepted("{char}", false)
    check_accepted("\"{char} \u{3164}-", false)
    check_accepted("{char}7", char is not '\n' | '\r')
  }
}

test "a word such as ditto is still a name" {
  expect count_pieces(["Robe", each("ditto", "do.", "同上")]) == 2
}

test "a ditto mark isn't taken for a piece or a sensor" with scenarios {
  (cell, name) = each((`""""`, `"`), ("\u{3003}", "\u{3003}"), ("\u{200b}", "\u{200b}"))
  problem = "is \"{name}\", but must be a name with a visible letter or digit"
  (robe, day_two) = ("Robe,east,2027-03-01,2027-03-01,1500,50", "2027-03-02,2027-03-02,1500,50")
  readings: [Str] = ["2027-03-01T10:00:00Z,east,0", "2027-03-01T10:30:00Z,{cell},150"]
  options = "--max-age 2h --zone UTC"
  with_command(() => {
    expect run_rows([robe, "{cell},east,{day_two}"], [], options)
      == refusal("art.csv:3: artwork {problem}")
    expect run_rows([robe, "Robe,{cell},{day_two}"], [], options)
      == refusal("art.csv:3: sensor {problem}")
    expect run_rows([print_until_noon], readings, options) == refusal("log.csv:3: sensor {problem}")
  })
}

// Names that are too close.

// Parts of a name, each with another way that someone might type it.
table Fragment      | usual: Str       | other: Str {
  accent            | "\u{e9}"         | "e\u{301}"
  hangul            | "\u{d55c}"       | "\u{1112}\u{1161}\u{11ab}"
  no_break          | "a b"            | "a\u{a0}b"
  two_spaces        | "a b"            | "a  b"
  soft_hyphen       | "ab"             | "a\u{ad}b"
  zero_width        | "a"              | "\u{200b}a"
  direction         | "a"              | "a\u{200e}"
  hidden_space      | "a b"            | "a \u{2060} b"
  control           | "ab"             | "a\u{1f}b\u{0}"
  placeholder       | "\u{e9}"         | "\u{2800}e\u{fffc}\u{301}"
  tab               | "a b"            | "a\t\u{7f} b"
  split_accent      | "\u{e9}"         | "e\u{200d}\u{301}"
  latin             | "Iris"           | "iRIS"
  capital_accent    | "\u{e9}"         | "E\u{301}"
  cyrillic          | "Икона"          | "иКОНА"
  final_sigma       | "Οδός"           | "ΟΔΌΣ"
  iota_below        | "\u{1fb4}"       | "\u{391}\u{345}\u{301}"
  sharp_s           | "Straße"         | "STRASSE"
  dotless_i         | "Işık"           | "ıŞIK"
  dotted_i          | "İpek"           | "ipek"
  apostrophe        | "t's"            | "t’s"
  letter_apostrophe | "м'я"            | "м\u{2bc}я"
  single_quotes     | "'a'"            | "‘a’"
  double_quotes     | `"a"`            | "“a”"
  low_quotes        | "„a\u{201f} ‚b‛" | `“a" 'b’`
}

data Retyping { fragments: [(Fragment, Bool); 3] }

fn Retyping.usual(self) -> Text { @fragments.map(((fragment, _)) => fragment.usual).join("") }

fn Retyping.typed(self) -> Text {
  @fragments
    .map(((fragment, is_other)) => if is_other { fragment.other } else { fragment.usual })
    .join("")
}

// Two spellings of a name are refused in either order, even with another name between them.
fn check_same(a: Str, b: Str, count: fn([Str]) -> Int?) {
  expected: Int? = if a == b { 2 } else { none }
  expect count([a, "other", b]) == expected and count([b, "other", a]) == expected
}

// Each spelling works by itself, and stays apart from a name that really differs.
fn check_names(retyping: Retyping, count: fn([Str]) -> Int?) {
  (usual, typed) = (retyping.usual(), retyping.typed())
  check_same(usual, typed, count)
  expect count([typed, typed]) == 1
  for other in ["{usual}s", "{usual} s", "{usual}\u{300}"] { expect count([typed, other]) == 2 }
}

test "a piece has one budget, however its name is retyped" (retyping: Retyping) {
  check_names(retyping, count_pieces)
}

test "a sensor keeps all its readings, however its name is retyped" (retyping: Retyping) {
  check_names(retyping, count_sensors)
}

type Version = usual | typed | unrelated

// The first two rows are in the artworks, and there are two in each of two files of readings.
test "a sensor has one spelling in all the files, and the first row with another is refused" (
  retyping: Retyping,
  versions: [Version; 6],
) with scenarios {
  names = versions.map(version => match version {
    :usual => retyping.usual()
    :typed => retyping.typed()
    :unrelated => "hall"
  })

  // A piece may have any sensor's name, in any spelling.
  display = "2027-03-01T00:00:00Z,2027-03-02T00:00:00Z,0,1"
  artworks: [Str] = [
    "{quoted(retyping.typed())},{quoted(names[0])},{display}",
    "Hall,{quoted(names[1])},{display}",
  ]
  readings = names[2..].map(name => "2027-03-01T00:00:00Z,{quoted(name)},1")
  first = names.first_where(name => name != "hall") else "hall"
  second = names.find_where(name => name != "hall" and name != first)

  with_command(() => {
    write_file("art", file_of(artworks_header, artworks))
    write_file("z", file_of(readings_header, [readings[0], readings[1]]))
    write_file("a", file_of(readings_header, [readings[2], readings[3]]))
    outcome = run_command("art z a --max-age 1h")
    if second is some(row) {
      place = ["art:2", "art:3", "z:2", "z:3", "a:2", "a:3"][row]
      expect outcome.exit_code == 2 and outcome.stdout == ""
      expect outcome.stderr.starts_with("lightbudget: {place}: sensor ")
    } else {
      expect outcome.exit_code == 1 and outcome.stderr == ""
    }
  })
}

test "a letter's case never makes another name, in any alphabet" {
  for char in chars_with("Cased") {
    name = "a{char}"
    for other in [unicode.upper(name), unicode.lower(name)] {
      check_same(name, other, count_sensors)
    }
  }
}

test "no invisible character makes another name, wherever it is" {
  for char in invisible_chars() {
    for name in ["{char}ab c", "a{char}b c", "ab {char} c", "ab c {char}"] {
      check_same("ab c", name, count_pieces)
      check_same("ab c", name, count_sensors)
    }
  }
}

test "a control character that's a space still parts two words" {
  name = "a{each('\t', '\u{b}', '\u{c}', '\u{85}')}b"
  check_same("a b", name, count_pieces)
  expect count_pieces(["ab", name]) == 2
}

test "a name is refused if it's too close to any earlier one" {
  expect count_pieces(["kır", "kir", each("Kır", "Kir", "KIR", "KİR")]) is none
}

test "names that differ in any other way stay apart" {
  (a, b) = each(
    ("Rose", "Rosé"),
    ("ROSE", "Rosé"),
    ("Rose", "R\u{43e}se"),
    ("kır", "kir"),
    ("KIR", "KİR"),
    ("kır", "KİR"),
    ("Study 2", "Study ²"),
    ("12' panel", `12" panel`),
    ("Artists proof", "Artist’s proof"),
  )
  expect count_pieces([a, b, a, b]) == 2 and count_sensors([b, a, b, a]) == 2
}

// What the command says of them.

const too_close = "looks like an earlier one, but differs in its spaces, accents or invisible characters, or in its case or quotes"

test "a retyped name doesn't get a second budget" with scenarios {
  (first, second) = each(("Silk robe", "Silk Robe"), ("Artist's proof", "Artist’s proof"))
  displays = [
    "{first},east,2027-03-01T00:00:00Z,2027-03-01T06:00:00Z,400,50",
    "{second},east,2027-03-02T00:00:00Z,2027-03-02T06:00:00Z,400,50",
  ]
  with_command(() => {
    expect run_rows(displays, [], "--max-age 1h")
      == refusal("art.csv:3: artwork \"{second}\" {too_close}")
  })
}

test "a retyped sensor doesn't lose its reading" with scenarios {
  with_command(() => {
    write_file("b.csv", file_of(readings_header, ["2027-03-01T10:10:00Z,East,150"]))
    expect run_rows([print_until_noon], ["2027-03-01T10:00:00Z,east,0"], "b.csv --max-age 2h")
      == refusal("b.csv:2: sensor \"East\" {too_close}")
  })
}

test "a sensor that the artworks spell in another way doesn't lose all its readings"
    with scenarios {
  print = "Print,East,2027-03-01,2027-03-01,1500,50"
  options = "--max-age 24h --zone UTC"
  with_command(() => {
    expect run_rows([print], ["2027-03-01T00:00:00Z,east,500"], options)
      == refusal("log.csv:2: sensor \"east\" {too_close}")
    expect run_rows([print], ["2027-03-01T00:00:00Z,East,500"], options).exit_code == 1
  })
}

test "a name that only looks the same doesn't get a second budget, or lose a reading"
    with scenarios {
  displays = [
    "Silk robe,east hall,2027-01-04,2027-01-04,3000,100",
    "Silk\u{a0}robe,east hall,2027-01-05,2027-01-05,3000,100",
  ]
  options = "--max-age 24h --zone UTC"
  with_command(() => {
    expect run_rows(displays, [], options)
      == refusal("art.csv:3: artwork \"Silk\u{a0}robe\" {too_close}")

    write_file("lit.csv", file_of(readings_header, ["2027-01-04T01:00:00Z,east\u{a0}hall,900"]))
    expect run_rows(displays[..1], ["2027-01-04T00:00:00Z,east hall,0"], "lit.csv {options}")
      == refusal("lit.csv:2: sensor \"east\u{a0}hall\" {too_close}")
  })
}

test "a control character in a name doesn't lose a reading, or give a second budget"
    with scenarios {
  readings = ["2027-03-01T10:00:00Z,east,0", "2027-03-01T10:30:00Z,east\u{0},150"]
  robes = [
    "Robe,east,2027-03-01,2027-03-01,1500,50",
    "Robe\u{2},east,2027-03-02,2027-03-02,1500,50",
  ]
  with_command(() => {
    expect run_rows([print_until_noon], readings, "--max-age 2h")
      == refusal(`log.csv:3: sensor "east\x00" ` + too_close)
    expect run_rows(robes, [], "--max-age 2h --zone UTC")
      == refusal(`art.csv:3: artwork "Robe\x02" ` + too_close)
  })
}
