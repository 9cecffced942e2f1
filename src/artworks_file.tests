import server/scenarios
import ./harness { artworks_header, file_of, refusal, run_rows, with_command }
import ./sheet { InvalidInput }

// What a file means, or none if it's refused.
pub fn artworks_in(text: Str, museum_zone: Zone?) -> List<Artwork>? {
  some(parse(text, museum_zone).artworks) catch _ { none }
}

fn parse_text(text: Str) -> List<Artwork> { parse(text, Zone.new_utc()).artworks }

fn parse_rows(rows: [Str]) -> List<Artwork> { parse_text(file_of(artworks_header, rows)) }

fn period_of(from: Str, to: Str) -> Period {
  parse_rows(["Print,hall,{from},{to},1,1"])[0].displays[0].period
}

test "a row is converted to whole units" {
  [artwork] =
    parse_rows([`"Wave, The",hall,1970-01-02,1970-01-03,1.5,200.25`]) else panic("one row")
  expect artwork.name == "Wave, The" and artwork.budget == 5_400_000
  expect artwork.displays == [
    Display {
      sensor: "hall",
      period: Period { from: 86_400, until: 259_200 },
      worst_case: 200_250,
    },
  ]
}

test "dates include the whole of the last day, and timestamps are exact" {
  expect period_of("2027-03-01", "2027-03-01").seconds() == 86_400
  expect period_of("2028-02-01", "2028-02-29").seconds() == 29 * 86_400
  expect period_of("0000-01-01", "9999-12-31").seconds() == 315_569_520_000
  expect period_of("2027-03-01", "2027-03-01T09:00:00-05:00").seconds() == 14 * 3600
}

test "rows with the same name are one artwork" {
  artworks = parse_rows([
    "Print,hall,2027-03-01,2027-03-31,100,50",
    "Map,hall,2027-03-01,2027-03-31,7,50",
    "Print,attic,2027-04-01,2027-04-30,100.0,80",
  ])
  expect artworks.map(artwork => "{artwork.name} {artwork.displays.size}") == ["Print 2", "Map 1"]
}

test "a piece that moves takes its sensor and worst case from each row" {
  [artwork] = parse_rows([
    "Print,hall,2027-03-01,2027-03-31,100,50",
    "Print,atrium,2027-04-01,2027-04-30,100,800",
    "Print,hall,2027-05-01,2027-05-31,100,20",
  ]) else panic("one piece")
  expect artwork.displays.map(display => "{display.sensor} {display.worst_case}")
    == ["hall 50000", "atrium 800000", "hall 20000"]
}

test "names are kept as written, apart from spaces around them" {
  artworks = parse_rows([
    "Print,Hall,2027-03-01,2027-03-31,100,50",
    "Prints,halls,2027-03-01,2027-03-31,100,50",
    " Print\u{a0},\tEast  Hall ,2027-04-01,2027-04-30,100,50",
  ])
  expect artworks.flat_map(
    artwork => artwork.displays.map(shown => "{artwork.name}/{shown.sensor}")
  ) == ["Print/Hall", "Print/East  Hall", "Prints/halls"]
}

test "an artwork can't have two budgets, or be in two places at once" {
  first = "Print,hall,2027-03-01,2027-03-31,100,50"
  expect parse_rows([first, "Print,hall,2027-04-01,2027-04-30,101,50"]) fails InvalidInput {
    line: 3,
    message: "\"Print\" has another budget on an earlier line",
  }

  expect parse_rows([first, "Print,hall,2027-04-01,2027-04-30,99,50"]) fails InvalidInput {
    line: 3,
    ..,
  }

  expect parse_rows([first, "Print,attic,2027-03-31,2027-04-30,100,50"]) fails InvalidInput {
    line: 3,
    message: "\"Print\" is already on display for some of this time",
  }
}

test "a row that makes no sense is refused" {
  row = each(
    ",hall,2027-03-01,2027-03-31,100,50",
    "Print,,2027-03-01,2027-03-31,100,50",
    "Print,hall,2027-03-02,2027-03-01,100,50",
    "Print,hall,2027-03-31,2027-03-01,100,50",
    "Print,hall,2027-02-29,2027-03-31,100,50",
    "Print,hall,2027-03-01,,100,50",
    "Print,hall,2027-03-01,2027-03-31,-1,50",
    "Print,hall,2027-03-01,2027-03-31,100,",
    "Print,hall,2027-03-01,2027-03-31,100,-1",
    "Print,hall,2027-03-01,2027-03-31,0.0001,50",
  )
  expect parse_rows([row]) fails InvalidInput { line: 2, .. }
}

test "a file with no artworks is refused" {
  expect parse_text("") fails InvalidInput { message: "there are no artworks", .. }
  expect parse_text(" \n \n") fails InvalidInput { message: "there are no artworks", .. }
  expect parse_rows([]) fails InvalidInput { message: "there are no artworks", .. }
  expect parse_rows([""]) fails InvalidInput { message: "there are no artworks", .. }
}

// The whole command.

test "a worst case of 0 doesn't let a dead sensor cost nothing" with scenarios {
  zero = each("0", "0.000", "00", "-0", "+0", "0e3", "0.0000")
  robe = "Silk robe,east,2027-03-01T00:00:00Z,2027-03-01T02:00:00Z,100,{zero}"
  with_command(() => {
    expect run_rows([robe], ["2027-01-01T00:00:00Z,east,50"], "--max-age 2h") == refusal(
      "art.csv:2: worst_case_lux is \"{zero}\", but must be a number from 0.001 to about 9e15, with at most 3 decimal places"
    )
  })
}

test "the least worst case is accepted and charged, and a reading or a budget may be 0"
    with scenarios {
  robe = "Silk robe,east,2027-03-01T00:00:00Z,2027-03-01T00:00:02Z,0,0.001"
  readings = ["2027-03-01T00:00:00Z,east,0"]
  with_command(() => {
    expect run_rows([robe], readings, "--max-age 2s").exit_code == 0

    outcome = run_rows([robe], readings, "--max-age 1s")
    expect outcome.exit_code == 1
    expect outcome.stdout.contains(
      "Silk robe   0.000     0.000    0.001     -0.001            1s  OVER\n"
    )
  })
}
