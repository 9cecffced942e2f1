// Reads the file of artworks, which has a row for each time that a piece is on display.
part artworks_file_spec

import zone { Zone }
import ./budget { Artwork, Display }
import ./names { Names }
import ./sheet { Row, Sheet, is_one_line, rows_of }
import ./units { Period }

// The artworks are in the order that they're first named. Readings have to spell their sensors as
// `sensor_names` does.
pub data Catalog { artworks: List<Artwork>, sensor_names: Names }

// Without a zone, a date is refused.
pub fn parse(text: Str, museum_zone: Zone?) -> Catalog {
  // No row is hidden in a cell of another.
  claim if succeeds {
    every row in rows_of(text) { is_one_line(row.cells) }
  }

  // No row is skipped, and each piece has the budget that all of its rows give.
  claim if succeeds {
    every row in rows_of(text) {
      any artwork in result.artworks { describes(row, artwork, museum_zone) }
    }
  }

  // A piece has a display for each of its rows, with that row's sensor, times and worst case.
  claim if succeeds {
    every artwork in result.artworks {
      artwork.displays.size > 0
        and artwork.displays == displays_in(rows_of(text), artwork.name, museum_zone)
    }
  }

  // No piece is listed twice, which would give it its budget twice.
  claim if succeeds {
    every later in 0..result.artworks.size {
      every earlier in 0..later { result.artworks[earlier].name != result.artworks[later].name }
    }
  }

  var rows =
    Sheet.new(text, ["artwork", "sensor", "from", "to", "budget_lux_hours", "worst_case_lux"])
  var artworks = Map<Text, Artwork>(), artwork_names = Names.new(), sensor_names = Names.new()
  spec var done = List<Row>()
  while rows.next() {
    invariant rows_of(text) == done + rows.rows_left()
    invariant every row in done {
      artworks.get(row.text("artwork")) is some(piece) and describes(row, piece, museum_zone)
    }

    invariant every key, piece in artworks { piece.name == key and piece.displays.size > 0 }
    invariant every key: Text {
      displays_in(done, key, museum_zone)
        == if artworks.get(key) is some(piece) { piece.displays } else { [] }
    }

    spec done = done + [rows.row()]
    artwork_names.add(rows, "artwork")
    sensor_names.add(rows, "sensor")
    name = names.written_in(rows, "artwork")
    allowed = rows.lux_hours("budget_lux_hours")
    edit artwork = artworks.get_or_insert(name, Artwork.new(name, allowed))
    if artwork.budget != allowed {
      fail rows.invalid("\"{name}\" has another budget on an earlier line")
    }

    artwork.add_display(parse_display(rows, museum_zone)) catch budget.AlreadyOnDisplay(_) {
      fail rows.invalid("\"{name}\" is already on display for some of this time")
    }
  }

  // A report on nothing would pass for good news.
  if artworks.is_empty() { fail rows.invalid("there are no artworks") }
  Catalog { artworks: into_values(artworks), sensor_names }
}

fn parse_display(row: Sheet, museum_zone: Zone?) -> Display {
  claim if succeeds {
    display_in(row.row(), museum_zone) == result
  } else {
    display_in(row.row(), museum_zone) is none
  }

  from = row.date_or_timestamp("from", :start, museum_zone)
  until = row.date_or_timestamp("to", :end, museum_zone)
  if until <= from { fail row.invalid("the display has to end after it begins") }
  Display {
    sensor: names.written_in(row, "sensor"),
    period: Period { from, until },
    worst_case: row.worst_case("worst_case_lux"),
  }
}

// The same as `values`, without copying each artwork.
fn into_values(take artworks: Map<Text, Artwork>) -> List<Artwork> {
  claim result == (old artworks).values()

  var values = List<Artwork>()
  for (_, artwork) in take artworks.into_list() { values.push(artwork) }
  values
}
