// Reads the file of artworks, which has a row for each time that a piece is on display.
import ./budget { Artwork, Display }
import ./sheet { Sheet }
import ./units { Period }

// Returns the artworks in the order that they're first named.
pub fn parse(text: Str) -> List<Artwork> {
  var rows =
    Sheet.new(text, ["artwork", "sensor", "from", "to", "budget_lux_hours", "worst_case_lux"])
  var artworks = Map<Text, Artwork>()
  while rows.next() {
    name = rows.name("artwork")
    allowed = rows.lux_hours("budget_lux_hours")
    edit artwork = artworks.get_or_insert(name, Artwork.new(name, allowed))
    if artwork.budget != allowed {
      fail rows.invalid("\"{name}\" has another budget on an earlier line")
    }

    artwork.add_display(parse_display(rows)) catch budget.AlreadyOnDisplay(_) {
      fail rows.invalid("\"{name}\" is already on display for some of this time")
    }
  }

  // A report on nothing would pass for good news.
  if artworks.is_empty() { fail rows.invalid("there are no artworks") }
  artworks.values()
}

fn parse_display(row: Sheet) -> Display {
  from = row.date_or_timestamp("from", :start)
  until = row.date_or_timestamp("to", :end)
  if until <= from { fail row.invalid("the display has to end after it begins") }
  Display {
    sensor: row.name("sensor"),
    period: Period { from, until },
    worst_case: row.lux("worst_case_lux"),
  }
}
