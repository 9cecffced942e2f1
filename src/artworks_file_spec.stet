// What the claims about the file of artworks mean.
part of artworks_file

// This is none if the row makes no sense.
spec fn display_in(row: Row, museum_zone: Zone?) -> Display? {
  from = row.date_or_timestamp("from", :start, museum_zone) else return none
  until = row.date_or_timestamp("to", :end, museum_zone) else return none
  worst_case = row.thousandths("worst_case_lux") else return none
  if from >= until or row.text("sensor") == "" or worst_case == 0 { return none }
  Display { sensor: row.text("sensor"), period: Period { from, until }, worst_case }
}

// The displays in the rows that name exactly this artwork.
spec fn displays_in(rows: [Row], name: Str, museum_zone: Zone?) -> List<Display> {
  rows.filter(row => row.text("artwork") == name).filter_map(row => display_in(row, museum_zone))
}

// The row makes sense, and gives this artwork's name and budget.
spec fn describes(row: Row, artwork: Artwork, museum_zone: Zone?) -> Bool {
  display_in(row, museum_zone) is not none
    and row.text("artwork") == artwork.name
    and row.thousandths("budget_lux_hours") is some(allowed)
    and artwork.budget == allowed * 3600
}
