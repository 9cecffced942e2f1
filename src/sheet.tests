// Each row's line and cells, or why the file is refused.
type Contents = rows(List<(Int, List<Text>)>) | refused(InvalidInput)

fn contents_of(text: Str) -> Contents {
  var rows = List<(Int, List<Text>)>()
  {
    var sheet = Sheet.new(text, [])
    while sheet.next() { rows.push((sheet.reader.line, sheet.reader.row)) }
  } catch e {
    return :refused(e)
  }

  :rows(rows)
}

// Every text of up to `length` of the characters that matter to CSV.
fn all_texts(length: Int) -> List<Text> {
  if length == 0 { return [""] }
  shorter = all_texts(length - 1)
  shorter.flat_map(rest => ["x", ",", "\"", "\n", "\r"].map(first => first + rest)) + [""]
}

// A file has to mean what its lines do when each is alone below the header. So no line can change
// what another says, and a refusal names the first line that's wrong by itself.
fn check_lines(header: Str, body: Str) {
  found = contents_of("{header}\n{body}")
  var rows = List<(Int, List<Text>)>()
  for index, line in body.lines() {
    if line == "" { continue }
    :rows([(_, cells)]) = contents_of("{header}\n{line}\r\n") else {
      expect found is :refused(problem) and problem.line == index + 2
      return
    }

    expect not line.has('\r')
    rows.push((index + 2, cells))
  }

  expect found == :rows(rows)
}

test "each line that isn't blank is exactly one row, or the first that isn't is refused" {
  header = each("a", "a,b", "a,b,c")
  for body in all_texts(7) { check_lines(header, body + "\n") }
}

test "no layout of ditto marks hides a row" {
  columns = each(1..=5)
  for marks in 0..1 << (3 * columns) {
    cells = List.filled_by(3 * columns, at => if (marks >> at) % 2 == 1 { `,"` } else { ",x" })
    lines = cells.chunks(columns).map(notes => "x{notes.join("")}\n")
    check_lines("a" + ",".repeat(columns), lines.join(""))
  }
}

test "a line break is refused where its row begins, whatever else is wrong with that row" {
  cell = each("\"x\ny\"", "\"x\r\n\r\ny\"", "\"x\ry\"", "x\ry", "\"\n\"", "\"x\r\"")
  rest = each("", ",z", ",z,z", "z", `,z"`, `,"z`, ",\"z\nz\"")
  (before, line) = each(("", 1), ("\u{feff}\r\n\n", 3), ("a,b\n", 2), ("a,b\r\n\"1,2\",3\n\n", 4))
  expect contents_of("{before}{cell}{rest}\n") == :refused(InvalidInput {
    line,
    message: "a cell holds a line feed or a carriage return, so check the quotes, or put the cell on one line",
  })
}

test "any other mistake in the quotes has its own message" {
  (row, message) = each(
    (`12",x`, "an unquoted cell contains a quote"),
    (`"x"y,x`, "there's text after a cell's closing quote"),
    (`x,"`, "a quote isn't closed"),
  )
  expect contents_of("a,b\n{row}\nx,x\n") == :refused(InvalidInput { line: 2, message })
}
