// Returns the line that each row starts on.
fn row_lines(text: Str) -> List<Int> {
  var file = Sheet.open(text, ["title"]), lines = List<Int>()
  while file.next() { lines.push(file.reader.line) }
  lines
}

// Ways for a quote to get into a cell of a file that's typed by hand.
type Stray = ditto | opening | closing

fn Stray.added_to(self, cell: Str) -> Text {
  match self {
    :ditto => "\""
    :opening => "\"{cell}"
    :closing => "{cell}\""
  }
}

test "wherever two stray quotes are, a file that gives any rows gives one for each line" {
  strays = (each(Stray.all), each(Stray.all))
  line_end = each("\n", "\r\n")
  for first in 0..12 {
    for second in first + 1..12 {
      var cells: List<Text> = ["id", "title", "note"]
      cells.grow_to(12, "x")
      cells[first] = strays.0.added_to(cells[first])
      cells[second] = strays.1.added_to(cells[second])
      text = cells.chunks(3).map(row => row.join(",")).join(line_end)

      // A file with no rows mails nobody, as one with mistakes doesn't.
      lines: List<Int> = row_lines(text) catch _ { [] }
      expect lines.is_empty() or lines == [2, 3, 4]
    }
  }
}

test "a heading or a cell that a spreadsheet wrapped is still one cell" {
  expect row_lines("id,title,\"desk\nnote\"\n1,\"A, B, C\",\n2,D,\"late,\nand cut\"\n3,E,\n")
    == [3, 4, 6]
}
