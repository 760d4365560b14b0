// Reads a CSV file a row at a time, and collects its mistakes so that they can be mended together.
import csv
import unicode

pub data Mistake { line: Int, message: Text }
pub data Mistakes { all: List<Mistake> }

// Why one row can't be used.
pub data BadRow { message: Text }

// `names` has the name of each cell's column.
pub type Row { names: [Text], cells: [Text] }

// Returns a cell without the space around it. `column` has to be one that `each_row` was given.
pub fn Row.cell(self, column: Str) -> Text {
  text = @trimmed(column)
  if text.is_empty() { fail BadRow { message: "{column} is empty" } }
  text
}

pub fn Row.refuse(self, column: Str, reason: Str) -> BadRow {
  BadRow { message: "{column} \"{@trimmed(column)}\" {reason}" }
}

fn Row.trimmed(self, column: Str) -> Str {
  index = @names.find_where(name => name == column) else panic("the column was asked for")
  unicode.trim(@cells[index])
}

// Calls `handle` with each row that isn't blank, and then fails if any of them was bad.
pub fn each_row(text: Str, columns: [Str], handle: fn(Row) fails BadRow) {
  // A bad row is never just left out.
  claim if succeeds { handle_row never failed }

  var mistakes = List<Mistake>()
  {
    // csv's named reader would refuse a short blank row, or two unused columns with one name.
    var reader = csv.reader(text, ',')
    names = read_header(edit reader, columns)
    while next_filled_row(edit reader) {
      invariant if mistakes.is_empty() { handle_row never failed }

      if reader.row.size != names.size {
        fail csv.ParseError { line: reader.line, kind: :wrong_cell_count }
      }

      handle_row(Row { names, cells: reader.row }, handle) catch e {
        mistakes.push(Mistake { line: reader.line, message: e.message })
      }
    }
  } catch csv.ParseError(e) {
    mistakes.push(Mistake { line: e.line, message: "{e.kind.message()}" })
  }

  if not mistakes.is_empty() { fail Mistakes { all: mistakes } }
}

// This is only here because a claim can't name the calls of `handle` itself.
fn handle_row(row: Row, handle: fn(Row) fails BadRow) { handle(row) }

// Returns the names of the file's columns, which have each of `columns` once.
fn read_header(edit reader: csv.Reader, columns: [Str]) -> List<Text> {
  names: List<Text> = if next_filled_row(edit reader) { reader.row.map(column_name) } else { [] }
  if columns.any(column => names.count(name => name == column) > 1) {
    fail csv.ParseError { line: reader.line, kind: :duplicate_column }
  }

  missing = columns.filter(column => not names.has(column))
  if not missing.is_empty() {
    all = missing.map(column => Mistake {
      line: reader.line,
      message: "there's no column named {column}",
    })

    fail Mistakes { all }
  }

  names
}

fn column_name(heading: Str) -> Text { unicode.trim(heading).lower_ascii() }

fn next_filled_row(edit reader: csv.Reader) -> Bool {
  while reader.next() {
    // A spreadsheet saves an empty row as a line of commas.
    if not reader.row.all(cell => cell.is_blank()) { return true }
  }

  false
}
