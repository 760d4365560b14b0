// Reads a CSV file a row at a time, and collects its mistakes so that they can be mended together.
import csv
import unicode

pub data Mistake { line: Int, message: Text }
pub data Mistakes { all: List<Mistake> }

// Why one row can't be used.
pub data BadRow { message: Text }

pub type Row { cells: Map<Text, Text> }

// Returns a cell without the space around it. `column` has to be one that `each_row` was given.
pub fn Row.cell(self, column: Str) -> Text {
  text = @cells.get(column) else panic("the column was asked for")
  if text.is_empty() { fail BadRow { message: "{column} is empty" } }
  text
}

pub fn Row.refuse(self, column: Str, reason: Str) -> BadRow {
  text = @cells.get(column) else panic("the column was asked for")
  BadRow { message: "{column} \"{text}\" {reason}" }
}

// Calls `handle` with each row that isn't blank, and then fails if any of them was bad.
pub fn each_row(text: Str, columns: [Str], handle: fn(Row) fails BadRow) {
  // A bad row is never just left out.
  claim if succeeds { handle_row never failed }

  var mistakes = List<Mistake>()
  {
    var reader = open(text, columns)
    while reader.next() {
      invariant if mistakes.is_empty() { handle_row never failed }

      // A spreadsheet saves an empty row as a line of commas.
      if reader.row.all(cell => cell.is_blank()) { continue }
      handle_row(current_row(reader, columns), handle) catch e {
        mistakes.push(Mistake { line: reader.line, message: e.message })
      }
    }
  } catch csv.ParseError(e) {
    mistakes.push(Mistake { line: e.line, message: "{e.kind.message()}" })
  }

  if not mistakes.is_empty() { fail Mistakes { all: mistakes } }
}

// This is only here because a claim can't name the calls of `handle` itself.
fn handle_row(row: Row, handle: fn(Row) fails BadRow) { handle(row) }

fn open(text: Str, columns: [Str]) -> csv.Reader {
  var reader = csv.named_reader(text, ',')
  reader.rename_columns(name => name.trim().lower_ascii())
  missing = columns.filter(column => not reader.names.has(column))
  if not missing.is_empty() {
    all = missing.map(column => Mistake {
      line: reader.line,
      message: "there's no column named {column}",
    })

    fail Mistakes { all }
  }

  reader
}

fn current_row(reader: csv.Reader, columns: [Str]) -> Row {
  var cells = Map<Text, Text>()
  for column in columns {
    cells[column] = unicode.trim(reader.get(column) else panic("`open` found each column"))
  }

  Row { cells }
}
