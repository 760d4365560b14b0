// Reads a CSV file a row at a time, and collects its mistakes so that they can be mended together.
import csv
import unicode

pub data Mistake { line: Int, message: Text }
pub data Mistakes { all: List<Mistake> }

// Why one row can't be used.
pub data BadRow { message: Text }

// A row with a line break inside quotes. It may be one row, or several that stray quotes have
// joined.
pub data WrappedRow { first_line: Int, last_line: Int }

// What was made of a whole file that has no mistakes. `wrapped_rows` may have the header, but no
// blank row.
pub data Parsed<T> { contents: T, wrapped_rows: List<WrappedRow> }

// `names` has the name of each cell's column.
pub type Row { names: [Text], cells: [Text] }

// Returns a cell without the space around it. `column` has to be one that `Sheet.open` was given.
pub fn Row.cell(self, column: Str) -> Text {
  claim if succeeds {
    any i in 0..@names.size {
      @names[i] == column and i < @cells.size and result == unicode.trim(@cells[i])
    }
  }

  text = @trimmed(column)
  if text.is_blank() { fail BadRow { message: "{column} is empty" } }
  text
}

// Returns none if the cell is empty, or the file has no such column.
pub fn Row.optional_cell(self, column: Str) -> Text? {
  claim if result is some(text) { @cell(column) == text }
  claim if @names.has(column) and @cell(column) returns text { result == text }

  if not @has_column(column) { return none }
  text = @trimmed(column)
  if text.is_blank() { none } else { text }
}

pub fn Row.has_column(self, column: Str) -> Bool { @names.has(column) }

// The cells whose column's name begins with `prefix`, without the space around them.
pub fn Row.cells_under(self, prefix: Str) -> List<Text> {
  var found = List<Text>()
  for index, name in @names {
    if name.starts_with(prefix) { found.push(unicode.trim(@cells[index])) }
  }

  found
}

pub fn Row.refuse(self, column: Str, reason: Str) -> BadRow {
  BadRow { message: "{column} \"{@trimmed(column)}\" {reason}" }
}

fn Row.trimmed(self, column: Str) -> Str {
  index = @names.find_where(name => name == column) else panic("the column was asked for")
  unicode.trim(@cells[index])
}

// A file that's being read. `rows_read` doesn't count the header or blank rows.
pub type Sheet {
  pub readonly text: Str,
  pub readonly rows_read: Int = 0,
  pub readonly mistakes: List<Mistake> = [],
  wrapped_rows: List<WrappedRow> = [],
  reader: csv.Reader,
  names: List<Text>,
}

pub fn Sheet.open(text: Str, columns: [Str], optional_columns: [Str] = []) -> Sheet {
  from text
  proved require columns.size > 0
  claim if succeeds {
    result.text == text
      and result.rows_read == 0
      and result.mistakes.is_empty()
      and result.is_in_place()
  }

  // csv's named reader would refuse a short blank row, or two unused columns with one name.
  var reader = csv.reader(text, ',')
  names = read_header(edit reader, columns, optional_columns) catch csv.ParseError(e) {
    fail Mistakes { all: [broken_csv(e)] }
  }

  var file = Sheet { text, reader, names }
  file.check_quotes()
  file
}

// Moves to the next row that isn't blank. If there's none, it fails if any row was rejected.
pub fn Sheet.next(edit self) -> Bool {
  proved require @is_in_place()
  claim @text == old @text and @mistakes == old @mistakes
  claim if succeeds and result {
    @is_in_place() and @rows_read == old @rows_read + 1 and @row().is_at(@text, old @rows_read)
  }

  // The end is only reached after every row, and if none of them was bad.
  claim if succeeds and not result { old @rows_read == row_count(@text) and @mistakes.is_empty() }

  has_row = next_filled_row(edit @reader) catch e { fail @stop_at(broken_csv(e)) }
  if not has_row {
    if not @mistakes.is_empty() { fail Mistakes { all: @mistakes } }
    return false
  }

  if @reader.row.size != @names.size {
    fail @stop_at(broken_csv(csv.ParseError { line: @reader.line, kind: :wrong_cell_count }))
  }

  @check_quotes()
  @rows_read += 1
  true
}

pub fn Sheet.row(self) -> Row { Row { names: @names, cells: @reader.row } }

// The line on which the current row starts.
pub fn Sheet.line(self) -> Int { @reader.line }

// Notes a mistake in the current row.
pub fn Sheet.reject(edit self, bad: BadRow) {
  @mistakes.push(Mistake { line: @reader.line, message: bad.message })
}

pub fn Sheet.finish<T>(take self, take contents: T) -> Parsed<T> {
  Parsed { contents, wrapped_rows: @wrapped_rows }
}

// Two stray quotes, such as ditto marks, are valid CSV: they make one cell of all that's between
// them. So if the current row, which may be the header, runs over several lines, it's either
// refused or noted for a warning.
fn Sheet.check_quotes(edit self) {
  line = @reader.line
  breaks = @reader.row.sum(cell => cell.count("\n"))
  if breaks == 0 { return }
  if seems_to_hide_a_row(@reader.row) {
    message = "a quote runs on to a later line, and seems to hide a row"
    fail @stop_at(Mistake { line, message })
  }

  @wrapped_rows.push(WrappedRow { first_line: line, last_line: line + breaks })
}

// Where quotes have joined two rows into one, its cells hold a row's worth of commas, which cells
// that are only wrapped seldom do. A hidden row that's short of a cell gets past this.
fn seems_to_hide_a_row(wrapped_cells: [Text]) -> Bool {
  wrapped_cells.sum(cell => cell.count(",")) >= wrapped_cells.size - 1
}

fn Sheet.stop_at(self, mistake: Mistake) -> Mistakes { Mistakes { all: @mistakes + [mistake] } }

fn broken_csv(failure: csv.ParseError) -> Mistake {
  Mistake { line: failure.line, message: "{failure.kind.message()}" }
}

// Returns the names of the file's columns, which have each of `columns` once, and each of
// `optional_columns` at most once.
fn read_header(edit reader: csv.Reader, columns: [Str], optional_columns: [Str]) -> List<Text> {
  proved require has_usual_settings(reader) and columns.size > 0
  claim if succeeds {
    has_usual_settings(reader)
      and has_read_row(old reader, reader)
      and are_names_of(result, filled_rows((old reader).remaining())[0])
  }

  names: List<Text> = if next_filled_row(edit reader) { reader.row.map(column_name) } else { [] }
  if (columns + optional_columns).any(column => names.count(name => name == column) > 1) {
    fail csv.ParseError { line: reader.line, kind: :duplicate_column }
  }

  missing = columns.filter(column => not names.has(column))
  if not missing.is_empty() {
    all = missing.map(column => Mistake {
      line: reader.line,
      message: "there's no column named {column}",
    })

    fail Mistakes { all }
  }

  names
}

fn column_name(heading: Str) -> Text { unicode.trim(heading).lower_ascii() }

fn next_filled_row(edit reader: csv.Reader) -> Bool {
  proved require has_usual_settings(reader)
  claim has_usual_settings(reader)
  claim if succeeds {
    if result {
      has_read_row(old reader, reader)
    } else {
      filled_rows((old reader).remaining()).size == 0
    }
  }

  while reader.next() {
    invariant has_usual_settings(reader)
      and filled_rows(reader.remaining()) == filled_rows((old reader).remaining())

    // A spreadsheet saves an empty row as a line of commas.
    if not reader.row.all(cell => cell.is_blank()) { return true }
  }

  false
}

// The cells of each row in `text` that isn't blank, going by csv's own definition of the format.
spec fn filled_rows(text: [u8]) -> [List<List<u8>>] {
  csv.table_of(text, ',').filter(cells => not is_blank_row(cells))
}

spec fn is_blank_row(cells: [List<u8>]) -> Bool {
  every cell in cells {
    every n in utf8_chars(cell) { is_blank_char(n) }
  }
}

spec fn has_cells(row: [Text], cells: [List<u8>]) -> Bool {
  row.size == cells.size and every i in 0..row.size { row[i].bytes == cells[i] }
}

// The number of rows below the header that aren't blank.
pub spec fn row_count(text: Str) -> Int { filled_rows(csv.without_bom(text, true)).size - 1 }

// This row is the one at `index` among those, under the file's own headings.
pub spec fn Row.is_at(self, text: Str, index: Int) -> Bool {
  rows = filled_rows(csv.without_bom(text, true))
  0 <= index < rows.size - 1
    and has_cells(@cells, rows[index + 1])
    and are_names_of(@names, rows[0])
}

spec fn are_names_of(names: [Text], header: [List<u8>]) -> Bool {
  any headings: List<Text> {
    has_cells(headings, header)
      and names.size == headings.size
      and every i in 0..names.size { column_name(headings[i]) == names[i] }
  }
}

spec fn has_usual_settings(reader: csv.Reader) -> Bool {
  reader.separator_byte() == ',' and not reader.is_exact()
}

// Since `was`, the reader has moved on by one row that isn't blank.
spec fn has_read_row(was: csv.Reader, reader: csv.Reader) -> Bool {
  rows = filled_rows(was.remaining())
  rows.size > 0 and has_cells(reader.row, rows[0]) and filled_rows(reader.remaining()) == rows[1..]
}

// The reader is just past the header and `rows_read` rows.
pub spec fn Sheet.is_in_place(self) -> Bool {
  rows = filled_rows(csv.without_bom(@text, true))
  has_usual_settings(@reader)
    and 0 <= @rows_read < rows.size
    and are_names_of(@names, rows[0])
    and filled_rows(@reader.remaining()) == rows[@rows_read + 1..]
}
