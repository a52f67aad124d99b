// A CSV file as a person keeps it in a spreadsheet. Columns are found by their headings, and
// columns that the program doesn't know are ignored.
import csv
import unicode

// A mistake in a sheet. `row` is the number that a spreadsheet shows.
pub data Mistake { row: Size, message: Text }

pub type Sheet {
  pub readonly separator: csv.Separator,
  pub readonly header: Row,
  pub readonly rows: List<Row>,
}

pub type Row { pub readonly number: Size, pub readonly cells: List<Text> }

pub fn Sheet.parse(text: Str) -> Sheet {
  separator = csv.guess_separator(text)
  var reader = csv.reader(text, separator), rows = List<Row>()
  while (reader.next() catch e { fail Mistake { row: e.line, message: "{e.kind.message()}" } }) {
    cells = reader.row.map(cell => copy unicode.trim(cell))
    if cells.any(cell => not cell.is_empty()) {
      rows.push(Row { number: reader.row_number, cells })
    }
  }

  if rows.is_empty() { fail Mistake { row: 1, message: "the headings are missing" } }
  header = rows.remove(0)

  // This is often the only sign that a name was split at its comma.
  if rows.first_where(row => row.cells.size > header.cells.size) is some(row) {
    fail row.mistake("there are more cells than headings")
  }

  Sheet { separator, header, rows }
}

pub fn Sheet.optional_column(self, heading: Str) -> Size? {
  @header.cells.find_where(cell => cell.lower_ascii() == heading)
}

pub fn Sheet.column(self, heading: Str) -> Size {
  @optional_column(heading) else fail @header.mistake("there's no column headed \"{heading}\"")
}

// A row may leave off its last cells, which are then blank.
pub fn Row.cell(self, column: Size) -> Str {
  if column < @cells.size { @cells[column] } else { "" }
}

pub fn Row.name(self, column: Size) -> Str {
  name = @cell(column)
  if name.is_empty() { fail @mistake("a name is missing") }
  if name.chars.any(char => char < ' ' or '\u{7f}' <= char <= '\u{9f}') {
    fail @mistake("a name has a line break or another control character")
  }

  name
}

pub fn Row.mistake(self, message: Str) -> Mistake { Mistake { row: @number, message } }
