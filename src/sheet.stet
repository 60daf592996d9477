// Reads the CSV files that field teams keep, and says which row is wrong when one is.
import csv
import unicode

// A mistake in a file. `row` is the number that a spreadsheet shows, if one row is at fault.
pub data Mistake { row: Int?, message: Text }

// What a name is compared by, so that "Peat swamp" and "peat Swamp " are one habitat.
pub type NameKey = distinct Text

pub fn key_of(name: Str) -> NameKey { NameKey(unicode.name_key(name)) }

pub type Row { pub readonly number: Int, cells: Map<Text, Text> }

// Passes on each row that isn't blank. The file must have all of `columns`, and may have others.
pub fn each_row(text: Str, columns: [Str], visit: fn(Row) fails Mistake) {
  var reader = open(text) catch e { fail malformed(e) }
  refuse_joined_rows(reader.names, reader.row_number)
  for column in columns {
    if not reader.names.has(column) {
      fail Mistake { row: none, message: "there's no column named {column}" }
    }
  }

  loop {
    has_row = reader.next() catch e { fail malformed(e) }
    if not has_row { return }
    if reader.row.all(cell => unicode.trim(cell).is_empty()) { continue }
    refuse_joined_rows(reader.row, reader.row_number)

    var cells = Map<Text, Text>()
    for column in columns {
      cells[column] = unicode.trim(reader.get(column) else panic("the header was checked"))
    }

    visit(Row { number: reader.row_number, cells })
  }
}

fn open(text: Str) -> csv.Reader {
  var reader = csv.named_reader(text, ',')
  reader.rename_columns(name => name.trim().lower_ascii())
  reader
}

// Two stray quotes, such as ditto marks, make one cell of all the rows between them. A note may
// have line breaks too, so this only refuses lines that have enough commas to be rows.
fn refuse_joined_rows(cells: [Text], row: Int) {
  if cells.join(",").lines().count(line => line.count(",") >= cells.size - 1) > 1 {
    advice = "remove the quote, or the cell's line breaks"
    fail Mistake { row, message: "a quote joins what look like several rows into one: {advice}" }
  }
}

fn malformed(error: csv.ParseError) -> Mistake { Mistake { row: none, message: "{error}" } }

pub fn Row.mistake(self, message: Str) -> Mistake { Mistake { row: @number, message } }

// Returns none for a blank cell.
pub fn Row.optional_text(self, column: Str) -> Text? {
  cell = @cells.get(column) else panic("the column was passed to each_row")
  if cell.is_empty() { none } else { cell }
}

pub fn Row.text(self, column: Str) -> Text {
  @optional_text(column) else fail @mistake("{column} is blank")
}

pub fn Row.quantity(self, column: Str, low: F64, high: F64) -> F64 {
  cell = @text(column)
  if cell.to_float() is some(value) and low <= value <= high { return value }

  range = "from {low.without_exponent()} to {high.without_exponent()}"
  fail @mistake("{column} must be a number {range}, but is \"{cell}\"")
}
