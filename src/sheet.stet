// Reads the CSV files that field teams keep, and says which row is wrong when one is.
import csv
import unicode

// A mistake in a file. `row` is the number that a spreadsheet shows, if one row is at fault.
pub data Mistake { row: Int?, message: Text }

// What a name is compared by, so that "Peat swamp" and "peat Swamp " are one habitat.
pub type NameKey = distinct Text

pub fn key_of(name: Str) -> NameKey { NameKey(unicode.name_key(single_spaced(name))) }

// Nobody can see a no-break space, or a space too many, so neither may tell two names apart.
fn single_spaced(text: Str) -> Text { unicode.words(text).join(" ") }

pub type Row { pub readonly number: Int, cells: Map<Text, Text> }

// Passes on each row that isn't blank. The file must have all of `columns`, and may have others.
// `means_blank` is given a column and a trimmed cell, and says whether to read that as a blank.
// Each of `optional_columns` that the file lacks is blank in every row.
pub fn each_row(
  text: Str,
  columns: [Str],
  visit: fn(Row) fails Mistake,
  means_blank: fn(Str, Str) -> Bool = never_means_blank,
  optional_columns: [Str] = [],
) {
  var reader = csv.reader(text, ',')
  headings: List<Text> = if next_filled_row(edit reader) { copy reader.row } else { [] }
  var positions = Map<Text, Size>(), blank_cells = Map<Text, Text>()
  for column in columns {
    positions[column] = find_column(headings, column)
      else fail Mistake { row: none, message: "there's no column named {column}" }
  }

  for column in optional_columns {
    if find_column(headings, column) is some(position) {
      positions[column] = position
    } else {
      blank_cells[column] = ""
    }
  }

  while next_filled_row(edit reader) {
    var typed = reader.row.map(cell => unicode.trim(cell))
    for column, position in positions {
      if position < typed.size and means_blank(column, typed[position]) { typed[position] = "" }
    }

    if typed.all(cell => cell.is_empty()) { continue }

    // A cell too many may be a decimal comma, and one too few may have shifted the rest.
    if reader.row.size != headings.size {
      message = "it has {reader.row.size.with_noun("cell", "cells")}, and not {headings.size}"
      fail Mistake { row: reader.row_number, message }
    }

    var cells = blank_cells
    for column, position in positions { cells[column] = typed[position] }
    visit(Row { number: reader.row_number, cells })
  }
}

pub fn never_means_blank(_column: Str, _cell: Str) -> Bool { false }

// Returns false if only blank rows are left.
fn next_filled_row(edit reader: csv.Reader) -> Bool {
  loop {
    has_row = reader.next() catch e { fail Mistake { row: none, message: "{e}" } }
    if not has_row { return false }
    if reader.row.all(cell => unicode.trim(cell).is_empty()) { continue }

    refuse_joined_rows(reader.row, reader.row_number)
    return true
  }
}

fn find_column(headings: [Text], column: Str) -> Size? {
  names = headings.map(heading => single_spaced(heading).lower_ascii())
  if names.count(name => name == column) > 1 {
    fail Mistake { row: none, message: "two columns are named {column}" }
  }

  names.find_where(name => name == column)
}

// Two stray quotes, such as ditto marks, make one cell of all the rows between them. A note may
// have line breaks too, so this only refuses lines that have enough commas to be rows.
fn refuse_joined_rows(cells: [Text], row: Int) {
  if cells.join(",").lines().count(line => line.count(",") >= cells.size - 1) > 1 {
    advice = "remove the quote, or the cell's line breaks"
    fail Mistake { row, message: "a quote joins what look like several rows into one: {advice}" }
  }
}

pub fn Row.mistake(self, message: Str) -> Mistake { Mistake { row: @number, message } }

// Returns none for a blank cell.
pub fn Row.optional_text(self, column: Str) -> Text? {
  cell = @cells.get(column) else panic("the column was passed to each_row")
  if cell.is_empty() { none } else { cell }
}

pub fn Row.text(self, column: Str) -> Text {
  @optional_text(column) else fail @mistake("{column} is blank")
}

pub fn Row.quantity(self, column: Str, low: F64, high: F64) -> F64 {
  cell = @text(column)
  if cell.to_float() is some(value) and low <= value <= high { return value }

  range = "from {low.without_exponent()} to {high.without_exponent()}"
  fail @mistake("{column} must be a number {range}, but is \"{cell}\"")
}
