// Reads the rows of a CSV file by column name, and says where a mistake is.
import csv
import time
import ./clock { Seconds }

pub data Sheet { name: Text, text: Text }

pub data InvalidInput { file: Text, line: Int?, problem: Text }

pub fn InvalidInput.message(self) -> Text {
  if @line is some(line) { "{@file}, line {line}: {@problem}" } else { "{@file}: {@problem}" }
}

pub fn Sheet.invalid(self, line: Int?, problem: Str) -> InvalidInput {
  InvalidInput { file: @name, line, problem }
}

pub type Row { sheet: read Sheet, reader: read csv.Reader }

// `columns` are those that the file has to have. It may have others, in any order.
pub fn Sheet.each_row(self, columns: [Str], handle: fn(Row) fails InvalidInput) {
  {
    var reader = csv.named_reader(@text, ',')
    reader.rename_columns(name => name.trim().lower_ascii())
    for column in columns {
      if not reader.names.any(name => name == column) {
        fail @invalid(none, "there's no column called {column}")
      }
    }

    while reader.next() {
      // Spreadsheets save a row that looks empty as a line of commas.
      if not reader.row.all(cell => cell.is_blank()) { handle(Row { sheet: self, reader }) }
    }
  } catch csv.ParseError(e) {
    fail @invalid(e.line, "{e.kind.message()}")
  }
}

pub fn Row.line(self) -> Int { @reader.line }

pub fn Row.invalid(self, problem: Str) -> InvalidInput { @sheet.invalid(@line(), problem) }

// Returns none if the cell is blank or the file has no such column.
pub fn Row.optional(self, column: Str) -> Str? {
  cell = (try @reader.get(column)).trim()
  if cell.is_empty() { none } else { cell }
}

pub fn Row.required(self, column: Str) -> Str {
  @optional(column) else fail @invalid("{column} is blank")
}

// The failure for a cell that isn't what's `expected`.
pub fn Row.misfit(self, column: Str, expected: Str) -> InvalidInput {
  @invalid("{column} is \"{@optional(column) else ""}\", which isn't {expected}")
}

pub fn Row.number(self, column: Str) -> u32 {
  number = @required(column).to_int() else fail @misfit(column, "a whole number")
  u32.of(number) else fail @misfit(column, "from 0 to {u32.max_value()}")
}

pub fn Row.time(self, column: Str) -> Seconds {
  clock.parse(@required(column)) else fail @misfit(column, "a time such as 08:05")
}

pub fn Row.optional_time(self, column: Str) -> Seconds? {
  if @optional(column) is none { none } else { @time(column) }
}

// Takes GTFS's 20270108 as well as 2027-01-08.
pub fn Row.date(self, column: Str) -> time.Date {
  cell = @required(column)
  is_compact = cell.size == 8 and cell.is_ascii()
  dashed: Text = if is_compact { "{cell[..4]}-{cell[4..6]}-{cell[6..]}" } else { cell }
  time.Date.parse(dashed) else fail @misfit(column, "a date such as 2027-01-08")
}
