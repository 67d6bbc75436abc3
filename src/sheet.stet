// Reads a CSV file that a person keeps in a spreadsheet. Each error says which line to mend.
import csv
import time { Date }
import unicode
import ./clock { Minutes, Span, minutes_per_day, parse_time }
import ./money { Money }

// `line` is none if the sheet lacks something.
pub data SheetError { sheet: Text, line: Int?, message: Text }

pub SheetError is Shown {
  fn text(self) -> Text {
    if @line is some(line) { "{@sheet}, line {line}: {@message}" } else { "{@sheet}: {@message}" }
  }
}

// It only has the cells that aren't blank.
pub type Row { sheet: Text, line: Int, cells: Map<Text, Text> }

// Returns the rows under the header, apart from blank ones. Any sheet may have a column for notes.
// Other unknown columns are refused, since a misspelled heading would silently lose its cells.
pub fn rows(sheet: Str, text: Str, columns: [Str]) -> List<Row> {
  var found = List<Row>()
  if text.is_blank() { return found }

  {
    var reader = csv.named_reader(text, csv.guess_separator(text))
    reader.rename_columns(name => name.trim().lower_ascii())
    if not reader.names.any(name => columns.has(name)) {
      fail SheetError {
        sheet,
        line: 1,
        message: "the first row must name the columns: {columns.join(", ")}",
      }
    }

    while reader.next() {
      var row = Row { sheet, line: reader.line, cells: Map() }
      for at, name in reader.names {
        cell = unicode.trim(reader.row[at])
        if cell.is_empty() { continue }
        if name != "note" and not columns.has(name) {
          fail row.error("the column \"{name}\" isn't one of {columns.join(", ")}, note")
        }

        row.cells[name] = cell
      }

      if not row.cells.is_empty() { found.push(row) }
    }
  } catch csv.ParseError(error) {
    fail SheetError { sheet, line: error.line, message: "{error.kind.message()}" }
  }

  found
}

pub fn Row.error(self, message: Str) -> SheetError {
  SheetError { sheet: @sheet, line: @line, message }
}

pub fn Row.has(self, column: Str) -> Bool { @cells.has(column) }

pub fn Row.optional(self, column: Str) -> Str? { try @cells.get(column) }

pub fn Row.text(self, column: Str) -> Str {
  @optional(column) else fail @error("{column} is missing")
}

// `expected` finishes the sentence "It must be".
pub fn Row.parse<T: Owned>(self, column: Str, expected: Str, parse: fn(Str) -> T?) -> T {
  cell = @text(column)
  parse(cell) else fail @error("{column} must be {expected}, and not \"{cell}\"")
}

pub fn Row.date(self, column: Str) -> Date {
  @parse(column, "a date such as 2027-01-31", cell => Date.parse(cell))
}

pub fn Row.minutes(self, column: Str) -> Minutes {
  @parse(column, "0 to {minutes_per_day} minutes", cell => Minutes.of(try cell.to_int()))
}

// Reads the columns start and end.
pub fn Row.span(self) -> Span {
  expected = "a time such as 8:05, 13:05 or 1:05 pm"
  start = @parse("start", expected, parse_time)
  end = @parse("end", expected, parse_time)
  Span.between(start, end) else fail @error("end must be after start")
}

pub fn parse_money(cell: Str) -> Money? { Money.read(cell.trim_prefix("$")) }
