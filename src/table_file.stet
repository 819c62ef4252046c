// Reads a drop table from a CSV file with the columns `concentration` and `drop`.
import csv
import decimal { Unbounded }
import io
import ./drop_table { DropTable, Flaw, Millionths, Row, SixPlaces, without_trailing_zeros }

// What a cell holds. The CSV reader's own decimals won't do, since they can't have a positive
// exponent, and it doesn't say when one is too large.
type Reading = number(Millionths) | empty | too_large | negative

const largest = Millionths.units(Int.max_value())

// Returns none if it isn't a number, or needs more decimal places.
fn read_cell(text: Str) -> Reading? {
  if text.is_empty() { return :empty }
  exact = try Unbounded.read(text)
  if exact.to<SixPlaces>() is some(number) and number >= 0 { return :number(number) }
  if exact.compare(Unbounded.of(largest)) > 0 { return :too_large }
  (_, places) = exact.size()
  if exact.is_negative and places <= 6 { :negative } else { none }
}

// FromText needs a text that reads back the same. No user sees it.
Reading is Shown {
  fn text(self) -> Text {
    match self {
      :number(number) => without_trailing_zeros(number)
      :empty => ""
      :too_large => "1e99"
      :negative => "-1"
    }
  }
}

Reading is FromText {
  misfit = "must be a number with at most 6 decimal places"
  fn read(text: Str) -> Reading? { read_cell(text) }
}

// The CSV reader adds the column and the line to these messages.
type Cell = Reading
  where it is not :empty, "is empty, but must be a number with at most 6 decimal places",
    it is not :too_large, "is too large (the most is 9223372036854.775807)",
    it is not :negative, "can't be negative"

fn value(cell: Cell) -> Millionths {
  :number(number) = cell else never
  number
}

data Line { concentration: Cell, drop: Cell }
Line is csv.Csv

pub data BadTable { reason: Text }

// A spreadsheet saves a blank row as commas.
fn is_blank_row(line: Str) -> Bool { line.split(',').all(cell => cell.is_blank()) }

// Ends every line in LF, even inside quotes, and empties the blank ones so that the CSV reader
// skips them. None is removed, so each keeps its number.
fn normalize_lines(file: Str) -> Text {
  text = file.replace("\r\r\n", "\n").replace("\r\n", "\n").replace("\r", "\n")
  text.lines().map(line => if is_blank_row(line) { "" } else { line }).join("\n")
}

fn decode_lines(text: Str) -> List<Line> {
  // Other columns may share a name, but it would be a guess to choose between two of the table's.
  var header = csv.reader(text, ',')
  _ = header.next()
  is_ambiguous =
    ["concentration", "drop"].any(name => header.row.count(cell => cell.trim() == name) > 1)
  header_rules = csv.HeaderRules { duplicate_names: if is_ambiguous { :reject } else { :first } }
  options = csv.Options { header_rules, max_row_bytes: text.size }  // No row is too long.
  csv.decode_with<Line>(text, options, records: csv.RecordOptions { trim_cells: true })
}

// Any other misplaced quote is left for decode_lines to refuse.
fn leaves_quote_open(line: Str) -> Bool {
  _ = csv.rows(line, ',') catch e { return e.kind is :unclosed_quote }
  false
}

// Two ditto marks are valid CSV for one cell that holds all the lines between them, and can't be
// told from a long note. So no cell may run past the end of its line.
fn check_rows_are_lines(text: Str) {
  at = text.lines().find_where(leaves_quote_open) else return
  fail BadTable {
    reason: "a quote, such as a ditto mark, opens on line {at + 1} and isn't closed there",
  }
}

fn parse(file: Str) -> DropTable {
  text = normalize_lines(file)
  check_rows_are_lines(text)
  lines = decode_lines(text) catch e {
    line = match e {
      csv.ParseError(error) => error.line
      csv.RecordError(error) => error.line
    }

    header_line = text.skip(0, "\n") + 1
    hint = if line <= header_line { " (the header should be `concentration,drop`)" } else { "" }
    fail BadTable { reason: "{e}{hint}" }
  }

  rows = lines.map(line => Row { concentration: value(line.concentration), drop: value(line.drop) })

  DropTable(rows) catch flaw { fail BadTable { reason: describe(flaw) } }
}

fn describe(flaw: Flaw) -> Text {
  match flaw {
    :drop_at_zero(drop) => "the drop at concentration 0 is {without_trailing_zeros(drop)}, "
      + "but has to be 0, since pure water freezes at 0 °C"
    :too_few_rows => "a table needs at least two rows"
    :out_of_order(before, after) => "concentrations have to rise, "
      + "but {without_trailing_zeros(after.concentration)} "
      + "comes after {without_trailing_zeros(before.concentration)}"
    :drop_falls(before, after) => "the drop falls from {without_trailing_zeros(before.drop)} "
      + "to {without_trailing_zeros(after.drop)} "
      + "at concentration {without_trailing_zeros(after.concentration)}"
  }
}

// All that a table needs is ASCII, so its notes may be in any encoding that extends ASCII. A zero
// byte shows that the file is something else, such as UTF-16 or a workbook.
fn read_as_text(path: Path) -> Text {
  contents = io.read(path)
  if contents.has(0) and contents.utf8() is none { fail io.error(path, :not_utf8) }
  contents.utf8_lossy()
}

// A refusal begins with the file's name, as the user gave it.
pub fn read(path: Path, name: Str) -> DropTable {
  text = read_as_text(path) catch e { fail BadTable { reason: e.unquoted() } }
  parse(text) catch e { fail BadTable { reason: "{name}: {e.reason}" } }
}
