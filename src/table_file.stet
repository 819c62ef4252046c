// Reads a drop table from CSV with the columns `concentration` and `drop`.
import csv
import ./drop_table { DropTable, Flaw, Millionths, Row, short }

data Line { concentration: Millionths, drop: Millionths }
Line is csv.Csv

pub data BadTable { reason: Text }

// A spreadsheet saves a blank row as commas.
fn is_blank_row(line: Str) -> Bool { line.split(',').all(cell => cell.is_blank()) }

// Ends every line in LF, even inside quotes, and empties the blank ones so that the CSV reader
// skips them. None is removed, so each keeps its number.
fn tidy(file: Str) -> Text {
  text = file.replace("\r\r\n", "\n").replace("\r\n", "\n").replace("\r", "\n")
  text.lines().map(line => if is_blank_row(line) { "" } else { line }).join("\n")
}

fn decode_lines(text: Str) -> List<Line> {
  // Other columns may share a name, but it would be a guess to choose between two of the table's.
  var header = csv.reader(text, ',')
  _ = header.next()
  is_ambiguous =
    ["concentration", "drop"].any(name => header.row.count(cell => cell.trim() == name) > 1)
  header_rules = csv.HeaderRules { duplicate_names: if is_ambiguous { :reject } else { :first } }
  options = csv.Options { header_rules, max_row_bytes: text.size }  // No row is too long.
  csv.decode_with<Line>(text, options, records: csv.RecordOptions { trim_cells: true })
}

// Whether a line would pass for a row by itself, if its quotes were ordinary text.
fn looks_like_row(line: Str, width: Int) -> Bool {
  cells = line.split(',').list()
  cells.size >= width and cells.count(cell => cell.trim().to_float() is not none) >= 2
}

// Two ditto marks are valid CSV for one cell that holds all the text between them. So a quoted cell
// may run over several lines, but not from one row into another.
fn check_rows_are_apart(text: Str) {
  var reader = csv.reader(text, ','), rows_allowed = 0  // The header has no row in it.
  while reader.next() catch _ { panic("the text has already been read as CSV") } {
    written = reader.row.map(cell => if cell.has('\n') { "\"{cell}\"" } else { cell }).join(",")
    lines = written.lines()
    rows = lines.count(line => looks_like_row(line, reader.row.size))
    if lines.size > 1 and rows > rows_allowed {
      span = "{reader.line} to {reader.line + lines.size - 1}"
      fail BadTable { reason: "a quote, such as a ditto mark, joins the rows on lines {span}" }
    }

    rows_allowed = 1
  }
}

pub fn parse(file: Str) -> DropTable {
  text = tidy(file)
  lines = decode_lines(text) catch e {
    line = match e {
      csv.ParseError(error) => error.line
      csv.RecordError(error) => error.line
    }

    header_line = text.skip(0, "\n") + 1
    hint = if line <= header_line { " (the header should be `concentration,drop`)" } else { "" }
    fail BadTable { reason: "{e}{hint}" }
  }

  check_rows_are_apart(text)
  rows = lines.map(line => Row { concentration: line.concentration, drop: line.drop })
  DropTable(rows) catch flaw { fail BadTable { reason: describe(flaw) } }
}

fn describe(flaw: Flaw) -> Text {
  match flaw {
    :drop_at_zero(drop) => "the drop at concentration 0 is {short(drop)}, but has to be 0, "
      + "since pure water freezes at 0 °C"
    :too_few_rows => "a table needs at least two rows"
    :out_of_order(before, after) => "concentrations have to rise, but "
      + "{short(after.concentration)} comes after {short(before.concentration)}"
    :drop_falls(before, after) => "the drop falls from {short(before.drop)} to "
      + "{short(after.drop)} at concentration {short(after.concentration)}"
  }
}
