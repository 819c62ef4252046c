// Reads a drop table from CSV with the columns `concentration` and `drop`.
import csv
import ./drop_table { DropTable, Flaw, Millionths, Row, short }

data Line { concentration: Millionths, drop: Millionths }
Line is csv.Csv

pub data BadTable { reason: Text }

fn decode_lines(text: Str) -> List<Line> {
  // The CSV reader only skips a line that's empty. None is removed, so each keeps its number.
  tidied = text.lines().map(line => if line.is_blank() { "" } else { line }).join("\n")

  // Other columns may share a name, but it would be a guess to choose between two of the table's.
  var header = csv.reader(tidied, ',')
  _ = header.next()
  is_ambiguous =
    ["concentration", "drop"].any(name => header.row.count(cell => cell.trim() == name) > 1)
  header_rules = csv.HeaderRules { duplicate_names: if is_ambiguous { :reject } else { :first } }
  options = csv.Options { header_rules, max_row_bytes: text.size }  // No row is too long.
  csv.decode_with<Line>(tidied, options, records: csv.RecordOptions { trim_cells: true })
}

pub fn parse(text: Str) -> DropTable {
  lines = decode_lines(text) catch e {
    line = match e {
      csv.ParseError(error) => error.line
      csv.RecordError(error) => error.line
    }

    hint = if line == 1 { " (the header should be `concentration,drop`)" } else { "" }
    fail BadTable { reason: "{e}{hint}" }
  }

  rows = lines.map(line => Row { concentration: line.concentration, drop: line.drop })
  DropTable(rows) catch flaw { fail BadTable { reason: describe(flaw) } }
}

fn describe(flaw: Flaw) -> Text {
  match flaw {
    :too_few_rows => "a table needs at least two rows"
    :out_of_order(before, after) => "concentrations have to rise, but "
      + "{short(after.concentration)} comes after {short(before.concentration)}"
    :drop_falls(before, after) => "the drop falls from {short(before.drop)} to "
      + "{short(after.drop)} at concentration {short(after.concentration)}"
  }
}
