// Reads a drop table from CSV with the columns `concentration` and `drop`.
import csv
import ./drop_table { DropTable, Flaw, Millionths, Row, short }

data Line { concentration: Millionths, drop: Millionths }
Line is csv.Csv

pub data BadTable { reason: Text }

pub fn parse(text: Str) -> DropTable {
  lines = csv.decode<Line>(text, ',', csv.RecordOptions { trim_cells: true }) catch e {
    line = match e {
      csv.ParseError(error) => error.line
      csv.RecordError(error) => error.line
    }

    hint = if line == 1 { " (the header should be `concentration,drop`)" } else { "" }
    fail BadTable { reason: "{e}{hint}" }
  }

  rows = lines.map(line => Row { concentration: line.concentration, drop: line.drop })
  DropTable(rows) catch flaw { fail BadTable { reason: describe(flaw) } }
}

fn describe(flaw: Flaw) -> Text {
  match flaw {
    :too_few_rows => "a table needs at least two rows"
    :out_of_order(before, after) => "concentrations have to rise, but "
      + "{short(after.concentration)} comes after {short(before.concentration)}"
    :drop_falls(before, after) => "the drop falls from {short(before.drop)} to "
      + "{short(after.drop)} at concentration {short(after.concentration)}"
  }
}
