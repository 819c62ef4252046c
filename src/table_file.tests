import ./spelling { Spelling, Zeros }

fn complaint(text: Str) -> Text {
  _ = parse(text) catch e { return e.reason }
  "accepted"
}

test "a table is read as a spreadsheet or a person writes it" {
  text = each(
    "concentration,drop\n0,0\n10,0.6\n",
    "\u{feff}concentration,drop\r\n0,0\r\n10,0.6",
    "concentration, drop\n 0, 0\n\n10, 0.60\n\n",
    "drop,source,concentration\n0,,0\n0.6,our lab,10\n",
  )
  expect parse(text).rows
    == [Row { concentration: 0, drop: 0 }, Row { concentration: 10, drop: 0.6 }]
}

test "lines may end as Python on Windows or Excel on a Mac ends them" {
  ending = each("\r\r\n", "\r")
  start = "concentration,drop{ending}0,0{ending} {ending}"
  expect parse("{start}10,0.6{each(ending, "")}").rows
    == [Row { concentration: 0, drop: 0 }, Row { concentration: 10, drop: 0.6 }]
  expect complaint("{start}10,-0.6{ending}") == "drop: can't be negative, on line 4"
}

test "a line of spaces is blank too, and still counts as a line" {
  expect parse(" \nconcentration,drop\n0,0\n \t\r\n10,0.6\n  ").rows.size == 2
  expect complaint("concentration,drop\n0,0\n  \n10,-0.6\n") == "drop: can't be negative, on line 4"
}

test "a spreadsheet's blank row is ignored above the header too" {
  expect complaint(",,\n,concentration,drop\n,0,0\n,,\n,10,0.6\n") == "accepted"
  expect complaint("concentration, drop\n0, 0\n , \n10, 0.6\n") == "accepted"
  expect complaint("concentration,drop\n0,0\n\"\",\"\"\n10,0.6\n") == "accepted"
  expect complaint(",\nconcentration,drop\n0,0\n,\n10,-0.6\n")
    == "drop: can't be negative, on line 5"
}

test "a wrong header below a blank line is refused with the one that's wanted" {
  expect complaint("\n0,0\n10,0.6\n")
    .ends_with("on line 2 (the header should be `concentration,drop`)")
}

test "other columns may share a name, but the table's own two may not" {
  expect parse("concentration,unit,drop,unit\n0,g,0,C\n10,g,0.6,C\n").rows
    == [Row { concentration: 0, drop: 0 }, Row { concentration: 10, drop: 0.6 }]

  start = each("", "\u{feff}", "\n")
  repeated = each("drop", "\"drop\"", "concentration")
  expect complaint("{start}concentration,drop,{repeated}\n0,0,0\n10,0.6,7\n")
    .starts_with("two columns have the same name")

  // The CSV reader has its own words for names that only differ in their spaces.
  expect complaint("concentration,drop, drop\n0,0,0\n10,0.6,7\n").contains("drop: appears twice")
  expect complaint("drop, concentration, drop\n1,0,0\n") == " drop: appears twice, on line 2"
  expect complaint("concentration, drop, drop\n0,0,0\n10,0.6,7\n")
    .starts_with("two columns have the same name")
}

test "another column may be of any length" {
  expect parse("concentration,drop,note\n0,0,{"x".repeat(1_100_000)}\n10,0.6,\n").rows.size == 2
}

type Width = Int where 1 <= it <= 100_000_000
type Rise = Int where 0 <= it <= 10_000_000
type Blank = no_line | empty_line | spaces | commas | commas_and_spaces

// A row, by the millionths that it adds to the last one, and what's written before it.
data Step { width: Width, rise: Rise, before: Blank }

table Ending | chars: Str {
  lf         | "\n"
  cr_lf      | "\r\n"
  cr_cr_lf   | "\r\r\n"
  cr         | "\r"
}

data Layout { is_drop_first: Bool, is_padded: Bool, has_notes: Bool, ending: Ending }

fn Layout.line(self, before: Blank, concentration: Str, drop: Str) -> Text {
  ending = @ending.chars
  blank = match before {
    :no_line => ""
    :empty_line => ending
    :spaces => " \t{ending}"
    :commas => ",{ending}"
    :commas_and_spaces => " , ,\t,{ending}"
  }

  (left, right) = if @is_drop_first { (drop, concentration) } else { (concentration, drop) }
  comma = if @is_padded { " ," } else { "," }
  note = if @has_notes { `"see 1,2",` } else { "" }
  "{blank}{note}{left}{comma}{note}{right}{ending}"
}

test "every row is read exactly, however it's laid out" (
  above: Blank,
  first: [Step; 2],
  more: List<Step>,
  layout: Layout,
) {
  var text = layout.line(above, "concentration", "drop"), rows = List<Row>()
  var row = Row { concentration: 0, drop: 0 }
  for step in [first[0], first[1]] + more {
    row.concentration += Millionths.units(step.width)
    row.drop += Millionths.units(step.rise)
    rows.push(row)
    text.add(layout.line(step.before, without_trailing_zeros(row.concentration), "{row.drop}"))
  }

  expect parse(text).rows == rows
}

test "a number means exactly its value, however it's written" (row: Row, spellings: [Spelling; 4]) {
  last = Row { ..row, concentration: max(row.concentration, 0.000001) }
  cells = [0, 0, last.concentration.units, last.drop.units]
  written = [0, 1, 2, 3].map(i => spellings[i].write("{cells[i]}", 6))
  text = "concentration,drop\n{written[0]},{written[1]}\n{written[2]},{written[3]}\n"
  expect parse(text).rows == [Row { concentration: 0, drop: 0 }, last]
}

const too_fine = "must be a number with at most 6 decimal places"
const too_large = "is too large (the most is 9223372036854.775807)"

fn expect_refused(cell: Str, reason: Str) {
  start = "concentration,drop\n0,0\n"
  expect complaint("{start}{cell},1\n") == "concentration: {reason}, on line 3"
  expect complaint("{start}1,{cell}\n") == "drop: {reason}, on line 3"
}

test "a bad cell is refused with its line" {
  expect_refused("-0.6", "can't be negative")
  expect_refused("0.1234567", too_fine)
  expect_refused(each("", " ", `""`), "is empty, but {too_fine}")
}

test "a decimal comma is refused as a cell too many" {
  expect complaint("concentration,drop\n0,0\n10,0,6\n")
    .starts_with("a row has a different number of")
}

type Digit = Int where 1 <= it <= 9

test "a number that can't be held is refused for its value, however it's written" (
  number: Millionths,
  zeros: Zeros,
  digit: Digit,
  spelling: Spelling,
) {
  most = Int.max_value()
  tail = "{"0".repeat(zeros)}{digit}"
  expect_refused(spelling.write("{min(number.units, most - 1)}{tail}", 6 + tail.size), too_fine)
  expect_refused(spelling.write("{most}{tail}", 6 + tail.size), too_large)
  expect_refused(spelling.write("{i128(most) + i128(number.units) + 1}", 6 - zeros), too_large)
  expect_refused("-" + spelling.write("{digit}", 6 - zeros).trim_prefix("+"), "can't be negative")
}

test "an exponent may be of any size" {
  power = each("400", "1000", "9".repeat(30))
  expect_refused("1e{power}", too_large)
  expect_refused("1e-{power}", too_fine)
  expect parse("concentration,drop\n0e{power},-0e-{power}\n1,1\n").rows[0]
    == Row { concentration: 0, drop: 0 }
}

test "a cell that's only part of a number is refused" {
  expect_refused(
    each("e1", "1e", "1e+", "1e1.5", "1e1e1", "1 e1", ".", "-", "inf", "nan"),
    too_fine,
  )
}

type Quoting = sound | left_open | stray

// What may be in another column. A spreadsheet writes the first five, and people type the rest.
table Note    | cell: Str                  | quoting: Quoting {
  empty       | ""                         | :sound
  number      | "2019"                     | :sound
  with_commas | `"runs 1, 2, 3"`           | :sound
  with_quote  | `"a 5"" pot"`              | :sound
  two_lines   | "\"our lab,\nJune, 2019\"" | :left_open
  ditto       | `"`                        | :left_open
  unclosed    | `"our lab`                 | :left_open
  inches      | `a pot of 5"`              | :stray
}

// How many other columns there are before the concentration, after it, and after the drop.
data Columns { before: Int, between: Int, after: Int }

fn Columns.line(self, concentration: Str, drop: Str, note: Note) -> Text {
  other = ",{note.cell}"
  "{other.repeat(@before)},{concentration}{other.repeat(@between)},{drop}{other.repeat(@after)}\n".trim_prefix(
    ","
  )
}

// A table gives all of its rows if each of its lines is good by itself, and is otherwise refused.
// The text is in each comparison so that a failure shows it.
fn expect_rows_or_refusal(text: Str, rows: [Row], has_good_lines: Bool) {
  if has_good_lines {
    expect (text, parse(text).rows) == (text, rows)
  } else {
    expect (text, complaint(text)) != (text, "accepted")
  }
}

// The numbers are always good. This varies how many notes a line has, and puts them on every line,
// including the header and the last.
test "a table of good numbers is accepted just when all of its notes are soundly quoted" {
  columns = Columns { before: each(0..=1), between: each(0..=1), after: each(0..=3) }
  has_notes = columns.before + columns.between + columns.after > 0
  rows = [0, 1, 2].map(n => Row { concentration: Millionths(10 * n), drop: Millionths(n) })
  for heading in [Note.empty, :unclosed] {
    for first in Note.all {
      for second in Note.all {
        for third in Note.all {
          text = columns.line("concentration", "drop", heading)
            + columns.line("0", "0", first)
            + columns.line("10", "1", second)
            + columns.line("20", "2", third)
          is_sound = [heading, first, second, third].all(note => note.quoting is :sound)
          expect_rows_or_refusal(text, rows, is_sound or not has_notes)
        }
      }
    }
  }
}

// What may be wrong with a row, apart from its note.
type Slip = no_slip | no_concentration | no_drop | only_note | footnote | cell_short | cell_over

fn Columns.slipped_line(self, row: Row, slip: Slip, note: Note) -> Text {
  (concentration, drop) =
    (without_trailing_zeros(row.concentration), without_trailing_zeros(row.drop))
  match slip {
    :no_slip => @line(concentration, drop, note)
    :no_concentration => @line("", drop, note)
    :no_drop => @line(concentration, "", note)
    :only_note => @line("", "", if note is :empty { :number } else { note })
    :footnote => @line(concentration, "{drop}*", note)
    :cell_short => @line(concentration, "gone", note).replace(",gone", "")
    :cell_over => @line(concentration, "{drop},5", note)
  }
}

const with_one_note = [
  Columns { before: 1, between: 0, after: 0 },
  Columns { before: 0, between: 1, after: 0 },
  Columns { before: 0, between: 0, after: 1 },
]

// Each line has one note. This adds slips to two neighboring rows, which a pair of quotes could
// otherwise join into one good row.
test "no note hides a slip in its row" {
  columns = each(with_one_note)
  rows = [0, 1, 2, 3].map(n => Row { concentration: Millionths(10 * n), drop: Millionths(n) })
  slips = [Slip.no_slip, each(Slip.all), each(Slip.all), :no_slip]
  for upper in Note.all {
    for lower in Note.all {
      notes = [Note.empty, upper, lower, :empty]
      var text = columns.line("concentration", "drop", :empty)
      for i, row in rows { text.add(columns.slipped_line(row, slips[i], notes[i])) }
      is_sound = notes.all(note => note.quoting is :sound)
      expect_rows_or_refusal(text, rows, is_sound and slips.all(slip => slip is :no_slip))
    }
  }
}

fn left_open_on(line: Int) -> Text {
  "a quote, such as a ditto mark, opens on line {line} and isn't closed there"
}

test "a quote that's left open is named by its own line, whatever is below it" {
  columns = each(with_one_note)
  at = each(0..3)  // 0 is the header.
  ending = each(Ending.all).chars
  cells = [("concentration", "drop"), ("0", "0"), ("10", "1")]
  for open in Note.all.filter(note => note.quoting is :left_open) {
    for below in Note.all {
      var text = ""
      for i, (concentration, drop) in cells {
        note = if i < at { Note.with_quote } else if i == at { open } else { below }
        text.add(",,\n" + columns.line(concentration, drop, note))
      }

      expect complaint(text.replace("\n", ending)) == left_open_on(2 * at + 2)
    }
  }
}

test "a quote that's left open is found however many lines later it closes" {
  note = each("runs:\n0.59, 0.61", "runs:\n0.59\n0.61", "see\nSmith, Jones, 2019, table 4")
  expect complaint("concentration,drop,note\n0,0,\n10,0.6,\"{note}\n\"\n") == left_open_on(3)
}

test "a quote that's left open is found beside cells that are closed" {
  start = "\nsource,concentration,drop,note\n,0,0,\"on one line\"\n"
  row = each(`,10,1,"`, `"Smith, J", 10, 1,"`, `,"10","1","`, `,10,1,"""`)
  text = "{start}{row}\n\n,20,2,\"\n".replace("\n", each(Ending.all).chars)
  expect complaint(text) == left_open_on(4)
}

test "a quote that's left open is found at either end of the file" {
  expect complaint("{each("", "\u{feff}")}\"our\nlab\",concentration,drop\n,0,0\n,10,1\n")
    == left_open_on(1)
  expect complaint("concentration,drop,note\n0,0,\n10,1,\"") == left_open_on(3)
}

test "a table that can't be used is refused with the reason" {
  expect complaint("concentration,drop\n0,0\n") == "a table needs at least two rows"
  expect complaint("concentration,drop\n20,1\n10,2\n")
    == "concentrations have to rise, but 10 comes after 20"
  expect complaint("concentration,drop\n0,0\n10,0.6\n20,0.12\n")
    == "the drop falls from 0.6 to 0.12 at concentration 20"
}

test "a missing header is refused with the one that's wanted" {
  text = each("", "0,0\n10,0.6\n", "1,0\n10,0.6\n")
  expect complaint(text).ends_with("on line 1 (the header should be `concentration,drop`)")
}

test "a blank line above a table changes only the line that its refusal names" (
  above: Blank,
  layout: Layout,
) {
  (left, right) = each(("0", "0"), ("concentration", "dorp"), ("Concentration", "Drop"))
  at_top = complaint(layout.line(:no_line, left, right))
  expected = if above is :no_line { at_top } else { at_top.replace("line 1", "line 2") }
  expect complaint(layout.line(above, left, right)) == expected
}
