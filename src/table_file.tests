fn complaint(text: Str) -> Text {
  _ = parse(text) catch e { return e.reason }
  "accepted"
}

test "a table is read as a spreadsheet or a person writes it" {
  text = each(
    "concentration,drop\n0,0\n10,0.6\n",
    "\u{feff}concentration,drop\r\n0,0\r\n10,0.6",
    "concentration, drop\n 0, 0\n\n10, 0.60\n\n",
    "drop,source,concentration\n0,,0\n0.6,our lab,10\n",
  )
  expect parse(text).rows
    == [Row { concentration: 0, drop: 0 }, Row { concentration: 10, drop: 0.6 }]
}

test "a table that can't be used is refused with the reason" {
  expect complaint("concentration,drop\n0,0\n") == "a table needs at least two rows"
  expect complaint("concentration,drop\n20,1\n10,2\n")
    == "concentrations have to rise, but 10 comes after 20"
  expect complaint("concentration,drop\n0,0\n10,0.6\n20,0.12\n")
    == "the drop falls from 0.6 to 0.12 at concentration 20"
}

test "a missing header is refused with the one that's wanted" {
  text = each("", "0,0\n10,0.6\n", "1,0\n10,0.6\n")
  expect complaint(text).ends_with("on line 1 (the header should be `concentration,drop`)")
}

test "a bad cell is refused with its line" {
  start = "concentration,drop\n0,0\n"
  expect complaint("{start}10,-0.6\n") == "drop: can't be negative, on line 3"
  expect complaint("{start}10,0.1234567\n")
    == "drop: must be a number with at most 6 decimal places, on line 3"
  expect complaint("{start}10,\n").starts_with("drop: is empty")
  expect complaint("{start}10,0,6\n").starts_with("a row has a different number of")
}
