// The files that are accepted as tables, and what is said of those that aren't.
import server/scenarios { CommandResult, run_command, write_file }
import ./command {
  example_tables, freeze, last_row, same_tables_refusal, simple_tables, stopped, with_tables,
}

fn open_quote_refusal(file: Str, line: Int) -> CommandResult {
  stopped(2, "{file}: a quote, such as a ditto mark, opens on line {line} and isn't closed there")
}

fn expect_salted_curve(printed: CommandResult) {
  expected = """
    Initial freezing point: -2.368 °C

    Temperature (°C)  Ice (g)  Liquid (g)  Frozen (%)
              -3.000  124.375     505.625       19.74
              -5.000  314.643     315.357       49.94

    """
  expect printed == CommandResult { stdout: expected }
}

test "a table that can't be used is named" with scenarios {
  with_tables(simple_tables, () => {
    expect run_command("--water 9 --sugar-table none.csv --salt-table salt.csv -5")
      == stopped(2, "none.csv: no such file or folder")
    write_file("salt.csv", "concentration,drop\n0,0\n")
    expect freeze("--water 9 -5") == stopped(2, "salt.csv: a table needs at least two rows")
  })
}

test "a table with a drop at concentration 0 is refused, whatever the mix" with scenarios {
  file = each("salt.csv", "sugar.csv")
  mix = each("--sugar 185 1", "--sugar 9000 1 --salt 900")
  with_tables(example_tables, () => {
    write_file("{file}", "concentration,drop\n0,0.5\n2,1.2\n5,2.9\n10,6\n")
    expect freeze("--water 630 {mix} -3") == stopped(
      2,
      "{file}: the drop at concentration 0 is 0.5, but has to be 0, since pure water freezes at 0 °C",
    )
  })
}

test "a table that starts above concentration 0 may start with a drop" with scenarios {
  with_tables(example_tables, () => {
    write_file("salt.csv", "concentration,drop\n0.5,0.3\n2,1.2\n5,2.9\n10,6\n")
    expect_salted_curve(freeze("--water 630 --sugar 185 1 --salt 6 -3 -5"))
  })
}

test "a table in scientific format gives the same curve" with scenarios {
  sugar = """
    concentration,drop
    0.00E+00,0.00E+00
    2.50E+01,1.50E+00
    5e1,3.2e0
    7.500000000000000000e+01,51e-1
    1E2,7.2
    1.50E+02,1.14E+01
    2e2,1.56E+01
    """
  with_tables(example_tables, () => {
    write_file("sugar.csv", sugar)
    expect_salted_curve(freeze("--water 630 --sugar 185 1 --salt 6 -3 -5"))
  })
}

test "a number that's too large for a table is refused as that, whatever the mix" with scenarios {
  mix = each("--sugar 185 1", "--salt 900")
  with_tables(example_tables, () => {
    write_file("sugar.csv", "concentration,drop\n0,0\n9223372036854.775808,15.6\n")
    expect freeze("--water 630 {mix} -3") == stopped(
      2,
      "sugar.csv: concentration: is too large (the most is 9223372036854.775807), on line 3",
    )
  })
}

test "one table is refused as both, in one file or two, whatever the mix" with scenarios {
  salt_file = each("sugar.csv", "./sugar.csv", "copy.csv")
  mix = each("--sugar 185 1 --salt 6", "--sugar 185 1", "", "--sugar 9000 1")
  with_tables(example_tables, () => {
    write_file(
      "copy.csv",
      "drop,note,concentration\n0.0,copy,0\n1.50,,25\n3.20,,50\n5.10,,75\n7.20,,100\n11.40,,150\n15.60,,200.0\n",
    )
    expect run_command("--water 630 {mix} -3 --sugar-table sugar.csv --salt-table {salt_file}")
      == same_tables_refusal()
  })
}

test "tables that differ in one number, or by one row, are accepted" with scenarios {
  end = each("200,15.600001\n", "200.000001,15.6\n", "", "200,15.6\n250,20\n")
  expected = """
    Initial freezing point: -1.853 °C

    Temperature (°C)  Ice (g)  Liquid (g)  Frozen (%)
              -3.000  225.625     404.375       35.81

    """
  with_tables(example_tables, () => {
    write_file(
      "salt.csv",
      "concentration,drop\n0,0\n25,1.5\n50,3.2\n75,5.1\n100,7.2\n150,11.4\n{end}",
    )
    expect freeze("--water 630 --sugar 185 1 --salt 6 -3") == CommandResult { stdout: expected }
  })
}

test "a table may have blank rows, spaces, notes and CR endings all at once" with scenarios {
  sugar = ",,\rdrop, source, concentration\r0,Lab,0\r\r1.5,Lab,25\r,,\r3.2,,50\r5.1,Book,75"
  expected = """
    Initial freezing point: -2.082 °C

    Temperature (°C)  Ice (g)  Liquid (g)  Frozen (%)
              -5.000  346.786     283.214       55.05

    """
  with_tables(example_tables, () => {
    write_file("sugar.csv", sugar)
    expect freeze("--water 630 --sugar 185 1 --salt 3 -5") == CommandResult { stdout: expected }
  })
}

test "a table's other columns needn't be UTF-8" with scenarios {
  // As Excel on Windows saves °C, crème and café.
  latin_1: List<u8> = "concentration,°C,drop,note\r\n0,crème,0,\r\n50,café,3,café\r\n".char_list()
    .map(c => u8(Int(c)))
  with_tables(simple_tables, () => {
    write_file("sugar.csv", latin_1)
    expect last_row(freeze("--water 600 --sugar 150 1 -3")) == "-3.000 300.000 300.000 50.00"
  })
}

test "a byte that isn't UTF-8 is never dropped from a number" with scenarios {
  with_tables(simple_tables, () => {
    write_file("sugar.csv", concat(["concentration,drop\n0,0\n200,1", [0xb7], "6\n"]))
    expect freeze("--water 9 -5")
      == stopped(2, "sugar.csv: drop: must be a number with at most 6 decimal places, on line 3")
  })
}

test "a table in UTF-16 is refused for its encoding" with scenarios {
  var utf_16: List<u8> = [0xff, 0xfe]
  for byte in "concentration,drop\n0,0\n200,16\n".bytes { utf_16.put_le16(byte) }
  with_tables(simple_tables, () => {
    write_file("sugar.csv", utf_16)
    expect freeze("--water 9 -5") == stopped(2, "sugar.csv: it isn't UTF-8 text")
  })
}

test "a table whose ditto marks would hide some rows is refused" with scenarios {
  dittoed = """
    concentration,drop,source
    0,0,our lab
    25,1.5,"
    50,3.2,"
    75,5.1,"
    100,7.2,"
    """
  with_tables(simple_tables, () => {
    write_file("sugar.csv", dittoed)
    expect freeze("--water 600 --sugar 150 1 -3.2") == open_quote_refusal("sugar.csv", 3)
  })
}

test "ditto marks beside a faulty row are refused too" with scenarios {
  (dittoed, line) = each(
    ("concentration,source,drop\n0,Lab,0\n25,Lab,1.5\n40,\",\n50,\",3.2\n75,Book,5.1\n", 4),
    ("concentration,drop,source\n0,0,Lab\n25,1.5,\"\n50,3.2*,\"\n75,5.1,Book\n", 3),
  )
  with_tables(example_tables, () => {
    write_file("sugar.csv", dittoed)
    expect freeze("--water 630 --sugar 185 1 --salt 3 -5") == open_quote_refusal("sugar.csv", line)
  })
}

test "a real note of two lines is refused, since it can't be told from ditto marks" with scenarios {
  with_tables(example_tables, () => {
    write_file(
      "salt.csv",
      "concentration,drop,note\n0,0,\n2,1.2,\"our lab,\nin June\"\n5,2.9,\n10,6,\n",
    )
    expect freeze("--water 630 --sugar 185 1 --salt 3 -5") == open_quote_refusal("salt.csv", 3)
  })
}

test "quoted cells that close on their own line are read" with scenarios {
  sugar = [
    `concentration,source,drop`,
    `0,"J. Dairy Sci., 1927, 10, 300",0`,
    `25,"""",1.5`,
    `50,"""",3.2`,
    `75,"a 5"" pot",5.1`,
  ]
  expected = """
    Add 0.000 g of sugar with factor 1.9
    Initial freezing point: -2.082 °C

    Temperature (°C)  Ice (g)  Liquid (g)  Frozen (%)
              -0.001    0.000     630.000        0.00
               4.000    0.000     630.000        0.00
               0.000    0.000     630.000        0.00
              -5.000  346.786     283.214       55.05

    """
  with_tables(example_tables, () => {
    write_file("sugar.csv", sugar.join("\n"))
    expect freeze("--water 630 --sugar 185 1 --salt 3 --aim 72 -0.001 1.9 4 0 -5")
      == CommandResult { stdout: expected }
  })
}
