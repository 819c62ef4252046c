// These tests run the real main on a simulated machine.
import server/scenarios { CommandResult, run_command, write_file }

fn with_tables(scene: fn()) {
  scenarios.run(
    main,
    autostart: false,
    files: [
      ("sugar.csv", "concentration,drop\n0,0\n50,3\n100,7\n200,16\n"),
      ("salt.csv", "concentration,drop\n0,0\n10,6\n"),
    ],
    scene,
  )
}

fn freeze(arguments: Str) -> CommandResult {
  run_command("--sugar-table sugar.csv --salt-table salt.csv {arguments}")
}

fn stopped(exit_code: u8, message: Str) -> CommandResult {
  CommandResult { exit_code, stderr: "freezing-curve: {message}\n" }
}

test "the curve is printed in the order that was asked for" with scenarios {
  expected = """
    Initial freezing point: -1.800 °C

    Temperature (°C)  Ice (g)  Liquid (g)  Frozen (%)
               4.000    0.000     600.000        0.00
              -8.200  450.000     150.000       75.00
              -3.600  300.000     300.000       50.00

    """
  with_tables(() => {
    expect freeze("--water 600 --sugar 55 1 --sugar 50 1.9 --salt 3 4 -8.2 -3.6")
      == CommandResult { stdout: expected }
  })
}

test "a temperature past a table is refused, and the others are still answered" with scenarios {
  expected = """
    Initial freezing point: -3.000 °C

    Temperature (°C)  Ice (g)  Liquid (g)  Frozen (%)
             -13.001        -           -           -  refused: below -13.000 °C the salt is past its table's end, 10 g per 100 g of water
             -13.000  450.000     150.000       75.00

    """
  with_tables(() => {
    expect freeze("--water 600 --sugar 150 1 --salt 15 -13.001 -13") == CommandResult {
      ..stopped(1, "refused 1 temperature past the end of a table"),
      stdout: expected,
    }
  })
}

test "a mix that starts outside a table gets no curve" with scenarios {
  start = "the mix starts outside the"
  with_tables(() => {
    expect freeze("--water 100 --sugar 150 2 5") == stopped(
      1,
      "{start} sugar table: it has 300 g of sugar equivalent per 100 g of water, and the table covers 0 to 200",
    )
    expect freeze("--water 0.001 --salt 9e15 5") == stopped(
      1,
      "{start} salt table: it has far too much salt per 100 g of water, and the table covers 0 to 10",
    )
  })
}

test "an impossible amount is refused" with scenarios {
  with_tables(() => {
    expect freeze("--water 0 -5") == stopped(2, "--water has to be more than 0 (see --help)")
    expect freeze("--water 9 --salt -1 -5") == stopped(2, "--salt: can't be negative (see --help)")
    expect freeze("--water 9 --sugar 1 -5 -9")
      == stopped(2, "--sugar: can't be negative (see --help)")
    expect freeze("--water 9 -5.0001")
      == stopped(2, "TEMPERATURE has to be a number with at most 3 decimal places (see --help)")
  })
}

test "a table that can't be used is named" with scenarios {
  with_tables(() => {
    expect run_command("--water 9 --sugar-table none.csv --salt-table salt.csv -5")
      == stopped(2, "none.csv: no such file or folder")
    write_file("salt.csv", "concentration,drop\n0,0\n")
    expect freeze("--water 9 -5") == stopped(2, "salt.csv: a table needs at least two rows")
  })
}
