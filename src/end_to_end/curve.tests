// The printed curve, and the mixes and temperatures that are refused.
import server/scenarios { CommandResult, write_file }
import /src/model { Dissolved, Model }
import ./command {
  example_tables, freeze, last_row, number, same_tables_refusal, simple_tables, stopped,
  with_tables,
}
import ./drawn_mix {
  FactorTenths, Shape, Small, Water, as_celsius, expect_row, expected_outside, tables_of,
}

test "the curve is printed in the order that was asked for" with scenarios {
  expected = """
    Initial freezing point: -1.800 °C

    Temperature (°C)  Ice (g)  Liquid (g)  Frozen (%)
               4.000    0.000     600.000        0.00
              -8.200  450.000     150.000       75.00
              -3.600  300.000     300.000       50.00

    """
  with_tables(simple_tables, () => {
    expect freeze("--water 600 --sugar 55 1 --sugar 50 1.9 --salt 3 4 -8.2 -3.6")
      == CommandResult { stdout: expected }
  })
}

test "a temperature that's asked for twice gets two rows" with scenarios {
  with_tables(simple_tables, () => {
    rows = freeze("--water 600 --sugar 150 1 -3 -3 -20 -20 -3").stdout.lines()[3..]
    expect rows.map(row => "{row.words().list()[1]}") == ["300.000", "300.000", "-", "-", "300.000"]
  })
}

test "half of the percentage's last digit rounds up" with scenarios {
  with_tables(simple_tables, () => {
    // 1 g of 800 is exactly 0.125%, and of 800.005 it's a little less.
    expect last_row(freeze("--water 800 --sugar 159.8 1 -1.2")) == "-1.200 1.000 799.000 0.13"
    expect last_row(freeze("--water 800.005 --sugar 159.801 1 -1.2")) == "-1.200 1.000 799.005 0.12"
  })
}

test "a half rounds up for two sugars too, one of them with a factor of six places" with scenarios {
  // 1 g of 800 is exactly 0.125%.
  expected = """
    Initial freezing point: -2.516 °C

    Temperature (°C)  Ice (g)  Liquid (g)  Frozen (%)
              -2.520    1.000     799.000        0.13

    """
  with_tables(example_tables, () => {
    expect freeze("--water 800 --sugar 200 1 --sugar 100 1.195998 -2.52")
      == CommandResult { stdout: expected }
  })
}

test "plain water has no ice at 0 °C, and is all ice just below it" with scenarios {
  expected = """
    Initial freezing point: 0.000 °C

    Temperature (°C)  Ice (g)  Liquid (g)  Frozen (%)
               0.000    0.000     500.000        0.00
              -0.001  500.000       0.000      100.00
             -40.000  500.000       0.000      100.00
              -0.001  500.000       0.000      100.00

    """
  with_tables(example_tables, () => {
    expect freeze("--water 500 0 -0.001 -40 --frozen 99.99") == CommandResult { stdout: expected }
  })
}

test "a flat stretch gives the least ice, and all of it freezes just below" with scenarios {
  expected = """
    Initial freezing point: -0.500 °C

    Temperature (°C)  Ice (g)  Liquid (g)  Frozen (%)
              -1.000  100.000     100.000       50.00
              -1.001  180.005      19.995       90.00
              -1.000  100.000     100.000       50.00
              -1.001  180.005      19.995       90.00

    """
  with_tables(example_tables, () => {
    write_file("sugar.csv", "concentration,drop\n0,0\n10,1\n50,1\n100,5\n")
    expect freeze("--water 200 --sugar 10 1 -1 -1.001 -1 --frozen 70")
      == CommandResult { stdout: expected }
  })
}

test "a temperature past a table is refused, and the others are still answered" with scenarios {
  expected = """
    Initial freezing point: -3.000 °C

    Temperature (°C)  Ice (g)  Liquid (g)  Frozen (%)
             -13.001        -           -           -  refused: below -13.000 °C the salt is past its table's end, 10 g per 100 g of water
             -13.000  450.000     150.000       75.00

    """
  with_tables(simple_tables, () => {
    expect freeze("--water 600 --sugar 150 1 --salt 15 -13.001 -13") == CommandResult {
      ..stopped(1, "refused 1 temperature past the end of a table"),
      stdout: expected,
    }
  })
}

test "every refused row names the sugar if both tables end together" with scenarios {
  expected = """
    Initial freezing point: -2.250 °C

    Temperature (°C)  Ice (g)  Liquid (g)  Frozen (%)
             -21.600  525.000      75.000       87.50
             -21.601        -           -           -  refused: below -21.600 °C the sugar is past its table's end, 200 g per 100 g of water
                   -        -           -       87.51  refused: below -21.600 °C the sugar is past its table's end, 200 g per 100 g of water

    """
  with_tables(example_tables, () => {
    expect freeze("--water 600 --sugar 150 1 --salt 7.5 -21.6 -21.601 --frozen 87.51")
      == CommandResult {
        ..stopped(1, "refused 1 temperature and 1 --frozen share past the end of a table"),
        stdout: expected,
      }
  })
}

test "a mix that starts outside a table gets no curve" with scenarios {
  start = "the mix starts outside the"
  with_tables(simple_tables, () => {
    expect freeze("--water 100 --sugar 150 2 5") == stopped(
      1,
      "{start} sugar table: it has 300 g of sugar equivalent per 100 g of water, and the table covers 0 to 200",
    )
    expect freeze("--water 0.001 --salt 9e15 5") == stopped(
      1,
      "{start} salt table: it has far too much salt per 100 g of water, and the table covers 0 to 10",
    )
  })
}

test "a mix that starts below a table's first row gets no curve" with scenarios {
  start = "the mix starts outside the"
  with_tables(simple_tables, () => {
    write_file("sugar.csv", "concentration,drop\n12.5,0.7\n200,16\n")
    write_file("salt.csv", "concentration,drop\n0.5,0.3\n10,6\n")
    expect freeze("--water 600 --sugar 20 2 --salt 3 -5") == stopped(
      1,
      "{start} sugar table: it has 6.666666 g of sugar equivalent per 100 g of water, and the table covers 12.5 to 200",
    )
    expect freeze("--water 600 --sugar 75 1 -5") == stopped(
      1,
      "{start} salt table: it has 0 g of salt per 100 g of water, and the table covers 0.5 to 10",
    )
  })
}

test "a mix with no salt is outside a salt table that starts above 0" with scenarios {
  with_tables(example_tables, () => {
    write_file("salt.csv", "concentration,drop\n0.5,0.3\n2,1.2\n5,2.9\n10,6\n")
    expect freeze("--water 630 --sugar 185 1 -5") == stopped(
      1,
      "the mix starts outside the salt table: it has 0 g of salt per 100 g of water, and the table covers 0.5 to 10",
    )
  })
}

test "a mix that's barely past a table's end isn't said to be at it" with scenarios {
  with_tables(simple_tables, () => {
    // It has 200.0000003 g, which is written as the table's last concentration.
    expect freeze("--water 300 --sugar 600 1 --sugar 0.001 0.001 -5") == stopped(
      1,
      "the mix starts outside the sugar table: it has just over 200 g of sugar equivalent per 100 g of water, and the table covers 0 to 200",
    )
  })
}

test "the printed curve agrees with a model" (
  water: Water,
  sugars: [(Small, FactorTenths); 2],
  salt: Small,
  sugar_shape: Shape,
  salt_shape: Shape,
  chills: [u8; 4],
) with scenarios {
  sugar_tenths = sugars.sum(((grams, factor)) => grams * factor)
  model = Model {
    water: F64(water),
    sugar: Dissolved { name: "sugar", grams: F64(sugar_tenths) / 10.0, rows: sugar_shape.rows() },
    salt: Dissolved { name: "salt", grams: F64(salt) / 10.0, rows: salt_shape.rows() },
  }

  temperatures = chills.map(chill => F64(1 - Int(chill)) / 10.0)
  sugar_options = sugars.map(((grams, factor)) => "--sugar {grams} {F64(factor) / 10.0}").join(" ")
  mix_options = "--water {water} {sugar_options} --salt {model.salt.grams}"
  asked = temperatures.map(temperature => "{temperature}").join(" ")

  with_tables(tables_of(model), () => {
    printed = freeze("{mix_options} {asked}")
    if model.has_one_table() {
      expect printed == same_tables_refusal()
      return
    }

    first_drop = model.drop(model.water) else {
      expect printed == stopped(1, expected_outside(model))
      return
    }

    lines = printed.stdout.lines()
    expect lines.size == 3 + temperatures.size
    expect lines[0] == "Initial freezing point: {as_celsius(first_drop)} °C"
    for i, temperature in temperatures { expect_row(lines[3 + i], model, temperature) }
    has_refusal = temperatures.any(temperature => model.ice(temperature) is none)
    expect printed.exit_code == if has_refusal { 1 } else { 0 }

    // The coldest temperature that a refusal prints is answered, and the next one down isn't.
    if lines.first_where(line => line.contains("refused")) is some(refusal) {
      coldest = refusal.words().list()[6]
      expect freeze("{mix_options} {coldest}").exit_code == 0
      expect freeze("{mix_options} {(number(coldest) - 0.001).to_fixed(3)}").exit_code == 1
    }
  })
}
