// What --aim advises or refuses, first by itself and then with --scale.
import server/scenarios { CommandResult, write_file }
import ./command {
  as_grams, example_tables, freeze, last_row, number, simple_tables, stopped, with_tables,
}
import ./drawn_mix { Batch, FactorTenths, Hundredths, Water, excess_ice, expect_row, with_batch }

fn scale_refusal(reason: Str, grams: Str) -> CommandResult {
  stopped(1, "--aim is refused: {reason}. Without --scale, the amount would be {grams} g")
}

test "an aim says what to add, and then gives the report for the sweeter mix" with scenarios {
  (temperature, grams, start) =
    each(("-14.000", "59.353", "-3.299"), ("-16.600", "88.090", "-3.936"))
  expected = """
    Add {grams} g of sugar with factor 1.9
    Initial freezing point: {start} °C

    Temperature (°C)  Ice (g)  Liquid (g)  Frozen (%)
             {temperature}  453.600     176.400       72.00

    """
  with_tables(example_tables, () => {
    expect freeze("--water 630 --sugar 185 1 --salt 3 --aim 72 {temperature} 1.90")
      == CommandResult { stdout: expected }
  })
}

test "the aim's row comes first, and every row is for the sweeter mix" with scenarios {
  expected = """
    Add 140.000 g of sugar with factor 1
    Initial freezing point: -3.550 °C

    Temperature (°C)  Ice (g)  Liquid (g)  Frozen (%)
             -16.000  450.000     150.000       75.00
              -5.000  169.481     430.519       28.25
             -22.000        -           -           -  refused: below -16.000 °C the salt is past its table's end, 10 g per 100 g of water
              -7.367  300.012     299.988       50.00

    """
  with_tables(example_tables, () => {
    expect freeze("--water 600 --sugar 60 1 --salt 15 --frozen 50 -5 --aim 75 -16 1 -22")
      == CommandResult {
        ..stopped(1, "refused 1 temperature past the end of a table"),
        stdout: expected,
      }
  })
}

test "an aim may add nothing" with scenarios {
  expected = """
    Add 0.000 g of sugar with factor 1.9
    Initial freezing point: -1.500 °C

    Temperature (°C)  Ice (g)  Liquid (g)  Frozen (%)
              -7.200  450.000     150.000       75.00
              -3.200  300.000     300.000       50.00
              -1.501    0.353     599.647        0.06

    """
  with_tables(example_tables, () => {
    expect freeze("--water 600 --sugar 150 1 --aim 75 -7.2 1.9 --frozen 50 --frozen 0.01")
      == CommandResult { stdout: expected }
    expect freeze("--water 600 --sugar 150 1 --aim 75 -1 100").stdout.lines()[0]
      == "Add 0.000 g of sugar with factor 100"
  })
}

test "a refused aim prints only the reason" with scenarios {
  with_tables(example_tables, () => {
    expect freeze("--water 630 --sugar 185 1 --salt 3 --aim 72 -16.7 1.9 -5")
      == stopped(1, "--aim is refused: the sugar table ends too soon, at 200 g per 100 g of water")
    expect freeze("--water 600 --sugar 60 1 --salt 15 --aim 75.01 -16 1")
      == stopped(1, "--aim is refused: the salt table ends too soon, at 10 g per 100 g of water")
    expect freeze("--water 9e15 --aim 50 -3 0.000001")
      == stopped(1, "--aim is refused: the amount to add is too large")
  })
}

test "an aim doesn't rescue a mix that starts below the sugar's table" with scenarios {
  with_tables(simple_tables, () => {
    write_file("sugar.csv", "concentration,drop\n12.5,0.7\n200,16\n")
    expect freeze("--water 600 --aim 50 -5 1") == stopped(
      1,
      "the mix starts outside the sugar table: it has 0 g of sugar equivalent per 100 g of water, and the table covers 12.5 to 200",
    )
  })
}

test "with a scale, the whole report is for the amount that can be weighed" with scenarios {
  expected = """
    Add 59.500 g of sugar with factor 1.9
    Initial freezing point: -3.302 °C

    Temperature (°C)  Ice (g)  Liquid (g)  Frozen (%)
             -14.000  453.446     176.554       71.98
              -7.320  315.021     314.979       50.00

    """
  with_tables(example_tables, () => {
    expect freeze("--water 630 --sugar 185 1 --salt 3 --aim 72 -14 1.9 --scale 0.5 --frozen 50")
      == CommandResult { stdout: expected }
  })
}

test "the amounts that are listed aren't rounded to the scale" with scenarios {
  batch = "--water 63012.5 --sugar 18507 1 --salt 301.25"
  expected = """
    Add 5950.000 g of sugar with factor 1.9
    Initial freezing point: -3.304 °C

    Temperature (°C)    Ice (g)  Liquid (g)  Frozen (%)
             -14.000  45348.303   17664.197       71.97
              -6.000  25721.417   37291.083       40.82
             -12.000  42671.909   20340.591       67.72

    """
  with_tables(example_tables, () => {
    expect freeze("--scale 50 {batch} --aim 72 -14 1.9 -6 -12")
      == CommandResult { stdout: expected }
  })
}

test "a refused row gives the limit for the mix with the rounded amount" with scenarios {
  expected = """
    Add 115.000 g of sugar with factor 1
    Initial freezing point: -3.323 °C

    Temperature (°C)  Ice (g)  Liquid (g)  Frozen (%)
             -14.000  452.368     177.632       71.80
              -6.000  255.000     375.000       40.48
             -18.000        -           -           -  refused: below -16.800 °C the sugar is past its table's end, 200 g per 100 g of water

    """
  with_tables(example_tables, () => {
    expect freeze("--water 630 --sugar 185 1 --salt 3 --scale 5 --aim 72 -14 1 -6 -18")
      == CommandResult {
        ..stopped(1, "refused 1 temperature past the end of a table"),
        stdout: expected,
      }
  })
}

test "a scale changes nothing if the amount is already a whole number of its steps" with scenarios {
  (aimed, step, grams) = each(("72 -14 1.9", "0.001", "59.353"), ("85 -14 1", "5", "0.000"))
  options = "--water 630 --sugar 185 1 --salt 3 --aim {aimed}"
  with_tables(example_tables, () => {
    printed = freeze("{options} --scale {step}")
    expect printed == freeze(options) and printed.stdout.starts_with("Add {grams} g ")
  })
}

test "an aim is refused if no whole number of steps will do, and gives the amount that would"
    with scenarios {
  // With 100 g the temperature is refused, and with 1000 g the mix is.
  step = each("50", "1e3")
  with_tables(example_tables, () => {
    expect freeze("--water 630 --sugar 185 1 --salt 3 --aim 72 -16.6 1.9 --scale {step} -5")
      == scale_refusal("the sugar table ends too soon, at 200 g per 100 g of water", "88.090")
    expect freeze("--water 9e15 --aim 50 -3.2 0.3 --scale 5e15")
      == scale_refusal("the amount to add is too large", "7500000000000000.000")
  })
}

test "an aim that's refused either way says nothing of its scale" with scenarios {
  options = each(
    "--water 630 --sugar 185 1 --salt 3 --aim 72 -16.7 1.9",
    "--water 630 --sugar 185 1 --salt 3 --aim 96 -5 1",
    "--water 9e15 --aim 50 -3 0.000001",
  )
  step = each("0.001", "50", "5e15")
  with_tables(example_tables, () => {
    printed = freeze("{options} --scale {step}")
    expect printed == freeze(options) and printed.exit_code == 1
    expect not printed.stderr.contains("--scale")
  })
}

test "a table that ends too soon is named, even if the scale makes the amount too large"
    with scenarios {
  with_tables(example_tables, () => {
    expect freeze("--water 9e15 --salt 4.5e13 --aim 50 -16.2 1.3 --scale 5e15")
      == stopped(1, "--aim is refused: the sugar table ends too soon, at 200 g per 100 g of water")
  })
}

type TenthsBelowZero = Int where 1 <= it <= 60

data DrawnAim { share: Hundredths, chill: TenthsBelowZero, factor_tenths: FactorTenths }

fn DrawnAim.percent(self) -> F64 { F64(@share) / 100.0 }

fn DrawnAim.temperature(self) -> F64 { F64(-@chill) / 10.0 }

fn DrawnAim.factor(self) -> F64 { F64(@factor_tenths) / 10.0 }

// The options for this aim, beside a share and another temperature.
fn DrawnAim.asked(self) -> Text {
  "--frozen 40 -6 --aim {@percent()} {@temperature()} {@factor()}"
}

// The options that list this much of the aim's sugar, and ask for just its temperature.
fn DrawnAim.listed(self, grams: Str) -> Text { "--sugar {grams} {@factor()} {@temperature()}" }

// Expects the advice to add this much, and then the report that listing it gives, which meets the
// aim.
fn expect_advised(printed: CommandResult, grams: Str, options: Str, water: Water, aim: DrawnAim) {
  listed = freeze("{options} {aim.listed(grams)} -6 --frozen 40")
  advice = "Add {grams} g of sugar with factor {aim.factor()}\n"
  expect printed == CommandResult { ..listed, stdout: advice + listed.stdout }
  expect excess_ice(freeze("{options} {aim.listed(grams)}"), water, aim.share) <= 0.0
}

test "an aim's amount gives the same rows when it's listed, and a milligram less won't do" (
  batch: Batch,
  aim: DrawnAim,
) with scenarios {
  with_batch(batch, (model, options) => {
    printed = freeze("{options} {aim.asked()}")
    if printed.stdout == "" {
      named = if model.salt_reaches(aim.percent()) { model.sugar } else { model.salt }
      expect printed == stopped(
        1,
        "--aim is refused: the {named.name} table ends too soon, at {named.last_concentration()} g per 100 g of water",
      )
      return
    }

    expect model.salt_reaches(aim.percent())
    grams = printed.stdout.words().list()[1]
    expect_advised(printed, grams, options, batch.water, aim)
    sweeter = model.with_sugar(number(grams) * aim.factor())
    expect_row(printed.stdout.lines()[4], sweeter, aim.temperature())
    if number(grams) > 0.0 {
      less = freeze("{options} {aim.listed((number(grams) - 0.001).to_fixed(3))}")
      expect last_row(less).contains("refused") or excess_ice(less, batch.water, aim.share) > 0.0
    }
  })
}

type StepMilligrams = Int where 1 <= it <= 500_000

test "a scale gives the report that rounding by hand would, or else refuses the aim" (
  batch: Batch,
  aim: DrawnAim,
  step: StepMilligrams,
) with scenarios {
  with_batch(batch, (model, options) => {
    unrounded = freeze("{options} {aim.asked()}")
    printed = freeze("--scale {as_grams(step)} {options} {aim.asked()}")
    if unrounded.stdout == "" {
      expect printed == unrounded
      return
    }

    advised = unrounded.stdout.words().list()[1]
    least = (number(advised) * 1000.0).round()
    grams = ((least / F64(step)).ceil() * F64(step) / 1000.0).to_fixed(3)
    if freeze("{options} {aim.listed(grams)}").exit_code == 1 {
      expect printed == scale_refusal(
        "the sugar table ends too soon, at {model.sugar.last_concentration()} g per 100 g of water",
        advised,
      )
      return
    }

    expect_advised(printed, grams, options, batch.water, aim)
  })
}
