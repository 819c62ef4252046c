// The rows that --frozen adds.
import server/scenarios { CommandResult }
import ./command { example_tables, freeze, last_row, number, simple_tables, stopped, with_tables }
import ./drawn_mix { Batch, Hundredths, excess_ice, expect_row, expected_refusal, with_batch }

test "--frozen rows follow the temperatures, and one that's refused keeps its row" with scenarios {
  expected = """
    Initial freezing point: -2.082 °C

    Temperature (°C)  Ice (g)  Liquid (g)  Frozen (%)
             -14.000  516.079     113.921       81.92
              -3.000  180.625     449.375       28.67
              -8.630  453.601     176.399       72.00
                   -        -           -       90.00  refused: below -17.504 °C the sugar is past its table's end, 200 g per 100 g of water
              -4.435  315.005     314.995       50.00

    """
  with_tables(example_tables, () => {
    expect freeze("--water 630 --sugar 185 1 --salt 3 --frozen 72 --frozen 90 -14 --frozen 50 -3")
      == CommandResult {
        ..stopped(1, "refused 1 --frozen share past the end of a table"),
        stdout: expected,
      }
  })
}

test "refused temperatures and shares are counted separately" with scenarios {
  with_tables(simple_tables, () => {
    expect freeze("--water 600 --sugar 150 1 --frozen 90 --frozen 90 -20").stderr
      == "freezing-curve: refused 1 temperature and 2 --frozen shares past the end of a table\n"
  })
}

test "a --frozen row is its temperature's, and the warmest with that share" (
  batch: Batch,
  share: Hundredths,
) with scenarios {
  percent = (F64(share) / 100.0).to_fixed(2)
  with_batch(batch, (model, options) => {
    printed = freeze("{options} --frozen {percent}")
    row = last_row(printed)
    words = row.words().list()
    if words[0] == "-" {
      expect printed.exit_code == 1 and row == "- - - {percent} {expected_refusal(model)}"
      expect excess_ice(freeze("{options} {words[6]}"), batch.water, share) < 0.0
      return
    }

    expect printed == freeze("{options} {words[0]}")
    expect_row(row, model, number(words[0]))
    expect excess_ice(printed, batch.water, share) >= 0.0
    warmer = (number(words[0]) + 0.001).to_fixed(3)
    expect excess_ice(freeze("{options} {warmer}"), batch.water, share) < 0.0
  })
}
