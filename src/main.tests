// The help, and output that can't be written. The command's other tests are in end_to_end/.
import server/scenarios { CommandResult, run_command, start_command }
import ./end_to_end/command { simple_tables, with_tables }
import ./usage

test "output that can't be written ends with 3, even if a temperature was refused" with scenarios {
  asked = each("-5", "-5 -40", "--help")
  with_tables(simple_tables, () => {
    process =
      start_command("--sugar-table sugar.csv --salt-table salt.csv --water 9 --salt 0.1 {asked}")
    process.close_output()
    expect process.wait_for_exit(1s) == 3
    expect process.stderr()
      == "freezing-curve: the output is incomplete: \"standard output\": it's closed\n"
  })
}

test "the help says which options add up" with scenarios {
  with_tables(simple_tables, () => {
    lines = run_command("--help").stdout.lines()
    expect lines.filter(line => line.contains("add up")).map(line => "{line.words().list()[0]}")
      == ["--water", "--sugar", "--salt"]
  })
}

test "the help has --frozen, --aim and --scale" with scenarios {
  with_tables(simple_tables, () => {
    help = run_command("--help").stdout
    expect help.contains("--frozen PERCENT ") and help.contains("--aim PERCENT TEMPERATURE FACTOR")
    expect help.contains("--scale GRAMS ")
  })
}

test "the help is printed in full" with scenarios {
  expected = """
    usage: freezing-curve [options] [TEMPERATURE...]
    Prints how much of an ice cream mix's water is frozen at each temperature.
      TEMPERATURE                       in °C, such as -5 -10 -18; optional with --frozen or --aim
      --water GRAMS                     water in the mix; amounts add up (required) (can be repeated)
      --sugar GRAMS FACTOR              one sugar, and its factor to ordinary sugar; sugars add up (can be repeated)
      --salt GRAMS                      salt in the mix, if any; amounts add up (can be repeated)
      --sugar-table PATH                CSV of concentration (g per 100 g of water) and drop (°C) (required)
      --salt-table PATH                 the same for salt (required)
      --frozen PERCENT                  find the warmest temperature with at least this much frozen (can be repeated)
      --aim PERCENT TEMPERATURE FACTOR  find the least sugar to add for at most this much frozen
      --scale GRAMS                     the step that your scale reads in; rounds --aim's amount up
      -h, --help

    """
  with_tables(simple_tables, () => {
    expect run_command("--help") == CommandResult { stdout: expected }
  })
}

test "usage.stet knows the numbers that the help gives for each option" with scenarios {
  with_tables(simple_tables, () => {
    for line in run_command("--help").stdout.lines().filter(line => line.starts_with("  --")) {
      words = line.trim().cut_text("  ").0.words().list()
      numbers = words[1..].filter(word => word != "PATH")
      expect usage.quantities(words[0]).map(quantity => quantity.word) == numbers
    }
  })
}
