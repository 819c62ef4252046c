// The command line, the files and the exit codes.
import cli
import io
import system
import ./curve
import ./drop_table { DropTable, Millionths }
import ./mix { Celsius, Grams, Mix, Recipe, Sugar }
import ./report { Sample }
import ./table_file

// Prints how much of an ice cream mix's water is frozen at each temperature.
data Options {
  water: Grams,                      // all the water in the mix
  sugar: List<(Grams, Millionths)>,  // one sugar, and its factor to ordinary sugar
  salt: Grams = 0,                   // all the salts in the mix
  sugar_table: cli.File,             // CSV of concentration (g per 100 g of water) and drop (°C)
  salt_table: cli.File,              // the same for salt
  temperatures: Temperatures,        // in °C, such as -5 -10 -18
} where water > 0, "--water has to be more than 0"

type Temperatures = List<Celsius> where it.size > 0

Options is cli.Cli {
  water as "--water GRAMS",
  sugar as "--sugar GRAMS FACTOR",
  salt as "--salt GRAMS",
  temperatures as "TEMPERATURE"
}

table Exit    | code: u8 {
  refused     | 1
  bad_input   | 2
  output_lost | 3
}

type Failure { exit: Exit, message: Text }

fn read_table(path: Path, name: Str) -> DropTable {
  text = io.read_text(path) catch e { fail Failure { exit: :bad_input, message: "{e.unquoted()}" } }
  table_file.parse(text) catch e {
    fail Failure { exit: :bad_input, message: "{name}: {e.reason}" }
  }
}

fn read_mix(options: Options) -> Mix {
  sugar_table = read_table(options.sugar_table.path(), options.sugar_table.text())
  salt_table = read_table(options.salt_table.path(), options.salt_table.text())
  sugars = options.sugar.map(((grams, factor)) => Sugar { grams, factor })
  recipe = Recipe { water: options.water, sugars, salt: options.salt }
  Mix(recipe, sugar_table, salt_table) catch outside {
    fail Failure { exit: :refused, message: report.outside_text(outside) }
  }
}

fn run(options: Options) {
  mix = read_mix(options)
  samples = options.temperatures.map(temperature => {
    Sample { temperature, point: curve.point_at(mix, temperature) }
  })

  io.write_stdout(report.curve_text(mix, samples)) catch e {
    fail Failure { exit: :output_lost, message: "the output is incomplete: {e}" }
  }

  refused = samples.count(sample => sample.point is :past_table(_))
  if refused > 0 {
    message = "refused {refused.with_noun("temperature", "temperatures")} past the end of a table"
    fail Failure { exit: :refused, message }
  }
}

fn main() -> u8 {
  options = cli.read<Options>("freezing-curve") catch e { return cli.report(e) }
  run(options) catch failure {
    return io.report(failure.exit.code, "freezing-curve: {system.unquoted_line(failure.message)}")
  }

  0
}
