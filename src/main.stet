// The command line, the files and the exit codes.
must only panic explicitly

import cli
import io
import system
import ./curve
import ./drop_table { DropTable }
import ./fraction
import ./frozen
import ./mix { Celsius, Factor, Grams, Mix, Recipe, Share, Sugar }
import ./report { Sample }
import ./table_file

// Prints how much of an ice cream mix's water is frozen at each temperature.
data Options {
  water: Waters,                 // water in the mix; amounts add up
  sugar: List<(Grams, Factor)>,  // one sugar, and its factor to ordinary sugar; sugars add up
  salt: List<Grams>,             // salt in the mix, if any; amounts add up
  sugar_table: cli.File,         // CSV of concentration (g per 100 g of water) and drop (°C)
  salt_table: cli.File,          // the same for salt
  frozen: List<Share>,           // find the warmest temperature with at least this much frozen
  temperatures: List<Celsius>,   // in °C, such as -5 -10 -18; needed unless --frozen is given
}
  where temperatures.size > 0 or frozen.size > 0,
    "too few arguments for TEMPERATURE...: expected at least 1"

type Waters = List<Grams> where it.size > 0

Options is cli.Cli {
  water as "--water GRAMS",
  sugar as "--sugar GRAMS FACTOR",
  salt as "--salt GRAMS",
  frozen as "--frozen PERCENT",
  temperatures as "TEMPERATURE"
}

table Exit    | code: u8 {
  refused     | 1
  bad_input   | 2
  output_lost | 3
}

type Failure { exit: Exit, message: Text }

fn Failure.report(self) -> u8 {
  io.report(@exit.code, "freezing-curve: {system.unquoted_line(@message)}")
}

fn write_output(text: Str) {
  io.write_stdout(text) catch e {
    fail Failure { exit: :output_lost, message: "the output is incomplete: {e}" }
  }
}

// The help is written here because cli's own printing ends with 101 if it's lost.
fn explain_usage(stop: cli.Error) -> u8 {
  if stop.reason is not :help { return cli.report(stop) }
  write_output(stop.help.map(line => "{line}\n").join("")) catch failure { return failure.report() }
  0
}

// All that a table needs is ASCII, so its notes may be in any encoding that extends ASCII. A zero
// byte shows that the file is something else, such as UTF-16 or a workbook.
fn read_as_text(path: Path) -> Text {
  contents = io.read(path)
  if contents.has(0) and contents.utf8() is none { fail io.error(path, :not_utf8) }
  contents.utf8_lossy()
}

fn read_table(path: Path, name: Str) -> DropTable {
  text = read_as_text(path) catch e { fail Failure { exit: :bad_input, message: "{e.unquoted()}" } }
  table_file.parse(text) catch e {
    fail Failure { exit: :bad_input, message: "{name}: {e.reason}" }
  }
}

fn bad_option(message: LogLine) -> cli.Error { cli.invalid("freezing-curve", message) }

spec fn milligrams(amounts: [Grams]) -> Int { amounts.sum(amount => amount.units) }

// Returns none if the total is too large for a single amount.
fn total(amounts: [Grams]) -> Grams? {
  claim (result is not none) == (milligrams(amounts) <= Int.max_value())
  claim if result is some(grams) { grams.units == milligrams(amounts) }

  var sum: Grams = 0
  for amount in amounts { sum = try sum.checked_add(amount) }
  sum
}

fn Options.recipe(self) -> Recipe {
  claim succeeds
    == (0 < milligrams(@water) <= Int.max_value() and milligrams(@salt) <= Int.max_value())
  claim if succeeds {
    result.water.units == milligrams(@water)
      and result.salt.units == milligrams(@salt)
      and result.sugars.map(sugar => (sugar.grams, sugar.factor)) == @sugar
  }

  water = total(@water) else fail bad_option("--water adds up to too large an amount")
  salt = total(@salt) else fail bad_option("--salt adds up to too large an amount")
  if water == 0 { fail bad_option("--water has to be more than 0") }
  Recipe { water, sugars: @sugar.map(((grams, factor)) => Sugar { grams, factor }), salt }
}

fn read_mix(options: Options, recipe: Recipe) -> Mix {
  claim if succeeds {
    result.water == recipe.water
      and result.sugar.nanograms.value() == mix.sugar_equivalent(recipe.sugars)
      and result.salt.nanograms.value() == fraction.whole(recipe.salt.units * 1_000_000)
  }

  sugar_table = read_table(options.sugar_table.path(), options.sugar_table.text())
  salt_table = read_table(options.salt_table.path(), options.salt_table.text())
  Mix(recipe, sugar_table, salt_table) catch e {
    fail match e {
      mix.SameTables(_) => Failure {
        exit: :bad_input,
        message: "--sugar-table and --salt-table have the same rows, but each needs its own table",
      }
      mix.StartsOutside(outside) => Failure {
        exit: :refused,
        message: report.outside_text(outside),
      }
    }
  }
}

fn sample_at(mix: Mix, temperature: Celsius) -> Sample {
  :at(temperature, curve.point_at(mix, temperature))
}

fn sample_with(mix: Mix, share: Share) -> Sample {
  match frozen.warmest(mix, share) {
    :at(temperature) => sample_at(mix, temperature)
    :past_table(end) => :unreached(share, end)
  }
}

fn check_answered(samples: [Sample]) {
  temperatures = samples.count(sample => sample is :at(_, :past_table(_)))
  shares = samples.count(sample => sample is :unreached(_, _))
  if temperatures == 0 and shares == 0 { return }

  var counts = List<Text>()
  if temperatures > 0 {
    counts.push(temperatures.with_noun("temperature", "temperatures"))
  }

  if shares > 0 {
    counts.push(shares.with_noun("--frozen share", "--frozen shares"))
  }

  fail Failure { exit: :refused, message: "refused {counts.join(" and ")} past the end of a table" }
}

fn run(options: Options, recipe: Recipe) {
  // The curve is for the mix that was read, with a row for each temperature, in order.
  claim before report.curve_text(shown, rows) {
    rows.size == options.temperatures.size + options.frozen.size
      and every i, asked in options.temperatures {
        rows[i] is :at(temperature, _) and temperature == asked
      }
      and any read_mix(_, given) returned loaded { given == recipe and identical(loaded, shown) }
  }

  // It succeeds only if it has printed that curve and nothing else, and refused no row.
  claim if succeeds {
    any report.curve_text(_, rows) returned text {
      io.printed() == text.bytes and every row in rows { row is :at(_, :settled(_, _)) }
    }
  }

  mix = read_mix(options, recipe)
  samples = options.temperatures.map(temperature => sample_at(mix, temperature))
    + options.frozen.map(share => sample_with(mix, share))

  write_output(report.curve_text(mix, samples))
  check_answered(samples)
}

fn main() -> u8 {
  // Without reject_repeats, an option that isn't a List silently keeps only its last value.
  options = cli.read<Options>("freezing-curve", reject_repeats: true, prints_help: false) catch e {
    return explain_usage(e)
  }

  recipe = options.recipe() catch e { return cli.report(e) }
  run(options, recipe) catch failure { return failure.report() }
  0
}
