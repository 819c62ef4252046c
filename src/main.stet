// The command line, the files and the exit codes.
must only panic explicitly

import cli
import io
import system
import ./aim { Aim, BelowZero, Step }
import ./command_line { Options }
import ./curve
import ./drop_table { DropTable }
import ./fraction
import ./frozen
import ./mix { Celsius, Factor, Grams, Mix, Recipe, Share, Sugar }
import ./report { Sample }
import ./table_file

table Exit    | code: u8 {
  refused     | 1
  bad_input   | 2
  output_lost | 3
}

type Failure { exit: Exit, message: Text }

fn Failure.report(self) -> u8 {
  io.report(@exit.code, "freezing-curve: {system.unquoted_line(@message)}")
}

fn write_output(text: Str) {
  io.write_stdout(text) catch e {
    fail Failure { exit: :output_lost, message: "the output is incomplete: {e}" }
  }
}

// The help is written here because cli's own printing ends with 101 if it's lost.
fn explain_usage(stop: cli.Error) -> u8 {
  if stop.reason is not :help { return cli.report(stop) }
  write_output(stop.help.map(line => "{line}\n").join("")) catch failure { return failure.report() }
  0
}

fn read_mix(options: Options, recipe: Recipe) -> Mix {
  claim if succeeds {
    result.water == recipe.water
      and result.sugar.nanograms.value() == mix.sugar_equivalent(recipe.sugars)
      and result.salt.nanograms.value() == fraction.whole(recipe.salt.units * 1_000_000)
  }

  sugar_table = table_file.read(options.sugar_table.path(), options.sugar_table.text())
  salt_table = table_file.read(options.salt_table.path(), options.salt_table.text())
  Mix(recipe, sugar_table, salt_table) catch e {
    fail match e {
      mix.SameTables(_) => Failure {
        exit: :bad_input,
        message: "--sugar-table and --salt-table have the same rows, but each needs its own table",
      }
      mix.StartsOutside(outside) => Failure {
        exit: :refused,
        message: report.outside_text(outside),
      }
    }
  }
}

// Returns the sugar that any aim adds, and the mix that the report is for.
fn apply_aim(options: Options, take given: Mix) -> (Sugar?, Mix) {
  claim match options.aim {
    none => succeeds and result.0 is none and identical(result.1, old given)
    some((most, at, by_factor)) => {
      asked = Aim {
        share: most,
        temperature: at,
        factor: by_factor,
        step: options.scale else 0.001,
      }

      if succeeds {
        result.0 is some(added) and aim.is_least(old given, asked, added, result.1)
      } else {
        aim.is_out_of_reach(old given, asked)
      }
    }
  }

  // No amount is ever advised for a temperature at which no mix has ice.
  claim if succeeds and result.0 is not none { options.aim is some((_, at, _)) and at < 0 }

  // A refusal gives an amount just when one is advised without --scale, and gives that one.
  claim before report.refused_aim_text(_, amount) {
    options.aim is some((most, at, by_factor))
      and aim.is_unrounded(
        old given,
        Aim { share: most, temperature: at, factor: by_factor, step: 0.001 },
        amount,
      )
  }

  (share, temperature, factor) = options.aim else return (none, given)
  wanted = Aim { share, temperature, factor, step: options.scale else aim.finest_step }
  sweetened = aim.sweeten(given, wanted) catch reason {
    unrounded = aim.unrounded_amount(given, wanted)
    fail Failure { exit: :refused, message: report.refused_aim_text(reason, unrounded) }
  }

  (sweetened.added, sweetened.mix)
}

fn sample_at(mix: Mix, temperature: Celsius) -> Sample {
  :at(temperature, curve.point_at(mix, temperature))
}

spec fn is_row_for(mix: Mix, share: Share, row: Sample) -> Bool {
  match row {
    :at(temperature, _) => frozen.is_warmest(mix, share, :at(temperature))
    :unreached(wanted, end) => wanted == share and frozen.is_warmest(mix, share, :past_table(end))
  }
}

fn sample_with(mix: Mix, share: Share) -> Sample {
  claim result.is_from(mix) and is_row_for(mix, share, result)

  match frozen.warmest(mix, share) {
    :at(temperature) => sample_at(mix, temperature)
    :past_table(end) => :unreached(share, end)
  }
}

fn check_answered(samples: [Sample]) {
  temperatures = samples.count(sample => sample is :at(_, :past_table(_)))
  shares = samples.count(sample => sample is :unreached(_, _))
  if temperatures == 0 and shares == 0 { return }

  var counts = List<Text>()
  if temperatures > 0 {
    counts.push(temperatures.with_noun("temperature", "temperatures"))
  }

  if shares > 0 {
    counts.push(shares.with_noun("--frozen share", "--frozen shares"))
  }

  fail Failure { exit: :refused, message: "refused {counts.join(" and ")} past the end of a table" }
}

fn run(options: Options, recipe: Recipe) {
  // The curve is for the mix that was read, once any aim has been applied to it.
  claim before report.curve_text(advised, shown, _) {
    any read_mix(_, given) returned loaded {
      given == recipe and any apply_aim(asked, start) returned applied {
        asked.aim == options.aim
          and asked.scale == options.scale
          and identical(start, loaded)
          and identical(applied, (advised, shown))
      }
    }
  }

  // It has a row for each temperature, in order, and then one for each share.
  claim before report.curve_text(_, _, rows) {
    rows.size == options.all_temperatures().size + options.frozen.size
      and every i, asked in options.all_temperatures() {
        rows[i] is :at(temperature, _) and temperature == asked
      }
  }

  claim before report.curve_text(_, shown, rows) {
    every i, share in options.frozen {
      rows.get(options.all_temperatures().size + i) is some(row) and is_row_for(shown, share, row)
    }
  }

  // It succeeds only if it has printed that curve and nothing else, and refused no row.
  claim if succeeds {
    any report.curve_text(_, _, rows) returned text {
      io.printed() == text.bytes and every row in rows { row is :at(_, :settled(_, _)) }
    }
  }

  (added, mix) = apply_aim(options, read_mix(options, recipe))
  samples = options.all_temperatures().map(temperature => sample_at(mix, temperature))
    + options.frozen.map(share => sample_with(mix, share))

  write_output(report.curve_text(added, mix, samples))
  check_answered(samples)
}

fn main() -> u8 {
  options = command_line.read() catch stop { return explain_usage(stop) }
  recipe = options.recipe() catch e { return cli.report(e) }
  run(options, recipe) catch e {
    return match e {
      table_file.BadTable(bad) => Failure { exit: :bad_input, message: bad.reason }.report()
      Failure(failure) => failure.report()
    }
  }

  0
}
