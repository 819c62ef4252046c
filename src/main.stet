// The command line, the files and the exit codes.
must only panic explicitly

import cli
import io
import system
import ./aim
import ./command_line { Request }
import ./fraction
import ./mix { Mix }
import ./report
import ./report_row { ReportRow, is_row_for }
import ./table_file

table Exit    | code: u8 {
  refused     | 1
  bad_input   | 2
  output_lost | 3
}

type Failure { exit: Exit, message: Text }

fn Failure.report(self) -> u8 {
  io.report(@exit.code, "freezing-curve: {system.unquoted_line(@message)}")
}

fn write_output(text: Str) {
  io.write_stdout(text) catch e {
    fail Failure { exit: :output_lost, message: "the output is incomplete: {e}" }
  }
}

// The help is written here because cli's own printing ends with 101 if it's lost.
fn explain_usage(stop: cli.Error) -> u8 {
  if stop.reason is not :help { return cli.report(stop) }
  write_output(stop.help.map(line => "{line}\n").join("")) catch failure { return failure.report() }
  0
}

fn read_mix(request: Request) -> Mix {
  spec recipe = request.recipe
  claim if succeeds {
    result.water == recipe.water
      and result.sugar.nanograms.value() == mix.sugar_equivalent(recipe.sugars)
      and result.salt.nanograms.value() == fraction.whole(recipe.salt.units * 1_000_000)
  }

  sugar_table = table_file.read(request.sugar_table.path(), request.sugar_table.text())
  salt_table = table_file.read(request.salt_table.path(), request.salt_table.text())
  Mix(request.recipe, sugar_table, salt_table) catch e {
    fail match e {
      mix.SameTables(_) => Failure {
        exit: :bad_input,
        message: "--sugar-table and --salt-table have the same rows, but each needs its own table",
      }
      mix.StartsOutside(outside) => Failure {
        exit: :refused,
        message: report.outside_text(outside),
      }
    }
  }
}

fn check_answered(rows: [ReportRow]) {
  temperatures = rows.count(row => row is :at(_, :past_table(_)))
  shares = rows.count(row => row is :unreached(_, _))
  if temperatures == 0 and shares == 0 { return }

  var counts = List<Text>()
  if temperatures > 0 {
    counts.push(temperatures.with_noun("temperature", "temperatures"))
  }

  if shares > 0 {
    counts.push(shares.with_noun("--frozen share", "--frozen shares"))
  }

  fail Failure { exit: :refused, message: "refused {counts.join(" and ")} past the end of a table" }
}

fn run(request: Request) {
  // The curve is for the mix that was read, once any aim has been applied to it.
  claim before report.curve_text(advised, shown, _) {
    any read_mix(given) returned loaded {
      given.recipe == request.recipe and any aim.apply(asked, start) returned applied {
        asked == request.aim and identical(start, loaded) and identical(applied, (advised, shown))
      }
    }
  }

  // A refused aim gives an amount just when one is advised without --scale, and gives that one.
  claim before report.refused_aim_text(refused) {
    any read_mix(given) returned loaded {
      given.aim is some(asked) and aim.is_unrounded(loaded, asked, refused.unrounded)
    }
  }

  // It has a row for each temperature, in order, and then one for each share.
  claim before report.curve_text(_, _, rows) {
    rows.size == request.temperatures.size + request.shares.size
      and every i, asked in request.temperatures {
        rows[i] is :at(temperature, _) and temperature == asked
      }
  }

  claim before report.curve_text(_, shown, rows) {
    every i, share in request.shares {
      rows.get(request.temperatures.size + i) is some(row) and is_row_for(shown, share, row)
    }
  }

  // It succeeds only if it has printed that curve and nothing else, and refused no row.
  claim if succeeds {
    any report.curve_text(_, _, rows) returned text {
      io.printed() == text.bytes and every row in rows { row is :at(_, :settled(_, _)) }
    }
  }

  (added, mix) = aim.apply(request.aim, read_mix(request)) catch aim.Refusal(refusal) {
    fail Failure { exit: :refused, message: report.refused_aim_text(refusal) }
  }

  rows = report_row.rows_for(mix, request.temperatures, request.shares)
  write_output(report.curve_text(added, mix, rows))
  check_answered(rows)
}

fn main() -> u8 {
  request = command_line.read() catch stop { return explain_usage(stop) }
  run(request) catch e {
    return match e {
      table_file.BadTable(bad) => Failure { exit: :bad_input, message: bad.reason }.report()
      Failure(failure) => failure.report()
    }
  }

  0
}
