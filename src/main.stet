// Runs the steps of the command in order, writes its output and chooses its exit code.
must only panic explicitly

import cli
import io
import system
import ./aim
import ./command_line { Request }
import ./fraction
import ./mix { Mix }
import ./report
import ./report_row { is_row_for }
import ./table_file

table Exit    | code: u8 {
  refused     | 1
  bad_input   | 2
  output_lost | 3
}

fn Exit.report(self, message: Str) -> u8 {
  io.report(@code, "freezing-curve: {system.unquoted_line(message)}")
}

fn report_lost_output(e: io.Error) -> u8 {
  Exit.output_lost.report("the output is incomplete: {e}")
}

// The help is written here because cli's own printing ends with 101 if it's lost.
fn explain_usage(stop: cli.Error) -> u8 {
  if stop.reason is not :help { return cli.report(stop) }
  help = stop.help.map(line => "{line}\n").join("")
  io.write_stdout(help) catch e { return report_lost_output(e) }
  0
}

fn read_mix(request: Request) -> Mix {
  spec recipe = request.recipe
  claim if succeeds {
    result.water == recipe.water
      and result.sugar.nanograms.value() == mix.sugar_equivalent(recipe.sugars)
      and result.salt.nanograms.value() == fraction.whole(recipe.salt.units * 1_000_000)
  }

  sugar_table = table_file.read(request.sugar_table.path(), request.sugar_table.text())
  salt_table = table_file.read(request.salt_table.path(), request.salt_table.text())
  Mix(request.recipe, sugar_table, salt_table)
}

fn run(request: Request) {
  // The curve is for the mix that was read, once any aim has been applied to it.
  claim before report.curve_text(advised, shown, _) {
    any read_mix(given) returned loaded {
      given.recipe == request.recipe and any aim.apply(asked, start) returned applied {
        asked == request.aim and identical(start, loaded) and identical(applied, (advised, shown))
      }
    }
  }

  // It has a row for each temperature, in order, and then one for each share.
  claim before report.curve_text(_, _, rows) {
    rows.size == request.temperatures.size + request.shares.size
      and every i, asked in request.temperatures {
        rows[i] is :at(temperature, _) and temperature == asked
      }
  }

  claim before report.curve_text(_, shown, rows) {
    every i, share in request.shares {
      rows.get(request.temperatures.size + i) is some(row) and is_row_for(shown, share, row)
    }
  }

  // It succeeds only if it has printed that curve and nothing else, and refused no row.
  claim if succeeds {
    any report.curve_text(_, _, rows) returned text {
      io.printed() == text.bytes and every row in rows { row is :at(_, :settled(_, _)) }
    }
  }

  (added, mix) = aim.apply(request.aim, read_mix(request))
  rows = report_row.rows_for(mix, request.temperatures, request.shares)
  io.write_stdout(report.curve_text(added, mix, rows))
  report_row.check_answered(rows)
}

fn main() -> u8 {
  // What's run is just what the options ask for.
  claim before run(given) {
    any command_line.Options.request returned made { identical(given, made) }
  }

  // A refused aim gives an amount just when one is advised without --scale, and gives that one.
  claim before report.refused_aim_text(refused) {
    any command_line.Options.request returned made {
      any read_mix returned loaded {
        made.aim is some(asked) and aim.is_unrounded(loaded, asked, refused.unrounded)
      }
    }
  }

  request = command_line.read() catch stop { return explain_usage(stop) }
  run(request) catch e {
    return match e {
      table_file.BadTable(bad) => Exit.bad_input.report(bad.reason)
      mix.SameTables(_) => Exit.bad_input.report(report.same_tables_text)
      mix.StartsOutside(outside) => Exit.refused.report(report.outside_text(outside))
      aim.Refusal(refusal) => Exit.refused.report(report.refused_aim_text(refusal))
      report_row.RefusedRows(counts) => Exit.refused.report(report.refused_rows_text(counts))
      io.Error(error) => report_lost_output(error)  // A file that can't be read is a BadTable.
    }
  }

  0
}
