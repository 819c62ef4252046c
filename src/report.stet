// The words for an answer: the table that the user reads, and why a mix, a row or an aim is
// refused.
must not panic

import unicode
import ./aim
import ./drop_table { without_trailing_zeros }
import ./mix { Grams, Mix, Percent, StartsOutside, Sugar, TableEnd }
import ./report_row { RefusedRows, ReportRow }

pub fn curve_text(added: Sugar?, mix: Mix, rows: [ReportRow]) -> Text {
  // No caller can print a row that the proofs in curve.stet don't cover.
  proved require every row in rows { row.is_from(mix) }

  var lines: List<List<Text>> = [["Temperature (°C)", "Ice (g)", "Liquid (g)", "Frozen (%)"]]
  for row in rows { lines.push(cells(row, mix.water)) }
  body = unicode.format_table(lines, [:right, :right, :right, :right])
  advice = if added is some(sugar) { addition(sugar) } else { "" }
  "{advice}Initial freezing point: {mix.initial_freezing_point()} °C\n\n{body}"
}

fn addition(sugar: Sugar) -> Text {
  "Add {sugar.grams} g of sugar with factor {without_trailing_zeros(sugar.factor)}\n"
}

fn cells(row: ReportRow, water: Grams) -> List<Text> {
  proved require water > 0
  proved require if row is :at(_, :settled(ice, _)) { ice <= water }

  match row {
    :at(temperature, :settled(ice, liquid)) => {
      ["{temperature}", "{ice}", "{liquid}", "{rounded_percent(ice, water)}"]
    }
    :at(temperature, :past_table(end)) => ["{temperature}", "-", "-", "-", past_table_text(end)]
    :unreached(wanted, end) => ["-", "-", "-", "{wanted}", past_table_text(end)]
  }
}

fn rounded_percent(ice: Grams, water: Grams) -> Percent {
  proved require water > 0, ice <= water

  // It's the nearest hundredth of a percent, and a half rounds up.
  claim (2 * result.units - 1) * water.units
    <= 20_000 * ice.units
    < (2 * result.units + 1) * water.units

  Percent(100).mul_div_decimal(ice, water, :half_up) else panic("the ice is part of some water")
}

fn past_table_text(end: TableEnd) -> Text {
  "refused: below {end.coldest} °C the {end.ingredient.name} is past its table's end, "
    + "{without_trailing_zeros(end.concentration)} g per 100 g of water"
}

pub fn refused_rows_text(refused: RefusedRows) -> Text {
  var counts = List<Text>()
  if refused.temperatures > 0 {
    counts.push(refused.temperatures.with_noun("temperature", "temperatures"))
  }

  if refused.shares > 0 {
    counts.push(refused.shares.with_noun("--frozen share", "--frozen shares"))
  }

  "refused {counts.join(" and ")} past the end of a table"
}

pub fn refused_aim_text(refusal: aim.Refusal) -> Text {
  refused = match refusal.reason {
    :table_ends(ingredient, concentration) => {
      "--aim is refused: the {ingredient.name} table ends too soon, "
        + "at {without_trailing_zeros(concentration)} g per 100 g of water"
    }
    :too_large => "--aim is refused: the amount to add is too large"
  }

  grams = refusal.unrounded else return refused
  "{refused}. Without --scale, the amount would be {grams} g"
}

pub const same_tables_text =
  "--sugar-table and --salt-table have the same rows, but each needs its own table"

pub fn outside_text(outside: StartsOutside) -> Text {
  amount = match outside.concentration {
    // It was rounded down, since a mix that's exactly at the end isn't refused.
    some(grams) if grams == outside.last_concentration =>
      "just over {without_trailing_zeros(grams)} g of"
    some(grams) => "{without_trailing_zeros(grams)} g of"
    none => "far too much"
  }

  "the mix starts outside the {outside.ingredient.name} table: it has "
    + "{amount} {outside.ingredient.measure} per 100 g of water, "
    + "and the table covers {without_trailing_zeros(outside.first_concentration)} "
    + "to {without_trailing_zeros(outside.last_concentration)}"
}
