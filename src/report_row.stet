// The answers that make up the report, before they're put into words.
must not panic

import ./curve { Point }
import ./frozen
import ./mix { Celsius, Mix, Share, TableEnd }

// A row is for a temperature, or for a share that no answered temperature has.
pub type ReportRow =
  | at(temperature: Celsius, point: Point)
  | unreached(wanted: Share, end: TableEnd)

pub spec fn ReportRow.is_from(self, mix: Mix) -> Bool {
  match self {
    :at(temperature, point) => curve.is_answer(mix, temperature, point)
    :unreached(_, end) => mix.ends_at(end)
  }
}

fn temperature_row(mix: Mix, temperature: Celsius) -> ReportRow {
  :at(temperature, curve.point_at(mix, temperature))
}

pub spec fn is_row_for(mix: Mix, share: Share, row: ReportRow) -> Bool {
  match row {
    :at(temperature, _) => frozen.is_warmest(mix, share, :at(temperature))
    :unreached(wanted, end) => wanted == share and frozen.is_warmest(mix, share, :past_table(end))
  }
}

fn share_row(mix: Mix, share: Share) -> ReportRow {
  claim result.is_from(mix) and is_row_for(mix, share, result)

  match frozen.warmest(mix, share) {
    :at(temperature) => temperature_row(mix, temperature)
    :past_table(end) => :unreached(share, end)
  }
}

pub fn rows_for(mix: Mix, temperatures: [Celsius], shares: [Share]) -> List<ReportRow> {
  temperatures.map(temperature => temperature_row(mix, temperature))
    + shares.map(share => share_row(mix, share))
}

// How many rows of each kind are past the end of a table.
pub data RefusedRows { temperatures: Int, shares: Int }

pub fn check_answered(rows: [ReportRow]) {
  temperatures = rows.count(row => row is :at(_, :past_table(_)))
  shares = rows.count(row => row is :unreached(_, _))
  if temperatures > 0 or shares > 0 { fail RefusedRows { temperatures, shares } }
}
