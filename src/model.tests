// A second way to find the ice, written from the spec, which shares no code with the program. It
// uses floats, and no search: between the tables' rows the total drop is a straight line in
// 1 / liquid, so it walks from one row to the next and solves that line.

// The tests' inputs have so few digits that two values this close are the same value.
const noise = 1e-11

// Each row is a concentration and a drop.
pub data Dissolved { name: Text, grams: F64, rows: List<(F64, F64)> }

pub fn Dissolved.concentration(self, liquid: F64) -> F64 { 100.0 * @grams / liquid }

pub fn Dissolved.first_concentration(self) -> F64 { @rows[0].0 }

pub fn Dissolved.last_concentration(self) -> F64 { @rows[@rows.size - 1].0 }

fn Dissolved.drop(self, liquid: F64) -> F64? {
  concentration = @concentration(liquid)
  for i in 1..@rows.size {
    (x0, y0) = @rows[i - 1]
    (x1, y1) = @rows[i]
    if x0 - noise <= concentration <= x1 + noise {
      return y0 + (y1 - y0) * (concentration - x0) / (x1 - x0)
    }
  }

  none
}

pub data Model { water: F64, sugar: Dissolved, salt: Dissolved }

pub fn Model.has_one_table(self) -> Bool { @sugar.rows == @salt.rows }

pub fn Model.with_sugar(self, grams: F64) -> Model {
  Model { ..self, sugar: Dissolved { ..@sugar, grams: @sugar.grams + grams } }
}

// Whether the salt's table covers the mix with exactly this percentage of its water frozen.
pub fn Model.salt_reaches(self, percent: F64) -> Bool {
  @salt.drop(@water * (100.0 - percent) / 100.0) is not none
}

// Returns none outside the tables.
pub fn Model.drop(self, liquid: F64) -> F64? {
  (try @sugar.drop(liquid)) + (try @salt.drop(liquid))
}

// The sugar, or else the salt, if it starts outside its table.
pub fn Model.outside(self) -> Dissolved? {
  [@sugar, @salt].first_where(solute => solute.drop(@water) is none)
}

// What runs off its table first, and the total drop as it does. Freezing multiplies both
// concentrations alike, so it's the one that starts further along its table.
pub fn Model.limit(self) -> (Dissolved, F64)? {
  is_salt =
    @salt.grams / @salt.last_concentration() > @sugar.grams / @sugar.last_concentration() + noise
  first = if is_salt { @salt } else { @sugar }
  if first.grams == 0.0 { return none }
  (first, try @drop(100.0 * first.grams / first.last_concentration()))
}

// Returns none if the tables end first.
pub fn Model.ice(self, temperature: F64) -> F64? {
  wanted = -temperature
  var liquid = @water, drop = try @drop(@water)
  if wanted <= drop + noise { return 0.0 }
  if @sugar.grams == 0.0 and @salt.grams == 0.0 { return @water }

  var corners = List<F64>()
  for solute in [@sugar, @salt] {
    for (concentration, _) in solute.rows {
      if solute.grams > 0.0 and concentration > 0.0 {
        corners.push(100.0 * solute.grams / concentration)
      }
    }
  }

  for next in corners.filter(corner => corner < @water).sorted_by(corner => -corner) {
    next_drop = try @drop(next)
    if wanted <= next_drop + noise {
      part = (wanted - drop) / (next_drop - drop)
      return @water - 1.0 / ((1.0 - part) / liquid + part / next)
    }

    liquid = next
    drop = next_drop
  }

  none
}
