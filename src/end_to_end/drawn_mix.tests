// Generated mixes and tables, and what the model expects the command to print for them.
import server/scenarios { CommandResult }
import /src/mix { Celsius }
import /src/model { Dissolved, Model }
import ./command { Tables, freeze, last_row, number, same_tables_refusal, stopped, with_tables }

pub type Water = Int where 1 <= it <= 1000
pub type Small = Int where 0 <= it <= 30
pub type FactorTenths = Int where 1 <= it <= 30
type Width = Int where 1 <= it <= 60

type Start = at_zero | late(drop: Small)

// A table that may be flat or steep anywhere. A drop or a rise is in tenths.
pub data Shape { start: Start, first: (Width, Small), more: List<(Width, Small)> }

pub fn Shape.rows(self) -> List<(F64, F64)> {
  var concentration = 0, tenths = 0
  if @start is :late(drop) { (concentration, tenths) = (1, drop) }
  var rows: List<(F64, F64)> = [(F64(concentration), F64(tenths) / 10.0)]
  for (width, rise) in [@first] + @more {
    concentration += width
    tenths += rise
    rows.push((F64(concentration), F64(tenths) / 10.0))
  }

  rows
}

fn as_csv(rows: [(F64, F64)]) -> Text {
  "concentration,drop\n" + rows.map(((x, y)) => "{x},{y}\n").join("")
}

pub fn tables_of(model: Model) -> Tables {
  Tables { sugar: as_csv(model.sugar.rows), salt: as_csv(model.salt.rows) }
}

// A freezing point, rounded toward warmer.
pub fn as_celsius(drop: F64) -> Text {
  thousandths = (drop * 1000.0 + 1e-8).to_int() else panic("the tables' drops are small")
  "{Celsius.units(-thousandths)}"
}

pub fn expected_refusal(model: Model) -> Text {
  (first, drop) = model.limit() else panic("a mix that's refused has a limit")
  "refused: below {as_celsius(drop)} °C the {first.name} is past its table's end, "
    + "{first.last_concentration()} g per 100 g of water"
}

pub fn expected_outside(model: Model) -> Text {
  solute = model.outside() else panic("a mix with no drop is outside a table")
  amount = (solute.concentration(model.water) * 1e6 + 1e-4).floor() / 1e6
  measure = if solute.name == "sugar" { "sugar equivalent" } else { "salt" }
  "the mix starts outside the {solute.name} table: it has {amount} g of {measure} per 100 g of "
    + "water, and the table covers {solute.first_concentration()} to {solute.last_concentration()}"
}

pub fn expect_row(line: Str, model: Model, temperature: F64) {
  words = line.words().list()
  expect number(words[0]) == temperature
  ice = model.ice(temperature) else {
    expect words[1..].join(" ") == "- - - {expected_refusal(model)}"
    return
  }

  // Half of the last printed digit, and a little for the model's floats.
  expect (number(words[1]) - ice).abs() < 0.000_500_1
  expect (number(words[1]) + number(words[2]) - model.water).abs() < 1e-9
  expect (number(words[3]) - 100.0 * number(words[1]) / model.water).abs() < 0.005_000_1
}

// A mix with 1 to 2 g of each solute in every 100 g of water, which most drawn tables cover.
pub data Batch { water: Water, sugar: Small, salt: Small, sugar_shape: Shape, salt_shape: Shape }

fn Batch.dissolved(self, name: Str, extra: Small, shape: Shape) -> Dissolved {
  Dissolved { name, grams: F64(@water * (10 + extra / 3)) / 1000.0, rows: shape.rows() }
}

// Passes on the batch's model and its options, unless it's refused before anything is asked of it.
pub fn with_batch(batch: Batch, scene: fn(Model, Str)) {
  model = Model {
    water: F64(batch.water),
    sugar: batch.dissolved("sugar", batch.sugar, batch.sugar_shape),
    salt: batch.dissolved("salt", batch.salt, batch.salt_shape),
  }

  options = "--water {batch.water} --sugar {model.sugar.grams} 1 --salt {model.salt.grams}"
  with_tables(tables_of(model), () => {
    if model.has_one_table() {
      expect freeze("{options} --frozen 50 --aim 50 -5 1") == same_tables_refusal()
    } else if model.outside() is not none {
      expect freeze("{options} --frozen 50 --aim 50 -5 1") == stopped(1, expected_outside(model))
    } else {
      scene(model, options)
    }
  })
}

pub type Hundredths = Int where 1 <= it <= 9999

// Above 0 if the last row has more than this share of the water frozen, and below if it has less.
pub fn excess_ice(printed: CommandResult, water: Water, share: Hundredths) -> F64 {
  milligrams = (number(last_row(printed).words().list()[1]) * 1000.0).round()
  10.0 * milligrams - F64(share * water)
}
