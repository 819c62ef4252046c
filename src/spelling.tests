// The many ways to write one number, for tests to draw from.
pub type Zeros = Int where 0 <= it <= 25
pub type Power = Int where -40 <= it <= 40
pub type ExponentWidth = Int where 1 <= it <= 5

pub data Exponent { power: Power, is_capital: Bool, has_plus: Bool, width: ExponentWidth }

fn Exponent.written(self) -> Text {
  sign = if @power < 0 { "-" } else if @has_plus { "+" } else { "" }
  "{if @is_capital { "E" } else { "e" }}{sign}{@power.abs().zero_pad(@width)}"
}

// One of the ways to write a number.
pub data Spelling { has_plus: Bool, leading: Zeros, trailing: Zeros, exponent: Exponent? }

// Writes the number whose digits these are, and whose last `places` digits are after its point.
pub fn Spelling.write(self, digits: Str, places: Int) -> Text {
  shift = places + (@exponent?.power else 0)
  padded = digits.pad_start(max(shift, 0), '0') + "0".repeat(max(-shift, 0))
  point = padded.size - max(shift, 0)
  whole = "0".repeat(@leading) + padded[..point]
  fraction = padded[point..] + "0".repeat(@trailing)
  sign = if @has_plus { "+" } else { "" }
  exponent = @exponent.map(exponent => exponent.written()) else ""
  "{sign}{whole}.{fraction}".trim_suffix(".") + exponent
}
