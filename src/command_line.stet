// The options, and what they ask for.
must only panic explicitly

import cli
import ./aim { Aim, BelowZero, Step }
import ./mix { Celsius, Factor, Grams, Recipe, Share, Sugar }
import ./usage

// Prints how much of an ice cream mix's water is frozen at each temperature.
data Options {
  water: Waters,                     // water in the mix; amounts add up
  sugar: List<(Grams, Factor)>,      // one sugar, and its factor to ordinary sugar; sugars add up
  salt: List<Grams>,                 // salt in the mix, if any; amounts add up
  sugar_table: cli.File,             // CSV of concentration (g per 100 g of water) and drop (°C)
  salt_table: cli.File,              // the same for salt
  frozen: List<Share>,               // find the warmest temperature with at least this much frozen
  aim: (Share, BelowZero, Factor)?,  // find the least sugar to add for at most this much frozen
  scale: Step?,                      // the step that your scale reads in; rounds --aim's amount up
  temperatures: List<Celsius>,       // in °C, such as -5 -10 -18; optional with --frozen or --aim
}
  where scale is none or aim is not none, "--scale can only be given with --aim",
    temperatures.size > 0 or frozen.size > 0 or aim is not none,
    "too few arguments for TEMPERATURE...: expected at least 1"

type Waters = List<Grams> where it.size > 0

// `quantities` in usage.stet lists the numbers that each option takes. If you add an option that
// takes one, or change an option's name or values, change that too.
Options is cli.Cli {
  water as "--water GRAMS",
  sugar as "--sugar GRAMS FACTOR",
  salt as "--salt GRAMS",
  frozen as "--frozen PERCENT",
  aim as "--aim PERCENT TEMPERATURE FACTOR",
  scale as "--scale GRAMS",
  temperatures as "TEMPERATURE"
}

// What the rest of the program sees of the options.
pub data Request {
  recipe: Recipe,
  sugar_table: cli.File,
  salt_table: cli.File,
  aim: Aim?,
  temperatures: List<Celsius>,  // The aim's comes first.
  shares: List<Share>,
}

fn bad_option(message: LogLine) -> cli.Error { cli.invalid("freezing-curve", message) }

spec fn milligrams(amounts: [Grams]) -> Int { amounts.sum(amount => amount.units) }

// Returns none if the total is too large for a single amount.
fn total(amounts: [Grams]) -> Grams? {
  claim (result is not none) == (milligrams(amounts) <= Int.max_value())
  claim if result is some(grams) { grams.units == milligrams(amounts) }

  var sum: Grams = 0
  for amount in amounts { sum = try sum.checked_add(amount) }
  sum
}

spec fn Options.has_usable_totals(self) -> Bool {
  0 < milligrams(@water) <= Int.max_value() and milligrams(@salt) <= Int.max_value()
}

spec fn Options.adds_up_to(self, recipe: Recipe) -> Bool {
  recipe.water.units == milligrams(@water)
    and recipe.salt.units == milligrams(@salt)
    and recipe.sugars.map(sugar => (sugar.grams, sugar.factor)) == @sugar
}

fn Options.recipe(self) -> Recipe {
  claim succeeds == @has_usable_totals()
  claim if succeeds { @adds_up_to(result) }

  water = total(@water) else fail bad_option("--water adds up to too large an amount")
  salt = total(@salt) else fail bad_option("--salt adds up to too large an amount")
  if water == 0 { fail bad_option("--water has to be more than 0") }
  Recipe { water, sugars: @sugar.map(((grams, factor)) => Sugar { grams, factor }), salt }
}

fn Options.request(self) -> Request {
  claim succeeds == @has_usable_totals()
  claim if succeeds { @adds_up_to(result.recipe) and result.shares == @frozen }
  claim if succeeds {
    match @aim {
      some((most, at, by_factor)) => {
        asked = Aim { share: most, temperature: at, factor: by_factor, step: @scale else 0.001 }
        result.aim == asked and result.temperatures == [at] + @temperatures
      }
      none => result.aim is none and result.temperatures == @temperatures
    }
  }

  var request = Request {
    recipe: @recipe(),
    sugar_table: @sugar_table,
    salt_table: @salt_table,
    aim: none,
    temperatures: @temperatures,
    shares: @frozen,
  }

  if @aim is some((share, temperature, factor)) {
    request.aim = Aim { share, temperature, factor, step: @scale else aim.finest_step }
    request.temperatures.insert(0, temperature)
  }

  request
}

// Asking for help fails too, with the reason :help, and the caller has to print it.
pub fn read() -> Request {
  // Without reject_repeats, an option that isn't a List silently keeps only its last value.
  options = cli.read<Options>("freezing-curve", reject_repeats: true, prints_help: false) catch e {
    if e.reason is :help { fail e }
    arguments = Env.args().map(argument => "{argument}")
    message = usage.better_message(e, arguments) else fail e
    fail bad_option(message)
  }

  options.request()
}
