// The options, and what they ask for.
must only panic explicitly

import cli
import ./aim { BelowZero, Step }
import ./mix { Celsius, Factor, Grams, Recipe, Share, Sugar }
import ./usage

// Prints how much of an ice cream mix's water is frozen at each temperature.
pub data Options {
  water: Waters,                     // water in the mix; amounts add up
  sugar: List<(Grams, Factor)>,      // one sugar, and its factor to ordinary sugar; sugars add up
  salt: List<Grams>,                 // salt in the mix, if any; amounts add up
  sugar_table: cli.File,             // CSV of concentration (g per 100 g of water) and drop (°C)
  salt_table: cli.File,              // the same for salt
  frozen: List<Share>,               // find the warmest temperature with at least this much frozen
  aim: (Share, BelowZero, Factor)?,  // find the least sugar to add for at most this much frozen
  scale: Step?,                      // the step that your scale reads in; rounds --aim's amount up
  temperatures: List<Celsius>,       // in °C, such as -5 -10 -18; optional with --frozen or --aim
}
  where scale is none or aim is not none, "--scale can only be given with --aim",
    temperatures.size > 0 or frozen.size > 0 or aim is not none,
    "too few arguments for TEMPERATURE...: expected at least 1"

type Waters = List<Grams> where it.size > 0

Options is cli.Cli {
  water as "--water GRAMS",
  sugar as "--sugar GRAMS FACTOR",
  salt as "--salt GRAMS",
  frozen as "--frozen PERCENT",
  aim as "--aim PERCENT TEMPERATURE FACTOR",
  scale as "--scale GRAMS",
  temperatures as "TEMPERATURE"
}

fn bad_option(message: LogLine) -> cli.Error { cli.invalid("freezing-curve", message) }

spec fn milligrams(amounts: [Grams]) -> Int { amounts.sum(amount => amount.units) }

// Returns none if the total is too large for a single amount.
fn total(amounts: [Grams]) -> Grams? {
  claim (result is not none) == (milligrams(amounts) <= Int.max_value())
  claim if result is some(grams) { grams.units == milligrams(amounts) }

  var sum: Grams = 0
  for amount in amounts { sum = try sum.checked_add(amount) }
  sum
}

pub fn Options.recipe(self) -> Recipe {
  claim succeeds
    == (0 < milligrams(@water) <= Int.max_value() and milligrams(@salt) <= Int.max_value())
  claim if succeeds {
    result.water.units == milligrams(@water)
      and result.salt.units == milligrams(@salt)
      and result.sugars.map(sugar => (sugar.grams, sugar.factor)) == @sugar
  }

  water = total(@water) else fail bad_option("--water adds up to too large an amount")
  salt = total(@salt) else fail bad_option("--salt adds up to too large an amount")
  if water == 0 { fail bad_option("--water has to be more than 0") }
  Recipe { water, sugars: @sugar.map(((grams, factor)) => Sugar { grams, factor }), salt }
}

pub fn Options.all_temperatures(self) -> List<Celsius> {
  claim match @aim {
    some((_, first, _)) => result.first() == first and result[1..] == @temperatures
    none => result == @temperatures
  }

  (_, aimed, _) = @aim else return @temperatures
  [aimed] + @temperatures
}

// A request for help fails too, with the reason :help, and is left for the caller to print.
pub fn read() -> Options {
  // Without reject_repeats, an option that isn't a List silently keeps only its last value.
  cli.read<Options>("freezing-curve", reject_repeats: true, prints_help: false) catch stop {
    if stop.reason is :help { fail stop }
    arguments = Env.args().map(argument => "{argument}")
    message = usage.better_message(stop, arguments) else fail stop
    fail bad_option(message)
  }
}
