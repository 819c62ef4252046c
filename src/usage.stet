// Messages for a number with the wrong sign, and for those mistakes in a command line that cli
// would blame on the wrong thing.
import cli
import decimal { Unbounded }
import system { unquoted_line }
import ./drop_table { SixPlaces }
import ./mix { Celsius, Percent, ThreePlaces }

// A kind of number, and the word that the help has for it.
pub table Quantity | word: Str {
  grams            | "GRAMS"
  factor           | "FACTOR"
  percent          | "PERCENT"
  temperature      | "TEMPERATURE"
  aim_temperature  | "TEMPERATURE"
}

// The numbers that an option or operand takes. cli's errors don't say, so this has to agree with
// Options in command_line.stet, and a test compares it with the help.
pub fn quantities(name: Str) -> List<Quantity> {
  match name {
    "--water" | "--salt" | "--scale" => [:grams]
    "--sugar" => [:grams, :factor]
    "--frozen" => [:percent]
    "--aim" => [:percent, :aim_temperature, :factor]
    "TEMPERATURE" => [:temperature]
    else => []
  }
}

fn is_option(argument: Str) -> Bool { argument.starts_with("--") or argument == "-h" }

fn needs_message(name: Str, needed: [Quantity]) -> LogLine {
  count = match needed.size {
    2 => "two"
    3 => "three"
    else => panic("an option with several values has two or three")
  }

  words = needed.map(quantity => quantity.word).join(" ")
  unquoted_line("{name} needs {count} values after it: {words}")
}

// If an option has several values, cli takes any arguments as those, and would then say that an
// option among them is missing or isn't a number.
fn cut_short_message(arguments: [Text]) -> LogLine? {
  for at, argument in arguments {
    if argument == "--" { break }  // The rest are temperatures.
    (name, joined_value) = argument.cut('=')
    needed = quantities(name)
    if needed.size < 2 { continue }
    count = if joined_value is none { needed.size } else { needed.size - 1 }
    if arguments[at + 1..].first_items(count).any(value => is_option(value)) {
      return needs_message(name, needed)
    }
  }

  none
}

// What the next argument is, given those before it and the option or operand that it's for.
fn next_quantity(before: [Text], name: Str) -> Quantity? {
  needed = quantities(name)
  if needed is [only] { return only }
  option_at = try before.find_last_where(argument => argument == name)
  needed.get(before.size - option_at - 1)
}

// An unreadable number has too many decimal places, or too long an exponent.
type Fit = fits | too_large | unreadable

fn fit_in<D: Decimal>(text: Str, number: Unbounded) -> Fit {
  if D.read(text) is not none { return :fits }
  (_, places) = number.size()
  if places <= D.places and number.to<D>() is none { :too_large } else { :unreadable }
}

fn Quantity.fit(self, text: Str, number: Unbounded) -> Fit {
  match self {
    :grams => fit_in<ThreePlaces>(text, number)
    :factor => fit_in<SixPlaces>(text, number)
    :percent => fit_in<Percent>(text, number)
    :temperature | :aim_temperature => fit_in<Celsius>(text, number)
  }
}

// cli says that any number that doesn't fit its type has too many decimal places, and never gets to
// the type's `where`. So a wrong sign is worded here, for numbers of every size.
fn number_message(stop: cli.Error, arguments: [Text]) -> LogLine? {
  if stop.reason is not :invalid { return none }
  at = try stop.position
  argument = arguments.get(at) else panic("cli gives the position of one of the arguments")
  text = argument.trim_prefix("{stop.name}=")
  number = try Unbounded.read(text)
  quantity = try next_quantity(arguments[..at], "{stop.name}")
  match (quantity, quantity.fit(text, number)) {
    (:aim_temperature, _) if not number.is_negative => {
      "--aim: its temperature has to be below 0. Was the minus sign left out?"
    }
    (:grams | :factor, :fits | :too_large) | (:percent, :too_large) if number.is_negative => {
      "{stop.name}: can't be negative"
    }
    (_, :too_large) => "{stop.name}: the number is too large"
    (_, :fits | :unreadable) => none
  }
}

// Returns none if cli's own message is right.
pub fn better_message(stop: cli.Error, arguments: [Text]) -> LogLine? {
  cut_short_message(arguments) else number_message(stop, arguments)
}
