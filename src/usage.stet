// Messages for those mistakes in a command line that cli would blame on the wrong thing.
import cli
import decimal { Unbounded }
import ./drop_table { SixPlaces }
import ./mix { Celsius, Percent, ThreePlaces }

// The options that take more than one value.
table Several | option: Str | count: Size | needs: LogLine {
  sugar       | "--sugar"   | 2           | "--sugar needs two values after it: GRAMS FACTOR"
  aim         | "--aim"     | 3           | "--aim needs three values after it: PERCENT TEMPERATURE FACTOR"
}

fn is_option(argument: Str) -> Bool { argument.starts_with("--") or argument == "-h" }

// cli takes any arguments as those values, and would then say that an option among them is missing
// or isn't a number.
fn cut_short_message(arguments: [Text]) -> LogLine? {
  for at, argument in arguments {
    if argument == "--" { break }  // The rest are temperatures.
    (name, joined_value) = argument.cut('=')
    several = Several.all.first_where(several => several.option == name) else continue
    count = if joined_value is none { several.count } else { several.count - 1 }
    if arguments[at + 1..].first_items(count).any(value => is_option(value)) {
      return several.needs
    }
  }

  none
}

type Quantity = grams | factor | percent | temperature | aim_temperature

// What the next argument is, given those before it and the option or operand that it's for.
fn next_quantity(before: [Text], name: Str) -> Quantity {
  match before {
    [.., "--aim"] => :percent
    [.., "--aim", _] => :aim_temperature
    [.., "--aim", _, _] | [.., "--sugar", _] => :factor
    _ if name == "--frozen" => :percent
    _ if name == "TEMPERATURE" => :temperature
    else => :grams
  }
}

fn overflows<D: Decimal>(number: Unbounded) -> Bool {
  (_, places) = number.size()
  places <= D.places and number.to<D>() is none
}

fn Quantity.is_too_large(self, number: Unbounded) -> Bool {
  match self {
    :grams => overflows<ThreePlaces>(number)
    :factor => overflows<SixPlaces>(number)
    :percent => overflows<Percent>(number)
    :temperature | :aim_temperature => overflows<Celsius>(number)
  }
}

// cli says that any number that doesn't fit its type has too many decimal places. It never gets to
// the type's `where`, so the rules about signs are given here in the same words.
fn number_message(stop: cli.Error, arguments: [Text]) -> LogLine? {
  if stop.reason is not :invalid { return none }
  at = try stop.position
  argument = arguments.get(at) else panic("cli gives the position of one of the arguments")
  number = try Unbounded.read(argument.trim_prefix("{stop.name}="))
  quantity = next_quantity(arguments[..at], "{stop.name}")
  match quantity {
    :aim_temperature if not number.is_negative => {
      "--aim: its temperature has to be below 0. Was the minus sign left out?"
    }
    _ if not quantity.is_too_large(number) => none
    :grams | :factor | :percent if number.is_negative => "{stop.name}: can't be negative"
    else => "{stop.name}: the number is too large"
  }
}

// Returns none if cli's own message is right.
pub fn better_message(stop: cli.Error, arguments: [Text]) -> LogLine? {
  cut_short_message(arguments) else number_message(stop, arguments)
}
