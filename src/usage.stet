// Messages for those mistakes in a command line that cli would blame on the wrong thing.

// The options that take more than one value.
table Several | option: Str | count: Size | needs: LogLine {
  sugar       | "--sugar"   | 2           | "--sugar needs two values after it: GRAMS FACTOR"
  aim         | "--aim"     | 3           | "--aim needs three values after it: PERCENT TEMPERATURE FACTOR"
}

fn is_option(argument: Str) -> Bool { argument.starts_with("--") or argument == "-h" }

// cli takes any arguments as those values, and would then say that an option among them is missing
// or isn't a number.
pub fn cut_short_message(arguments: [Text]) -> LogLine? {
  for at, argument in arguments {
    if argument == "--" { break }  // The rest are temperatures.
    (name, joined_value) = argument.cut('=')
    several = Several.all.first_where(several => several.option == name) else continue
    count = if joined_value is none { several.count } else { several.count - 1 }
    if arguments[at + 1..].first_items(count).any(value => is_option(value)) {
      return several.needs
    }
  }

  none
}
