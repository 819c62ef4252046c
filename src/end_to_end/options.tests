// How options are read and added up, and what is said of a bad one.
import random
import server/scenarios { CommandResult, run_command }
import /src/spelling { Spelling, Zeros }
import ./command {
  as_grams, example_tables, freeze, last_row, number, simple_tables, stopped, with_tables,
}
import ./drawn_mix { FactorTenths, Small, Water }

fn too_large_refusal(name: Str) -> CommandResult {
  stopped(2, "{name}: the number is too large (see --help)")
}

fn warm_aim_refusal() -> CommandResult {
  stopped(2, "--aim: its temperature has to be below 0. Was the minus sign left out? (see --help)")
}

const sugar_needs = "--sugar needs two values after it: GRAMS FACTOR"
const aim_needs = "--aim needs three values after it: PERCENT TEMPERATURE FACTOR"

test "water and salt that are given in parts add up" with scenarios {
  caramel = each(
    "--water 620 --sugar 130 1 --sugar 55 1 --sugar 20 1.9 --salt 4 --salt 6",
    "--salt 6 --water 440 --sugar 130 1 --water 180 --sugar 55 1 --salt 4 --sugar 20 1.9 --water 0",
  )

  expected = """
    Initial freezing point: -3.213 °C

    Temperature (°C)  Ice (g)  Liquid (g)  Frozen (%)
              -3.000    0.000     620.000        0.00
              -5.000  211.301     408.699       34.08
             -12.000  433.940     186.060       69.99

    """
  with_tables(example_tables, () => {
    expect freeze("{caramel} -3 -5 -12") == CommandResult { stdout: expected }
  })
}

test "it's the total that has to stay inside the tables" with scenarios {
  expected = """
    Initial freezing point: -2.983 °C

    Temperature (°C)  Ice (g)  Liquid (g)  Frozen (%)
             -13.200  450.000     150.000       75.00
             -13.201        -           -           -  refused: below -13.200 °C the salt is past its table's end, 10 g per 100 g of water

    """
  with_tables(example_tables, () => {
    expect freeze("--water 300 --water 300 --sugar 150 1 --salt 5 --salt 5 --salt 5 -13.2 -13.201")
      == CommandResult {
        ..stopped(1, "refused 1 temperature past the end of a table"),
        stdout: expected,
      }

    expect freeze("--water 100 --sugar 20 1 --salt 6 --salt 4.001 -5") == stopped(
      1,
      "the mix starts outside the salt table: it has 10.001 g of salt per 100 g of water, and the table covers 0 to 10",
    )
  })
}

test "a sugar may weigh 0 g, and have any factor above 0" with scenarios {
  expected = """
    Initial freezing point: -1.796 °C

    Temperature (°C)  Ice (g)  Liquid (g)  Frozen (%)
               0.000    0.000     630.000        0.00
              -3.000  236.875     393.125       37.60
              -5.000  378.929     251.071       60.15

    """
  with_tables(example_tables, () => {
    expect freeze("--water 630 --sugar 185 1 --sugar 0 1.9 --sugar 40 0.000001 0 -3 -5")
      == CommandResult { stdout: expected }
  })
}

test "a number that's left over is a temperature, and one that follows a sugar's grams is its factor"
    with scenarios {
  with_tables(example_tables, () => {
    expect last_row(freeze("--water 630 --salt 4 6")) == "6.000 0.000 630.000 0.00"
    expect freeze("--water 630 --sugar 185 4 -3") == freeze("--water 630 --sugar 740 1 -3")
  })
}

test "a temperature is needed only if nothing else is asked for" with scenarios {
  with_tables(simple_tables, () => {
    expect last_row(freeze("--water 600 --frozen 50")) == "-0.001 600.000 0.000 100.00"
    expect freeze("--water 600")
      == stopped(2, "too few arguments for TEMPERATURE...: expected at least 1 (see --help)")
  })
}

test "an impossible amount is refused" with scenarios {
  with_tables(simple_tables, () => {
    expect freeze("--water 0 -5") == stopped(2, "--water has to be more than 0 (see --help)")
    expect freeze("--water 9 --salt -1 -5") == stopped(2, "--salt: can't be negative (see --help)")
    expect freeze("--water 9 --sugar 1 -5 -9")
      == stopped(2, "--sugar: can't be negative (see --help)")
    expect freeze("--water 9 -5.0001")
      == stopped(2, "TEMPERATURE has to be a number with at most 3 decimal places (see --help)")
  })
}

test "each amount is checked, and so is each total" with scenarios {
  with_tables(example_tables, () => {
    expect freeze("--water 620 --sugar 130 1 --salt -3 --salt 4 -5")
      == stopped(2, "--salt: can't be negative (see --help)")
    expect freeze("--water 0.0005 --water 620 -5")
      == stopped(2, "--water has to be a number with at most 3 decimal places (see --help)")
    expect freeze("--salt 4 -5") == stopped(2, "--water is needed (see --help)")
    expect freeze("--water 0 --water 0 --sugar 130 1 -5")
      == stopped(2, "--water has to be more than 0 (see --help)")
    expect freeze("--water 9223372036854775.807 --water 0.001 -5")
      == stopped(2, "--water adds up to too large an amount (see --help)")
    expect freeze("--water 9 --salt 0.001 --salt 9223372036854775.807 -5")
      == stopped(2, "--salt adds up to too large an amount (see --help)")
    expect freeze("--water 9223372036854775.806 --water 0.001 -5").stdout
      .contains(" 9223372036854775.807 ")
  })
}

test "a factor of 0 is refused, since it may be a temperature" with scenarios {
  grams = each("185", "0")
  zero = each("0", "0.0", "-0", "+.0", "0.0000000", "0e3", "0E-9")
  with_tables(example_tables, () => {
    expect freeze("--water 630 --sugar {grams} {zero} -3 -5")
      == stopped(2, "--sugar: a factor has to be more than 0. Was it left out? (see --help)")
  })
}

test "an aim at 0 °C or above is a bad option, whatever the mix" with scenarios {
  aimed =
    each("72 14", "96 0", "72 -0", "72 0.001", "72 14.0001", "72 +1.4e1", "72 9223372036854775.807")
  mix = each("--sugar 185 1 --salt 3", "", "--sugar 9000 1")
  with_tables(example_tables, () => {
    expect freeze("--water 630 {mix} --aim {aimed} 1.9") == warm_aim_refusal()
    expect freeze("--water 630 {mix} --aim {aimed} 1.9 --scale 5 -5") == warm_aim_refusal()
  })
}

test "an amount that's too large isn't said to have too many decimal places" with scenarios {
  grams = each("1e30", "9223372036854775.808", "1e1000")
  with_tables(example_tables, () => {
    expect freeze("--water {grams} -5") == too_large_refusal("--water")
  })
}

test "a number that just fits isn't too large, and nor is a word" with scenarios {
  with_tables(simple_tables, () => {
    expect freeze("--water 9 --sugar 0 9223372036854.775807 -9223372036854775.808").exit_code == 0
    expect freeze("--water 9 --sugar 0 9223372036854.775808 -5") == too_large_refusal("--sugar")
    expect freeze("--water 9 -- -9223372036854775.809") == too_large_refusal("TEMPERATURE")
    expect freeze("--water 9 --frozen 1e16")
      == stopped(2, "--frozen: a percentage has to be more than 0 and less than 100 (see --help)")
    expect freeze("--water 1e30g -5")
      == stopped(2, "--water has to be a number with at most 3 decimal places (see --help)")
  })
}

test "a huge number with the wrong sign is refused for its sign" with scenarios {
  with_tables(simple_tables, () => {
    expect freeze("--water -1e30 -5") == stopped(2, "--water: can't be negative (see --help)")
    expect freeze("--water 9 --aim 72 1e30 1") == warm_aim_refusal()
  })
}

test "a long exponent is blamed on decimal places, as is a number that's both huge and too fine"
    with scenarios {
  grams = each("", "-") + each("1e0001", "99999999999999999999.0001")
  with_tables(simple_tables, () => {
    expect freeze("--water {grams} -5")
      == stopped(2, "--water has to be a number with at most 3 decimal places (see --help)")
  })
}

test "a table can't be given twice, even as the same file" with scenarios {
  option = each("--sugar-table", "--salt-table")
  file = each("sugar.csv", "salt.csv")
  with_tables(example_tables, () => {
    expect freeze("--water 620 --sugar 130 1 {option} {file} -5")
      == stopped(2, "{option} was given twice (see --help)")
  })
}

test "a scale needs an aim, even if nothing else is asked for" with scenarios {
  asked = each("-14", "--frozen 50", "")
  with_tables(simple_tables, () => {
    expect freeze("--water 630 --sugar 185 1 --salt 3 --scale 0.5 {asked}")
      == stopped(2, "--scale can only be given with --aim (see --help)")
  })
}

test "a scale has one step, which is more than 0" with scenarios {
  options = "--water 630 --sugar 185 1 --salt 3 --aim 72 -14 1.9"
  with_tables(simple_tables, () => {
    expect freeze("{options} --scale 0")
      == stopped(2, "--scale: a step has to be more than 0 (see --help)")
    expect freeze("{options} --scale 0.5 --scale 0.5")
      == stopped(2, "--scale was given twice (see --help)")
  })
}

test "an aim, a share or a scale that's cut short is named, whatever follows it" with scenarios {
  short = each("--aim", "--aim 72", "--aim 72 -14", "--aim=72 -14", "--frozen", "--scale")
  at = each(0..=4)
  var options: List<Text> = [
    "--water 600",
    "--sugar 150 1",
    "--sugar-table sugar.csv",
    "--salt-table salt.csv",
  ]
  options.insert(at, short)
  with_tables(simple_tables, () => {
    printed = run_command(options.join(" "))
    expect printed.exit_code == 2 and printed.stdout == ""
    expect printed.stderr.starts_with("freezing-curve: {short.cut(' ').0.cut('=').0}")
  })
}

test "a forgotten factor isn't blamed on the next option" with scenarios {
  with_tables(example_tables, () => {
    expect freeze("--sugar 185 --water 630 -5") == stopped(2, "{sugar_needs} (see --help)")
  })
}

test "whichever option stands in place of one of several values, the one that's cut short is named"
    with scenarios {
  (short, needs) = each(
    ("--sugar", sugar_needs),
    ("--sugar 185", sugar_needs),
    ("--aim", aim_needs),
    ("--aim 72", aim_needs),
    ("--aim 72 -14", aim_needs),
  )
  needed = ["--water 630", "--sugar-table sugar.csv", "--salt-table=salt.csv"]
  optional = [
    "--sugar 20 1.9", "--salt 3", "--frozen 50", "--aim 72 -14 1", "--scale 5", "--help", "-h",
  ]
  with_tables(simple_tables, () => {
    for next in needed[..] + optional {
      others = needed.filter(option => option != next).join(" ")
      refusal = stopped(2, "{needs} (see --help)")
      expect run_command("{short} {next} {others} -5") == refusal
      expect run_command("-5 {others} {short} {next}") == refusal
    }
  })
}

type WaterMilligrams = Int where 0 <= it <= 400_000
type SaltMilligrams = Int where 0 <= it <= 3000

type Added =
  | water(WaterMilligrams)
  | salt(SaltMilligrams)
  | sugar(grams: Small, tenths: FactorTenths)

fn Added.option(self) -> Text {
  match self {
    :water(milligrams) => "--water {as_grams(milligrams)}"
    :salt(milligrams) => "--salt {as_grams(milligrams)}"
    :sugar(grams, tenths) => "--sugar {grams} {F64(tenths) / 10.0}"
  }
}

// Runs the command with both tables and these options, in the order that the seed picks.
fn freeze_shuffled(options: [Text], seed: u64) -> CommandResult {
  var all: List<Text> = ["--sugar-table sugar.csv", "--salt-table salt.csv"]
  all.extend(options)
  var rng = random.new(seed)
  rng.shuffle(edit all)
  run_command("{all.join(" ")} -1 -5 -12")
}

test "however a mix is split and ordered, the answer is that for its totals" (
  first_water: Water,
  more: List<Added>,
  seed: u64,
) with scenarios {
  var water: Int = first_water * 1000, salt = 0, sugars = ""
  for added in more {
    match added {
      :water(milligrams) => water += milligrams
      :salt(milligrams) => salt += milligrams
      :sugar(_, _) => sugars.add("{added.option()} ")
    }
  }

  with_tables(simple_tables, () => {
    printed = freeze_shuffled(more.map(added => added.option()) + ["--water {first_water}"], seed)
    expect printed == freeze("--water {as_grams(water)} {sugars}--salt {as_grams(salt)} -1 -5 -12")
    expect printed.exit_code != 2
    for i, line in printed.stdout.lines() {
      if i < 3 or line.contains("refused") { continue }
      words = line.words().list()
      expect ((number(words[1]) + number(words[2])) * 1000.0).round() == F64(water)
    }
  })
}

// Each of these is bad beside some water, some salt and both tables.
table BadOption    | option: Str     | value: Str {
  negative_water   | "--water"       | "-0.001"
  negative_salt    | "--salt"        | "-0.001"
  negative_sugar   | "--sugar"       | "-1 1"
  negative_factor  | "--sugar"       | "1 -1"
  zero_factor      | "--sugar"       | "1 0"
  too_fine_water   | "--water"       | "1.0005"
  too_fine_salt    | "--salt"        | "1.0005"
  unreadable_water | "--water"       | "some"
  unreadable_salt  | "--salt"        | "pinch"
  too_much_water   | "--water"       | "9223372036854775.807"
  too_much_salt    | "--salt"        | "9223372036854775.807"
  none_frozen      | "--frozen"      | "0"
  all_frozen       | "--frozen"      | "100"
  negative_frozen  | "--frozen"      | "-5"
  too_fine_frozen  | "--frozen"      | "50.001"
  missing_frozen   | "--frozen"      | ""
  aim_at_none      | "--aim"         | "0 -14 1"
  aim_at_all       | "--aim"         | "100 -14 1"
  too_fine_aim     | "--aim"         | "72.001 -14 1"
  too_fine_chill   | "--aim"         | "72 -14.0001 1"
  warm_aim         | "--aim"         | "72 14 1"
  zero_aim_factor  | "--aim"         | "72 -14 0"
  no_aim_factor    | "--aim"         | "72 -14"
  second_aim       | "--aim"         | "72 -14 1 --aim 72 -14 1"
  zero_scale       | "--scale"       | "0 --aim 72 -14 1"
  negative_scale   | "--scale"       | "-0.5 --aim 72 -14 1"
  too_fine_scale   | "--scale"       | "0.0005 --aim 72 -14 1"
  too_large_scale  | "--scale"       | "9223372036854775.808 --aim 72 -14 1"
  unreadable_scale | "--scale"       | "bench --aim 72 -14 1"
  missing_scale    | "--scale"       | "--aim 72 -14 1"
  second_scale     | "--scale"       | "0.5 --aim 72 -14 1 --scale 5"
  aimless_scale    | "--scale"       | "0.5"
  more_sugar_table | "--sugar-table" | "sugar.csv"
  more_salt_table  | "--salt-table"  | "sugar.csv"
}

test "a bad option is refused wherever it stands" (bad: BadOption, more: List<Added>, seed: u64)
    with scenarios {
  options =
    more.map(added => added.option()) + ["--water 600", "--salt 0.001", "{bad.option} {bad.value}"]
  with_tables(simple_tables, () => {
    printed = freeze_shuffled(options, seed)
    expect printed.exit_code == 2 and printed.stdout == ""
    expect printed.stderr.words().list()[1].trim_suffix(":") == bad.option
  })
}

// Each place on a command line where a number goes, which is marked by #.
table Slot     | words: Str                 | name: Str     | places: Int {
  water        | "--water #"                | "--water"     | 3
  joined_water | "--water=#"                | "--water"     | 3
  salt         | "--salt #"                 | "--salt"      | 3
  sugar        | "--sugar # 1"              | "--sugar"     | 3
  factor       | "--sugar 1 #"              | "--sugar"     | 6
  frozen       | "--frozen #"               | "--frozen"    | 2
  aim_share    | "--aim # -14 1"            | "--aim"       | 2
  aim_chill    | "--aim 72 -# 1"            | "--aim"       | 3
  aim_factor   | "--aim 72 -14 #"           | "--aim"       | 6
  scale        | "--aim 72 -14 1 --scale #" | "--scale"     | 3
  warmth       | "#"                        | "TEMPERATURE" | 3
  chill        | "-#"                       | "TEMPERATURE" | 3
}

fn Slot.freeze_with(self, number: Str, seed: u64) -> CommandResult {
  filled = @words.replace("#", number).replace("-+", "-")
  freeze_shuffled(["--water 600", "--sugar 150 1", filled], seed)
}

test "a number is refused for its size or its decimal places, whichever is at fault" (
  slot: Slot,
  units: Size,
  zeros: Zeros,
  style: Spelling,
  seed: u64,
) with scenarios {
  // One more than the largest still fits if it's negative.
  huge = style.write("{i128(Int.max_value()) + 2 + i128(units)}", slot.places - zeros)
  fine = style.write("{units}1", slot.places + 1 + zeros)
  with_tables(simple_tables, () => {
    expect slot.freeze_with(huge, seed) == too_large_refusal(slot.name)
    expect slot.freeze_with(fine, seed) == stopped(
      2,
      "{slot.name} has to be a number with at most {slot.places} decimal places (see --help)",
    )
  })
}
