// Helpers that run the real main on a simulated machine, and read what it prints.
import server/scenarios { CommandResult, run_command }
import /src/main

// The text of sugar.csv and salt.csv.
pub data Tables { sugar: Text, salt: Text }

// Their answers are easy to work out by hand.
pub const simple_tables = Tables {
  sugar: "concentration,drop\n0,0\n50,3\n100,7\n200,16\n",
  salt: "concentration,drop\n0,0\n10,6\n",
}

// The same tables as in example/.
pub const example_tables = Tables {
  sugar: "concentration,drop\n0,0\n25,1.5\n50,3.2\n75,5.1\n100,7.2\n150,11.4\n200,15.6\n",
  salt: "concentration,drop\n0,0\n2,1.2\n5,2.9\n10,6\n",
}

pub fn with_tables(tables: Tables, scene: fn()) {
  scenarios.run(
    main.main,
    autostart: false,
    files: [("sugar.csv", tables.sugar), ("salt.csv", tables.salt)],
    scene,
  )
}

pub fn freeze(arguments: Str) -> CommandResult {
  run_command("--sugar-table sugar.csv --salt-table salt.csv {arguments}")
}

pub fn stopped(exit_code: u8, message: Str) -> CommandResult {
  CommandResult { exit_code, stderr: "freezing-curve: {message}\n" }
}

pub fn same_tables_refusal() -> CommandResult {
  stopped(2, "--sugar-table and --salt-table have the same rows, but each needs its own table")
}

pub fn last_row(printed: CommandResult) -> Text {
  line = printed.stdout.lines().last() else panic("a curve was printed")
  line.words().list().join(" ")
}

pub fn number(word: Str) -> F64 { word.to_float() else panic("the curve has a number here") }

pub fn as_grams(milligrams: Int) -> Text { "{milligrams / 1000}.{(milligrams % 1000).zero_pad(3)}" }
