// Made-up tables and mixes whose answers are easy to work out by hand.
import ./drop_table { DropTable, Millionths, Row }
import ./mix { Grams, Mix, Recipe, Sugar }

pub fn table_of(rows: List<(Millionths, Millionths)>) -> DropTable {
  DropTable(rows.map(((concentration, drop)) => Row { concentration, drop }))
}

pub fn sugar_table() -> DropTable { table_of([(0, 0), (50, 3), (100, 7), (200, 16)]) }

pub fn salt_table() -> DropTable { table_of([(0, 0), (10, 6)]) }

pub fn recipe_of(water: Grams, sugar: Grams, salt: Grams) -> Recipe {
  Recipe { water, sugars: [Sugar { grams: sugar, factor: 1 }], salt }
}

pub fn mix_of(water: Grams, sugar: Grams, salt: Grams) -> Mix {
  Mix(recipe_of(water, sugar, salt), sugar_table(), salt_table())
}
