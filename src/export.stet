// Writes records as the CSV that the menu system imports.
import csv
import ./portions { Record }

// The rest of a record is repeated on the row of each of its ingredients.
pub fn to_csv(records: [Record], places: Size) -> Text {
  var out = csv.Writer.for_programs(',', line_ending: :lf)
  out.write_row(["dish", "age_group", "serving_g", "allergens", "ingredient", "purchased_g"])
  for record in records {
    serving = record.grams.to_fixed(places)
    allergens = allergen_cell(record.allergens)
    for purchase in record.purchases {
      purchased = purchase.grams.to_fixed(places)
      out.write_row([record.dish, record.group, serving, allergens, purchase.name, purchased])
    }
  }

  out.take_text()
}

// An empty cell could be taken to mean that nobody knows.
fn allergen_cell(allergens: Set<Text>) -> Text {
  if allergens.is_empty() { "none" } else { allergens.keys().sorted().join(";") }
}
