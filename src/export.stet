// Writes records as the CSV that the menu system imports.
import csv
import ./fraction { shows }
import ./portions { Purchase, Record }

const columns: List<Text> = [
  "dish", "age_group", "serving_g", "allergens", "ingredient", "purchased_g",
]

const header = columns.join(",")
const byte_order_mark = "\u{feff}"

// How much of a file `starts_with_header` has to be given.
pub const max_header_bytes = "{byte_order_mark}{header}\r\n".size

// A spreadsheet may have saved the records again, with a byte-order mark or CR LF.
pub fn starts_with_header(contents: [u8]) -> Bool {
  rest =
    (contents.strip_prefix(byte_order_mark) else contents).strip_prefix(header) else return false
  rest.is_empty() or rest.starts_with("\n") or rest.starts_with("\r\n")
}

// Whether these are the cells of that purchase's row.
spec fn is_row(cells: [Text], record: Record, purchase: Purchase, places: Int) -> Bool {
  cells is [dish, group, serving, allergens, ingredient, purchased]
    and dish == record.dish
    and group == record.group
    and shows(serving, record.grams.value(), places)
    and lists(allergens, record.allergens)
    and ingredient == purchase.name
    and shows(purchased, purchase.grams.value(), places)
}

spec fn lists(cell: Text, allergens: Set<Text>) -> Bool {
  if allergens.is_empty() { return cell == "none" }
  any names: List<Text> {
    is_permutation(names, allergens.keys()) and cell == names.join(";")
  }
}

// The rest of a record is repeated on the row of each of its ingredients.
pub fn to_csv(records: [Record], places: Size) -> Text {
  // After the header, the writer is given a row for each purchase, and no other.
  claim before csv.Writer.write_row(_, cells) {
    csv.Writer.write_row never called or any record in records {
      any purchase in record.purchases { is_row(cells, record, purchase, places) }
    }
  }

  claim every record in records {
    every purchase in record.purchases {
      any csv.Writer.write_row(_, cells) returned _ { is_row(cells, record, purchase, places) }
    }
  }

  var out = csv.Writer.for_programs(',', line_ending: :lf)
  out.write_row(columns)
  for record in records {
    serving = record.grams.to_fixed(places)
    allergens = allergen_cell(record.allergens)
    for purchase in record.purchases {
      purchased = purchase.grams.to_fixed(places)
      out.write_row([record.dish, record.group, serving, allergens, purchase.name, purchased])
    }
  }

  out.take_text()
}

// An empty cell could be taken to mean that nobody knows.
fn allergen_cell(allergens: Set<Text>) -> Text {
  claim lists(result, allergens)

  if allergens.is_empty() { "none" } else { allergens.keys().sorted().join(";") }
}
