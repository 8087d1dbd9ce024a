import ./fraction { Fraction }

test "any names read back from the CSV, each in its own cell" (
  dish: Text,
  group: Text,
  name: Text,
  allergen: Text,
) {
  record = Record {
    dish,
    group,
    grams: Fraction(5, 2),
    allergens: Set.of([allergen]),
    purchases: [Purchase { name, grams: Fraction(1, 3) }],
  }

  [_, row] = csv.rows(to_csv([record], 2), ',') else panic("there's a header and one row")
  expect row == [dish, group, "2.50", allergen, name, "0.33"]
}
