fn kitchen_units() -> Units {
  var units = Units()
  units.define("cup", units.amount(Fraction(240), "ml"))
  units.define("T", units.amount(Fraction(1, 16), "cup"))
  units.define("dozen", units.amount(Fraction(12), "each"))
  units
}

test "a weight needs no measure" {
  (unit, grams) = each(
    ("mg", "0.002"),
    ("g", "2"),
    ("kg", "2000"),
    ("oz", "56.69904625"),
    ("lb", "907.18474"),
    ("lbs", "907.18474"),
  )
  expected = Fraction.parse(grams) else panic("that's a number")
  expect weigh(Units().amount(Fraction(2), unit), Map()) == Weight.grams(expected)
}

test "one measure of volume serves for every volume whose size is known" {
  measures: Measures = Map.of_pairs([("ml", :grams(Fraction(1, 2)))])
  (unit, grams) = each(("ml", 1), ("mL", 1), ("l", 1000), ("L", 1000), ("cup", 240), ("T", 15))
  amount = kitchen_units().amount(Fraction(2), unit)
  expect weigh(amount, measures) == Weight.grams(Fraction(u64(grams)))
}

test "a measure doesn't serve for a unit of another kind" {
  by_count: Measures = Map.of_pairs([("each", :grams(Fraction(50)))])
  units = kitchen_units()
  expect weigh(units.amount(Fraction(2), "dozen"), by_count) == Weight.grams(Fraction(1200))
  expect weigh(units.amount(Fraction(2), each("ml", "cup", "t", "can")), by_count) is none
}

test "a unit can't be a weight, be redefined or go round in a circle" {
  var units = kitchen_units()
  expect units.define("scoop", units.amount(Fraction(90), "g")) fails :is_weight
  expect units.define("cup", units.amount(Fraction(250), "ml")) fails :already_defined
  expect units.define("oz", units.amount(Fraction(30), "ml")) fails :already_defined
  expect units.define("each", units.amount(Fraction(1, 12), "dozen")) fails :already_used
  expect units.define("can", units.amount(Fraction(2), "can")) fails :already_used
}
