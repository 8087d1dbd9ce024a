type Positive = u32 where it > 0

test "reads whole numbers, decimals and fractions" {
  expect Fraction.parse("12") == Fraction(12)
  expect Fraction.parse("2.50") == Fraction(5, 2)
  expect Fraction.parse(".5") == Fraction(1, 2)
  expect Fraction.parse("6/8") == Fraction(3, 4)
}

test "refuses zero, signs and anything ambiguous" {
  text = each("", ".", "0", "0.00", "0/2", "1/0", "-1", "+1", "1,5", "1e3", "1.2.3", "1.5/2", "1/")
  expect Fraction.parse(text) is none
}

test "agrees with arithmetic on whole numbers" (a: u16, b: u16, c: u16, d: u16) {
  (p, q, r, s) = (u64(a) + 1, u64(b) + 1, u64(c) + 1, u64(d) + 1)
  expect Fraction(p, q).plus(Fraction(r, s)) == Fraction(p * s + r * q, q * s)
  expect Fraction(p, q).times(Fraction(r, s)) == Fraction(p * r, q * s)
  expect Fraction(p, q).over(Fraction(r, s)) == Fraction(p * s, q * r)
  expect Fraction(p, q).is_above(Fraction(r, s)) == (p * s > r * q)
}

test "rounds to the nearest, and a tie goes up" {
  expect Fraction(1, 3).to_fixed(2) == "0.33"
  expect Fraction(2, 3).to_fixed(0) == "1"
  expect Fraction(1, 20).to_fixed(1) == "0.1"
  expect Fraction(49, 1000).to_fixed(1) == "0.0"
  expect Fraction(9995, 100).to_fixed(1) == "100.0"
  expect Fraction(7).to_fixed(3) == "7.000"
}

test "rounds to zero just when it's displayed as zero" (top: Positive, bottom: Positive) {
  places = each(0..4)
  amount = Fraction(top, bottom)
  expect amount.rounds_to_zero(places) == (amount.to_fixed(places).to_float() == 0.0)
}

test "shows two digits of a tiny amount" {
  expect Fraction(49, 1000).to_significant() == "0.049"
  expect Fraction(1, 3_000_000).to_significant() == "0.00000033"
  expect Fraction(9, 100).to_significant() == "0.090"
  expect Fraction(1, 100).to_significant() == "0.010"
}

test "a tiny amount keeps its second digit, even if it would round up to the next place" {
  digits = each(10..100)
  expect Fraction(u64(digits), 10_000).to_significant() == "0.00{digits}"
}

test "a tiny amount is shown as the nearest number that has two significant digits" {
  for digits in 1000..10_000 {
    for bottom in [10_000, 100_000, 10_000_000] {
      shown = Fraction(u64(digits), u64(bottom)).to_significant()
      expect shown.replace(".", "").to_int() is some(figures) and 10 <= figures <= 99
      expect Fraction.parse(shown) == Fraction(u64((digits + 50) / 100 * 100), u64(bottom))
    }
  }
}
