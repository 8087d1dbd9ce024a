// The rational numbers from zero up, and the laws of their arithmetic. Only claims use these: they
// say what a Fraction means. Each number has one form, so `==` compares values.
pub spec data Ratio { top: Int, bottom: Int }
  where top >= 0, bottom > 0, lowest_terms(top, bottom) == (top, bottom)

// Euclid's algorithm, which gives the same pair for every way of writing a number.
pub spec fn lowest_terms(top: Int, bottom: Int) -> (Int, Int) {
  decreases max(bottom, 0)

  if bottom <= 0 { return (1, 0) }
  (above, below) = lowest_terms(bottom, top % bottom)
  (top / bottom * above + below, above)
}

proof fn keeps_value(top: Int, bottom: Int) {
  require top >= 0, bottom >= 0, top + bottom > 0

  spec lowest = lowest_terms(top, bottom)
  claim lowest.0 >= 0, lowest.1 >= 0, (lowest.0 > 0) == (top > 0), (lowest.1 > 0) == (bottom > 0)
  claim lowest.0 * bottom == top * lowest.1

  decreases bottom

  if bottom > 0 { keeps_value(bottom, top % bottom) }
}

proof fn factor_cancels(top: Int, bottom: Int, factor: Int) {
  require top >= 0, bottom >= 0, factor > 0
  claim lowest_terms(top * factor, bottom * factor) == lowest_terms(top, bottom)
  decreases bottom

  if bottom > 0 {
    scaling_keeps_order(top % bottom, bottom, factor)
    division_is_unique(top * factor, bottom * factor, top / bottom, top % bottom * factor)
    factor_cancels(bottom, top % bottom, factor)
  }
}

proof fn has_one_form(a: Int, b: Int, c: Int, d: Int) {
  require a >= 0, b > 0, c >= 0, d > 0, a * d == c * b
  claim lowest_terms(a, b) == lowest_terms(c, d)

  factor_cancels(a, b, d)
  factor_cancels(c, d, b)
}

// The number `top / bottom`. It's zero if that's negative or has no value.
pub spec fn Ratio.of(top: Int, bottom: Int) -> Ratio {
  opaque

  claim if top >= 0 and bottom > 0 { result.top * bottom == top * result.bottom }
  claim (result.top > 0) == (top > 0 and bottom > 0)

  (whole, parts) = if top >= 0 and bottom > 0 { (top, bottom) } else { (0, 1) }
  (above, below) = lowest_terms(whole, parts)
  proof keeps_value(whole, parts)
  proof has_one_form(above, below, whole, parts)
  Ratio { top: above, bottom: below }
}

pub spec fn Ratio.plus(self, other: Ratio) -> Ratio {
  opaque
  Ratio.of(@top * other.bottom + other.top * @bottom, @bottom * other.bottom)
}

pub spec fn Ratio.times(self, other: Ratio) -> Ratio {
  opaque
  Ratio.of(@top * other.top, @bottom * other.bottom)
}

pub spec fn Ratio.over(self, other: Ratio) -> Ratio { @times(Ratio.of(other.bottom, other.top)) }

pub spec fn Ratio.is_above(self, other: Ratio) -> Bool { @top * other.bottom > other.top * @bottom }

// Whether `count` is the nearest whole number of parts, where `parts_in_one` of them make 1. A tie
// goes up.
pub spec fn Ratio.rounds_to(self, count: Int, parts_in_one: Int) -> Bool {
  -@bottom < 2 * (count * @bottom - @top * parts_in_one) <= @bottom
}

pub proof fn equal_when_crossed(a: Int, b: Int, c: Int, d: Int) {
  require a >= 0, b > 0, c >= 0, d > 0, a * d == c * b
  claim Ratio.of(a, b) == Ratio.of(c, d)

  has_one_form(a, b, c, d)
}

// The school rules hold whether or not the numbers are written in lowest terms.
pub proof fn sum_of(a: Int, b: Int, c: Int, d: Int) {
  require a >= 0, b > 0, c >= 0, d > 0
  claim Ratio.of(a, b).plus(Ratio.of(c, d)) == Ratio.of(a * d + c * b, b * d)

  (x, y) = (Ratio.of(a, b), Ratio.of(c, d))
  multiply_both_sides(x.top * b, a * x.bottom, y.bottom * d)
  multiply_both_sides(y.top * d, c * y.bottom, x.bottom * b)
  equal_when_crossed(x.top * y.bottom + y.top * x.bottom, x.bottom * y.bottom, a * d + c * b, b * d)
}

pub proof fn product_of(a: Int, b: Int, c: Int, d: Int) {
  require a >= 0, b > 0, c >= 0, d > 0
  claim Ratio.of(a, b).times(Ratio.of(c, d)) == Ratio.of(a * c, b * d)

  (x, y) = (Ratio.of(a, b), Ratio.of(c, d))
  multiply_both_sides(x.top * b, a * x.bottom, y.top * d)
  multiply_both_sides(y.top * d, c * y.bottom, a * x.bottom)
  equal_when_crossed(x.top * y.top, x.bottom * y.bottom, a * c, b * d)
}

pub proof fn inverse_of(a: Int, b: Int) {
  require a > 0, b > 0
  claim Ratio.of(Ratio.of(a, b).bottom, Ratio.of(a, b).top) == Ratio.of(b, a)

  equal_when_crossed(Ratio.of(a, b).bottom, Ratio.of(a, b).top, b, a)
}

pub proof fn order_of(a: Int, b: Int, c: Int, d: Int) {
  require a >= 0, b > 0, c >= 0, d > 0
  claim Ratio.of(a, b).is_above(Ratio.of(c, d)) == (a * d > c * b)

  (x, y) = (Ratio.of(a, b), Ratio.of(c, d))
  multiply_both_sides(x.top * b, a * x.bottom, y.bottom * d)
  multiply_both_sides(y.top * d, c * y.bottom, x.bottom * b)
  scaling_keeps_order(x.top * y.bottom, y.top * x.bottom, b * d)
  scaling_keeps_order(a * d, c * b, x.bottom * y.bottom)
}

pub proof fn rounding_of(a: Int, b: Int, count: Int, parts_in_one: Int) {
  require a >= 0, b > 0
  claim Ratio.of(a, b).rounds_to(count, parts_in_one)
    == (-b < 2 * (count * b - a * parts_in_one) <= b)

  x = Ratio.of(a, b)
  (error, given) =
    (2 * (count * x.bottom - x.top * parts_in_one), 2 * (count * b - a * parts_in_one))
  multiply_both_sides(x.top * b, a * x.bottom, parts_in_one)
  prove error * b == given * x.bottom
  scaling_keeps_order(error, x.bottom, b)
  scaling_keeps_order(error, -x.bottom, b)
  scaling_keeps_order(given, b, x.bottom)
  scaling_keeps_order(given, -b, x.bottom)
}
