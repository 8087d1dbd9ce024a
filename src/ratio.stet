// The rational numbers from zero up, and the laws of their arithmetic. Only claims use these: they
// say what a Fraction means. Each number has one form, so `==` compares values.
pub spec data Ratio { top: Int, bottom: Int }
  where top >= 0, bottom > 0, lowest_terms(top, bottom) == (top, bottom)

// Euclid's algorithm, which gives the same pair for every way of writing a number.
pub spec fn lowest_terms(top: Int, bottom: Int) -> (Int, Int) {
  decreases max(bottom, 0)

  if bottom <= 0 { return (1, 0) }
  (above, below) = lowest_terms(bottom, top % bottom)
  (top / bottom * above + below, above)
}

proof fn keeps_value(top: Int, bottom: Int) {
  require top >= 0, bottom >= 0, top + bottom > 0

  spec lowest = lowest_terms(top, bottom)
  claim lowest.0 >= 0, lowest.1 >= 0, (lowest.0 > 0) == (top > 0), (lowest.1 > 0) == (bottom > 0)
  claim lowest.0 * bottom == top * lowest.1

  decreases bottom

  if bottom > 0 { keeps_value(bottom, top % bottom) }
}

proof fn factor_cancels(top: Int, bottom: Int, factor: Int) {
  require top >= 0, bottom >= 0, factor > 0
  claim lowest_terms(top * factor, bottom * factor) == lowest_terms(top, bottom)
  decreases bottom

  if bottom > 0 { factor_cancels(bottom, top % bottom, factor) }
}

proof fn has_one_form(a: Int, b: Int, c: Int, d: Int) {
  require a >= 0, b > 0, c >= 0, d > 0, a * d == c * b
  claim lowest_terms(a, b) == lowest_terms(c, d)

  factor_cancels(a, b, d)
  factor_cancels(c, d, b)
}

// The number `top / bottom`. It's zero if that's negative or has no value.
pub spec fn Ratio.of(top: Int, bottom: Int) -> Ratio {
  opaque

  claim if top >= 0 and bottom > 0 { result.top * bottom == top * result.bottom }
  claim (result.top > 0) == (top > 0 and bottom > 0)

  (whole, parts) = if top >= 0 and bottom > 0 { (top, bottom) } else { (0, 1) }
  (above, below) = lowest_terms(whole, parts)
  proof keeps_value(whole, parts)
  proof has_one_form(above, below, whole, parts)
  Ratio { top: above, bottom: below }
}

pub spec fn Ratio.zero() -> Ratio { Ratio.of(0, 1) }
pub spec fn Ratio.one() -> Ratio { Ratio.of(1, 1) }

pub spec fn Ratio.plus(self, other: Ratio) -> Ratio {
  opaque
  Ratio.of(@top * other.bottom + other.top * @bottom, @bottom * other.bottom)
}

pub spec fn Ratio.times(self, other: Ratio) -> Ratio {
  opaque
  Ratio.of(@top * other.top, @bottom * other.bottom)
}

pub spec fn Ratio.over(self, other: Ratio) -> Ratio { @times(Ratio.of(other.bottom, other.top)) }

pub spec fn Ratio.is_above(self, other: Ratio) -> Bool { @top * other.bottom > other.top * @bottom }

// Whether `count` is the nearest whole number of parts, where `parts_in_one` of them make 1. A tie
// goes up.
pub spec fn Ratio.rounds_to(self, count: Int, parts_in_one: Int) -> Bool {
  -@bottom < 2 * (count * @bottom - @top * parts_in_one) <= @bottom
}

pub spec fn total(terms: [Ratio]) -> Ratio {
  last = terms.last() else return Ratio.zero()
  total(terms[..terms.size - 1]).plus(last)
}

pub proof fn equal_when_crossed(a: Int, b: Int, c: Int, d: Int) {
  require a >= 0, b > 0, c >= 0, d > 0, a * d == c * b
  claim Ratio.of(a, b) == Ratio.of(c, d)

  has_one_form(a, b, c, d)
}

// The school rules hold whether or not the numbers are written in lowest terms.
pub proof fn sum_of(a: Int, b: Int, c: Int, d: Int) {
  require a >= 0, b > 0, c >= 0, d > 0
  claim Ratio.of(a, b).plus(Ratio.of(c, d)) == Ratio.of(a * d + c * b, b * d)

  (x, y) = (Ratio.of(a, b), Ratio.of(c, d))
  equal_when_crossed(x.top * y.bottom + y.top * x.bottom, x.bottom * y.bottom, a * d + c * b, b * d)
}

pub proof fn product_of(a: Int, b: Int, c: Int, d: Int) {
  require a >= 0, b > 0, c >= 0, d > 0
  claim Ratio.of(a, b).times(Ratio.of(c, d)) == Ratio.of(a * c, b * d)

  (x, y) = (Ratio.of(a, b), Ratio.of(c, d))
  equal_when_crossed(x.top * y.top, x.bottom * y.bottom, a * c, b * d)
}

pub proof fn inverse_of(a: Int, b: Int) {
  require a > 0, b > 0
  claim Ratio.of(Ratio.of(a, b).bottom, Ratio.of(a, b).top) == Ratio.of(b, a)

  equal_when_crossed(Ratio.of(a, b).bottom, Ratio.of(a, b).top, b, a)
}

pub proof fn order_of(a: Int, b: Int, c: Int, d: Int) {
  require a >= 0, b > 0, c >= 0, d > 0
  claim Ratio.of(a, b).is_above(Ratio.of(c, d)) == (a * d > c * b)
}

pub proof fn zero_and_one(x: Ratio) {
  claim x.plus(Ratio.zero()) == x, Ratio.zero().plus(x) == x
  claim x.times(Ratio.one()) == x, Ratio.one().times(x) == x
  claim x.times(Ratio.zero()) == Ratio.zero(), Ratio.zero().times(x) == Ratio.zero()

  prove x == Ratio.of(x.top, x.bottom)

  sum_of(x.top, x.bottom, 0, 1)
  product_of(x.top, x.bottom, 0, 1)
  equal_when_crossed(0, x.bottom, 0, 1)
}

pub proof fn sums_regroup(x: Ratio, y: Ratio, z: Ratio) {
  claim x.plus(y).plus(z) == x.plus(y.plus(z)), x.plus(y) == y.plus(x)

  prove x == Ratio.of(x.top, x.bottom), z == Ratio.of(z.top, z.bottom)

  sum_of(x.top * y.bottom + y.top * x.bottom, x.bottom * y.bottom, z.top, z.bottom)
  sum_of(x.top, x.bottom, y.top * z.bottom + z.top * y.bottom, y.bottom * z.bottom)
}

pub proof fn products_regroup(x: Ratio, y: Ratio, z: Ratio) {
  claim x.times(y).times(z) == x.times(y.times(z)), x.times(y) == y.times(x)

  prove x == Ratio.of(x.top, x.bottom), z == Ratio.of(z.top, z.bottom)

  product_of(x.top * y.top, x.bottom * y.bottom, z.top, z.bottom)
  product_of(x.top, x.bottom, y.top * z.top, y.bottom * z.bottom)
}

pub proof fn distributes(x: Ratio, y: Ratio, z: Ratio) {
  claim x.times(y.plus(z)) == x.times(y).plus(x.times(z))

  (top, bottom) = (y.top * z.bottom + z.top * y.bottom, y.bottom * z.bottom)
  prove x == Ratio.of(x.top, x.bottom)
  product_of(x.top, x.bottom, top, bottom)
  sum_of(x.top * y.top, x.bottom * y.bottom, x.top * z.top, x.bottom * z.bottom)
  equal_when_crossed(
    x.top * top,
    x.bottom * bottom,
    x.top * top * x.bottom,
    x.bottom * bottom * x.bottom,
  )
}

// If one term grows, the total grows by as much.
pub proof fn total_grows(before: [Ratio], after: [Ratio], at: Int, more: Ratio) {
  require before.size == after.size, 0 <= at < before.size, after[at] == before[at].plus(more)
  require every i in 0..before.size { i == at or after[i] == before[i] }
  claim total(after) == total(before).plus(more)

  last = before.size - 1
  if at == last {
    sums_regroup(total(before[..last]), before[last], more)
  } else {
    total_grows(before[..last], after[..last], at, more)
    sums_regroup(total(before[..last]), more, before[last])
    sums_regroup(total(before[..last]), before[last], more)
  }
}

// If at most one term isn't zero, that's the total.
pub proof fn total_of_one(terms: [Ratio], at: Int) {
  require at >= 0, every i in 0..terms.size { i == at or terms[i] == Ratio.zero() }
  claim total(terms) == if at < terms.size { terms[at] } else { Ratio.zero() }

  if terms.last() is some(last) {
    total_of_one(terms[..terms.size - 1], at)
    zero_and_one(last)
    zero_and_one(total(terms[..terms.size - 1]))
  }
}

proof fn one_changes_nothing(x: Ratio) {
  about x.times(Ratio.one())
  claim x.times(Ratio.one()) == x
}
