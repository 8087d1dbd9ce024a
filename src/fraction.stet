// Exact positive fractions of any size. All amounts are kept in these until they're displayed, so
// no rounding error builds up through nested recipes, and no weight ever becomes zero.
import big { Nat }
import system
import ./ratio { Ratio }

// Always in lowest terms, so equal amounts are `==`.
pub type Fraction { top: Nat, bottom: Nat } where not top.is_zero(), not bottom.is_zero()

pub spec fn Fraction.value(self) -> Ratio {
  claim result.top > 0

  Ratio.of(@top.value(), @bottom.value())
}

pub fn Fraction.new(top: u64, bottom: u64 = 1) -> Fraction {
  require top > 0, bottom > 0
  claim result.value() == Ratio.of(top, bottom)

  reduced(Nat.from_u64(top), Nat.from_u64(bottom))
}

fn reduced(top: Nat, bottom: Nat) -> Fraction {
  require not top.is_zero(), not bottom.is_zero()
  claim result.value() == Ratio.of(top.value(), bottom.value())

  common = top.gcd(bottom)
  (above, below) = (cancel(top, common), cancel(bottom, common))
  proof ratio.equal_when_crossed(above.value(), below.value(), top.value(), bottom.value())
  Fraction { top: above, bottom: below }
}

// The library's gcd isn't proved, so this checks that it left nothing over.
fn cancel(number: Nat, factor: Nat) -> Nat {
  claim factor.value() > 0, result.value() * factor.value() == number.value()

  if number.div_rem(factor) is some(division) and division.remainder.is_zero() {
    return division.quotient
  }

  panic("a common factor divides both parts")
}

fn power_of_ten(exponent: Size) -> Nat { Nat.from_u64(10).pow(exponent) }

fn parse_digits(digits: Str) -> Nat? { Nat.parse_decimal(digits, system.no_limit) }

// Reads a number above zero that's written as 2, 2.5, .5 or 1/2.
pub fn Fraction.parse(text: Str) -> Fraction? {
  claim if result is some(number) {
    number.value()
      == if text.cut('/') is (above, some(below)) {
        Ratio.of(value_of_digits(above, 10), value_of_digits(below, 10))
      } else if text.cut('.') is (whole, some(places)) {
        Ratio.of(value_of_digits(whole + places, 10), big.power(10, places.size))
      } else {
        Ratio.of(value_of_digits(text, 10), 1)
      }
  }

  (top, bottom) = if text.cut('/') is (above, some(below)) {
    (try parse_digits(above), try parse_digits(below))
  } else if text.cut('.') is (whole, some(places)) {
    (try parse_digits("{whole}{places}"), power_of_ten(places.size))
  } else {
    (try parse_digits(text), Nat.from_u64(1))
  }

  if top.is_zero() or bottom.is_zero() { return none }
  reduced(top, bottom)
}

pub fn Fraction.plus(self, other: Fraction) -> Fraction {
  claim result.value() == @value().plus(other.value())

  proof ratio.sum_of(@top.value(), @bottom.value(), other.top.value(), other.bottom.value())
  reduced(@top.mul(other.bottom).add(other.top.mul(@bottom)), @bottom.mul(other.bottom))
}

pub fn Fraction.times(self, other: Fraction) -> Fraction {
  claim result.value() == @value().times(other.value())

  // Canceling first is much quicker than reducing the product, if one of the two is short.
  left = reduced(@top, other.bottom)
  right = reduced(other.top, @bottom)
  proof {
    ratio.product_of(@top.value(), @bottom.value(), other.top.value(), other.bottom.value())

    // Swapping the two bottoms leaves the product as it was.
    ratio.product_of(@top.value(), other.bottom.value(), other.top.value(), @bottom.value())
    ratio.product_of(left.top.value(), left.bottom.value(), right.top.value(), right.bottom.value())
  }

  Fraction { top: left.top.mul(right.top), bottom: left.bottom.mul(right.bottom) }
}

pub fn Fraction.over(self, other: Fraction) -> Fraction {
  claim result.value() == @value().over(other.value())

  proof ratio.inverse_of(other.top.value(), other.bottom.value())
  @times(Fraction { top: other.bottom, bottom: other.top })
}

pub fn Fraction.is_above(self, other: Fraction) -> Bool {
  claim result == @value().is_above(other.value())

  proof ratio.order_of(@top.value(), @bottom.value(), other.top.value(), other.bottom.value())
  @top.mul(other.bottom).compare(other.top.mul(@bottom)) > 0
}

// Returns the nearest whole number of parts, where `parts_in_one` of them make 1. A tie rounds up.
fn Fraction.nearest(self, parts_in_one: Nat) -> Nat {
  // The answer is within half a part of the exact amount.
  spec error = result.value() * @bottom.value() - @top.value() * parts_in_one.value()
  claim -@bottom.value() < 2 * error <= @bottom.value()
  claim @value().rounds_to(result.value(), parts_in_one.value())

  scaled = @top.mul(parts_in_one)
  division = scaled.add(scaled).add(@bottom).div_rem(@bottom.add(@bottom))
    else panic("no part of a fraction is zero")
  division.quotient
}

pub fn Fraction.rounds_to_zero(self, places: Size) -> Bool {
  claim result == @value().rounds_to(0, big.power(10, places))

  @nearest(power_of_ten(places)).is_zero()
}

// Whether the text is the nearest decimal to `exact` that has this many places.
pub spec fn shows(text: [u8], exact: Ratio, places: Int) -> Bool {
  point = text.size - places - 1
  if places > 0 and not (point > 0 and text[point] == '.') { return false }
  digits = if places > 0 { text[..point] + text[point + 1..] } else { text }
  digits.size > 0
    and every digit in digits { '0' <= digit <= '9' }
    and exact.rounds_to(value_of_digits(digits, 10), big.power(10, places))
}

proof fn zeros_add_nothing(count: Int, digits: [u8]) {
  claim value_of_digits(repeated_byte('0', count) + digits, 10) == value_of_digits(digits, 10)
}

// Writes the number with exactly this many decimal places.
pub fn Fraction.to_fixed(self, places: Size) -> Text {
  claim shows(result, @value(), places)

  rounded = @nearest(power_of_ten(places))
  digits = rounded.decimal().pad_start(places + 1, '0')
  prove value_of_digits(digits, 10) == rounded.value() by {
    zeros_add_nothing(digits.size - decimal(rounded.value()).size, decimal(rounded.value()))
  }

  if places == 0 { return digits }
  point = digits.size - places
  "{digits[..point]}.{digits[point..]}"
}

// Writes the number to two significant digits, or as a whole number if that has more.
pub fn Fraction.to_significant(self) -> Text {
  // The lengths of the two parts tell where the first digit is, to within one place.
  var places = max(@bottom.decimal().size - @top.decimal().size + 2, 0)

  // An amount rounds to three digits from 99.5 of its last place, which is 995 of the next.
  scaled = @top.mul(power_of_ten(places + 1))
  var three_digits = @bottom.mul(Nat.from_u64(995))
  while places > 0 and scaled.compare(three_digits) >= 0 {
    places -= 1
    three_digits = three_digits.mul(Nat.from_u64(10))
  }

  @to_fixed(places)
}
