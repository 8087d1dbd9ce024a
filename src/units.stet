// Units, and the measures that turn a volume or a count of one item into a weight.
import ./fraction { Fraction }

// `base` is the unit that this one comes down to. That's "ml" for every volume whose size is known,
// or else a word with no size, such as "each".
pub type Amount = grams(Fraction) | measured(size: Fraction, base: Text)

// A recipe's measure may give a share of its batch, whose weight is worked out later.
pub type Weight = grams(Fraction) | batches(Fraction)

pub fn Weight.times(self, factor: Fraction) -> Weight {
  match self {
    :grams(grams) => :grams(grams.times(factor))
    :batches(batches) => :batches(batches.times(factor))
  }
}

// One item's measures: what one of each base unit of that item weighs.
pub type Measures = Map<Text, Weight>

// This is the only way from an amount to a weight.
pub fn weigh(amount: Amount, measures: Measures) -> Weight? {
  claim if amount is :grams(grams) { result is some(:grams(same)) and same == grams }
  claim if amount is :measured(_, base) { (result is not none) == measures.has(base) }

  // It's the item's measure in that base unit, as many times as the amount has that unit.
  claim if amount is :measured(size, base) and measures.get(base) is some(measure) {
    match measure {
      :grams(one) => result is some(:grams(all)) and all.value() == one.value().times(size.value())
      :batches(one) =>
        result is some(:batches(all)) and all.value() == one.value().times(size.value())
    }
  }

  match amount {
    :grams(grams) => Weight.grams(grams)
    :measured(size, base) => (try measures.get(base)).times(size)
  }
}

// Cups, spoons and pints aren't here, since their sizes differ from one kitchen to another.
fn built_in(unit: Str) -> Amount? {
  match unit {
    "mg" => Amount.grams(Fraction(1, 1000))
    "g" => Amount.grams(Fraction(1))
    "kg" => Amount.grams(Fraction(1000))
    "oz" => Amount.grams(Fraction(45_359_237, 1_600_000))
    "lb" | "lbs" => Amount.grams(Fraction(45_359_237, 100_000))
    "ml" | "mL" => Amount.measured(Fraction(1), "ml")
    "l" | "L" => Amount.measured(Fraction(1000), "ml")
    else => none
  }
}

// The kitchen's own units. Case matters in them, since cooks tell T from t.
pub type Units { sizes: Map<Text, (Fraction, Text)>, bases: Set<Text> }

pub table DefinitionError | message: Str {
  already_defined         | "this unit already has a size"
  already_used            | "a unit's size has to come before any unit that's defined by it"
  is_weight               | "a unit can't be a weight; give each ingredient a `measure` for it"
}

pub fn Units.new() -> Units { Units { sizes: Map(), bases: Set() } }

pub fn Units.define(edit self, unit: Str, meaning: Amount) {
  // A unit keeps the size that it was first given.
  claim every other, size in old @sizes { @sizes.get(other) == size }
  claim if succeeds {
    meaning is :measured(size, base) and @sizes.get(unit) == (size, base)
  }

  // With "1 cup = 240 g", a volume of anything would have a weight.
  :measured(size, base) = meaning else fail DefinitionError.is_weight
  if built_in(unit) is not none or @sizes.has(unit) { fail DefinitionError.already_defined }
  if base == unit or @bases.has(unit) { fail DefinitionError.already_used }

  @bases.add(base)
  @sizes[unit] = (size, base)
}

pub fn Units.amount(self, number: Fraction, unit: Str) -> Amount {
  // Whatever the kitchen defines, only these are weights by themselves.
  claim (result is :grams(_)) == (unit is "mg" | "g" | "kg" | "oz" | "lb" | "lbs")

  match built_in(unit) {
    some(:grams(grams)) => :grams(grams.times(number))
    some(:measured(size, base)) => :measured(size.times(number), base)
    none => match @sizes.get(unit) {
      some((size, base)) => :measured(size.times(number), base)
      none => :measured(number, unit)
    }
  }
}
