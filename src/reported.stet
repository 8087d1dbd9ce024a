// What the report has to say, given the book and its records. Only claims use this module, and it
// mustn't call the code that they judge.
import big
import unicode
import ./book { Book, Diet, Step, Use, Variant }
import ./diet_rules { can_offer, is_changed_book, is_kept }
import ./fraction { Fraction }
import ./portions { Record }
import ./ratio { Ratio }
import ./report { Note, Topic }
import ./rules { can_weigh, holds }
import ./syntax { Place }
import ./weights

pub spec fn has_note(notes: [Note], topic: Topic, place: Place) -> Bool {
  any note in notes { note.topic == topic and note.place == place }
}

// Whatever is wrong with a `use` line is reported at that line.
pub spec fn has_fault_of(book: Book, use: Use, notes: [Note]) -> Bool {
  item = book.items.get(use.key) else return has_note(notes, :unknown_name, use.helping.place)
  if use.handling is :discarded {
    return item.kind is :ingredient(_) or has_note(notes, :not_discarded, use.helping.place)
  }

  if not can_weigh(item, use.helping.amount) {
    return has_note(notes, :missing_conversion, use.helping.place)
  }

  rules.is_usable(book, use) or has_note(notes, :not_trimmed, use.helping.place)
}

pub spec fn has_faulty_lines(book: Book, notes: [Note]) -> Bool {
  every key, _ in book.items {
    every use in book.uses_of(key) { has_fault_of(book, use, notes) }
  }
}

// The dish is said to be refused, and each serving of it that can't be weighed is reported.
pub spec fn has_refusal(book: Book, dish: Text, notes: [Note]) -> Bool {
  book.items.get(dish) is some(item)
    and item.kind is :recipe(recipe)
    and has_note(notes, :refused, item.place)
    and every _, size in recipe.servings {
      can_weigh(item, size.amount) or has_note(notes, :missing_conversion, size.place)
    }
}

// Whether the note is on this topic, and its message starts and ends in these ways.
pub spec fn says(note: Note, topic: Topic, start: [u8], end: [u8]) -> Bool {
  note.topic == topic and note.message.starts_with(start) and note.message.ends_with(end)
}

pub spec fn has_step(name: Text, step: Step, notes: [Note]) -> Bool {
  any note in notes {
    note.place == step.place and says(note, :lost_step, "\"{name}\"", step.text)
  }
}

pub spec fn has_steps_of(book: Book, name: Text, key: Text, notes: [Note]) -> Bool {
  if book.items.get(key) is some(item) and item.kind is :recipe(recipe) {
    every step in recipe.steps { has_step(name, step, notes) }
  } else {
    true
  }
}

// Each step of each recipe in the dish is reported, with the dish's name.
pub spec fn has_lost_steps(book: Book, dish: Text, name: Text, notes: [Note]) -> Bool {
  every key, _ in book.items {
    if holds(book, dish, key) { has_steps_of(book, name, key, notes) }
  }
}

// If these grams round to zero, a note that starts and ends in these ways says so.
pub spec fn has_if_tiny(
  grams: Fraction,
  places: Int,
  start: [u8],
  end: [u8],
  notes: [Note],
) -> Bool {
  not grams.value().rounds_to(0, big.power(10, places))
    or any note in notes { says(note, :too_small, start, end) }
}

// Each weight in the record that rounds to zero is reported, with its dish and its age group.
pub spec fn has_tiny_amounts(record: Record, places: Int, notes: [Note]) -> Bool {
  serving = "\"{record.dish}\" for {record.group}"
  has_if_tiny(record.grams, places, "{serving} weighs ", " g", notes)
    and every purchase in record.purchases {
      has_if_tiny(purchase.grams, places, "{serving} has ", " g of \"{purchase.name}\"", notes)
    }
}

pub spec fn has_letter_or_digit_at(text: [Char], at: Int) -> Bool {
  0 <= at < text.size and (unicode.is_letter(text[at]) or unicode.is_digit(text[at]))
}

pub spec fn has_name_at(text: [Char], start: Int, name: [Char]) -> Bool {
  end = start + name.size
  0 <= start
    and end <= text.size
    and text[start..end] == name
    and not has_letter_or_digit_at(text, start - 1)
    and not has_letter_or_digit_at(text, end)
}

// Whether this is the key of the allergen, or of an ingredient that has it.
pub spec fn stands_for(original: Book, name: Text, allergen: Text) -> Bool {
  original.allergens.get(name) == allergen or original.own_allergens(name).has(allergen)
}

pub spec fn names_allergen(original: Book, step: Step, allergen: Text) -> Bool {
  opaque

  key = step.key else return false
  text = key.chars.remaining()
  any name: Text {
    stands_for(original, name, allergen)
      and any start in 0..text.size { has_name_at(text, start, name.chars.remaining()) }
  }
}

pub spec fn has_warning(name: Text, allergen: Text, place: Place, notes: [Note]) -> Bool {
  any note in notes {
    note.place == place
      and note.topic is :unlisted_allergen
      and note.message == "\"{name}\" may have {allergen}"
  }
}

// Each allergen that a step in the dish names is one of the dish's, or gets a warning at that line.
// The names to look for are those of `original`.
pub spec fn has_unlisted_allergens(
  original: Book,
  book: Book,
  dish: Text,
  name: Text,
  notes: [Note],
) -> Bool {
  opaque

  every key, item in book.items {
    if holds(book, dish, key) and item.kind is :recipe(recipe) {
      every step in recipe.steps {
        every allergen: Text {
          if names_allergen(original, step, allergen)
              and not rules.has_allergen(book, dish, allergen) {
            has_warning(name, allergen, step.place, notes)
          }
        }
      }
    }
  }
}

// Whether it's a recipe that finishes at under 10% or over 1000% of what goes into it.
pub spec fn has_unlikely_yield(book: Book, key: Text) -> Bool {
  some(:recipe(recipe)) = book.items.get(key)?.kind else return false
  share = weights.yield_share(book, recipe)
  Ratio.of(1, 10).is_above(share) or share.is_above(Ratio.of(10, 1))
}

// If the item's yield is unlikely, that's reported at its line.
pub spec fn has_yield_of(book: Book, key: Text, notes: [Note]) -> Bool {
  some(:recipe(recipe)) = book.items.get(key)?.kind else return true
  not has_unlikely_yield(book, key) or has_note(notes, :unlikely_yield, recipe.yield_place)
}

pub spec fn has_unlikely_yields(book: Book, dish: Text, notes: [Note]) -> Bool {
  every key, _ in book.items {
    if holds(book, dish, key) { has_yield_of(book, key, notes) }
  }
}

// Each line of the diet that names something unknown is reported.
pub spec fn has_unknown_names(original: Book, diet: Diet, notes: [Note]) -> Bool {
  every key, change in diet.changes {
    diet_rules.is_known(original, key, change) or has_note(notes, :unknown_name, change.place)
  }
}

// If the diet allows the variant, it's written and reported on like any dish. If not, it's said to
// be refused.
pub spec fn has_variant(
  original: Book,
  diet: Diet,
  variant: Variant,
  records: [Record],
  notes: [Note],
) -> Bool {
  opaque

  (dish, name) = (variant.dish, variant.name)
  any changed: Book {
    is_changed_book(original, diet, changed)
      and is_kept(original, changed, dish)
      and if can_offer(original, diet, changed, dish) {
        rules.is_written(changed, dish, name, records)
          and has_lost_steps(changed, dish, name, notes)
          and has_unlisted_allergens(original, changed, dish, name, notes)
          and every key, _ in changed.items {
            if holds(changed, dish, key) { has_yield_of(original, key, notes) }
          }
      } else {
        has_note(notes, :refused, variant.place)
      }
  }
}
