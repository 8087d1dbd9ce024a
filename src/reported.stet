// What the report has to say, given the book and its records. Only claims use this module, and it
// mustn't call the code that they judge.
import ./book { Book, Use }
import ./report { Note, Topic }
import ./rules { can_weigh }
import ./syntax { Place }

pub spec fn has_note(notes: [Note], topic: Topic, place: Place) -> Bool {
  any note in notes { note.topic == topic and note.place == place }
}

// Whatever is wrong with a `use` line is reported at that line.
pub spec fn has_fault_of(book: Book, use: Use, notes: [Note]) -> Bool {
  item = book.items.get(use.key) else return has_note(notes, :unknown_name, use.helping.place)
  if not can_weigh(item, use.helping.amount) {
    return has_note(notes, :missing_conversion, use.helping.place)
  }

  rules.is_usable(book, use) or has_note(notes, :not_trimmed, use.helping.place)
}

pub spec fn has_faulty_lines(book: Book, notes: [Note]) -> Bool {
  every key, _ in book.items {
    every use in book.uses_of(key) { has_fault_of(book, use, notes) }
  }
}

// The dish is said to be refused, and each serving of it that can't be weighed is reported.
pub spec fn has_refusal(book: Book, dish: Text, notes: [Note]) -> Bool {
  book.items.get(dish) is some(item)
    and item.kind is :recipe(recipe)
    and has_note(notes, :refused, item.place)
    and every _, size in recipe.servings {
      can_weigh(item, size.amount) or has_note(notes, :missing_conversion, size.place)
    }
}
