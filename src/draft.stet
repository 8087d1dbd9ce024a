// Gathers the records and the notes of dishes and variants, before they're put in order.
part proofs/draft

import ./book { Book, Diet, Variant }
import ./diet_rules { can_offer, is_changed_book, is_kept }
import ./mentions { Mentions }
import ./portions { Record }
import ./report { Note }
import ./reported
import ./rules
import ./screening { Screening }

pub data Draft {
  records: List<Record> = [],
  notes: List<Note> = [],
  in_written_dishes: Set<Text> = Set(),
}

pub spec fn Draft.has_all(self, earlier: Draft) -> Bool {
  (every record in earlier.records {
    any kept in @records { identical(kept, record) }
  })
    and (every note in earlier.notes { @notes.has(note) })
    and @in_written_dishes.has_all(earlier.in_written_dishes)
}

// Whether there's nothing here that the book doesn't call for, and no tiny amount is unreported.
pub spec fn Draft.is_right(self, book: Book, places: Int) -> Bool {
  (every key in @in_written_dishes { rules.is_sound(book, key) }) and every record in @records {
    diet_rules.is_called_for(book, record) and reported.has_tiny_amounts(record, places, @notes)
  }
}

// Whether a dish of `book` is written here. `pantry` is the book as the kitchen wrote it.
pub spec fn Draft.has_written(self, pantry: Book, book: Book, dish: Text, name: Text) -> Bool {
  opaque

  rules.is_written(book, dish, name, @records)
    and reported.has_lost_steps(book, dish, name, @notes)
    and reported.has_unlisted_allergens(pantry, book, dish, name, @notes)
    and every key, _ in book.items {
      if rules.holds(book, dish, key) { @in_written_dishes.has(key) }
    }
}

// Whether the dish is written or refused, whichever it should be.
pub spec fn Draft.has_dish(self, book: Book, dish: Text) -> Bool {
  opaque

  item = book.items.get(dish) else return false
  if rules.can_serve(book, dish) {
    @has_written(book, book, dish, item.name)
  } else {
    reported.has_refusal(book, dish, @notes)
  }
}

// Whether the variant is written or refused, whichever it should be.
pub spec fn Draft.has_variant(self, book: Book, diet: Diet, variant: Variant) -> Bool {
  opaque

  any changed: Book {
    is_changed_book(book, diet, changed)
      and is_kept(book, diet, changed, variant.dish)
      and if can_offer(book, diet, changed, variant.dish) {
        @has_written(book, changed, variant.dish, variant.name)
      } else {
        reported.has_note(@notes, :refused, variant.place)
      }
  }
}

// Adds the records of a dish that's written under this name, with what they lose and its warnings.
pub fn Draft.write(
  edit self,
  screened: Screening,
  mentions: Mentions,
  dish: Text,
  name: Text,
  take records: List<Record>,
  places: Size,
  pantry: ProofOnly<Book>,
) {
  proved require rules.is_dish(screened.book, dish), screened.passed.has(dish)
  proved require mentions.cover(pantry, screened.book), @is_right(pantry, places)
  proved require rules.is_written(screened.book, dish, name, records)
  proved require every record in records { diet_rules.is_called_for(pantry, record) }
  proved require every key, _ in screened.book.items {
    if rules.holds(screened.book, dish, key) { rules.is_sound(pantry, key) }
  }

  claim @has_all(old self), @is_right(pantry, places)
  claim @has_written(pantry, screened.book, dish, name)

  contents = screened.book.contents(dish)
  @notes.append(report.losses(screened.book, dish, name, contents, records, places))
  @notes.append(report.unlisted_allergens(screened, mentions, dish, name, contents))
  @in_written_dishes.extend(contents)
  @records.append(records)
}

pub fn Draft.report(edit self, take notes: List<Note>) {
  claim @has_all(old self), every note in old notes { @notes.has(note) }
  claim identical(@in_written_dishes, old @in_written_dishes)
  claim every book: Book {
    every places: Int {
      if (old self).is_right(book, places) { @is_right(book, places) }
    }
  }

  @notes.append(notes)
}
