// Gathers the records and the notes of dishes and variants, before they're put in order.
part proofs/draft

import ./book { Book, Diet, Variant }
import ./diet_rules { can_offer, is_changed_book, is_kept }
import ./mentions { Mentions }
import ./portions { Record }
import ./report { Note }
import ./reported
import ./rules
import ./screening { Screening }

pub data Draft {
  records: List<Record> = [],
  notes: List<Note> = [],
  in_written_dishes: Set<Text> = Set(),
}

pub spec fn Draft.has_all(self, earlier: Draft) -> Bool {
  (every record in earlier.records {
    any kept in @records { identical(kept, record) }
  })
    and (every note in earlier.notes { @notes.has(note) })
    and @in_written_dishes.has_all(earlier.in_written_dishes)
}

// Whether there's nothing here that the book doesn't call for, and no tiny amount is unreported.
pub spec fn Draft.is_right(self, original: Book, places: Int) -> Bool {
  (every key in @in_written_dishes { rules.is_sound(original, key) }) and every record in @records {
    diet_rules.is_called_for(original, record) and reported.has_tiny_amounts(record, places, @notes)
  }
}

// Whether a dish of `book` is written here.
pub spec fn Draft.has_written(self, original: Book, book: Book, dish: Text, name: Text) -> Bool {
  opaque

  rules.is_written(book, dish, name, @records)
    and reported.has_lost_steps(book, dish, name, @notes)
    and reported.has_unlisted_allergens(original, book, dish, name, @notes)
    and every key, _ in book.items {
      if rules.holds(book, dish, key) { @in_written_dishes.has(key) }
    }
}

// Whether the dish is written or refused, whichever it should be.
pub spec fn Draft.has_dish(self, original: Book, dish: Text) -> Bool {
  opaque

  item = original.items.get(dish) else return false
  if rules.can_serve(original, dish) {
    @has_written(original, original, dish, item.name)
  } else {
    reported.has_refusal(original, dish, @notes)
  }
}

// Whether the variant is written or refused, whichever it should be.
pub spec fn Draft.has_variant(self, original: Book, diet: Diet, variant: Variant) -> Bool {
  opaque

  any changed: Book {
    is_changed_book(original, diet, changed)
      and is_kept(original, changed, variant.dish)
      and if can_offer(original, diet, changed, variant.dish) {
        @has_written(original, changed, variant.dish, variant.name)
      } else {
        reported.has_note(@notes, :refused, variant.place)
      }
  }
}

// Adds the records of a dish that's written under this name, with what they lose and its warnings.
pub fn Draft.write(
  edit self,
  screened: Screening,
  mentions: Mentions,
  dish: Text,
  name: Text,
  take records: List<Record>,
  places: Size,
  original: ProofOnly<Book>,
) {
  proved require rules.is_dish(screened.book, dish), screened.passed.has(dish)
  proved require mentions.cover(original, screened.book), @is_right(original, places)
  proved require rules.is_written(screened.book, dish, name, records)
  proved require every record in records { diet_rules.is_called_for(original, record) }
  proved require every key, _ in screened.book.items {
    if rules.holds(screened.book, dish, key) { rules.is_sound(original, key) }
  }

  claim @has_all(old self), @is_right(original, places)
  claim @has_written(original, screened.book, dish, name)

  contents = screened.book.contents(dish)
  @notes.append(report.losses(screened.book, dish, name, contents, records, places))
  @notes.append(report.unlisted_allergens(screened, mentions, dish, name, contents))
  @in_written_dishes.extend(contents)
  @records.append(records)
}

pub fn Draft.report(edit self, take notes: List<Note>) {
  claim @has_all(old self), every note in old notes { @notes.has(note) }
  claim identical(@in_written_dishes, old @in_written_dishes)
  claim every original: Book {
    every places: Int {
      if (old self).is_right(original, places) { @is_right(original, places) }
    }
  }

  @notes.append(notes)
}
