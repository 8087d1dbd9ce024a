// Gathers the records and the notes of dishes and variants, before they're put in order.
import ./book { Book }
import ./mentions { Mentions }
import ./portions { Record }
import ./report { Note }
import ./reported
import ./rules
import ./screening { Screening }

pub data Draft {
  records: List<Record> = [],
  notes: List<Note> = [],
  in_written_dishes: Set<Text> = Set(),
}

// Adds the records of a dish that's written under this name, with what they lose and its warnings.
pub fn Draft.write(
  edit self,
  screened: Screening,
  mentions: Mentions,
  dish: Text,
  name: Text,
  take records: List<Record>,
  places: Size,
) {
  proved require rules.is_dish(screened.book, dish), screened.passed.has(dish)

  contents = screened.book.contents(dish)
  @notes.append(report.losses(screened.book, dish, name, contents, records, places))
  @notes.append(report.unlisted_allergens(screened, mentions, dish, name, contents))
  @in_written_dishes.extend(contents)
  @records.append(records)
}
