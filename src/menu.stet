// Flattens a whole book. It uses no ports.
import ./book { Book }
import ./portions { Kitchen, Record }
import ./report { Faults, Note }

pub data Menu { records: List<Record>, notes: List<Note> }

pub fn flatten(take book: Book, places: Size) -> Menu {
  kitchen = Kitchen(book)
  screened = kitchen.screening
  faults = Faults(screened)
  var records = List<Record>(), losses = List<Note>(), refusals = List<Note>()
  for dish in screened.book.dishes() {
    if kitchen.records(dish) is some(servings) {
      losses.append(report.losses(screened.book, dish, servings, places))
      records.extend(servings)
    } else {
      refusals.append(faults.refusal(screened.book, dish))
    }
  }

  // What matters most comes last, where it stays on the screen.
  Menu { records, notes: losses + faults.notes() + refusals }
}

pub fn Menu.has_faults(self) -> Bool { @notes.any(note => note.topic.is_fault) }

pub fn Menu.summary(self) -> Text {
  written = @records.size.with_noun("record", "records")
  refused = @notes.count(note => note.topic is :refused).with_noun("dish", "dishes")
  "wrote {written}, and refused {refused}"
}
