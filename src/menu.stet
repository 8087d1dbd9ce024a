// Flattens a whole book. It uses no ports.
import graph
import ./book { Book }
import ./draft { Draft }
import ./fraction
import ./mentions { Mentions, Names }
import ./portions { Kitchen, Record }
import ./report { Faults, Note }
import ./reported
import ./rules
import ./variants

pub data Menu { records: List<Record>, notes: List<Note> }

pub fn flatten(take book: Book, places: Size) -> Menu {
  // Each record is right for the dish that it names, and that dish has no fault in it.
  claim every record in result.records {
    any dish, item in (old book).items {
      rules.can_serve(old book, dish) and any group, _ in (old book).groups {
        rules.is_record(old book, dish, item.name, group, record)
      }
    }
  }

  // Every dish that has no fault in it is written, whatever is wrong with the others.
  claim every dish, item in (old book).items {
    if rules.can_serve(old book, dish) {
      rules.is_written(old book, dish, item.name, result.records)
    }
  }

  // Every faulty line and every refused dish is reported.
  claim reported.has_faulty_lines(old book, result.notes)
  claim every dish, _ in (old book).items {
    if rules.is_dish(old book, dish) and not rules.can_serve(old book, dish) {
      reported.has_refusal(old book, dish, result.notes)
    }
  }

  // So is every step that a written dish loses, and every weight that rounds to zero.
  claim every dish, item in (old book).items {
    if rules.is_dish(old book, dish) and rules.can_serve(old book, dish) {
      reported.has_lost_steps(old book, dish, item.name, result.notes)
    }
  }

  claim every record in result.records { reported.has_tiny_amounts(record, places, result.notes) }

  // Every allergen that a written dish's steps name and it doesn't list gets a warning.
  claim every dish, item in (old book).items {
    if rules.is_dish(old book, dish) and rules.can_serve(old book, dish) {
      reported.has_unlisted_allergens(old book, old book, dish, item.name, result.notes)
    }
  }

  // So does every unlikely yield in a written dish.
  claim every dish, _ in (old book).items {
    if rules.is_dish(old book, dish) and rules.can_serve(old book, dish) {
      reported.has_unlikely_yields(old book, dish, result.notes)
    }
  }

  // It doesn't crash, unless a library's gcd or its search for cycles goes wrong. The recursion is
  // in the library's long multiplication and division.
  claim never panics except [
    fraction.cancel,
    report.cycle_was_missed,
    graph.NamedGraph.of,
    graph.Graph.strongly_connected_components,
    graph.Graph.checked,
    graph.components_of,
    "deep recursion",
  ]

  kitchen = Kitchen(book)
  written = kitchen.screening.book
  faults = Faults(kitchen.screening)
  names = Names(written)
  var draft = draft_dishes(kitchen, faults, names, places)
  by_diet = written.variants.values().group_by(variant => variant.diet)
  for key, diet in written.diets {
    variants.add(edit draft, kitchen, faults, names, diet, by_diet.get(key) else [], places)
  }

  draft.notes.append(report.unlikely_yields(kitchen, draft.in_written_dishes))
  put_in_order(written, edit draft.records)

  // What matters most comes last, where it stays on the screen.
  draft.notes.sort_by_int(note => Int(note.topic.severity))
  Menu { records: take draft.records, notes: take draft.notes }
}

fn draft_dishes(kitchen: Kitchen, faults: Faults, names: Names, places: Size) -> Draft {
  book = kitchen.screening.book
  mentions = Mentions(names, book)
  var draft = Draft { notes: faults.notes() }
  for dish in book.dishes() {
    name = book.items[dish].name
    if kitchen.records(dish, name) is some(records) {
      draft.write(kitchen.screening, mentions, dish, name, records, places)
    } else {
      draft.notes.append(faults.refusal(book, dish))
    }
  }

  draft
}

// Dishes are in the book's order, and each is followed by its variants.
fn put_in_order(book: Book, edit records: List<Record>) {
  var ranks = Map<Text, (Int, Int)>()
  for _, item in book.items { ranks[item.name] = (ranks.size, 0) }
  for _, variant in book.variants {
    ranks[variant.name] = (ranks[book.items[variant.dish].name].0, ranks.size)
  }

  records.sort_by(record => ranks[record.dish])
}

pub fn Menu.has_faults(self) -> Bool {
  claim result == any note in @notes {
    note.topic is not :lost_step | :too_small | :not_served | :unlisted_allergen | :unlikely_yield
  }

  @notes.any(note => note.topic.severity is :fault)
}

pub fn Menu.summary(self) -> Text {
  written = @records.size.with_noun("record", "records")
  refused = @notes.count(note => note.topic is :refused).with_noun("dish", "dishes")
  warnings = @notes.count(note => note.topic.severity is :warning)
  ending = if warnings == 0 { "" } else { ", with {warnings.with_noun("warning", "warnings")}" }
  "wrote {written}, and refused {refused}{ending}"
}
