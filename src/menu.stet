// Flattens a whole book. It uses no ports.
import graph
import ./book { Book }
import ./fraction
import ./mentions { Mentions }
import ./portions { Kitchen, Record }
import ./report { Faults, Note }
import ./reported
import ./rules
import ./screening

pub data Menu { records: List<Record>, notes: List<Note> }

pub fn flatten(take book: Book, places: Size) -> Menu {
  // Each record is right for the dish that it names, and that dish has no fault in it.
  claim every record in result.records {
    any dish, _ in (old book).items {
      rules.can_serve(old book, dish)
        and any group, _ in (old book).groups { rules.is_record(old book, dish, group, record) }
    }
  }

  // Every dish that has no fault in it is written, whatever is wrong with the others.
  claim every dish, _ in (old book).items {
    if rules.can_serve(old book, dish) { rules.is_written(old book, dish, result.records) }
  }

  // Every faulty line and every refused dish is reported.
  claim reported.has_faulty_lines(old book, result.notes)
  claim every dish, _ in (old book).items {
    if rules.is_dish(old book, dish) and not rules.can_serve(old book, dish) {
      reported.has_refusal(old book, dish, result.notes)
    }
  }

  // So is every step that a written dish loses, and every weight that rounds to zero.
  claim every dish, _ in (old book).items {
    if rules.is_dish(old book, dish) and rules.can_serve(old book, dish) {
      reported.has_lost_steps(old book, dish, result.notes)
    }
  }

  claim every record in result.records { reported.has_tiny_amounts(record, places, result.notes) }

  // Every allergen that a written dish's steps name and it doesn't list gets a warning.
  claim every dish, _ in (old book).items {
    if rules.is_dish(old book, dish) and rules.can_serve(old book, dish) {
      reported.has_unlisted_allergens(old book, dish, result.notes)
    }
  }

  // So does every unlikely yield in a written dish.
  claim every dish, _ in (old book).items {
    if rules.is_dish(old book, dish) and rules.can_serve(old book, dish) {
      reported.has_unlikely_yields(old book, dish, result.notes)
    }
  }

  // It doesn't crash, unless a library's gcd or its search for cycles goes wrong. The recursion is
  // in the library's long multiplication and division.
  claim never panics except [
    fraction.cancel,
    report.cycle_was_missed,
    graph.NamedGraph.of,
    graph.Graph.strongly_connected_components,
    graph.Graph.checked,
    graph.components_of,
    "deep recursion",
  ]

  kitchen = Kitchen(book)
  screened = kitchen.screening
  faults = Faults(screened)
  mentions = Mentions(screened.book)
  var records = List<Record>(), in_written_dishes = Set<Text>()
  var losses = List<Note>(), unlisted = List<Note>(), refusals = List<Note>()
  dishes = screened.book.dishes()
  for at, dish in dishes {
    invariant every done in dishes[..at] {
      if rules.can_serve(screened.book, done) { rules.is_written(screened.book, done, records) }
    }

    invariant every done in dishes[..at] {
      rules.can_serve(screened.book, done) or reported.has_refusal(screened.book, done, refusals)
    }

    invariant every done in dishes[..at] {
      not rules.can_serve(screened.book, done)
        or reported.has_lost_steps(screened.book, done, losses)
    }

    invariant every record in records { reported.has_tiny_amounts(record, places, losses) }
    invariant every done in dishes[..at] {
      not rules.can_serve(screened.book, done)
        or reported.has_unlisted_allergens(screened.book, done, unlisted)
    }

    invariant every key in in_written_dishes { screened.passed.has(key) }
    invariant every done in dishes[..at] {
      not rules.can_serve(screened.book, done) or every key, _ in screened.book.items {
        if rules.holds(screened.book, done, key) { in_written_dishes.has(key) }
      }
    }

    if kitchen.records(dish) is some(servings) {
      contents = screened.book.contents(dish)
      prove every key in contents { screened.passed.has(key) } by {
        screening.holds_passed(screened, dish, key)
      }

      losses.append(report.losses(screened.book, dish, contents, servings, places))
      unlisted.append(report.unlisted_allergens(screened, mentions, dish, contents))
      in_written_dishes.extend(contents)
      records.append(servings)
    } else {
      refusals.append(faults.refusal(screened.book, dish))
    }
  }

  yields = report.unlikely_yields(kitchen, in_written_dishes)
  prove every dish in dishes {
    not rules.can_serve(screened.book, dish)
      or reported.has_unlikely_yields(screened.book, dish, yields)
  }

  // What matters most comes last, where it stays on the screen.
  faulty_lines = faults.notes()
  proof reported.joining_loses_nothing(
    screened.book, places, losses, unlisted, yields, faulty_lines, refusals,
  )
  Menu { records, notes: losses + unlisted + yields + faulty_lines + refusals }
}

pub fn Menu.has_faults(self) -> Bool {
  claim result == any note in @notes {
    note.topic is not :lost_step | :too_small | :not_served | :unlisted_allergen | :unlikely_yield
  }

  @notes.any(note => note.topic.severity is :fault)
}

pub fn Menu.summary(self) -> Text {
  written = @records.size.with_noun("record", "records")
  refused = @notes.count(note => note.topic is :refused).with_noun("dish", "dishes")
  warnings = @notes.count(note => note.topic.severity is :warning)
  ending = if warnings == 0 { "" } else { ", with {warnings.with_noun("warning", "warnings")}" }
  "wrote {written}, and refused {refused}{ending}"
}
