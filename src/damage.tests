// Damages the example book, and checks what the reader makes of it.
import ./menu
import ./reader { Source }

const pie: Str = embed "../examples/pie.txt"
const pantry: Str = embed "../examples/pantry.txt"

// A panic fails this test.
test "a damaged book is either rejected or flattened" (at: u16, cut: u8, insert: Text) {
  var bytes = concat([pantry, pie])
  start = Int(at) * 31 % bytes.size
  bytes = concat([bytes[..start], insert, bytes[min(start + cut % 40, bytes.size)..]])
  book = reader.read_book([Source { file: "book", text: bytes.utf8_lossy() }]) catch e {
    expect not e.mistakes.is_empty()
    return
  }

  flat = menu.flatten(book, 1)
  expect flat.records.all(record => not record.purchases.is_empty())
}

// What goes wrong at one line. None of it takes away anything that another line needs, apart from
// a diet's name.
type Strays = Int where 0 <= it <= 2
data Slip { is_spoiled: Bool, keeps_name: Bool, strays: Strays }

fn Slip.spoil(self, line: Str, keyword: Str) -> Text {
  (indent, rest) = line.cut_text(keyword)
  match keyword {
    "group" | "allergen" => "{keyword} none,{rest else ""}"
    "ingredient" | "recipe" | "dish" if @keeps_name => "{line}; fresh"
    else => "{indent}{keyword}"
  }
}

test "whichever lines of a book are spoiled, just those are listed" (slips: [Slip; 72]) {
  var lines = List<Text>(), spoiled = List<Int>(), has_diet = false
  for at, line in "{pantry}{pie}".lines() {
    keyword = line.words().first() else continue
    if keyword == "#" { continue }

    slip = slips[at]
    lines.push(if slip.is_spoiled { slip.spoil(line, keyword) } else { line })
    if keyword == "diet" { has_diet = not slip.is_spoiled }
    if slip.is_spoiled or (keyword == "offer" and not has_diet) { spoiled.push(lines.size) }
    if keyword is not "group" | "allergen" | "unit" { continue }
    for _ in 0..slip.strays {
      lines.push("  allergens none")
      spoiled.push(lines.size)
    }
  }

  var listed = List<Int>()
  _ = reader.read_book([Source { file: "book", text: lines.join("\n") }]) catch e {
    listed = e.mistakes.map(mistake => mistake.place.line)
  }

  expect listed == spoiled
}
