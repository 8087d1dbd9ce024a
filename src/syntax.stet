// Splits a recipe book's text into entries and lines, and reads the numbers in them.
import unicode
import ./fraction { Fraction }

pub data Place { file: Text, line: Int }

pub Place is Shown {
  fn text(self) -> Text { "{@file}:{@line}" }
}

// Something in the book that can't be understood.
pub data Mistake { place: Place, message: Text }

// `rest` is what follows the keyword, with one space between its words.
pub data Line { place: Place, keyword: Text, rest: Text }

pub fn Line.mistake(self, message: Str) -> Mistake { Mistake { place: @place, message } }

pub fn Line.stray(self) -> Mistake {
  @mistake("an indented line has to be under an ingredient, recipe, dish or diet")
}

const cut_off = "this line follows a comment at the margin, which ends an entry; "
  + "a comment inside an entry has to be indented"

// A line that starts at the margin, and the indented lines below it, up to a comment at the margin.
pub data Entry { head: Line, body: List<Line> = [] }

// Whether no comment is at the margin between the entry's first line and any of its others.
spec fn is_unbroken(entry: Entry, lines: [Str]) -> Bool {
  every line in entry.body {
    every index, written in lines {
      if entry.head.place.line <= index < line.place.line { not written.starts_with("#") }
    }
  }
}

pub fn entries(file: Str, text: Str, edit mistakes: List<Mistake>) -> List<Entry> {
  claim every entry in result { is_unbroken(entry, text.lines()) }

  var found = List<Entry>(), is_after_comment = false
  for index, written in text.lines() {
    invariant if not is_after_comment and found.last() is some(entry) {
      every earlier in 0..index {
        earlier < entry.head.place.line or not text.lines()[earlier].starts_with("#")
      }
    }

    // It may be an entry's first line, whose other lines would otherwise join the entry above.
    if written.starts_with("#") { is_after_comment = true }

    words = unicode.words(written)
    keyword = words.first() else continue
    line = Line { place: Place { file, line: index + 1 }, keyword, rest: words[1..].join(" ") }

    // An editor may show one of these as a line break, and an ingredient after it would be missed.
    if written.char_list().any(c => c != '\t' and c.is_unsafe_to_print()) {
      mistakes.push(line.mistake("the line has a control character in it"))
    }

    if keyword.starts_with("#") { continue }
    if written.starts_with(keyword) {
      found.push(Entry { head: line })
      is_after_comment = false
    } else if is_after_comment {
      mistakes.push(line.mistake(cut_off))
    } else if edit found.last() is some(entry) {
      entry.body.push(line)
    } else {
      mistakes.push(line.stray())
    }
  }

  found
}

// Reads a number that's written as 2, 2.5, 1/2 or 1 1/2.
fn parse_number(text: Str) -> Fraction? {
  (whole, some(fraction)) = text.cut(' ') else return Fraction.parse(text)
  parse_mixed(whole, fraction)
}

// Reads the two words of a number such as 1 1/2.
fn parse_mixed(whole: Str, fraction: Str) -> Fraction? {
  if not whole.bytes.all(b => b.is_digit()) or not fraction.has('/') { return none }
  part = try Fraction.parse(fraction)
  if not Fraction(1).is_above(part) { return none }
  (try Fraction.parse(whole)).plus(part)
}

// Reads the number that the text starts with, and returns the words after it too. There has to be
// at least one.
pub fn leading_number(text: Str) -> (Fraction, Str)? {
  (first, some(after_one)) = text.cut(' ') else return none
  if after_one.cut(' ') is (second, some(after_two)) and parse_mixed(first, second) is some(mixed) {
    return (mixed, after_two)
  }

  (try Fraction.parse(first), after_one)
}

// A number and a unit. `text` is how they were written.
pub data Quantity { number: Fraction, unit: Text, text: Text }

// A semicolon or an equals sign would split the line that the unit is on.
pub fn is_unit(word: Str) -> Bool {
  not word.is_empty() and not word[0].is_digit() and not word.bytes.any(b => b is ' ' | ';' | '=')
}

// Reads a quantity such as "2.5 kg" or "1 1/2 cup" from the start, and returns what follows it too.
pub fn leading_quantity(text: Str) -> (Quantity, Text)? {
  (number, words) = try leading_number(text)
  (unit, rest) = words.cut(' ')
  if not is_unit(unit) { return none }
  (Quantity { number, unit, text: text.trim_suffix(words) + unit }, rest else "")
}

pub fn quantity(text: Str) -> Quantity? {
  (found, rest) = try leading_quantity(text)
  if rest.is_empty() { found } else { none }
}

// Reads "85%" as 0.85.
pub fn percentage(text: Str) -> Fraction? {
  number = try text.strip_suffix("%")
  (try parse_number(number.trim())).over(Fraction(100))
}

// Splits "a = b" at its sign.
pub fn sides(text: Str) -> (Str, Str)? {
  (left, right) = text.cut_last('=')
  (left.trim(), (try right).trim())
}
