// Saves the records, and decides what --out may replace. With no `out`, they go to standard output.
import cli
import io
import ./exits { Stop }
import ./export

pub fn check_is_not_a_book(out: cli.File?, books: [cli.File]) {
  file = out else return
  is_book = books.any(book => io.is_same_file(book.path(), file.path())) catch e {
    fail Stop.not_written("{e}")
  }

  if is_book { fail Stop.bad_input("--out is one of the book's files") }
}

pub fn check_can_replace(out: cli.File?) {
  if not is_safe_to_write(out) {
    fail Stop.bad_input("--out would replace a file that isn't records")
  }
}

pub fn save(out: cli.File?, records: Str) {
  check_can_replace(out)  // The file may have changed since any earlier check.
  io.save_or_print(out?.path(), add => add(records)) catch e {
    fail Stop.not_written("couldn't write the records: {e}")
  }
}

// Whether writing there would destroy nothing but records.
fn is_safe_to_write(out: cli.File?) -> Bool {
  file = out else return true

  // These are added to and never replaced, even if the shell has sent them to a file.
  if file.text() is "/dev/stdout" | "/dev/stderr" | "/dev/fd/1" | "/dev/fd/2" { return true }

  // If there's no telling what's there, it might be recipes.
  found = io.stat(file.path()) catch _ { return false }

  // Only an ordinary file has contents that a save could destroy.
  stat = found else return true
  if stat.kind is not :file { return true }

  // A file that can't be read might be recipes too, unless it has no bytes.
  is_empty_or_records(file.path()) catch _ { stat.size == 0 }
}

fn is_empty_or_records(path: Path) -> Bool {
  var start = List.filled(export.max_header_bytes, u8(0))
  size = io.open(path).read_at(0, edit start)
  size == 0 or export.starts_with_header(start[..size])
}
