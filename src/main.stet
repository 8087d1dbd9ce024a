// The command: reads the book's files, and writes its records and a report.
import cli
import io
import printf
import system
import unix { Stderr }
import ./export
import ./menu { Menu }
import ./reader { Source }
import ./report { Note }

// The one way that a file is changed is by writing the records to it, once it's been checked.
claim never uses files except [files.read, io.save_or_print]

claim before io.save_or_print(path, _) {
  last is_safe_to_write(out) returned true and path == out?.path()
}

// Flattens nested batch recipes into purchased ingredients by weight per portion, as CSV.
data Options {
  files: Files,
  out: cli.File?,      // write the records here, and not to standard output
  places: Places = 1,  // how many decimal places a weight in grams has
}

Options is cli.Cli { files as "BOOK", out as "-o --out" }

type Files = List<cli.File> where it.size > 0
type Places = u8

table Exit    | code: u8 {
  done        | 0
  refusals    | 1
  bad_input   | 2
  not_written | 3
}

fn read_sources(options: Options) -> List<Source> {
  options.files.map(file => Source { file: file.text(), text: io.read_text(file.path()) })
}

fn overwrites_input(options: Options) -> Bool {
  out = options.out else return false
  options.files.any(file => io.is_same_file(file.path(), out.path()))
}

const would_replace = "--out would replace a file that isn't records"

// Whether writing there would destroy nothing but records.
fn is_safe_to_write(out: cli.File?) -> Bool {
  file = out else return true

  // These are added to and never replaced, even if the shell has sent them to a file.
  if file.text() is "/dev/stdout" | "/dev/stderr" | "/dev/fd/1" | "/dev/fd/2" { return true }

  stat = (io.stat(file.path()) catch _ { return false }) else return true
  if stat.kind is not :file { return true }

  var start = List.filled(export.max_header_bytes, u8(0))
  size = io.open(file.path()).read_at(0, edit start) catch _ { return stat.size == 0 }
  size == 0 or export.starts_with_header(start[..size])
}

// The message may be lost, so this is only for a run that has failed anyway.
fn stop(exit: Exit, message: Str) -> Exit {
  Log.line("portions: {system.unquoted_line(message)}")
  exit
}

fn run(options: Options) -> Exit {
  claim if result.code is 0 | 1 { write_menu returned :done | :refusals }

  sources = read_sources(options) catch e { return stop(:bad_input, "{e}") }
  is_input = overwrites_input(options) catch e { return stop(:not_written, "{e}") }
  if is_input { return stop(:bad_input, "--out is one of the book's files") }

  book = reader.read_book(sources) catch e {
    for mistake in e.mistakes {
      io.print_error("{mistake.place}: mistake: {mistake.message}")
    }

    count = e.mistakes.size.with_noun("mistake", "mistakes")
    return stop(:bad_input, "nothing was written, since the book has {count}")
  }

  if book.dishes().is_empty() {
    return stop(:bad_input, "nothing was written, since the book has no dish")
  }

  if not is_safe_to_write(options.out) { return stop(:bad_input, would_replace) }
  write_menu(menu.flatten(book, options.places), options)
}

fn write_menu(flat: Menu, options: Options) -> Exit {
  // These exit codes mean that nothing was lost, of the report or of the records.
  claim if result is :done | :refusals {
    Stderr.write never returned :failed(_) and io.save_or_print returned _
  }

  // No line of the report goes by a way that would hide a failure.
  claim if result is :done | :refusals {
    Stderr.write.calls.size == flat.notes.size + 1
      and last Stderr.write(line) returned _
      and line == "portions: {flat.summary()}\n".bytes
  }

  is_reported = write_report(flat.notes)
  text = export.to_csv(flat.records, options.places)

  // The file may have changed while the report was being read.
  if not is_safe_to_write(options.out) { return stop(:bad_input, would_replace) }
  io.save_or_print(options.out?.path(), add => add(text)) catch e {
    return stop(:not_written, "couldn't write the records: {e}")
  }

  if not is_reported or Stderr.write("portions: {flat.summary()}\n") is :failed(_) {
    return stop(:not_written, "couldn't write the report")
  }

  if flat.has_faults() { :refusals } else { :done }
}

// Returns false if a note was lost, which `io.print_error` wouldn't tell.
fn write_report(notes: [Note]) -> Bool {
  for note in notes {
    line = printf.replace_control_chars("{note}")  // A file's name may have some.
    if Stderr.write("{line}\n") is :failed(_) { return false }
  }

  true
}

fn main() -> u8 {
  options = cli.read<Options>("portions") catch e { return cli.report(e) }
  run(options).code
}
