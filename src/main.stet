// The command: reads the book's files, and writes its records and a report.
import cli
import io
import unix { Stderr }
import ./book { Book }
import ./exits { Exit, Stop }
import ./export
import ./menu { Menu }
import ./messages
import ./output
import ./reader { Source }

// The one way that a file is changed is by writing the records to it, once it's been checked.
claim never uses files except [files.read, io.save_or_print]

claim before io.save_or_print(path, _) {
  last output.is_safe_to_write(out) returned true and path == out?.path()
}

// Flattens nested batch recipes into purchased ingredients by weight per portion, as CSV.
data Options {
  files: Files,
  out: cli.File?,      // write the records here, and not to standard output
  places: Places = 1,  // how many decimal places a weight in grams has
}

Options is cli.Cli { files as "BOOK", out as "-o --out" }

type Files = List<cli.File> where it.size > 0
type Places = u8

fn read_sources(files: [cli.File]) -> List<Source> {
  files.map(file => Source { file: file.text(), text: io.read_text(file.path()) }) catch e {
    fail Stop.bad_input("{e}")
  }
}

fn read_book(sources: [Source]) -> Book {
  original = reader.read_book(sources) catch e {
    messages.complain_of(e.mistakes)
    count = e.mistakes.size.with_noun("mistake", "mistakes")
    fail Stop.bad_input("nothing was written, since the book has {count}")
  }

  if original.dishes().is_empty() {
    fail Stop.bad_input("nothing was written, since the book has no dish")
  }

  original
}

fn write_menu(flat: Menu, options: Options) {
  // Unless it fails, nothing was lost, of the report or of the records.
  claim if succeeds {
    Stderr.write never returned :failed(_) and io.save_or_print returned _
  }

  // No line of the report goes by a way that would hide a failure.
  claim if succeeds {
    Stderr.write.calls.size == flat.notes.size + 1
      and last Stderr.write(line) returned _
      and line == "portions: {flat.summary()}\n".bytes
  }

  // A lost report doesn't hold back the records.
  is_reported = messages.report_notes(flat.notes)
  output.save(options.out, export.to_csv(flat.records, options.places))
  if not is_reported or not messages.report_summary(flat.summary()) {
    fail Stop.not_written("couldn't write the report")
  }
}

fn flatten_files(options: Options) -> Exit {
  sources = read_sources(options.files)
  output.check_is_not_a_book(options.out, options.files)
  original = read_book(sources)
  output.check_can_replace(options.out)
  flat = menu.flatten(original, options.places)
  write_menu(flat, options)
  if flat.has_faults() { :refusals } else { :done }
}

fn run(options: Options) -> Exit {
  claim if result.code is 0 | 1 { write_menu returned _ }

  flatten_files(options) catch stop {
    messages.complain(stop.message())
    stop.exit()
  }
}

fn main() -> u8 {
  options = cli.read<Options>("portions") catch e { return cli.report(e) }
  run(options).code
}
