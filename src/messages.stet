// Writes to standard error, in two ways. The report's functions return false if a line was lost.
// A complaint can be lost in silence, so it's only for a run whose exit code says that it failed.
import io
import printf
import system
import unix { Stderr }
import ./report { Note }
import ./syntax { Mistake }

pub fn report_notes(notes: [Note]) -> Bool {
  for note in notes {
    // A file's name may have control characters in it.
    if not report_line(printf.replace_control_chars("{note}")) { return false }
  }

  true
}

pub fn report_summary(summary: Str) -> Bool { report_line("portions: {summary}") }

fn report_line(line: Str) -> Bool { Stderr.write("{line}\n") is :done }

pub fn complain_of(mistakes: [Mistake]) {
  for mistake in mistakes {
    io.print_error("{mistake.place}: mistake: {mistake.message}")
  }
}

pub fn complain(message: Str) { io.print_error("portions: {system.unquoted_line(message)}") }
