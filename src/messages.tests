import unix { FakeStderr }
import ./syntax { Place }

test "a file's name can't put a control character in the report" with Stderr = FakeStderr.new() {
  note = Note { place: Place { file: "a\u{1b}\nb", line: 1 }, topic: :lost_step, message: "Boil." }
  expect report_notes([note])
  expect Stderr.bytes.utf8() == "a\u{fffd}\u{fffd}b:1: lost step: Boil.\n"
}

test "a complaint is one line, with no control character in it" with Stderr = FakeStderr.new() {
  complain("a\u{1b}[31m\nb")
  expect Stderr.bytes.utf8() == `portions: a\x1b[31m\x0ab` + "\n"
}
