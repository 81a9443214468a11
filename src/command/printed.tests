// Compares a whole draft with its file in expected/, and picks out the parts that a test is about.
import server/scenarios { CommandResult, run_command }

const expected_files = embed "expected/"

// The command has to print just what's in expected/NAME.txt. It has to say nothing else, unless
// it's realigned from a usual design that needs `realigned_from` shafts.
pub fn checked_draft(command: Str, name: Str, realigned_from: Int? = none) -> Text {
  (_, bytes) = expected_files.first_where(((file, _)) => file == "{name}.txt")
    else panic("there's no expected/{name}.txt")
  stderr = match realigned_from {
    some(shafts) => "satin: realigned to fit the heddles: the usual design needs {shafts} shafts\n"
    none => ""
  }

  outcome = run_command(command)
  expect outcome == CommandResult { stdout: bytes.utf8_lossy(), stderr }
  outcome.stdout
}

// A table's rows, without their numbers, and with one space between their words.
pub fn rows(draft: Str, title: Str) -> List<Text> {
  table_text = draft.split_text("\n\n").first_where(section => section.starts_with(title))
    else panic("the draft has no {title}")
  table_text.lines()[2..].map(line => line.words().list()[1..].join(" "))
}

pub fn steps(draft: Str) -> List<Text> { stripe_words(draft, 3) }

pub fn first_ties(draft: Str) -> List<Text> { stripe_words(draft, 6) }

fn stripe_words(draft: Str, at: Size) -> List<Text> {
  rows(draft, "Stripes").map(row => "{row.words().list()[at]}")
}
