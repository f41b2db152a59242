// Writes the correction list as CSV, or as a Markdown checklist.
import csv
import ../rules/findings { Status }
import ./corrections { Correction }

pub fn to_csv(corrections: [Correction]) -> Text {
  var out = csv.Writer.for_people(',')
  out.write_row([
    "Screen", "Part", "Status", "Cause", "Problem", "Correction", "From", "To", "Note",
  ])
  for it in corrections {
    out.write_row([
      it.screen,
      it.part,
      it.status.title,
      it.trace.cause.title,
      it.trace.problem,
      it.change,
      it.from,
      it.to,
      it.note,
    ])
  }

  // Without a byte order mark, Excel garbles Arabic.
  "\u{feff}{out.take_text()}"
}

table heading_for(status: Status) -> Str {
  :fixed    => "To correct"
  :open     => "Not yet reviewed"
  :accepted => "Accepted"
}

// A Markdown checklist, to paste into a ticket.
pub fn to_checklist(corrections: [Correction]) -> Text {
  var text =
    "# Corrections to the Arabic layout\n\nPositions are from the parent's top left corner.\n"
  for status in [Status.fixed, Status.open, Status.accepted] {
    var lines_by_problem = Map<Text, Text>()
    for it in corrections {
      if it.status == status {
        // The other causes are plain from their sentences.
        is_named = it.trace.cause is :overlap | :direction
        cause = if is_named { " ({it.trace.cause.title})" } else { "" }
        lines_by_problem.get_or_insert(escaped("{it.screen}: {it.trace.problem}{cause}"), "")
          .add(checklist_line(it))
      }
    }

    if not lines_by_problem.is_empty() { text.add("\n## {heading_for(status)}\n") }
    for problem, lines in lines_by_problem { text.add("\n{problem}\n{lines}") }
  }

  text
}

fn checklist_line(correction: Correction) -> Text {
  step = escaped("{correction.part}: {correction.change}")
  note = if correction.note.is_empty() { "" } else { ". Note: {escaped(correction.note)}" }
  if correction.from == correction.to { return "- {step}{note}\n" }
  "- [ ] {step} ({correction.from} → {correction.to}){note}\n"
}

// Keeps a name such as "<Button>" or "+ Add" from being read as Markdown.
fn escaped(text: Str) -> Text {
  var plain = if text.starts_with("+") or text.starts_with("-") { "\\" } else { "" }
  for letter in text.chars {
    if letter is '\\' | '`' | '*' | '_' | '~' | '[' | ']' | '<' | '>' | '&' | '#' {
      plain.add("\\")
    }

    plain.push_char(letter)
  }

  plain
}
