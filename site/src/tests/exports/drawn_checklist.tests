// Whatever things are called, the checklist has to read the same once it's shown as Markdown.
import random
import ../../report/corrections { list_for }
import ../../report/exports { to_checklist }
import ../helpers/screens { review_of }

// The name is on the screen, a container, parts of each status and a note.
fn checklist_with(name: Str) -> Text {
  (inner, rest) = (" / >> {name} 50,8 100x24", " / > {name} 16,200 9x9 / > {name} 90,300 9x9")
  source = "{name} 360x640 / > {name} 16,16 200x80{inner}{rest}"
  var review = review_of(source, "S 360x640 / > {name} 144,16 216x80{inner}{rest}")
  review.fix([1])
  review.accept([3], note: name)
  to_checklist(list_for([review]))
}

// What a reader sees of a line after its bullet, or none if any of that is markup.
fn shown(line: Str) -> Text? {
  words = line.strip_prefix("- [ ] ") else (line.strip_prefix("- ") else line)
  if words.starts_with("+ ") or words.starts_with("- ") { return none }
  var text = "", is_escaped = false
  for letter in words.chars {
    if not is_escaped and "`*_~[]<>&#".contains("{letter}") { return none }
    is_escaped = not is_escaped and letter == '\\'
    if not is_escaped { text.push_char(letter) }
  }

  text
}

fn shown_lines(checklist: Str) -> List<Text?> {
  checklist.lines().filter(line => not line.starts_with("## "))[1..].map(line => shown(line))
}

test "no name or note turns into markup" (seed: u32) {
  var rng = random.new(seed), name = ""
  pieces = "` * _ ~ [ ] < > & # + - \\ A ب".words().list()
  for _ in 0..1 + rng.below(4) {
    name.add("{pieces[rng.below(pieces.size)]}{" ".repeat(rng.below(2))}")
  }

  expected = shown_lines(checklist_with("NAME")).map(line => line?.replace("NAME", name.trim()))
  expect not expected.has(none) and shown_lines(checklist_with(name.trim())) == expected
}
