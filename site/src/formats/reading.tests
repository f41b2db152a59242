import json
import random { Rng }
import ./outline { write }

fn named(name: Str) -> Reading {
  box = "\"name\":{json.quote(name)},\"text\":{json.quote(name)},\"x\":1,\"y\":1,\"width\":9,\"height\":9"
  read_layout("\{{box},\"children\":[\{{box}}]}")
}

fn edited(reading: Reading) -> Reading {
  :readable(layers) = reading else panic("it was readable")
  read_layout(write(layers))
}

test "a screen whose name begins with a brace can be edited" {
  expect edited(named("\{Draft} Home")) == named("\{Draft} Home")
}

test "broken JSON is still explained as JSON" {
  :unreadable(problem) =
    read_layout(each(`{"name":"A 9x9"`, "\{\n name: 1 }")) else panic("it's broken")
  expect problem.message().contains("JSON")
}

// Each of these means something to one of the formats.
const pieces: List<Text> = [
  "\{",
  "}",
  "[",
  "\"",
  " ",
  "\t",
  "\r\n",
  "\u{feff}",
  "\u{200f}",
  "1,2",
  "3x4",
  "keep",
  "text",
  "A",
  "ب",
]

test "whatever is read from JSON comes back the same from the editor" (seed: u32) {
  var rng = random.new(seed)
  for _ in 0..20 {
    var name = ""
    for _ in 0..rng.below(5) { name.add(pieces[rng.below(pieces.size)]) }
    expect edited(named(name)) == named(name)
  }
}

// A few direction marks, perhaps with spaces among them.
fn invisible(edit rng: Rng, has_spaces: Bool = true) -> Text {
  marks: List<Text> = ["\u{200e}", "\u{200f}", "\u{61c}", " "]
  var text = ""
  for _ in 0..rng.below(4) {
    text.add(marks[rng.below(if has_spaces { 4 } else { 3 })])
  }

  text
}

test "direction marks around a label change nothing that's read, in any format" (seed: u32) {
  var rng = random.new(seed)
  names: List<Text> = ["Card", "اتصل بنا", "Icon 24x24", "\{Draft}", "a\u{200f}b", ""]
  name = names[rng.below(names.size)]
  marked = "{invisible(edit rng)}{name}{invisible(edit rng)}"
  key = if rng.below(2) == 0 { "name" } else { "label" }
  box = "\"absoluteBoundingBox\":\{\"x\":1,\"y\":1,\"width\":9,\"height\":9}"
  expect read_layout("\{\"{key}\":{json.quote(marked)},{box}}")
    == read_layout("\{\"{key}\":{json.quote(name)},{box}}")

  // In an outline they may also stray into the indent, or up to the numbers.
  start = "{invisible(edit rng, has_spaces: false)} {invisible(edit rng, has_spaces: false)}"
  label = "{start}{name}{invisible(edit rng)} {invisible(edit rng)}"
  expect read_layout("{label}9x9\n {label}1,1 4x4\n  B 2,2 4x4")
    == read_layout(" {name} 9x9\n  {name} 1,1 4x4\n  B 2,2 4x4")
}
