import json
import random
import ./outline { write }

fn named(name: Str) -> Reading {
  box = "\"name\":{json.quote(name)},\"text\":{json.quote(name)},\"x\":1,\"y\":1,\"width\":9,\"height\":9"
  read_layout("\{{box},\"children\":[\{{box}}]}")
}

fn edited(reading: Reading) -> Reading {
  :readable(layers) = reading else panic("it was readable")
  read_layout(write(layers))
}

test "a screen whose name begins with a brace can be edited" {
  expect edited(named("\{Draft} Home")) == named("\{Draft} Home")
}

test "broken JSON is still explained as JSON" {
  :unreadable(problem) =
    read_layout(each(`{"name":"A 9x9"`, "\{\n name: 1 }")) else panic("it's broken")
  expect problem.message().contains("JSON")
}

// Each of these means something to one of the formats.
const pieces: List<Text> = [
  "\{",
  "}",
  "[",
  "\"",
  " ",
  "\t",
  "\r\n",
  "\u{feff}",
  "1,2",
  "3x4",
  "keep",
  "text",
  "A",
  "ب",
]

test "whatever is read from JSON comes back the same from the editor" (seed: u32) {
  var rng = random.new(seed)
  for _ in 0..20 {
    var name = ""
    for _ in 0..rng.below(5) { name.add(pieces[rng.below(pieces.size)]) }
    expect edited(named(name)) == named(name)
  }
}
